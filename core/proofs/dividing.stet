// Why a carry can stand in for a whole total, and why what's due stays near its proportion.

part of dividing

// The last overlap is due all that's left.
proof fn nothing_is_left(parts: [Part], total: Int) {
  claim if parts.size > 0 { left(parts, total, parts.size) == 0 }
}

proof fn nothing_of_nothing(parts: [Part], count: Int) { claim left(parts, 0, count) == 0 }

proof fn rounding_keeps_order(low: Int, high: Int, size: Int, whole: Int) {
  require low <= high, 1 <= size <= whole

  claim 0 <= rounded_down(high, size, whole) - rounded_down(low, size, whole) <= high - low
}

proof fn left_keeps_order(parts: [Part], low: Int, high: Int, count: Int) {
  require low <= high, 0 <= count <= parts.size

  claim 0 <= left(parts, high, count) - left(parts, low, count) <= high - low

  if count > 0 {
    at = count - 1
    left_keeps_order(parts, low, high, at)
    rounding_keeps_order(
      left(parts, low, at),
      left(parts, high, at),
      parts[at].size,
      size_from(parts, at),
    )
  }
}

proof fn rounds_divide_exactly(amount: Int, rounds: Int, size: Int, whole: Int) {
  require whole > 0

  claim rounded_down(amount + rounds * whole, size, whole)
    == rounded_down(amount, size, whole) + rounds * size
}

// A round is as many units as the cell's size, and gives each overlap as many as its own.
proof fn whole_rounds(parts: [Part], total: Int, rounds: Int, at: Int) {
  require 0 <= at < parts.size

  spec more = total + rounds * size_from(parts, 0)
  claim left(parts, more, at) == left(parts, total, at) + rounds * size_from(parts, at)
  claim due(parts, more, at) == due(parts, total, at) + rounds * parts[at].size

  if at > 0 { whole_rounds(parts, total, rounds, at - 1) }
  rounds_divide_exactly(left(parts, total, at), rounds, parts[at].size, size_from(parts, at))
}

proof fn carry_gives_same_share(parts: [Part], total: Int, amount: Int, at: Int) {
  require 0 <= at < parts.size

  spec whole = size_from(parts, 0)
  spec carry = total.floor_mod(whole)
  claim share(parts, carry, amount, at) == share(parts, total, amount, at)
  claim next_carry(parts, carry, amount) == (total + amount).floor_mod(whole)

  rounds = total.floor_div(whole)
  whole_rounds(parts, carry, rounds, at)
  whole_rounds(parts, carry + amount, rounds, at)
}

// Each overlap leaves less than a unit too much for those after it.
proof fn left_is_near(parts: [Part], total: Int, at: Int) {
  require 0 <= at < parts.size

  spec whole = size_from(parts, 0)
  claim 0 <= left(parts, total, at) * whole - total * size_from(parts, at) <= at * whole

  if at > 0 {
    left_is_near(parts, total, at - 1)
    excess_is_shared(
      total,
      whole,
      left(parts, total, at - 1),
      parts[at - 1].size,
      size_from(parts, at - 1),
      at - 1,
    )
  }
}

proof fn due_is_near(parts: [Part], total: Int, at: Int) {
  require 0 <= at < parts.size

  spec whole = size_from(parts, 0)
  claim -whole < due(parts, total, at) * whole - total * parts[at].size <= at * whole

  left_is_near(parts, total, at)
  excess_is_shared(total, whole, left(parts, total, at), parts[at].size, size_from(parts, at), at)
}

// `rest` is up to `units` more than the proportion of `total` that `size_left` has of `whole`. An
// overlap takes some of that excess, and its rounding adds less than a unit to what it leaves.
proof fn excess_is_shared(
  total: Int,
  whole: Int,
  rest: Int,
  size: Int,
  size_left: Int,
  units: Int,
) {
  require whole > 0, 1 <= size <= size_left
  require 0 <= rest * whole - total * size_left <= units * whole

  spec taken = rounded_down(rest, size, size_left)
  claim -whole < taken * whole - total * size <= units * whole
  claim 0 <= (rest - taken) * whole - total * (size_left - size) <= (units + 1) * whole

  excess = rest * whole - total * size_left

  // The overlap's error is its proportion of the excess, less what's rounded off.
  prove (taken * whole - total * size) * size_left
    == excess * size - (rest * size - taken * size_left) * whole
  prove 0 <= excess * size <= excess * size_left
}
