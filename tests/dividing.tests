// Divides amounts through random maps, a read at a time.

import big { Integer }
import random
import /core/dividing { divide }
import /core/overlaps { Layout, Overlap }
import /core/totals { Overflow }
import ./plain_maps { PlainMap }

const most = Int.max_value()

// They're all small or of every magnitude, and in some lists they add up to the largest Int.
fn random_sizes(edit rng: random.Rng, count: Size) -> List<Int> {
  bits = [3, 33, 60][rng.below(3)]
  var sizes = List.filled_by(count, _ => 1 + rng.below(1 << rng.below(bits)))
  if rng.below(4) == 0 { sizes[rng.below(count)] += most - sizes.sum() }
  sizes
}

fn random_amount(edit rng: random.Rng, bits: Int) -> Int {
  size = if bits == 63 { most - rng.below(1 << rng.below(63)) } else { rng.below(1 << bits) }
  [0, size, size, -size - 1][rng.below(4)]
}

// Returns how many of its reads overflowed.
fn try_map(seed: Int) -> Int {
  var rng = random.new(seed), overflows = 0
  (from, to) = (1 + rng.below(3), 1 + rng.below(4))
  sizes = random_sizes(edit rng, from + rng.below(8))
  var overlaps = List.filled_by(sizes.size, at => {
    Overlap(if at < from { at } else { rng.below(from) }, rng.below(to), sizes[at])
  })

  rng.shuffle(edit overlaps)
  layout = Layout(from, to, overlaps)
  bits = [1, 8, 32, 62, 63][rng.below(5)]
  var plain = PlainMap(from, to, overlaps), carries = List.filled(from, 0), out = List.filled(to, 7)
  for _ in 0..12 {
    delivered = List.filled_by(from, _ => random_amount(edit rng, bits))
    expected = plain.read(delivered)
    if expected.find(none) is some(cell) {
      expect divide(layout, carries, delivered, edit out) fails Overflow { cell }
      overflows += 1
    } else {
      carries = divide(layout, carries, delivered, edit out)
      expect out.map(sum => some(sum)) == expected
      expect out.sum(sum => i128(sum)) == delivered.sum(amount => i128(amount))
    }
  }

  overflows
}

test "each read gets the plain map's shares, and only overflows if a sum doesn't fit" (seed: u32) {
  _ = try_map(seed)
}

test "reads get the plain map's shares in 500 maps, where plenty of them overflow" {
  set_time_limit(120s)
  var overflows = 0
  for seed in 0..500 { overflows += try_map(seed) }
  expect overflows > 30
}

// Each overlap has a reader's cell to itself, so that its shares can be seen.
test "an overlap never drifts from its proportion, or gets a share of the wrong sign" (seed: u32) {
  var rng = random.new(seed)
  sizes = random_sizes(edit rng, 1 + rng.below(9))
  layout = Layout(1, sizes.size, List.filled_by(sizes.size, at => Overlap(0, at, sizes[at])))
  bits = [1, 8, 63][rng.below(3)]
  var carries: List<Int> = [0], shares = List.filled(sizes.size, 0)
  var total = Integer.from_int(0), received = sizes.map(_ => Integer.from_int(0))
  for _ in 0..60 {
    amount = random_amount(edit rng, bits)
    carries = divide(layout, carries, [amount], edit shares)
    total = total.add_int(amount)
    for at, share in shares {
      expect share.sign() != -amount.sign() or share == 0
      received[at] = received[at].add_int(share)
      drift = received[at].mul_int(sizes.sum()).sub(total.mul_int(sizes[at])).abs()
      expect drift.compare(Integer.from_int(sizes.sum()).mul_int(sizes.size)) < 0
    }
  }
}

test "the largest carry, amount and size leave room for their product" {
  overlaps = [Overlap(0, 0, most - 1), Overlap(0, 1, 1)]
  var plain = PlainMap(1, 2, overlaps), carries: List<Int> = [0], out = [0, 0]
  for amount in [most - 1, most, Int.min_value(), 2, Int.min_value()] {
    carries = divide(Layout(1, 2, overlaps), carries, [amount], edit out)
    expect plain.read([amount]) == [out[0], out[1]]
  }
}
