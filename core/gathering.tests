import random
import ./overlaps { Overlap }

// What a single cell gets, if it overlaps each of `values` by the size in the same place.
fn mean_of(values: [F64], sizes: [Int]) -> F64 {
  var out = [-1.0]
  layout = Layout(values.size, 1, List.filled_by(values.size, at => Overlap(at, 0, sizes[at])))
  gather(layout, values, edit out)
  out[0]
}

// These are of every magnitude, and a third of the time they add up to the largest Int.
fn random_sizes(edit rng: random.Rng) -> List<Int> {
  var sizes = List.filled_by(1 + rng.below(7), _ => 1 + rng.below(1 << rng.below(61)))
  if rng.below(3) == 0 { sizes.push(Int.max_value() - sizes.sum()) }
  sizes
}

test "a field that's the same everywhere arrives unchanged, to the last bit" (
  seed: u32,
  drawn: F64,
) {
  var rng = random.new(seed)
  sizes = random_sizes(edit rng)
  for level in [drawn, 0.1, -0.0, 5e-324, F64.max_value(), -F64.max_value(), F64.infinity()] {
    mean = mean_of(List.filled(sizes.size, level), sizes)
    expect if level.is_nan() { mean.is_nan() } else { mean.bits() == level.bits() }
  }
}

test "a mean is within a few roundings of the exact one" (seed: u32) {
  var rng = random.new(seed)
  sizes = random_sizes(edit rng)
  levels = sizes.map(_ => rng.below(1 << 53) - (1 << 52))
  var sum = i128(0)
  for at, level in levels { sum += i128(level) * i128(sizes[at]) }
  exact = F64(Int(sum / i128(sizes.sum())))
  expect (mean_of(levels.map(level => F64(level)), sizes) - exact).abs() <= F64(sizes.size + 2)
}

// An overflow would be hidden by the clamp. Doubling is exact, so it shouldn't change a mean's
// digits, and numbers of one sign come the nearest to overflowing.
test "a mean is as good for huge or tiny numbers as for ordinary ones" (seed: u32) {
  var rng = random.new(seed)
  sizes = random_sizes(edit rng)
  top = [-2.0, 2.0][rng.below(2)].nextafter(0.0)
  spread = (0.5).powi(1 + rng.below(40))
  values = sizes.map(_ => top * (1.0 - spread * rng.float()))
  for doublings in [-900, 1023] {
    expect mean_of(values.map(value => value.ldexp(doublings)), sizes)
      == mean_of(values, sizes).ldexp(doublings)
  }
}

test "a NaN or an infinity counts, however small its overlap is and wherever it's listed" {
  at = each(0..3)
  var values = [1.0, 2.0, 3.0], sizes = [1 << 61, 1 << 61, 1 << 61]
  sizes[at] = 1
  values[at] = -F64.infinity()
  expect mean_of(values, sizes) == -F64.infinity()
  values[at] = 0.0 / 0.0
  expect mean_of(values, sizes).is_nan()
}
