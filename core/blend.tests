import random
import ./timing { Rule }

type Step = Int where 1 <= it <= 12

fn mean_of(grids: [List<F64>], shares: [Int]) -> List<F64> {
  var out = List.filled(grids[0].size, -1.0)
  mean(grids.map(grid => Frozen.of(grid)), shares, edit out)
  out
}

test "an average weighs each grid by its time in the window, with the initial one before the run" {
  timing = Timing { rule: :average, publisher_step: 30, reader_step: 80, lag: 40, length: 240 }
  expect weights(timing, 0) == [4, 3, 1]
  expect weights(timing, 1) == [2, 3, 3]
}

test "a field that rises steadily is interpolated exactly" (
  publisher_step: Step,
  reader_step: Step,
  lag: Step,
) {
  length = 2 * publisher_step * reader_step
  timing = Timing { rule: :interpolate, publisher_step, reader_step, lag, length }
  for turn in 0..timing.read_count() {
    shares = weights(timing, turn)
    first = timing.span(turn).first
    grids = List.filled_by(shares.size, at => List.filled(1, F64((first + at) * publisher_step)))
    expect mean_of(grids, shares) == [F64(max(0, (turn + 1) * reader_step - lag))]
  }
}

test "full ice cover stays exactly full" {
  count = each(1..30)
  expect mean_of(List.filled(count, List.filled(1, 1.0)), List.filled_by(count, at => at + 1))
    == [1.0]
}

test "a missing value stays in its own cell" {
  out = mean_of([[1.0, 0.0 / 0.0], [3.0, 2.0]], [1, 1])
  expect out[0] == 2.0 and out[1].is_nan()
}

test "blocks give the same bits as a plain loop" {
  size = each(0, 1, block_size, block_size + 1, 2 * block_size + 7)
  var rng = random.new(1)
  grids = List.filled_by(each(2..=5), _ => List.filled_by(size, _ => rng.float() - 0.5))
  shares = grids.map(_ => 1 + rng.below(9))
  expect mean_of(grids, shares) == List.filled_by(size, cell => {
    var sum = 0.0
    for at, grid in grids { sum += grid[cell] * F64(shares[at]) }
    sum / F64(shares.sum())
  })
}

// Doubling is exact, so it makes no difference whether it's done before a mean or after.
test "a mean is as good for huge or tiny numbers as for ordinary ones" (seed: u32) {
  var rng = random.new(seed)
  grids = List.filled_by(1 + rng.below(8), _ => List.filled_by(5, _ => 2.0 * rng.float() - 1.0))
  shares = grids.map(_ => 1 + rng.below(1 << rng.below(57)))
  for doublings in [-900, rng.below(1024), 1023] {
    scaled = grids.map(grid => grid.map(cell => cell.ldexp(doublings)))
    expect mean_of(scaled, shares) == mean_of(grids, shares).map(cell => cell.ldexp(doublings))
  }
}

// Numbers of one sign can't cancel, so these come the nearest to overflowing.
test "a mean of numbers of one sign is as good right up to the largest" (
  seed: u32,
  is_negative: Bool,
) {
  var rng = random.new(seed)
  top = (if is_negative { -2.0 } else { 2.0 }).nextafter(0.0)
  spread = (0.5).powi(1 + rng.below(40))
  grids = List.filled_by(
    2 + rng.below(8),
    _ => List.filled_by(5, _ => top * (1.0 - spread * rng.float())),
  )
  shares = grids.map(_ => 1 + rng.below(1 << rng.below(57)))
  scaled = grids.map(grid => grid.map(cell => cell.ldexp(1023)))
  expect mean_of(scaled, shares) == mean_of(grids, shares).map(cell => cell.ldexp(1023))
}

test "a mean stays between the least and the greatest of its numbers" (seed: u32, level: F64) {
  var rng = random.new(seed)
  levels = [level, level.nextafter(0.0)]
  grids = List.filled_by(1 + rng.below(20), _ => List.filled_by(2, at => levels[rng.below(at + 1)]))
  shares = grids.map(_ => 1 + rng.below(1 << rng.below(55)))
  for cell, value in mean_of(grids, shares) {
    expect if level.is_nan() {
      value.is_nan()
    } else {
      grids.any(grid => grid[cell] <= value) and grids.any(grid => value <= grid[cell])
    }
  }
}

test "a mean is within a rounding for each grid of the exact one" (seed: u32) {
  var rng = random.new(seed)
  levels = List.filled_by(2 + rng.below(200), _ => rng.below(1 << 53) - (1 << 52))
  shares = levels.map(_ => 1 + rng.below(1 << 40))
  var sum = i128(0)
  for at, level in levels { sum += i128(level) * i128(shares[at]) }
  exact = F64(Int(sum / i128(shares.sum())))
  found = mean_of(levels.map(level => List.filled(1, F64(level))), shares)[0]
  expect (found - exact).abs() <= F64(levels.size)
}
