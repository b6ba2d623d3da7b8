// Rehearses links that are each given as a publisher, a reader and a lag.
fn play(steps: [Period], links: [(Size, Size, Size)]) -> List<Int> {
  timed = links.map(((publisher, reader, lag)) => {
    timing = Timing {
      rule: :average,
      publisher_step: steps[publisher],
      reader_step: steps[reader],
      lag,
      length: 420,
    }

    Link { publisher, reader, timing }
  })

  rehearse(steps, timed, 420)
}

fn circle_of(steps: [Period], links: [(Size, Size, Size)]) -> List<Stall> {
  _ = play(steps, links) catch circle { return circle.stalls }
  []
}

expect cycle_length([4, 6, 10], 420) == 60
expect play([], []) == []

test "two models that each need the other's current step are a circle" {
  expect circle_of([2, 2], [(0, 1, 0), (1, 0, 0)])
    == [Stall { link: 1, turn: 0, grid: 1 }, Stall { link: 0, turn: 0, grid: 1 }]
}

test "a model can read its own field only if that's a whole step old" {
  expect circle_of([5], [(0, 0, 4)]) == [Stall { link: 0, turn: 0, grid: 1 }]
  expect play([5], [(0, 0, 5)]) == [5]
}

test "a deadlock is found when it only comes late in the cycle" {
  expect circle_of([5, 7], [(0, 1, 4), (1, 0, 5)])
    == [Stall { link: 1, turn: 3, grid: 3 }, Stall { link: 0, turn: 2, grid: 4 }]
}

test "a model that only waits for the circle isn't shown as part of it" {
  stalls = circle_of([1, 1, 1, 1], [(1, 0, 0), (2, 1, 0), (3, 2, 0), (1, 3, 0)])
  expect stalls.map(stall => stall.link) == [1, 2, 3]
}

test "a slow reader doesn't lengthen a quick reader's lead" {
  expect play([1, 60, 2], [(0, 1, 0), (0, 2, 0)]) == [60, 2]
}

// Model 2 waits for the slow model 1, which waits for model 0. Neither needs model 3.
test "only a publisher that has to get ahead has long leads, on each of its links" {
  links: List<(Size, Size, Size)> = [
    (0, 1, 0),
    (1, 2, 0),
    (0, 2, 0),
    (0, 2, 9),
    (3, 2, 0),
    (3, 2, 9),
  ]
  expect play([1, 60, 1, 1], links) == [60, 60, 60, 60, 1, 1]
}
