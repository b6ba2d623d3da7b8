import ./timing { Period, Rule, Time }

// The publisher takes steps of 1 in these tests, and each grid is just its own number.
fn reader(rule: Rule, step: Period, lag: Time = 0, lead: Lead = 12) -> Reader {
  Reader { timing: Timing { rule, publisher_step: 1, reader_step: step, lag, length: 12 }, lead }
}

fn published_up_to(newest: Count, take readers: List<Reader>) -> History<Int> {
  var history = History.new(readers, 0)
  for grid in 1..=newest {
    if history.is_next_needed() { _ = history.reserve() }
    history.publish(grid)
  }

  history
}

test "a grid becomes a spare when its last reader has had it" {
  var history = published_up_to(4, [reader(:average, 2), reader(:accumulate, 3)])
  expect history.lend(1) == [1, 2, 3]
  history.finish_read(1)
  expect history.kept.size == 4 and history.reserve() is none

  expect history.lend(0) == [1, 2]
  history.finish_read(0)
  expect history.kept.keys().sorted() == [3, 4] and history.spares == [1, 2]
  expect history.is_ready(0) and not history.is_ready(1)
}

test "the initial grid is kept until a lagging reader has caught up with the run" {
  var history = published_up_to(0, [reader(:interpolate, 2, lag: 4)])
  for _ in 0..2 {
    expect history.lend(0) == [0]
    history.finish_read(0)
  }

  expect history.kept.is_empty()
}

test "grids that nobody will read are never kept" {
  expect published_up_to(11, [reader(:interpolate, 4)]).kept.keys() == [4, 8]
  expect published_up_to(11, []).kept.is_empty()
}

test "a publisher has room again once its slowest reader moves" {
  var history = published_up_to(3, [reader(:average, 1), reader(:average, 2, lead: 3)])
  history.finish_read(0)
  expect not history.has_room()
  history.finish_read(1)
  expect history.has_room()
}

test "a reader that retires holds nothing back" {
  var history =
    published_up_to(6, [reader(:interpolate, 6), reader(:accumulate, 6, lag: 1, lead: 6)])
  history.retire(1)
  expect history.kept.keys() == [6] and history.has_room()
}

test "a closed history still serves its readers, but keeps no spares" {
  var history = published_up_to(4, [reader(:average, 2)])
  history.finish_read(0)
  history.close()
  expect history.lend(0) == [3, 4]
  history.finish_read(0)
  expect history.kept.is_empty() and history.spares.is_empty()
}
