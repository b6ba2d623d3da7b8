// Compares the diaries of a run with what the plain coupler says of its world.

import coupler { Stoppage }
import /tests/plain { Need, World }
import /tests/plain_waits { Diary }

pub fn expect_plain_readings(world: World, diaries: [Diary]) {
  expect diaries.all(diary => diary.calls.all(call => call.cell is not none))
  for at, need in world.needs {
    expect diaries[need.reader].cells_read(at) == world.expected(need)
  }
}

// A model gets the right answers for as long as it gets any.
pub fn expect_plain_beginnings(world: World, diaries: [Diary]) {
  for at, need in world.needs {
    expect world.expected(need).starts_with(diaries[need.reader].cells_read(at))
  }
}

// Returns the models that a failure came through, from `model` back to the one where it began.
fn trail(world: World, diaries: [Diary], model: Size) -> List<Size> {
  var models: List<Size> = [model]
  while diaries[models[models.size - 1]].first_failed is some(need) {
    models.push(world.needs[need].publisher)
  }

  models
}

// A call only fails because its publisher stopped, and says where that began. Returns the length of
// each such trail.
pub fn expect_true_causes(world: World, diaries: [Diary]) -> List<Int> {
  var lengths = List<Int>()
  for call in diaries.flat_map(diary => diary.calls) {
    error = call.error else continue
    :read(at) = call.act else panic("no publish fails")
    need = world.needs[at]
    models = trail(world, diaries, need.publisher)
    cause = models[models.size - 1]
    expect error == :publisher_stopped(Stoppage {
      grid: grid_name(need),
      publisher: "{need.publisher}",
      cause: "{cause}",
      stopped_at: diaries[cause].last_step,
    })

    lengths.push(models.size)
  }

  lengths
}

pub fn grid_name(need: Need) -> Text {
  if need.rule == :accumulate { "amount" } else { "field" }
}
