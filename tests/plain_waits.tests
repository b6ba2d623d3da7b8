// Works out when each call of a run should have returned, from the times of all the other calls.

import coupler { RunError }
import /core/rehearsal { Link }
import /core/timing { Timing }
import ./plain { Need, World }

// A publish has the position of its model, and a read has that of its Need.
pub type Act = publish_field(Size) | publish_amount(Size) | read(Size)

// `cell` is what was published or read, or none if the call failed with `error`.
pub data Call { act: Act, began: Moment, ended: Moment, cell: F64?, error: RunError? = none }

// What one model did, in order, and when its `run` ended. `last_step` is the start of the last step
// that it began, and `first_failed` is the Need of the first read that failed in a step.
pub data Diary {
  calls: List<Call>,
  stopped_at: Moment,
  last_step: Duration,
  first_failed: Size?,
  failure: RunError?,  // What the coupler failed its `run` with.
}

fn Diary.calls_to(self, act: Act) -> List<Call> { @calls.filter(call => call.act == act) }

pub fn Diary.cells_read(self, need: Size) -> List<F64> {
  @calls_to(:read(need)).filter_map(call => call.cell)
}

// A Need, with its reads and the calls that published its grids. `quit_at` is when the reader
// stopped, if that was before its last step's read.
data Line {
  need: Need,
  lead: Int,
  reads: List<Call>,
  publishes: List<Call>,
  used: List<Int>,
  quit_at: Moment?,
}

pub fn expect_no_needless_wait(world: World, run_ahead: Size, diaries: [Diary]) {
  leads = rehearsed_leads(world)
  lines = List.filled_by(world.needs.size, at => {
    need = world.needs[at]
    reader = diaries[need.reader]
    has_quit = reader.cells_read(at).size < world.length / world.steps[need.reader]
    Line {
      need,
      lead: leads[at] + run_ahead * world.steps[need.publisher],
      reads: reader.calls_to(:read(at)),
      publishes: diaries[need.publisher].calls_to(source_of(need)),
      used: List.filled_by(world.read_count(need), turn => world.grids_for(need, turn)).flatten(),
      quit_at: if has_quit { reader.stopped_at } else { none },
    }
  })

  for line in lines {
    expect_prompt_reads(world, line, diaries[line.need.publisher].stopped_at)
  }

  for model, diary in diaries {
    for act in [Act.publish_field(model), :publish_amount(model)] {
      readers = lines.filter(line => source_of(line.need) == act)
      expect_prompt_publishes(world, diary.calls_to(act), readers)
    }
  }
}

// A read ends as soon as the last of its grids has been published. If that never is, it fails as
// soon as the publisher has stopped.
fn expect_prompt_reads(world: World, line: Line, publisher_stopped_at: Moment) {
  for turn, call in line.reads {
    last = world.grids_for(line.need, turn).max() else 0
    expect (call.cell is none) == (last > line.publishes.size)
    ready_at = if last == 0 {
      call.began
    } else {
      line.publishes.get(last - 1)?.ended else publisher_stopped_at
    }

    expect call.ended == max(call.began, ready_at)
  }
}

// A publish ends as soon as it's within the lead of every reader that's left, or none of them needs
// its grid.
fn expect_prompt_publishes(world: World, publishes: [Call], readers: [Line]) {
  for turn, call in publishes {
    grid = turn + 1
    var room_at = call.began, needed_until = call.began
    for line in readers {
      gone_at = line.quit_at else call.began + forever
      behind = grid * world.steps[line.need.publisher] - line.lead
      reads_due = behind.ceil_div(world.steps[line.need.reader])
      if reads_due > 0 {
        room_at = max(room_at, line.reads.get(reads_due - 1)?.ended else gone_at)
      }

      if line.used.has(grid) { needed_until = max(needed_until, gone_at) }
    }

    expect call.cell is not none and call.ended == min(room_at, needed_until)
  }
}

fn source_of(need: Need) -> Act {
  if need.rule == :accumulate {
    :publish_amount(need.publisher)
  } else {
    :publish_field(need.publisher)
  }
}

// The leads are whatever the deadlock check finds necessary, so these come from the real one.
// worlds/leads.tests checks that they are necessary.
pub fn rehearsed_leads(world: World) -> List<Int> {
  links = world.needs.map(need => Link {
    publisher: need.publisher,
    reader: need.reader,
    timing: Timing {
      rule: timing.Rule.from_name(need.rule.name) else panic("both couplers have the same rules"),
      publisher_step: world.steps[need.publisher],
      reader_step: world.steps[need.reader],
      lag: need.lag,
      length: world.length,
    },
  })

  leads = rehearsal.rehearse(world.steps.map(step => timing.Period(step)), links, world.length)

  // A lead that was far too long would waste memory. None needs more than a step of each model.
  expect leads.all(lead => lead <= world.steps.sum())
  leads
}
