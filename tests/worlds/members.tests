// The models of a world, which run on the real coupler and keep a diary of their calls.

import coupler {
  Amount, AmountInput, Field, FieldInput, GridMap, Model, Overlap, RunError, Setup, Step,
}
import random
import tasks
import /tests/plain { World, value }
import /tests/plain_waits { Act, Call, Diary }

// Something that a model does in each step. A read has the position of its Need.
pub type Duty =
  | publish_field(Field)
  | publish_amount(Amount)
  | read_field(Size, FieldInput)
  | read_amount(Size, AmountInput)

// A model with a `last_pause` blows up after that many pauses. There's one before each duty, and
// one at the end of each step. A stubborn one carries on with its step after a read has failed.
// `forgotten` has the Needs whose remainders it never asks for. Its reads have `cells` cells.
pub data Member {
  position: Size,
  model: Model,
  duties: List<Duty>,
  cells: Size,
  last_pause: Int? = none,
  is_stubborn: Bool = false,
  forgotten: List<Size> = [],
}

data BlewUp {}

// With maps, every read spreads its publisher's one cell over three. That should change no wait,
// no refusal, no field's value and no amount's sum, so the plain coupler needn't know about it.
pub fn declare(edit setup: Setup, world: World, has_maps: Bool = false) -> List<Member> {
  spread = GridMap(1, 3, [Overlap(0, 2, 4), Overlap(0, 0, 2), Overlap(0, 1, 1)])
  map = if has_maps { some(spread) } else { none }
  var members = List<Member>(), fields = List<Field>(), amounts = List<Amount>()
  for position, step in world.steps {
    model = setup.model("{position}", step * 1s)
    field = setup.field(model, "field", [F64(value(position, 0))])
    amount = setup.amount(model, "amount", 1)
    members.push(Member {
      position,
      model,
      duties: [:publish_field(field), :publish_amount(amount)],
      cells: if has_maps { 3 } else { 1 },
    })

    fields.push(field)
    amounts.push(amount)
  }

  for at, need in world.needs {
    (reader, lag) = (members[need.reader].model, need.lag * 1s)
    members[need.reader].duties.push(match need.rule {
      :average => :read_field(at, setup.average(reader, fields[need.publisher], lag, map))
      :interpolate => :read_field(at, setup.interpolate(reader, fields[need.publisher], lag, map))
      :accumulate =>
        :read_amount(at, setup.accumulate(reader, amounts[need.publisher], lag, map, need.limit))
    })
  }

  members
}

fn Member.perform(self, duty: Duty, step: Step, edit calls: List<Call>) {
  var reals = List.filled(@cells, 0.0), amounts = List.filled(@cells, 0)
  published = value(@position, step.index + 1)
  match duty {
    :publish_field(field) => record(edit calls, :publish_field(@position), () => {
      field.publish(step, [F64(published)])
      F64(published)
    })
    :publish_amount(amount) => record(edit calls, :publish_amount(@position), () => {
      amount.publish(step, [published])
      F64(published)
    })
    :read_field(need, input) => record(edit calls, :read(need), () => {
      input.read(step, edit reals)
      expect reals.all(real => real == reals[0])
      reals[0]
    })
    :read_amount(need, input) => record(edit calls, :read(need), () => {
      input.read(step, edit amounts)
      F64(amounts.sum())
    })
  }
}

fn record(edit calls: List<Call>, act: Act, call: fn() -> F64 fails RunError) {
  began = Clock.now()
  cell = call() catch error {
    calls.push(Call { act, began, ended: Clock.now(), cell: none, error })
    fail error
  }

  calls.push(Call { act, began, ended: Clock.now(), cell })
}

// Each step does its duties in a new order, and some models are far slower than others.
fn Member.take_steps(self, seed: u32, edit calls: List<Call>, edit steps: List<Step>) {
  var rng = random.new(Int(seed) + @position), duties = copy @duties, pauses = 0
  longest_pause = [1, 10, 1000][rng.below(3)]
  @model.run(step => {
    steps.push(step)
    rng.shuffle(edit duties)
    for at in 0..=duties.size {
      _ = tasks.sleep(rng.below(longest_pause) * 1ms)
      pauses += 1
      if pauses == @last_pause { fail BlewUp {} }
      duty = duties.get(at) else continue
      @perform(duty, step, edit calls) catch error {
        if not @is_stubborn { fail error }
      }
    }

    if not step.is_last or calls.any(call => call.cell is none) { return }
    for duty in duties {
      :read_amount(need, input) = duty else continue
      @read_remainder(need, input, step, edit calls) catch error {
        if not @is_stubborn { fail error }
      }
    }
  }) catch BlewUp(_) {}
}

pub fn Member.play(self, seed: u32) -> Diary {
  var calls = List<Call>(), steps = List<Step>()
  var failure: RunError? = none
  @take_steps(seed, edit calls, edit steps) catch error {
    failure = error
    if @forgotten.is_empty() {
      expect calls.any(call => call.cell is none)
      expect if @is_stubborn {
        error is :skipped(_) | :unread_remainder(_, _)
      } else {
        error is :publisher_stopped(_)
      }
    }
  }

  stopped_at = Clock.now()
  first_failed = if calls.first_where(call => call.cell is none)?.act is some(:read(need)) {
    some(need)
  } else {
    none
  }

  // A model that stopped in its last step may still come for the remainders that it's due.
  last_step = steps[steps.size - 1]
  for duty in @duties {
    :read_amount(need, input) = duty else continue
    @read_remainder(need, input, last_step, edit calls) catch :publisher_stopped(_) {}
  }

  Diary { calls, stopped_at, last_step: last_step.start, first_failed, failure }
}

// Does nothing if it has been asked for already.
fn Member.read_remainder(self, need: Size, input: AmountInput, step: Step, edit calls: List<Call>) {
  if @forgotten.has(need) or calls.count(call => call.act == :read(need)) > @model.step_count {
    return
  }

  var amounts = List.filled(@cells, 0)
  if calls.count(call => call.act == :read(need) and call.cell is not none) < @model.step_count {
    expect input.read_remainder(step, edit amounts) fails :out_of_turn("amount")
    return
  }

  record(edit calls, :read(need), () => {
    input.read_remainder(step, edit amounts)
    F64(amounts.sum())
  })
}
