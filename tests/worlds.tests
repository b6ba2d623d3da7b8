// Runs random networks of models, and compares them with the plain coupler.

import cores
import coupler { Amount, AmountInput, Exchange, Field, FieldInput, Model, Setup, Step, Wait }
import random
import tasks
import ./plain { Need, Rule, World, value }

// Something that a model does in each step. A read has the position of its Need.
type Duty =
  | publish_field(Field)
  | publish_amount(Amount)
  | read_field(Size, FieldInput)
  | read_amount(Size, AmountInput)

data Member { position: Size, model: Model, duties: List<Duty> }
data Reading { need: Size, value: F64 }

fn random_world(seed: u32) -> World {
  var rng = random.new(seed)
  (cycle, choices) = if rng.below(2) == 0 { (12, [1, 2, 3, 4, 12]) } else { (30, [2, 3, 5, 6, 15]) }
  steps = List.filled_by(1 + rng.below(4), _ => choices[rng.below(choices.size)])
  needs = List.filled_by(1 + rng.below(7), _ => Need {
    reader: rng.below(steps.size),
    publisher: rng.below(steps.size),
    rule: Rule.all[rng.below(3)],
    lag: rng.below([1, 8, 20, 100][rng.below(4)]),
  })

  World { steps, needs, length: cycle * (1 + rng.below(3)) }
}

fn declare(edit setup: Setup, world: World) -> List<Member> {
  var members = List<Member>(), fields = List<Field>(), amounts = List<Amount>()
  for position, step in world.steps {
    model = setup.model("{position}", step * 1s)
    field = setup.field(model, "field", [F64(value(position, 0))])
    amount = setup.amount(model, "amount", 1)
    members.push(Member {
      position,
      model,
      duties: [:publish_field(field), :publish_amount(amount)],
    })

    fields.push(field)
    amounts.push(amount)
  }

  for at, need in world.needs {
    (reader, lag) = (members[need.reader].model, need.lag * 1s)
    members[need.reader].duties.push(match need.rule {
      :average => :read_field(at, setup.average(reader, fields[need.publisher], lag))
      :interpolate => :read_field(at, setup.interpolate(reader, fields[need.publisher], lag))
      :accumulate => :read_amount(at, setup.accumulate(reader, amounts[need.publisher], lag))
    })
  }

  members
}

fn Member.perform(self, duty: Duty, step: Step, edit readings: List<Reading>) {
  var reals = [0.0], amounts = [0]
  match duty {
    :publish_field(field) => field.publish(step, [F64(value(@position, step.index + 1))])
    :publish_amount(amount) => amount.publish(step, [value(@position, step.index + 1)])
    :read_field(need, input) => {
      input.read(step, edit reals)
      readings.push(Reading { need, value: reals[0] })
    }
    :read_amount(need, input) => {
      input.read(step, edit amounts)
      readings.push(Reading { need, value: F64(amounts[0]) })
    }
  }
}

// Each step does its duties in a new order, and some models are far slower than others.
fn Member.play(self, seed: u32) -> List<Reading> {
  var rng = random.new(Int(seed) + @position), readings = List<Reading>(), duties = copy @duties
  longest_pause = [1, 10, 1000][rng.below(3)]
  @model.run(step => {
    rng.shuffle(edit duties)
    for duty in duties {
      _ = tasks.sleep(rng.below(longest_pause) * 1ms)
      @perform(duty, step, edit readings)
    }
  })

  var amounts = [0]
  for duty in duties {
    :read_amount(need, input) = duty else continue
    input.read_remainder(edit amounts)
    readings.push(Reading { need, value: F64(amounts[0]) })
  }

  readings
}

fn expect_plain_readings(world: World, readings: [Reading]) {
  for at, need in world.needs {
    expect readings.filter(reading => reading.need == at).map(reading => reading.value)
      == world.expected(need)
  }
}

// Every wait has to be one that the plain coupler is stuck on, and they have to close a circle.
fn expect_true_circle(world: World, circle: [Wait]) {
  clocks = world.final_clocks()
  expect circle.size > 0 and Set.of(circle.map(wait => wait.reader)).size == circle.size
  for at, wait in circle {
    expect wait.publisher == circle[(at + 1) % circle.size].reader
    expect world.needs.any(need => {
      wanted = clocks[need.reader] + world.steps[need.reader] - need.lag
      wanted > clocks[need.publisher]
        and wait == Wait {
          reader: "{need.reader}",
          stuck_at: clocks[need.reader] * 1s,
          publisher: "{need.publisher}",
          grid: if need.rule == :accumulate { "amount" } else { "field" },
          needs_until: wanted.round_up(world.steps[need.publisher]) * 1s,
        }
    })
  }
}

// Returns whether the world was accepted.
fn try_world(seed: u32) -> Bool {
  world = random_world(seed)
  var setup = Setup.new(world.length * 1s)
  members = declare(edit setup, world)

  // With no room to spare, a lead that was too short would leave these tasks waiting forever.
  hub = setup.start(run_ahead: if seed % 4 == 0 { 2 } else { 0 }) catch deadlock {
    expect_true_circle(world, deadlock.circle)
    return false
  }

  expect world.final_clocks().all(clock => clock == world.length)
  readings = with Exchange = hub { tasks.map(members, member => member.play(seed)) }
  expect_plain_readings(world, readings.flatten())
  true
}

test "a world is refused with a true circle, or gives the plain coupler's answers" (seed: u32) {
  _ = try_world(seed)
}

test "that holds for 500 worlds, with plenty of each kind" {
  set_time_limit(120s)
  var accepted = 0
  for seed in 0..500 { accepted += Int(try_world(u32(seed))) }
  expect 100 < accepted < 400
}

test "the answers are the same whichever thread gets the lock first" {
  world = World {
    steps: [2, 6, 3],
    needs: [
      Need { reader: 1, publisher: 0, rule: :accumulate, lag: 6 },
      Need { reader: 2, publisher: 0, rule: :accumulate, lag: 0 },
      Need { reader: 0, publisher: 1, rule: :interpolate, lag: 0 },
      Need { reader: 0, publisher: 2, rule: :average, lag: 4 },
    ],
    length: 12,
  }

  var setup = Setup.new(12s)
  members = declare(edit setup, world)
  readings = with Exchange = setup.start(run_ahead: 0) {
    simulate(only: [], () => cores.map(members, member => member.play(1)))
  }

  expect_plain_readings(world, readings.flatten())
}
