// Runs random networks of models, and compares them with the plain coupler.

import cores
import coupler {
  Amount, AmountInput, Exchange, Field, FieldInput, GridMap, Model, Overlap, RunError, Setup, Step,
  Stoppage, Wait,
}
import random
import sim
import tasks
import ./plain { Need, Rule, World, value }
import ./waits { Act, Call, Diary }

// Something that a model does in each step. A read has the position of its Need.
type Duty =
  | publish_field(Field)
  | publish_amount(Amount)
  | read_field(Size, FieldInput)
  | read_amount(Size, AmountInput)

// A model with a `last_pause` blows up after that many pauses. There's one before each duty, and
// one at the end of each step. A stubborn one carries on with its step after a read has failed.
// `forgotten` has the Needs whose remainders it never asks for. Its reads have `cells` cells.
data Member {
  position: Size,
  model: Model,
  duties: List<Duty>,
  cells: Size,
  last_pause: Int? = none,
  is_stubborn: Bool = false,
  forgotten: List<Size> = [],
}

data BlewUp {}

fn random_world(seed: u32, has_limits: Bool = false) -> World {
  var rng = random.new(seed)
  (cycle, choices) = if rng.below(2) == 0 { (12, [1, 2, 3, 4, 12]) } else { (30, [2, 3, 5, 6, 15]) }
  steps = List.filled_by(1 + rng.below(4), _ => choices[rng.below(choices.size)])
  var needs = List.filled_by(1 + rng.below(7), _ => Need {
    reader: rng.below(steps.size),
    publisher: rng.below(steps.size),
    rule: Rule.all[rng.below(3)],
    lag: rng.below([1, 8, 20, 100][rng.below(4)]),
  })

  length = cycle * (1 + rng.below(3))
  for edit need in needs {
    if has_limits and need.rule == :accumulate {
      need.limit = 1 + rng.below([10, 100][rng.below(2)])
    }
  }

  World { steps, needs, length }
}

// With maps, every read spreads its publisher's one cell over three. That should change no wait,
// no refusal, no field's value and no amount's sum, so the plain coupler needn't know about it.
fn declare(edit setup: Setup, world: World, has_maps: Bool = false) -> List<Member> {
  spread = GridMap(1, 3, [Overlap(0, 2, 4), Overlap(0, 0, 2), Overlap(0, 1, 1)])
  map = if has_maps { some(spread) } else { none }
  var members = List<Member>(), fields = List<Field>(), amounts = List<Amount>()
  for position, step in world.steps {
    model = setup.model("{position}", step * 1s)
    field = setup.field(model, "field", [F64(value(position, 0))])
    amount = setup.amount(model, "amount", 1)
    members.push(Member {
      position,
      model,
      duties: [:publish_field(field), :publish_amount(amount)],
      cells: if has_maps { 3 } else { 1 },
    })

    fields.push(field)
    amounts.push(amount)
  }

  for at, need in world.needs {
    (reader, lag) = (members[need.reader].model, need.lag * 1s)
    members[need.reader].duties.push(match need.rule {
      :average => :read_field(at, setup.average(reader, fields[need.publisher], lag, map))
      :interpolate => :read_field(at, setup.interpolate(reader, fields[need.publisher], lag, map))
      :accumulate =>
        :read_amount(at, setup.accumulate(reader, amounts[need.publisher], lag, map, need.limit))
    })
  }

  members
}

fn Member.perform(self, duty: Duty, step: Step, edit calls: List<Call>) {
  var reals = List.filled(@cells, 0.0), amounts = List.filled(@cells, 0)
  published = value(@position, step.index + 1)
  match duty {
    :publish_field(field) => record(edit calls, :publish_field(@position), () => {
      field.publish(step, [F64(published)])
      F64(published)
    })
    :publish_amount(amount) => record(edit calls, :publish_amount(@position), () => {
      amount.publish(step, [published])
      F64(published)
    })
    :read_field(need, input) => record(edit calls, :read(need), () => {
      input.read(step, edit reals)
      expect reals.all(real => real == reals[0])
      reals[0]
    })
    :read_amount(need, input) => record(edit calls, :read(need), () => {
      input.read(step, edit amounts)
      F64(amounts.sum())
    })
  }
}

fn record(edit calls: List<Call>, act: Act, call: fn() -> F64 fails RunError) {
  began = Clock.now()
  cell = call() catch error {
    calls.push(Call { act, began, ended: Clock.now(), cell: none, error })
    fail error
  }

  calls.push(Call { act, began, ended: Clock.now(), cell })
}

// Each step does its duties in a new order, and some models are far slower than others.
fn Member.take_steps(self, seed: u32, edit calls: List<Call>, edit steps: List<Step>) {
  var rng = random.new(Int(seed) + @position), duties = copy @duties, pauses = 0
  longest_pause = [1, 10, 1000][rng.below(3)]
  @model.run(step => {
    steps.push(step)
    rng.shuffle(edit duties)
    for at in 0..=duties.size {
      _ = tasks.sleep(rng.below(longest_pause) * 1ms)
      pauses += 1
      if pauses == @last_pause { fail BlewUp {} }
      duty = duties.get(at) else continue
      @perform(duty, step, edit calls) catch error {
        if not @is_stubborn { fail error }
      }
    }

    if not step.is_last or calls.any(call => call.cell is none) { return }
    for duty in duties {
      :read_amount(need, input) = duty else continue
      @read_remainder(need, input, step, edit calls) catch error {
        if not @is_stubborn { fail error }
      }
    }
  }) catch BlewUp(_) {}
}

fn Member.play(self, seed: u32) -> Diary {
  var calls = List<Call>(), steps = List<Step>()
  var failure: RunError? = none
  @take_steps(seed, edit calls, edit steps) catch error {
    failure = error
    if @forgotten.is_empty() {
      expect calls.any(call => call.cell is none)
      expect if @is_stubborn {
        error is :skipped(_) | :unread_remainder(_, _)
      } else {
        error is :publisher_stopped(_)
      }
    }
  }

  stopped_at = Clock.now()
  first_failed = if calls.first_where(call => call.cell is none)?.act is some(:read(need)) {
    some(need)
  } else {
    none
  }

  // A model that stopped in its last step may still come for the remainders that it's due.
  last_step = steps[steps.size - 1]
  for duty in @duties {
    :read_amount(need, input) = duty else continue
    @read_remainder(need, input, last_step, edit calls) catch :publisher_stopped(_) {}
  }

  Diary { calls, stopped_at, last_step: last_step.start, first_failed, failure }
}

// Does nothing if it has been asked for already.
fn Member.read_remainder(self, need: Size, input: AmountInput, step: Step, edit calls: List<Call>) {
  if @forgotten.has(need) or calls.count(call => call.act == :read(need)) > @model.step_count {
    return
  }

  var amounts = List.filled(@cells, 0)
  if calls.count(call => call.act == :read(need) and call.cell is not none) < @model.step_count {
    expect input.read_remainder(step, edit amounts) fails :out_of_turn("amount")
    return
  }

  record(edit calls, :read(need), () => {
    input.read_remainder(step, edit amounts)
    F64(amounts.sum())
  })
}

fn expect_plain_readings(world: World, diaries: [Diary]) {
  expect diaries.all(diary => diary.calls.all(call => call.cell is not none))
  for at, need in world.needs {
    expect diaries[need.reader].cells_read(at) == world.expected(need)
  }
}

// A model gets the right answers for as long as it gets any.
fn expect_plain_beginnings(world: World, diaries: [Diary]) {
  for at, need in world.needs {
    expect world.expected(need).starts_with(diaries[need.reader].cells_read(at))
  }
}

// Returns the models that a failure came through, from `model` back to the one where it began.
fn trail(world: World, diaries: [Diary], model: Size) -> List<Size> {
  var models: List<Size> = [model]
  while diaries[models[models.size - 1]].first_failed is some(need) {
    models.push(world.needs[need].publisher)
  }

  models
}

// A call only fails because its publisher stopped, and says where that began. Returns the length of
// each such trail.
fn expect_true_causes(world: World, diaries: [Diary]) -> List<Int> {
  var lengths = List<Int>()
  for call in diaries.flat_map(diary => diary.calls) {
    error = call.error else continue
    :read(at) = call.act else panic("no publish fails")
    need = world.needs[at]
    models = trail(world, diaries, need.publisher)
    cause = models[models.size - 1]
    expect error == :publisher_stopped(Stoppage {
      grid: grid_name(need),
      publisher: "{need.publisher}",
      cause: "{cause}",
      stopped_at: diaries[cause].last_step,
    })

    lengths.push(models.size)
  }

  lengths
}

fn grid_name(need: Need) -> Text {
  if need.rule == :accumulate { "amount" } else { "field" }
}

// About half of the models blow up, anywhere from before their first duty to after their last.
fn doom_some(edit members: List<Member>, seed: u32) {
  var rng = random.new(~seed)
  for edit member in members {
    pauses = member.model.step_count * (member.duties.size + 1)
    if rng.below(2) == 0 { member.last_pause = 1 + rng.below(pauses) }
  }
}

// Every wait has to be one that the plain coupler is stuck on, and they have to close a circle.
fn expect_true_circle(world: World, circle: [Wait]) {
  clocks = world.final_clocks()
  expect circle.size > 0 and Set.of(circle.map(wait => wait.reader)).size == circle.size
  for at, wait in circle {
    expect wait.publisher == circle[(at + 1) % circle.size].reader
    expect world.needs.any(need => {
      wanted = clocks[need.reader] + world.steps[need.reader] - need.lag
      wanted > clocks[need.publisher]
        and wait == Wait {
          reader: "{need.reader}",
          stuck_at: clocks[need.reader] * 1s,
          publisher: "{need.publisher}",
          grid: grid_name(need),
          needs_until: wanted.round_up(world.steps[need.publisher]) * 1s,
        }
    })
  }
}

// Returns whether the world was accepted.
fn try_world(seed: u32, has_maps: Bool = false, has_limits: Bool = false) -> Bool {
  world = random_world(seed, has_limits)
  var setup = Setup.new(world.length * 1s)
  members = declare(edit setup, world, has_maps)

  var checked = List<Wait>()
  setup.check() catch deadlock { checked = deadlock.circle }

  // With no room to spare, a lead that was too short would leave these tasks waiting forever.
  hub = setup.start(run_ahead: if seed % 4 == 0 { 2 } else { 0 }) catch deadlock {
    expect_true_circle(world, deadlock.circle)
    expect checked == deadlock.circle
    return false
  }

  expect checked.is_empty()
  expect world.final_clocks().all(clock => clock == world.length)
  diaries = with Exchange = hub { tasks.map(members, member => member.play(seed)) }
  expect_plain_readings(world, diaries)
  true
}

test "a world is refused with a true circle, or gives the plain coupler's answers" (seed: u32) {
  _ = try_world(seed)
}

test "that holds for 500 worlds, with plenty of each kind" {
  set_time_limit(120s)
  var accepted = 0
  for seed in 0..500 { accepted += Int(try_world(u32(seed))) }
  expect 100 < accepted < 400
}

// Runs a world with no delays but the models' own, so that the length of every wait is known.
// Returns the calls that were made, which are none if it was refused.
fn time_world(
  seed: u32,
  has_stops: Bool = false,
  has_maps: Bool = false,
  has_limits: Bool = false,
) -> List<Call> {
  sim.set_max_delay(0ms)
  world = random_world(seed, has_limits)
  var setup = Setup.new(world.length * 1s)
  var members = declare(edit setup, world, has_maps)
  if has_stops { doom_some(edit members, seed) }
  run_ahead = [0, 0, 1, 2][seed % 4]
  hub = setup.start(run_ahead) catch _ { return [] }

  diaries = with Exchange = hub { tasks.map(members, member => member.play(seed)) }
  expect_plain_beginnings(world, diaries)
  _ = expect_true_causes(world, diaries)
  waits.expect_no_needless_wait(world, run_ahead, diaries)
  diaries.flat_map(diary => diary.calls)
}

test "each read and publish is let go at just the moment that it should be" (seed: u32) {
  _ = time_world(seed)
}

test "that holds for 500 worlds, in which plenty of each have to wait" {
  set_time_limit(120s)
  var waited = List<Call>()
  for seed in 0..500 {
    waited += time_world(u32(seed)).filter(call => call.ended > call.began)
  }

  expect 100 < waited.count(call => call.act is :read(_)) < waited.size - 100
}

test "when models stop, the others get what they left, and are let go at once" (seed: u32) {
  _ = time_world(seed, has_stops: true)
}

test "that holds for 1,000 worlds, in which plenty of readers are waiting as their publisher stops" {
  set_time_limit(120s)
  var released = 0
  for seed in 0..1000 {
    calls = time_world(u32(seed), has_stops: true)
    released += calls.count(call => call.cell is none and call.ended > call.began)
  }

  expect released > 50
}

test "maps change no refusal, no amount's sum and no uniform field" (seed: u32) {
  _ = try_world(seed, has_maps: true)
}

test "maps change no wait, whether or not models stop" (seed: u32, has_stops: Bool) {
  _ = time_world(seed, has_stops, has_maps: true)
}

test "limits give the plain coupler's answers, and change no refusal" (seed: u32) {
  _ = try_world(seed, has_limits: true)
}

test "limits change no wait, whether or not models stop" (seed: u32, has_stops: Bool) {
  _ = time_world(seed, has_stops, has_limits: true)
}

// Each remainder has an even chance of being forgotten. Returns how many models failed.
fn try_forgetful_world(seed: u32, has_limits: Bool = false) -> Int {
  world = random_world(seed, has_limits)
  var setup = Setup.new(world.length * 1s), rng = random.new(~seed)
  var members = declare(edit setup, world)
  for at, need in world.needs {
    if need.rule == :accumulate and rng.below(2) == 0 { members[need.reader].forgotten.push(at) }
  }

  hub = setup.start(run_ahead: 0) catch _ { return 0 }
  diaries = with Exchange = hub { tasks.map(members, member => member.play(seed)) }
  for at, need in world.needs {
    diary = diaries[need.reader]
    if need.rule != :accumulate or diary.failure is not none { continue }
    var published = 0
    for n in 1..=members[need.publisher].model.step_count { published += value(need.publisher, n) }
    expect diary.cells_read(at).sum() == F64(published)
  }

  // Just those fail that forgot an input with a lag or a limit, whatever it held back.
  for model, diary in diaries {
    has_left_some = members[model].forgotten.any(at => {
      world.needs[at].lag > 0 or world.needs[at].limit is not none
    })

    expect diary.failure
      == if has_left_some { some(:unread_remainder("{model}", "amount")) } else { none }
  }

  diaries.count(diary => diary.failure is not none)
}

test "a model that ends without a failure has received all that was published" (seed: u32) {
  _ = try_forgetful_world(seed)
}

test "that holds for 500 worlds, in which plenty of models forget a remainder" {
  set_time_limit(120s)
  var failed = 0
  for seed in 0..500 { failed += try_forgetful_world(u32(seed)) }
  expect failed > 30
}

test "that holds for 1,500 worlds with limits, which make more of those models fail" {
  set_time_limit(120s)
  var more_failed = 0
  for seed in 0..1500 {
    more_failed += try_forgetful_world(u32(seed), has_limits: true) - try_forgetful_world(u32(seed))
  }

  expect more_failed > 5
}

// Each model reads the one before it, and maybe some other earlier ones, so failures travel far.
fn random_chain(edit rng: random.Rng) -> World {
  steps = List.filled_by(2 + rng.below(7), _ => [1, 2, 3, 4, 6][rng.below(5)])
  var needs = List<Need>()
  for reader in 1..steps.size {
    for publisher in 0..reader {
      if publisher < reader - 1 and rng.below(4) > 0 { continue }
      needs.push(Need { reader, publisher, rule: Rule.all[rng.below(3)], lag: rng.below(3) })
    }
  }

  World { steps, needs, length: 24 }
}

test "a failed read names the model and the step where it began, in 1,000 chains of readers" {
  set_time_limit(120s)
  sim.set_max_delay(0ms)
  var lengths = List<Int>()
  for seed in 0..1000 {
    var rng = random.new(seed)
    world = random_chain(edit rng)
    var setup = Setup.new(world.length * 1s)
    var members = declare(edit setup, world)
    doom_some(edit members, u32(seed))
    for edit member in members { member.is_stubborn = rng.below(2) == 0 }

    diaries = with Exchange = setup.start() { tasks.map(members, member => member.play(u32(seed))) }
    expect_plain_beginnings(world, diaries)
    waits.expect_no_needless_wait(world, 2, diaries)
    lengths += expect_true_causes(world, diaries)
  }

  expect lengths.count(length => length >= 4) > 20
}

test "no lead of more than a step could be shorter, in 3,000 worlds" {
  set_time_limit(120s)
  var long_leads = 0
  for seed in 0..3000 {
    world = random_world(u32(seed))
    leads = waits.rehearsed_leads(world) catch _ { continue }
    expect world.final_clocks(leads).all(clock => clock == world.length)
    for at, need in world.needs {
      if leads[at] <= world.steps[need.publisher] { continue }
      var shorter = copy leads
      shorter[at] -= 1
      expect world.final_clocks(shorter).any(clock => clock < world.length)
      long_leads += 1
    }
  }

  expect long_leads > 100
}

// Most models read later ones, with little or no lag, so that a publisher often has to get far
// ahead of one reader for the sake of another.
fn random_web(seed: Int) -> World {
  var rng = random.new(seed)
  steps = List.filled_by(3 + rng.below(6), _ => [1, 2, 3, 4, 6, 12][rng.below(6)])
  needs = List.filled_by(steps.size + rng.below(2 * steps.size), _ => {
    (reader, publisher) = (rng.below(steps.size), rng.below(steps.size))
    lag = if publisher > reader { rng.below(3) } else { 8 + rng.below(16) }
    Need { reader, publisher, rule: Rule.all[rng.below(3)], lag }
  })

  World { steps, needs, length: 12 }
}

test "the leads are the plain coupler's, which favors the first input, in 3,000 worlds and webs" {
  set_time_limit(120s)
  var accepted = 0
  for seed in 0..3000 {
    for world in [random_world(u32(seed)), random_web(seed)] {
      leads = waits.rehearsed_leads(world) catch _ {
        expect world.final_clocks().any(clock => clock < world.length)
        continue
      }

      expect leads == world.shortest_leads()
      accepted += 1
    }
  }

  expect accepted > 2000
}

// Three models, two of which read the first one's amount.
const triangle = World {
  steps: [2, 6, 3],
  needs: [
    Need { reader: 1, publisher: 0, rule: :accumulate, lag: 6 },
    Need { reader: 2, publisher: 0, rule: :accumulate, lag: 0 },
    Need { reader: 0, publisher: 1, rule: :interpolate, lag: 0 },
    Need { reader: 0, publisher: 2, rule: :average, lag: 4 },
  ],
  length: 12,
}

fn race(members: [Member], take setup: Setup) -> List<Diary> {
  with Exchange = setup.start(run_ahead: 0) {
    simulate(only: [], () => cores.map(members, member => member.play(1)))
  }
}

test "the answers are the same whichever thread gets the lock first" {
  var setup = Setup.new(12s)
  members = declare(edit setup, triangle, has_maps: each(false, true))
  expect_plain_readings(triangle, race(members, setup))
}

test "nobody is left waiting when a model stops, whichever thread gets the lock first" {
  var setup = Setup.new(12s)
  var members = declare(edit setup, triangle)
  members[each(0..3)].last_pause = each(1, 4, 7)
  diaries = race(members, setup)
  expect_plain_beginnings(triangle, diaries)
  _ = expect_true_causes(triangle, diaries)
}
