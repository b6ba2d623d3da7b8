// Declares the models, what they publish and what they read, and checks that for deadlock.

part of coupler

import tasks { Notify }
import ./core/history { History, Reader }
import ./core/limiting { Limit }
import ./core/overlaps { Layout }
import ./core/rehearsal { Link, Stall }
import ./core/timing { Rule, Timing }
import ./hub { Feed, Progress, Tap }

// The declarations for one run. Each method returns a handle, which any thread can use.
pub unique type Setup {
  length: Duration,
  models: List<Model> = [],
  outputs: List<Output> = [],
  inputs: List<Input> = [],
  initial_grids: List<Grid> = [],  // One for each output. An amount's is empty, and never read.
}
  // The deadlock check is given the steps that the models and their reads will really have.
  claim @length > 0s
  claim every model in @models {
    model.step > 0s and @length.micros() % model.step.micros() == 0
  }
  claim every input in @inputs {
    @models.get(input.reader.position)?.step.micros() == input.timing.reader_step
      and @models.get(input.source.publisher.position)?.step.micros() == input.timing.publisher_step
      and input.timing.length == @length.micros()
  }

  // A map is for its input's grid, and gives each cell of an amount somewhere to go.
  claim every input in @inputs {
    if input.map is some(map) { map.suits(input.source, input.timing.rule) }
  }

  // Each input has a place of its own among its feed's readers.
  claim every at, input in @inputs {
    input.tap.reader == @inputs[..at].count(other => other.tap.feed == input.tap.feed)
  }

// A model with a clock of its own. Its thread waits on `key`, which no other model has, even in
// another setup.
pub type Model {
  pub readonly name: Text,
  pub readonly step: Duration,
  pub readonly step_count: Int,
  position: Size,
  key: Notify,
}

// A grid of real numbers that a model publishes, such as a temperature.
pub type Field { output: Output }

// A grid of whole amounts that a model publishes, such as the rain that fell in a step.
pub type Amount { output: Output }

// One model's view of a Field, averaged or interpolated to its own steps.
pub type FieldInput { input: Input }

// One model's view of an Amount, accumulated over its own steps.
pub type AmountInput { input: Input }

// Says how a publisher's cells overlap a reader's. Its copies, and all the inputs that are declared
// with it, share one store of those overlaps.
pub type GridMap { layout: Frozen<Layout> }

pub type Overlap = overlaps.Overlap
pub type MapError = overlaps.MapError

type Output { position: Size, publisher: Model, name: Text, cells: Size }
type Input { source: Output, reader: Model, timing: Timing, tap: Tap, map: GridMap?, limit: Limit? }

// Each case that has a Text holds the name of the model or grid that's at fault. `unmapped_cell`
// also has the lowest of the publisher's cells that has no overlap.
pub type SetupError =
  | empty_run
  | uneven_step(Text)
  | name_in_use(Text)
  | negative_lag(Text)
  | from_another_setup(Text)
  | wrong_map(Text)
  | unmapped_cell(Text, Int)
  | limit_below_one(Text)

SetupError is Shown {
  fn text(self) -> Text {
    match self {
      :empty_run => "the length of the run has to be positive"
      :uneven_step(name) => "{name}'s step has to be positive, and divide the length of the run"
      :name_in_use(name) => "{name} is declared twice"
      :negative_lag(name) => "{name} can't be read with a negative lag"
      :from_another_setup(name) => "{name} was declared in another setup"
      :wrong_map(name) => "{name} has another number of cells than its map is for"
      :unmapped_cell(name, cell) =>
        "{name} in cell {cell} would be lost, as its map has no overlap there"
      :limit_below_one(name) => "{name} can't be read with a limit below 1"
    }
  }
}

// Each wait's publisher is the next one's reader, and the last one's is the first one's.
pub data Deadlock { circle: List<Wait> }

// `reader` can't take its step that starts at `stuck_at` until `publisher` has published `grid`
// for the time up to `needs_until`.
pub data Wait {
  reader: Text,
  stuck_at: Duration,
  publisher: Text,
  grid: Text,
  needs_until: Duration,
}

Wait is Shown {
  fn text(self) -> Text {
    "{@reader} at {@stuck_at} waits for {@publisher}'s {@grid} up to {@needs_until}"
  }
}

// This is all one line, since a log would escape the line breaks.
Deadlock is Shown {
  fn text(self) -> Text {
    waits = @circle.map(wait => "{wait}")
    "these models would wait for each other forever: {waits.join("; ")}"
  }
}

// Makes a map between two grids. The overlaps may come in any order, and a pair of cells that's
// listed twice counts twice.
pub fn GridMap.new(publisher_cells: Size, reader_cells: Size, overlaps: [Overlap]) -> GridMap
    fails MapError {
  GridMap { layout: Frozen.of(Layout(publisher_cells, reader_cells, overlaps)) }
}

// Begins the declarations for a run that covers `length` of model time.
pub fn Setup.new(length: Duration) -> Setup fails SetupError {
  if length <= 0s { fail :empty_run }
  Setup { length }
}

pub fn Setup.model(edit self, name: Str, step: Duration) -> Model fails SetupError uses tasks {
  if step <= 0s or @length % step != 0s { fail :uneven_step(name) }
  if @models.any(model => model.name == name) { fail :name_in_use(name) }

  model = Model {
    name,
    step,
    step_count: @length / step,
    position: @models.size,
    key: Notify.new(),
  }

  @models.push(model)
  model
}

// Declares a field that a model publishes in every step. It has as many cells as `initial`, which
// is its value at the start of the run and at any time before.
pub fn Setup.field(edit self, publisher: Model, name: Str, take initial: List<F64>) -> Field
    fails SetupError {
  Field { output: @add_output(publisher, name, initial.size, :reals(Frozen.of(initial))) }
}

// Declares an amount that a model publishes in every step. None of it falls before the run.
pub fn Setup.amount(edit self, publisher: Model, name: Str, cells: Size) -> Amount
    fails SetupError {
  Amount { output: @add_output(publisher, name, cells, :amounts(Frozen.of([]))) }
}

// Has `reader` get the field's mean over each of its steps, moved back by `lag`. A published grid
// counts as the field's value throughout the publisher's step.
//
// With a `map`, each of the reader's cells gets the mean of the cells that it overlaps, weighted by
// the overlaps' sizes. One that has no overlap is left as it was.
pub fn Setup.average(
  edit self,
  reader: Model,
  field: Field,
  lag: Duration = 0s,
  map: GridMap? = none,
) -> FieldInput fails SetupError {
  FieldInput { input: @add_input(reader, field.output, :average, lag, map) }
}

// Has `reader` get the field's value at the end of each of its steps, moved back by `lag`. A
// published grid counts as the value at the end of the publisher's step, with straight lines
// between. A `map` works as it does for an average.
pub fn Setup.interpolate(
  edit self,
  reader: Model,
  field: Field,
  lag: Duration = 0s,
  map: GridMap? = none,
) -> FieldInput fails SetupError {
  FieldInput { input: @add_input(reader, field.output, :interpolate, lag, map) }
}

// Has `reader` get all that fell during each of its steps, moved back by `lag`. A published grid
// counts as falling evenly through the publisher's step.
//
// With a `map`, each of the publisher's cells is divided among its overlaps by their sizes, so each
// has to have one. Whatever one read rounds off is made up in later ones.
//
// With a `limit`, no step's read gives any of the reader's cells more than that. The rest waits for
// the cell's next read, and after the last step, for `read_remainder`, which has to be called
// whether or not any rain is waiting.
pub fn Setup.accumulate(
  edit self,
  reader: Model,
  amount: Amount,
  lag: Duration = 0s,
  map: GridMap? = none,
  limit: Int? = none,
) -> AmountInput fails SetupError {
  claim if succeeds { result.input.limit == limit }
  claim (fails :limit_below_one(name) and name == amount.output.name)
    == (limit is some(most) and most < 1)

  if limit is some(most) and most < 1 { fail :limit_below_one(amount.output.name) }
  checked = limit.map(most => Limit(most))
  AmountInput { input: @add_input(reader, amount.output, :accumulate, lag, map, checked) }
}

// Fails if the models would ever wait for each other in a circle.
pub fn Setup.check(self) fails Deadlock { _ = @rehearse() }

// Checks the setup, and returns the provider of `Exchange` for its run.
//
// A publisher may get `run_ahead` steps further ahead of a reader than the check found necessary.
// More evens out steps that take different times to compute, and costs a grid for each.
pub fn Setup.start(take self, run_ahead: Size = 2) -> Hub fails Deadlock {
  leads = @rehearse()
  Hub.new(
    Map.of(@models, model => (model.key, Progress { name: model.name, step: model.step })),
    @outputs.map(output => @feed_for(output, leads, run_ahead)),
  )
}

fn Setup.feed_for(self, output: Output, leads: [Int], run_ahead: Size) -> Feed {
  require leads.size == @inputs.size, output.publisher.step > 0s, output.publisher.step_count > 0

  claim result.publisher == output.publisher.key
  claim every _, kept in result.history.kept {
    identical(kept.cells, @initial_grids[output.position])
  }

  // A feed's readers are its inputs, and no others.
  claim result.history.readers.size == @inputs.count(input => input.tap.feed == output.position)
  claim every at, input in @inputs {
    input.tap.feed != output.position
      or input.is_among(
        result.readers,
        result.history.readers,
        leads[at],
        output.publisher.step.micros() * run_ahead,
      )
  }

  extra_lead = (output.publisher.step * min(run_ahead, output.publisher.step_count)).micros()
  var keys = List<Notify>(), readers = List<Reader>()
  for at, input in @inputs {
    invariant keys.size == readers.size
    invariant readers.size == @inputs[..at].count(other => other.tap.feed == output.position)
    invariant every earlier, other in @inputs[..at] {
      other.tap.feed != output.position or other.is_among(keys, readers, leads[earlier], extra_lead)
    }

    if input.tap.feed != output.position { continue }
    keys.push(input.reader.key)
    readers.push(Reader {
      timing: input.timing,
      lead: leads[at] + extra_lead,
      has_limit: input.limit is not none,
    })
  }

  history = History.new(readers, @initial_grids[output.position])
  Feed { name: output.name, publisher: output.publisher.key, readers: keys, history }
}

// Whether an input's place has its model, its timing and any limit, and a lead that's up to `extra`
// longer than the one that the check found.
spec fn Input.is_among(self, keys: [Notify], readers: [Reader], lead: Int, extra: Int) -> Bool {
  reader = readers.get(@tap.reader) else return false
  keys.get(@tap.reader) == @reader.key
    and reader.timing == @timing
    and reader.has_limit == (@limit is not none)
    and reader.turn == 0
    and lead <= reader.lead <= lead + extra
}

fn Setup.add_output(
  edit self,
  publisher: Model,
  name: Str,
  cells: Size,
  take initial: Grid,
) -> Output fails SetupError {
  @check_is_mine(publisher)
  if @outputs.any(output => output.publisher.key == publisher.key and output.name == name) {
    fail :name_in_use(name)
  }

  output = Output { position: @outputs.size, publisher, name, cells }
  @outputs.push(output)
  @initial_grids.push(initial)
  output
}

fn Setup.add_input(
  edit self,
  reader: Model,
  source: Output,
  rule: Rule,
  lag: Duration,
  map: GridMap?,
  limit: Limit? = none,
) -> Input fails SetupError {
  @check_is_mine(reader)
  @check_is_mine(source.publisher)
  if lag < 0s { fail :negative_lag(source.name) }
  if map is some(given) { given.check_suits(source, rule) }

  timing = Timing {
    rule,
    publisher_step: source.publisher.step.micros(),
    reader_step: reader.step.micros(),
    lag: lag.micros(),
    length: @length.micros(),
  }

  feed = source.position
  tap = Tap { feed, reader: @inputs.count(other => other.tap.feed == feed) }
  input = Input { source, reader, timing, tap, map, limit }
  @inputs.push(input)
  input
}

spec fn GridMap.suits(self, source: Output, rule: Rule) -> Bool {
  @layout.publisher.size == source.cells
    and (rule != :accumulate or every cell in @layout.publisher { cell.parts.size > 0 })
}

fn GridMap.check_suits(self, source: Output, rule: Rule) fails SetupError {
  claim succeeds == @suits(source, rule)

  if @layout.publisher.size != source.cells { fail :wrong_map(source.name) }
  if rule == :accumulate
      and @layout.publisher.find_where(cell => cell.parts.is_empty()) is some(at) {
    fail :unmapped_cell(source.name, at)
  }
}

fn Setup.check_is_mine(self, model: Model) fails SetupError {
  if @models.get(model.position) != model { fail :from_another_setup(model.name) }
}

// Returns each input's lead.
fn Setup.rehearse(self) -> List<Int> fails Deadlock {
  links = @inputs.map(input => Link {
    publisher: input.source.publisher.position,
    reader: input.reader.position,
    timing: input.timing,
  })

  rehearsal.rehearse(
    @models.map(model => model.step.micros()),
    links,
    @length.micros(),
  ) catch circle {
    fail Deadlock { circle: circle.stalls.map(stall => @describe(stall)) }
  }
}

fn Setup.describe(self, stall: Stall) -> Wait {
  input = @inputs[stall.link]
  Wait {
    reader: input.reader.name,
    stuck_at: input.reader.step * stall.turn,
    publisher: input.source.publisher.name,
    grid: input.source.name,
    needs_until: input.source.publisher.step * stall.grid,
  }
}
