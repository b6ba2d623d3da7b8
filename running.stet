// What a model's thread calls: it runs its steps, and reads and publishes grids in each.

part of coupler

import ./core/blend
import ./core/dividing
import ./core/gathering
import ./core/limiting { Waiting }
import ./core/totals
import ./hub { Carries, Leftovers }
import ./grids { Grid, CellValue }

// Connects the models' threads. Provide it around the call that starts them, as in
// `with coupler.Exchange = setup.start() { cores.each(…) }`.
pub locked port Exchange = Hub

pub type Hub = hub.Hub

// One step of one model's clock. Steps are numbered from 0.
pub type Step {
  pub readonly index: Int,
  pub readonly start: Duration,
  pub readonly end: Duration,
  pub readonly is_last: Bool,
  model: Notify,
}

// Tells the other models when this one ends, even if that's by a failure or an isolated panic.
unique type Running { model: Notify } cleanup Exchange.end_run(model)

// Calls `take_step` for each of the model's steps. In each, it has to read all of the model's
// inputs and publish all of its grids, once each and in any order. The last step then has to read
// the remainder of each amount that has a lag or a limit. Otherwise this fails with
// `:unread_remainder`, whatever rain fell.
//
// If a step fails, the model stops for good. Its readers still get each window that it had
// finished, and fail with `:publisher_stopped` at the first that it hadn't. That names the model
// with which the failure began, which is this one unless one of its own reads failed that way. They
// get no part of that window, nor any rain that's still waiting behind a limit. But a failure
// that's passed on to `cores.each` cancels every other model. README.md shows how to avoid that.
pub fn Model.run<E>(self, take_step: fn(Step) fails E | RunError) fails E | RunError uses Exchange {
  claim if succeeds { Exchange.check_remainders(@key) returned _ }

  Exchange.begin_run(@key)
  _running = Running { model: @key }
  for index in 0..@step_count {
    is_last = index == @step_count - 1
    take_step(Step { index, start: @step * index, end: @step * (index + 1), is_last, model: @key })
    Exchange.finish_step(@key)
  }

  Exchange.check_remainders(@key)
}

// Publishes a copy of `cells` as this step's grid. It waits if a reader is too far behind.
pub fn Field.publish(self, step: Step, cells: [F64]) fails RunError uses Exchange, tasks {
  @output.check_size(cells.size)
  @output.publish<F64>(step, (edit grid) => grid.copy_from(cells))
}

// Like `publish`, but computes each cell straight into a recycled grid, so that nothing is copied.
pub fn Field.publish_by(self, step: Step, value_of: pure fn(Int) -> F64) fails RunError
    uses Exchange, tasks {
  @output.publish<F64>(step, (edit grid) => {
    for cell in 0..grid.size { grid[cell] = value_of(cell) }
  })
}

// Publishes a copy of `cells` as what fell in this step. It waits if a reader is too far behind.
pub fn Amount.publish(self, step: Step, cells: [Int]) fails RunError uses Exchange, tasks {
  @output.check_size(cells.size)
  @output.publish<Int>(step, (edit grid) => grid.copy_from(cells))
}

// Like `publish`, but computes each cell straight into a recycled grid, so that nothing is copied.
pub fn Amount.publish_by(self, step: Step, amount_of: pure fn(Int) -> Int) fails RunError
    uses Exchange, tasks {
  @output.publish<Int>(step, (edit grid) => {
    for cell in 0..grid.size { grid[cell] = amount_of(cell) }
  })
}

// Waits until the publisher has taken the steps that this one needs, and then sets `cells`.
pub fn FieldInput.read(self, step: Step, edit cells: [F64]) fails RunError uses Exchange, tasks {
  @input.check_step(step)
  @input.check_size(cells.size)
  @input.read(step.index, grids => {
    weights = blend.weights(@input.timing, step.index)
    if @input.map is some(map) {
      delivered = gathering.deliver(map.layout, grids.map(grid => F64.cells_of(grid)), weights)
      gathering.gather(map.layout, delivered, edit cells)
    } else {
      blend.mean(grids.map(grid => F64.cells_of(grid)), weights, edit cells)
    }

    none
  })
}

// Waits until the publisher has taken the steps that this one needs, and then sets `cells`.
pub fn AmountInput.read(self, step: Step, edit cells: [Int]) fails RunError uses Exchange, tasks {
  // No cell gets more than the limit.
  claim if succeeds and @input.limit is some(most) {
    every amount in cells { amount <= most }
  }

  // A cell only gets less if the hub is told that nothing is waiting there.
  claim if succeeds and @input.limit is some(most) {
    Exchange.finish_read.calls.size == 1 and every call in Exchange.finish_read.calls {
      every cell, amount in cells {
        amount == most or limiting.waiting_in(call.args.left?.waiting, cell) == 0
      }
    }
  }

  @input.check_step(step)
  @read_turn(step.index, :in_step, edit cells)
}

// Sets `cells` to what the lag and the limit kept from the reader's last steps, so that all of its
// reads add up to all that was published. That may be more than the limit. Call it once, in the
// last step, after all of that step's reads and publishes. It waits until the publisher has
// published the whole run.
pub fn AmountInput.read_remainder(self, step: Step, edit cells: [Int]) fails RunError
    uses Exchange, tasks {
  @input.check_step(step)
  Exchange.check_remainder_due(@input.reader.key, @input.tap, @input.reader.step_count - 1)
  @read_turn(@input.reader.step_count, :remainder, edit cells)
}

type ReadKind = in_step | remainder

// A read is added up, then divided by any map, and then held to any limit.
fn AmountInput.read_turn(self, turn: Int, kind: ReadKind, edit cells: [Int]) fails RunError {
  @input.check_size(cells.size)
  @input.read(turn, grids => {
    var left = @leftovers_for(turn)

    // With no map, the publisher's cells are the reader's, so they're added up in place.
    var delivered = if @input.map is none { [] } else { List.filled(@input.source.cells, 0) }
    edit sums = if @input.map is none { cells } else { delivered[..] }

    @add_up(turn, grids, edit sums)
    if @input.map is some(map) {
      left.carries = @divide(map, delivered, left.carries, edit cells)
    }

    if @input.limit is some(limit) {
      left.waiting = @hold_to(limit, kind, left.waiting, edit cells)
    }

    if @has_leftovers() { left } else { none }
  })
}

fn AmountInput.has_leftovers(self) -> Bool { @input.map is not none or @input.limit is not none }

// An input that leaves nothing over needn't take the lock to ask for it.
fn AmountInput.leftovers_for(self, turn: Int) -> Leftovers fails RunError {
  if not @has_leftovers() { return Leftovers {} }
  Exchange.leftovers_for(@input.reader.key, @input.tap, turn) else Leftovers {}
}

// Sets `sums` to what each of the publisher's cells delivers to a read.
fn AmountInput.add_up(self, turn: Int, grids: [Grid], edit sums: [Int]) fails RunError {
  amounts = grids.map(grid => Int.cells_of(grid))
  totals.accumulate(@input.timing, turn, amounts, edit sums) catch overflow {
    fail @overflow_in(:publisher, overflow.cell)
  }
}

// Sets `cells` to a read's shares, and returns the carries for the next one.
fn AmountInput.divide(
  self,
  map: GridMap,
  delivered: [Int],
  carries: Carries?,
  edit cells: [Int],
) -> Carries fails RunError {
  before = carries else Frozen.of(List.filled(delivered.size, 0))
  next = dividing.divide(map.layout, before, delivered, edit cells) catch overflow {
    fail @overflow_in(:reader, overflow.cell)
  }

  Frozen.of(next)
}

// Adds what was waiting to `cells`, and returns what has to wait for the next read.
fn AmountInput.hold_to(
  self,
  limit: Limit,
  kind: ReadKind,
  waiting: Waiting?,
  edit cells: [Int],
) -> Waiting? fails RunError {
  // No read comes after the remainder, so it gets all that's waiting, even past the limit.
  most = if kind == :remainder { none } else { some(limit) }
  limiting.apply(most, waiting, edit cells) catch overflow {
    fail @overflow_in(:reader, overflow.cell)
  }
}

// The error for a cell whose sum doesn't fit. Only a map gives the two sides different cells.
fn AmountInput.overflow_in(self, side: Side, cell: Int) -> RunError {
  name = @input.source.name
  if @input.map is none { :overflow(name, cell) } else { :mapped_overflow(name, side, cell) }
}

fn Output.check_size(self, cells: Size) fails RunError {
  if cells != @cells { fail :wrong_size(@name) }
}

// `fill` has to set every cell, since it may be given a grid that has been used before.
fn Output.publish<T: CellValue>(self, step: Step, fill: fn(edit [T])) fails RunError {
  model = @publisher.key
  if step.model != model { fail :wrong_model(@name) }

  room = wait_for(model, () => Exchange.find_room(model, @position, step.index))
  var cells = match take room {
    :not_needed => return Exchange.publish(model, @position, step.index, none)
    :new => List.filled(@cells, T.zero())
    :spare(spare) => T.cells_of(spare).into_owned()
  }

  fill(edit cells)
  Exchange.publish(model, @position, step.index, T.grid_of(Frozen.of(cells)))
}

fn Input.check_step(self, step: Step) fails RunError {
  if step.model != @reader.key { fail :wrong_model(@source.name) }
}

fn Input.check_size(self, cells: Size) fails RunError {
  if cells != (@map?.layout.reader.size else @source.cells) { fail :wrong_size(@source.name) }
}

// `combine` returns what it leaves for the next read, if this is an amount with a map or a limit.
fn Input.read(self, turn: Int, combine: fn([Grid]) -> Leftovers? fails RunError) fails RunError {
  // A read uses up its turn if it succeeds, and not if it fails.
  claim succeeds == (Exchange.finish_read(@reader.key, @tap, turn, _) returned _)

  model = @reader.key

  // The references have to be dropped before the read is finished. A publisher that reused a grid
  // while it was still shared would have to copy it first.
  left = combine(wait_for(model, () => Exchange.lend(model, @tap, turn)))
  Exchange.finish_read(model, @tap, turn, left)
}

fn wait_for<T: Owned>(model: Notify, pick: nonblocking fn() -> T? fails RunError) -> T
    fails RunError {
  :ok(item) = take model.wait_for_item(pick) else fail :interrupted
  item
}
