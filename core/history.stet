// Keeps one field's grids for as long as a reader needs them, and then recycles them.

part proofs/history

import ./timing { Count, Timing }

pub type Lead = Int where it >= 0

// `lead` is how far the publisher's clock may get ahead of this reader's, and `turn` is the number
// of its next read.
pub data Reader { timing: Timing, lead: Lead, has_limit: Bool = false, turn: Count = 0 }

// A grid, and how many readers have yet to finish with it.
pub data Kept<Grid: Owned + Copy> { cells: Grid, wanted_by: Int }

// `is_filling` is true from when the publisher is given room for a grid until it publishes it.
// `blockers` is the number of readers whose leads leave no room for the next one.
pub type History<Grid: Owned + Copy> {
  pub readonly readers: List<Reader>,
  pub readonly newest: Count = 0,
  pub readonly kept: Map<Count, Kept<Grid>> = Map(),
  pub readonly spares: List<Grid> = [],
  pub readonly is_filling: Bool = false,
  pub readonly is_closed: Bool = false,
  blockers: Int,
}
  // A grid is kept while any reader could need it, and no longer.
  claim every grid: Count {
    @kept.has(grid) == (grid <= @newest and is_wanted(@readers, grid))
  }

  // These counts let one reader move without looking at the others.
  claim every grid, kept in @kept {
    kept.wanted_by == @readers.count(reader => reader.wants(grid))
  }
  claim @blockers == @readers.count(reader => not reader.allows(@newest + 1))

  // The number of grids has a limit, which has nothing to do with the length of the run.
  claim has_capacity(@readers, @kept.size + @spares.size + Int(@is_filling))

  // That's because no grid is made that would pass a reader's lead.
  claim every grid, _ in @kept { is_within_leads(@readers, grid) }
  claim if @is_filling { is_within_leads(@readers, @newest + 1) }

  // Nothing changes a grid that stays, or what a reader has asked for.
  claim every method { @keeps_grids_of(old self) and @keeps_readers_of(old self) }

  // Only `publish` adds a grid, and a reader only moves by its own read or by retiring.
  claim every method except [publish] { @newest == old @newest }
  claim every method except [finish_read, retire] { @readers == old @readers }

pub spec fn History.grid(self, number: Count) -> Grid? { @kept.get(number)?.cells }

pub spec fn History.keeps_grids_of(self, before: History<Grid>) -> Bool {
  every number, kept in @kept {
    number > before.newest or identical(some(kept.cells), before.grid(number))
  }
}

pub spec fn History.keeps_readers_of(self, before: History<Grid>) -> Bool {
  @readers.size == before.readers.size and every at, reader in @readers {
    reader == Reader { ..before.readers[at], turn: reader.turn }
  }
}

// Whether a grid has a bearing on any read that's still to come.
pub spec fn is_wanted(readers: [Reader], grid: Int) -> Bool {
  any reader in readers { reader.wants(grid) }
}

pub spec fn Reader.wants(self, grid: Int) -> Bool {
  any turn in @turn..@timing.read_count() { @timing.draws_on(turn, grid) }
}

// Whether some reader's lag and lead account for this many grids. The one more is for an
// interpolation, which can reach back to the grid before its window.
pub spec fn has_capacity(readers: [Reader], grids: Int) -> Bool {
  grids == 0 or any reader in readers {
    grids <= (reader.timing.lag + reader.lead).ceil_div(reader.timing.publisher_step) + 1
  }
}

pub spec fn is_within_leads(readers: [Reader], grid: Int) -> Bool {
  every reader in readers { reader.is_done() or reader.allows(grid) }
}

pub spec fn Reader.allows(self, grid: Int) -> Bool { @timing.is_within_lead(@turn, grid, @lead) }

pub fn Reader.is_done(self) -> Bool {
  claim result == every turn in 0..@timing.read_count() { turn < @turn }

  @turn >= @timing.read_count()
}

pub fn Reader.has_steps_left(self) -> Bool {
  claim result == ((@turn + 1) * @timing.reader_step <= @timing.length)

  @turn < @timing.length / @timing.reader_step
}

// After a reader's last step, whether it has yet to read what a lag or a limit held back.
pub fn Reader.has_unread_remainder(self) -> Bool {
  claim if @is_past_its_steps() { result == @is_owed() }

  prove if @is_past_its_steps() and @timing.lag > 0 and not @is_done() {
    @timing.draws_on(@turn, @timing.length.ceil_div(@timing.publisher_step))
  }

  (@timing.lag > 0 or @has_limit) and not @is_done()
}

// Whether a read that's still to come could bring anything, from a grid or from behind a limit.
pub spec fn Reader.is_owed(self) -> Bool {
  (@has_limit and @turn < @timing.read_count()) or any grid: Int { @wants(grid) }
}

pub spec fn Reader.is_past_its_steps(self) -> Bool {
  @timing.length > 0 and @timing.length % @timing.reader_step == 0 and not @has_steps_left()
}

// A reader that has retired, or has only its remainder left, has room for every grid of the run.
pub proof fn finished_reader_holds_nothing_up(reader: Reader, grid: Count) {
  require not reader.has_steps_left(), reader.timing.length % reader.timing.reader_step == 0
  require grid * reader.timing.publisher_step <= reader.timing.length

  claim reader.allows(grid)
}

pub fn History.new(take readers: List<Reader>, take initial: Grid) -> History<Grid> {
  claim result.readers == old readers and result.newest == 0 and not result.is_closed
  claim every _, kept in result.kept { identical(kept.cells, old initial) }

  var kept = Map<Count, Kept<Grid>>()
  wanted_by = count_wanting(readers, 0)
  if wanted_by > 0 { kept[0] = Kept { cells: initial, wanted_by } }
  blockers = count_blockers(readers, 1)
  History { readers, kept, blockers }
}

// Whether the next grid can be published without passing any reader's lead.
pub fn History.has_room(self) -> Bool {
  claim result == every reader in @readers { reader.allows(@newest + 1) }

  @blockers == 0
}

pub fn History.is_next_needed(self) -> Bool {
  claim result == is_wanted(@readers, @newest + 1)

  @readers.any(reader => reader.still_needs(@newest + 1))
}

// Sets room aside for the next grid. Returns one that no reader needs any more, to be filled again.
pub fn History.reserve(edit self) -> Grid? {
  require @is_next_needed(), @has_room()

  // A new grid is only made if there's no spare.
  claim @is_filling and (result is none) == (old @spares).is_empty()

  proof wanted_grids_fit(@readers, @kept.keys() + [@newest + 1])
  @is_filling = true
  @spares.pop()
}

// Adds the next grid. One that nobody needs is never made, and is given as none.
pub fn History.publish(edit self, take grid: Grid?) {
  claim @newest == old @newest + 1
  claim every number, kept in @kept {
    identical(some(kept.cells), if number == @newest { old grid } else { (old self).grid(number) })
  }

  wanted_by = count_wanting(@readers, @newest + 1)
  if wanted_by > 0 {
    if not @is_filling { panic("room is reserved for a grid that's needed") }
    cells = take grid else panic("a grid that's needed is made")
    @kept[@newest + 1] = Kept { cells, wanted_by }
  }

  @is_filling = false
  @newest += 1
  @blockers = count_blockers(@readers, @newest + 1)
}

// Whether all the grids for a reader's next read have been published.
pub fn History.is_ready(self, reader: Size) -> Bool {
  require reader < @readers.size, not @readers[reader].is_done()

  // A reader waits for the steps that it needs, and for no others.
  claim result == @readers[reader].timing.is_ready(@readers[reader].turn, @newest)

  @readers[reader].timing.span(@readers[reader].turn).last <= @newest
}

// Returns the grids for a reader's next read, oldest first.
pub fn History.lend(self, reader: Size) -> List<Grid> {
  require reader < @readers.size, not @readers[reader].is_done(), @is_ready(reader)

  // They're the ones that the read draws on, and none has been recycled.
  spec wanted = @readers[reader].timing.span(@readers[reader].turn)
  claim result.size == wanted.last + 1 - wanted.first
  claim every at, cells in result { identical(some(cells), @grid(wanted.first + at)) }
  claim never panics

  span = @readers[reader].timing.span(@readers[reader].turn)
  prove every grid: Count {
    if span.has(grid) { @kept.has(grid) }
  }

  List.filled_by(span.last + 1 - span.first, at => @kept[span.first + at].cells)
}

// Records that a reader has made its next read, and recycles what only that read needed.
pub fn History.finish_read(edit self, reader: Size) {
  require reader < @readers.size, not @readers[reader].is_done()

  claim every at, other in @readers { other.turn == (old @readers)[at].turn + Int(at == reader) }

  before = @readers[reader]
  span = before.timing.span(before.turn)
  @readers[reader].turn += 1
  after = @readers[reader]
  @blockers += Int(after.blocks(@newest + 1)) - Int(before.blocks(@newest + 1))
  for grid in span.first..span.last + 1 {
    invariant every number, kept in @kept {
      identical(some(kept.cells), (old self).grid(number))
        and kept.wanted_by
          == if span.first <= number < grid {
            @readers.count(each => each.wants(number))
          } else {
            (old @readers).count(each => each.wants(number))
          }
    }

    invariant @kept.size + @spares.size <= (old @kept).size + (old @spares).size
    invariant every other: Count {
      @kept.has(other)
        == ((old @kept).has(other)
          and (is_wanted(@readers, other) or not span.first <= other < grid))
    }

    if after.still_needs(grid) { continue }
    edit kept = @kept.get(grid) else continue
    kept.wanted_by -= 1
    if kept.wanted_by > 0 { continue }
    if take @kept.swap_remove(grid) is some(unused) and not @is_closed {
      @spares.push(take unused.cells)
    }
  }
}

// Records that a reader will make no more reads, and frees what only it needed.
pub fn History.retire(edit self, reader: Size) {
  require reader < @readers.size

  claim @readers[reader].is_done()
  claim every at, other in @readers { at == reader or other == (old @readers)[at] }

  before = @readers[reader]
  @readers[reader].turn = before.timing.read_count()
  @blockers += Int(@readers[reader].blocks(@newest + 1)) - Int(before.blocks(@newest + 1))
  for grid, edit kept in @kept { kept.wanted_by -= Int(before.still_needs(grid)) }
  prove every grid, kept in @kept { kept.wanted_by == @readers.count(each => each.wants(grid)) }
  prove every grid, kept in @kept { (kept.wanted_by > 0) == is_wanted(@readers, grid) }
  prove every grid: Count { @kept.has(grid) == (old @kept).has(grid) }
  prove every grid: Count {
    is_wanted(old @readers, grid) or not is_wanted(@readers, grid)
  }

  @kept.retain((_, kept) => kept.wanted_by > 0)
}

// Records that nothing more will be published, so there's no use for spares.
pub fn History.close(edit self) {
  @is_closed = true
  @spares.clear()
}

fn count_wanting(readers: [Reader], grid: Count) -> Int {
  claim result == readers.count(reader => reader.wants(grid))

  readers.count(reader => reader.still_needs(grid))
}

fn count_blockers(readers: [Reader], grid: Int) -> Int {
  claim result == readers.count(reader => not reader.allows(grid))

  readers.count(reader => reader.blocks(grid))
}

fn Reader.still_needs(self, grid: Count) -> Bool {
  claim result == @wants(grid)

  @timing.still_needs(@turn, grid)
}

// Whether a grid would put the publisher too far ahead of this reader.
fn Reader.blocks(self, grid: Int) -> Bool {
  claim result == not @allows(grid)

  grid * @timing.publisher_step - @turn * @timing.reader_step > @lead
}
