// Why a history's grids are limited in number.

part of history

// The reader that wants the oldest of these grids has them all between its lag and its lead.
proof fn wanted_grids_fit(readers: [Reader], grids: [Int]) {
  require grids.size <= 1 << 48, grids.all_distinct(grid => grid)
  require every grid in grids { is_wanted(readers, grid) and is_within_leads(readers, grid) }

  claim has_capacity(readers, grids.size)

  oldest = grids.min() else return
  reader = readers.first_where(each => each.wants(oldest)) else return
  step = reader.timing.publisher_step
  reach = (reader.timing.lag + reader.lead).ceil_div(step)
  prove (oldest + 1) * step > reader.turn * reader.timing.reader_step - reader.timing.lag
  prove every grid in grids { reader.allows(grid) and grid < oldest + reach + 1 }
  pigeonhole_in_range(grids, grid => grid, oldest, oldest + reach + 1)
}
