// What a model's `run`, and its reads and publishes, can fail with.

part of coupler

// One of a map's two grids.
pub type Side = overlaps.Side

// A read needed more of `grid` than `publisher` made before it stopped. The failure began with the
// model `cause`, which may be the publisher, in its step that starts at `stopped_at`.
pub data Stoppage { grid: Text, publisher: Text, cause: Text, stopped_at: Duration }

Stoppage is Shown {
  fn text(self) -> Text {
    "{@publisher} has stopped publishing {@grid}; "
      + "the failure began with {@cause}, in its step at {@stopped_at}"
  }
}

// Each case that has a Text holds the name of the grid. `overflow` also has the cell. A read
// through a map fails with `mapped_overflow` instead, which says whose cell it is.
// `unread_remainder` has the reader's name first.
pub type RunError =
  | interrupted
  | publisher_stopped(Stoppage)
  | overflow(Text, Int)
  | mapped_overflow(Text, Side, Int)
  | wrong_size(Text)
  | wrong_model(Text)
  | out_of_turn(Text)
  | skipped(Text)
  | unread_remainder(Text, Text)
  | already_run
  | wrong_exchange

RunError is Shown {
  fn text(self) -> Text {
    match self {
      :interrupted => "the model was canceled, or passed its deadline"
      :publisher_stopped(stoppage) => "{stoppage}"
      :overflow(name, cell) => "the total of {name} in cell {cell} doesn't fit in an Int"
      :mapped_overflow(name, side, cell) =>
        "the total of {name} in the {side}'s cell {cell} doesn't fit in an Int"
      :wrong_size(name) => "{name} was declared with another number of cells"
      :wrong_model(name) => "this handle for {name} belongs to another model"
      :out_of_turn(name) => "{name} was read or published twice, or before it was due"
      :skipped(name) => "a step ended without reading or publishing {name}"
      :unread_remainder(reader, name) =>
        "{reader} ended its last step without reading the remainder of {name}"
      :already_run => "a model can only be run once"
      :wrong_exchange => "the Exchange was started from another setup"
    }
  }
}
