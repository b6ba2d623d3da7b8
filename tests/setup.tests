import coupler { Deadlock, Setup, Wait }

// The air needs the soil, the soil needs the sea, and the sea needs the air.
fn ring(air_lag: Duration) -> Setup {
  var setup = Setup.new(24h)
  air = setup.model("air", 10m)
  sea = setup.model("sea", 1h)
  soil = setup.model("soil", 30m)
  rain = setup.amount(air, "rain", 1)
  level = setup.field(sea, "level", [0.0])
  moisture = setup.field(soil, "moisture", [0.0])
  _ = setup.accumulate(sea, rain)
  _ = setup.interpolate(soil, level)
  _ = setup.average(air, moisture, air_lag)
  setup
}

test "a deadlock is refused with its circle of waits" {
  var shown = ""
  ring(50m).check() catch deadlock { shown = "{deadlock}" }
  expect shown
    == "these models would wait for each other forever: "
      + "air at 3000s waits for soil's moisture up to 1800s; "
      + "soil at 0s waits for sea's level up to 3600s; "
      + "sea at 0s waits for air's rain up to 3600s"
}

test "the shortest lag that breaks the circle is accepted" {
  expect ring(1h).check() succeeds
  expect ring(1h - 1us).check() fails Deadlock { .. }
}

// Each of these hourly models accumulates the next one's rain, and the last one the first one's.
fn rain_ring(names: [Str]) -> Setup {
  var setup = Setup.new(3h)
  models = names.map(name => setup.model(name, 1h))
  amounts = models.map(model => setup.amount(model, "rain", 1))
  for at, model in models { _ = setup.accumulate(model, amounts[(at + 1) % models.size]) }
  setup
}

fn first_wait(reader: Str, publisher: Str) -> Wait {
  Wait { reader, stuck_at: 0s, publisher, grid: "rain", needs_until: 1h }
}

test "checking refuses two models that wait for each other, just as starting does" {
  waits: List<Wait> = [first_wait("air", "sea"), first_wait("sea", "air")]
  expect rain_ring(["air", "sea"]).check() fails Deadlock { circle } and circle == waits
  expect rain_ring(["air", "sea"]).start() fails Deadlock { circle } and circle == waits
}

test "checking refuses a model that waits for itself, just as starting does" {
  waits: List<Wait> = [first_wait("air", "air")]
  expect rain_ring(["air"]).check() fails Deadlock { circle } and circle == waits
  expect rain_ring(["air"]).start() fails Deadlock { circle } and circle == waits
}

test "a long circle is shown whole" {
  names = List.filled_by(30, at => "reach {at}")
  waits = List.filled_by(30, at => first_wait(names[at], names[(at + 1) % 30]))
  texts = waits.map(wait => "{wait.reader} at 0s waits for {wait.publisher}'s rain up to 3600s")
  expect rain_ring(names.map(name => name[..])).start() fails Deadlock { circle }
    and circle == waits
  expect "{Deadlock { circle: waits }}"
    == "these models would wait for each other forever: {texts.join("; ")}"
}

test "only one cycle is checked, however long the run is" {
  var setup = Setup.new(24h * 365 * 1000)
  _ = setup.model("air", 1ms)
  expect setup.check() succeeds
}

test "the steps have to fill the run" {
  expect Setup.new(each(0s, -1h)) fails :empty_run
  var setup = Setup.new(1h)
  expect setup.model("air", each(0s, -10m, 7m, 2h)) fails :uneven_step("air")
}

test "a name is used once among the models, and once among each model's grids" {
  var setup = Setup.new(1h)
  air = setup.model("air", 10m)
  sea = setup.model("sea", 1h)
  expect setup.model("air", 1h) fails :name_in_use("air")

  _ = setup.field(air, "heat", [0.0])
  expect setup.field(sea, "heat", [0.0]) succeeds
  expect setup.amount(air, "heat", 1) fails :name_in_use("heat")
}

test "nobody reads the future" {
  var setup = Setup.new(1h)
  air = setup.model("air", 10m)
  rain = setup.amount(air, "rain", 1)
  expect setup.accumulate(air, rain, -1s) fails :negative_lag("rain")
}

test "a handle from another setup is refused" {
  var setup = Setup.new(1h), other = Setup.new(1h)
  sea = setup.model("sea", 1h)
  air = other.model("air", 10m)
  rain = other.amount(air, "rain", 1)
  expect setup.amount(air, "snow", 1) fails :from_another_setup("air")
  expect setup.accumulate(sea, rain) fails :from_another_setup("air")
  expect other.accumulate(sea, rain) fails :from_another_setup("sea")
}
