import ./brewery { Brewery, at_hour, hour, with_pale_ale, with_sensor }
import ./units { time_text }

fn readings_of(brewery: Brewery, batch: Int) -> List<Reading> {
  brewery.state.readings_in(BatchId(batch)).flat_map(stint => copy stint.readings)
}

test "a move that's recorded late takes its readings with it" {
  var brewery = with_pale_ale()
  brewery.run(["START fv2 pale 1.060", "PLACE red fv1"])
  brewery.hold(10, 1.02)
  brewery.hold(10, 1.06)
  brewery.run(["PLACE red fv2", "PLACE red fv2 {at_hour(10)}"])

  expect readings_of(brewery, 1).map(reading => "{reading.gravity}").join("") == "1.0200".repeat(39)
  expect readings_of(brewery, 2).map(reading => "{reading.gravity}").join("") == "1.0600".repeat(39)
  expect brewery.send("SENSOR red").starts_with("OK 1\nred tank=fv2 ")
}

test "a reading that arrives after a move goes to the batch that it was taken in" {
  var brewery = with_pale_ale()
  brewery.run(["START fv2 pale 1.060", "PLACE red fv1"])
  brewery.now = hour(10)
  brewery.run(["PLACE red fv2"])
  late = Reading { at: hour(9), gravity: 1.02, temperature: 19 }
  brewery.state.add_reading("red", late)
  expect readings_of(brewery, 1) == [late] and readings_of(brewery, 2).is_empty()
}

test "the same reading is kept from a period, whatever order they arrive in" {
  var state = State.new()
  for minute in each([1, 2, 1], [2, 1, 2]) {
    state.add_reading("red", Reading { at: hour(0) + 1m * minute, gravity: 1.02, temperature: 19 })
  }

  expect state.readings.all().values().map(reading => reading.at) == [hour(0) + 1m]
}

test "a sensor that's left in an emptied tank reports to no batch" {
  var brewery = with_pale_ale()
  brewery.run(["PLACE red fv1"])
  brewery.hold(1, 1.02)
  brewery.run(["CLOSE fv1", "START fv1 pale 1.060"])
  brewery.hold(10, 1.06)
  expect readings_of(brewery, 1).size == 3 and readings_of(brewery, 2).is_empty()
  expect brewery.send("SENSOR red").starts_with("OK 1\nred lifted ")
}

test "a tank has one sensor at a time" {
  var brewery = with_pale_ale()
  expect brewery.send("LIFT red") == "ERR not_placed"
  expect brewery.send("PLACE red fv1 {at_hour(-1)}") == "ERR early"
  brewery.run(["PLACE red fv1"])
  brewery.now = hour(5)
  expect brewery.send("PLACE blue fv1") == "ERR crowded"
  expect brewery.send("LIFT red {at_hour(-1)}") == "ERR early"
  brewery.run(["LIFT red"])
  expect brewery.send("PLACE blue fv1 {at_hour(4)}") == "ERR crowded"
  expect brewery.send("PLACE blue fv1") == "OK"
}

fn until_hour(count: Int) -> Text { "OK until {time_text(hour(count))}" }

// Returns the hours in which a batch's curve has a point.
fn hours_of(brewery: Brewery, batch: Int) -> List<Int> {
  brewery.state.curve(BatchId(batch)).current().points.map(point => (point.at - hour(0)) / 1h)
}

fn hours(from: Int, until: Int) -> List<Int> { List.filled_by(until - from, i => from + i) }

test "a late PLACE holds until the next move, and replaces one at the same time" {
  var brewery = with_pale_ale()
  brewery.run(["START fv2 pale 1.051"])
  brewery.follow([(96, 1.019)], 168)
  brewery.hold(72, 1.011)
  expect brewery.send("PLACE red fv2 {at_hour(168)}") == "OK"
  expect brewery.send("PLACE red fv1 {at_hour(0)}") == until_hour(168)
  expect hours_of(brewery, 1) == hours(0, 168) and hours_of(brewery, 2) == hours(168, 240)
  expect brewery.send("STATUS fv1").contains(" stage=unknown gravity=1.0190 ")
  expect brewery.send("STATUS fv1").contains(" signs=silent\n")
  expect brewery.send("SENSOR red").starts_with("OK 1\nred tank=fv2 ")

  expect brewery.send("PLACE red fv1 {at_hour(168)}") == "OK"
  expect hours_of(brewery, 2).is_empty()
  expect brewery.send("SENSOR red").starts_with("OK 1\nred tank=fv1 ")
}

test "vouching for an old jump keeps the LIFT after it, and the next sensor doesn't crowd it" {
  var brewery = with_pale_ale()
  brewery.run(["PLACE blue fv1"])
  brewery.follow([(96, 1.019)], 100, "blue")
  brewery.hold(20, 1.031, sensor: "blue")
  brewery.hold(48, 1.019, sensor: "blue")
  brewery.hold(72, 1.011, sensor: "blue")
  brewery.run(["LIFT blue {at_hour(168)}", "PLACE green fv1 {at_hour(170)}"])
  expect brewery.send("PLACE blue fv1 {at_hour(120)}") == until_hour(168)
  expect hours_of(brewery, 1) == hours(0, 100) + hours(120, 168)
  expect brewery.send("SENSOR blue").starts_with("OK 1\nblue lifted ")
}

test "closing a tank that the sensor had left doesn't end its new stay" {
  var brewery = with_sensor()
  brewery.run(["START fv2 pale 1.051"])
  brewery.follow([(96, 1.019)], 240)
  brewery.run(["CLOSE fv1 {at_hour(200)}"])
  expect brewery.send("PLACE red fv2 {at_hour(168)}") == "OK"
  expect hours_of(brewery, 2) == hours(168, 240)
}

test "a LIFT ends an earlier placement, even if the sensor seemed to be in no tank by then" {
  var brewery = with_sensor()
  brewery.run(["START fv2 pale 1.051"])
  brewery.now = hour(240)
  lift = "LIFT red {at_hour(200)}"
  other = each("CLOSE fv1 {at_hour(190)}", "CLOSE fv1 {at_hour(200)}", "LIFT red {at_hour(100)}")
  if each(false, true) { brewery.run([lift, other]) } else { brewery.run([other, lift]) }
  expect brewery.send("PLACE red fv2 {at_hour(168)}") == until_hour(200)
}

test "a LIFT that was saved only as the end of a stay still ends an earlier placement" {
  var brewery = with_sensor()
  brewery.run(["START fv2 pale 1.051"])
  brewery.now = hour(240)
  var saved = brewery.state.sensor("red")
  saved.leave(BatchId(1), hour(200))
  brewery.state.sensors.put("red", saved)

  first = each("SENSOR red", "CLOSE fv1", "CLOSE fv1 {at_hour(190)}", "LIFT red {at_hour(100)}")
  brewery.run([first])
  expect brewery.send("PLACE red fv2 {at_hour(168)}") == until_hour(200)
}

test "a change that removes a batch or a recipe is refused" {
  before = with_pale_ale().state
  var after = copy before, tx = saved_state.fake_tx("", hour(0))
  if each(false, true) { after.batches.remove(BatchId(1)) } else { after.recipes.remove("pale") }
  saved_state.run_rules(before, after, edit tx)
  expect tx.broken_rule is not none
}

test "each quota can be reached, and not passed" {
  var brewery = with_pale_ale()
  for n in 2..=max_recipes { brewery.run(["RECIPE r{n} 1.01 16"]) }
  expect brewery.send("RECIPE more 1.01 16") == "ERR full"
  expect brewery.send("RECIPE pale 1.01 16") == "OK"
  expect brewery.send("RECIPES").starts_with("OK 10000\n")

  for n in 2..=max_tanks { brewery.run(["START fv{n} pale 1.05"]) }
  expect brewery.send("START more pale 1.05") == "ERR full"

  for n in 1..=max_sensors {
    brewery.run(["PLACE s{n} fv1", "LIFT s{n}", "SAMPLE fv1 1.05", "PLACE s1 fv2"])
    brewery.now += 1h
  }

  for line in ["PLACE more fv1", "SAMPLE fv1 1.05", "PLACE s1 fv2"] {
    expect brewery.send(line) == "ERR full"
  }
}

type Tank = fv1 | fv2
type Color = red | blue
type Hour = Int where 0 <= it < 12

type Step =
  | place(Color, Tank, Hour)
  | lift(Color, Hour)
  | refill(Tank, closed: Hour, started: Hour?)  // With none, it starts when the last one did.
  | home(Color, Tank?)

// The model keeps what the brewer said, in any order: the batch that a sensor went into at an hour,
// or none for a LIFT, each batch's tank and the hour at which it was closed, and the homes.
data Diary {
  moves: Map<(Color, Int), Int?> = Map(),
  tanks: List<Tank> = [:fv1, :fv2],
  closed: Map<Int, Int> = Map(),
  homes: Map<Tank, Color> = Map(),
}

fn Diary.batch_at(self, color: Color, at: Int) -> Int? {
  for earlier in reverse 0..=at {
    move = @moves.get((color, earlier)) else continue
    batch = try move
    return if @closed.get(batch) is some(end) and end <= at { none } else { batch }
  }

  none
}

// Returns the reply that the brewer should get.
fn Diary.place(edit self, color: Color, batch: Int, from: Int) -> Text {
  until = hours(from + 1, 12).first_where(at => @moves.get((color, at)) is some(to) and to != batch)
  stay = hours(from, until else 12)
  other: Color = if color is :red { :blue } else { :red }
  if stay.any(at => @batch_at(other, at) == batch) { return "ERR crowded" }

  for at in stay { _ = @moves.swap_remove((color, at)) }
  @moves[(color, from)] = some(batch)
  if until is some(end) { until_hour(end) } else { "OK" }
}

// Returns the reply that the brewer should get.
fn Diary.start(edit self, tank: Tank, at: Int) -> Text {
  @tanks.push(tank)
  batch = @tanks.size
  color = @homes.get(tank) else return "OK {batch}"
  if @batch_at(color, at) is some(other) and @tanks[other - 1] != tank { return "OK {batch}" }
  _ = @place(color, batch, at)
  "OK {batch} sensor={color.name}"
}

test "each batch gets just the readings that were taken in it" (steps: List<Step>) {
  var brewery = with_pale_ale(), diary = Diary {}, in_tank = [1, 2], started = [0, 0]
  brewery.run(["START fv2 pale 1.051"])
  brewery.now = hour(12)
  for at in 0..12 {
    for color in Color.all {
      brewery.state.add_reading(color.name, marked_reading(at, color))
    }
  }

  for step in steps {
    match step {
      :place(color, tank, from) => {
        reply = brewery.send("PLACE {color.name} {tank.name} {at_hour(from)}")
        i = Int(tank)
        expected = if from < started[i] {
          "ERR early"
        } else {
          diary.place(color, in_tank[i], from)
        }

        expect reply == expected
      }
      :lift(color, from) => {
        if brewery.send("LIFT {color.name} {at_hour(from)}") != "OK" { continue }
        diary.moves[(color, from)] = none
      }
      :refill(tank, until, from) => {
        i = Int(tank)
        closed = max(until, started[i])
        brewery.run(["CLOSE {tank.name} {at_hour(closed)}"])
        diary.closed[in_tank[i]] = closed

        started[i] = max(from else 0, started[i])
        reply = brewery.send("START {tank.name} pale 1.051 {at_hour(started[i])}")
        expect reply == diary.start(tank, started[i])
        in_tank[i] = diary.tanks.size
      }
      :home(color, tank) => {
        brewery.run(["HOME {color.name} {tank?.name else ""}"])
        diary.homes.retain((_, other) => other != color)
        if tank is some(home) { diary.homes[home] = color }
      }
    }
  }

  for batch in 1..=diary.tanks.size {
    var expected = List<Reading>()
    for at in 0..12 {
      for color in Color.all {
        if diary.batch_at(color, at) == batch { expected.push(marked_reading(at, color)) }
      }
    }

    expect readings_of(brewery, batch) == expected
  }
}

// Its temperature tells which sensor took it.
fn marked_reading(at: Int, color: Color) -> Reading {
  Reading { at: hour(at) + 30m, gravity: 1.02, temperature: if color is :red { 19 } else { 20 } }
}
