// Sensors that have a home tank.
import ./brewery { Brewery, at_hour, finished, hour, with_sensor }
import ./units { time_text }

fn with_recipe() -> Brewery {
  var brewery = Brewery {}
  brewery.run(["RECIPE pale 1.011 16"])
  brewery
}

// Returns a brewery that has just started batch 1 in fv1, the home of the sensor "red".
fn started_at_home() -> Brewery {
  var brewery = with_recipe()
  brewery.run(["HOME red fv1"])
  expect brewery.send("START fv1 pale 1.051") == "OK 1 sensor=red"
  brewery
}

fn Brewery.sensor_line(edit self, name: Str) -> Text {
  @send("SENSOR {name}").trim_prefix("OK 1\n")
}

test "SENSOR ends with the home, until HOME removes it" {
  var brewery = with_recipe()
  expect brewery.send("HOME red fv1") == "OK"
  expect brewery.sensor_line("red") == "red lifted heard=never home=fv1"
  expect brewery.send("LIFT red") == "ERR not_placed"

  brewery.report(1.02)
  heard = "red lifted heard=2027-03-01T00:00:00Z gravity=1.0200 temperature=19.00"
  expect brewery.sensor_line("red") == "{heard} home=fv1"
  for _ in 0..2 {
    expect brewery.send("HOME red") == "OK"
    expect brewery.sensor_line("red") == heard
  }
}

test "a new HOME replaces what the sensor and the tank had" {
  var brewery = with_recipe()
  brewery.run(["HOME red fv1", "HOME blue fv2", "HOME blue fv1", "HOME green fv2"])
  brewery.run(["HOME green fv2"])
  expect brewery.sensor_line("red") == "red lifted heard=never"
  expect brewery.sensor_line("blue") == "blue lifted heard=never home=fv1"
  expect brewery.sensor_line("green") == "green lifted heard=never home=fv2"
}

test "a mistaken HOME changes nothing" {
  var brewery = with_recipe()
  brewery.run(["HOME red fv2"])
  for (line, rejection) in [
    ("HOME", "arguments"),
    ("HOME red fv1 AT 2027-01-01T00:00:00Z", "arguments"),
    ("HOME red AT 2027-01-01T00:00:00Z", "arguments"),
    ("HOME Red fv1", "bad_name"),
    ("HOME red FV1", "bad_name"),
    ("HOME Red", "bad_name"),
  ] {
    expect brewery.send(line) == "ERR {rejection}"
  }

  expect brewery.sensor_line("red") == "red lifted heard=never home=fv2"
}

test "HOME doesn't move a sensor out of its batch" {
  var brewery = finished()
  brewery.run(["START fv2 pale 1.051", "HOME red fv1"])
  tanks = brewery.send("TANKS")
  curve = brewery.send("CURVE fv1")
  brewery.run([each("HOME red", "HOME red fv2", "HOME blue fv1")])
  expect brewery.send("TANKS") == tanks and brewery.send("CURVE fv1") == curve
  expect brewery.sensor_line("red").starts_with("red tank=fv1 ")
}

test "HOME doesn't put a sensor in the batch that's there, and nor does a refused START" {
  var brewery = with_recipe()
  brewery.run(["START fv1 pale 1.051"])
  brewery.hold(10, 1.051)
  for (line, reply) in [
    ("HOME red fv1", "OK"),
    ("CURVE fv1", "OK 1\n2027-03-01T00:00:00Z start"),
    ("START fv1 pale 1.051", "ERR occupied"),
    ("CLOSE fv1", "OK"),
    ("START fv1 nope 1.051", "ERR no_recipe"),
    ("START fv1 pale 1.051 {at_hour(-1)}", "ERR early"),
  ] {
    expect brewery.send(line) == reply
    expect brewery.sensor_line("red").starts_with("red lifted ")
  }
}

test "a sensor with a home counts toward the 1,000, and only once" {
  var brewery = with_recipe()
  brewery.run(["START fv1 pale 1.051", "PLACE s1 fv1", "LIFT s1"])
  for n in 1..=1_000 { brewery.run(["HOME s{n} t{n}"]) }
  for (line, reply) in [
    ("HOME more new", "ERR full"),
    ("PLACE more fv1", "ERR full"),
    ("HOME more", "OK"),
    ("HOME s2 new", "OK"),
    ("PLACE s2 fv1", "OK"),
    // One that has been placed would still count without its home.
    ("HOME more t1", "ERR full"),
    ("SENSOR s1", "OK 1\ns1 lifted heard=never home=t1"),
    ("HOME s1", "OK"),
    ("HOME more t1", "ERR full"),
    // One that hasn't makes room.
    ("HOME more t3", "OK"),
    ("HOME s3 t1", "ERR full"),
    ("HOME s4", "OK"),
    ("HOME s3 t1", "OK"),
    ("START t1 pale 1.051", "OK 2 sensor=s3"),
  ] {
    expect brewery.send(line) == reply
  }
}

test "a START places its tank's sensor, for an ordinary stay" {
  var brewery = started_at_home()
  expect brewery.sensor_line("red") == "red tank=fv1 heard=never home=fv1"
  expect brewery.send("START fv2 pale 1.051") == "OK 2"

  brewery.now += each(0s, 1h)
  expect brewery.send("PLACE blue fv1") == "ERR crowded"
  brewery.run(["LIFT red"])
  expect brewery.send("PLACE blue fv1") == "OK"
  expect brewery.sensor_line("red") == "red lifted heard=never home=fv1"
  brewery.run(["CLOSE fv1"])
  expect brewery.send("START fv1 pale 1.051") == "OK 3 sensor=red"
  expect brewery.sensor_line("red") == "red tank=fv1 heard=never home=fv1"
}

// Returns a brewery at hour 168, whose first batch was started late, from hour 0.
fn brewed_at_home() -> Brewery {
  var brewery = with_recipe()
  brewery.run(["HOME red fv1"])
  brewery.follow([(96, 1.011)], 168)
  expect brewery.send("START fv1 pale 1.051 {at_hour(0)}") == "OK 1 sensor=red"
  brewery.run(["SAMPLE fv1 1.011 {at_hour(160)}"])
  brewery
}

test "a START with a past time gives the curve that a PLACE at that time would" {
  var home = brewed_at_home(), placed = with_sensor()
  placed.follow([(96, 1.011)], 168)
  placed.run(["SAMPLE fv1 1.011 {at_hour(160)}"])
  expect home.stage_name() == "done"
  expect home.send("CURVE fv1") == placed.send("CURVE fv1")
}

test "a tank's second brew gets none of the first's readings, nor the rinse water's" {
  // The CLOSE may be typed late too, so that the sensor seems to be in the first until hour 190.
  is_closed_late = each(false, true)
  var brewery = brewed_at_home()
  brewery.hold(1, 1.011)
  brewery.hold(11, if is_closed_late { 1.011 } else { 1.000 })
  brewery.hold(10, 1.06)
  brewery.run([if is_closed_late { "CLOSE fv1" } else { "CLOSE fv1 {at_hour(168)}" }])
  expect brewery.send("START fv1 pale 1.060 {at_hour(180)}") == "OK 2 sensor=red"
  expect brewery.stage_name() == "starting" and brewery.field("signs") is none

  points = brewery.curve().current().points
  expect points.size == 10 and points.all(point => point.gravity == 1.06)
  expect brewery.send("BATCHES pale").ends_with(" stage=done gravity=1.0110")
}

test "a START leaves a sensor that's on loan in the other tank" {
  var brewery = with_recipe()
  brewery.run(["HOME red fv2", "START fv1 pale 1.051", "PLACE red fv1"])
  brewery.settle_at(1.011)
  curve = brewery.send("CURVE fv1")
  expect brewery.send("START fv2 pale 1.06 {at_hour(each(0, 100, 168))}") == "OK 2"
  expect brewery.send("CURVE fv1") == curve and brewery.stage_name() == "done"
  expect brewery.send("CURVE fv2").starts_with("OK 1\n")
  expect brewery.sensor_line("red").starts_with("red tank=fv1 ")
}

test "a loan that has ended holds back only a START from before its end" {
  var brewery = with_recipe()
  brewery.run(["HOME red fv2", "START fv1 pale 1.051", "PLACE red fv1"])
  brewery.hold(20, 1.051)
  brewery.run(["{each("LIFT red", "CLOSE fv1")} {at_hour(10)}"])
  (at, reply) = each((9, "OK 2"), (10, "OK 2 sensor=red"))
  expect brewery.send("START fv2 pale 1.051 {at_hour(at)}") == reply
}

test "a loan that's recorded after the START can be carried on past it" {
  var brewery = with_recipe()
  brewery.run(["HOME red fv2", "START fv1 pale 1.051"])
  brewery.hold(10, 1.051)
  expect brewery.send("START fv2 pale 1.06") == "OK 2 sensor=red"
  brewery.hold(10, 1.051)
  expect brewery.send("PLACE red fv1 {at_hour(0)}") == "OK until {time_text(hour(10))}"
  expect brewery.send("PLACE red fv1 {at_hour(10)}") == "OK"
  expect brewery.send("CURVE fv1").starts_with("OK 21\n")
  expect brewery.send("CURVE fv2").starts_with("OK 1\n")
}

test "a LIFT at the START's time makes way for another sensor from then" {
  var brewery = started_at_home()
  brewery.hold(10, 1.051, sensor: "blue")
  expect brewery.send("PLACE blue fv1 {at_hour(0)}") == "ERR crowded"
  brewery.run(["LIFT red {at_hour(0)}", "PLACE blue fv1 {at_hour(0)}"])
  expect brewery.send("CURVE fv1").starts_with("OK 11\n")
}

test "a START from before a loan places the sensor only until then" {
  var brewery = with_recipe()
  brewery.run(["HOME red fv1", "START fv2 pale 1.06"])
  brewery.hold(10, 1.051)
  brewery.run(["PLACE red fv2"])
  brewery.hold(10, 1.06)
  lent = brewery.send("CURVE fv2")
  expect brewery.send("START fv1 pale 1.051 {at_hour(0)}") == "OK 2 sensor=red"
  expect brewery.send("CURVE fv1").starts_with("OK 11\n") and brewery.send("CURVE fv2") == lent
  expect brewery.sensor_line("red").starts_with("red tank=fv2 ")
}

test "a batch starts without a sensor that has no room for another placement" {
  var brewery = started_at_home()
  for _ in 2..1_000 {
    brewery.now += 1h
    brewery.run(["PLACE red fv1"])
  }

  for reply in ["OK 2 sensor=red", "OK 3"] {
    brewery.now += 1h
    brewery.run(["CLOSE fv1"])
    expect brewery.send("START fv1 pale 1.051") == reply
  }

  expect brewery.sensor_line("red") == "red lifted heard=never home=fv1"
  expect brewery.send("PLACE blue fv1") == "OK"
}
