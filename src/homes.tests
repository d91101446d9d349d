// Sensors that have a home tank.
import ./brewery { Brewery, finished, hour }
import ./units { time_text }

fn with_recipe() -> Brewery {
  var brewery = Brewery {}
  brewery.run(["RECIPE pale 1.011 16"])
  brewery
}

fn Brewery.sensor_line(edit self, name: Str) -> Text {
  @send("SENSOR {name}").trim_prefix("OK 1\n")
}

test "SENSOR ends with the home, until HOME removes it" {
  var brewery = with_recipe()
  expect brewery.send("HOME red fv1") == "OK"
  expect brewery.sensor_line("red") == "red lifted heard=never home=fv1"
  expect brewery.send("LIFT red") == "ERR not_placed"

  brewery.report(1.02)
  heard = "red lifted heard=2027-03-01T00:00:00Z gravity=1.0200 temperature=19.00"
  expect brewery.sensor_line("red") == "{heard} home=fv1"
  for _ in 0..2 {
    expect brewery.send("HOME red") == "OK"
    expect brewery.sensor_line("red") == heard
  }
}

test "a new HOME replaces what the sensor and the tank had" {
  var brewery = with_recipe()
  brewery.run(["HOME red fv1", "HOME blue fv2", "HOME blue fv1", "HOME green fv2"])
  brewery.run(["HOME green fv2"])
  expect brewery.sensor_line("red") == "red lifted heard=never"
  expect brewery.sensor_line("blue") == "blue lifted heard=never home=fv1"
  expect brewery.sensor_line("green") == "green lifted heard=never home=fv2"
}

test "a mistaken HOME changes nothing" {
  var brewery = with_recipe()
  brewery.run(["HOME red fv2"])
  for (line, rejection) in [
    ("HOME", "arguments"),
    ("HOME red fv1 AT 2027-01-01T00:00:00Z", "arguments"),
    ("HOME red AT 2027-01-01T00:00:00Z", "arguments"),
    ("HOME Red fv1", "bad_name"),
    ("HOME red FV1", "bad_name"),
    ("HOME Red", "bad_name"),
  ] {
    expect brewery.send(line) == "ERR {rejection}"
  }

  expect brewery.sensor_line("red") == "red lifted heard=never home=fv2"
}

test "HOME doesn't move a sensor out of its batch" {
  var brewery = finished()
  brewery.run(["START fv2 pale 1.051", "HOME red fv1"])
  tanks = brewery.send("TANKS")
  curve = brewery.send("CURVE fv1")
  brewery.run([each("HOME red", "HOME red fv2", "HOME blue fv1")])
  expect brewery.send("TANKS") == tanks and brewery.send("CURVE fv1") == curve
  expect brewery.sensor_line("red").starts_with("red tank=fv1 ")
}

test "HOME doesn't put a sensor in the batch that's there, and nor does a refused START" {
  var brewery = with_recipe()
  brewery.run(["START fv1 pale 1.051"])
  brewery.hold(10, 1.051)
  for (line, reply) in [
    ("HOME red fv1", "OK"),
    ("CURVE fv1", "OK 1\n2027-03-01T00:00:00Z start"),
    ("START fv1 pale 1.051", "ERR occupied"),
    ("CLOSE fv1", "OK"),
    ("START fv1 nope 1.051", "ERR no_recipe"),
    ("START fv1 pale 1.051 AT {time_text(hour(-1))}", "ERR early"),
  ] {
    expect brewery.send(line) == reply
    expect brewery.sensor_line("red").starts_with("red lifted ")
  }
}

test "a sensor with a home counts toward the 1,000, and only once" {
  var brewery = with_recipe()
  brewery.run(["START fv1 pale 1.051", "PLACE s1 fv1", "LIFT s1"])
  for n in 1..=1_000 { brewery.run(["HOME s{n} t{n}"]) }
  for (line, reply) in [
    ("HOME more new", "ERR full"),
    ("PLACE more fv1", "ERR full"),
    ("HOME more", "OK"),
    ("HOME s2 new", "OK"),
    ("PLACE s2 fv1", "OK"),
    // One that has been placed would still count without its home.
    ("HOME more t1", "ERR full"),
    ("SENSOR s1", "OK 1\ns1 lifted heard=never home=t1"),
    ("HOME s1", "OK"),
    ("HOME more t1", "ERR full"),
    // One that hasn't makes room.
    ("HOME more t3", "OK"),
    ("HOME s3 t1", "ERR full"),
    ("HOME s4", "OK"),
    ("HOME s3 t1", "OK"),
  ] {
    expect brewery.send(line) == reply
  }
}
