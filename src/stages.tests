import ./batches { BatchId }
import ./brewery { Brewery, Course, fermented_to, finished, gravity_on, with_sensor }
import ./recipes { Recipe }

fn Brewery.stage(self) -> Stage {
  stage_of(@state.curve(BatchId(1)), Target(Recipe { finish: 1.011, coldest: 16 }, []), @now)
}

test "a healthy beer goes through each stage, and is done only once it's sampled" {
  var brewery = with_sensor()
  expect brewery.stage() == :starting
  brewery.hold(12, 1.051)
  expect brewery.stage() == :starting
  brewery.fall(48, 1.051, 1.025)
  expect brewery.stage() == :fermenting
  brewery.fall(48, 1.025, 1.011)
  brewery.hold(24, 1.011)
  brewery.run(["SAMPLE fv1 1.011"])  // This is too soon to confirm anything.
  expect brewery.stage() == :finishing
  brewery.hold(240, 1.011)
  expect brewery.stage() == :unconfirmed
  brewery.run(["SAMPLE fv1 1.011"])
  expect brewery.stage() == :done
}

test "a beer that stops too soon slows and then stalls, and recovers if it falls again" {
  var brewery = fermented_to(1.025)
  brewery.hold(26, 1.025)
  expect brewery.stage() == :slowing
  brewery.hold(26, 1.025)
  brewery.run(["SAMPLE fv1 1.025"])
  expect brewery.stage() == :stalled
  brewery.fall(18, 1.025, 1.022)
  expect brewery.stage() == :fermenting
}

test "a beer that never starts has stalled" {
  var brewery = with_sensor()
  brewery.hold(50, 1.051)
  expect brewery.stage() == :stalled
}

test "four points above the finish is done, and any more is a stall" {
  for (gravity, stage) in [(units.MeasuredGravity(1.015), Stage.done), (1.0151, :stalled)] {
    var brewery = fermented_to(gravity)
    brewery.hold(60, gravity)
    brewery.run(["SAMPLE fv1 {gravity}"])
    expect brewery.stage() == stage
  }
}

test "a beer that's still falling is finishing, however it's sampled, until it stops" {
  var brewery = with_sensor()
  course: Course = [(96, 1.015), (384, 1.0078)]
  for until in 96..=384 by 48 {
    brewery.follow(course, until)
    brewery.run(["SAMPLE fv1 {gravity_on(course, brewery.now)}"])
    if until > 96 { expect brewery.stage() == :finishing }
  }

  brewery.follow(course, 432)
  expect brewery.stage() == :unconfirmed
  brewery.run(["SAMPLE fv1 1.0078"])
  expect brewery.stage() == :done
}

test "a fall of 0.0003 a day counts as stopped, and any more doesn't" {
  (end, stage) =
    each((units.MeasuredGravity(1.0112), Stage.done), (1.0108, :done), (1.0104, :finishing))
  var brewery = with_sensor()
  brewery.follow([(96, 1.012), (192, end)], 192)
  brewery.run(["SAMPLE fv1 {end}"])
  expect brewery.stage() == stage
}

test "the two days are compared by their medians" {
  var brewery = fermented_to(1.0115)
  for (hours, gravity) in [
    (14, units.MeasuredGravity(1.0115)),
    (10, 1.011),
    (10, 1.0115),
    (16, 1.011),
  ] {
    brewery.hold(hours, gravity)
  }

  expect brewery.stage() == :finishing
}

test "a stall just above the finish isn't done as soon as it begins to fall" {
  var brewery = with_sensor()
  course: Course = [(96, 1.0151), (240, 1.0151), (480, 1.0101)]
  for until in 252..=480 by 12 {
    brewery.follow(course, until)
    brewery.run(["SAMPLE fv1 {gravity_on(course, brewery.now)}"])
    expect brewery.stage() == :finishing
  }
}

test "foam just before an outage doesn't hide a steady fall" {
  var brewery = with_sensor()
  course: Course = [(96, 1.0144), (336, 1.0094)]
  brewery.follow(course, 242)
  brewery.follow([(96, 1.0138), (336, 1.0088)], 252)
  brewery.now += 5h
  for until in 258..=312 by 6 {
    brewery.follow(course, until)
    expect brewery.stage() == :finishing
  }
}

test "it takes two samples to show that a sensor's steady fall is only drift" {
  var brewery = with_sensor()
  course: Course = [(96, 1.012), (336, 1.006)]
  brewery.follow(course, 144)
  brewery.run(["SAMPLE fv1 1.012"])
  expect brewery.stage() == :finishing
  brewery.follow(course, 192)
  brewery.run(["SAMPLE fv1 1.012"])
  expect brewery.stage() == :done
}

test "a new sensor that reads a little higher doesn't hide a steady fall" {
  var brewery = with_sensor()
  brewery.follow([(96, 1.014), (336, 1.009)], 192)
  brewery.run(["LIFT red", "PLACE blue fv1"])
  course: Course = [(96, 1.0145), (336, 1.0095)]
  for until in 198..=300 by 6 {
    brewery.follow(course, until, "blue")
    var sampled = copy brewery
    sampled.run(["SAMPLE fv1 {gravity_on(course, brewery.now) - 0.0002}"])
    expect sampled.stage() == :finishing and brewery.stage() == :finishing
  }
}

test "after a change of sensor, a beer needs two flat days by the new one, or two samples" {
  var brewery = fermented_to(1.011)
  brewery.hold(24, 1.011)
  brewery.run(["SAMPLE fv1 1.011", "LIFT red", "PLACE blue fv1"])
  brewery.hold(47, 1.011, sensor: "blue")
  expect brewery.stage() == :finishing
  brewery.hold(1, 1.011, sensor: "blue")
  var sampled = copy brewery
  sampled.run(["SAMPLE fv1 1.011"])
  expect sampled.stage() == :done
  brewery.hold(2, 1.011, sensor: "blue")
  expect brewery.stage() == :unconfirmed
}

test "no one sample, however wrong, makes a beer done while its sensor shows it falling" {
  var brewery = with_sensor(each(0, 24))  // The original gravity corrects only the earlier one.
  brewery.follow([(96, 1.015), (576, 1.005)], each(168, 240, 480))
  for units in 10_000..=10_200 by 5 {
    var sampled = copy brewery
    sampled.run(["SAMPLE fv1 {Gravity(0.0001) * units}"])
    expect sampled.stage() is not :done | :unconfirmed
  }
}

// The sensor was right six and a half days ago, and may drift down by 0.00075 a day.
test "a sample confirms a beer only if it's within four points of the sensor, or drift explains it" {
  var brewery = fermented_to(1.008)
  brewery.hold(60, 1.008)
  for units in 10_000..=10_200 by 10 {
    var sampled = copy brewery
    sampled.run(["SAMPLE fv1 {Gravity(0.0001) * units}"])
    expect (sampled.stage() == :done) == (10_040 <= units <= 10_130)
  }
}

test "two samples are believed over a sensor that no other sample has checked" {
  var brewery = with_sensor(placed: 96)
  brewery.hold(60, 1.025)
  brewery.run(["SAMPLE fv1 1.011"])
  expect brewery.stage() == :stalled
  brewery.hold(1, 1.025)
  brewery.run(["SAMPLE fv1 1.011"])
  expect brewery.stage() == :done
}

test "a fall too slow to be steady withdraws done only once the beer has left its plateau" {
  var brewery = finished()
  brewery.fall(144, 1.011, 1.0092)
  expect brewery.stage() == :done
  brewery.fall(24, 1.0092, 1.0088)
  expect brewery.stage() == :unconfirmed
}

test "a sample exposes a stall that a drifting sensor hid" {
  var brewery = fermented_to(1.011)
  brewery.hold(60, 1.011)
  brewery.run(["SAMPLE fv1 1.02"])
  expect brewery.stage() == :stalled
}

test "a beer that's chilled flat near its finish needs two warm days and a new sample" {
  var brewery = fermented_to(1.013)
  brewery.hold(200, 1.013, each(2, 15.99))
  brewery.run(["SAMPLE fv1 1.013"])
  expect brewery.stage() == :chilled
  brewery.hold(47, 1.013, 16)
  expect brewery.stage() == :finishing
  brewery.hold(3, 1.013, 16)
  expect brewery.stage() == :unconfirmed
}

test "a cold crash after a warm plateau doesn't prevent or undo done" {
  var brewery = fermented_to(1.011)
  brewery.hold(60, 1.011)
  brewery.hold(24, 1.012, 8)
  brewery.run(["SAMPLE fv1 1.011"])
  expect brewery.stage() == :done
  brewery.hold(100, 1.014, 1)
  brewery.run(["LIFT red"])
  brewery.now += 100h
  expect brewery.stage() == :done
}

test "a sample from the cold confirms a beer, although the cold has lifted its readings" {
  var brewery = fermented_to(1.011)
  brewery.hold(14, 1.011)
  brewery.run(["SAMPLE fv1 1.011"])
  brewery.hold(46, 1.011)
  brewery.hold(24, 1.0128, 2)
  brewery.run(["SAMPLE fv1 1.011"])
  expect brewery.stage() == :done
}

test "a second sample, from the cold, doesn't undo done" {
  var brewery = finished()
  brewery.hold(240, 1.011)
  brewery.hold(24, 1.014, 2)
  brewery.run(["SAMPLE fv1 1.011"])
  expect brewery.stage() == :done
}

test "a little foam just before a cold crash doesn't set the level that a sample has to match" {
  var brewery = fermented_to(1.011)
  brewery.hold(60, 1.011)
  brewery.hold(4, 1.0096)
  brewery.hold(24, 1.012, 2)
  brewery.run(["SAMPLE fv1 1.012"])
  expect brewery.stage() == :done
}

test "an outage doesn't count as time spent flat" {
  var brewery = fermented_to(1.011)
  brewery.hold(10, 1.011)
  brewery.now += 60h
  expect brewery.stage() == :unknown
  brewery.hold(10, 1.011)
  brewery.run(["SAMPLE fv1 1.011"])
  expect brewery.stage() == :finishing
}

test "an addition needs a new plateau and a new sample, even if the gravity doesn't move" {
  var brewery = finished()
  brewery.run(["ADD fv1 cherries", "SAMPLE fv1 1.011"])
  expect brewery.stage() == :starting
  brewery.hold(40, 1.011)
  expect brewery.stage() == :finishing
  brewery.hold(20, 1.011)
  expect brewery.stage() == :unconfirmed
}

test "done is withdrawn by a second fermentation, a sample that disagrees or a jump" {
  var falling = finished(), sampled = finished(), moved = finished()
  falling.fall(48, 1.011, 1.007)
  expect falling.stage() == :finishing
  sampled.hold(24, 1.011)
  sampled.run(["SAMPLE fv1 1.007"])
  expect sampled.stage() == :finishing
  moved.hold(2, 1.05)
  expect moved.stage() == :unknown
}

test "done comes back when a little foam lets go" {
  var brewery = finished()
  brewery.hold(6, 1.011)
  brewery.hold(8, 1.007)
  brewery.hold(4, 1.011)
  expect brewery.stage() == :done
}

test "done comes back after a second spell of foam too" {
  var brewery = finished()
  for _ in 0..2 {
    brewery.hold(24, 1.011)
    brewery.hold(8, 1.014)
  }

  brewery.hold(24, 1.011)
  expect brewery.stage() == :done
}

test "a little foam on a finished beer isn't a stall" {
  var brewery = fermented_to(1.013)
  brewery.hold(60, 1.013)
  brewery.hold(6, 1.016)
  expect brewery.stage() == :slowing
}

// Returns a beer that has held 1.012 for four days, and has just had cherries added at hour 192.
fn fruited() -> Brewery {
  var brewery = with_sensor()
  brewery.follow([(96, 1.012)], 192)
  brewery.run(["ADD fv1 cherries"])
  brewery
}

test "a sample from before the fruit has mixed in doesn't help to show a stop" {
  var brewery = with_sensor()
  brewery.follow([(96, 1.012)], 192)
  brewery.run(["SAMPLE fv1 1.012", "ADD fv1 cherries", "SAMPLE fv1 1.012"])
  brewery.follow([(192, 1.012), (194, 1.0135), (290, 1.0115)], 290)
  brewery.run(["SAMPLE fv1 1.0125"])  // This is a point out, which hides half of the fall.
  expect brewery.stage() == :finishing
}

test "a beer that rises with its fruit and then ferments is never slowing or stalled" {
  var brewery = fruited()
  for until in 193..=340 {
    brewery.follow([(192, 1.012), (228, 1.027), (324, 1.011)], until)
    expect brewery.stage() is not :slowing | :stalled
    if until == 216 { expect brewery.stage() == :starting }
    if until is 252 | 258 | 288 { expect brewery.stage() == :fermenting }
  }
}

test "a beer that rises with its fruit and then sits is stalled two days after the top" {
  var brewery = fruited()
  for until in 204..=288 {
    brewery.follow([(192, 1.012), (228, 1.027)], until)
    if until <= 276 { expect brewery.stage() == :starting }
  }

  expect brewery.stage() == :stalled
}

test "foam after an addition isn't a rise, and doesn't put off a stall" {
  var brewery = fermented_to(1.025)
  brewery.run(["ADD fv1 hops"])
  before = each(6, 20)
  brewery.hold(before, 1.025)
  brewery.hold(11, each(1.019, 1.027, 1.031))
  brewery.hold(4, 1.025)
  expect brewery.stage() == :starting
  brewery.hold(36 - before, 1.025)
  expect brewery.stage() == :stalled
}

test "a sample that exposes drift after an addition isn't a rise" {
  var brewery = fruited()
  brewery.hold(60, 1.012)
  brewery.run(["SAMPLE fv1 1.02"])
  expect brewery.stage() == :stalled
}

test "a rise counts even if the beer fell further before it" {
  var brewery = fermented_to(1.035)
  brewery.run(["ADD fv1 cherries"])
  course: Course = [(96, 1.035), (120, 1.025), (180, 1.033), (300, 1.013)]

  // By then it has been 0.0015 above its lowest level for over 12 hours.
  for until in 156..=300 by 6 {
    brewery.follow(course, until)
    expect brewery.stage() is not :slowing | :stalled
  }
}
