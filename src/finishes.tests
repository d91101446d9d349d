// Beers that really finish, and have to be called done whatever their sensors do.
import random
import ./brewery { hour }
import ./simulation { Hydrometer, Trial, between, draw_foam, gravity_of }
import ./units { MeasuredGravity, Name }

// It has some noise, bias and drift, and is caught in foam in each of these spans of hours.
fn draw_sensor(edit rng: random.Rng, name: Name, foam_hours: [(Int, Int)]) -> Hydrometer {
  var sensor = Hydrometer {
    name,
    noise: between(edit rng, 0, 0.5),
    bias: between(edit rng, -3, 3),
    drift: between(edit rng, -0.1, 0.1),
  }

  for (from, until) in foam_hours { sensor.foam.push(draw_foam(edit rng, from, until)) }

  sensor
}

// The ale stops at hour 120, within two points of its recipe's finish.
fn draw_ale(seed: Int) -> Trial {
  var trial = Trial(seed, [], Hydrometer {})
  trial.sensor = draw_sensor(edit trial.rng, "red", [(20, 90), (100, 250)])
  trial.course = [(70, 1.02), (120, gravity_of(between(edit trial.rng, 9, 13)))]
  trial
}

fn Trial.final_gravity(self) -> MeasuredGravity { @course[@course.size - 1].1 }

// Takes a sample at this hour, and returns the stage after it.
fn Trial.sample_at(edit self, at: Int) -> Text {
  @run_until(at)
  @sample()
  @stage()
}

// Cools the beer by a degree an hour, down to 1. It gets denser, so the sensor reads higher.
fn Trial.crash(edit self, from: Int, until: Int) {
  for at in from..until {
    if @temperature > 1 {
      @temperature -= 1
      @sensor.bias += 0.1
    }

    @run_until(at + 1)
  }
}

test "a lager that takes three weeks is done once it has stopped, and not before" {
  set_time_limit(120s)
  var trial = draw_ale(each(0..100))
  end = trial.final_gravity()
  trial.course = [(48, 1.05), (240, 1.025), (340, end + 0.006), (480, end)]
  trial.sensor.foam.push(draw_foam(edit trial.rng, 400, 580))
  trial.brewery.run(["RECIPE pale 1.011 8"])
  for at in 96..=480 by 96 {
    trial.temperature = if at <= 384 { 10 } else { 16 }  // It's warmed for its last days.
    expect trial.sample_at(at) != "done"
  }

  expect trial.sample_at(624) == "done"
}

test "a beer that was done before its fruit is done again once the fruit has fermented" {
  set_time_limit(120s)
  var trial = draw_ale(each(0..100))
  expect trial.sample_at(264) == "done"

  end = trial.final_gravity()
  top = (265 + trial.rng.below(40), gravity_of(between(edit trial.rng, 18, 28)))
  trial.course.append([(264, end), top, (384, end)])
  trial.sensor.foam.push(draw_foam(edit trial.rng, 310, 500))
  trial.brewery.run(["ADD fv1 cherries"])
  expect trial.stage() != "done"
  for at in 288..=408 by 24 { expect trial.sample_at(at) != "done" }

  expect trial.sample_at(528) == "done"
}

test "a beer is done although its sensor is changed for another, at any time" {
  set_time_limit(120s)
  var trial = draw_ale(each(0..200))
  trial.run_until(24 + trial.rng.below(238))
  trial.brewery.run(["LIFT red", "PLACE blue fv1"])
  first_foam = trial.sensor.foam[1]
  trial.sensor = draw_sensor(edit trial.rng, "blue", [(100, 250)])

  // Foam on over 12 points in a day ends a plateau, and then the beer needs a new one. Each spell
  // can touch one more point than it has hours.
  needs_longer = first_foam.length + trial.sensor.foam[0].length + 2h > 12h
  expect trial.sample_at(if needs_longer { 360 } else { 264 }) == "done"
}

test "a beer is done again after each spell of foam, however many it has met" {
  set_time_limit(120s)
  var trial = Trial(each(0..100), [(96, 1.011)], Hydrometer {})
  expect trial.sample_at(168) == "done"
  for from in 168..528 by 60 {
    trial.sensor.foam.push(draw_foam(edit trial.rng, from + 12, from + 40))
    trial.run_until(from + 60)
    expect trial.stage() == "done"
  }
}

// A reading that's well above the finish is never done, even if it's the cold that put it there.
test "a cold crash after the sample leaves a beer done, unless it then reads too high" {
  set_time_limit(120s)
  var trial = draw_ale(each(0..200))
  expect trial.sample_at(264) == "done"
  for from in 264..360 by 12 {
    trial.crash(from, from + 12)
    reads_high = trial.curve().current().gravity() is some(gravity) and gravity > 1.015
    expect trial.stage() == if reads_high { "chilled" } else { "done" }
  }

  expect trial.sample_at(360) == "done"
}

test "a beer that went flat while it was warm can be sampled after its cold crash" {
  set_time_limit(120s)
  var trial = draw_ale(each(0..200))
  trial.run_until(264)
  trial.crash(264, 312)
  expect trial.sample_at(312) == "done"
}

// The sensor's only lasting error is its bias, so any other correction of a warm point is wrong.
test "samples from the cold leave a beer's warm hours as they were, and confirm it" {
  set_time_limit(120s)
  var trial = Trial(each(0..300), [(96, 1.011)], Hydrometer { noise: 0.2 })
  trial.sensor.bias = between(edit trial.rng, -3, 3)
  if trial.rng.below(4) == 0 {  // The original gravity doesn't check this sensor.
    trial.place_late(48)
  }

  crashed = 168 + trial.rng.below(240)
  if trial.rng.below(2) == 0 { _ = trial.sample_at(108 + trial.rng.below(crashed - 108)) }
  trial.run_until(crashed)

  // It cools to 1 degree in anything from 18 hours to a week, and may be sampled on the way.
  lift = between(edit trial.rng, 0, 3) / 18
  hours_per_degree = 1 + trial.rng.below(9)
  for degrees in 1..=18 {
    trial.temperature -= 1
    trial.sensor.bias += lift
    trial.run_until(crashed + degrees * hours_per_degree)
    if degrees >= 8 and trial.rng.below(8) == 0 { trial.sample() }
  }

  sampled = crashed + 18 * hours_per_degree + trial.rng.below(72)
  expect trial.sample_at(sampled) == "done"

  for degrees in 1..=18 {
    trial.run_until(sampled + 12 + degrees)
    trial.temperature += 1
    trial.sensor.bias -= lift
  }

  trial.run_until(sampled + 48)
  expect trial.stage() == "done"
  for point in trial.curve().current().points {
    if point.at >= hour(100) and point.temperature == 19 {
      expect (point.gravity - 1.011).abs() <= 0.001
    }
  }
}

// Returns how many of 400 beers aren't done, if they're sampled after this many flat days.
fn count_late(sensor: Hydrometer, days: Int) -> Int {
  var late = 0
  for seed in 0..400 {
    var trial = Trial(seed, [(96, 1.011)], sensor)
    if trial.sample_at(96 + 24 * days) != "done" { late += 1 }
  }

  late
}

// These limits are a little over the measured counts, some of which README.md gives.
test "noise keeps a finished beer waiting only as often as its sensor's pace allows" {
  set_time_limit(120s)
  (period, noise, after_four, after_five) = each(
    (5m, 0.5, 0, 0),
    (5m, 1.0, 0, 0),
    (15m, 0.5, 0, 0),
    (15m, 1.0, 20, 4),
    (30m, 0.5, 8, 4),
    (30m, 1.0, 240, 140),
    (60m, 0.5, 48, 16),
    (60m, 1.0, 380, 360),
  )

  expect count_late(Hydrometer { period, noise }, 4) <= after_four
  expect count_late(Hydrometer { period, noise }, 5) <= after_five
}
