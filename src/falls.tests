// Beers that pause near their finish, and then fall again.
import ./brewery { Brewery, Course, finished, gravity_on, hour, with_sensor }
import ./simulation { Hydrometer, Spell, Trial, between, difference_of, draw_foam, gravity_of }
import ./units { MeasuredGravity, Temperature }

const paused: Course = [(96, 1.014), (192, 1.014), (264, 1.011)]

// Returns that beer at hour 192, once a sample has made it done.
fn done_in_its_pause() -> Brewery {
  var brewery = with_sensor()
  brewery.follow(paused, 180)
  brewery.run(["SAMPLE fv1 1.014"])
  brewery.follow(paused, 192)
  expect brewery.stage_name() == "done"
  brewery
}

test "a beer that falls again is finishing, and needs new flat days and a new sample" {
  var brewery = done_in_its_pause()
  brewery.follow(paused, 232)
  expect brewery.stage_name() == "finishing"
  brewery.follow(paused, 336)
  expect brewery.stage_name() == "unconfirmed"
  brewery.run(["SAMPLE fv1 1.011"])
  expect brewery.stage_name() == "done"
}

test "a first sample from after the pause doesn't confirm it" {
  var brewery = with_sensor()
  brewery.follow(paused, 232)
  brewery.run(["SAMPLE fv1 1.0123"])
  expect brewery.stage_name() == "finishing"
}

test "chilling a beer that was falling again doesn't make it done" {
  var brewery = done_in_its_pause()
  brewery.follow(paused, 232)
  brewery.hold(68, 1.0123, 2)
  expect brewery.stage_name() == "chilled"
}

test "two samples from a pause don't excuse a later fall as drift" {
  var brewery = with_sensor()
  for (at, gravity) in [(120, "1.014"), (180, "1.014"), (432, "1.011")] {
    brewery.follow([(96, 1.014), (192, 1.014), (432, 1.008)], at)
    brewery.run(["SAMPLE fv1 {gravity}"])
  }

  expect brewery.stage_name() == "finishing"
}

test "a drifting sensor's fall counts again after the second of two samples that agree" {
  var brewery = with_sensor()
  course: Course = [(96, 1.012), (336, 1.006)]
  for at in [144, 240] {
    brewery.follow(course, at)
    brewery.run(["SAMPLE fv1 1.012"])
  }

  brewery.follow(course, 264)
  expect brewery.stage_name() == "done"
  brewery.follow(course, 288)
  expect brewery.stage_name() == "finishing"
}

test "a step down, or a fall of 0.0003 a day, isn't a steady fall" {
  var brewery = finished()
  course: Course = each([(156, 1.011), (160, 1.0095)], [(156, 1.011), (276, 1.0095)])
  for until in 162..=300 by 6 {
    brewery.follow(course, until)
    expect brewery.stage_name() == "done"
  }
}

test "a cold beer that reads lower as it slowly warms stays done" {
  var brewery = finished()
  for degrees in 1..=19 {
    brewery.hold(4, 1.014 - Gravity(0.0001) * (3 * degrees / 2), Celsius(1) * degrees)
  }

  brewery.hold(12, 1.0112)
  expect brewery.stage_name() == "done"
}

// Cools the beer evenly to this temperature, while its sensor's reading sinks by some points.
fn Trial.cool(edit self, hours: Int, to: Temperature, sink: F64) {
  from = @temperature
  began = @brewery.current_hour()
  for passed in 1..=hours {
    @temperature = from + ((to - from) * passed).div(hours, :half_even)
    @sensor.bias -= sink / F64(hours)
    @run_until(began + passed)
  }
}

// Returns a beer that's sampled as done at hour 160, and from hour 170 is cooled evenly for 36
// hours, while its reading sinks evenly.
fn cooled(to: Temperature, reading: MeasuredGravity) -> Brewery {
  var brewery = with_sensor()
  brewery.follow([(96, 1.011)], 160)
  brewery.run(["SAMPLE fv1 1.011"])
  brewery.follow([(96, 1.011)], 170)
  for step in 0..144 {
    gravity = gravity_on([(170, 1.011), (206, reading)], brewery.now)
    brewery.report(gravity, 19 + ((to - 19) * step).div(144, :half_even))
  }

  brewery
}

test "a sensor that reads a little lower in a cold crash leaves done alone" {
  var brewery = cooled(2, 1.0095)
  for _ in 206..260 by 6 {
    expect brewery.stage_name() == "done"
    brewery.hold(6, 1.0095, 2)
  }

  expect brewery.stage_name() == "done"
  brewery.run(["SAMPLE fv1 1.011"])
  expect brewery.stage_name() == "done"
}

test "a fall still counts if the beer cools only to its yeast's lowest temperature" {
  var brewery = cooled(16, 1.0095)
  expect brewery.stage_name() == "finishing"
}

test "a cold crash excuses no large fall, no later one, and none that samples show" {
  var sunk = cooled(2, 1.0085), later = cooled(2, 1.011), sampled = cooled(2, 1.0095)
  sunk.hold(6, 1.0085, 2)
  expect sunk.stage_name() == "chilled"

  later.follow([(206, 1.011), (254, 1.01)], 254, temperature: 2)
  expect later.stage_name() == "chilled"

  sampled.hold(2, 1.0095, 2)
  sampled.run(["SAMPLE fv1 1.0095"])
  expect sampled.stage_name() == "chilled"
}

// The sink and the noise together stay within the 0.002 that would withdraw done.
test "a finished beer stays done through a crash of any pace, although its reading sinks" {
  set_time_limit(120s)
  (noise, max_sink) = each((0.0, 1.9), (0.2, 1.5), (0.5, 1.0))
  var trial = Trial(each(0..100), [(96, 1.011)], Hydrometer { noise })
  trial.run_until(216)
  trial.sample()
  trial.run_until(228)
  trial.cool(1 + trial.rng.below(96), 2, between(edit trial.rng, 0, max_sink))
  expect trial.stage() == "done"
  trial.run_until(384)
  expect trial.stage() == "done"
}

test "two samples can show a steady fall that no sensor saw" {
  (hours, gravity, stage) = each(
    (48, "1.01", "unknown"),
    (48, "1.0101", "done"),
    (36, "1.0095", "unknown"),
    (35, "1.0095", "done"),
  )

  var brewery = finished()
  brewery.run(["LIFT red"])
  brewery.now += 1h * hours
  brewery.run(["SAMPLE fv1 {gravity}"])
  expect brewery.stage_name() == stage
}

// The beer pauses for three to ten days, and from the hour that's returned it falls by so many
// points a day. It may be sampled at any time in its pause, and is as that ends.
fn Trial.pause(edit self, daily: F64) -> Int {
  level = between(edit @rng, 9, 14)
  resumed = 168 + @rng.below(168)
  @course = [(96, gravity_of(level)), (resumed, gravity_of(level))]
  @course.push((resumed + 240, gravity_on(@course, hour(96)) - difference_of(10 * daily)))
  if @rng.below(2) == 0 {
    @run_until(100 + @rng.below(resumed - 100))
    @sample()
  }

  @run_until(resumed)
  @sample()
  resumed
}

test "a beer that has fallen steadily for two days is never done, whatever it did before" {
  set_time_limit(120s)
  var trial = Trial(each(0..300), [], Hydrometer { period: each(5m, 15m) })
  resumed = trial.pause(if trial.rng.below(2) == 0 { 0.5 } else { between(edit trial.rng, 0.5, 1) })
  trial.sensor.foam.push(draw_foam(edit trial.rng, resumed, resumed + 60))
  for until in resumed + 12..=resumed + 120 by 12 {
    trial.run_until(until)
    if trial.rng.below(4) == 0 { trial.sample() }
    if until >= resumed + 48 { expect trial.stage() is not "done" | "unconfirmed" }
  }
}

test "a beer is finishing as soon as it has fallen for long enough, and the cold doesn't undo that" {
  set_time_limit(120s)
  var trial = Trial(each(0..50), [], Hydrometer { period: each(5m, 15m, 30m, 60m) })
  (daily, hours) = each((0.5, 48), (1.0, 36))
  resumed = trial.pause(daily)
  trial.run_until(resumed + hours)

  // Two bubbles together can pass for a jump.
  if trial.sensor.period == 60m and trial.stage() == "unknown" { return }
  expect trial.stage() == "finishing"

  trial.course[2] = (resumed + hours, gravity_on(trial.course, trial.brewery.now))
  trial.temperature = 2
  trial.sensor.bias += between(edit trial.rng, 0, 1)
  trial.run_until(resumed + 120)
  trial.sample()
  expect trial.stage() == "chilled"
}

test "a beer that falls again is caught through an outage, a change of sensor or the cold" {
  set_time_limit(120s)
  var trial = Trial(each(0..100), [], Hydrometer {})
  resumed = trial.pause(0.5)
  trial.run_until(resumed + trial.rng.below(36))
  match each(0..3) {
    0 => trial.brewery.now += 1h * (1 + trial.rng.below(12))
    1 => {
      trial.brewery.run(["PLACE red fv1"])
      trial.sensor.bias += between(edit trial.rng, 0, 1)
    }
    else => trial.temperature = 12
  }

  trial.run_until(resumed + 48)
  expect trial.stage() != "done"
}

test "a finished beer stays done, despite noise, bubbles, drift and slight foam" {
  set_time_limit(120s)
  var trial = Trial(each(0..200), [], Hydrometer { period: each(5m, 15m) })
  trial.sensor.noise = if trial.rng.below(2) == 0 { 0 } else { between(edit trial.rng, 0, 0.5) }
  trial.sensor.drift = between(edit trial.rng, -0.05, 0.05)
  trial.course = [(96, 1.011)]
  trial.run_until(216)
  trial.sample()
  for from in 216..456 by 60 {
    foam = draw_foam(edit trial.rng, from, from + 36)
    trial.sensor.foam.push(Spell { ..foam, points: between(edit trial.rng, -1, 1) })
    trial.run_until(from + 60)
    expect trial.stage() == "done"
  }
}

// Of 200 beers, this returns how many were done as a pause ended, and how many of those still are
// after falling for some hours by so many points a day.
fn count_done(sensor: Hydrometer, daily: F64, hours: Int) -> (Int, Int) {
  var before = 0, after = 0
  for seed in 0..200 {
    var trial = Trial(seed, [(96, 1.013), (216, 1.013), (456, gravity_of(13 - 10 * daily))], sensor)
    trial.run_until(216)
    trial.sample()
    if trial.stage() != "done" { continue }
    before += 1
    trial.run_until(216 + hours)
    if trial.stage() == "done" { after += 1 }
  }

  (before, after)
}

// These limits are a little over the measured counts, some of which README.md gives.
test "noise hides a new fall, or fakes one, only so often" {
  set_time_limit(120s)
  (period, noise, limits, most_withdrawn) = each(
    (15m, 0.2, [0, 0, 6, 0], 0),
    (15m, 0.5, [12, 0, 145, 4], 0),
    (15m, 1.0, [170, 16, 198, 76], 0),
    (60m, 0.5, [120, 6, 185, 48], 3),
  )

  sensor = Hydrometer { period, noise }
  for i, (daily, hours) in [(1.0, 36), (1.0, 60), (0.5, 48), (0.5, 108)] {
    expect count_done(sensor, daily, hours).1 <= limits[i]
  }

  (before, after) = count_done(sensor, 0, 240)
  expect before - after <= most_withdrawn
}
