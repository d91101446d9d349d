// Whole fermentations, in which the test knows the beer's true gravity and the server sees only a
// bad sensor and a brewer's samples.
import ./brewery { Course, finished, gravity_on, hour, with_sensor }
import ./simulation { Hydrometer, Spell, Trial, between, difference_of, draw_foam, gravity_of }
import ./units { Gravity, MeasuredGravity, time_text }

// Gravities here are in points, so 51 is 1.051. The beer falls toward `end`, and stops if it's
// chilled. Dry hops can make `end` itself creep down, by so many points a day.
data Beer { end: F64, pace: F64, chilled_at: F64 = F64.infinity(), creep: F64 = 0 }

fn Beer.points_at(self, hours: F64) -> F64 {
  working = max(min(hours, @chilled_at) - 12, 0)
  @end + (51 - @end) * (-(working / @pace).pow(1.5)).exp() - @creep * working / 24
}

data Day { stage: Text, points_left: F64 }

// Ferments the beer for twenty days. The sensor is off by up to three points, drifts by two more,
// is knocked about by bubbles, and is caught in foam twice. The brewer looks once a day, and takes
// a sample when asked to, or every day if `is_eager`.
fn Trial.ferment(edit self, beer: Beer, is_eager: Bool) -> List<Day> {
  @sensor = Hydrometer {
    noise: 1,
    spread: :even,
    bias: between(edit @rng, -3, 3),
    drift: between(edit @rng, -0.1, 0.1),
  }

  points = between(edit @rng, -20, 20)
  for (earliest, latest) in [(20.0, 90.0), (100.0, 250.0)] {
    minutes =
      (60 * between(edit @rng, earliest, latest)).ceil().to_int() else panic("it's a number")
    @sensor.foam.push(Spell { from: hour(0) + 1m * minutes, length: 6h, points })
  }

  var days = List<Day>()
  for step in 0..20 * 96 {
    hours = F64(step) / 4
    truth = beer.points_at(hours)
    @course = [(0, gravity_of(truth))]
    @temperature = if hours >= beer.chilled_at { 4 } else { 19 }
    @report()
    if step % 96 != 95 { continue }

    if is_eager or @stage() == "unconfirmed" { @sample() }
    days.push(Day { stage: @stage(), points_left: truth - beer.end })
  }

  days
}

test "a healthy beer ends up done, never too soon, and is never called stalled" {
  set_time_limit(120s)
  var trial = Trial(each(0..300), [], Hydrometer {})
  beer = Beer { end: between(edit trial.rng, 9, 13), pace: between(edit trial.rng, 35, 80) }
  days = trial.ferment(beer, each(false, true))
  expect days[days.size - 1].stage == "done"
  expect days.all(day => day.stage != "done" or day.points_left < 1)
  expect days.all(day => day.stage != "stalled")
}

test "a beer that stops high ends up stalled, and is never done" {
  set_time_limit(120s)
  var trial = Trial(each(0..300), [], Hydrometer {})
  beer = Beer { end: between(edit trial.rng, 19, 35), pace: between(edit trial.rng, 35, 80) }
  days = trial.ferment(beer, each(false, true))
  expect days[days.size - 1].stage == "stalled"
  expect days.all(day => day.stage != "done")
}

test "a beer that's chilled while it's still falling is never done" {
  set_time_limit(120s)
  var trial = Trial(each(0..300), [], Hydrometer {})
  beer = Beer { end: 9, pace: 60, chilled_at: between(edit trial.rng, 60, 150) }
  days = trial.ferment(beer, true)
  expect days[days.size - 1].stage == "chilled"
  expect days.all(day => day.stage != "done" and day.stage != "unconfirmed")
}

// Each beer's fall is the slowest that mustn't be done, and each reading can be out by twice what
// it falls in a day. Noise can then imitate a stop, so this is a limit on how often it does.
// The sensor's drift helps it to, which one sample can't show, and daily ones can.
test "a bad sensor seldom hides that a beer is still creeping down" {
  set_time_limit(120s)
  (is_eager, most) = each((true, 0), (false, 4))
  var fooled = 0
  for seed in (if is_eager { 0 } else { 1 })..200 by 2 {
    var trial = Trial(seed, [], Hydrometer {})
    beer = Beer {
      end: between(edit trial.rng, 15, 19),
      pace: between(edit trial.rng, 35, 50),
      creep: 0.5,
    }

    if trial.ferment(beer, is_eager).any(day => day.stage == "done") { fooled += 1 }
  }

  expect fooled <= most
}

// It has a bubble on only one reading in twenty, and any noise is at most a point.
fn calm_sensor(foam: Spell, is_noisy: Bool = false) -> Hydrometer {
  noise: F64 = if is_noisy { 1 } else { 0 }
  Hydrometer { noise, spread: :even, readings_per_bubble: 20, foam: [foam] }
}

test "a beer that has fallen steadily since it neared its finish is never done" {
  set_time_limit(120s)
  var trial = Trial(each(0..300), [], Hydrometer {})

  // It may have stalled for a while first, a little too high. Only a sample can tell that from a
  // finish, and even then not within the curve's own error.
  has_stalled = trial.rng.below(4) == 0
  start = gravity_of(
    if has_stalled { between(edit trial.rng, 15.3, 16) } else { between(edit trial.rng, 12, 15) }
  )
  from = if has_stalled { 156 } else { 96 }
  daily = if trial.rng.below(2) == 0 { 0.5 } else { between(edit trial.rng, 0.5, 0.8) }
  trial.course = [(96, start), (from, start), (from + 240, start - difference_of(10 * daily))]
  trial.sensor = calm_sensor(draw_foam(edit trial.rng, 96, 250))
  for _ in 0..30 {
    trial.run_for(1 + trial.rng.below(16))
    if trial.brewery.now > hour(from + 240) { break }
    if trial.rng.below(2) == 0 {
      trial.brewery.run(["SAMPLE fv1 {gravity_on(trial.course, trial.brewery.now)}"])
    }

    stage = trial.stage()
    expect stage != "done" and (has_stalled or stage != "unconfirmed")
    if trial.rng.below(3) == 0 { trial.brewery.now += 1h * trial.rng.below(6) }  // an outage
  }
}

test "a little foam doesn't put off done" {
  var trial = Trial(each(0..100), [(96, 1.011)], Hydrometer {})
  foam = Spell { ..draw_foam(edit trial.rng, 100, 140), points: between(edit trial.rng, -1.2, 1.2) }
  trial.sensor = calm_sensor(foam)
  trial.run_until(156)
  trial.sample()
  expect trial.stage() == "done"
}

// Adds fruit at hour 96, and returns the stage at every sixth hour of the next ten days. The sensor
// has bubbles and one spell of foam, and may be noisy too.
fn Trial.stages_after_fruit(edit self, foam: Spell) -> List<(Int, Text)> {
  @sensor = calm_sensor(foam, is_noisy: @rng.below(2) == 0)
  @brewery.follow(@course, 96)
  @brewery.run(["ADD fv1 cherries"])
  var stages = List<(Int, Text)>()
  for until in 102..=336 by 6 {
    @run_until(until)
    stages.push((until, @stage()))
  }

  stages
}

test "however fruit raises a beer, it isn't slowing or stalled while it rises and then ferments" {
  set_time_limit(120s)
  var trial = Trial(each(0..200), [], Hydrometer {})
  top = 96 + 6 + trial.rng.below(90)
  points = between(edit trial.rng, 18, 32)
  days = (points - 11) / between(edit trial.rng, 3, 8)
  end = top + ((24 * days).to_int() else panic("it's a number"))
  trial.course = [(96, 1.012), (top, gravity_of(points)), (end, 1.011)]

  // Foam that's still on the sensor can hide a day's fall, so this lets go before the fall begins.
  foam = draw_foam(edit trial.rng, top - 40, top - 12)
  for (at, stage) in trial.stages_after_fruit(foam) {
    expect stage != "slowing" and stage != "stalled"

    // The top of a rise that's over within hours can't be told from foam.
    if top >= 96 + 18
        and at > top + 3
        and gravity_on(trial.course, hour(at - 3)) < gravity_of(points - 5) {
      expect stage != "starting"
    }
  }
}

test "a beer that sits after its fruit is stalled in two days, whatever noise and foam do" {
  set_time_limit(120s)
  var trial = Trial(each(0..200), [], Hydrometer {})
  has_risen = trial.rng.below(2) == 0
  top = if has_risen { 96 + 6 + trial.rng.below(90) } else { 96 }
  trial.course = [
    (96, 1.02),
    (top, gravity_of(if has_risen { between(edit trial.rng, 26, 40) } else { 20 })),
  ]
  foam = draw_foam(edit trial.rng, 100, 300)
  for (at, stage) in trial.stages_after_fruit(foam) {
    if at <= top + 30 { expect stage != "stalled" }

    // Low foam looks like a revival for as long as it's there.
    if at >= top + 66 and not (foam.from <= hour(at) <= foam.from + foam.length + 4h) {
      expect stage == "stalled"
    }
  }
}

// What happens to a sensor's readings around the time of a sample.
type Break = nothing | placed | addition | outage_before | outage_after

// Returns how far out the curve ends, for a sensor that has only a bias and this foam, and that one
// exact sample has checked.
fn error_after_sample(course: Course, sampled: Int, interruption: Break, foam: Spell) -> Gravity {
  var brewery = with_sensor()
  while brewery.now < hour(200) {
    at = brewery.now
    is_silent = match interruption {
      :outage_before => hour(sampled - 8) <= at < hour(sampled + 1)
      :outage_after => hour(sampled - 1) <= at < hour(sampled + 8)
      else => false
    }

    if at == hour(sampled) {
      if interruption is :placed { brewery.run(["PLACE red fv1"]) }
      brewery.run(["SAMPLE fv1 {gravity_on(course, at)}"])
      if interruption is :addition { brewery.run(["ADD fv1 hops"]) }
    }

    error = difference_of(if foam.has(at) { 2 + foam.points } else { 2 })
    if is_silent { brewery.now += 15m } else { brewery.report(gravity_on(course, at) + error) }
  }

  curve = brewery.curve()
  (curve.current().gravity() else panic("it has points")) - gravity_on(course, brewery.now)
}

test "a right sample makes a sensor right, however fast the beer falls and wherever it's taken" {
  course: Course = [(each(44, 60, 96, 180), 1.011)]
  no_foam = Spell { from: hour(0), length: 0h, points: 0 }
  error = error_after_sample(course, each(24, 30, 36), each(Break.all), no_foam)
  expect error.abs() <= 0.0005
}

test "foam on a sensor doesn't outlast it by way of a sample, wherever that's taken" {
  length = each(1..=10)
  foam = Spell {
    from: hour(130 - each(0..=length)),
    length: 1h * length,
    points: each(-9.0, -4.0, 4.0, 9.0),
  }

  course: Course = [(96, 1.02), (200, each(1.02, 1.016))]
  expect error_after_sample(course, 130, each(Break.all), foam).abs() <= 0.001
}

// Foam that reads low can't be wholly told from the fall that follows, so some of it may remain.
test "foam on the first readings never makes a beer read low once its yeast has woken" {
  foam = Spell { from: hour(0), length: 1h * each(1..=10), points: each(-9.0, -4.0, 4.0, 9.0) }
  course: Course = [(each(44, 60, 96, 180), 1.011)]
  error = error_after_sample(course, 0, :nothing, foam)
  expect -0.001 <= error <= difference_of(max(-foam.points, 1))
}

test "foam that builds up gradually, and lets go before a sample, leaves no mark" {
  var brewery = with_sensor()
  brewery.hold(24, 1.051)
  brewery.fall(each(4, 8), 1.051, each(1.045, 1.057))
  brewery.hold(each(3, 6), 1.051)
  brewery.run(["SAMPLE fv1 1.051"])
  if each(false, true) { brewery.run(["ADD fv1 hops"]) }
  brewery.hold(24, 1.051)
  expect brewery.send("TANKS").contains(" gravity=1.0510 ")
}

type Hours = Int where 0 <= it <= 60
type Action = sample(MeasuredGravity) | add | lift | place | refill

type Step =
  | readings(Hours, MeasuredGravity, units.Temperature)
  | silence(Hours)
  | act(Action, hours_ago: Hours)

test "no readings or commands, however odd, break a report" (steps: List<Step>) {
  var brewery = finished()
  for step in steps {
    match step {
      :readings(hours, gravity, temperature) => brewery.hold(hours, gravity, temperature)
      :silence(hours) => brewery.now += 1h * hours
      :act(action, hours_ago) => {
        for line in action.lines() {
          _ = brewery.send("{line} AT {time_text(brewery.now - 1h * hours_ago)}")
        }
      }
    }
  }

  brewery.run(["STATUS fv1", "CURVE fv1", "BATCHES pale"])
}

fn Action.lines(self) -> List<Text> {
  match self {
    :sample(gravity) => ["SAMPLE fv1 {gravity}"]
    :add => ["ADD fv1 cherries"]
    :lift => ["LIFT red"]
    :place => ["PLACE red fv1"]
    :refill => ["CLOSE fv1", "START fv1 pale 1.051", "PLACE red fv1"]
  }
}

test "a start with a mistyped year doesn't break a report" {
  var brewery = finished()
  brewery.run(["CLOSE fv1", "START fv2 pale 1.051 AT 0027-03-01T00:00:00Z", "PLACE red fv2"])
  brewery.fall(24, 1.051, 1.043)
  expect brewery.send("TANKS").ends_with("signs=uncorrected,behind")
}
