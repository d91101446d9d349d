// Whole fermentations, in which the test knows the beer's true gravity and the server sees only a
// bad sensor and a brewer's samples.
import random
import ./brewery { Brewery, Course, finished, gravity_on, hour, with_sensor }
import ./curve { Curve }
import ./readings { Reading }
import ./simulation { Hydrometer, Spell, Trial, between, draw_foam, gravity_of }
import ./units { Gravity, MeasuredGravity, time_text }

// Gravities here are in points, so 51 is 1.051. The beer falls toward `end`, and stops if it's
// chilled. Dry hops can make `end` itself creep down, by so many points a day.
data Beer { end: F64, pace: F64, chilled_at: F64 = F64.infinity(), creep: F64 = 0 }

fn Beer.points_at(self, hours: F64) -> F64 {
  working = max(min(hours, @chilled_at) - 12, 0)
  @end + (51 - @end) * (-(working / @pace).pow(1.5)).exp() - @creep * working / 24
}

// One reading in ten has a bubble on it.
fn noise(edit rng: random.Rng) -> F64 {
  between(edit rng, -1, 1) + (if rng.below(10) == 0 { between(edit rng, -15, 15) } else { 0 })
}

data Day { stage: Text, points_left: F64 }

// Ferments the beer for twenty days. The sensor is off by up to three points, drifts by two more,
// is knocked about by bubbles, and is caught in foam twice. The brewer looks once a day, and takes
// a sample when asked to, or every day if `is_eager`.
fn ferment(beer: Beer, edit rng: random.Rng, is_eager: Bool) -> List<Day> {
  var brewery = with_sensor(), days = List<Day>()
  bias = between(edit rng, -3, 3)
  drift = between(edit rng, -2, 2) / 480
  foam = between(edit rng, -20, 20)
  foam_hours = [between(edit rng, 20, 90), between(edit rng, 100, 250)]
  for step in 0..20 * 96 {
    hours = F64(step) / 4
    truth = beer.points_at(hours)
    var error = bias + drift * hours + noise(edit rng)
    if foam_hours.any(from => from <= hours < from + 6) { error += foam }
    brewery.report(gravity_of(truth + error), if hours >= beer.chilled_at { 4 } else { 19 })
    if step % 96 != 95 { continue }

    if is_eager or brewery.stage_name() == "unconfirmed" {
      brewery.run(["SAMPLE fv1 {gravity_of((truth * 2).round() / 2)}"])
    }

    days.push(Day { stage: brewery.stage_name(), points_left: truth - beer.end })
  }

  days
}

test "a healthy beer ends up done, never too soon, and is never called stalled" {
  set_time_limit(120s)
  var rng = random.new(u64(each(0..300)))
  beer = Beer { end: between(edit rng, 9, 13), pace: between(edit rng, 35, 80) }
  days = ferment(beer, edit rng, each(false, true))
  expect days[days.size - 1].stage == "done"
  expect days.all(day => day.stage != "done" or day.points_left < 1)
  expect days.all(day => day.stage != "stalled")
}

test "a beer that stops high ends up stalled, and is never done" {
  set_time_limit(120s)
  var rng = random.new(u64(each(0..300)))
  beer = Beer { end: between(edit rng, 19, 35), pace: between(edit rng, 35, 80) }
  days = ferment(beer, edit rng, each(false, true))
  expect days[days.size - 1].stage == "stalled"
  expect days.all(day => day.stage != "done")
}

test "a beer that's chilled while it's still falling is never done" {
  set_time_limit(120s)
  var rng = random.new(u64(each(0..300)))
  beer = Beer { end: 9, pace: 60, chilled_at: between(edit rng, 60, 150) }
  days = ferment(beer, edit rng, true)
  expect days[days.size - 1].stage == "chilled"
  expect days.all(day => day.stage != "done" and day.stage != "unconfirmed")
}

// Each beer's fall is the slowest that mustn't be done, and each reading can be out by twice what
// it falls in a day. Noise can then imitate a stop, so this is a limit on how often it does.
// The sensor's drift helps it to, which one sample can't show, and daily ones can.
test "a bad sensor seldom hides that a beer is still creeping down" {
  set_time_limit(120s)
  (is_eager, most) = each((true, 0), (false, 4))
  var fooled = 0
  for seed in (if is_eager { 0 } else { 1 })..200 by 2 {
    var rng = random.new(u64(seed))
    beer = Beer { end: between(edit rng, 15, 19), pace: between(edit rng, 35, 50), creep: 0.5 }
    if ferment(beer, edit rng, is_eager).any(day => day.stage == "done") { fooled += 1 }
  }

  expect fooled <= most
}

// Has a sensor report a course, with foam, and a bubble now and then.
fn Brewery.bubble(
  edit self,
  course: Course,
  foam: Spell,
  edit rng: random.Rng,
  until: Moment,
  is_noisy: Bool = false,
) {
  while @now < until {
    var error = if rng.below(20) == 0 { between(edit rng, -15, 15) } else { 0 }
    if is_noisy { error += between(edit rng, -1, 1) }
    if foam.has(@now) { error += foam.points }
    @report(gravity_on(course, @now) + gravity_of(error) - 1)
  }
}

test "a beer that has fallen steadily since it neared its finish is never done" {
  set_time_limit(120s)
  var rng = random.new(u64(each(0..300))), brewery = with_sensor()

  // It may have stalled for a while first, a little too high. Only a sample can tell that from a
  // finish, and even then not within the curve's own error.
  has_stalled = rng.below(4) == 0
  start =
    gravity_of(if has_stalled { between(edit rng, 15.3, 16) } else { between(edit rng, 12, 15) })
  from = if has_stalled { 156 } else { 96 }
  daily = if rng.below(2) == 0 { 0.5 } else { between(edit rng, 0.5, 0.8) }
  course: Course = [(96, start), (from, start), (from + 240, start - (gravity_of(10 * daily) - 1))]
  foam = draw_foam(edit rng, 96, 250)
  for _ in 0..30 {
    brewery.bubble(course, foam, edit rng, brewery.now + 1h * (1 + rng.below(16)))
    if brewery.now > hour(from + 240) { break }
    if rng.below(2) == 0 {
      brewery.run(["SAMPLE fv1 {gravity_on(course, brewery.now)}"])
    }

    stage = brewery.stage_name()
    expect stage != "done" and (has_stalled or stage != "unconfirmed")
    if rng.below(3) == 0 { brewery.now += 1h * rng.below(6) }  // an outage
  }
}

test "a little foam doesn't put off done" {
  var rng = random.new(u64(each(0..100))), brewery = with_sensor()
  foam = Spell { ..draw_foam(edit rng, 100, 140), points: between(edit rng, -1.2, 1.2) }
  brewery.bubble([(96, 1.011)], foam, edit rng, hour(156))
  brewery.run(["SAMPLE fv1 1.011"])
  expect brewery.stage_name() == "done"
}

// Adds fruit at hour 96, and returns the stage at every sixth hour of the next ten days. The sensor
// has bubbles and one spell of foam, and may be noisy too.
fn stages_after_fruit(course: Course, foam: Spell, edit rng: random.Rng) -> List<(Int, Text)> {
  var brewery = with_sensor(), stages = List<(Int, Text)>()
  is_noisy = rng.below(2) == 0
  brewery.follow(course, 96)
  brewery.run(["ADD fv1 cherries"])
  for until in 102..=336 by 6 {
    brewery.bubble(course, foam, edit rng, hour(until), is_noisy)
    stages.push((until, brewery.stage_name()))
  }

  stages
}

test "however fruit raises a beer, it isn't slowing or stalled while it rises and then ferments" {
  set_time_limit(120s)
  var rng = random.new(u64(each(0..200)))
  top = 96 + 6 + rng.below(90)
  points = between(edit rng, 18, 32)
  days = (points - 11) / between(edit rng, 3, 8)
  end = top + ((24 * days).to_int() else panic("it's a number"))
  course: Course = [(96, 1.012), (top, gravity_of(points)), (end, 1.011)]

  // Foam that's still on the sensor can hide a day's fall, so this lets go before the fall begins.
  foam = draw_foam(edit rng, top - 40, top - 12)
  for (at, stage) in stages_after_fruit(course, foam, edit rng) {
    expect stage != "slowing" and stage != "stalled"

    // The top of a rise that's over within hours can't be told from foam.
    if top >= 96 + 18
        and at > top + 3
        and gravity_on(course, hour(at - 3)) < gravity_of(points - 5) {
      expect stage != "starting"
    }
  }
}

test "a beer that sits after its fruit is stalled in two days, whatever noise and foam do" {
  set_time_limit(120s)
  var rng = random.new(u64(each(0..200)))
  has_risen = rng.below(2) == 0
  top = if has_risen { 96 + 6 + rng.below(90) } else { 96 }
  course: Course = [
    (96, 1.02),
    (top, gravity_of(if has_risen { between(edit rng, 26, 40) } else { 20 })),
  ]
  foam = draw_foam(edit rng, 100, 300)
  for (at, stage) in stages_after_fruit(course, foam, edit rng) {
    if at <= top + 30 { expect stage != "stalled" }

    // Low foam looks like a revival for as long as it's there.
    if at >= top + 66 and not (foam.from <= hour(at) <= foam.from + foam.length + 4h) {
      expect stage == "stalled"
    }
  }
}

test "a bubbling sensor that's moved without a word adds nothing to its old batch" {
  var rng = random.new(u64(each(0..300))), brewery = with_sensor()
  other_beer = each(36.0, 66.0)
  for step in 0..4 * 96 {
    brewery.report(gravity_of((if step < 96 { 51 } else { other_beer }) + noise(edit rng)))
  }

  curve = brewery.curve()
  expect curve.jumped_at is some(at) and (at - hour(24)).abs() <= 2h
  expect curve.current().points.all(point => point.at < hour(26))
}

// Both beers may be falling by 20 points a day. One that's 15 points higher is then nearly back
// within 12 hours, as foam would be, so this is a limit on how often a move passes for foam.
test "a move without a word is seldom missed, however often the sensor reports" {
  set_time_limit(120s)
  (period, most) = each((5m, 6), (15m, 6), (30m, 6), (60m, 12))
  var missed = 0
  for seed in 0..200 {
    var trial = Trial(seed, [(60, 1.011)], Hydrometer { period, noise: 0.5 })
    moved = 4 + trial.rng.below(72)
    trial.run_until(moved)
    trial.sensor.bias = between(edit trial.rng, 15, 25) * (if seed % 2 == 0 { 1 } else { -1 })
    trial.run_until(moved + 24)
    if trial.curve().current().points.any(point => point.at > hour(moved + 3)) { missed += 1 }
  }

  expect missed <= most
}

// Has an exact sensor follow a beer for five days, apart from one outage. The readings that these
// count from its end are out by `error`, so -1 is the last one before it.
fn curve_with_outage(period: Duration, outage: Spell, wrong: (Int, Int), error: Gravity) -> Curve {
  var brewery = with_sensor()
  times = List.filled_by(120h / period, i => hour(0) + period * i).filter(at => not outage.has(at))
  resumed = times.count(at => at < outage.from)
  for i, at in times {
    var gravity: Gravity = gravity_on([(72, 1.011)], at)
    if wrong.0 <= i - resumed <= wrong.1 { gravity += error }
    brewery.state.add_reading("red", Reading { at, gravity, temperature: 19 })
  }

  brewery.curve()
}

fn each_outage() -> Spell {
  Spell { from: hour(each(6, 30, 80)), length: 1h * each(0, 1, 3, 8, 13, 30), points: 0 }
}

test "no one reading, however wrong, is taken for a move, wherever the sensor was silent" {
  set_time_limit(120s)
  position = each(-3..3)
  error = each<Gravity>(-0.04, -0.015, -0.011, 0.011, 0.015, 0.04)
  curve = curve_with_outage(each(5m, 15m, 60m, 61m), each_outage(), (position, position), error)
  expect curve.jumped_at is none
  expect curve.current().points.last() is some(point) and point.at > hour(118)
}

test "a move to a younger beer is noticed, wherever the sensor was silent" {
  set_time_limit(120s)
  moved = each(-3..3)
  curve = curve_with_outage(each(5m, 15m, 60m, 61m), each_outage(), (moved, 9_999), 0.04)
  expect curve.jumped_at is not none
}

// What happens to a sensor's readings around the time of a sample.
type Break = nothing | placed | addition | outage_before | outage_after

// Returns how far out the curve ends, for a sensor that has only a bias and this foam, and that one
// exact sample has checked.
fn error_after_sample(course: Course, sampled: Int, interruption: Break, foam: Spell) -> Gravity {
  var brewery = with_sensor()
  while brewery.now < hour(200) {
    at = brewery.now
    is_silent = match interruption {
      :outage_before => hour(sampled - 8) <= at < hour(sampled + 1)
      :outage_after => hour(sampled - 1) <= at < hour(sampled + 8)
      else => false
    }

    if at == hour(sampled) {
      if interruption is :placed { brewery.run(["PLACE red fv1"]) }
      brewery.run(["SAMPLE fv1 {gravity_on(course, at)}"])
      if interruption is :addition { brewery.run(["ADD fv1 hops"]) }
    }

    error = gravity_of(if foam.has(at) { 2 + foam.points } else { 2 }) - 1
    if is_silent { brewery.now += 15m } else { brewery.report(gravity_on(course, at) + error) }
  }

  curve = brewery.curve()
  (curve.current().gravity() else panic("it has points")) - gravity_on(course, brewery.now)
}

test "a right sample makes a sensor right, however fast the beer falls and wherever it's taken" {
  course: Course = [(each(44, 60, 96, 180), 1.011)]
  no_foam = Spell { from: hour(0), length: 0h, points: 0 }
  error = error_after_sample(course, each(24, 30, 36), each(Break.all), no_foam)
  expect error.abs() <= 0.0005
}

test "foam on a sensor doesn't outlast it by way of a sample, wherever that's taken" {
  length = each(1..=10)
  foam = Spell {
    from: hour(130 - each(0..=length)),
    length: 1h * length,
    points: each(-9.0, -4.0, 4.0, 9.0),
  }

  course: Course = [(96, 1.02), (200, each(1.02, 1.016))]
  expect error_after_sample(course, 130, each(Break.all), foam).abs() <= 0.001
}

// Foam that reads low can't be wholly told from the fall that follows, so some of it may remain.
test "foam on the first readings never makes a beer read low once its yeast has woken" {
  foam = Spell { from: hour(0), length: 1h * each(1..=10), points: each(-9.0, -4.0, 4.0, 9.0) }
  course: Course = [(each(44, 60, 96, 180), 1.011)]
  error = error_after_sample(course, 0, :nothing, foam)
  expect -0.001 <= error <= gravity_of(max(-foam.points, 1)) - 1
}

test "foam that builds up gradually, and lets go before a sample, leaves no mark" {
  var brewery = with_sensor()
  brewery.hold(24, 1.051)
  brewery.fall(each(4, 8), 1.051, each(1.045, 1.057))
  brewery.hold(each(3, 6), 1.051)
  brewery.run(["SAMPLE fv1 1.051"])
  if each(false, true) { brewery.run(["ADD fv1 hops"]) }
  brewery.hold(24, 1.051)
  expect brewery.send("TANKS").contains(" gravity=1.0510 ")
}

type Hours = Int where 0 <= it <= 60
type Action = sample(MeasuredGravity) | add | lift | place | refill

type Step =
  | readings(Hours, MeasuredGravity, units.Temperature)
  | silence(Hours)
  | act(Action, hours_ago: Hours)

test "no readings or commands, however odd, break a report" (steps: List<Step>) {
  var brewery = finished()
  for step in steps {
    match step {
      :readings(hours, gravity, temperature) => brewery.hold(hours, gravity, temperature)
      :silence(hours) => brewery.now += 1h * hours
      :act(action, hours_ago) => {
        for line in action.lines() {
          _ = brewery.send("{line} AT {time_text(brewery.now - 1h * hours_ago)}")
        }
      }
    }
  }

  brewery.run(["STATUS fv1", "CURVE fv1", "BATCHES pale"])
}

fn Action.lines(self) -> List<Text> {
  match self {
    :sample(gravity) => ["SAMPLE fv1 {gravity}"]
    :add => ["ADD fv1 cherries"]
    :lift => ["LIFT red"]
    :place => ["PLACE red fv1"]
    :refill => ["CLOSE fv1", "START fv1 pale 1.051", "PLACE red fv1"]
  }
}

test "a start with a mistyped year doesn't break a report" {
  var brewery = finished()
  brewery.run(["CLOSE fv1", "START fv2 pale 1.051 AT 0027-03-01T00:00:00Z", "PLACE red fv2"])
  brewery.fall(24, 1.051, 1.043)
  expect brewery.send("TANKS").ends_with("signs=uncorrected,behind")
}
