// Which readings are set aside as a jump, and which are only bubbles or foam.
import random
import ./brewery { Brewery, Course, at_hour, fermented_to, gravity_on, hour, with_sensor }
import ./curve { Curve }
import ./readings { Reading }
import ./simulation { Hydrometer, Spell, Trial, between, gravity_of }
import ./units { Gravity, MeasuredGravity, time_text }

test "foam that clings for hours is left out, and is forgotten once it lets go" {
  var brewery = with_sensor()
  brewery.hold(6, 1.051)
  brewery.hold(11, each(1.03, 1.07))
  expect brewery.curve().jumped_at == hour(6)
  brewery.hold(6, 1.05)
  expect brewery.curve().jumped_at is none
  expect brewery.levels() == [1.051, 1.05]
}

test "a wild first or last reading is dropped without a word" {
  var brewery = with_sensor()
  brewery.now += 15m
  brewery.report(1.1)
  brewery.hold(20, 1.051)
  brewery.report(1.1)
  expect brewery.curve().jumped_at is none and brewery.levels() == [1.051]
}

test "after a move that nobody recorded, no reading of the other beer joins the curve" {
  var brewery = with_sensor()
  brewery.hold(6, 1.051)
  brewery.hold(24, 1.065)
  brewery.hold(24, 1.055)  // The other beer has fermented to within reach of this one.
  brewery.run(["ADD fv1 cherries"])
  brewery.hold(24, 1.05)
  expect brewery.curve().jumped_at == hour(6)
  expect brewery.levels() == [1.051]
}

test "the readings after a jump count once the brewer explains it" {
  var brewery = with_sensor()
  brewery.hold(6, 1.051)
  brewery.hold(24, 1.065)
  brewery.run(["{each("ADD fv1 honey", "PLACE red fv1")} {at_hour(6)}"])
  expect brewery.curve().jumped_at is none
  expect brewery.levels() == [1.051, 1.065]
}

test "foam that makes a jump only as it lets go isn't taken for a move" {
  var brewery = with_sensor()
  brewery.hold(6, 1.051)
  brewery.hold(6, 1.059)
  brewery.hold(24, 1.046)
  expect brewery.curve().jumped_at is none
  expect brewery.levels() == [1.051, 1.046]
}

test "a bubble on the latest reading doesn't turn the hours since some foam into foam" {
  var brewery = with_sensor()
  brewery.hold(24, 1.051)
  brewery.hold(9, 1.056)
  brewery.hold(10, 1.051)
  brewery.report(1.063)
  expect brewery.curve().current().gravity() == 1.051
}

test "foam that lets go gradually isn't taken for a move" {
  var brewery = with_sensor()
  brewery.hold(6, 1.051)
  brewery.fall(10, 1.066, 1.051)
  brewery.hold(24, 1.051)
  expect brewery.curve().jumped_at is none
}

test "bubbles on a sensor that reports hourly aren't taken for a move" {
  var brewery = with_sensor()
  brewery.now += 15m
  for error in each<List<Gravity>>([0, 0.015], [0, 0, 0, 0, 0, 0, -0.014, 0, -0.011, 0, -0.011]) {
    brewery.report(1.051 + error)
    brewery.now += 45m
  }

  for _ in 0..24 {
    brewery.report(1.051)
    brewery.now += 45m
  }

  expect brewery.curve().jumped_at is none and brewery.curve().current().gravity() == 1.051
}

test "a bubble beside an outage isn't taken for a move" {
  var brewery = with_sensor()
  (before, after) = each((MeasuredGravity(1.066), MeasuredGravity(1.051)), (1.051, 1.066))
  brewery.hold(6, 1.051)
  brewery.report(before)
  brewery.now += 13h
  brewery.report(after)
  brewery.hold(24, 1.051)
  expect brewery.curve().jumped_at is none and brewery.levels() == [1.051]
}

test "a yeast that takes three points an hour isn't taken for a move" {
  var brewery = with_sensor()
  brewery.hold(6, 1.051)
  brewery.fall(13, 1.051, 1.012)
  brewery.hold(24, 1.012)
  expect brewery.curve().jumped_at is none and brewery.curve().current().points.size == 43
}

// ## Moves that nobody recorded

test "a bubbling sensor that's moved without a word adds nothing to its old batch" {
  var trial = Trial(each(0..300), [(0, 1.051)], Hydrometer { noise: 1, spread: :even })
  trial.run_until(24)
  trial.course = [(0, each(1.036, 1.066))]
  trial.run_until(96)
  curve = trial.curve()
  expect curve.jumped_at is some(at) and (at - hour(24)).abs() <= 2h
  expect curve.current().points.all(point => point.at < hour(26))
}

// Both beers may be falling by 20 points a day. One that's 15 points higher is then nearly back
// within 12 hours, as foam would be, so this is a limit on how often a move passes for foam.
test "a move without a word is seldom missed, however often the sensor reports" {
  set_time_limit(120s)
  (period, most) = each((5m, 6), (15m, 6), (30m, 6), (60m, 12))
  var missed = 0
  for seed in 0..200 {
    var trial = Trial(seed, [(60, 1.011)], Hydrometer { period, noise: 0.5 })
    moved = 4 + trial.rng.below(72)
    trial.run_until(moved)
    trial.sensor.bias = between(edit trial.rng, 15, 25) * (if seed % 2 == 0 { 1 } else { -1 })
    trial.run_until(moved + 24)
    if trial.curve().current().points.any(point => point.at > hour(moved + 3)) { missed += 1 }
  }

  expect missed <= most
}

// Has an exact sensor follow a beer for five days, apart from one outage. The readings that these
// count from its end are out by `error`, so -1 is the last one before it.
fn curve_with_outage(period: Duration, outage: Spell, wrong: (Int, Int), error: Gravity) -> Curve {
  var brewery = with_sensor()
  times = List.filled_by(120h / period, i => hour(0) + period * i).filter(at => not outage.has(at))
  resumed = times.count(at => at < outage.from)
  for i, at in times {
    var gravity: Gravity = gravity_on([(72, 1.011)], at)
    if wrong.0 <= i - resumed <= wrong.1 { gravity += error }
    brewery.state.add_reading("red", Reading { at, gravity, temperature: 19 })
  }

  brewery.curve()
}

fn each_outage() -> Spell {
  Spell { from: hour(each(6, 30, 80)), length: 1h * each(0, 1, 3, 8, 13, 30), points: 0 }
}

test "no one reading, however wrong, is taken for a move, wherever the sensor was silent" {
  set_time_limit(120s)
  position = each(-3..3)
  error = each<Gravity>(-0.04, -0.015, -0.011, 0.011, 0.015, 0.04)
  curve = curve_with_outage(each(5m, 15m, 60m, 61m), each_outage(), (position, position), error)
  expect curve.jumped_at is none
  expect curve.current().points.last() is some(point) and point.at > hour(118)
}

test "a move to a younger beer is noticed, wherever the sensor was silent" {
  set_time_limit(120s)
  moved = each(-3..3)
  curve = curve_with_outage(each(5m, 15m, 60m, 61m), each_outage(), (moved, 9_999), 0.04)
  expect curve.jumped_at is not none
}

// ## Around an addition

test "an ADD explains a jump only if it's at most two hours after it" {
  (added, stage, signs) = each(
    (hour(178), "unknown", " signs=jump"),
    (hour(169), "unconfirmed", ""),
    (hour(170), "unconfirmed", ""),
    (hour(170) + 1s, "unknown", " signs=jump"),
  )

  var brewery = fermented_to(1.025)
  brewery.hold(72, 1.025)
  brewery.hold(96, 1.011)
  brewery.run(["ADD fv1 hops AT {time_text(added)}"])
  expect brewery.stage_name() == stage
  expect brewery.send("TANKS").ends_with(" finish=1.0110{signs}")
}

// Returns a change of 12 to 20 points, up or down.
fn Trial.draw_jump(edit self) -> F64 {
  between(edit @rng, 12, 20) * (if @rng.below(2) == 0 { 1 } else { -1 })
}

fn Trial.add_at(edit self, at: Int) {
  @run_until(at)
  @brewery.run(["ADD fv1 hops"])
}

test "no later additions let another beer's readings into the curve" {
  set_time_limit(120s)
  var trial = Trial(each(0..100), [(96, 1.025)], Hydrometer { period: each(5m, 15m), noise: 0.2 })
  trial.run_until(168)
  trial.sensor.bias = trial.draw_jump()
  trial.add_at(171 + trial.rng.below(16))
  if trial.rng.below(2) == 0 { trial.add_at(187) }
  trial.run_until(216)
  expect trial.curve().jumped_at is some(at) and (at - hour(168)).abs() <= 1h
  expect trial.curve().segments.all(part => part.points.all(point => point.at < hour(169)))
}

// Foam can't be told from fruit that comes or goes in the same hours, so those are kept apart.
test "foam that lets go is left out of the curve, whenever an addition comes" {
  set_time_limit(120s)
  var trial = Trial(each(0..400), [(96, 1.025)], Hydrometer { period: each(5m, 15m), noise: 0.2 })
  length = 2 + trial.rng.below(10)
  added = 166 + trial.rng.below(length + 5)
  trial.sensor.foam = [Spell { from: hour(168), length: 1h * length, points: trial.draw_jump() }]
  has_fruit = 171 <= added <= 168 + length - 4 and trial.rng.below(2) == 0
  after = gravity_of(if has_fruit { between(edit trial.rng, 28, 45) } else { 25 })
  trial.course.append([(added, 1.025), (added + 1, after)])
  trial.add_at(added)
  trial.run_until(216)
  expect trial.curve().jumped_at is none

  // A bubble can put a step a reading out, and that reading may be alone in its hours.
  expect trial.curve().current().points.count(point => (point.gravity - after).abs() > 0.001) <= 1
}

test "a bubble before an outage isn't a jump, although an addition comes in that outage" {
  var brewery = fermented_to(1.025)
  brewery.report(each(1.01, 1.04))
  brewery.now += 5h
  brewery.run(["ADD fv1 hops"])
  brewery.hold(each(0, 6), 1.025)
  expect not brewery.send("TANKS").contains("jump")
}

test "foam that has let go before an addition doesn't hide a move after it" {
  var brewery = fermented_to(1.025)
  brewery.hold(4, each(1.01, 1.04))
  brewery.hold(1, 1.025)
  brewery.run(["ADD fv1 hops"])
  brewery.hold(5, 1.025)
  brewery.hold(24, each(1.01, 1.04))
  expect brewery.send("TANKS").ends_with(" signs=jump")
}

// ## Very fast fermentations

const kveik: Course = [(0, 1.083), (4, 1.083), (20, 1.011)]

fn started_at(gravity: MeasuredGravity) -> Brewery {
  var brewery = Brewery {}
  brewery.run(["RECIPE pale 1.011 16", "START fv1 pale {gravity}", "PLACE red fv1"])
  brewery
}

test "a kveik that falls 72 points in 16 hours ferments, finishes and is done" {
  var brewery = started_at(1.083)
  period = each(15m, 60m)
  for (at, stage) in [(10, "fermenting"), (30, "finishing"), (120, "unconfirmed"), (121, "done")] {
    brewery.follow(kveik, at, period: period)
    expect brewery.stage_name() == stage and brewery.field("signs") is none
    if at == 120 { brewery.run(["SAMPLE fv1 1.011"]) }
  }
}

test "a kveik's sensor that's moved without a word still jumps" {
  var brewery = started_at(1.083)
  period = each(15m, 60m)
  brewery.follow(kveik, 16, period: period)
  brewery.follow([(0, each(1.05, 1.01))], 30, period: period)
  expect brewery.stage_name() == "unknown" and brewery.field("signs") == "jump"
}

// The beer wakes at any hour, and falls to 1.011 at this many points an hour.
fn draw_fast(edit rng: random.Rng, pace: F64) -> Course {
  woken = 1 + rng.below(12)
  hours = (between(edit rng, 40, 80) / pace).to_int() else panic("it's a number")
  original = gravity_of(11 + pace * F64(hours))
  [(0, original), (woken, original), (woken + hours, 1.011)]
}

test "no steady fall of up to five points an hour is a jump, or keeps a beer from being done" {
  set_time_limit(120s)
  var rng = random.new(u64(each(0..60)))
  course = draw_fast(edit rng, if rng.below(2) == 0 { 5 } else { between(edit rng, 2, 5) })
  period = each(5m, 15m, 30m, 60m, 61m)
  var brewery = started_at(course[0].1)
  brewery.now += 1m * rng.below(60)
  stopped = course[2].0
  for until in 1..stopped + 6 {
    brewery.follow(course, until, period: period)
    expect brewery.stage_name() != "unknown"
  }

  // If the fall began before the first reading, nothing shows how far off the sensor began.
  if period >= 60m and course[1].0 == 1 { return }
  brewery.follow(course, stopped + 56, period: period)
  brewery.run(["SAMPLE fv1 1.011"])
  expect brewery.stage_name() == "done"
}

// Two bubbles together can pass for a jump in any beer, and so can foam that hides the pace of this
// one. These limits are a little over the measured counts, the worst of which README.md gives.
test "bubbles and foam seldom keep a very fast beer from being done" {
  set_time_limit(120s)
  (period, with_foam, without) = each((5m, 7, 0), (15m, 6, 0), (30m, 13, 0), (60m, 10, 12))
  has_foam = each(false, true)
  var undone = 0
  for seed in (if has_foam { 0 } else { 1 })..200 by 2 {
    var trial = Trial(seed, [], Hydrometer { period, noise: 0.3 })
    trial.course = draw_fast(edit trial.rng, between(edit trial.rng, 2, 5))
    trial.brewery = started_at(trial.course[0].1)
    if has_foam {
      from = hour(trial.course[1].0 + 2 + trial.rng.below(8))
      points = between(edit trial.rng, -20, 20)
      trial.sensor.foam.push(Spell { from, length: 1h * (2 + trial.rng.below(6)), points })
    }

    trial.run_until(168)
    trial.sample()
    trial.run_until(169)
    if trial.brewery.field("signs") == "disputed" { trial.sample() }
    if trial.stage() != "done" { undone += 1 }
  }

  expect undone <= if has_foam { with_foam } else { without }
}

test "a move is a jump in a fall of any pace, whether the other beer is flat or falls as fast" {
  set_time_limit(120s)
  pace = each<Gravity>(0.001, 0.002, 0.0035, 0.005)
  (change, later_pace) = each<(Gravity, Gravity)>((-0.0105, 0), (-0.0105, pace), (0.012 + pace, 0))
  period = each(5m, 15m, 30m, 60m)
  moved = each(14, 15, 18)
  level: MeasuredGravity = 1.12 - pace * (moved - 4) + change
  var brewery = started_at(1.12)
  brewery.follow([(0, 1.12), (4, 1.12), (24, 1.12 - pace * 20)], moved, period: period)
  brewery.follow(
    [(0, level), (moved, level), (moved + 8, level - later_pace * 8)],
    36,
    period: period,
  )
  expect brewery.field("signs") == "jump"
}

test "bubbles beside a small move seldom pass it off as a very fast fall" {
  var missed = 0
  for seed in 0..100 {
    var trial = Trial(seed, [(36, 1.0294)], Hydrometer { period: 60m, noise: 0.3 })
    moved = 14 + trial.rng.below(16)
    trial.run_until(moved)
    trial.course = [(0, gravity_on(trial.course, hour(moved)))]
    trial.sensor.bias = between(edit trial.rng, -15, -10)
    trial.run_until(moved + 24)
    if trial.curve().jumped_at is none { missed += 1 }
  }

  expect missed <= 5
}

test "a silence in a very fast fall excuses only two points an hour" {
  var brewery = started_at(1.083)
  period = each(15m, 60m)
  brewery.follow(kveik, 10, period: period)
  brewery.now += 1h * each(5, 8)
  brewery.follow(kveik, 40, period: period)
  expect brewery.field("signs") == "jump"
}

test "foam that sinks the reading as fast as a kveik, and then lets go, is no jump" {
  var brewery = fermented_to(1.025)
  brewery.hold(24, 1.025)
  brewery.fall(each(3, 4, 6), 1.025, 1.013)
  brewery.hold(each(1, 4), 1.013)
  brewery.hold(24, 1.025)
  expect brewery.field("gravity") == "1.0250" and brewery.field("signs") is none
}
