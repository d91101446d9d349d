import random
import time
import ./brewery {
  Brewery, Course, fermented_to, finished, gravity_on, hour, ready_kriek, with_kriek, with_sensor,
}
import ./readings { Reading }
import ./simulation { Hydrometer, Trial, between, difference_of, draw_foam, gravity_of }
import ./units { MeasuredGravity }

fn Brewery.forecast(self) -> Forecast {
  id = @state.batch_in("fv1")
  batch = @state.batch(id)
  forecast(@curve(), @state.target_of(batch), @state.precedents(batch.recipe))
}

// The curve's latest point trails the beer by about two hours.
fn Brewery.expect_arrival_in(self, hours: Int, within: Duration = 4h) {
  expect @forecast().arrival is some(arrival) and (arrival - @now - 1h * hours).abs() <= within
}

fn Brewery.brew_again(edit self, gravity: units.MeasuredGravity = 1.051) {
  @run(["CLOSE fv1", "START fv1 pale {gravity}", "PLACE red fv1"])
  @hold(12, gravity)
}

test "a recipe's first batch is forecast from its own trend" {
  var brewery = fermented_to(1.023)  // That's eight points a day, with eleven to go.
  expect brewery.forecast().gravity == 1.011 and brewery.forecast().compared == 0
  brewery.expect_arrival_in(33)
  brewery.hold(30, 1.023)
  expect brewery.forecast().arrival is none
}

test "a batch of the same shape is forecast to take as long, even from a higher start" {
  var brewery = finished()
  brewery.brew_again(1.061)
  brewery.fall(42, 1.061, 1.036)
  expect brewery.forecast().compared == 1 and brewery.forecast().behind is none
  brewery.expect_arrival_in(42)
}

test "a batch at half the usual pace is behind while it's still falling" {
  var brewery = finished()
  brewery.brew_again()
  brewery.hold(12, 1.051)
  brewery.fall(84, 1.051, 1.031)
  brewery.expect_arrival_in(82)
  expect brewery.send("TANKS").contains(" stage=fermenting ")
  expect brewery.send("TANKS").ends_with(" compared=1 signs=behind")
}

test "a batch that stalled isn't a precedent" {
  var brewery = fermented_to(1.025)
  brewery.hold(60, 1.025)
  brewery.run(["SAMPLE fv1 1.025"])
  brewery.brew_again()
  expect brewery.forecast().compared == 0
}

test "a batch that ended high moves the forecast, but not what counts as done" {
  var brewery = fermented_to(1.015)
  brewery.hold(60, 1.015)
  brewery.run(["SAMPLE fv1 1.015"])
  brewery.brew_again()
  brewery.fall(84, 1.051, 1.017)
  brewery.hold(60, 1.017)
  brewery.run(["SAMPLE fv1 1.017"])
  expect brewery.send("TANKS")
    .contains(" stage=stalled gravity=1.0170 temperature=19.00 finish=1.0150 compared=1")
}

test "after an addition, a batch is compared with what the same addition did before" {
  var brewery = fermented_to(1.011)
  brewery.run(["ADD fv1 cherries"])
  brewery.fall(100, 1.021, 1.011)
  brewery.hold(60, 1.011)
  brewery.run(["SAMPLE fv1 1.011"])
  brewery.brew_again()
  brewery.fall(84, 1.051, 1.011)
  brewery.hold(200, 1.011)  // Waiting for the fruit doesn't put it behind.

  fruit = each("cherries", "plums")
  brewery.run(["ADD fv1 {fruit}"])
  brewery.fall(20, 1.021, 1.019)
  expect brewery.forecast().compared == if fruit == "cherries" { 1 } else { 0 }
  expect brewery.forecast().behind is none
  if fruit == "cherries" { brewery.expect_arrival_in(70) }
}

test "the hours in which fruit raises the gravity don't put a batch behind" {
  var brewery = fermented_to(1.012)
  for _ in 0..2 {
    brewery.run(["ADD fv1 cherries"])
    brewery.fall(36, 1.012, 1.027)
    expect brewery.forecast().behind is none
    brewery.fall(12, 1.027, 1.025)
    expect brewery.forecast().behind is none
    brewery.fall(84, 1.025, 1.011)
    brewery.hold(60, 1.011)
    brewery.run(["SAMPLE fv1 1.011"])
    brewery.brew_again()
    brewery.fall(84, 1.051, 1.012)
  }

  brewery.run(["ADD fv1 cherries"])
  brewery.fall(36, 1.012, 1.027)
  brewery.hold(36, 1.027)
  expect brewery.forecast().behind is not none
}

test "a batch whose sensor is placed late isn't starting or behind" {
  var brewery = finished()
  brewery.run(["CLOSE fv1", "START fv1 pale 1.051"])
  brewery.now += 60h
  brewery.run(["PLACE red fv1"])
  brewery.fall(6, 1.0281, 1.0253)
  expect brewery.stage_name() == "fermenting" and brewery.forecast().behind is none
  brewery.expect_arrival_in(28)
}

test "an outage in an earlier batch doesn't bring the next one's finish forward" {
  var brewery = with_sensor()
  brewery.follow([(96, 1.011)], 24)
  brewery.now += 48h
  brewery.follow([(96, 1.011)], 160)
  brewery.run(["SAMPLE fv1 1.011"])
  brewery.brew_again()
  brewery.fall(18, 1.051, 1.0424)
  brewery.expect_arrival_in(64)
}

// Takes a batch that has just been started to this hour, with an outage if that begins by then.
fn Brewery.brew_with_outage(edit self, until: Int, outage: (Int, Int)) {
  started = @current_hour()
  @follow([(96, 1.011)], min(outage.0, until), started: started)
  @now = hour(started + min(outage.1, until))
  @follow([(96, 1.011)], until, started: started)
}

test "a batch that repeats an earlier one keeps pace with it, whatever hours either sensor missed" {
  gaps = [(0, 0), (0, 6), (0, 24), (0, 60), (20, 30), (24, 72), (50, 80)]
  earlier = gaps[each(0..gaps.size)]
  later = gaps[each(0..gaps.size)]
  age = each(28, 40, 66, 86)
  if later.0 < age <= later.1 { return }  // A silent sensor gets no forecast.

  var brewery = with_sensor()
  is_fruit = each(false, true)
  if is_fruit { brewery.run(["ADD fv1 cherries"]) }
  brewery.brew_with_outage(160, earlier)
  brewery.run(["SAMPLE fv1 1.011", "CLOSE fv1", "START fv1 pale 1.051", "PLACE red fv1"])
  if is_fruit { brewery.run(["ADD fv1 cherries"]) }
  brewery.brew_with_outage(age, later)

  // Nothing says what the gravity was just after an addition, if the sensor didn't.
  if not is_fruit { expect brewery.stage_name() == "fermenting" }
  expect brewery.forecast().behind is none

  // An earlier batch is no guide to a gravity that it passed before its curve began. Its first
  // point and this batch's latest are each smoothed over five hours.
  has_guide = earlier.0 > 0 or earlier.1 + 5 < age
  expect brewery.forecast().compared == if has_guide { 1 } else { 0 }

  // Early on, the two hours by which the latest point trails also pass for a slower pace.
  if has_guide {
    brewery.expect_arrival_in(96 - age, if age < 36 { 7h } else { 4h })
  }
}

// ## Recipes with plans

// Adds the cherries now, which lift the kriek to 1.024, and samples it 144 hours later.
fn Brewery.finish_kriek(edit self) {
  @run(["ADD fv1 cherries"])
  @hold(12, 1.024)
  @fall(60, 1.024, 1.007)
  @hold(72, 1.007)
  @run(["SAMPLE fv1 1.007"])
}

// Closes a kriek that's done, and takes the next to this hour. It will be at 1.014 at its hour 96.
fn Brewery.brew_kriek_again(edit self, hours: Int) {
  expect @stage_name() == "done"
  @run(["CLOSE fv1", "START fv1 kriek 1.051", "PLACE red fv1"])
  @follow([(96, 1.014)], hours, started: @current_hour())
}

test "a recipe's first batch is forecast to reach its step from its own trend" {
  var brewery = with_kriek()
  brewery.follow([(96, 1.014)], 48)
  expect brewery.field("finish") == "1.0140"
  brewery.expect_arrival_in(46)
}

test "a kriek's base is forecast without the days that an earlier one waited for fruit" {
  var brewery = ready_kriek()
  brewery.hold(32, 1.014)
  brewery.finish_kriek()
  brewery.brew_kriek_again(48)
  expect brewery.field("finish") == "1.0140" and brewery.field("compared") == "1"
  eta = time.parse(brewery.field("eta") else panic("no eta")) else panic("that's a time")
  expect hour(344 + 88) <= eta <= hour(344 + 104)

  // A SKIP leaves the target as it was, and so the forecast too.
  forecast = brewery.forecast()
  brewery.run(["SKIP fv1 cherries"])
  expect brewery.forecast() == forecast

  brewery.fall(48, 1.0351, 1.014)
  brewery.run(["ADD fv1 cherries"])
  brewery.hold(12, 1.024)
  brewery.fall(30, 1.024, 1.0155)
  expect brewery.field("finish") == "1.0070" and brewery.field("compared") == "1"
  brewery.expect_arrival_in(27)
}

test "an earlier kriek that went without its cherries is a guide to the base" {
  var brewery = with_kriek()
  brewery.settle_at(each(1.012, 1.014, 1.016))
  brewery.run(["SKIP fv1 cherries"])
  brewery.brew_kriek_again(48)
  expect brewery.field("finish") == "1.0140" and brewery.field("compared") == "1"
  brewery.expect_arrival_in(46, 6h)
}

test "an earlier kriek's wait doesn't count, wherever it settled and whatever its sensor did" {
  set_time_limit(120s)
  var trial = Trial(each(0..100), [], Hydrometer {})
  trial.brewery = with_kriek()
  trial.course = [(96, gravity_of(between(edit trial.rng, 13, 17)))]
  trial.sensor.noise = between(edit trial.rng, 0, 0.5)
  for from in [110, 200] {
    trial.sensor.foam.push(draw_foam(edit trial.rng, from, from + 70))
  }

  trial.run_until(300 + trial.rng.below(300))
  trial.brewery.finish_kriek()
  trial.brewery.brew_kriek_again(48)

  // Sorting moves a mark by as long as foam that reads high has lasted.
  expect trial.brewery.forecast().arrival is some(arrival)
    and 38h <= arrival - trial.brewery.now <= 56h + trial.sensor.foam.sum(spell => spell.length)
}

test "an earlier kriek that got its fruit early is a guide only as far as it had got" {
  var brewery = with_kriek()
  (added, hours, compared) = each((96, 48, 1), (60, 48, 1), (30, 72, 0))
  brewery.follow([(96, 1.014)], added)
  brewery.finish_kriek()
  brewery.brew_kriek_again(hours)
  expect brewery.forecast().compared == compared and brewery.forecast().behind is none
  brewery.expect_arrival_in(94 - hours)
}

test "a base that's slow to reach its step is behind" {
  var brewery = ready_kriek()
  brewery.finish_kriek()
  brewery.brew_kriek_again(12)
  brewery.fall(96, 1.051, 1.032)
  expect brewery.field("signs") == "behind"
}

// ## Repeats

fn Brewery.is_behind(edit self) -> Bool { @send("TANKS").contains("behind") }

fn Brewery.has_eta_near(edit self, at: Moment) -> Bool {
  @field("eta") is some(text) and time.parse(text) is some(eta) and (eta - at).abs() <= 12h
}

const lager: Course = [(36, 1.051), (240, 1.011)]

// Returns a brewery that has closed that lager as done, and started the next at hour 320.
fn after_a_lager() -> Brewery {
  var brewery = Brewery {}
  brewery.run(["RECIPE lager 1.011 8", "START fv1 lager 1.051", "PLACE red fv1"])
  brewery.follow(lager, 320, temperature: 11)
  brewery.run(["SAMPLE fv1 1.011", "CLOSE fv1", "START fv1 lager 1.051", "PLACE red fv1"])
  brewery
}

test "a lager that takes as long to wake as the last one isn't behind, and ends when that did" {
  var brewery = after_a_lager()
  for at in [20, 26, 36, 40, 60, 100] {
    brewery.follow(lager, at, temperature: 11, started: 320)
    expect not brewery.is_behind() and brewery.has_eta_near(hour(320 + 235))
  }
}

test "a lager that hasn't woken in twice that time is behind" {
  var brewery = after_a_lager()
  brewery.hold(72, 1.051, 11)
  expect brewery.is_behind()
}

// The beer takes up to three days to wake, falls to 1.011 at any pace, and may pause on the way.
fn draw_course(edit rng: random.Rng) -> Course {
  woken = 4 + rng.below(68)
  paused = woken + 10 + rng.below(100)
  resumed = paused + 1 + (if rng.below(2) == 0 { 0 } else { rng.below(96) })
  level = gravity_of(between(edit rng, 18, 40))
  [
    (0, 1.051),
    (woken, 1.051),
    (paused, level),
    (resumed, level),
    (resumed + 10 + rng.below(100), 1.011),
  ]
}

// Closes the trial's batch as done at this hour, if it is, and starts the next. Returns the
// readings that the first one had.
fn Trial.close_at(edit self, at: Int) -> List<Reading>? {
  @run_until(at)
  @sample()
  if @stage() != "done" { return none }
  @brewery.run(["CLOSE fv1", "START fv1 pale 1.051", "PLACE red fv1"])
  @readings
}

test "a batch that repeats an earlier one's readings is never behind, whatever they were" {
  set_time_limit(120s)
  var trial = Trial(each(0..150), [], Hydrometer { period: each(15m, 60m) })
  trial.course = draw_course(edit trial.rng)
  end = trial.course[4].0
  trial.sensor.noise = between(edit trial.rng, 0, 0.5)
  for _ in 0..2 { trial.sensor.foam.push(draw_foam(edit trial.rng, 0, end)) }

  // The earlier one may have had hops that the later one hasn't yet, and both may have an outage.
  trial.run_until(1 + trial.rng.below(end))
  if trial.rng.below(3) == 0 { trial.brewery.run(["ADD fv1 hops"]) }
  if trial.rng.below(3) == 0 { trial.brewery.now += 1h * trial.rng.below(48) }
  closed = end + 144
  readings = trial.close_at(closed) else return
  for i, reading in readings {
    trial.brewery.now = reading.at + 1h * closed
    trial.brewery.state.add_reading("red", Reading { ..reading, at: trial.brewery.now })
    if i % 13 == 0 and reading.at < hour(end) { expect not trial.brewery.is_behind() }
  }
}

test "a repeat with its own noise ends when the earlier one did, and is behind only if it stops" {
  set_time_limit(120s)
  var trial = Trial(each(0..100), [], Hydrometer { noise: each(0.0, 0.3) })
  course = draw_course(edit trial.rng)
  trial.course = copy course
  (resumed, level) = course[3]
  end = course[4].0
  arrived = end - (end - resumed) * 10 / (level - 1.011).units
  closed = end + 120
  _ = trial.close_at(closed) else return
  trial.course =
    [(0, MeasuredGravity(1.051))] + course.map(((at, gravity)) => (closed + at, gravity))
  stopped = 6 + trial.rng.below(resumed - 6)
  for at in 6..=stopped by 6 {
    trial.run_until(closed + at)
    expect not trial.brewery.is_behind()
    expect trial.brewery.forecast().arrival is some(arrival)
      and (arrival - hour(closed + arrived)).abs() <= 12h
  }

  trial.course = [(0, gravity_on(trial.course, trial.brewery.now))]
  trial.run_until(closed + resumed + max(resumed / 2, 24) + 24)
  expect trial.brewery.is_behind()
}

// Takes a kriek that was started at this hour to its cherries, which go in at its hour 170.
fn Brewery.add_cherries(edit self, course: Course, started: Int) {
  @follow(course, 160, started: started)
  @run(["SAMPLE fv1 {course[0].1}"])
  @follow(course, 170, started: started)
  @run(["ADD fv1 cherries"])
}

fn Brewery.has_right_eta(edit self, at: Moment) -> Bool {
  @has_eta_near(at) or (@stage_name() == "starting" and @field("eta") is none)
}

test "a kriek that rises for two days like the last one ends when that did" {
  var brewery = with_kriek()
  course: Course = [(96, 1.014), (170, 1.014), (218, 1.024), (314, 1.007)]
  brewery.add_cherries(course, 0)
  brewery.follow(course, 390)
  brewery.run(["SAMPLE fv1 1.007", "CLOSE fv1", "START fv1 kriek 1.051", "PLACE red fv1"])
  brewery.add_cherries(course, 390)
  for at in [174, 194, 218, 250, 280] {
    brewery.follow(course, at, started: 390)
    expect not brewery.is_behind() and brewery.has_right_eta(hour(390 + 308))
  }
}

test "however fruit raises a beer, its repeat's eta is right, or it's starting and has none" {
  set_time_limit(120s)
  var trial = Trial(each(0..100), [], Hydrometer { noise: each(0.0, 0.3) })
  base = gravity_of(between(edit trial.rng, 13, 17))
  peak = base + difference_of(between(edit trial.rng, 4, 16))
  risen = 170 + (if trial.rng.below(2) == 0 { 0 } else { trial.rng.below(24) })
  top = risen + 6 + trial.rng.below(66)
  left = top + (if trial.rng.below(2) == 0 { 0 } else { trial.rng.below(24) })
  end = left + 30 + trial.rng.below(70)
  course: Course = [(96, base), (risen, base), (top, peak), (left, peak), (end, 1.011)]
  arrived = end - (end - left) * 10 / (peak - 1.011).units
  trial.course = copy course
  trial.run_until(170)
  trial.brewery.run(["ADD fv1 cherries"])
  closed = end + 120
  _ = trial.close_at(closed) else return

  trial.course = [(0, MeasuredGravity(1.051)), (closed + 12, MeasuredGravity(1.051))]
    + course.map(((at, gravity)) => (closed + at, gravity))
  trial.run_until(closed + 170)
  trial.brewery.run(["ADD fv1 cherries"])
  for at in 174..arrived - 6 by 4 {
    trial.run_until(closed + at)
    expect not trial.brewery.is_behind()

    // README.md says how bubbles can pass for a jump, and a slight rise for a stall.
    if trial.stage() is "unknown" | "stalled" { continue }
    expect trial.brewery.has_right_eta(hour(closed + arrived))
  }
}

test "a recipe's first kriek has no eta from its trend until it's past its top" {
  var brewery = with_kriek()
  course: Course = [(96, 1.014), (170, 1.014), (218, 1.024), (314, 1.007)]
  brewery.add_cherries(course, 0)
  for at in 174..=236 by 2 {
    brewery.follow(course, at)
    expect brewery.stage_name() == "starting" and brewery.field("eta") is none
  }

  brewery.follow(course, 250)
  expect brewery.has_eta_near(hour(308))
}

// ## Which batches are compared

// Takes the batch that was started at this hour to a gravity, and closes it as done 160 hours
// later.
fn Brewery.close_done(edit self, gravity: MeasuredGravity, started: Int) {
  @follow([(96, gravity)], 160, started: started)
  @run(["SAMPLE fv1 {gravity}"])
  expect @stage_name() == "done"
  @run(["CLOSE fv1"])
}

test "a batch is compared only with those among its recipe's latest ten" {
  (between, compared) = each((9, some("1")), (10, none))
  var brewery = with_sensor()
  brewery.close_done(1.011, 0)
  for _ in 0..between { brewery.run(["START fv1 pale 1.051", "CLOSE fv1"]) }
  brewery.run(["START fv1 pale 1.051", "PLACE red fv1"])
  brewery.follow([(96, 1.011)], 48, started: 160)
  expect brewery.field("compared") == compared
}

test "a batch is expected to end at the median of where earlier ones did" {
  var brewery = with_sensor()
  ends: List<MeasuredGravity> = [1.009, 1.014, 1.012]
  for i, end in ends {
    brewery.close_done(end, 160 * i)
    brewery.run(["START fv1 pale 1.051", "PLACE red fv1"])
  }

  brewery.follow([(96, 1.011)], 48, started: 480)
  expect brewery.field("finish") == "1.0120" and brewery.field("compared") == "3"
}
