import ./brewery { Brewery, fermented_to, finished, gravity_on, hour, with_sensor }
import ./recipes { Recipe }

fn Brewery.forecast(self) -> Forecast {
  curve = @state.curve(@state.batch_in("fv1"))
  forecast(curve, Target(Recipe { finish: 1.011, coldest: 16 }, []), @state.precedents("pale"))
}

// The curve's latest point trails the beer by about two hours.
fn Brewery.expect_arrival_in(self, hours: Int, within: Duration = 4h) {
  expect @forecast().arrival is some(arrival) and (arrival - @now - 1h * hours).abs() <= within
}

fn Brewery.brew_again(edit self, gravity: units.MeasuredGravity = 1.051) {
  @run(["CLOSE fv1", "START fv1 pale {gravity}", "PLACE red fv1"])
  @hold(12, gravity)
}

test "a recipe's first batch is forecast from its own trend" {
  var brewery = fermented_to(1.023)  // That's eight points a day, with eleven to go.
  expect brewery.forecast().gravity == 1.011 and brewery.forecast().compared == 0
  brewery.expect_arrival_in(33)
  brewery.hold(30, 1.023)
  expect brewery.forecast().arrival is none
}

test "a batch of the same shape is forecast to take as long, even from a higher start" {
  var brewery = finished()
  brewery.brew_again(1.061)
  brewery.fall(42, 1.061, 1.036)
  expect brewery.forecast().compared == 1 and brewery.forecast().behind is none
  brewery.expect_arrival_in(42)
}

test "a batch at half the usual pace is behind while it's still falling" {
  var brewery = finished()
  brewery.brew_again()
  brewery.hold(12, 1.051)
  brewery.fall(84, 1.051, 1.031)
  brewery.expect_arrival_in(82)
  expect brewery.send("TANKS").contains(" stage=fermenting ")
  expect brewery.send("TANKS").ends_with(" compared=1 signs=behind")
}

test "a batch that stalled isn't a precedent" {
  var brewery = fermented_to(1.025)
  brewery.hold(60, 1.025)
  brewery.run(["SAMPLE fv1 1.025"])
  brewery.brew_again()
  expect brewery.forecast().compared == 0
}

test "a batch that ended high moves the forecast, but not what counts as done" {
  var brewery = fermented_to(1.015)
  brewery.hold(60, 1.015)
  brewery.run(["SAMPLE fv1 1.015"])
  brewery.brew_again()
  brewery.fall(84, 1.051, 1.017)
  brewery.hold(60, 1.017)
  brewery.run(["SAMPLE fv1 1.017"])
  expect brewery.send("TANKS")
    .contains(" stage=stalled gravity=1.0170 temperature=19.00 finish=1.0150 compared=1")
}

test "after an addition, a batch is compared with what the same addition did before" {
  var brewery = fermented_to(1.011)
  brewery.run(["ADD fv1 cherries"])
  brewery.fall(100, 1.021, 1.011)
  brewery.hold(60, 1.011)
  brewery.run(["SAMPLE fv1 1.011"])
  brewery.brew_again()
  brewery.fall(84, 1.051, 1.011)
  brewery.hold(200, 1.011)  // Waiting for the fruit doesn't put it behind.

  fruit = each("cherries", "plums")
  brewery.run(["ADD fv1 {fruit}"])
  brewery.fall(20, 1.021, 1.019)
  expect brewery.forecast().compared == if fruit == "cherries" { 1 } else { 0 }
  expect brewery.forecast().behind is none
  if fruit == "cherries" { brewery.expect_arrival_in(70) }
}

test "the hours in which fruit raises the gravity don't put a batch behind" {
  var brewery = fermented_to(1.012)
  for _ in 0..2 {
    brewery.run(["ADD fv1 cherries"])
    brewery.fall(36, 1.012, 1.027)
    expect brewery.forecast().behind is none
    brewery.fall(12, 1.027, 1.025)
    expect brewery.forecast().behind is none
    brewery.fall(84, 1.025, 1.011)
    brewery.hold(60, 1.011)
    brewery.run(["SAMPLE fv1 1.011"])
    brewery.brew_again()
    brewery.fall(84, 1.051, 1.012)
  }

  brewery.run(["ADD fv1 cherries"])
  brewery.fall(36, 1.012, 1.027)
  brewery.hold(36, 1.027)
  expect brewery.forecast().behind is not none
}

test "a batch whose sensor is placed late isn't starting or behind" {
  var brewery = finished()
  brewery.run(["CLOSE fv1", "START fv1 pale 1.051"])
  brewery.now += 60h
  brewery.run(["PLACE red fv1"])
  brewery.fall(6, 1.0281, 1.0253)
  expect brewery.stage_name() == "fermenting" and brewery.forecast().behind is none
  brewery.expect_arrival_in(28)
}

test "an outage in an earlier batch doesn't bring the next one's finish forward" {
  var brewery = with_sensor()
  brewery.follow([(96, 1.011)], 24)
  brewery.now += 48h
  brewery.follow([(96, 1.011)], 160)
  brewery.run(["SAMPLE fv1 1.011"])
  brewery.brew_again()
  brewery.fall(18, 1.051, 1.0424)
  brewery.expect_arrival_in(64)
}

// Has the sensor follow a beer from now until some hours later, apart from the hours that it
// misses. The beer holds 1.051 for 12 hours, and reaches 1.011 at 96.
fn Brewery.watch(edit self, hours: Int, missed: (Int, Int)) {
  began = @now
  while @now - began < 1h * hours {
    age = @now - began
    if 1h * missed.0 <= age < 1h * missed.1 {
      @now += 15m
    } else {
      @report(gravity_on([(96, 1.011)], hour(0) + age))
    }
  }
}

test "a batch that repeats an earlier one keeps pace with it, whatever hours either sensor missed" {
  gaps = [(0, 0), (0, 6), (0, 24), (0, 60), (20, 30), (24, 72), (50, 80)]
  earlier = gaps[each(0..gaps.size)]
  later = gaps[each(0..gaps.size)]
  age = each(28, 40, 66, 86)
  if later.0 < age <= later.1 { return }  // A silent sensor gets no forecast.

  var brewery = with_sensor()
  is_fruit = each(false, true)
  if is_fruit { brewery.run(["ADD fv1 cherries"]) }
  brewery.watch(160, earlier)
  brewery.run(["SAMPLE fv1 1.011", "CLOSE fv1", "START fv1 pale 1.051", "PLACE red fv1"])
  if is_fruit { brewery.run(["ADD fv1 cherries"]) }
  brewery.watch(age, later)

  // Nothing says what the gravity was just after an addition, if the sensor didn't.
  if not is_fruit { expect brewery.stage_name() == "fermenting" }
  expect brewery.forecast().behind is none

  // An earlier batch is no guide to a gravity that it passed before its curve began. Its first
  // point and this batch's latest are each smoothed over five hours.
  has_guide = earlier.0 > 0 or earlier.1 + 5 < age
  expect brewery.forecast().compared == if has_guide { 1 } else { 0 }

  // Early on, the two hours by which the latest point trails also pass for a slower pace.
  if has_guide {
    brewery.expect_arrival_in(96 - age, if age < 36 { 7h } else { 4h })
  }
}
