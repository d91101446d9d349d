// Sensors that are right at first, and end some points from the beer.
import ./brewery { Brewery, Course, gravity_on, hour, with_kriek, with_sensor }
import ./simulation { Hydrometer, Trial, between, difference_of, draw_foam, gravity_of }
import ./units { Gravity, MeasuredGravity }

// Has the sensor follow a course, with a sample at each of these hours, until an hour after those.
fn Brewery.sample_along(edit self, course: Course, samples: Course) {
  for (at, gravity) in samples {
    @follow(course, at)
    @run(["SAMPLE fv1 {gravity}"])
    @follow(course, at + 1)
  }
}

fn Brewery.stays(edit self, stage: Str, course: Course, hours: [Int]) {
  for at in hours {
    @follow(course, at)
    expect @stage_name() == stage
  }
}

test "one sample makes an unconfirmed beer done, although its sensor ended three points high" {
  var brewery = with_sensor()
  course: Course = [(96, 1.014)]
  brewery.stays("unconfirmed", course, [159])
  brewery.sample_along(course, [(160, 1.011)])
  brewery.stays("done", course, [161, 220, 400])
}

test "two samples make a stalled beer done, although its sensor ended seven points high" {
  var brewery = with_sensor()
  course: Course = [(96, 1.018)]
  brewery.sample_along(course, [(262, 1.011)])
  expect brewery.stage_name() == "stalled" and brewery.field("signs") == "disputed"
  brewery.sample_along(course, [(263, 1.011)])
  brewery.stays("done", course, [264, 400])
}

test "two samples make an unconfirmed beer done, and its curve has their gravity once it's flat" {
  var brewery = with_sensor()
  course: Course = [(96, 1.014)]
  brewery.sample_along(course, [(160, 1.009)])
  expect brewery.stage_name() == "unconfirmed" and brewery.field("signs") == "disputed"
  brewery.sample_along(course, [(161, 1.009)])
  expect brewery.stage_name() == "done" and brewery.field("signs") is none
  expect brewery.field("gravity") == "1.0090"

  // After the reply's first line and the start, there's a line for each hour.
  reply = brewery.send("CURVE fv1")
  flat = reply.lines()[2 + 100..]
  expect flat.size == 62 and flat.all(line => line.ends_with(" 1.0090 19.00"))
}

test "a base whose sensor ended high is ready" {
  var brewery = with_kriek()
  brewery.sample_along([(96, 1.017)], [(160, 1.014)])
  expect brewery.stage_name() == "ready"
}

test "samples that disagree, one of a stall, two high ones or a sensor's fall don't make done" {
  (course, samples, stage) = each<(Course, Course, Text)>(
    ([(96, 1.014)], [(110, 1.014), (160, 1.011)], "finishing"),
    ([(96, 1.018)], [(160, 1.0145)], "finishing"),
    ([(96, 1.022)], [(262, 1.017), (263, 1.017)], "stalled"),
    ([(96, 1.015), (336, 1.01)], [(200, 1.01)], "finishing"),
  )

  var brewery = with_sensor()
  brewery.sample_along(course, samples)
  expect brewery.stage_name() == stage
}

test "a sample from a silence confirms as much, unless the beer may have been falling since" {
  (samples, stage) = each<(Course, Text)>(
    ([(160, 1.011)], "done"),
    ([(160, 1.01), (220, 1.01)], "done"),
    ([(160, 1.0099)], "unconfirmed"),
    ([(160, 1.013), (180, 1.011)], "unconfirmed"),
    ([(200, 1.011)], "unconfirmed"),
  )

  var brewery = with_sensor()
  brewery.follow([(96, 1.014)], 150)
  if each(false, true) { brewery.run(["LIFT red"]) }
  for (at, gravity) in samples {
    brewery.now = hour(at)
    brewery.run(["SAMPLE fv1 {gravity}"])
  }

  expect brewery.stage_name() == stage
}

// The sensor follows a course of its own, to these points, with bias, noise, bubbles and foam. The
// trial ends three to ten days after that has gone flat.
fn draw_flat_sensor(seed: Int, low: F64, high: F64) -> Trial {
  var trial = Trial(seed, [], Hydrometer {})
  flat = 40 + trial.rng.below(160)
  trial.course = [(flat, gravity_of(between(edit trial.rng, low, high)))]
  trial.sensor.noise = between(edit trial.rng, 0, 0.3)
  trial.sensor.bias = between(edit trial.rng, -3, 3)
  trial.sensor.foam.push(draw_foam(edit trial.rng, flat, flat + 48))
  if trial.rng.below(3) == 0 {
    trial.run_until(flat - 20)
    trial.sample()
  }

  trial.run_until(flat + 96 + trial.rng.below(144))
  trial
}

fn Trial.shown(self) -> Gravity { @curve().current().gravity() else panic("it has points") }

// The beer is done now, and still is after more days, a cold crash or a new sensor, and a sample.
fn Trial.expect_done_for_good(edit self, gravity: MeasuredGravity) {
  expect @stage() == "done"
  @run_for(1 + @rng.below(100))
  expect @stage() == "done"
  match @rng.below(3) {
    0 => {
      @temperature = 2
      @sensor.bias += 1
    }
    1 => {
      @brewery.run(["PLACE red fv1"])
      @course = [(0, gravity)]
      @sensor.bias = 0
    }
    else => {}
  }

  @run_for(24)
  @brewery.run(["SAMPLE fv1 {gravity}"])
  expect @stage() == "done"
}

test "any sample near the finish and the sensor makes an unconfirmed beer done, for good" {
  set_time_limit(120s)
  var trial = draw_flat_sensor(each(0..300), 9, 14)
  if trial.stage() != "unconfirmed" { return }
  gravity = min(trial.shown() + difference_of(between(edit trial.rng, -3.7, 3.7)), 1.0135)
  trial.brewery.run(["SAMPLE fv1 {gravity}"])
  trial.expect_done_for_good(gravity)
}

test "it takes two samples near the finish to make a stalled beer done, for good" {
  set_time_limit(120s)
  var trial = draw_flat_sensor(each(0..300), 17, 25)
  if trial.stage() != "stalled" { return }
  gravity = gravity_of(between(edit trial.rng, 9, 13))
  trial.brewery.run(["SAMPLE fv1 {gravity}"])
  trial.run_for(1 + trial.rng.below(24))
  expect trial.stage() != "done"
  trial.brewery.run(["SAMPLE fv1 {gravity}"])
  trial.expect_done_for_good(gravity)
}

// Each first sample is too far from the sensor for any drift that's slow enough to leave it flat.
test "a fall that drift has hidden isn't done if two samples show it" {
  set_time_limit(120s)
  var brewery = with_sensor()
  course: Course = [(96, each(1.014, 1.018))]
  first = each(100, 120, 150)
  later = first + each(12, 24, 40, 60)
  beer: Course = [(first, 1.011), (first + 100, each(1.002, 1.005))]
  brewery.sample_along(course, [(first, 1.011), (later, gravity_on(beer, hour(later)))])
  expect brewery.stage_name() != "done"
}
