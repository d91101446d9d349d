// Sensors that are right at first, and end some points from the beer.
import ./brewery { Brewery, Course, hour, with_kriek, with_sensor }
import ./units { MeasuredGravity }

// Has the sensor follow a course, with a sample at each of these hours, until an hour after those.
fn Brewery.sample_along(edit self, course: Course, samples: Course) {
  for (at, gravity) in samples {
    @follow(course, at)
    @run(["SAMPLE fv1 {gravity}"])
    @follow(course, at + 1)
  }
}

fn Brewery.stays(edit self, stage: Str, course: Course, hours: [Int]) {
  for at in hours {
    @follow(course, at)
    expect @stage_name() == stage
  }
}

test "one sample makes an unconfirmed beer done, although its sensor ended three points high" {
  var brewery = with_sensor()
  course: Course = [(96, 1.014)]
  brewery.stays("unconfirmed", course, [159])
  brewery.sample_along(course, [(160, 1.011)])
  brewery.stays("done", course, [161, 220, 400])
}

test "two samples make a stalled beer done, although its sensor ended seven points high" {
  var brewery = with_sensor()
  course: Course = [(96, 1.018)]
  brewery.sample_along(course, [(262, 1.011)])
  expect brewery.stage_name() == "stalled" and brewery.field("signs") == "disputed"
  brewery.sample_along(course, [(263, 1.011)])
  brewery.stays("done", course, [264, 400])
}

test "a base whose sensor ended high is ready" {
  var brewery = with_kriek()
  brewery.sample_along([(96, 1.017)], [(160, 1.014)])
  expect brewery.stage_name() == "ready"
}

test "samples that disagree, one of a stall, two high ones or a sensor's fall don't make done" {
  (course, samples, stage) = each<(Course, Course, Text)>(
    ([(96, 1.014)], [(110, 1.014), (160, 1.011)], "finishing"),
    ([(96, 1.018)], [(160, 1.0145)], "finishing"),
    ([(96, 1.022)], [(262, 1.017), (263, 1.017)], "stalled"),
    ([(96, 1.015), (336, 1.01)], [(200, 1.01)], "finishing"),
  )

  var brewery = with_sensor()
  brewery.sample_along(course, samples)
  expect brewery.stage_name() == stage
}
