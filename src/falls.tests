// Beers that pause near their finish, and then fall again.
import ./brewery { Brewery, Course, with_sensor }

const paused: Course = [(96, 1.014), (192, 1.014), (264, 1.011)]

// Returns that beer at hour 192, once a sample has made it done.
fn done_in_its_pause() -> Brewery {
  var brewery = with_sensor()
  brewery.follow(paused, 180)
  brewery.run(["SAMPLE fv1 1.014"])
  brewery.follow(paused, 192)
  expect brewery.stage_name() == "done"
  brewery
}

test "a beer that falls again is finishing, and needs new flat days and a new sample" {
  var brewery = done_in_its_pause()
  brewery.follow(paused, 232)
  expect brewery.stage_name() == "finishing"
  brewery.follow(paused, 336)
  expect brewery.stage_name() == "unconfirmed"
  brewery.run(["SAMPLE fv1 1.011"])
  expect brewery.stage_name() == "done"
}

test "a first sample from after the pause doesn't confirm it" {
  var brewery = with_sensor()
  brewery.follow(paused, 232)
  brewery.run(["SAMPLE fv1 1.0123"])
  expect brewery.stage_name() == "finishing"
}

test "chilling a beer that was falling again doesn't make it done" {
  var brewery = done_in_its_pause()
  brewery.follow(paused, 232)
  brewery.hold(68, 1.0123, 2)
  expect brewery.stage_name() == "chilled"
}

test "two samples from a pause don't excuse a later fall as drift" {
  var brewery = with_sensor()
  for (at, gravity) in [(120, "1.014"), (180, "1.014"), (432, "1.011")] {
    brewery.follow([(96, 1.014), (192, 1.014), (432, 1.008)], at)
    brewery.run(["SAMPLE fv1 {gravity}"])
  }

  expect brewery.stage_name() == "finishing"
}
