// Samples that are far below what the sensor read.
import ./brewery { Brewery, Course, gravity_on, hour, with_pale_ale }
import ./units { Gravity }

// Returns a brewery at hour 262, whose sensor was placed at this hour and reads this much too high.
fn watched(course: Course, placed: Int, bias: Gravity = 0) -> Brewery {
  var brewery = with_pale_ale()
  brewery.now = hour(placed)
  brewery.run(["PLACE red fv1"])
  while brewery.now < hour(262) { brewery.report(gravity_on(course, brewery.now) + bias) }

  brewery
}

// Returns the tank's stage, its gravity and any signs.
fn Brewery.verdict(edit self) -> Text {
  reply = @send("TANKS")
  fields = reply.words().filter_map(word => {
    (name, value) = word.cut('=')
    if name is "stage" | "gravity" | "signs" { Text(try value) } else { none }
  })

  fields.join(" ")
}

test "one sample from the wrong tank is disputed, and is ignored once a right one follows" {
  (placed, signs) = each((4, "uncorrected,disputed"), (0, "disputed"))
  var brewery = watched([(96, 1.025)], placed)
  brewery.run(["SAMPLE fv1 1.011"])
  expect brewery.verdict() == "stalled 1.0250 {signs}"
  brewery.hold(1, 1.025)
  brewery.run(["SAMPLE fv1 1.025"])
  expect brewery.verdict() == "stalled 1.0250"
  expect brewery.send("LOG fv1").contains(" sample 1.0110\n")
}

test "it takes two samples to correct a sensor that reads over four points high" {
  var brewery = watched([(96, 1.011)], 4, 0.007)
  for minute in 0..=1 {
    brewery.now = hour(262) + 1m * minute
    brewery.run(["SAMPLE fv1 1.011"])
    expect brewery.verdict() == "stalled 1.0180 uncorrected,disputed"
  }

  brewery.now = hour(262)
  brewery.hold(1, 1.018)
  brewery.run(["SAMPLE fv1 1.011"])
  expect brewery.verdict() == "done 1.0110"
}

test "one sample corrects a sensor that reads just four points high" {
  var brewery = watched([(96, 1.011)], 4, 0.004)
  brewery.run(["SAMPLE fv1 1.011"])
  expect brewery.verdict() == "done 1.0110"
}
