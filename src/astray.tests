// Sensors that are recorded as being in the beer, and may not be.
import ./brewery { Brewery, Course, hour, with_pale_ale }
import ./simulation { Hydrometer, Trial }
import ./units { MeasuredGravity }

const ale: Course = [(96, 1.011)]

// Returns a brewery whose sensor was placed at one hour, and has read the same until another.
fn reading_only(gravity: MeasuredGravity, placed: Int, until: Int) -> Brewery {
  var brewery = with_pale_ale()
  brewery.now = hour(placed)
  brewery.run(["PLACE red fv1"])
  brewery.hold(until - placed, gravity)
  brewery
}

fn Brewery.is_astray(edit self) -> Bool {
  @stage_name() == "unknown" and @field("signs") == "astray"
}

test "a sensor that's placed late but left in water doesn't make a falling beer done" {
  var brewery = reading_only(1, 3, 89)
  brewery.run(["SAMPLE fv1 1.014"])
  brewery.hold(1, 1)
  if each(false, true) { brewery.run(["SAMPLE fv1 1.014"]) }
  brewery.hold(1, 1)
  expect brewery.is_astray()

  brewery.hold(1, 1)
  brewery.run(["LIFT red"])
  brewery.hold(3, 1)
  expect brewery.stage_name() == "unknown"
}

test "a sensor that's placed in a finished beer, and reads a little low, isn't astray" {
  var brewery = reading_only(1.008, 110, 180)
  brewery.run(["SAMPLE fv1 1.011"])
  expect brewery.stage_name() == "done" and brewery.field("signs") is none
}

test "a home's sensor that's still in rinse water is astray, whatever is sampled" {
  var brewery = Brewery {}
  brewery.run(["RECIPE pale 1.011 16", "HOME red fv1", "START fv1 pale 1.051"])
  var trial = Trial(0, [], Hydrometer { noise: 0.3, bias: -51 })
  trial.brewery = copy brewery
  for at in [12, 120, 160, 161, 162] {
    brewery.hold((hour(at) - brewery.now) / 1h, 1)
    trial.run_until(at)
    expect brewery.is_astray() and trial.brewery.is_astray()
    if at < 160 { continue }
    brewery.run(["SAMPLE fv1 1.009"])
    trial.brewery.run(["SAMPLE fv1 1.009"])
  }
}

test "STATUS gives what the sample and the sensor read" {
  var brewery = reading_only(1, 0, 12)
  expect brewery.send("STATUS fv1") == """
    OK 3
    fv1 batch=1 recipe=pale stage=unknown gravity=1.0510 finish=1.0110 signs=astray
    unknown: The sensor gives nothing to judge by.
    astray: A sample was 1.0510, but the sensor read 1.0000, and hasn't shown a fall. Check that the sensor is in the beer.
    """
}

test "a sensor that was astray counts from the PLACE that puts it in the beer" {
  var brewery = reading_only(1, 0, 20)
  brewery.run(["PLACE red fv1"])
  brewery.follow(ale, 48)
  expect brewery.stage_name() == "fermenting" and brewery.field("signs") == "uncorrected"
  brewery.follow(ale, 160)
  brewery.run(["SAMPLE fv1 1.011"])
  brewery.follow(ale, 161)
  expect brewery.stage_name() == "done"
}

test "a sensor in the beer that reads twelve points low is astray only until it falls" {
  var brewery = reading_only(1.039, 0, 10)
  course: Course = [(12, 1.039), (96, 0.999)]
  expect brewery.is_astray()
  brewery.hold(3, 1.039)
  brewery.follow(course, 48)
  expect brewery.stage_name() == "fermenting" and brewery.field("signs") is none
  brewery.follow(course, 160)
  brewery.run(["SAMPLE fv1 1.011"])
  brewery.follow(course, 161)
  expect brewery.stage_name() == "done"
}
