// How readings are smoothed into a curve, and corrected by samples.
import ./brewery { at_hour, hour, levels_of, with_pale_ale, with_sensor }
import ./units { time_text }

test "bubbles don't show in the curve, even in its latest point" {
  var brewery = with_sensor()
  brewery.hold(6, 1.051)
  brewery.hold(2, 1.056)
  brewery.hold(6, 1.051)
  brewery.report(1.045)
  expect brewery.levels() == [1.051]
  expect brewery.curve().current().points.size == 15
}

test "the curve picks up at once after an outage" {
  var brewery = with_sensor()
  brewery.hold(6, 1.051)
  brewery.now += 48h
  brewery.hold(1, 1.02)
  expect brewery.levels() == [1.051, 1.02]
}

test "an addition splits the curve, even if it's recorded later" {
  var brewery = with_sensor()
  brewery.hold(1, 1.051)
  brewery.hold(2, 1.09)  // The fruit hasn't mixed in yet.
  brewery.hold(1, 1.058)
  brewery.run(["ADD fv1 cherries {at_hour(1)}"])
  expect brewery.send("CURVE fv1") == """
    OK 4
    2027-03-01T00:00:00Z start
    2027-03-01T00:30:00Z 1.0510 19.00
    2027-03-01T01:00:00Z addition cherries
    2027-03-01T03:30:00Z 1.0580 19.00
    """
}

test "the original gravity corrects a sensor that reads high, before and after an addition" {
  var brewery = with_sensor()
  brewery.hold(6, 1.054)
  brewery.run(["ADD fv1 cherries", "SAMPLE fv1 1.1"])  // This sample is mostly unmixed juice.
  brewery.hold(6, 1.06)
  expect brewery.curve().segments.map(segment => levels_of(segment)) == [[1.051], [1.057]]
  expect not brewery.curve().is_uncorrected
}

test "drift is spread evenly between two samples, and held after the last" {
  var brewery = with_sensor()
  brewery.hold(5, 1.051)
  brewery.run([
    "SAMPLE fv1 1.03 AT {time_text(hour(4) + 20m)}",
    "SAMPLE fv1 1.047 AT {time_text(hour(4) + 30m)}",
  ])
  brewery.hold(5, 1.051)
  expect brewery.levels() == [1.051, 1.05, 1.049, 1.048, 1.047]

  brewery.run(["VOID fv1 1", "VOID fv1 2"])
  expect brewery.levels() == [1.051]
}

test "one sensor's correction isn't applied to the next" {
  var brewery = with_sensor()
  brewery.hold(6, 1.056)
  brewery.run(["LIFT red", "PLACE blue fv1"])
  brewery.hold(6, 1.05, sensor: "blue")
  expect brewery.levels() == [1.051, 1.05]
  expect brewery.curve().is_uncorrected
}

test "a sample that's taken while the sensor is silent doesn't bend the curve" {
  var brewery = with_sensor()
  brewery.hold(6, 1.051)
  brewery.now += 24h
  brewery.run(["SAMPLE fv1 1.03"])
  expect brewery.levels() == [1.051]
}

test "a sample that's taken under foam doesn't skew the readings after it" {
  var brewery = with_sensor()
  brewery.hold(24, 1.051)
  brewery.hold(3, 1.044)
  brewery.run(["SAMPLE fv1 1.051"])
  brewery.hold(3, 1.044)
  brewery.hold(24, 1.051)
  expect brewery.curve().current().gravity() == 1.051
}

test "foam on the first readings doesn't skew the original gravity's correction" {
  var brewery = with_sensor()
  brewery.hold(4, 1.059)
  brewery.hold(24, 1.051)
  expect brewery.curve().current().gravity() == 1.051
}

test "foam on a sample just before an addition doesn't skew the readings after it" {
  var brewery = with_sensor()
  brewery.hold(24, 1.051)
  brewery.hold(4, 1.059)
  brewery.run(["SAMPLE fv1 1.051", "ADD fv1 hops"])
  brewery.hold(24, 1.051)
  expect brewery.curve().current().gravity() == 1.051
}

test "a sensor that's placed and sampled in a fast fermentation is left as right as it was" {
  var brewery = with_pale_ale()
  brewery.now = hour(30)
  brewery.run(["PLACE red fv1", "SAMPLE fv1 1.036"])
  brewery.follow([(60, 1.011)], 120)
  expect brewery.curve().current().gravity() is some(gravity) and (gravity - 1.011).abs() <= 0.0003
}
