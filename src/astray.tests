// Sensors that are recorded as being in the beer, and may not be.
import ./brewery { Brewery, Course, finished, followed, gravity_on, hour, with_pale_ale }
import ./simulation { Hydrometer, Spell, Trial, between, draw_foam }
import ./units { MeasuredGravity }

const ale: Course = [(96, 1.011)]
const water: Course = [(0, 1)]

fn Brewery.is_astray(edit self) -> Bool {
  @stage_name() == "unknown" and @field("signs") == "astray"
}

test "a sensor that's placed late but left in water doesn't make a falling beer done" {
  var brewery = followed(water, 89, placed: 3)
  brewery.run(["SAMPLE fv1 1.014"])
  brewery.hold(1, 1)
  if each(false, true) { brewery.run(["SAMPLE fv1 1.014"]) }
  brewery.hold(1, 1)
  expect brewery.is_astray()

  brewery.hold(1, 1)
  brewery.run(["LIFT red"])
  brewery.hold(3, 1)
  expect brewery.stage_name() == "unknown"
}

test "a sensor that's placed in a finished beer, and reads a little low, isn't astray" {
  var brewery = followed([(0, 1.008)], 180, placed: 110)
  brewery.run(["SAMPLE fv1 1.011"])
  expect brewery.stage_name() == "done" and brewery.field("signs") is none
}

test "a mistyped sample puts a right sensor astray, until it's voided" {
  var brewery = followed([(0, 1.011)], 180, placed: 110)
  brewery.run(["SAMPLE fv1 1.031"])
  brewery.hold(1, 1.011)
  expect brewery.is_astray()
  brewery.run(["VOID fv1 1"])
  expect brewery.stage_name() == "unconfirmed" and brewery.field("signs") == "uncorrected"
}

test "a home's sensor that's still in rinse water is astray, whatever is sampled" {
  var brewery = Brewery {}
  brewery.run(["RECIPE pale 1.011 16", "HOME red fv1", "START fv1 pale 1.051"])
  var trial = Trial(0, [], Hydrometer { noise: 0.3, bias: -51 })
  trial.brewery = copy brewery
  for at in [12, 120, 160, 161, 162] {
    brewery.follow(water, at)
    trial.run_until(at)
    expect brewery.is_astray() and trial.brewery.is_astray()
    if at < 160 { continue }
    brewery.run(["SAMPLE fv1 1.009"])
    trial.brewery.run(["SAMPLE fv1 1.009"])
  }
}

test "STATUS gives what the sample and the sensor read" {
  var brewery = followed(water, 12)
  expect brewery.send("STATUS fv1") == """
    OK 3
    fv1 batch=1 recipe=pale stage=unknown gravity=1.0510 finish=1.0110 signs=astray
    unknown: The sensor gives nothing to judge by.
    astray: A sample was 1.0510, but the sensor read 1.0000, and hasn't shown a fall. Check that the sensor is in the beer.
    """
}

test "a sensor that was astray counts from the PLACE that puts it in the beer" {
  var brewery = followed(water, 20)
  brewery.run(["PLACE red fv1"])
  brewery.follow(ale, 48)
  expect brewery.stage_name() == "fermenting" and brewery.field("signs") == "uncorrected"
  brewery.follow(ale, 160)
  brewery.run(["SAMPLE fv1 1.011"])
  brewery.follow(ale, 161)
  expect brewery.stage_name() == "done"
}

test "a sensor in the beer that reads twelve points low is astray only until it falls" {
  var brewery = followed([(0, 1.039)], 10)
  course: Course = [(12, 1.039), (96, 0.999)]
  expect brewery.is_astray()
  brewery.hold(3, 1.039)
  brewery.follow(course, 48)
  expect brewery.stage_name() == "fermenting" and brewery.field("signs") is none
  brewery.follow(course, 160)
  brewery.run(["SAMPLE fv1 1.011"])
  brewery.follow(course, 161)
  expect brewery.stage_name() == "done"
}

test "a sensor is astray only if it's over ten points low, and hasn't fallen by three" {
  (first, later, is_astray) = each<(MeasuredGravity, MeasuredGravity, Bool)>(
    (1.041, 1.041, false),
    (1.0409, 1.0409, true),
    (1.04, 1.0371, true),
    (1.04, 1.037, false),
  )

  var brewery = followed([(0, first)], 24)
  brewery.fall(48, first, later)
  brewery.hold(24, later)
  expect brewery.is_astray() == is_astray
}

test "a sensor is still astray under heavy foam, but not once it has jumped into the beer" {
  var brewery = followed(water, 20)
  brewery.hold(6, 1.015)
  expect brewery.field("signs") == "jump,astray"
  brewery.hold(24, 1)
  expect brewery.is_astray()
  brewery.follow(ale, 72)
  expect brewery.field("signs") == "jump"
}

test "a beer that was done is done again once a sensor that's astray has been lifted" {
  var brewery = finished()
  brewery.run(["LIFT red", "PLACE blue fv1"])
  brewery.hold(6, 1, sensor: "blue")
  brewery.run(["SAMPLE fv1 1.011"])
  expect brewery.is_astray()
  brewery.run(["LIFT blue"])
  expect brewery.stage_name() == "done"
}

test "a sample of fruited beer in an outage doesn't put a right sensor astray" {
  var brewery = with_pale_ale()
  brewery.now = hour(96)
  brewery.run(["ADD fv1 cherries", "PLACE red fv1"])
  brewery.hold(6, 1.014)
  brewery.now += 6h
  brewery.run(["SAMPLE fv1 1.0245"])
  brewery.now += 30h
  brewery.hold(6, 1.0235)
  expect not brewery.send("TANKS").contains("astray")
}

// The sensor is in water, and meets foam on its first readings and every few days after that.
fn draw_in_water(seed: Int, placed: Int) -> Trial {
  var trial = Trial(seed, water, Hydrometer { period: each(5m, 15m, 60m) })
  trial.sensor.noise = between(edit trial.rng, 0, 0.5)
  trial.place_late(placed)
  for (from, until) in [(placed, placed + 2), (60, 90), (130, 160)] {
    foam = draw_foam(edit trial.rng, from, until)
    trial.sensor.foam.push(Spell { ..foam, points: between(edit trial.rng, -9, 9) })
  }

  trial
}

test "a sensor in water settles nothing, however the beer is sampled, planned, lifted or closed" {
  set_time_limit(120s)
  var trial = draw_in_water(each(0..60), each(0, 3, 20))
  beer: Course = [(96, 1.015), (240, 1.012)]
  if trial.rng.below(2) == 0 { trial.brewery.run(["PLAN pale plums 1.013"]) }
  if trial.rng.below(3) == 0 { trial.brewery.run(["ADD fv1 hops"]) }
  trial.run_until(48)
  for until in 54..=216 by 18 {
    trial.brewery.run(["SAMPLE fv1 {gravity_on(beer, trial.brewery.now)}"])
    trial.run_until(until)

    // Two bubbles together can pass for a jump, which sets the readings aside too.
    expect trial.stage() == "unknown"
      and trial.brewery.field("signs") is some("astray" | "jump,astray" | "jump")

    var lifted = copy trial.brewery
    lifted.run(["LIFT red", "SAMPLE fv1 {gravity_on(beer, lifted.now)}"])
    expect lifted.stage_name() == "unknown"
    lifted.run(["CLOSE fv1"])
    expect lifted.send("BATCHES pale").contains(" stage=unknown ")
  }
}

test "a sensor in the beer is believed 30 hours into its fall, however low it reads" {
  set_time_limit(120s)
  var trial = Trial(each(0..100), ale, Hydrometer { noise: 0.3 })
  placed = if trial.rng.below(2) == 0 { 0 } else { trial.rng.below(72) }
  trial.sensor.bias = between(edit trial.rng, -30, -12)
  trial.place_late(placed)
  trial.sample()
  trial.run_until(placed + 6)
  expect trial.brewery.is_astray()
  trial.run_until(max(placed, 12) + 30)
  expect trial.stage() is "fermenting" | "finishing"
  trial.run_until(216)
  trial.sample()
  expect trial.stage() == "done"
}

test "a low sensor is believed in a beer whose whole fall takes ten hours" {
  var brewery = followed([(0, 1.039), (2, 1.039), (10, 0.999)], 72)
  brewery.run(["SAMPLE fv1 1.011"])
  expect brewery.stage_name() == "done"
}
