// Samples that are far below what the sensor read.
import ./brewery { Brewery, Course, followed, hour }
import ./simulation { Hydrometer, Spell, Trial, between, draw_foam, gravity_of }
import ./units { Gravity, MeasuredGravity }

// Returns a brewery at hour 262, whose beer has been at `end` since hour 96. Its sensor reads too
// high by `bias`.
fn settled(end: MeasuredGravity, placed: Int = 0, bias: Gravity = 0) -> Brewery {
  followed([(0, 1.051 + bias), (12, 1.051 + bias), (96, end + bias)], 262, placed)
}

// Returns the tank's stage, its gravity and any signs.
fn Brewery.verdict(edit self) -> Text {
  reply = @send("TANKS")
  fields = reply.words().filter_map(word => {
    (name, value) = word.cut('=')
    if name is "stage" | "gravity" | "signs" { Text(try value) } else { none }
  })

  fields.join(" ")
}

test "one sample from the wrong tank is disputed, and is ignored once a right one follows" {
  (placed, signs) = each((4, "uncorrected,disputed"), (0, "disputed"))
  var brewery = settled(1.025, placed)
  brewery.run(["SAMPLE fv1 1.011"])
  expect brewery.verdict() == "stalled 1.0250 {signs}"
  brewery.hold(1, 1.025)
  brewery.run(["SAMPLE fv1 1.025"])
  expect brewery.verdict() == "stalled 1.0250"
  expect brewery.send("LOG fv1").contains(" sample 1.0110\n")
}

test "it takes two samples to correct a sensor that reads over four points high" {
  var brewery = settled(1.011, placed: 4, bias: 0.007)
  for minute in 0..=1 {
    brewery.now = hour(262) + 1m * minute
    brewery.run(["SAMPLE fv1 1.011"])
    expect brewery.verdict() == "stalled 1.0180 uncorrected,disputed"
  }

  brewery.now = hour(262)
  brewery.hold(1, 1.018)
  brewery.run(["SAMPLE fv1 1.011"])
  expect brewery.verdict() == "done 1.0110"
}

test "one sample corrects a sensor that reads just four points high" {
  var brewery = settled(1.011, placed: 4, bias: 0.004)
  brewery.run(["SAMPLE fv1 1.011"])
  expect brewery.verdict() == "done 1.0110"
}

test "STATUS gives both gravities, until the sample is voided" {
  var brewery = settled(1.025, bias: 0.002)
  brewery.run(["SAMPLE fv1 1.011"])
  expect brewery.send("STATUS fv1").ends_with(
    "\ndisputed: The latest sample is 1.0110, but the sensor read 1.0250. "
      + "Sample again, at least 15 minutes after it, or VOID it."
  )
  brewery.run(["VOID fv1 1"])
  expect brewery.verdict() == "stalled 1.0250"
}

test "a second sample counts from 15 minutes on, even as the tank is closed" {
  (wait, outcome) = each((15m, "done gravity=1.0110"), (15m - 1s, "stalled gravity=1.0151"))
  var brewery = settled(1.011, placed: 4, bias: 0.0041)
  brewery.run(["SAMPLE fv1 1.011"])
  brewery.now += wait
  brewery.run(["SAMPLE fv1 1.011", "CLOSE fv1"])
  expect brewery.send("BATCHES pale").ends_with(outcome)
}

test "two low samples don't count with an ordinary one or a move between them" {
  var brewery = settled(1.025)
  brewery.run(["SAMPLE fv1 1.011"])
  brewery.report(1.025)
  brewery.run([each("SAMPLE fv1 1.025", "PLACE red fv1", "LIFT red")])
  brewery.hold(1, 1.025)
  brewery.run(["SAMPLE fv1 1.011"])
  expect brewery.verdict().starts_with("stalled 1.0250 ")
    and brewery.verdict().ends_with("disputed")
}

test "a second sample that's far lower again is disputed in its turn" {
  var brewery = settled(1.02, placed: 4, bias: 0.005)
  brewery.run(["SAMPLE fv1 1.02"])
  brewery.report(1.025)
  brewery.run(["SAMPLE fv1 1.011"])
  expect brewery.verdict() == "stalled 1.0200 disputed"
}

test "a disputed sample withdraws done until an ordinary one follows" {
  var brewery = settled(1.011, bias: 0.01)  // The original gravity is never disputed.
  brewery.run(["SAMPLE fv1 1.011", "SAMPLE fv1 1.006"])
  expect brewery.verdict() == "unconfirmed 1.0110 disputed"
  brewery.run(["SAMPLE fv1 1.011"])
  expect brewery.verdict() == "done 1.0110"
}

test "a sample at a change of sensor is judged by the one that's in the tank" {
  var brewery = settled(1.011, placed: 4, bias: 0.007)
  brewery.run(["LIFT red", "PLACE blue fv1", "SAMPLE fv1 1.011"])
  brewery.hold(6, 1.012, sensor: "blue")
  expect brewery.verdict() == "finishing 1.0110"
}

test "a dispute is still shown after an addition, and beside a jump" {
  stalled: Course = [(96, 1.025)]
  var added = followed(stalled, 160)
  added.run(["SAMPLE fv1 1.011"])
  added.follow(stalled, 162)
  var moved = copy added

  added.run(["ADD fv1 hops"])
  added.follow(stalled, 170)
  expect added.stage_name() == "starting" and added.field("signs") == "disputed"

  moved.follow(stalled, 170)
  moved.hold(20, 1.05)
  expect moved.stage_name() == "unknown" and moved.field("signs") == "jump,disputed"
}

fn Trial.is_disputed(edit self) -> Bool { @brewery.verdict().contains("disputed") }

// Foam of any size may be on the sensor during the sample, and the beer may be cold by then.
test "no one low sample changes a stalled beer's curve, or makes it done" {
  set_time_limit(120s)
  var trial = Trial(each(0..200), [], Hydrometer { noise: 0.2 })
  trial.place_late(4)
  stall = between(edit trial.rng, 17, 30)
  trial.course = [(96, gravity_of(stall))]
  trial.sensor.foam.push(Spell {
    ..draw_foam(edit trial.rng, 250, 262),
    points: between(edit trial.rng, -20, 20),
  })

  trial.run_until(200)
  if trial.rng.below(2) == 0 { trial.sample() }
  if trial.rng.below(3) == 0 {
    trial.temperature = 2
    trial.sensor.bias += 3
  }

  trial.run_until(262)
  wrong = gravity_of(between(edit trial.rng, 7, min(stall - 5, 15)))
  var unsampled = copy trial
  trial.brewery.run(["SAMPLE fv1 {wrong}"])
  expect trial.stage() != "done"
  for until in [276, 336] {
    trial.run_until(until)
    unsampled.run_until(until)
    expect trial.brewery.send("CURVE fv1") == unsampled.brewery.send("CURVE fv1")
    expect trial.stage() == unsampled.stage() and trial.is_disputed()
  }
}

// Returns whether a right sample is disputed, at once or a day later.
fn Trial.disputes_sample_at(edit self, at: Int) -> Bool {
  @run_until(at)
  @sample()
  if @is_disputed() { return true }
  @run_until(at + 24)
  @is_disputed()
}

test "neither foam nor the cold gets a right sample of a flat beer disputed" {
  set_time_limit(120s)
  var trial = Trial(each(0..200), [(96, 1.011)], Hydrometer { noise: 0.2, bias: each(-3.0, 3.0) })
  trial.place_late(4)
  sampled = 150 + trial.rng.below(100)
  if trial.rng.below(2) == 0 {
    trial.sensor.foam.push(draw_foam(edit trial.rng, sampled - 10, sampled))
  } else {
    trial.run_until(124)
    trial.temperature = 2
    trial.sensor.bias += between(edit trial.rng, 0, 7)
    trial.run_until(136)
    if trial.rng.below(2) == 0 { trial.sample() }
    if trial.rng.below(2) == 0 { trial.brewery.run(["ADD fv1 finings"]) }
  }

  expect not trial.disputes_sample_at(sampled)
}

// Foam can't be wholly told from a fast fall, least of all where that begins or ends. What's left
// of it tips the balance more often for a sensor that already reads high.
test "foam in a fast fall seldom gets a right sample of a right sensor disputed" {
  set_time_limit(120s)
  (bias, most) = each((0.0, 6), (3.0, 56))
  var disputed = 0
  for seed in 0..200 {
    var trial = Trial(seed, [(96, 1.011)], Hydrometer { noise: 0.2, bias })
    trial.place_late(4)
    sampled = 20 + trial.rng.below(90)
    trial.sensor.foam.push(draw_foam(edit trial.rng, sampled - 10, sampled))
    if trial.disputes_sample_at(sampled) { disputed += 1 }
  }

  expect disputed <= most
}

test "a finished beer is done on its second sample, however high its sensor reads" {
  set_time_limit(120s)
  var trial = Trial(each(0..200), [(96, 1.011)], Hydrometer { noise: 0.2 })
  trial.place_late(4)
  trial.sensor.bias = between(edit trial.rng, 5, 20)
  trial.sensor.foam.push(draw_foam(edit trial.rng, 100, 230))
  trial.run_until(262)
  trial.sample()
  expect trial.stage() == "stalled" and trial.is_disputed()
  trial.run_until(263 + trial.rng.below(48))
  trial.sample()
  expect trial.stage() == "done" and not trial.is_disputed()
}
