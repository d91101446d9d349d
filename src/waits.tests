// What STATUS says of a beer that's finishing.
import ./brewery { Brewery, with_sensor }
import ./simulation { Hydrometer, Trial, between, draw_foam, gravity_of }

const falling = "It's still falling."
const early = "It hasn't had two warm, flat days yet."
const noisy = "The readings are too noisy to show a stop."

// Returns the reason that STATUS gives, if the beer is finishing.
fn Brewery.reason(edit self) -> Text? {
  if @stage_name() != "finishing" { return none }
  reply = @send("STATUS fv1")
  Text(reply.lines()[2].trim_prefix("finishing: The gravity is near the recipe's finish. "))
}

test "STATUS tells a beer that's still falling from one that hasn't been flat for long" {
  var flat = with_sensor(), resumed = with_sensor()
  flat.follow([(96, 1.011)], 132)
  expect flat.reason() == early
  resumed.follow([(96, 1.014), (192, 1.014), (264, 1.011)], 232)
  expect resumed.reason() == falling
}

test "a noisy beer that's finishing after three flat days is said to be too noisy" {
  set_time_limit(120s)
  var trial = Trial(each(0..200), [(96, 1.011)], Hydrometer { period: each(15m, 60m), noise: 1 })
  trial.run_until(168)
  if trial.brewery.reason() is some(reason) { expect reason == noisy }
}

// The beer falls slowly from hour 96, and stops. Only its bubbles disturb the readings.
test "a clean sensor's beer is falling until it stops, and then hasn't been flat for long" {
  set_time_limit(120s)
  var trial = Trial(each(0..100), [], Hydrometer { period: each(5m, 15m, 30m) })
  stopped = 96 + 24 * (1 + trial.rng.below(4))
  fall = between(edit trial.rng, 0.5, 2) * F64(stopped - 96) / 24
  trial.course = [(96, 1.015), (stopped, gravity_of(15 - fall))]
  for until in 102..=stopped + 48 by 6 {
    trial.run_until(until)
    reason = trial.brewery.reason() else continue
    if until <= stopped { expect reason == falling }
    if until >= stopped + 12 { expect reason == early }
    expect reason != noisy
  }
}

test "noise or foam is blamed only once the beer has been flat for two days" {
  set_time_limit(120s)
  var trial = Trial(each(0..100), [(96, 1.011)], Hydrometer { noise: each(0.0, 0.5, 1.0) })
  trial.sensor.foam.push(draw_foam(edit trial.rng, 126, 140))
  for until in [120, 126, 156, 168, 180] {
    trial.run_until(until)
    reason = trial.brewery.reason() else continue
    expect reason == if until < 144 { early } else { noisy }
  }
}

test "flat days that were cold, unseen or split by a PLACE aren't blamed on noise" {
  var brewery = with_sensor()
  brewery.follow([(96, 1.011)], 130)
  match each(0..3) {
    0 => brewery.hold(8, 1.011, 2)
    1 => brewery.now += 8h
    else => brewery.run(["PLACE red fv1"])
  }

  brewery.follow([(96, 1.011)], 168)
  expect brewery.reason() == early
}

test "a fall that a wrong sample has flattened is still a fall" {
  var brewery = with_sensor()
  for at in [120, 216] {
    brewery.follow([(96, 1.014), (336, 1.008)], at)
    brewery.run(["SAMPLE fv1 {if at == 120 { "1.0134" } else { "1.0142" }}"])
  }

  expect brewery.reason() == falling
}
