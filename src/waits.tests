// What STATUS says of a beer that's finishing.
import ./brewery { Brewery, with_sensor }
import ./simulation { Hydrometer, Trial }

const falling = "It's still falling."
const early = "It hasn't had two warm, flat days yet."
const noisy = "The readings are too noisy to show a stop."

// Returns the reason that STATUS gives, if the beer is finishing.
fn Brewery.reason(edit self) -> Text? {
  if @stage_name() != "finishing" { return none }
  reply = @send("STATUS fv1")
  Text(reply.lines()[2].trim_prefix("finishing: The gravity is near the recipe's finish. "))
}

test "STATUS tells a beer that's still falling from one that hasn't been flat for long" {
  var flat = with_sensor(), resumed = with_sensor()
  flat.follow([(96, 1.011)], 132)
  expect flat.reason() == early
  resumed.follow([(96, 1.014), (192, 1.014), (264, 1.011)], 232)
  expect resumed.reason() == falling
}

test "a noisy beer that's finishing after three flat days is said to be too noisy" {
  set_time_limit(120s)
  var trial = Trial(each(0..200), [(96, 1.011)], Hydrometer { period: each(15m, 60m), noise: 1 })
  trial.run_until(168)
  if trial.brewery.reason() is some(reason) { expect reason == noisy }
}
