// Jumps and foam around an addition.
import ./brewery { fermented_to, hour }
import ./simulation { Hydrometer, Spell, Trial, between, gravity_of }
import ./units { time_text }

test "an ADD explains a jump only if it's at most two hours after it" {
  (added, stage, signs) = each(
    (hour(178), "unknown", " signs=jump"),
    (hour(169), "unconfirmed", ""),
    (hour(170), "unconfirmed", ""),
    (hour(170) + 1s, "unknown", " signs=jump"),
  )

  var brewery = fermented_to(1.025)
  brewery.hold(72, 1.025)
  brewery.hold(96, 1.011)
  brewery.run(["ADD fv1 hops AT {time_text(added)}"])
  expect brewery.stage_name() == stage
  expect brewery.send("TANKS").ends_with(" finish=1.0110{signs}")
}

// Returns a change of 12 to 20 points, up or down.
fn Trial.draw_jump(edit self) -> F64 {
  between(edit @rng, 12, 20) * (if @rng.below(2) == 0 { 1 } else { -1 })
}

fn Trial.add_at(edit self, at: Int) {
  @run_until(at)
  @brewery.run(["ADD fv1 hops"])
}

test "no later additions let another beer's readings into the curve" {
  set_time_limit(120s)
  var trial = Trial(each(0..100), [(96, 1.025)], Hydrometer { period: each(5m, 15m), noise: 0.2 })
  trial.run_until(168)
  trial.sensor.bias = trial.draw_jump()
  trial.add_at(171 + trial.rng.below(16))
  if trial.rng.below(2) == 0 { trial.add_at(187) }
  trial.run_until(216)
  expect trial.curve().jumped_at is some(at) and (at - hour(168)).abs() <= 1h
  expect trial.curve().segments.all(part => part.points.all(point => point.at < hour(169)))
}

// Foam can't be told from fruit that comes or goes in the same hours, so those are kept apart.
test "foam that lets go is left out of the curve, whenever an addition comes" {
  set_time_limit(120s)
  var trial = Trial(each(0..400), [(96, 1.025)], Hydrometer { period: each(5m, 15m), noise: 0.2 })
  length = 2 + trial.rng.below(10)
  added = 166 + trial.rng.below(length + 5)
  trial.sensor.foam = [Spell { from: hour(168), length: 1h * length, points: trial.draw_jump() }]
  has_fruit = 171 <= added <= 168 + length - 4 and trial.rng.below(2) == 0
  after = gravity_of(if has_fruit { between(edit trial.rng, 28, 45) } else { 25 })
  trial.course.append([(added, 1.025), (added + 1, after)])
  trial.add_at(added)
  trial.run_until(216)
  expect trial.curve().jumped_at is none

  // A bubble can put a step a reading out, and that reading may be alone in its hours.
  expect trial.curve().current().points.count(point => (point.gravity - after).abs() > 0.001) <= 1
}

test "a bubble before an outage isn't a jump, although an addition comes in that outage" {
  var brewery = fermented_to(1.025)
  brewery.report(each(1.01, 1.04))
  brewery.now += 5h
  brewery.run(["ADD fv1 hops"])
  brewery.hold(each(0, 6), 1.025)
  expect not brewery.send("TANKS").contains("jump")
}

test "foam that has let go before an addition doesn't hide a move after it" {
  var brewery = fermented_to(1.025)
  brewery.hold(4, each(1.01, 1.04))
  brewery.hold(1, 1.025)
  brewery.run(["ADD fv1 hops"])
  brewery.hold(5, 1.025)
  brewery.hold(24, each(1.01, 1.04))
  expect brewery.send("TANKS").ends_with(" signs=jump")
}
