// Beers that really finish, and have to be called done whatever their sensors do.
import ./simulation { Hydrometer, Trial }

// Returns how many of 400 beers aren't done, if they're sampled after this many flat days.
fn count_late(sensor: Hydrometer, days: Int) -> Int {
  var late = 0
  for seed in 0..400 {
    var trial = Trial(seed, [(96, 1.011)], sensor)
    trial.run_until(96 + 24 * days)
    trial.sample()
    if trial.stage() != "done" { late += 1 }
  }

  late
}

test "a noisy sensor that reports often seldom keeps a finished beer waiting" {
  set_time_limit(120s)
  expect count_late(Hydrometer { period: 5m, noise: 1 }, 4) == 0
  expect count_late(Hydrometer { period: 15m, noise: 1 }, 5) <= 4
}
