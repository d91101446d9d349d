// Jumps and foam around an addition.
import ./brewery { Brewery, fermented_to, hour }
import ./units { time_text }

test "an ADD explains a jump only if it's at most two hours after it" {
  (added, stage, signs) = each(
    (hour(178), "unknown", " signs=jump"),
    (hour(169), "unconfirmed", ""),
    (hour(170), "unconfirmed", ""),
    (hour(170) + 1s, "unknown", " signs=jump"),
  )

  var brewery = fermented_to(1.025)
  brewery.hold(72, 1.025)
  brewery.hold(96, 1.011)
  brewery.run(["ADD fv1 hops AT {time_text(added)}"])
  expect brewery.stage_name() == stage
  expect brewery.send("TANKS").ends_with(" finish=1.0110{signs}")
}
