import ./brewery { fermented_to, finished, followed, with_sensor }
import ./units { MeasuredGravity, Temperature }

test "TANKS has a line for each tank with a batch in it" {
  var brewery = finished()
  brewery.run(["START fv2 pale 1.049", "START fv3 pale 1.05", "CLOSE fv3"])
  expect brewery.send("TANKS") == """
    OK 2
    fv1 batch=1 recipe=pale stage=done gravity=1.0110 temperature=19.00 finish=1.0110
    fv2 batch=2 recipe=pale stage=starting gravity=1.0490 finish=1.0110
    """
}

test "STATUS explains the stage and each sign" {
  var brewery = with_sensor(placed: 24)
  brewery.hold(2, 1.006)
  brewery.now += 6h
  expect brewery.send("STATUS fv1") == """
    OK 5
    fv1 batch=1 recipe=pale stage=unknown gravity=1.0060 temperature=19.00 finish=1.0110 signs=silent,uncorrected,low
    unknown: The sensor gives nothing to judge by.
    silent: No sensor has reported from this tank for over six hours.
    uncorrected: No hand sample has checked this sensor since it was placed.
    low: The gravity is well below the recipe's finish, which can mean an infection.
    """
}

test "sharp cooling is a sign of a stall only while there's sugar left" {
  var early = fermented_to(1.03), late = fermented_to(1.011)
  early.hold(2, 1.03, 16)
  late.hold(2, 1.011, 16)
  expect early.send("TANKS").ends_with(" signs=cooling")
  expect not late.send("TANKS").contains("signs=")
}

test "cooling is sharp from three degrees on" {
  (temperature, signs) = each<(Temperature, Text?)>((16, "cooling"), (16.01, none))
  var brewery = followed([(96, 1.011)], 48)
  brewery.follow([(96, 1.011)], 50, temperature: temperature)
  expect brewery.field("signs") == signs
}

test "a beer is low only if it's over four points below its finish" {
  (end, signs) = each<(MeasuredGravity, Text?)>((1.007, none), (1.0069, "low"))
  var brewery = followed([(96, end)], 120)
  expect brewery.field("signs") == signs
}

test "the brewer is told when a jump began" {
  var brewery = fermented_to(1.02)
  brewery.hold(2, 1.06)
  expect brewery.send("STATUS fv1").contains("\njump: The gravity jumped at 2027-03-05T00:00:00Z,")
}

test "correcting a recipe changes the verdict on a batch that's still in its tank" {
  var brewery = finished()
  brewery.run(["RECIPE pale 1.004 16"])
  expect brewery.send("TANKS").contains(" stage=stalled ")
}
