import ./brewery { at_hour, fermented_to, finished, hour, with_pale_ale }
import ./readings { Reading }
import ./units { time_text }

test "closing a batch records its stage, and doesn't make it done" {
  var brewery = fermented_to(1.011)
  brewery.hold(60, 1.011)
  brewery.run(["CLOSE fv1"])
  expect brewery.send("BATCHES pale")
    == "OK 1\n1 tank=fv1 closed=2027-03-07T12:00:00Z stage=unconfirmed gravity=1.0110"
  expect brewery.send("BATCHES stout") == "ERR no_recipe"
}

test "a move that's recorded after a batch is closed takes the other beer's readings out of it" {
  var brewery = finished()
  moved = time_text(brewery.now)
  brewery.run(["START fv2 pale 1.06"])
  brewery.hold(24, 1.06)
  brewery.run(["CLOSE fv1", "RECIPE pale 1.002 16"])
  expect brewery.send("BATCHES pale").contains(" stage=unknown ")
  brewery.run(["{each("PLACE red fv2", "LIFT red")} AT {moved}"])
  expect brewery.send("BATCHES pale").ends_with(" stage=done gravity=1.0110")
}

test "a closed batch keeps its verdict through a late move that takes no reading from it" {
  var brewery = with_pale_ale()
  brewery.run(["START fv2 pale 1.051"])
  brewery.now = hour(10)
  brewery.run(["PLACE red fv2"])
  brewery.now = hour(30)
  brewery.run(["CLOSE fv2"])
  verdict = brewery.send("BATCHES pale")

  // Only judging it again would take account of this reading.
  brewery.state.add_reading("red", Reading { at: hour(27), gravity: 1.04, temperature: 19 })
  (move, at) = each(("PLACE red fv1", 0), ("PLACE red fv1", 28), ("LIFT red", 28))
  brewery.run(["{move} {at_hour(at)}"])
  expect brewery.send("BATCHES pale") == verdict
}

test "a START can't go back into the tank's previous batch, but can go back before its CLOSE" {
  var brewery = fermented_to(1.011)
  brewery.hold(104, 1.011)
  brewery.run(["SAMPLE fv1 1.011"])
  brewery.hold(20, 1.011)
  brewery.run(["CLOSE fv1"])
  brewery.hold(20, 1.011)
  expect brewery.send("START fv1 pale 1.051 {at_hour(72)}") == "ERR early"
  expect brewery.send("TANKS") == "OK 0"

  at = time_text(hour(210))
  expect brewery.send("START fv1 pale 1.051 AT {at}") == "OK 2"
  expect brewery.send("PLACE red fv1 AT {at}") == "OK"
  expect brewery.send("BATCHES pale").contains(" stage=done ")
}
