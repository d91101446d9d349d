# Notes

## Rules that always hold
1. A beer that sits well above its target is never called done. Without a plan, that's its recipe's expected finish.
2. A beer that only went flat because it was chilled is never called done.
3. No beer is done until my latest hand sample confirms it.
4. Moving a sensor to another tank never mixes two batches' readings.
5. After I add fruit, nothing from before the addition can make the beer done.
6. A beer that has really finished, and that I've sampled (twice, if the first was disputed), is called done and stays done, despite bubbles and foam, and even if it fermented very fast or its sensor ended a few points high.
7. Whatever the server has told me or a sensor that it saved survives a crash.
8. Recording an earlier placement never changes which batch gets the readings taken after the sensor's next recorded move.
9. A beer that has been falling steadily by 0.0005 a day or more for the last two days is never called done, whatever it did before. A sensor's readings don't show such a fall in hours when the beer cools by over 0.5 °C, to too cold for its yeast. Nor can one sample, or two that are close together, show a fall that a sensor's drift exactly hides, or one of up to 0.004 that a lifted or silent sensor didn't see.
10. One sample alone never makes a beer done if it's more than 0.004 below what its sensor read.
11. A batch with a planned addition that's neither made nor skipped is never called done.
12. A beer is `ready` or `done` only if it meets every condition for done at its target.
13. A SKIP never changes the target, unless a later step has already been added.
14. HOME by itself never changes any batch's curve or stage.
15. A START that's refused places no sensor.
16. A sensor that's astray never makes a beer done or ready.
17. A batch whose curve has so far been the same as that of its recipe's only earlier batch is never `behind`.
18. A sensor that's recorded in another tank at a START's time stays there, even if the START is in its home.

## Other rules
- In the rules below, "the finish" is the batch's target, and what's said of done holds for `ready` too, except that later batches aren't compared with one that was closed as `ready`.
- "Well above" the finish is more than 0.004 above it. "Near" it is anything lower.
- A cold crash doesn't undo done, if the beer had already gone flat while it was warm.
- Readings within 15 minutes of a sensor's move belong to no batch. Those in the two hours after an addition are left out, and a sample from those hours neither corrects the sensor nor helps to show a stop.
- A tank has one sensor at a time, so a PLACE is `crowded` if another was in that batch during the new stay. CLOSE ends a sensor's stay, so the next batch needs its own PLACE, unless the tank is a sensor's home.
- A START's placement counts as a PLACE in all of these rules. Its reply names the sensor even if a later move has already ended that stay, and doesn't say until when.
- A sensor counts toward the 1,000 while it has a home, and for good once it has been placed. So a HOME can replace one that was never placed, even when there's no room for another.
- A LIFT counts as a move even if the sensor seemed to be in no tank, except in data from before lifts were saved. There it counts only if it ended a stay, and not at the very time that the batch was closed.
- A LIFT can't go back beyond the latest PLACE.
- A jump is an abrupt change of more than 0.010, or for a fall, 0.002 more for each hour that the sensor was silent, then or within two readings. If it's undone within 12 hours, it was foam, and if half of the seven readings before it were at its new level, it only ended some bubbles. Otherwise the sensor's later readings are set aside until a PLACE, LIFT or ADD explains it. An ADD explains one that came before it only if it's at most two hours later. To vouch for a sensor that didn't move, PLACE it in the same tank at that time.
- A fall of up to 0.005 an hour that's kept up for three hours in five isn't abrupt. What it has beyond 0.001 an hour is left out of any change, except across a silence of over 90 minutes. A jump back to within 0.005 of where such a fall began, at most 12 hours before, can be foam letting go. Foam that comes in such a fall has to let go abruptly.
- Foam that's on the sensor across an ADD, or comes while that's mixing in, is still foam if it lets go within its 12 hours. If it came no more than two hours before the ADD, it has to let go abruptly, and by as much as it came, within 0.005.
- The original gravity counts as a hand sample. A sample corrects the sensor only if the curve has a point within two hours of it, and the correction starts afresh at each PLACE.
- A sample from a gap in a stay's readings is disputed if it's too far below both sides of the gap. One from over two hours before or after all of a segment's readings, or from while an addition is mixing in, isn't checked: it's never disputed, and isn't an ordinary sample between two low ones.
- In deciding whether a sample of chilled beer is disputed, all that the sensor has risen since its last warm day counts as the cold's lift, even across an ADD.
- Once a second low sample has made the first count, it's checked against the sensor as the first corrects it. So if it's over 0.004 lower again, it's disputed in its turn (rule 10).
- A sample from around a change of sensor is disputed or not by the one that was in the tank. It still corrects the other, unless it's too far below that one.
- The sign `disputed` lasts until a later sample or a VOID, even through an ADD, and is the only other one that's shown beside `jump` or `astray`. A beer that was done is `unconfirmed` meanwhile.
- A sensor that's astray has no points in the curve, and disputes no sample. If it has also jumped, it has both signs for 12 hours, and then only `jump`. STATUS gives the latest sample that it was far below, and one from a gap in its readings has to be far above both sides.
- The sign `astray` ends with the stay. After a LIFT, a move or the CLOSE, the batch is judged without those readings, so a beer that another stay had shown to be done is done again.
- Foam that's on the sensor during a sample doesn't count toward the correction. Right beside a START, PLACE or ADD, that holds only if it came or went abruptly, by over 0.002.
- Samples are taken to be corrected for temperature already. When one is of chilled beer, whatever the sensor has risen since its last warm day is put down to the cold, and is taken off the chilled points only.
- The readings went flat when they came within 0.002 of their plateau's level for good, foam aside. Samples since then disagree if any two are over 0.002 apart, and show a fall if one is over 0.0005 below another from six hours or more before it.
- Two samples also make an `unconfirmed` beer done if they're over 0.004 below its sensor. Samples that are over 0.004 above it get no such allowance.
- A plateau's level is that of its last hour, which has to be within 0.0005 of its second day's median.
- Done is withdrawn by an addition, a jump, a later sample that disagrees, a steady fall, or a gravity that moves over 0.002 from its plateau. If it moves back, having been away for no more than 12 hours of any day, done returns. Chilled beer may read higher than that, but not well above the finish.
- A steady fall in cold beer withdraws done too (rule 9), unless the beer is warming or cooling by over 0.5 °C in those five or ten hours. So do two samples, from the plateau's last day on, that show such a fall, even with no sensor.
- Two agreeing samples excuse a sensor's fall from an hour before the first to an hour after the second. They excuse a new fall after a plateau only if they've changed its correction by over 0.0005, since less may be their rounding.
- Done and unconfirmed outlast a sensor's silence. A batch that never had a sensor is never done, though it can be closed.
- A beer that's finishing is said to be still falling if its last day fell by more than noise could explain, and its last ten hours fell too. Its readings are called too noisy if one sensor has seen two warm days that are level but for noise or foam.
- `starting` ends with a fall of 0.003. A rise counts only if the sensor's own readings show it, and not just a sample's correction. If there were several since the addition, the last one counts.
- "Hardly fallen" is less than 0.001 a day. A sensor is silent after six hours, which an ADD starts afresh. Sharp cooling is 3 °C within a day, and low is over 0.004 below the finish.
- A batch is compared with those that were done among its recipe's latest ten closed batches. After an addition, it's compared only with those that had the same addition at the same place in their order.
- If a batch's first reading comes over 12 hours after its start, it's taken to have fallen from its original gravity. An earlier batch like that is compared with only once the later one is as low as that reading. Across an earlier batch's outage, its fall is taken to have been steady, if that was over 0.0055.
- A batch is behind if it has taken a day longer, and half as long again, as those did to get as far. It's on time for as long as they were within about 0.001 of its gravity, and if they stayed there for over 12 hours, it's late only from when they left. If one had an addition before it got as far, the hours after that count too. They never affect what counts as done.
- While the target is a step's gravity, an earlier batch has arrived once it was within 0.001 of that, or of a higher gravity that it settled at. One that was still well above the target at its next addition gives no `eta`, and is compared with only until the later one has got as far.
- Only a beer that's starting, fermenting or finishing gets an `eta`. One that's starting after an addition gets none if it has risen since, or if an earlier batch did.
- An earlier batch that rose after an addition is compared with gravity for gravity, whatever it began at, and is taken to have risen as the later one did.
- Changing a recipe or its plan affects the batches that are still in their tanks. A closed batch keeps both as they were, even if it's judged again.
- A SKIP is logged at the time that it's typed, and counts toward a batch's 1,000 entries. One that an ADD or a new plan leaves without a step stays in the log, and takes a step again if one of its name comes free.
- Every brewer with a token may do everything. A refused token, a line that isn't a command, a line of over 1,024 bytes or 15 idle minutes closes the connection.
- There's room for 200 tanks in use, 1,000 sensors, 1,000 placements of each, 1,000 log entries in a batch, 10,000 recipes and 100,000 batches. LIFTs have no limit, and readings are never removed.
