# Notes

## Rules that always hold
In these notes, "the finish" is the batch's target, and what's said of done holds for `ready` too, except in rule 1 and in which batches are compared.

1. A batch with a planned addition that's neither made nor skipped is never called done. It's `ready` only if it meets every other condition for done at its target.
2. A beer that sits well above its finish is never called done.
3. A beer that only went flat because it was chilled is never called done.
4. No beer is done until my latest hand sample confirms it. One sample alone never does if it's more than 0.004 below what its sensor read.
5. After I add fruit, nothing from before the addition can make the beer done.
6. A beer that has been falling steadily by 0.0005 a day or more for the last two days is never called done, whatever it did before. A sensor's readings don't show such a fall in hours when the beer cools by over 0.5 °C, to too cold for its yeast. Nor can one sample, or two that are close together, show a fall that a sensor's drift exactly hides, or always show one of up to 0.004 that a lifted or silent sensor didn't see.
7. A sensor that's astray never makes a beer done.
8. A beer that has really finished, and that I've sampled (twice, if the first was disputed), is called done and stays done, despite bubbles and foam, and even if it fermented very fast or its sensor ended a few points high.
9. Moving a sensor to another tank never mixes two batches' readings. Recording an earlier placement never changes which batch gets the readings taken after the sensor's next recorded move.
10. HOME by itself never changes any batch's curve or stage. A START that's refused places no sensor, and no START takes one that's recorded in another tank at its time.
11. A SKIP never changes the target, unless a later step has already been added.
12. A batch whose curve has so far been the same as that of its recipe's only earlier batch is never `behind`.
13. Whatever the server has told me or a sensor that it saved survives a crash.

## Other rules

### Moves and records
- Readings within 15 minutes of a sensor's move belong to no batch. Those in the two hours after an addition are left out, and a sample from those hours neither corrects the sensor nor helps to show a stop.
- A tank has one sensor at a time, so a PLACE is `crowded` if another was in that batch during the new stay. A START's placement counts as a PLACE in all of these rules.
- A sensor's next move is its next LIFT, or its next PLACE into another batch. A PLACE replaces a move at exactly the same time, and any PLACE into the same batch before that next move. A CLOSE ends a stay but isn't a move, so closing a tank that the sensor had already left doesn't end its new stay.
- A LIFT counts as a move even if the sensor seemed to be in no tank, except in data from before lifts were saved. There it counts only if it ended a stay, and not at the very time that the batch was closed.
- A START is `early` if its time is before the start, latest sample or latest addition of that tank's previous batch. It may be before that batch's CLOSE, or a SKIP.
- A closed batch's verdict changes only if a late move takes readings from it. It's then judged by today's rules, with the recipe and plan that it had.
- A SKIP changes nothing in the beer. It's logged at the time that it's typed, and gets `ERR not_planned` unless a step of its name is left. One that an ADD or a new plan leaves without a step stays in the log, and takes a step again if one of its name comes free.

### Jumps and foam
- For a fall to be a jump, it takes 0.002 more for each hour that the sensor was silent, then or within two readings. A jump that's undone within 12 hours was foam, and if half of the seven readings before it were at its new level, it only ended some bubbles. An ADD explains one that came before it only if it's at most two hours later.
- A fall of up to 0.005 an hour that's kept up for three hours in five isn't abrupt. What it has beyond 0.001 an hour is left out of any change, except across a silence of over 90 minutes. A jump back to within 0.005 of where such a fall began, at most 12 hours before, can be foam letting go. Foam that comes in such a fall has to let go abruptly.
- Foam that's on the sensor across an ADD, or comes while that's mixing in, is still foam if it lets go within its 12 hours. If it came no more than two hours before the ADD, it has to let go abruptly, and by as much as it came, within 0.005.

### Samples
- The original gravity counts as a hand sample, but is never disputed. A sample corrects the sensor only if the curve has a point within two hours of it, and the correction starts afresh at each PLACE.
- Foam that's on the sensor during a sample counts toward neither its correction nor a dispute. Right beside a START, PLACE or ADD, that holds only if it came or went abruptly, by over 0.002.
- Samples are taken to be corrected for temperature already. When one is of chilled beer, whatever the sensor has risen since its last warm day is put down to the cold. That's taken off the chilled points only, and doesn't count toward a dispute, even across an ADD.
- A sample is disputed by what the sensor read as the earlier samples since its PLACE correct it. One from a gap in the readings has to be too far below both sides. One from over two hours before or after all of a segment's readings, or from while an addition is mixing in, isn't checked: it's never disputed, and isn't an ordinary sample between two low ones.
- Two low samples count only with no ordinary sample or move of the sensor between them, or else the first stays in the log and is ignored. If it counts, the second is checked against the sensor as that corrects it, so if it's over 0.004 lower again, it's disputed in its turn.
- A sample from around a change of sensor is disputed or not by the one that was in the tank. It still corrects the other, unless it's too far below that one.
- The sign `disputed` lasts until a later sample or a VOID, even through an ADD, and is the only other one that's shown beside `jump` or `astray`. A beer that was done is `unconfirmed` meanwhile.

### A sensor that's astray
- It's judged by its uncorrected readings in this stay, and a sample from a gap in them has to be far above both sides. It's believed once they've been 0.003 lower for 16 hours in a day. STATUS gives the latest sample that it was far below.
- It has no points in the curve, and disputes no sample. If it has also jumped, it has both signs for 12 hours, and then only `jump`.
- The sign ends with the stay. The batch is then judged without those readings, so a beer that another stay had shown to be done is done again.

### Becoming done
- A plateau is the warm, flat days that README.md describes, and its first day has to be near the finish too. Its level is that of its last hour, which has to be within 0.0005 of its second day's median. If its daily falls are too scattered to show a stop, it takes the test over two days. In either test, points that share the same earlier one count once.
- Two agreeing samples excuse a sensor's fall from an hour before the first to an hour after the second, if the first is near the finish. They excuse a new fall after a plateau only if they've changed its correction by over 0.0005, since less may be their rounding. Outside those hours, no fall is measured across a PLACE, so the flat days start afresh.
- Once a sensor's own readings have had their plateau, correcting them isn't a fall, and CURVE has all of the correction by the time that they went flat. For an `unconfirmed` beer, that takes one sample near the finish and within 0.004 of the sensor. For a `stalled` one, or if they're over 0.004 below the sensor, it takes two near the finish, at least 15 minutes apart, and after just one, STATUS may say that it's still falling.
- The readings went flat when they came within 0.002 of their plateau's level for good, foam aside. Samples since then get no such allowance if any two are over 0.002 apart, or if one is over 0.0005 below another from six hours or more before it. Nor do any that are over 0.004 above the sensor.
- Any other correction is spread over the time since the sample before, so it confirms the beer only if the curve is still flat. That allows about 0.0003 a day below the sensor, or 0.00075 above it. If no sample has checked the sensor yet, the whole curve shifts.
- Done and unconfirmed outlast a sensor's silence, and a cold crash after a warm plateau. A batch that never had a sensor is never done, though it can be closed.

### Losing done
- Done is withdrawn by an addition, a jump, a later sample that disagrees, a steady fall, or a gravity that moves over 0.002 from its plateau. If it moves back, having been away for no more than 12 hours of any day, done returns with no new sample. Chilled beer may read higher than that, but not well above the finish.
- A fall is steady if three in five of 36 hours are 0.0002 lower than five hours before, or three in five of 48 are that much lower than ten hours before. The later day's median also has to be below the earlier one's by over four times the standard error of an hourly point. The beer then needs new flat days and a new sample, even if it's chilled.
- A steady fall counts in cold beer too, unless the beer is warming or cooling by over 0.5 °C in those five or ten hours. Two samples, from the plateau's last day on, can show one even with no sensor.

### Other stages
- `starting` ends with a fall of 0.003, and "hardly fallen" is less than 0.001 a day.
- A rise after an addition is a gain of more than 0.0015 that the curve has held for more than 12 hours in a day, and that the sensor's own readings show too. If there were several, the last one counts, and a brief peak counts only up to 0.002 above what was held. Its hours count toward none of `slowing`, `stalled` and `behind`.
- A beer that's finishing is said to be still falling if its last day fell by more than noise could explain, and its last ten hours fell too. Its readings are called too noisy if one sensor has seen two warm days that are level but for noise or foam.

### Forecasts
- A batch is compared with those that were done among its recipe's latest ten closed batches, and its `finish` is the median of theirs. After an addition, it's compared only with those that had the same addition at the same place in their order. They never affect what counts as done.
- If a batch's first reading comes over 12 hours after its start, it's taken to have fallen from its original gravity. An earlier batch like that is compared with only once the later one is as low as that reading. Across an earlier batch's outage, its fall is taken to have been steady, if that was over 0.0055.
- A batch is behind if it has taken a day longer, and half as long again, as those did to get as far. It's on time for as long as they were within about 0.001 of its gravity, and if they stayed there for over 12 hours, it's late only from when they left. If one had an addition before it got as far, the hours after that count too.
- While the target is a step's gravity, an earlier batch has arrived once it was within 0.001 of that, or of a higher gravity that it settled at, so its wait for that step doesn't count. One that was still well above the target at its next addition gives no `eta`, and is compared with only until the later one has got as far. If none gives an `eta`, it comes from the latest day's fall.
- Only a beer that's starting, fermenting or finishing gets an `eta`. One that's starting after an addition gets none if it has risen since, or if an earlier batch did. An earlier batch that rose is compared with gravity for gravity, whatever it began at.

### The server
- Every brewer with a token may do everything. A refused token, a line that isn't a command, a line of over 1,024 bytes or 15 idle minutes closes the connection.
- It exits with code 2 for a bad setting, and with 3 if another server is using its data.
- There's room for 200 tanks in use, 1,000 sensors, 1,000 placements of each, 1,000 log entries in a batch, 10,000 recipes and 100,000 batches. LIFTs have no limit, and readings are never removed. A START leaves out a sensor that has had all of its placements.
- A sensor counts toward the 1,000 while it has a home, and for good once it has been placed. So a HOME can replace one that was never placed, even when there's no room for another.
