# Reviews

## 2027-01-09, independent review
I read the spec, the code and the claims, and fed the built server whole fermentations over its sockets. I tried outages, bubbles and foam at each edge of the readings, cold crashes, late sensors, unrecorded moves, mistyped years, forged and oversized datagrams, odd lines, and each gap that README.md and NOTES.md name. With 200 tanks reporting every five minutes, TANKS took 1.4 s after 30 days and 4 s after 90. I found no lost data, no panic and no way in for a stranger.

Unless it says otherwise, each case is `RECIPE pale 1.011 16` and a beer that holds 1.051 for 12 hours and falls evenly to 1.011 at hour 96. Its sensor is exact, and reports every 15 minutes. Samples are exact too.

### Bugs, worst first
All four are fixed. What's left of them is the last item below.

1. **A sample after a cold crash doesn't confirm a finished beer, and can undo done.** Sample at hour 110, cool to 2 °C from hour 156, which lifts the reading by 0.0018, and sample at hour 180. It should be done (rule 6), and it was `chilled`. With a lift of 0.003, a beer that was done since hour 160 and crashed at hour 400 became `unconfirmed` when a second sample said the same as the first.
2. **One bubble beside an outage sets aside all later readings.** The sensor is silent from hour 50 for 13 hours, and the reading before or after that is 0.015 high. The beer should be done when it's sampled at hour 200 (rule 6), and it was `unknown`, with a `jump`. Eight hours are enough, or three for an hourly sensor.
3. **A sample at the start or end of the readings skews all that follows.** With foam of 0.008 on the first four hours, a beer that stalled at 1.020 was `unconfirmed` at 1.012. With the same foam on a sample just before an ADD, a beer at 1.011 read 1.003, with the sign `low`. It takes no foam if the beer is falling fast: one that reached 1.011 at hour 60, whose sensor was placed and sampled at hour 30, read 1.0129. In both of those a later sample should have made the beer done (rule 6), and left it `finishing`.
4. **Hours that a sensor missed make a healthy beer `behind`, and its `eta` days out.** After one such batch, brew the same again and place its sensor at hour 60. At hour 66 it should be `fermenting`, with about 28 hours to go. It was `starting` and `behind`, with 79. If it's the earlier batch whose sensor was late, or silent from hour 24 to 72, the next is given 3 hours when it needs 88, or 9 when it needs 64.

### Put to the owner, and now closed
The owner had four of these changed:
- One wrong sample could make a stalled beer done. Such a sample is now disputed.
- A beer that paused near its finish and then fell again could be done. It's now `finishing`.
- An ADD ten hours after an unrecorded move cleared its `jump`. It now has to be within two hours.
- A mistyped START could go back into the tank's previous batch. It's now refused.

The rest stay as they are, and README.md gives each one's limit:
- An unrecorded move to a beer that's within 0.010, or that a silence could explain, goes unseen.
- A beer that's cooled to exactly its recipe's lowest temperature isn't chilled.
- A cold crash, or an ADD of finings in it, can withdraw done.
- A PLACE with a past time can take readings from a closed batch, for good.
- Foam can be reported as a jump, if it lets go during a steep rise or a long outage.
- A noisy hourly sensor keeps a finished beer waiting.
- A right sample can leave the curve out until the next one.

## 2027-01-09, second review, after plans and homes
I fed the built server about 2,000 simulated beers, with stalls, new falls, outages, cold crashes, biased sensors and unrecorded moves, and ran 500 random histories of HOME, START, PLACE, LIFT, PLAN, SKIP and CLOSE with past times. I also tried forecasts around additions, the gaps that README.md names for homes and plans, odd lines, mistyped years, a stranger, eight STARTs at once, a kill, and three-year batches (STATUS took 0.1 s). I found no panic, and no stalled or falling beer that was done, outside the gaps below. A data file that I cut in half opened with its first half, and the server's log said that it had dropped a torn end.

Unless it says otherwise, each case has the recipe, beer and sensor of the first review, and its sensor is in from hour 0.

### Bugs, worst first
All three are fixed.

1. **A finished, sampled beer isn't done if its sensor ends a few points high, and is said to be still falling.** The sensor is right at 1.051, but reads 1.014 from hour 96, where the beer is at 1.011. At hour 160 it's `unconfirmed`, and asks for a sample. After `SAMPLE` 1.011 it should be done (rule 6). At hour 161 it was `finishing`, with "It's still falling", though the sensor had been flat for 65 hours. At hour 400 it was `unconfirmed`. An error of 0.0025 is enough. With a sensor that reads 1.018, and that sample at hours 262 and 263, the answers were the same, though rule 6 says that two samples settle a dispute. Another sample 49 hours after the first did make the first beer done. README.md gives this limit under "What's only tested", but rule 6 has no such exception.
2. **An earlier batch's early ADD makes a healthy beer `behind`, and its `eta` days late.** One batch gets `ADD` hops at hour 24, which doesn't change its gravity, is sampled at hour 160, and is closed as done. The next follows exactly the same curve, with no ADD so far. At hour 72 it should have no sign, and an `eta` near hour 96, since it has taken no longer than the first to get as far. It was "50 hours behind the recipe's earlier ones", with an `eta` of hour 145. It was `behind` at each look from hour 48 to 84. The recipe has no plan.
3. **While fruit is raising the gravity, `eta` is hours away when the finish is days away.** With `RECIPE kriek 1.007 16` and `PLAN kriek cherries 1.014`, a beer is at 1.014 from hour 96, and is sampled at hour 160. After `ADD` cherries at hour 170 it rises evenly to 1.024 at hour 218, and falls to 1.007 at hour 314. It's sampled at hour 390, and closed as done. The next follows exactly the same course, so its `eta` should be near hour 310. At hour 174 it was `starting` at 1.0146, with `finish=1.0070` and an `eta` of hour 176. At hour 182 that was hour 190, and at hour 194 it was hour 227.

### For the owner to decide
README.md or NOTES.md allows each of these, and I saw each happen.
- **Should a START say so when its sensor's stay is already over?** Red's home is fv1. After `LIFT red` at hour 181, a `CLOSE` `AT` hour 168 and a START `AT` hour 180 gave `sensor=red`. But red was `lifted`, and 40 hours later the curve had one point. A PLACE would have said `until`.
- **Should a LIFT be able to go back beyond the latest placement, now that every START makes one?**
  - A done beer's sensor went into rinse water at hour 169, and the tank was closed and started again at hour 180. The old batch was listed as `unknown`, and `LIFT` `AT` hour 168 got `ERR early`, so it couldn't be mended.
  - A START placed red at hour 180, but blue was the one in the beer, and red was PLACEd in another tank at hour 190. `PLACE blue` `AT` hour 180 got `ERR crowded`, and the LIFT that README.md advises got `ERR early`.
- **Should there be a sign when a sensor is far from the original gravity?** A START now places a home's sensor wherever it really is. One that was left in water, at 1.000, showed a 1.051 beer as `stalled` at 1.0510, and got a right sample disputed. One on an unrecorded loan showed the other beer's fall as this one's, ending `stalled` at 1.0240. Neither had a sign that doubted the sensor. *The one in water is now `astray`. The loan still has no sign.*
- **Should one mistyped START be able to spoil the tank's last batch?** A batch with no samples was closed as `unconfirmed` at 1.0110 at hour 200. A START `AT` hour 50 got a plain `OK` with `sensor=`, and left it `unknown` at 1.0342 for good. That used to take a PLACE as well.
- **Should a stall be done after a skipped step?** With `RECIPE stout 1.020 16` and `PLAN stout lactose 1.011 cocoa 1.020`, a stout that stuck at 1.022 was `done` after `SKIP` lactose, `ADD` cocoa and a sample, with no sign.
- **Should a PLACE in the same tank withdraw done?** A sensor read 0.003 high throughout, and its beer was done at hour 160. A PLACE at hour 180, as if to vouch for it, dropped the correction, and left the beer `finishing` at 1.0140.
- **Should `eta` count the days that an earlier batch waited for an unplanned ADD?** That one reached 1.011 at hour 96, and got hops at hour 200. The next had an `eta` of hour 211 at hour 48, and of hour 273 at hour 130, when it had been at its finish for 34 hours.

## 2027-01-09, third review, of what the second didn't try
I fed the built server very fast and very slow fermentations, readings that wander in a cycle, daily samples with rounding, and the hours just after an outage, and I followed the advice of the `jump` sign. I also tried data saved by three older builds, time zones and odd numbers, a command cut off before its newline, shortened signatures, senders that vanish, a second server on the same data, a store that can't write, and a data folder that's linked or replaced while in use. With 190 tanks holding a year of readings each, TANKS took 5 s and didn't hold up a sensor, the server used 100 MB, and a restart took 0.4 s. I found no lost data, no panic and no way in for a stranger. The code is the same as in the second review, so its bugs stand.

Unless it says otherwise, each case has the recipe, beer and sensor of the first review, and its sensor is in from hour 0. A lager has `RECIPE lager 1.011 8`, and is at 11 °C.

### Bugs, worst first
The first and third are fixed. The others are still open.

1. **A very fast fermentation is taken for a `jump`, and is then never done.** A beer, such as a kveik, holds 1.083 for 4 hours, falls evenly to 1.011 at hour 20, and is sampled at hour 120. It should be `fermenting` and then done (rule 6), since a jump is an abrupt change, and no two readings in a row differ by more than 0.0012. At hours 10, 24 and 121 it was `unknown`, with a `jump`. Vouching for the sensor only brought another jump, and it took three PLACEs to make the beer done. Bubbles bring this on at a slower pace. Take a fall from 1.071 to 1.011 in 24 hours, with noise of 0.0003, and a bubble of 0.002 to 0.015 on one reading in ten. It ended in a `jump` in 22 runs of 100 with readings every 30 minutes, where the usual beer did in 1.
2. **A finished beer is never done if bubbles slowly gather on a quiet sensor and let go.** From hour 96 the beer stays at 1.011, and the reading sinks evenly by 0.001 over 20 hours, springs back, and repeats. It's sampled at 1.011 every three days from hour 168. It should be done (rule 6), and its curve stayed within 0.0012 from hour 120 on. At hour 601, after seven such samples, it was `finishing`, with "It hasn't had two warm, flat days yet", and CLOSE listed it as that. A cycle of 16 hours does the same, whether the reading sinks or rises. With a cycle of 8 hours, or with noise of 0.0003 on top, it was done.
3. **A batch whose yeast takes over a day to wake is `behind` an identical one.** A lager holds 1.051 for 36 hours, falls evenly to 1.011 at hour 240, is sampled at hour 320, and is closed as done. The next follows exactly the same curve, so it should have no sign. It was `behind` at each look from hour 26 to 38, and at hour 36 it was "35 hours behind the recipe's earlier ones". Its `eta` was hour 271 then, and hour 355 at hour 40, where it should be near 235. With noise of 0.0003, it was `behind` at hour 34 in 22 runs of 40. Neither batch has an ADD or an outage.
4. **Just after a long outage, a beer that's falling steadily is `stalled`, or its `eta` is two weeks early.** A lager holds 1.051 for 24 hours, and falls by 0.002 a day to 1.011 at hour 504. Its sensor is silent from hour 100 to 148. It should be `fermenting` afterward, with an `eta` near hour 490. At hour 150 the `eta` was hour 161. At hour 152 it was `stalled`, with "The gravity has hardly fallen for two warm days", though it had fallen by 0.004 in those days. At hour 153 it was `fermenting` again. An outage of 30 hours is enough. After one of 72, with noise of 0.0003, it was `stalled` for three hours.
5. **One bubble after an outage withdraws done, and a CLOSE then records that for good.** The beer is done from its sample at hour 160. Its sensor is silent from hour 200 to 206, and the first reading after that is 0.006 high. It should stay done (rule 6). It was `slowing` at 1.0170, "well above the recipe's finish", for half an hour, or for two hours with an hourly sensor. Closed at hour 206.3, it was listed as `slowing` at 1.0170. README.md allows this of foam that holds the reading, but this is a single reading.

### For the owner to decide
README.md or NOTES.md allows each of these, and I saw each happen.
- **Should one sample confirm a beer whose sensor is far below it, and has never moved?** A sensor was PLACEd at hour 3, too late for the original gravity to check it, but was really still in water, at 1.000. The beer was falling by 0.011 a day when it was sampled at 1.014 at hour 89. At hour 91 it was `done`, with no sign. *It's now `astray`.*
- **Should fruit that dissolves during an outage be a `jump`?** After `ADD` cherries at hour 170, a beer rose evenly from 1.014 to 1.029 at hour 218, and its sensor was silent from hour 175 to 211. It then finished and was sampled, but was still `unknown` at hour 391. A silence can excuse a fall, but never a rise.
- **Should STATUS ask for a sample that can't confirm the beer?** A sensor that read 0.003 high was PLACEd at hour 3, and lifted at hour 150, after the beer had gone flat. After samples of 1.011 at hours 160, 220 and 290, it still said "Take a hand sample to confirm it". One at hour 151 would have made it done. *The one at hour 160 now does. NOTES.md asks about a later one.*
- **Should a forecast follow a batch that looked infected, or one from before the recipe was changed?** One batch went on down to 1.002, and was closed as done with the sign `low`. The next, healthy one had `finish=1.0020` at hour 48, and an `eta` of hour 380 in place of 96. And after a usual batch and then `RECIPE pale 1.020 16`, a beer that had reached 1.020 still had `finish=1.0110`, and an `eta` for that.
