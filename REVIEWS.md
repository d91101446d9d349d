# Reviews

## 2027-01-09, independent review
I read the spec, the code and the claims, and fed the built server whole fermentations over its sockets. I tried outages, bubbles and foam at each edge of the readings, cold crashes, late sensors, unrecorded moves, mistyped years, forged and oversized datagrams, odd lines, and each gap that README.md and NOTES.md name. With 200 tanks reporting every five minutes, TANKS took 1.4 s after 30 days and 4 s after 90. I found no lost data, no panic and no way in for a stranger.

Unless it says otherwise, each case is `RECIPE pale 1.011 16` and a beer that holds 1.051 for 12 hours and falls evenly to 1.011 at hour 96. Its sensor is exact, and reports every 15 minutes. Samples are exact too.

### Bugs, worst first
All four are fixed. What's left of them is the last item for the owner.

1. **A sample after a cold crash doesn't confirm a finished beer, and can undo done.** Sample at hour 110, cool to 2 °C from hour 156, which lifts the reading by 0.0018, and sample at hour 180. It should be done (rule 6), and it was `chilled`. With a lift of 0.003, a beer that was done since hour 160 and crashed at hour 400 became `unconfirmed` when a second sample said the same as the first.
2. **One bubble beside an outage sets aside all later readings.** The sensor is silent from hour 50 for 13 hours, and the reading before or after that is 0.015 high. The beer should be done when it's sampled at hour 200 (rule 6), and it was `unknown`, with a `jump`. Eight hours are enough, or three for an hourly sensor.
3. **A sample at the start or end of the readings skews all that follows.** With foam of 0.008 on the first four hours, a beer that stalled at 1.020 was `unconfirmed` at 1.012. With the same foam on a sample just before an ADD, a beer at 1.011 read 1.003, with the sign `low`. It takes no foam if the beer is falling fast: one that reached 1.011 at hour 60, whose sensor was placed and sampled at hour 30, read 1.0129. In both of those a later sample should have made the beer done (rule 6), and left it `finishing`.
4. **Hours that a sensor missed make a healthy beer `behind`, and its `eta` days out.** After one such batch, brew the same again and place its sensor at hour 60. At hour 66 it should be `fermenting`, with about 28 hours to go. It was `starting` and `behind`, with 79. If it's the earlier batch whose sensor was late, or silent from hour 24 to 72, the next is given 3 hours when it needs 88, or 9 when it needs 64.

### For the owner to decide
I saw each of these. The program does what its notes or comments intend, but each could hurt.
- **One wrong sample can make a stalled beer done.** A sensor that reads a flat 1.025, and a sample of 1.011, gave done. The sensor only has to have been placed three hours after START, and not sampled since. Should a large correction need a second sample, and how large?
- **An unrecorded move can mix two beers without a warning.** A stalled beer became `unconfirmed` on another beer's readings when that beer was 0.009 lower, or 0.014 lower with three silent hours in between. It did too when an ADD of hops, ten hours after the move, cleared a `jump` that had been reported. Catching those would mean more false jumps to vouch for.
- **A beer that pauses near its finish and then falls again can be done.** It was, on its first sample, 40 hours into a fall of 0.001 a day. And two samples that agreed during the pause are trusted for good, so ten days later one sample that was 0.003 high hid a fall of 0.0006 a day.
- **A beer that's cooled to exactly its recipe's lowest temperature isn't chilled.** One that stopped at 1.0145 as it went from 22 °C to 16 was done.
- **A cold crash can withdraw done.** A beer at 1.014 that read 1.016 in the cold was `chilled` until it was sampled again. An ADD of finings in the cold withdraws it until the beer has had two more warm days.
- **A mistyped time can spoil a closed batch for good.** START and PLACE with a time inside the tank's previous batch took that batch's readings, and turned it from done to `unknown`. Nothing can give them back.
- **Foam can still be reported as a jump,** if it lets go during a steep rise after an ADD, or during an outage that ends over 12 hours after it came. The brewer is told, and has to vouch for the sensor.
- **A noisy hourly sensor keeps a finished beer waiting.** With noise of 0.001, 11 of 60 were done after five flat days, and 3 had a false jump.
- **A right sample can still leave the curve out until the next one.** A beer that was chilled to 2 °C while it was falling, sampled, and warmed again read 0.0025 low, so a stall at 1.017 was `unconfirmed`. Foam that reads low on a batch's first hours left its curve 0.004 high. Neither made a beer done.
