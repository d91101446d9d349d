# Reviews

## 2027-01-09, independent review
I read the spec, the code and the claims, and fed the built server whole fermentations over its sockets. I tried outages, bubbles and foam at each edge of the readings, cold crashes, late sensors, unrecorded moves, mistyped years, forged and oversized datagrams, odd lines, and each gap that README.md and NOTES.md name. With 200 tanks reporting every five minutes, TANKS took 1.4 s after 30 days and 4 s after 90. I found no lost data, no panic and no way in for a stranger.

Unless it says otherwise, each case is `RECIPE pale 1.011 16` and a beer that holds 1.051 for 12 hours and falls evenly to 1.011 at hour 96. Its sensor is exact, and reports every 15 minutes. Samples are exact too.

### Bugs, worst first
All four are fixed. What's left of them is the last item below.

1. **A sample after a cold crash doesn't confirm a finished beer, and can undo done.** Sample at hour 110, cool to 2 °C from hour 156, which lifts the reading by 0.0018, and sample at hour 180. It should be done (rule 6), and it was `chilled`. With a lift of 0.003, a beer that was done since hour 160 and crashed at hour 400 became `unconfirmed` when a second sample said the same as the first.
2. **One bubble beside an outage sets aside all later readings.** The sensor is silent from hour 50 for 13 hours, and the reading before or after that is 0.015 high. The beer should be done when it's sampled at hour 200 (rule 6), and it was `unknown`, with a `jump`. Eight hours are enough, or three for an hourly sensor.
3. **A sample at the start or end of the readings skews all that follows.** With foam of 0.008 on the first four hours, a beer that stalled at 1.020 was `unconfirmed` at 1.012. With the same foam on a sample just before an ADD, a beer at 1.011 read 1.003, with the sign `low`. It takes no foam if the beer is falling fast: one that reached 1.011 at hour 60, whose sensor was placed and sampled at hour 30, read 1.0129. In both of those a later sample should have made the beer done (rule 6), and left it `finishing`.
4. **Hours that a sensor missed make a healthy beer `behind`, and its `eta` days out.** After one such batch, brew the same again and place its sensor at hour 60. At hour 66 it should be `fermenting`, with about 28 hours to go. It was `starting` and `behind`, with 79. If it's the earlier batch whose sensor was late, or silent from hour 24 to 72, the next is given 3 hours when it needs 88, or 9 when it needs 64.

### Put to the owner, and now closed
The owner had four of these changed:
- One wrong sample could make a stalled beer done. Such a sample is now disputed.
- A beer that paused near its finish and then fell again could be done. It's now `finishing`.
- An ADD ten hours after an unrecorded move cleared its `jump`. It now has to be within two hours.
- A mistyped START could go back into the tank's previous batch. It's now refused.

The rest stay as they are, and README.md gives each one's limit:
- An unrecorded move to a beer that's within 0.010, or that a silence could explain, goes unseen.
- A beer that's cooled to exactly its recipe's lowest temperature isn't chilled.
- A cold crash, or an ADD of finings in it, can withdraw done.
- A PLACE with a past time can take readings from a closed batch, for good.
- Foam can be reported as a jump, if it lets go during a steep rise or a long outage.
- A noisy hourly sensor keeps a finished beer waiting.
- A right sample can leave the curve out until the next one.
