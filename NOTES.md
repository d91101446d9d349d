# Notes

## Open questions
SPEC.md gives no numbers and no protocol. These are the answers that the program uses for now.
- **How far is "well above" the expected finish?** More than 0.004.
- **What is "flat"?** Within 0.0015 for 48 hours.
- **What is "chilling"?** Being colder than the lowest temperature at which the recipe's yeast works, which the brewer gives with the recipe. A fall in temperature that stays above it doesn't count.
- **Does a cold crash undo "done"?** No, if the beer had already gone flat while it was warm.
- **What if nobody records a sensor's move?** The server can only notice a jump in gravity. A move between two beers of nearly the same gravity goes unseen until the brewer records it, which can be done afterward.

## Rules that always hold
1. A beer that sits well above its recipe's expected finish is never called done.
2. A beer that only went flat because it was chilled is never called done.
3. No beer is done until my latest hand sample confirms it.
4. Moving a sensor to another tank never mixes two batches' readings.
5. After I add fruit, nothing from before the addition can make the beer done.
6. A beer that has really finished, and that I've sampled, is called done, despite bubbles and foam.
7. Whatever the server has answered with OK survives a crash.
