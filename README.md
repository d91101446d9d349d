# Finished or Just Stalled
A server that collects the readings of floating hydrometers, follows each beer's fermentation, and tells a finished batch from one that stopped too soon. Sensors report over UDP, and brewers send lines of text over TCP.

It filters out bubbles and foam, corrects each sensor against hand samples, splits the curve at additions, and compares its shape with the recipe's earlier batches. If a recipe plans its additions, it says when each can go in.

## Running it
Build it with `stet build`. Then, in bash:

    token=$(openssl rand -hex 16)
    export TOKENS=ann:$token SENSOR_KEY=$(openssl rand -hex 16)
    tmp/main --listen 127.0.0.1:7000 --sensors 127.0.0.1:7001 &
    sleep 2

    # A brewer starts a batch that was pitched an hour ago.
    exec 3<> /dev/tcp/127.0.0.1/7000
    at=$(date -u -d '1 hour ago' +%FT%TZ)
    printf '%s\n' "AUTH $token" 'RECIPE pale 1.011 16' "START fv1 pale 1.051 AT $at" "PLACE red fv1 AT $at" >&3
    head -n 4 <&3

    # Its sensor reports, and reads two points high.
    body="READING red $(date +%s) 1.0530 19.5 $(date +%s)"
    signature=$(printf %s "$body" | openssl dgst -sha256 -hmac "$SENSOR_KEY" -r | cut -c 1-64)
    echo "$body $signature" > /dev/udp/127.0.0.1/7001
    sleep 1

    echo 'STATUS fv1' >&3
    head -n 3 <&3
    kill $!

The last reply is:

    OK 2
    fv1 batch=1 recipe=pale stage=starting gravity=1.0510 temperature=19.50 finish=1.0110
    starting: The gravity hasn't begun to fall since the start or the latest addition.

TOKENS has a `name:token` for each brewer, with commas between them. SENSOR_KEY is the secret that the sensors share. The data is kept in the folder that DATA names, or else in ./data. Nothing is encrypted, so keep `--listen` on this machine or a network that you trust.

## The brewer's protocol
The first line is `AUTH token`. Each reply is `OK …` or `ERR word explanation`. Names are made of a-z, 0-9, - and _. Gravity is specific gravity, with up to four decimals, and temperature is in Celsius, with up to two.

| Command | What it does |
|-|-|
| `RECIPE name finish coldest` | Sets a recipe's expected final gravity, and the lowest temperature at which its yeast works |
| `PLAN recipe what gravity …` | Replaces a recipe's plan with up to eight additions, in order, each with the gravity that the beer should settle at before it. With none, it removes the plan. RECIPE leaves the plan alone |
| `START tank recipe gravity` | Starts a batch at this original gravity, and returns its number. It places the sensor whose home that tank is, and names it too |
| `PLACE sensor tank` | Puts a sensor in a tank, and takes it out of any other |
| `LIFT sensor` | Takes a sensor out |
| `HOME sensor tank` | Makes a tank a sensor's home, in place of whatever either had. With no tank, it removes the sensor's home. It moves nothing |
| `SAMPLE tank gravity` | Logs a hand sample, and returns the entry's number |
| `ADD tank what` | Logs an addition, such as `cherries`, and returns the entry's number |
| `SKIP tank what` | Logs that this batch won't get a planned addition, and returns the entry's number. It gets `ERR not_planned` unless a step of that name is left |
| `VOID tank entry` | Removes a mistaken sample, addition or skip |
| `CLOSE tank` | Empties the tank. If the batch was done, later ones are compared with it |

All but RECIPE, PLAN, HOME, SKIP and VOID may end with a past time, as in `AT 2027-03-01T14:30:00Z`. A START gets `ERR early` if its time is before the start, latest sample or latest addition of that tank's previous batch. It may be before that batch's CLOSE, or a SKIP.

A PLACE with a past time holds until that sensor's next recorded LIFT, or its next PLACE into another batch, and the reply is then `OK until TIME`. That move and all later ones stand. It replaces a move at exactly the same time, which corrects a wrong tank, and any PLACE into the same batch before that next move. A CLOSE isn't a move, so closing a tank that the sensor had already left doesn't end its new stay.

A query is answered by `OK n` and then n lines.

| Query | What it lists |
|-|-|
| `TANKS` | Each tank's stage, next addition, gravity, temperature, expected finish and signs of trouble |
| `STATUS tank` | The same for one tank, with a sentence on its stage and on each sign |
| `CURVE tank` | The corrected gravity and the temperature, hour by hour |
| `LOG tank` | The samples, additions and skips |
| `SENSOR name` | Where a sensor is, its latest raw reading, and its home |
| `RECIPES` | The recipes, and their plans |
| `BATCHES recipe` | How the recipe's closed batches ended |

In a tank's line, `finish` is the gravity that it's expected to end at, and `eta` is when it should get there. It can be confirmed about two days later. `compared` is how many earlier batches those rest on. With none, they come from the recipe and the latest day's fall. If the recipe has a plan, the batch's *target* takes the place of the finish in all that follows (see Planned additions).

| Stage | Meaning |
|-|-|
| `starting` | It hasn't begun to fall since its start, or since the top of the rise after its latest addition |
| `fermenting` | It's falling |
| `slowing`, `stalled` | It's well above the finish, and has hardly fallen for one day, or for two warm ones |
| `chilled` | It's too cold for its yeast, so being flat shows nothing |
| `finishing` | It's near the finish, and STATUS says whether it's still falling, hasn't had two warm, flat days yet, or has readings too noisy to show a stop |
| `unconfirmed` | It has had those days, so take a hand sample |
| `ready` | It would be done, but its plan has a step left, and STATUS says what to add |
| `done` | The sample agrees with the corrected curve |
| `unknown` | The sensor is silent or astray, or its readings have jumped |

A beer is flat when it has stayed within 0.0015 for 48 hours, and the median gravity of their second day is at most 0.0003 below that of their first. The first day has to be near the finish too.

Noise, foam or a sample that's a little out can make a slow fall look like that. So the server also compares each hour of the second day with the day before. If those falls are too scattered to show a stop, it waits until the beer typically falls at most 0.0005 in two days, which takes three or four days near the finish. A fall that the sensor sees is put down to drift only for the hours between two samples that are at least 48 hours apart and agree within 0.0005. Outside those hours, no fall is measured across a PLACE, since a sensor that's new or has been handled may read a little higher. Those days then start afresh.

A sensor may end a few points from the beer. Once its own readings have had their warm, flat days, correcting them isn't a fall, and CURVE has all of the correction by the time that they went flat:
- If the beer was `unconfirmed`, one sample that's near the finish, and within 0.004 of the sensor, makes it done.
- If it was `stalled`, that takes two samples near the finish, at least 15 minutes apart. After just one, STATUS may say that it's still falling.
- Samples from since the readings went flat hold done back if they disagree, or show a fall.
- A sample corrects nothing if the sensor was lifted or silent. One within 0.004 of it still confirms an `unconfirmed` beer, unless it's low enough, and late enough, to show a steady fall. So a beer that began to fall again after its sensor's last reading can be called done, if it has lost no more than 0.004.

**One sample can't tell that from a drift that exactly hides a slow fall,** and nor can two that are close together. Such a beer is called done, or `ready`, while it's still falling. To rule that out, sample again two days later.

Enough noise keeps the curve itself from staying within 0.0015, and then the wait is longer. One that reports only every 30 to 60 minutes can keep a finished beer waiting for weeks, so have a noisy sensor report often. This is how many of 400 simulated beers, with a bubble on one reading in ten, weren't done when they were sampled after four flat days, and after five:

| Noise (one standard deviation) | Every 5 minutes | Every 15 | Every 30 | Every 60 |
|-|-|-|-|-|
| 0.0005 | 0, 0 | 0, 0 | 4, 1 | 43, 12 |
| 0.001 | 0, 0 | 18, 2 | 228, 137 | 375, 346 |

A beer may pause near its finish and then fall again. It's `finishing` by the time that it has fallen steadily by 0.001 a day for 36 hours, or by 0.0005 a day for 48, even if it was done, and with a clean sensor about 12 hours sooner. It then needs new flat days and a new sample, even if you chill it. A fall is steady if three in five of those hours are 0.0002 lower than five hours before, or for the slower one, than ten.

Where noise leaves a fall in doubt, the beer stays done: the second day's median has to be below the first's by over four times the standard error of an hourly point. So a noisy sensor may show a fall only once the beer is 0.002 below its pause, and **with such a sensor, sample again before you package**. This is how many of 200 simulated beers, with bubbles, were still done so long into a fall, and how many that stayed flat lost done within ten days:

| Noise, and minutes between readings | 0.001 a day, after 36 and 60 hours | 0.0005 a day, after 48 and 108 | Flat |
|-|-|-|-|
| 0.0002, 15 | 0, 0 | 4, 0 | 0 |
| 0.0005, 15 | 9, 0 | 139, 2 | 0 |
| 0.001, 15 | 164, 13 | 197, 71 | 0 |
| 0.0005, 60 | 115, 3 | 179, 46 | 2 |

Foam on top of noise makes both mistakes likelier. An outage of over 12 hours can put off seeing a fall, and warming a done beer for over a day can pass for one.

Fruit can raise the gravity for days. Those hours count toward neither `slowing` nor `stalled`, nor do they put a batch `behind`. A rise is a gain of more than 0.0015 that the curve has held for more than 12 hours in a day, and anything smaller or briefer is noise or foam. That rule has limits:
- A rise is seen about 12 hours after it has gained that much. One that begins late, or is slower than about 0.0012 a day, can be `slowing` or `stalled` until then.
- Foam that clings for longer passes for a rise, and puts off `stalled` by two days. Foam on the first readings after an addition can hide the start of a rise.
- A brief peak counts only up to 0.002 above the gravity that was held, and not at all if that wasn't a rise, so `starting` can end late.

A beer that's `starting` after an addition has no `eta` if it has risen since, or if an earlier batch did. After that, its `eta` takes the earlier batches to have risen as it did, so it can be out by the difference. It's also early for a beer that falls first and rises later, until that rise.

Only cooling below the recipe's lowest temperature counts as chilling. Cooling that stays at or above it doesn't, so in RECIPE, give the lowest temperature at which you trust the yeast to finish.

The early signs of a stall are `behind` the recipe's earlier batches, and sharp `cooling`. A batch isn't behind for waking late, or for pausing, if those did too. The other signs are a `jump` that nothing explains, a sensor that's `astray`, `silent` or `uncorrected`, a `disputed` sample, and a gravity that's suspiciously `low`.

An ADD explains a `jump` that came before it only if its time is at most two hours after the jump. Foam that lets go within 12 hours is still foam, ADD or not, though it can pass for a jump if fruit raises the beer just as it comes or goes.

A sample is disputed if it's more than 0.004 below what the sensor read, as the earlier samples since its PLACE correct it. Foam and a cold crash's lift don't count toward that, and the original gravity is never disputed. A disputed sample corrects nothing and confirms nothing, so sample again or VOID it. If another is also that low, at least 15 minutes later and with no ordinary sample or move of the sensor between them, both count. If an ordinary one comes first, the disputed one stays in the log and is ignored.

## A sensor that isn't in the beer
A sensor is `astray` if it read over 0.010 below a sample that checks it in this stay, before any correction, and its own readings haven't fallen by 0.003 since its PLACE. The original gravity counts as a sample. The tank is then `unknown`, and those readings never help to make a beer done, even after a LIFT. Put the sensor in the beer, and PLACE it at that time. If the sample was wrong, VOID it.

A fall counts once it has lasted for 16 hours in a day, so that noise, bubbles and foam don't. A sensor that's in the beer, but reads that low, is astray until then. If it's placed when the fall is over, or has less than about half a day and 0.023 to go, it stays astray.

**This misses a sensor that's out of the beer in these cases:**
- No sample has checked it. The original gravity does only if its readings begin within two hours of the START.
- No sample in its stay was over 0.010 above it. So one that's PLACEd late or again, and left in water at 1.000, still lets a sample of 1.010 or less make a falling beer done.
- It's in another beer that's no more than 0.010 lower, or that's falling.
- Its readings have fallen by 0.003 for any other reason, such as drift, warming, longer foam, or a time in the beer earlier in that stay.

## Home tanks
A sensor that lives in one tank, brew after brew, needs no PLACE. Replies are indented here, and a plain `OK` is left out:

    RECIPE pale 1.011 16
    HOME red fv1
    START fv1 pale 1.051
      OK 1 sensor=red

Two weeks later, that beer is packaged, and the next one goes in:

    CLOSE fv1
    START fv1 pale 1.060
      OK 2 sensor=red
    SENSOR red
      OK 1
      red tank=fv1 heard=2027-03-15T09:45:00Z gravity=1.0600 temperature=19.00 home=fv1

The sensor is placed from the START's time, just as a PLACE would do it. So that's an ordinary stay, and a START with a past time holds it only until the sensor's next recorded move. A HOME doesn't put it in a batch that has already started.

**If the reply names no sensor, the batch has none.** The START leaves a sensor alone if it's recorded as being in another tank at that time, since it would be reading that beer. PLACE it once it's back. It also leaves one that has had its 1,000 placements.

The server can't know of a loan that you haven't recorded. If you record one after the START, its PLACE gets `OK until` the START's time, and a second PLACE at exactly that time keeps the sensor in the other tank. To use another sensor from the start, first LIFT the tank's own `AT` the START's time.

## Planned additions
A kriek's base should stop at 1.014, and its cherries take it down to 1.007. Replies are indented here, and their `OK` lines are left out:

    RECIPE kriek 1.007 16
    PLAN kriek cherries 1.014
    START fv1 kriek 1.051
    PLACE red fv1

A week later, it has been flat for three days:

    STATUS fv1
      fv1 batch=1 recipe=kriek stage=unconfirmed next=cherries gravity=1.0140 temperature=19.00 finish=1.0140
      unconfirmed: The beer looks finished. Take a hand sample to confirm it.
    SAMPLE fv1 1.014
    STATUS fv1
      fv1 batch=1 recipe=kriek stage=ready next=cherries gravity=1.0140 temperature=19.00 finish=1.0140
      ready: The beer has settled before its next addition, and a hand sample confirms it. Add cherries.
    ADD fv1 cherries

It ferments again, now with `finish=1.0070`. Six days later:

    SAMPLE fv1 1.007
    STATUS fv1
      fv1 batch=1 recipe=kriek stage=done gravity=1.0070 temperature=19.00 finish=1.0070
      done: The beer has finished, and a hand sample confirms it.

Each ADD in a batch's log takes the earliest step left with its name. Then each SKIP does the same, so an ADD overrules a SKIP. Every ADD splits the curve, planned or not, and a SKIP changes nothing in the beer. `next` is the first step that's left. The target is its gravity, or with none left, the recipe's finish. But if an unbroken run of skipped steps comes just before that, it's the gravity of the first of them. So with `SKIP fv1 cherries` in place of the ADD, that kriek is done at 1.014.

**Leaving out one step can make the later steps' gravities wrong,** and the finish too. They count on every earlier addition, and once a later step has been added, the server goes by them as they are. A stout that skips its lactose and then gets its cocoa is expected to end as high as if it had both, so a stall could pass for a finish. Correct the PLAN or the RECIPE for that batch. A change affects all of the recipe's batches that are still in their tanks, and a closed one keeps the plan that it had.

Whatever withdraws done withdraws ready. A batch that's closed as `ready` is listed as that, and later ones aren't compared with it.

While the target is a step's gravity, `finish` shows it, and `eta` is when the beer should reach it. An earlier batch counts only until it got there, or settled a little above, so the days that it waited for fruit don't. If they were all still well above it at their next addition, `eta` comes from the latest day's fall.

## Other limits
- **An unrecorded move can mix two beers with no warning.** It's noticed only as a jump, so it goes unseen if the beers are within 0.010, or if the new one is lower and the sensor was silent for an hour for each 0.002 beyond that. It also does from two hours before an ADD to three hours after.
- **A PLACE or a LIFT with a past time can take readings from a closed batch,** without asking, since that's how a forgotten move is recorded. So can a START in a sensor's home, if its time is before that tank's last CLOSE. That batch is then judged again by today's rules, and there's no way back. Nothing else changes a closed batch's verdict.
- A LIFT with a past time doesn't cancel a later LIFT, since the sensor may have been in an unrecorded tank in between. A PLACE at the later one's time replaces it.
- A cold crash withdraws done if it lifts the reading to over 0.004 above the finish. The beer is then `chilled` until a new sample corrects the sensor. An ADD of finings in the cold withdraws it too, and then it takes two more warm days.
- **A real fall can hide in a cold crash.** Some sensors read lower as they cool, so an hour doesn't count toward a steady fall if the beer is too cold for its yeast, and over 0.5 °C colder than five or ten hours before. A beer that really falls in those hours stays done until it's 0.002 below its plateau, or two samples show the fall. So can a cold one whose thermostat swings that far. A reading that sinks by over 0.002 still withdraws done, as does one that falls steadily before the beer is too cold, or once its temperature holds.
- While foam holds the reading over 0.002 from a finished beer's level, it isn't shown as done, since that could be a new fall or a move. Done returns when the foam lets go, with no new sample.
- Foam can be reported as a jump if it lets go during a steep rise after an ADD, or during an outage that ends over 12 hours after it came. So can the bubbles on a noisy sensor that reports hourly, as they were in 3 of 60 runs with noise of 0.001. To vouch for the sensor, PLACE it in the same tank at that time.
- A steady fall of up to 0.005 an hour is no jump, but a silence excuses only 0.002 an hour, so an outage of a few hours in such a fall is reported as one. With a bubble on one reading in ten, 11 of 100 such beers weren't done, mostly for a jump, if the sensor reported hourly, and none if it reported more often. With foam of up to 0.020 in the fall too, 5 to 12 weren't. Vouch for the sensor in the same way.
- A right sample can leave the curve out until the next one. A beer that's chilled while it's falling, sampled and warmed again reads low by the cold's lift, about 0.0025. Foam that reads low on a batch's first hours can leave it high by as much as the foam. A very fast fall that begins before the first reading can leave it out by an hour's fall.

## The sensor's protocol
A datagram is `READING sensor taken gravity temperature sent signature`. `taken` and `sent` are Unix times in seconds. The signature is the HMAC-SHA-256 under SENSOR_KEY, in hex, of all that comes before its space. Report every 5 to 60 minutes, and send each reading again, with a new `sent`, until it's acknowledged.

| Reply | Meaning |
|-|-|
| `OK taken` | The reading is on disk, or an earlier one from the same five minutes is |
| `ERR clock now` | `sent` is over two minutes from the server's time, which follows, or is before `taken` |
| `ERR malformed` | A field is missing or out of range, so don't send it again |
| `ERR down` | It couldn't be saved |
| none | It was lost, or its signature is wrong |

## What's proved
A curve has a *point* for each hour, made from the readings around it. Its *last segment* is the part since the latest addition, or since the start. A sensor's *stay* runs from a PLACE, or a START that places it, to its next move or the CLOSE.

A beer that's in its tank isn't called done or ready unless all of this is true of its last segment:
- Neither its last point nor its latest hand sample is more than 0.004 above its target. Either may be of any age, since done outlasts a sensor's silence.
- It has 48 hours that are flat within 0.0015, with no point too cold for the yeast and no gap of over six hours. Its last point is still within 0.002 of their end, unless it's higher and too cold.
- The median of their second day is at most 0.0003 below that of their first.
- It had stopped falling in those hours, by one of two tests. So a curve that has always fallen by 0.0005 a day is never done, though a beer whose fall the sensor didn't see can be. Finding a fall that comes after those hours is only tested.
  - More than 12 points of the second day were at most 0.0003 lower than a day before. If an outage leaves 12 or fewer to compare, all of them were.
  - Or most points of both days were at most 0.0005 lower than two days before. In either test, points that share the same earlier one count once.
- No single sample can explain a fall away, since that test is also met by what the sensor read before any correction, comparing points from the same stay. Only two samples can excuse a fall, and only for the time between them, give or take an hour. They have to be undisputed, 48 hours or more apart, and within 0.0005 of each other. The first has to be near the target, and taken once any addition had mixed in.
- Its latest sample isn't marked as disputed, was taken once those hours were over, and is within 0.002 of their end, or 0.004 if the curve has no point within two hours of it. That's the curve as the same sample has corrected it, and deciding which samples to dispute is only tested. So **no limit is proved on how far the sample is from what the sensor read**.
- The curve isn't marked as having jumped, or as having a sensor that's astray. Finding either, leaving out that sensor's readings, and deciding whether a PLACE or an ADD explains a jump, are only tested.

That a closed batch's verdict in BATCHES follows those rules too is only tested.

A batch's next step and target are those that Planned additions gives, for any plan and log:
- A tank's report never has the stage `done` while a planned addition is neither made nor skipped, and has `ready` only while one is.
- A batch that's closed with a step left isn't recorded as done, or as one to compare with. That CLOSE, or a late move, judges it by its own log and the plan that it had is only tested.
- Logging a skip never changes the target, unless a step after the one that it takes has been added.

The stage in a tank's report is judged from that batch's own curve and target:
- Each point's time, temperature and uncorrected gravity are those of saved readings, which a sensor took while it was recorded as being in that batch. That its temperature and gravity are from around its own hour is only tested.
- The last segment has only readings from two hours or more after the latest addition, and no sample from before that addition. Its latest sample is the log's latest. Earlier samples do still correct the sensor.
- Whatever moves are recorded, no reading belongs to two batches. A batch's readings were taken during its stays, even by a clock that's two minutes out.
- A PLACE holds until the next move among those that are saved for its sensor, and no reading that was taken after that move changes batches.

Of homes, this much is proved:
- Setting or removing a home changes nothing that's stored but the homes.
- A START that's refused changes nothing, so it places no sensor. Placing the tank's sensor never makes a START fail.
- A START doesn't change which readings belong to a batch in another tank, going by the moves that are recorded so far. It can take readings from its own tank's last batch, and from a loan that you haven't recorded yet (see Home tanks).

The reply to a reading or a command is made an `OK` only after the store has accepted a change. That it's the right change, and that this reply is the one sent, are only tested. Saving a reading keeps it, or an earlier one from the same five minutes, and disturbs no other. The proofs take the store's word for what it saves and reads back.

## What's only tested
Nothing has been tried on a real brewery's readings. The simulated ones have bubbles and foam, and most have noise, bias and drift too.
- That a curve leaves out no reading that it should have, and how it's smoothed and corrected.
- Which samples are disputed. Foam in a fast fall got a right one disputed in 3 runs of 200, or in 51 if the sensor also read 0.003 high.
- When a correction is put before the flat days, and that any other undisputed sample which is far from the sensor confirms nothing, because its correction tilts the curve until that isn't flat. Such a sample can be lower than the sensor by about 0.0003, or higher by 0.00075, for each day since the one before. For chilled beer, the sensor's rise since its last warm day doesn't count toward that. If no sample has checked that sensor yet, it can be 0.004 lower, or any distance higher.
- Finding jumps, and so moves that nobody recorded. A move to a beer that was 0.015 to 0.025 away, mostly in a fast fermentation, was missed in 2 or 3 runs of 100, or 6 if the sensor reported hourly. A move to a beer within 0.010 isn't seen at all, and a silence can hide a move to any lower one.
- That the saved moves are those that the brewer recorded, whatever was closed in between, when a tank is `crowded`, and when a START is `early`.
- That a START does place its tank's sensor, and leaves one that's on loan or has no room. Also which homes a HOME replaces, how they count toward the 1,000 sensors, and that no curve or stage depends on them.
- That a finished beer is called done, and a stuck one stalled. The tests take ales and lagers through to done, and ales with fruit, a change of sensor, a sensor that ends high, a very fast fall, or a cold crash before or after the sample. Those sensors report every 15 minutes, and the table above has other rates. Two bubbles together can still pass for a jump, beside an outage or on a sensor that reports hourly.
- That a beer which falls again after a pause loses done, and that a finished one keeps it, even if its reading sinks in a cold crash.
- That a base which has settled is called ready, when a SKIP is refused, and that one changes nothing but where the batch stands.
- That bubbles, foam and outages don't hide a steady fall. Enough noise still can. A simulated beer that fell by just 0.0005 a day was called done in 1 run of 500 if it was sampled daily, when its sensor drifted and its readings were out by up to 0.001. If it was sampled only when STATUS asked, that was 15 runs of 500, or 48 when 0.001 was their standard deviation. A stall within the curve's own error of 0.004 above the finish can pass for a finish.
- That a sensor in water is astray, and that one in the beer stops being so.
- That a batch which repeats an earlier one isn't `behind`, and has an `eta` within 12 hours of when that one arrived.
- Finding the rise after an addition, the other stages, the signs, the forecasts, which curve a closed batch is judged from, and the text of each reply.
- Sign-in, signatures, and that whatever was acknowledged survives a crash. The built server is killed while it's acknowledging readings and each kind of command. Power cuts and disk faults are only simulated.

Each change is also checked as it's saved, and refused if it would remove a batch or a recipe.

## Where things are
**talk**, **protocol**, **commands** and **queries** serve brewers, and **collector** and **readings** serve sensors. **state** stores raw readings and what the brewer recorded, including each sensor's home, and **sensors** says which batch a reading belongs to. A tank's report is worked out afresh each time, so a late reading or a corrected log takes effect at once. **curve** builds on **jumps**, **smoothing** and **correction**, which compares samples with **levels**, and **disputes** says which of them to believe. **paces** tells a very fast fall from a jump, **drift** keeps a correction from passing for a fall, and **astray** finds a sensor that may not be in the beer. **targets** says where a batch stands in the plan that **recipes** gives it. **completion**, **falls**, **rise** and **stages** judge the curve by that, **shapes** and **forecasts** compare it with earlier **outcomes**, and **signs**, **waits** and **reports** put it into words. **terms** defines what the claims about curves, plans and done say.
