# Finished or Just Stalled
A beer whose gravity has gone flat may have finished, or it may have stopped too soon. This server tells a brewer which. It collects the readings of a floating hydrometer in each tank, filters out bubbles and foam, and corrects them against hand samples. You can then ask for each tank's stage, its expected finish, and any sign of a stall.

Sensors report over UDP, and brewers send lines of text over TCP. It has only been tried on simulated readings, so read [Limits](#limits) before you package a beer on its word.

## Trying it
Build it with `stet build`, and then run this in bash. It starts the server, plays a week of readings from two tanks, and logs a hand sample from each.

    token=$(openssl rand -hex 16)
    export TOKENS=ann:$token SENSOR_KEY=$(openssl rand -hex 16) DATA=$(mktemp -d)
    tmp/main --listen 127.0.0.1:7000 --sensors 127.0.0.1:7001 &
    sleep 2

    exec 3<> /dev/tcp/127.0.0.1/7000
    say() { echo "$1" >&3; head -n "${2:-1}" <&3; }
    report() {
      body="READING $1 $2 $3 19 $(date +%s)"
      signature=$(printf %s "$body" | openssl dgst -sha256 -hmac "$SENSOR_KEY" -r | cut -c 1-64)
      echo "$body $signature" > /dev/udp/127.0.0.1/7001
    }

    # Two pale ales were pitched a week ago, and should end at 1.011.
    pitched=$(( $(date +%s) - 168 * 3600 ))
    at=$(date -u -d "@$pitched" +%FT%TZ)
    say "AUTH $token"
    say 'RECIPE pale 1.011 16'
    say "START fv1 pale 1.051 AT $at"; say "PLACE red fv1 AT $at"
    say "START fv2 pale 1.051 AT $at"; say "PLACE blue fv2 AT $at"

    # Both wake after 12 hours, and lose a point an hour. The second stops at 1.025.
    for hour in $(seq 168); do
      points=$(( hour < 12 ? 51 : 63 - hour ))
      report red $(( pitched + hour * 3600 )) 1.0$(( points > 11 ? points : 11 ))
      report blue $(( pitched + hour * 3600 )) 1.0$(( points > 25 ? points : 25 ))
    done
    sleep 1

    say 'SAMPLE fv1 1.011'; say 'SAMPLE fv2 1.025'
    say TANKS 3
    kill $!

The last reply is:

    OK 2
    fv1 batch=1 recipe=pale stage=done gravity=1.0110 temperature=19.00 finish=1.0110
    fv2 batch=2 recipe=pale stage=stalled gravity=1.0250 temperature=19.00 finish=1.0110

TOKENS has a `name:token` for each brewer, with commas between them. SENSOR_KEY is the secret that the sensors share, and has at least 16 characters. The data is kept in the folder that DATA names, or else in ./data. Nothing is encrypted, so keep `--listen` on this machine or a network that you trust.

## Everyday use
START a batch, PLACE a sensor in it, and look at TANKS. Once the beer has been flat for two warm days near its recipe's finish, it's `unconfirmed`. Take a SAMPLE then, and it's `done` if that agrees. CLOSE the tank when you empty it.

A connection's first line is `AUTH token`, and each reply is `OK …` or `ERR word explanation`. Names are made of a-z, 0-9, - and _. Gravity is specific gravity, with up to four decimals, and temperature is in Celsius, with up to two.

| Command | What it does |
|-|-|
| `RECIPE name finish coldest` | Sets a recipe's expected final gravity, and the lowest temperature at which you trust its yeast to finish |
| `PLAN recipe what gravity …` | Replaces a recipe's plan with up to eight additions, or with none. RECIPE leaves the plan alone |
| `START tank recipe gravity` | Starts a batch at this original gravity, and returns its number |
| `PLACE sensor tank` | Puts a sensor in a tank, and takes it out of any other |
| `LIFT sensor` | Takes a sensor out |
| `HOME sensor tank` | Makes a tank a sensor's home, in place of whatever either had. With no tank, it removes the home |
| `SAMPLE tank gravity` | Logs a hand sample, and returns the entry's number |
| `ADD tank what` | Logs an addition, such as `cherries`, and returns the entry's number. The beer then needs new flat days and a new sample |
| `SKIP tank what` | Logs that this batch won't get a planned addition that it has left, and returns the entry's number |
| `VOID tank entry` | Removes a mistaken sample, addition or skip |
| `CLOSE tank` | Empties the tank, and takes out its sensor. If the batch was done, later ones are compared with it |

To record something late, end any command but RECIPE, PLAN, HOME, SKIP or VOID with its time, as in `AT 2027-03-01T14:30:00Z`. A late PLACE holds until the sensor's next recorded move, and its reply is then `OK until TIME`.

A query is answered by `OK n` and then n lines.

| Query | What it lists |
|-|-|
| `TANKS` | Each tank's stage, next addition, gravity, temperature, forecast and signs |
| `STATUS tank` | The same for one tank, with a sentence on its stage and on each sign |
| `CURVE tank` | The corrected gravity and the temperature, hour by hour |
| `LOG tank` | The samples, additions and skips |
| `SENSOR name` | Where a sensor is, its latest raw reading, and its home |
| `RECIPES` | The recipes, and their plans |
| `BATCHES recipe` | How the recipe's closed batches ended |

In a tank's line, `finish` is the gravity that it's expected to end at, and `eta` is when it should get there, about two days before it can be confirmed. `compared` is how many earlier batches those rest on. With none, they come from the recipe and the latest day's fall.

### Stages and signs
A beer is *well above* its finish if it's over 0.004 above it, and otherwise it's *near* it.

| Stage | Meaning |
|-|-|
| `starting` | It hasn't begun to fall since its start, or since the top of the rise after its latest addition |
| `fermenting` | It's falling |
| `slowing`, `stalled` | It's well above the finish, and has hardly fallen for one day, or for two warm ones |
| `chilled` | It's below its recipe's lowest temperature, so being flat shows nothing |
| `finishing` | It's near the finish, and STATUS says whether it's still falling, hasn't had two warm, flat days yet, or has readings too noisy to show a stop |
| `unconfirmed` | It has had those days, so take a hand sample |
| `ready` | It would be done, but its plan has a step left, and STATUS says what to add |
| `done` | The latest sample agrees with the corrected curve |
| `unknown` | The sensor is silent or astray, or its readings have jumped |

| Sign | Meaning, and what to do |
|-|-|
| `behind` | It's much slower than the recipe's earlier batches, so it may stall |
| `cooling` | It has cooled by 3 °C within a day, while well above the finish, so it may stall |
| `low` | It's over 0.004 below the finish, which can mean an infection |
| `disputed` | The latest sample is over 0.004 below the sensor, and is ignored. VOID it, or sample again at least 15 minutes later. If that's as low, both count |
| `jump` | The readings changed abruptly by over 0.010, and later ones are set aside. If it wasn't foam, record the PLACE, LIFT or ADD at that time. If nothing happened, *vouch* for the sensor with a PLACE in the same tank at that time |
| `astray` | The sensor read over 0.010 below a sample or the original gravity, and hasn't shown a fall. Put it in the beer and PLACE it, or VOID the sample if that was wrong |
| `silent` | No sensor has reported for over six hours. An ADD starts those afresh |
| `uncorrected` | No sample has checked the sensor since it was placed |

### Home tanks
A sensor that lives in one tank needs no PLACE. After `HOME red fv1`, each START in fv1 places it from the START's time, and replies as in `OK 1 sensor=red`. HOME itself moves nothing.

**If the reply names no sensor, the batch has none.** That happens when the sensor is recorded as being in another tank, so PLACE it once it's back. To use another sensor from the start, first LIFT the tank's own `AT` the START's time.

### Planned additions
A plan gives a recipe's additions in order, each with the gravity that the beer should settle at before it. This kriek's base should stop at 1.014, and its cherries take it down to 1.007:

    RECIPE kriek 1.007 16
    PLAN kriek cherries 1.014

Its tank shows `next=cherries` and `finish=1.0140`. Once it has settled there and been sampled, it's `ready`. After `ADD fv1 cherries`, it shows `finish=1.0070`, and can go on to be `done`. Only a batch that's closed as done is compared with.

Each ADD takes the earliest step left with its name, and then each SKIP does the same. The batch's *target* is the gravity of the first step that's left, or with none left, the recipe's finish. If a run of skipped steps comes just before that, it's the gravity of the first of them, so without its cherries that kriek is done at 1.014. Whatever this page says of the finish goes for the target.

A change to a recipe or its plan affects the batches that are still in their tanks, and not closed ones.

## The sensor's protocol
A datagram is `READING sensor taken gravity temperature sent signature`. `taken` and `sent` are Unix times in seconds. The signature is the HMAC-SHA-256 under SENSOR_KEY, in hex, of all that comes before its space. Report every 5 to 60 minutes, and send each reading again, with a new `sent`, until it's acknowledged.

| Reply | Meaning |
|-|-|
| `OK taken` | The reading is on disk, or an earlier one from the same five minutes is |
| `ERR clock now` | `sent` is over two minutes from the server's time, which follows, or is before `taken` |
| `ERR malformed` | A field is missing or out of range, so don't send it again |
| `ERR down` | It couldn't be saved |
| none | It was lost, or its signature is wrong |

## Limits
The counts here are from simulations, with a bubble on one reading in ten. Noise is one standard deviation, and a sensor reports every 15 minutes unless it says otherwise.

### An unfinished beer can be called done
These go for `ready` too. **Before you package, take a second sample two days after the first,** to catch a fall that the sensor missed.

- **A sensor's drift can exactly hide a slow fall,** from one sample or from two that are close together. With noise of 0.001, a beer that fell by 0.0005 a day was called done in 48 runs of 500, if it was sampled only when STATUS asked. With errors of at most 0.001, that was 15 runs, or 1 if it was sampled daily.
- **One sample confirms an `unconfirmed` beer whose sensor is lifted or silent,** so it can miss a fall of up to 0.004 since the last reading. Within that, it holds done back only if it's over 0.002 lower, and both low enough and late enough to show a steady fall.
- **A done beer that falls again stays done for a while.** A fall of 0.001 a day shows within 36 hours, and one of 0.0005 within 48. But noise, foam or an outage of over 12 hours can put that off until the beer is 0.002 lower. Of 200 beers falling by 0.001 a day, 9 were still done after 36 hours with noise of 0.0005, and 164 with noise of 0.001.
- **A fall of up to 0.002 can hide in a cold crash,** or under a cold thermostat that swings by over 0.5 °C, since some sensors read lower as they cool.
- **An unrecorded move can mix two beers with no warning,** since it's noticed only as a jump.
  - It's never seen if the beers are within 0.010, or from two hours before an ADD to three hours after. A silence can hide a move to any lower beer.
  - On a sensor with noise and bubbles, a move up by 0.0105 to 0.015 is nearly always missed if both beers are falling by 0.001 an hour.
  - In a fall of 0.003 an hour or more, such a sensor misses a quarter to a half of moves up by 0.015 to 0.025. If it reports hourly, it also misses up to four in ten of those down by 0.0105 to 0.015.
- **A sensor that's out of the beer isn't always `astray`.** That takes a sample over 0.010 above it, and the original gravity counts only if the readings begin within two hours of the START. So one that's placed late and left in water lets a sample of 1.010 or less make a falling beer done. It's also missed if its readings have fallen by 0.003 for any reason, such as drift, warming or another beer's fermentation.
- **Skipping a step can let a stall pass for a finish,** since the later gravities count on every addition. A stout that skips its lactose and then gets its cocoa is expected to end as high as if it had both. Correct the PLAN or the RECIPE for that batch.
- **A stall close to the finish passes for one,** if it's within 0.004, give or take the curve's own error. So does one from cooling that stays at or above the recipe's lowest temperature.
- **Two samples that are wrongly low are believed over the sensor,** so they can make a stalled beer done.

### A finished beer can be kept waiting
- **A noisy sensor needs longer, so have it report often.** With noise of 0.001, 18 of 400 beers weren't done after four flat days. That was none with a reading every 5 minutes, 228 with one every 30, and 375 with one every 60, when the wait can be weeks. Now and then, a noisy hourly sensor also withdraws done by faking a fall.
- **Bubbles that slowly gather on a quiet sensor and let go can keep a beer `finishing` for good,** however often it's sampled. A reading that sinks or rises by 0.001 over 16 to 20 hours, again and again, is enough.
- **A `jump` can be false,** and then you have to vouch for the sensor. It can come from fruit that dissolves during an outage, an outage of a few hours in a very fast fall, or two bubbles together. It can also come from foam that comes or goes in a steep rise, a very fast fall or a long outage. Up to 12 of 100 very fast beers weren't done, with foam or an hourly sensor, mostly for a jump.
- **A PLACE in the same tank drops the sensor's correction,** which can withdraw done until you sample again.
- **A cold crash withdraws done if it lifts the reading well above the finish,** until you sample again. An ADD of finings in the cold withdraws it for two more warm days, and warming a done beer for over a day can pass for a new fall.
- **Foam withdraws done while it holds the reading over 0.002 from the beer's level.** So does one bubble just after an outage, for up to two hours. A CLOSE in that time records the wrong stage for good.
- **Foam in a fast fall can get a right sample disputed.** It did in 3 runs of 200, or in 51 if the sensor also read 0.003 high.
- **A sensor in the beer that reads over 0.010 low is `astray`** until its fall has lasted 16 hours. It stays so if it's placed too late to see that.

### A stage, a gravity or a forecast can be wrong
- For a few hours after an outage of 30 hours or more, a beer that's falling slowly can be `stalled`, or have an `eta` that's weeks early.
- Fruit's rise is seen about 12 hours after it has gained 0.0015, so one that's late or slow can be `slowing` or `stalled` until then. Foam can hide the start of a rise, and if it clings for over 12 hours it passes for one, which puts off `stalled` by two days. After a brief peak, `starting` can end late.
- Even a right sample can leave the curve out until the next one. That happens if the beer is chilled while it's falling and then warmed again, if foam reads low in its first hours, or if a very fast fall begins before the first reading.
- Forecasts count the days that an earlier batch waited for an unplanned ADD. They also follow one that was infected, or that was brewed before the recipe changed.
- After fruit, `eta` takes earlier batches to have risen as this one did. It's early for a beer that falls first and rises later.

### A late record can be hard to undo
- A late PLACE or LIFT, or a late START in a sensor's home, can take readings from a closed batch without asking. That batch is then judged again, and there's no way back.
- A late START can name a sensor whose stay is already over, because of a later move. Check it with SENSOR.
- A LIFT can't go back beyond the sensor's latest placement, so a START in its home blocks an earlier LIFT. Nor does a LIFT cancel a later one, though a PLACE at that one's time replaces it.
- A START ends a loan that you record only afterward. A second PLACE, at exactly the START's time, keeps the sensor in the other tank.

## What's proved
The compiler proves the following for every input. A curve has a *point* for each hour, made from the readings around it, and its *last segment* is the part since the latest addition, or since the start. A sensor's *stay* runs from its placement to its next move or the CLOSE.

**A beer in its tank isn't called done or ready unless all of this is true of its last segment:**
- Neither its last point nor its latest sample is more than 0.004 above its target. Either may be of any age.
- It has 48 hours that are flat within 0.0015, with no point too cold for the yeast and no gap of over six hours. Its last point is still within 0.002 of their end, unless it's higher and too cold.
- It had stopped falling in those hours. The median of their second day is at most 0.0003 below that of their first. And over 12 points of the second day (or all, if no more can be compared) fell by at most 0.0003 in a day, or most points of both days fell by at most 0.0005 in two. So a curve that has always fallen by 0.0005 a day is never done.
- That test of its points is also met by what the sensor read before any correction, so no single sample can explain a fall away. Only two undisputed samples can, if they're 48 hours or more apart and agree within 0.0005, and only for about the time between them.
- Its latest sample isn't marked as disputed, was taken once those hours were over, and is within 0.002 of their end, or 0.004 if no point is within two hours of it. That's the curve as the same sample has corrected it, so no limit is proved on how far the sample is from what the sensor read.
- The curve isn't marked as having jumped, or as having a sensor that's astray.

**A tank's stage is judged from that batch's own curve and target:**
- Each point's time, temperature and uncorrected gravity are those of saved readings, from a sensor that was recorded as being in that batch.
- The last segment has only readings from two hours or more after the latest addition, and no sample from before that addition. Its latest sample is the log's latest. Earlier samples do still correct the sensor.
- Whatever moves are recorded, no reading belongs to two batches. A batch's readings were taken during its stays, even by a clock that's two minutes out.
- A PLACE holds until the sensor's next saved move, and no reading from after that move changes batches.

**A batch's next step and target are those that Planned additions gives.** A tank is never `done` while a planned addition is neither made nor skipped, and is `ready` only while one is. A batch that's closed with a step left isn't recorded as done, or as one to compare with. A skip never changes the target, unless a later step has been added.

**HOME changes nothing that's stored but the homes.** Placing a tank's sensor never makes a START fail, and a START that's refused changes nothing. No START changes which readings belong to a batch in another tank, going by the moves that are recorded so far.

**A reading or a command gets an `OK` only after the store has accepted a change.** Saving a reading keeps it, or an earlier one from the same five minutes, and disturbs no other. The proofs take the store's word for what it saves and reads back.

## What's only tested
Everything else is only tested, on simulated sensors with bubbles, foam, noise, bias and drift. That includes:
- That a finished beer is called done and stays so, that a stuck one is stalled, and that a settled base is ready.
- Finding a jump, a sensor that's astray, a sample to dispute, and a fall that comes after the flat hours.
- How a curve is smoothed and corrected, that each point is from around its own hour, and that no reading is wrongly left out.
- That the saved moves are those that you recorded, and that a START places its tank's sensor.
- A closed batch's verdict, including which curve, log and plan it's judged by.
- The other stages, the signs, the forecasts, and when a command is refused.
- Sign-in, signatures, that each change is the right one, and the text and sending of each reply.
- That whatever was acknowledged survives a crash. The built server is killed as it works, but power cuts and disk faults are only simulated.

Each change is also checked as it's saved, and refused if it would remove a batch or a recipe.

## Where things are
NOTES.md has the rules that must always hold, and the finer ones that this page leaves out. To check a change, run `stet prove --thorough`, and then `stet test --thorough --scripts`. A tank's report is worked out afresh from the raw readings each time, by these modules in src/:

| Job | Modules |
|-|-|
| Serving brewers and sensors | talk, protocol, commands, queries, collector, readings |
| Storing what was recorded | state, batches, recipes, sensors, outcomes |
| Turning one stay's readings into points | tracks, jumps, paces, foam, smoothing |
| Correcting those, to build the curve | curve, segments, correction, levels, disputes, astray, drift |
| Judging the curve | stages, targets, completion, plateaus, confirmation, falls, rise |
| Forecasting, and putting it into words | forecasts, shapes, signs, waits, reports |
| Defining what the claims say, apart from the code | terms |
