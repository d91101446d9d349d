// Whole fermentations, in which the test knows the beer's true gravity and the server sees only a
// bad sensor and a brewer's samples.
import random
import ./brewery { Brewery, finished, hour, with_sensor }
import ./units { Gravity, MeasuredGravity, time_text }

// Gravities here are in points, so 51 is 1.051. The beer falls toward `end`, and stops if it's
// chilled.
data Beer { end: F64, pace: F64, chilled_at: F64 = F64.infinity() }

fn Beer.points_at(self, hours: F64) -> F64 {
  working = max(min(hours, @chilled_at) - 12, 0)
  @end + (51 - @end) * (-(working / @pace).pow(1.5)).exp()
}

fn gravity_of(points: F64) -> MeasuredGravity {
  Gravity.from_float(1 + points / 1000, :half_even) else panic("it's a number")
}

fn between(edit rng: random.Rng, low: F64, high: F64) -> F64 { low + (high - low) * rng.float() }

// One reading in ten has a bubble on it.
fn noise(edit rng: random.Rng) -> F64 {
  between(edit rng, -1, 1) + (if rng.below(10) == 0 { between(edit rng, -15, 15) } else { 0 })
}

data Day { stage: Text, points_left: F64 }

// Ferments the beer for twenty days. The sensor is off by up to three points, drifts by two more,
// is knocked about by bubbles, and is caught in foam twice. The brewer looks once a day, and takes
// a sample when asked to, or every day if `is_eager`.
fn ferment(beer: Beer, edit rng: random.Rng, is_eager: Bool) -> List<Day> {
  var brewery = with_sensor(), days = List<Day>()
  bias = between(edit rng, -3, 3)
  drift = between(edit rng, -2, 2) / 480
  foam = between(edit rng, -20, 20)
  foam_hours = [between(edit rng, 20, 90), between(edit rng, 100, 250)]
  for step in 0..20 * 96 {
    hours = F64(step) / 4
    truth = beer.points_at(hours)
    var error = bias + drift * hours + noise(edit rng)
    if foam_hours.any(from => from <= hours < from + 6) { error += foam }
    brewery.report(gravity_of(truth + error), if hours >= beer.chilled_at { 4 } else { 19 })
    if step % 96 != 95 { continue }

    if is_eager or brewery.stage_name() == "unconfirmed" {
      brewery.run(["SAMPLE fv1 {gravity_of((truth * 2).round() / 2)}"])
    }

    days.push(Day { stage: brewery.stage_name(), points_left: truth - beer.end })
  }

  days
}

fn Brewery.stage_name(edit self) -> Text {
  reply = @send("TANKS")
  field = reply.words().first_where(word => word.starts_with("stage=")) else panic("no stage")
  field.trim_prefix("stage=")
}

test "a healthy beer ends up done, never too soon, and is never called stalled" {
  set_time_limit(120s)
  var rng = random.new(u64(each(0..300)))
  beer = Beer { end: between(edit rng, 9, 13), pace: between(edit rng, 35, 80) }
  days = ferment(beer, edit rng, each(false, true))
  expect days[days.size - 1].stage == "done"
  expect days.all(day => day.stage != "done" or day.points_left < 1)
  expect days.all(day => day.stage != "stalled")
}

test "a beer that stops high ends up stalled, and is never done" {
  set_time_limit(120s)
  var rng = random.new(u64(each(0..300)))
  beer = Beer { end: between(edit rng, 19, 35), pace: between(edit rng, 35, 80) }
  days = ferment(beer, edit rng, each(false, true))
  expect days[days.size - 1].stage == "stalled"
  expect days.all(day => day.stage != "done")
}

test "a beer that's chilled while it's still falling is never done" {
  set_time_limit(120s)
  var rng = random.new(u64(each(0..300)))
  beer = Beer { end: 9, pace: 60, chilled_at: between(edit rng, 60, 150) }
  days = ferment(beer, edit rng, true)
  expect days[days.size - 1].stage == "chilled"
  expect days.all(day => day.stage != "done" and day.stage != "unconfirmed")
}

test "a bubbling sensor that's moved without a word adds nothing to its old batch" {
  var rng = random.new(u64(each(0..300))), brewery = with_sensor()
  other_beer = each(36.0, 66.0)
  for step in 0..4 * 96 {
    brewery.report(gravity_of((if step < 96 { 51 } else { other_beer }) + noise(edit rng)))
  }

  curve = brewery.state.curve(brewery.state.batch_in("fv1"))
  expect curve.jumped_at is some(at) and (at - hour(24)).abs() <= 2h
  expect curve.current().points.all(point => point.at < hour(26))
}

type Hours = Int where 0 <= it <= 60
type Action = sample(MeasuredGravity) | add | lift | place | refill

type Step =
  | readings(Hours, MeasuredGravity, units.Temperature)
  | silence(Hours)
  | act(Action, hours_ago: Hours)

test "no readings or commands, however odd, break a report" (steps: List<Step>) {
  var brewery = finished()
  for step in steps {
    match step {
      :readings(hours, gravity, temperature) => brewery.hold(hours, gravity, temperature)
      :silence(hours) => brewery.now += 1h * hours
      :act(action, hours_ago) => {
        for line in action.lines() {
          _ = brewery.send("{line} AT {time_text(brewery.now - 1h * hours_ago)}")
        }
      }
    }
  }

  brewery.run(["STATUS fv1", "CURVE fv1", "BATCHES pale"])
}

fn Action.lines(self) -> List<Text> {
  match self {
    :sample(gravity) => ["SAMPLE fv1 {gravity}"]
    :add => ["ADD fv1 cherries"]
    :lift => ["LIFT red"]
    :place => ["PLACE red fv1"]
    :refill => ["CLOSE fv1", "START fv1 pale 1.051", "PLACE red fv1"]
  }
}

test "a start with a mistyped year doesn't break a report" {
  var brewery = finished()
  brewery.run(["CLOSE fv1", "START fv1 pale 1.051 AT 0027-03-01T00:00:00Z", "PLACE red fv1"])
  brewery.fall(24, 1.051, 1.043)
  expect brewery.send("TANKS").ends_with("signs=uncorrected,behind")
}
