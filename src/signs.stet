// What the brewer should know of a tank besides its stage: early signs of a stall, and reasons to
// doubt the sensor or a sample.
import ./astray { Astray }
import ./curve { Curve }
import ./foam { max_foam_time }
import ./forecasts { Forecast }
import ./segments { Segment }
import ./stages
import ./targets { Target, finish_margin }
import ./units { Celsius, Gravity, time_text }

// A fall this large within a day can make yeast settle out, even at a temperature that it works at.
const cooling_shock: Celsius = 3

pub type Sign =
  | jump(since: Moment)
  | astray(Astray)
  | silent
  | uncorrected
  | disputed(sampled: Gravity, expected: Gravity)
  | behind(Duration)
  | cooling
  | low

pub fn Sign.word(self) -> Str {
  match self {
    :jump(_) => "jump"
    :astray(_) => "astray"
    :silent => "silent"
    :uncorrected => "uncorrected"
    :disputed(_, _) => "disputed"
    :behind(_) => "behind"
    :cooling => "cooling"
    :low => "low"
  }
}

pub fn Sign.explanation(self) -> Text {
  match self {
    :jump(since) => "The gravity jumped at {time_text(since)}, and later readings are set aside. "
      + "If that wasn't foam, record what happened with PLACE, LIFT or ADD, AT that time."
    :astray(found) => "A sample was {found.sampled}, but the sensor read {found.reading}, "
      + "and hasn't shown a fall. Check that the sensor is in the beer."
    :silent => "No sensor has reported from this tank for over six hours."
    :uncorrected => "No hand sample has checked this sensor since it was placed."
    :disputed(sampled, expected) => "The latest sample is {sampled}, but the sensor read "
      + "{expected}. Sample again, at least 15 minutes after it, or VOID it."
    :behind(delay) => "This batch is {delay / 1h} hours behind the recipe's earlier ones."
    :cooling => "The beer has cooled sharply within a day, which can stall its yeast."
    :low => "The gravity is well below the recipe's finish, which can mean an infection."
  }
}

pub fn signs_of(curve: Curve, target: Target, forecast: Forecast, now: Moment) -> List<Sign> {
  segment = curve.current()
  var signs = List<Sign>()
  if curve.jumped_at is some(since) { signs.push(:jump(since)) }

  // A jump that has outlasted foam may be the sensor going into the beer.
  has_moved = curve.jumped_at is some(since) and now - since > max_foam_time
  if curve.astray is some(found) and not has_moved { signs.push(:astray(found)) }
  if not signs.is_empty() { return signs + dispute_in(curve) }
  if stages.is_silent(segment, now) { signs.push(:silent) }
  if curve.is_uncorrected { signs.push(:uncorrected) }
  signs.append(dispute_in(curve))
  if forecast.behind is some(delay) { signs.push(:behind(delay)) }

  gravity = segment.gravity() else return signs
  if target.is_well_above(gravity) and is_cooling(segment) { signs.push(:cooling) }
  if gravity < target.gravity - finish_margin { signs.push(:low) }
  signs
}

fn dispute_in(curve: Curve) -> List<Sign> {
  sample = curve.latest_sample() else return []
  if sample.standing is :disputed(expected) { [:disputed(sample.gravity, expected)] } else { [] }
}

fn is_cooling(segment: Segment) -> Bool {
  latest = segment.points.last() else return false
  segment.points.any(point => {
    latest.at - point.at <= 24h and point.temperature - latest.temperature >= cooling_shock
  })
}
