// Predicts where and when a batch will next settle. This is only advice, and has no say in what's
// done, so a run of batches that each end a little higher can't raise the bar.
import ./curve { Curve, Segment }
import ./rise
import ./shapes { Precedent, Shape, arrival_margin }
import ./smoothing { median }
import ./stages { min_daily_fall }
import ./targets { Target }
import ./units { Gravity }

// Healthy batches differ by this much, mostly in how long their yeast takes to wake.
const usual_variation = 24h

pub data Forecast {
  gravity: Gravity,
  arrival: Moment?,          // none if the beer is there already, or there's no telling
  compared: Size = 0,        // the number of earlier batches that this rests on
  behind: Duration? = none,  // how far the batch trails those, if that's enough to worry about
}

// How long one earlier batch took to get as far as this one has, and how long this one should still
// need if it keeps the same pace beside it. That isn't known if an addition cut the earlier one
// short of the target.
data Comparison { took: Duration, remaining: Duration?, final_gravity: Gravity }

pub fn forecast(curve: Curve, target: Target, precedents: [Precedent]) -> Forecast {
  segment = curve.current()
  comparisons = precedents.filter_map(precedent => compare(curve, target, precedent))
  if comparisons.is_empty() {
    return Forecast { gravity: target.gravity, arrival: extend_trend(segment, target) }
  }

  latest = segment.points.last() else panic("a comparison needs a point")
  estimates = comparisons.filter_map(each => each.remaining)
  usual = median(comparisons.map(each => each.took))
  delay = latest.at - segment.from - time_rising_to(segment, latest.gravity) - usual
  is_behind = target.is_well_above(latest.gravity) and delay > max(usual_variation, usual / 2)
  Forecast {
    gravity: median(comparisons.map(each => each.final_gravity)),
    arrival: if estimates.is_empty() {
      extend_trend(segment, target)
    } else {
      remaining = median(estimates)
      if remaining > 0s { latest.at + remaining } else { none }
    },
    compared: comparisons.size,
    behind: if is_behind { delay } else { none },
  }
}

// A shape counts only the hours that were spent above a gravity, so these can't be held against
// one.
fn time_rising_to(segment: Segment, gravity: Gravity) -> Duration {
  top = rise.top_of(segment)
  1h * segment.points.count(point => point.at < top.reached and point.gravity < gravity)
}

fn compare(curve: Curve, target: Target, precedent: Precedent) -> Comparison? {
  segment = curve.current()
  latest = try segment.points.last()
  shape = try precedent.shape_like(curve)
  if shape.missed_start() and latest.gravity > shape.marks[0].gravity { return none }
  gravity = equivalent(latest.gravity, segment.starting_gravity(), shape, target)
  took = shape.time_to(gravity)
  (needed, final_gravity): (Duration?, Gravity) = if target.is_step {
    (precedent.time_to_reach(target, shape), target.gravity)
  } else {
    (precedent.arrived - shape.from, precedent.gravity)
  }

  if needed is none and gravity < shape.lowest() { return none }
  remaining = needed.map(total => at_same_pace(total - took, took, latest.at - segment.from))
  Comparison { took, remaining, final_gravity }
}

// Scales what an earlier batch had left, given that this one needed `elapsed` where that `took`.
fn at_same_pace(remaining: Duration, took: Duration, elapsed: Duration) -> Duration {
  // Any earlier, a few hours' difference in waking would pass for a very different pace.
  if took >= usual_variation { remaining / (took / 1m) * (elapsed / 1m) } else { remaining }
}

// Batches start at different gravities. This returns the gravity at which the earlier one had the
// same share of its sugar left, or the same gravity if either start isn't known.
fn equivalent(gravity: Gravity, known_start: Gravity?, earlier: Shape, target: Target) -> Gravity {
  start = known_start else return gravity
  if earlier.missed_start() or not target.is_well_above(start) { return gravity }
  left = (gravity - target.gravity).mul_div_decimal(
    earlier.start - target.gravity,
    start - target.gravity,
    :half_even,
  ) else panic("gravities are small, and the start is above the finish")
  target.gravity + left
}

// Fermentation slows toward its end, so this is the earliest that it's likely to finish.
fn extend_trend(segment: Segment, target: Target) -> Moment? {
  latest = try segment.points.last()
  fall = try segment.daily_fall(24h)
  left = latest.gravity - target.gravity - arrival_margin
  if fall < min_daily_fall or left <= 0 { return none }
  latest.at + 24h * left.units / fall.units
}
