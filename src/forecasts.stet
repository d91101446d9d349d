// Predicts where and when a batch will next settle. This is only advice, and has no say in what's
// done, so a run of batches that each end a little higher can't raise the bar.
import ./curve { Curve }
import ./foam { max_foam_points }
import ./rise { max_noise }
import ./segments { Segment }
import ./shapes { Precedent, Shape, arrival_margin, mark_spacing }
import ./smoothing { median }
import ./stages { min_daily_fall, starting_fall }
import ./targets { Target }
import ./units { Gravity }

// Healthy batches differ by this much, mostly in how long their yeast takes to wake.
const usual_variation = 24h

// A beer that's still falling doesn't stay at about one gravity for this long.
const min_lingering = 12h

// The latest point has the gravity of a few hours before, since nothing after it can smooth it.
const smoothing_lag = 3h

pub data Forecast {
  gravity: Gravity,
  arrival: Moment?,          // none if the beer is there already, or there's no telling
  compared: Size = 0,        // the number of earlier batches that this rests on
  behind: Duration? = none,  // how far the batch trails those, if that's enough to worry about
}

// How long one earlier batch took to get as far as this one has, and how long this one should still
// need if it keeps the same pace beside it. That isn't known if an addition cut the earlier one
// short of the target.
data Comparison { took: Duration, remaining: Duration?, final_gravity: Gravity, rose: Bool }

// How far a batch has got in its segment.
data Progress {
  gravity: Gravity,  // its latest
  lowest: Gravity,   // since the top of any rise, with noise but without foam
  elapsed: Duration,
  rise: List<Gravity>,  // one for each hour before that top
  has_risen: Bool,
  has_turned: Bool,  // whether it has begun to fall from there
}

pub fn forecast(curve: Curve, target: Target, precedents: [Precedent]) -> Forecast {
  segment = curve.current()
  latest = segment.points.last() else return Forecast { gravity: target.gravity, arrival: none }
  progress = progress_of(segment)
  comparisons = precedents.filter_map(precedent => compare(curve, progress, target, precedent))
  arrival = arrival_of(segment, progress, target, comparisons)
  if comparisons.is_empty() { return Forecast { gravity: target.gravity, arrival } }

  usual = median(comparisons.map(each => each.took))
  delay = time_above(segment, progress.lowest) - usual
  is_behind = target.is_well_above(latest.gravity) and delay > max(usual_variation, usual / 2)
  Forecast {
    gravity: median(comparisons.map(each => each.final_gravity)),
    arrival,
    compared: comparisons.size,
    behind: if is_behind { delay } else { none },
  }
}

fn arrival_of(
  segment: Segment,
  progress: Progress,
  target: Target,
  comparisons: [Comparison],
) -> Moment? {
  // There's no telling how long fruit will go on raising a beer that's starting.
  is_starting = not progress.has_turned and target.is_well_above(progress.gravity)
  if is_starting and (progress.has_risen or comparisons.any(each => each.rose)) { return none }

  estimates = comparisons.filter_map(each => each.remaining)
  if estimates.is_empty() { return extend_trend(segment, target) }
  remaining = median(estimates)
  if remaining > 0s { segment.from + progress.elapsed + remaining } else { none }
}

fn progress_of(segment: Segment) -> Progress {
  latest = segment.points[segment.points.size - 1]
  top = rise.top_of(segment)
  since_top =
    segment.points.filter(point => point.at >= top.reached).map(point => point.gravity).sorted()
  held = min(since_top.get(max_foam_points) else latest.gravity, latest.gravity)
  lowest = since_top.first_where(gravity => held - gravity <= max_noise)
    else panic("the latest is among them")
  Progress {
    gravity: latest.gravity,
    lowest,
    elapsed: latest.at - segment.from,
    rise: segment.points.filter(point => point.at < top.reached).map(point => point.gravity),
    has_risen: top.has_risen,
    has_turned: top.peak.gravity - latest.gravity >= starting_fall,
  }
}

fn Progress.time_rising_to(self, gravity: Gravity) -> Duration {
  1h * @rise.count(earlier => earlier < gravity)
}

// A shape counts only the hours that were spent at a gravity or above it, and this counts them in
// the same way. So a batch can't have more of them than an earlier one that began as it has.
fn time_above(segment: Segment, gravity: Gravity) -> Duration {
  count = segment.points.count(point => point.gravity >= gravity)
  segment.points.get(count - 1).map(point => point.at - segment.from) else 0s
}

fn compare(curve: Curve, progress: Progress, target: Target, precedent: Precedent) -> Comparison? {
  start = curve.current().starting_gravity()
  shape = try precedent.shape_like(curve)
  if shape.missed_start() and progress.gravity > shape.marks[0].gravity { return none }
  gravity = equivalent(progress.gravity, start, shape, target)
  lowest = equivalent(progress.lowest, start, shape, target)
  (needed, final_gravity): (Duration?, Gravity) = if target.is_step {
    (precedent.time_to_reach(target, shape), target.gravity)
  } else {
    (precedent.arrived - shape.from, precedent.gravity)
  }

  if needed is none and gravity < shape.lowest() { return none }

  // A shape leaves out the hours in which the beer was rising to a gravity, so this batch's are
  // left out too. Until it turns, it may be on either side of the earlier one's top.
  rising = progress.time_rising_to(progress.lowest)
  arrival = final_gravity + arrival_margin
  may_be_rising = shape.rose() and not progress.has_turned and progress.gravity > arrival
  took = time_to_match(
    progress.elapsed - rising,
    reached: if may_be_rising { 0s } else { shape.time_to(gravity + 2 * mark_spacing) },
    exact: shape.time_to(gravity),
    passed: precedent.time_to_pass(lowest - mark_spacing, shape) else progress.elapsed,
  )

  // What the earlier one needed does count its rise, which is taken to have been like this one's.
  past = took + max(rising - progress.time_rising_to(arrival), 0s)
  remaining = needed.map(total => at_same_pace(total - past, took, progress.elapsed - rising))
  Comparison { took, remaining, final_gravity, rose: shape.rose() }
}

// An earlier batch was at about this one's gravity from `reached` until `passed`, and this one is
// on time for all of that. If the earlier one lingered there, this one is late only from when that
// left.
fn time_to_match(
  elapsed: Duration,
  reached: Duration,
  exact: Duration,
  passed: Duration,
) -> Duration {
  if reached <= elapsed <= passed + smoothing_lag { return elapsed }
  if elapsed > passed and passed - exact > min_lingering { passed } else { exact }
}

// Scales what an earlier batch had left, given that this one needed `elapsed` where that `took`.
fn at_same_pace(remaining: Duration, took: Duration, elapsed: Duration) -> Duration {
  // Any earlier, a few hours' difference in waking would pass for a very different pace.
  if took >= usual_variation { remaining / (took / 1m) * (elapsed / 1m) } else { remaining }
}

// Batches start at different gravities. This returns the gravity at which the earlier one had the
// same share of its sugar left, or the same gravity if either start isn't known, or had sugar still
// to come.
fn equivalent(gravity: Gravity, known_start: Gravity?, earlier: Shape, target: Target) -> Gravity {
  start = known_start else return gravity
  if earlier.missed_start() or earlier.rose() or not target.is_well_above(start) { return gravity }
  left = (gravity - target.gravity).mul_div_decimal(
    earlier.start - target.gravity,
    start - target.gravity,
    :half_even,
  ) else panic("gravities are small, and the start is above the finish")
  target.gravity + left
}

// Fermentation slows toward its end, so this is the earliest that it's likely to finish.
fn extend_trend(segment: Segment, target: Target) -> Moment? {
  latest = try segment.points.last()
  fall = try segment.daily_fall(24h)
  left = latest.gravity - target.gravity - arrival_margin
  if fall < min_daily_fall or left <= 0 { return none }
  latest.at + 24h * left.units / fall.units
}
