// Predicts where and when a batch will next settle. This is only advice, and has no say in what's
// done, so a run of batches that each end a little higher can't raise the bar.
import ./curve { Curve }
import ./foam { max_foam_points }
import ./rise { max_noise }
import ./segments { Segment }
import ./shapes { Precedent, Shape, arrival_margin, mark_spacing }
import ./smoothing { median }
import ./stages { min_daily_fall }
import ./targets { Target }
import ./units { Gravity }

// Healthy batches differ by this much, mostly in how long their yeast takes to wake.
const usual_variation = 24h

// A beer that's still falling doesn't stay at about one gravity for this long.
const min_lingering = 12h

// The latest point has the gravity of a few hours before, since nothing after it can smooth it.
const smoothing_lag = 3h

pub data Forecast {
  gravity: Gravity,
  arrival: Moment?,          // none if the beer is there already, or there's no telling
  compared: Size = 0,        // the number of earlier batches that this rests on
  behind: Duration? = none,  // how far the batch trails those, if that's enough to worry about
}

// How far a batch has got in its segment.
data Progress {
  at: Moment,            // the time of its latest point
  start: Gravity?,       // what it began at, if that's known
  gravity: Gravity,      // its latest
  lowest: Gravity,       // since the top of any rise, with noise but without foam
  climb: List<Gravity>,  // one for each hour before that top in which it was still below `lowest`
  net_time: Duration,    // how long it has taken, without those hours
  has_risen: Bool,
  has_turned: Bool,
}

// What one earlier batch says of this one.
data Comparison {
  took: Duration,        // its net time to get as far as this one has
  remaining: Duration?,  // how long this one should still need, if that can be told
  final_gravity: Gravity,
  peaked: Bool,  // whether it went above its start after the addition
}

pub fn forecast(curve: Curve, target: Target, precedents: [Precedent]) -> Forecast {
  segment = curve.current()
  latest = segment.points.last() else return Forecast { gravity: target.gravity, arrival: none }
  progress = progress_of(segment)
  comparisons = precedents.filter_map(precedent => compare(curve, progress, target, precedent))
  arrival = arrival_of(segment, progress, target, comparisons)
  if comparisons.is_empty() { return Forecast { gravity: target.gravity, arrival } }

  usual = median(comparisons.map(each => each.took))
  delay = time_above(segment, progress.lowest) - usual
  is_behind = target.is_well_above(latest.gravity) and delay > max(usual_variation, usual / 2)
  Forecast {
    gravity: median(comparisons.map(each => each.final_gravity)),
    arrival,
    compared: comparisons.size,
    behind: if is_behind { delay } else { none },
  }
}

fn arrival_of(
  segment: Segment,
  progress: Progress,
  target: Target,
  comparisons: [Comparison],
) -> Moment? {
  // There's no telling how long fruit will go on raising a beer that's starting.
  is_starting = not progress.has_turned and target.is_well_above(progress.gravity)
  if is_starting and (progress.has_risen or comparisons.any(each => each.peaked)) { return none }

  estimates = comparisons.filter_map(each => each.remaining)
  if estimates.is_empty() { return extend_trend(segment, target) }
  remaining = median(estimates)
  if remaining > 0s { progress.at + remaining } else { none }
}

fn progress_of(segment: Segment) -> Progress {
  latest = segment.points[segment.points.size - 1]
  top = rise.top_of(segment)
  since_top =
    segment.points.filter(point => point.at >= top.reached).map(point => point.gravity).sorted()
  held = min(since_top.get(max_foam_points) else latest.gravity, latest.gravity)
  lowest = since_top.first_where(gravity => held - gravity <= max_noise)
    else panic("the latest is among them")
  climb = segment.points
    .filter(point => point.at < top.reached and point.gravity < lowest)
    .map(point => point.gravity)
  Progress {
    at: latest.at,
    start: segment.starting_gravity(),
    gravity: latest.gravity,
    lowest,
    net_time: latest.at - segment.from - 1h * climb.size,
    climb,
    has_risen: top.has_risen,
    has_turned: top.has_turned(latest),
  }
}

// A shape counts only the hours that were spent at a gravity or above it, and this counts them in
// the same way. So a batch can't have more of them than an earlier one that began as it has.
fn time_above(segment: Segment, gravity: Gravity) -> Duration {
  count = segment.points.count(point => point.gravity >= gravity)
  segment.points.get(count - 1).map(point => point.at - segment.from) else 0s
}

// Fermentation slows toward its end, so this is the earliest that it's likely to finish.
fn extend_trend(segment: Segment, target: Target) -> Moment? {
  latest = try segment.points.last()
  fall = try segment.daily_fall(24h)
  left = latest.gravity - target.gravity - arrival_margin
  if fall < min_daily_fall or left <= 0 { return none }
  latest.at + 24h * left.units / fall.units
}

// ## Comparing with an earlier batch
// A shape's time to a gravity leaves out the hours in which fruit was still raising the beer to it.
// So the two batches are compared by *net* times, which leave out the climb to this one's gravity.

// Where an earlier batch settled, and its shape's time to get there. That isn't known if an
// addition cut it short of the target.
data Ending { gravity: Gravity, time: Duration? }

// The net times at which an earlier batch came near this one's gravity, was exactly at it, and went
// below it, if it ever did.
data Visit { reached: Duration, exact: Duration, passed: Duration? }

fn compare(curve: Curve, progress: Progress, target: Target, precedent: Precedent) -> Comparison? {
  shape = try precedent.shape_like(curve)
  ending = ending_of(precedent, shape, target)
  gravity = equivalent(progress.gravity, progress.start, shape, target)
  lowest = equivalent(progress.lowest, progress.start, shape, target)

  // It's no guide to a gravity from before its readings began, or from after it was cut short.
  if shape.missed_start() and progress.gravity > shape.marks[0].gravity { return none }
  if ending.time is none and gravity < shape.lowest() { return none }

  // Until this one turns, it may be on either side of the earlier one's top.
  may_be_rising = shape.peaks_above_start()
    and not progress.has_turned
    and progress.gravity > ending.arrival_gravity()
  visit = Visit {
    reached: if may_be_rising { 0s } else { shape.time_to(gravity + 2 * mark_spacing) },
    exact: shape.time_to(gravity),
    passed: precedent.time_to_pass(lowest - mark_spacing, shape),
  }

  took = visit.time_to_match(progress.net_time)
  Comparison {
    took,
    remaining: ending.net_time(progress)
      .map(end => at_same_pace(end - took, took, progress.net_time)),
    final_gravity: ending.gravity,
    peaked: shape.peaks_above_start(),
  }
}

fn ending_of(precedent: Precedent, shape: Shape, target: Target) -> Ending {
  if target.is_step {
    Ending { gravity: target.gravity, time: precedent.time_to_reach(target, shape) }
  } else {
    Ending { gravity: precedent.gravity, time: precedent.arrived - shape.from }
  }
}

fn Ending.arrival_gravity(self) -> Gravity { @gravity + arrival_margin }

// Its time still has the part of its climb that was above where it arrived. That's taken to have
// been as long as this batch's.
fn Ending.net_time(self, progress: Progress) -> Duration? {
  (try @time) - 1h * progress.climb.count(gravity => gravity >= @arrival_gravity())
}

// Returns the time to hold this batch's against. It's on time for all of the visit, and if the
// earlier one lingered there, it's late only from when that left.
fn Visit.time_to_match(self, net_time: Duration) -> Duration {
  if net_time < @reached { return @exact }
  passed = @passed else return net_time
  if net_time <= passed + smoothing_lag { return net_time }
  if passed - @exact > min_lingering { passed } else { @exact }
}

// Scales what an earlier batch had left, given that this one needed `elapsed` where that `took`.
fn at_same_pace(remaining: Duration, took: Duration, elapsed: Duration) -> Duration {
  // Any earlier, a few hours' difference in waking would pass for a very different pace.
  if took >= usual_variation { remaining / (took / 1m) * (elapsed / 1m) } else { remaining }
}

// Batches start at different gravities. This returns the gravity at which the earlier one had the
// same share of its sugar left, or the same gravity if either start isn't known, or had sugar still
// to come.
fn equivalent(gravity: Gravity, known_start: Gravity?, earlier: Shape, target: Target) -> Gravity {
  start = known_start else return gravity
  if earlier.missed_start() or earlier.peaks_above_start() or not target.is_well_above(start) {
    return gravity
  }

  left = (gravity - target.gravity).mul_div_decimal(
    earlier.start - target.gravity,
    start - target.gravity,
    :half_even,
  ) else panic("gravities are small, and the start is above the finish")
  target.gravity + left
}
