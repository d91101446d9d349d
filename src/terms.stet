// The terms that the claims about done are stated in. They share no constant or helper with the
// code, so that a slip in the code can't change what's claimed of it.
import ./batches { Batch, Entry }
import ./correction { Sample }
import ./curve { Stint }
import ./falls { Pause }
import ./readings { Reading }
import ./recipes { Step }
import ./segments { Segment }
import ./smoothing { Point }
import ./targets { Target }
import ./units { Gravity, Name }

// Whether the points from `first` to `last` are a plateau.
pub spec fn is_warm_and_flat(points: [Point], first: Int, last: Int, target: Target) -> Bool {
  0 <= first < last < points.size
    and points[last].at - points[first].at >= 48h
    and every i in first..=last { points[i].temperature >= target.recipe.coldest }
    and every i in first + 1..=last { points[i].at - points[i - 1].at <= 6h }
    and every i in first..=last {
      every j in first..=last { points[i].gravity - points[j].gravity <= 0.0015 }
    }
}

// Whether the gravity, at some point from `first` to `last`, had fallen by less than 0.0005 a day
// over the day before, or over the two.
pub spec fn has_eased(points: [Point], first: Int, last: Int) -> Bool {
  fell_at_most(points, first, last, 24h, 0.0004) or fell_at_most(points, first, last, 48h, 0.0009)
}

pub spec fn fell_at_most(
  points: [Point],
  first: Int,
  last: Int,
  period: Duration,
  fall: Gravity,
) -> Bool {
  0 <= first and last < points.size and any later in first..=last {
    any earlier in 0..later {
      points[later].at - points[earlier + 1].at < period <= points[later].at - points[earlier].at
        and points[earlier].gravity - points[later].gravity <= fall
    }
  }
}

// Whether the median gravity of the plateau's second day is at most 0.0003 below that of its first.
pub spec fn has_level_days(points: [Point], first: Int, last: Int) -> Bool {
  if not (0 <= first < last < points.size) { return false }
  first_day = day_around(points[first..last + 1], points[first].at)
  second_day = day_around(points[first..last + 1], points[last].at)
  any earlier in first_day {
    any later in second_day {
      is_median(first_day, earlier) and is_median(second_day, later) and earlier - later <= 0.0003
    }
  }
}

pub spec fn day_around(points: [Point], at: Moment) -> [Gravity] {
  points.filter(point => -24h <= point.at - at <= 24h).map(point => point.gravity)
}

// Of two middle values, only the greater is the median.
pub spec fn is_median(values: [Gravity], middle: Gravity) -> Bool {
  2 * values.count(value => value <= middle) > values.size
    and 2 * values.count(value => value >= middle) >= values.size
}

// Whether the beer had stopped, and hadn't just paused for a moment. Over 12 of the second day's
// points had fallen by at most 0.0003 in a day, or all of them if there are no more, or else most
// of the plateau's had fallen by at most 0.0005 in two.
pub spec fn has_small_falls(points: [Point], first: Int, last: Int, pauses: [Pause]) -> Bool {
  daily = falls(points, first, last, last + 1, 24h, pauses)
  longer = falls(points, first, last, last + 1, 48h, pauses)
  count_within(daily, 3) > min(12, max(daily.size - 1, 0))
    or 2 * count_within(longer, 5) > longer.size
}

pub spec fn count_within(amounts: [Int], limit: Int) -> Int {
  amounts.count(amount => amount <= limit)
}

// The falls, in units of 0.0001, of the points before `until` in the plateau's last period.
pub spec fn falls(
  points: [Point],
  first: Int,
  last: Int,
  until: Int,
  period: Duration,
  pauses: [Pause],
) -> [Int] {
  opaque

  range_list(first, until)
    .filter(later => is_compared(points, first, last, later, period))
    .map(later => fall_to(points, later, period, pauses))
}

// After an outage, several points have the same start, and only the first of them counts.
pub spec fn is_compared(
  points: [Point],
  first: Int,
  last: Int,
  later: Int,
  period: Duration,
) -> Bool {
  0 <= first <= later <= last < points.size
    and points[last].at - points[later].at <= period
    and (later == first
      or points[last].at - points[later - 1].at > period
      or start_of(points, later - 1, period) != start_of(points, later, period))
}

// The position of the latest point that's at least this long before another, or -1.
pub spec fn start_of(points: [Point], later: Int, period: Duration) -> Int {
  if not (0 <= later < points.size) { return -1 }
  points[..later].find_last_where(point => points[later].at - point.at >= period) else -1
}

// How far the curve fell in the period before a point. Unless both points are within an hour of one
// pause, the fall in what the sensor really read counts if that's greater, since no sample can have
// bent that, and both have to be from one stay. A fall that can't be told counts as a large one.
pub spec fn fall_to(points: [Point], later: Int, period: Duration, pauses: [Pause]) -> Int {
  earlier = start_of(points, later, period)
  if not (0 <= earlier < later < points.size) { return 10_000 }
  trusts_drift = any pause in pauses {
    pause.from - points[earlier].at <= 1h and points[later].at - pause.until <= 1h
  }

  if points[earlier].stay != points[later].stay and not trusts_drift { return 10_000 }
  by_curve = points[earlier].gravity.units - points[later].gravity.units
  by_sensor = as_read(points[earlier]) - as_read(points[later])
  if trusts_drift { by_curve } else { max(by_curve, by_sensor) }
}

// A point's gravity before any sample corrected it, in units of 0.0001.
pub spec fn as_read(point: Point) -> Int { point.gravity.units - point.correction.units }

// Whether the pause runs between two samples that agree within 0.0005, though they're 48 hours or
// more apart. The first has to be near the finish, and taken once any addition had mixed in.
// Neither may be disputed.
pub spec fn is_shown_by_hand(pause: Pause, part: Segment, target: Target) -> Bool {
  pause.until - pause.from >= 48h and any earlier in part.samples {
    earlier.at == pause.from
      and (part.addition is none or earlier.at - part.from >= 2h)
      and earlier.gravity <= target.gravity + 0.004
      and earlier.standing is not :disputed(_)
      and any later in part.samples {
        later.at == pause.until
          and later.standing is not :disputed(_)
          and -0.0005 <= earlier.gravity - later.gravity <= 0.0005
      }
  }
}

// Whether the sensor's own readings had stopped falling, but for hours in which two samples show
// that it drifted.
pub spec fn has_settled(part: Segment, first: Int, last: Int, target: Target) -> Bool {
  any pauses: List<Pause> {
    has_small_falls(part.points, first, last, pauses)
      and every pause in pauses { is_shown_by_hand(pause, part, target) }
  }
}

// ## Where a batch stands in its plan

pub spec fn steps_of(what: Name, plan: [Step]) -> Int { plan.count(step => step.what == what) }

pub spec fn additions_of(what: Name, log: [Entry]) -> Int {
  log.count(entry => entry.event is :addition(name) and name == what)
}

pub spec fn skips_of(what: Name, log: [Entry]) -> Int {
  log.count(entry => entry.event is :skip(name) and name == what)
}

// Whether each planned addition has been made or skipped, as often as it's planned.
pub spec fn is_carried_out(plan: [Step], log: [Entry]) -> Bool {
  every step in plan {
    steps_of(step.what, plan) <= additions_of(step.what, log) + skips_of(step.what, log)
  }
}

// A step is added if there are more additions of its name than earlier steps to take them.
pub spec fn is_added(plan: [Step], i: Int, log: [Entry]) -> Bool {
  0 <= i < plan.size and steps_of(plan[i].what, plan[..i]) < additions_of(plan[i].what, log)
}

pub spec fn is_left(plan: [Step], i: Int, log: [Entry]) -> Bool {
  0 <= i < plan.size
    and steps_of(plan[i].what, plan[..i])
      >= additions_of(plan[i].what, log) + skips_of(plan[i].what, log)
}

// Whether `next` is the first step that's left, and `first` begins the run of skipped steps just
// before it. Either is the plan's size if it stands for the recipe's finish.
pub spec fn stands_at(plan: [Step], log: [Entry], first: Int, next: Int) -> Bool {
  0 <= first <= next <= plan.size
    and (next == plan.size or is_left(plan, next, log))
    and (first == 0 or is_added(plan, first - 1, log))
    and every i in 0..next { not is_left(plan, i, log) }
    and every i in first..next { not is_added(plan, i, log) }
}

// Whether it's the target that its recipe gives a batch with this log.
pub spec fn is_target_for(target: Target, log: [Entry]) -> Bool {
  plan = target.recipe.plan
  any next in 0..=plan.size {
    any first in 0..=next {
      stands_at(plan, log, first, next)
        and target.next == plan.get(next)?.what
        and target.is_step == (first < plan.size)
        and target.gravity == (plan.get(first)?.gravity else target.recipe.finish)
    }
  }
}

// ## Where a curve comes from

// Whether the segment begins at the batch's latest addition, if it has had any, and has only
// samples that were logged for the batch since then.
pub spec fn is_since_last_addition(part: Segment, batch: Batch) -> Bool {
  every entry in batch.log {
    if entry.event is :addition(_) { part.addition is not none and entry.at <= part.from }
  }
    and every sample in part.samples {
      (part.addition is none
          and sample.at == batch.started
          and sample.gravity == batch.original_gravity)
        or (is_logged(sample, batch.log) and (part.addition is none or sample.at >= part.from))
    }
}

// Whether the segment's last sample is the log's last entry, skips aside. It has none if that's an
// addition.
pub spec fn ends_as(part: Segment, log: [Entry]) -> Bool {
  latest = log.last() else return part.samples.size == 1
  match latest.event {
    :sample(gravity) =>
      part.samples.last() is some(sample) and sample.at == latest.at and sample.gravity == gravity
    :addition(_) => part.samples.is_empty()
    :skip(_) => ends_as(part, log[..log.size - 1])
  }
}

pub spec fn is_logged(sample: Sample, log: [Entry]) -> Bool {
  any entry in log {
    entry.at == sample.at and entry.event is :sample(gravity) and gravity == sample.gravity
  }
}

// Whether the point's time, its temperature and its uncorrected gravity are each those of one of
// these readings.
pub spec fn is_made_from(point: Point, readings: [Reading]) -> Bool {
  any reading in readings { reading.at == point.at }
    and any reading in readings { reading.temperature == point.temperature }
    and any reading in readings { reading.gravity.units == as_read(point) }
}

// Whether each of the segment's points is made from readings of its own stay, all of which were
// taken during the segment, and after its addition had mixed in.
pub spec fn is_drawn_from(part: Segment, stays: [Stint]) -> Bool {
  every point in part.points {
    0 <= point.stay < stays.size
      and is_made_during(
        point,
        stays[point.stay].readings,
        part.addition is not none,
        part.from,
        part.until,
      )
  }
}

pub spec fn is_made_during(
  point: Point,
  readings: [Reading],
  is_added: Bool,
  from: Moment,
  until: Moment?,
) -> Bool {
  is_made_from(point, readings.filter(reading => is_during(reading.at, is_added, from, until)))
}

pub spec fn is_during(at: Moment, is_added: Bool, from: Moment, until: Moment?) -> Bool {
  at - from >= (if is_added { 2h } else { 0h }) and not (until is some(end) and at >= end)
}

pub spec fn is_in_order(readings: [Reading]) -> Bool {
  every i in 0..readings.size {
    every j in i..readings.size { readings[i].at <= readings[j].at }
  }
}
