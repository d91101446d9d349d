// Finds a plateau, which is two warm, flat days in which the beer has stopped falling.
import ./correction { max_pairing_distance }
import ./falls { Pause }
import ./foam { max_foam_points }
import ./smoothing { Point, median, ranked }
import ./targets { Target }
import ./terms {
  count_within, day_around, fell_at_most, has_eased, has_level_days, has_small_falls, is_median,
  is_warm_and_flat, start_of,
}
import ./units { Gravity }

pub const plateau_time = 48h
pub const max_silence = 6h
const max_plateau_range: Gravity = 0.0015

// A beer has stopped if it falls no more than this in a day. If noise leaves that in doubt, it also
// has to keep within the second limit over two.
const max_daily_fall: Gravity = 0.0003
const max_two_day_fall: Gravity = 0.0005

// How many times their usual scatter a day's falls have to be under the limit, to leave no doubt.
const scatter_factor = 3

// How far a sample, or a later point, may be from a plateau.
const max_disagreement: Gravity = 0.002

// They're compared with its last point, so that has to be this close to the median of its day.
// Otherwise a plateau would run on into some foam, and take its level from that.
const max_end_error: Gravity = 0.0005

// The positions of its first and last points.
pub data Plateau { first: Int, last: Int }

// `pauses` are the hours in which samples show that any fall of these points is only drift.
pub fn latest(points: [Point], pauses: [Pause], target: Target, ended_by: Moment) -> Plateau? {
  claim if result is some(found) {
    is_warm_and_flat(points, found.first, found.last, target)
      and has_level_days(points, found.first, found.last)
      and has_eased(points, found.first, found.last)
      and has_small_falls(points, found.first, found.last, pauses)
      and points[found.last].at <= ended_by
  }

  for last in reverse 0..points.size {
    end = points[last].at
    if end > ended_by { continue }
    first = points[..last].find_last_where(point => end - point.at >= plateau_time) else return none
    if not is_plateau(points, first, last, target) { continue }
    plateau = Plateau { first, last }
    if (points[last].gravity - day_level(points, plateau, last)).abs() > max_end_error { continue }
    if has_stopped(points, plateau, target, pauses) { return plateau }
  }

  none
}

fn is_plateau(points: [Point], first: Int, last: Int, target: Target) -> Bool {
  require 0 <= first < last < points.size and points[last].at - points[first].at >= plateau_time
  claim if result { is_warm_and_flat(points, first, last, target) }

  var lowest = points[first].gravity, highest = lowest
  for i in first..last + 1 {
    invariant every j in first..i { lowest <= points[j].gravity <= highest }

    if target.is_too_cold(points[i].temperature) { return false }
    if i > first and points[i].at - points[i - 1].at > max_silence { return false }
    lowest = min(lowest, points[i].gravity)
    highest = max(highest, points[i].gravity)
  }

  highest - lowest <= max_plateau_range
}

// Noise, foam, an outage or a sample's error can bring the medians of two days together while the
// beer is falling, and every 48 hours gets a try. So each hour is also compared with earlier days.
fn has_stopped(points: [Point], plateau: Plateau, target: Target, pauses: [Pause]) -> Bool {
  require 0 <= plateau.first < plateau.last < points.size
  claim if result { has_level_days(points, plateau.first, plateau.last) }
  claim if result { has_eased(points, plateau.first, plateau.last) }
  claim if result { has_small_falls(points, plateau.first, plateau.last, pauses) }

  fall = day_level(points, plateau, plateau.first) - day_level(points, plateau, plateau.last)
  if fall > max_daily_fall { return false }

  daily = falls_over(points, plateau, 24h, target, pauses) else return false
  if leaves_no_doubt(daily) { return true }
  longer = falls_over(points, plateau, 48h, target, pauses) else return false
  are_mostly_small(longer)
}

fn are_mostly_small(two_day_falls: [Gravity]) -> Bool {
  claim if result {
    2 * count_within(two_day_falls.map(fall => fall.units), 5) > two_day_falls.size
  }

  median(two_day_falls) <= max_two_day_fall
}

// Returns the median gravity of the plateau's first or second day, given the point at that end.
fn day_level(points: [Point], plateau: Plateau, end: Int) -> Gravity {
  require 0 <= plateau.first <= end <= plateau.last < points.size
  spec day = day_around(points[plateau.first..plateau.last + 1], points[end].at)
  claim day.has(result) and is_median(day, result)

  flat = points[plateau.first..plateau.last + 1]
  median(flat.filter(point => (point.at - points[end].at).abs() <= 24h).map(point => point.gravity))
}

// Returns how far each point in the plateau's last period had fallen over the period before it, or
// none if that can't be told, or the beer wasn't yet near its finish by then. A stall that has just
// ended is flat too.
fn falls_over(
  points: [Point],
  plateau: Plateau,
  period: Duration,
  target: Target,
  pauses: [Pause],
) -> List<Gravity>? {
  require 0 <= plateau.first <= plateau.last < points.size and period > 0s
  claim if result is some(found) {
    found.map(fall => fall.units)
      == terms.falls(points, plateau.first, plateau.last, plateau.last + 1, period, pauses)
  }

  claim if result is some(found) {
    every fall in found {
      fell_at_most(points, plateau.first, plateau.last, period, fall)
    }
  }

  var found = List<Gravity>(), starts = List<Point>(), previous: Int? = none
  for later in plateau.first..plateau.last + 1 {
    invariant found.map(fall => fall.units)
      == terms.falls(points, plateau.first, plateau.last, later, period, pauses)
    invariant if later > plateau.first
        and points[plateau.last].at - points[later - 1].at <= period {
      previous is some(start) and start == start_of(points, later - 1, period)
    } else {
      previous is none
    }

    to = points[later]
    if points[plateau.last].at - to.at > period {
      previous = none
      continue
    }

    earlier = try points[..later].find_last_where(point => to.at - point.at >= period)
    prove earlier == start_of(points, later, period)
    if previous == earlier { continue }  // The last point before an outage counts only once.
    previous = earlier
    from = points[earlier]
    found.push(try falls.fall_between(from, to, pauses))
    starts.push(from)
  }

  if target.is_well_above(median(starts.map(start => start.gravity))) { none } else { found }
}

// This takes more small falls than foam could fake, which after an outage is over half of them.
fn leaves_no_doubt(daily: [Gravity]) -> Bool {
  claim if result {
    count_within(daily.map(fall => fall.units), 3) > min(12, max(daily.size - 1, 0))
  }

  usual = ranked(daily, min(max_foam_points, daily.size - 1))

  // This step only makes the proof quick.
  prove if usual <= 0.0003 {
    daily.count(fall => fall <= usual) <= daily.count(fall => fall.units <= 3)
  }

  scatter = median(daily.map(fall => (fall - usual).abs()))
  usual + scatter * scatter_factor <= max_daily_fall
}

// ## A plateau's level

// Returns when the points came to the plateau's level for good, looking back past any spell of
// foam. That's the earliest time at which a sample would be compared with one of those points.
pub fn Plateau.flat_since(self, points: [Point], target: Target) -> Moment {
  level = points[@last].gravity
  var first = @first
  for i in reverse 0..@first {
    if first - i > max_foam_points + 1 { break }
    if is_at_level(points[i], level, target) { first = i }
  }

  // A sample goes with its nearest point, and the very first point also takes those just before it.
  before = points.get(first - 1) else return points[first].at - max_pairing_distance
  before.at + (points[first].at - before.at) / 2
}

// Beer gets denser as it's chilled, so a cold point may read high.
pub fn is_at_level(point: Point, level: Gravity, target: Target) -> Bool {
  agree(point.gravity, level) or (target.is_too_cold(point.temperature) and point.gravity > level)
}

pub fn agree(first: Gravity, second: Gravity) -> Bool { (first - second).abs() <= max_disagreement }
