// Decides whether a fermentation has finished. That takes a plateau, which is two warm, flat days
// near the recipe's finish, and then a hand sample that agrees with it.
import ./curve { Segment }
import ./recipes { Recipe }
import ./smoothing { Point }
import ./units { Gravity }

pub const plateau_time = 48h
pub const max_silence = 6h
const max_plateau_range: Gravity = 0.0015

// How far a sample, or a later point, may be from a plateau.
const max_disagreement: Gravity = 0.002

// Foam may push this many hourly points off a plateau without ending it.
const max_stray_points = 12

// The positions of its first and last points.
data Plateau { first: Int, last: Int }

// What the claims mean by a plateau. It shares no constant or helper with the code.
pub spec fn is_warm_and_flat(points: [Point], first: Int, last: Int, recipe: Recipe) -> Bool {
  0 <= first < last < points.size
    and points[last].at - points[first].at >= 48h
    and every i in first..=last { points[i].temperature >= recipe.coldest }
    and every i in first + 1..=last { points[i].at - points[i - 1].at <= 6h }
    and every i in first..=last {
      every j in first..=last { points[i].gravity - points[j].gravity <= 0.0015 }
    }
}

// Whether the gravity, at some point from `first` to `last`, had fallen by less than 0.0005 a day
// over the day before, or over the two.
pub spec fn has_eased(points: [Point], first: Int, last: Int) -> Bool {
  fell_at_most(points, first, last, 24h, 0.0004) or fell_at_most(points, first, last, 48h, 0.0009)
}

spec fn fell_at_most(
  points: [Point],
  first: Int,
  last: Int,
  period: Duration,
  fall: Gravity,
) -> Bool {
  0 <= first and last < points.size and any later in first..=last {
    any earlier in 0..later {
      points[later].at - points[earlier + 1].at < period <= points[later].at - points[earlier].at
        and points[earlier].gravity - points[later].gravity <= fall
    }
  }
}

// Returns whether the sensor says that the beer has finished, so that it's worth taking a sample.
pub fn looks_finished(segment: Segment, recipe: Recipe) -> Bool {
  latest = segment.points.last() else return false
  plateau = latest_plateau(segment.points, recipe, latest.at) else return false
  is_final(segment.points, plateau, recipe)
}

// Only the latest sample counts, so a later one can withdraw a confirmation.
pub fn is_confirmed(segment: Segment, recipe: Recipe) -> Bool {
  sample = segment.samples.last() else return false
  plateau = latest_plateau(segment.points, recipe, sample.at) else return false
  is_final(segment.points, plateau, recipe)
    and not recipe.is_well_above(sample.gravity)
    and agree(sample.gravity, segment.points[plateau.last].gravity)
}

fn latest_plateau(points: [Point], recipe: Recipe, ended_by: Moment) -> Plateau? {
  claim if result is some(found) {
    is_warm_and_flat(points, found.first, found.last, recipe)
      and has_eased(points, found.first, found.last)
      and points[found.last].at <= ended_by
  }

  for last in reverse 0..points.size {
    end = points[last].at
    if end > ended_by { continue }
    first = points[..last].find_last_where(point => end - point.at >= plateau_time) else return none
    if is_plateau(points, first, last, recipe) { return Plateau { first, last } }
  }

  none
}

fn is_plateau(points: [Point], first: Int, last: Int, recipe: Recipe) -> Bool {
  require 0 <= first < last < points.size and points[last].at - points[first].at >= plateau_time
  claim if result { is_warm_and_flat(points, first, last, recipe) }

  var lowest = points[first].gravity, highest = lowest
  for i in first..last + 1 {
    invariant every j in first..i { lowest <= points[j].gravity <= highest }

    if recipe.is_too_cold(points[i].temperature) { return false }
    if i > first and points[i].at - points[i - 1].at > max_silence { return false }
    lowest = min(lowest, points[i].gravity)
    highest = max(highest, points[i].gravity)
  }

  highest - lowest <= max_plateau_range
}

// Returns whether the plateau is near the finish, and the beer hasn't left it since.
fn is_final(points: [Point], plateau: Plateau, recipe: Recipe) -> Bool {
  level = points[plateau.last].gravity
  latest = points[points.size - 1]
  not recipe.is_well_above(level)
    and not recipe.is_well_above(latest.gravity)
    and is_at_level(latest, level, recipe)
    and points[plateau.last..].count(point => not is_at_level(point, level, recipe))
      <= max_stray_points
}

// Beer gets denser as it's chilled, so a cold point may read high.
fn is_at_level(point: Point, level: Gravity, recipe: Recipe) -> Bool {
  agree(point.gravity, level) or (recipe.is_too_cold(point.temperature) and point.gravity > level)
}

fn agree(first: Gravity, second: Gravity) -> Bool { (first - second).abs() <= max_disagreement }
