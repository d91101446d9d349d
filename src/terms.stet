// The terms that the claims about done are stated in. They share no constant or helper with the
// code, so that a slip in the code can't change what's claimed of it.
import ./recipes { Recipe }
import ./smoothing { Point }
import ./units { Gravity }

// Whether the points from `first` to `last` are a plateau.
pub spec fn is_warm_and_flat(points: [Point], first: Int, last: Int, recipe: Recipe) -> Bool {
  0 <= first < last < points.size
    and points[last].at - points[first].at >= 48h
    and every i in first..=last { points[i].temperature >= recipe.coldest }
    and every i in first + 1..=last { points[i].at - points[i - 1].at <= 6h }
    and every i in first..=last {
      every j in first..=last { points[i].gravity - points[j].gravity <= 0.0015 }
    }
}

// Whether the gravity, at some point from `first` to `last`, had fallen by less than 0.0005 a day
// over the day before, or over the two.
pub spec fn has_eased(points: [Point], first: Int, last: Int) -> Bool {
  fell_at_most(points, first, last, 24h, 0.0004) or fell_at_most(points, first, last, 48h, 0.0009)
}

pub spec fn fell_at_most(
  points: [Point],
  first: Int,
  last: Int,
  period: Duration,
  fall: Gravity,
) -> Bool {
  0 <= first and last < points.size and any later in first..=last {
    any earlier in 0..later {
      points[later].at - points[earlier + 1].at < period <= points[later].at - points[earlier].at
        and points[earlier].gravity - points[later].gravity <= fall
    }
  }
}

// Whether the median gravity of the plateau's second day is at most 0.0003 below that of its first.
pub spec fn has_level_days(points: [Point], first: Int, last: Int) -> Bool {
  if not (0 <= first < last < points.size) { return false }
  first_day = day_around(points[first..last + 1], points[first].at)
  second_day = day_around(points[first..last + 1], points[last].at)
  any earlier in first_day {
    any later in second_day {
      is_median(first_day, earlier) and is_median(second_day, later) and earlier - later <= 0.0003
    }
  }
}

pub spec fn day_around(points: [Point], at: Moment) -> [Gravity] {
  points.filter(point => -24h <= point.at - at <= 24h).map(point => point.gravity)
}

// Of two middle values, only the greater is the median.
pub spec fn is_median(values: [Gravity], middle: Gravity) -> Bool {
  2 * values.count(value => value <= middle) > values.size
    and 2 * values.count(value => value >= middle) >= values.size
}
