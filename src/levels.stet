// Works out what a sensor would have read at the moment of a sample, had it been free of foam. Any
// error in that skews all the readings that the sample corrects.
import ./paces { usual_pace }
import ./smoothing { Point, day_size, median, window }
import ./units { Gravity }

// Foam may have come or gone, if an hour's change is further than this from those around it.
const max_surprise: Gravity = 0.002

// In an hour, noise doesn't usually take this much off the curve.
const min_fast_fall: Gravity = 0.0002

// `nearest` is the position of the point that's nearest to that moment.
pub fn level_at(points: [Point], nearest: Int, at: Moment) -> Gravity {
  // These are too few to have a trend of their own, since the first and last three share a gravity.
  if points.size <= 8 {
    hours = points.map(point => Point { ..point, gravity: point.unsmoothed })
    if -usual_change(hours) > usual_pace { return unsmoothed_at(points, at) }
  }

  around = List.filled_by(5, i => nearest - 2 + i).filter(position => is_centered(points, position))
  center = around.min_by(position => (points[position].at - at).abs())
    else return steady_level(points, nearest)

  // At either end, the last three points share one gravity, so two of their changes mean nothing.
  trend = usual_change(window(points[1..points.size - 1], center - 1, 6))
  change = change_over(at - points[center].at, trend)
  if -trend <= usual_pace { return steady_level(points, center) + change }

  // A very fast fall may have begun or ended in between, so it counts only as far as it was seen.
  seen = unsmoothed_at(points, at) - points[center].gravity
  steady_level(points, center) + median<Gravity>([0, change, seen])
}

// This goes by the line through the two nearest hours.
fn unsmoothed_at(points: [Point], at: Moment) -> Gravity {
  pair = window(points, points.partition_point(point => point.at < at), 2)
  hourly = (pair[1].unsmoothed - pair[0].unsmoothed).mul_div(
    1h.micros(),
    max(pair[1].at - pair[0].at, 1h).micros(),
    :half_even,
  ) else panic("gravities are small")
  nearest = pair.min_by(point => (point.at - at).abs()) else panic("there are two")
  nearest.unsmoothed + change_over(at - nearest.at, hourly)
}

// Slight foam, or foam in a fast fall, can still raise that level. So a sample is doubted only if
// it's also below the day's trend. That's flat unless the fall is too fast to be noise.
pub fn lowest_level_at(points: [Point], nearest: Int, at: Moment) -> Gravity {
  day = window(points, nearest, day_size)
  change = usual_change(day)
  trend = if -change >= min_fast_fall { change } else { 0 }
  on_trend = median(day.map(point => point.gravity + change_over(at - point.at, trend)))
  min(level_at(points, nearest, at), on_trend)
}

fn change_over(period: Duration, hourly: Gravity) -> Gravity {
  hourly.mul_div(period / 1m, 60, :half_even) else panic("gravities are small")
}

// A point is smoothed with two hours on each side. Without them, it shows another hour's gravity.
fn is_centered(points: [Point], position: Int) -> Bool {
  2 <= position < points.size - 2 and points[position + 2].at - points[position - 2].at < 5h
}

// A day has enough points to outvote a spell of foam. Each of these three can still be fooled, but
// by something different.
fn steady_level(points: [Point], position: Int) -> Gravity {
  day = window(points, position, day_size)
  middle = day.count(point => point.at < points[position].at)
  median([
    level_between(day.map(point => point.gravity), middle),  // by foam at the end of the readings
    level_between(without_steps(day), middle),               // by foam that builds up gradually
    level_on_line(day, middle),                              // by a bend in the curve
  ])
}

// This takes as many on each side, so on a falling curve their median is the middle one itself.
fn level_between(gravities: [Gravity], middle: Int) -> Gravity {
  reach = min(middle, gravities.size - 1 - middle)
  median(gravities[middle - reach..middle + reach + 1])
}

// Returns the gravities with their abrupt changes taken out, in the way that moves fewest of them.
fn without_steps(points: [Point]) -> List<Gravity> {
  var shifts: List<Gravity> = [0]
  for i in 1..points.size {
    surprise = points[i].gravity - points[i - 1].gravity - usual_change(window(points, i, 6))
    is_abrupt = surprise.abs() > max_surprise and points[i].at - points[i - 1].at < 2h
    shifts.push(shifts[i - 1] + (if is_abrupt { surprise } else { 0 }))
  }

  usual = median(shifts)
  List.filled_by(points.size, i => points[i].gravity - shifts[i] + usual)
}

// Returns the gravity at a position on the straight line that most of the points follow. It slopes
// only as much as both of their halves do, since a beer is flat before it falls, and after.
fn level_on_line(points: [Point], position: Int) -> Gravity {
  half = points.size / 2
  slope = median<Gravity>([0, usual_change(points[..half + 1]), usual_change(points[half..])])
  median(List.filled_by(points.size, i => points[i].gravity + slope * (position - i)))
}

// Returns the median change from one point to the next.
fn usual_change(points: [Point]) -> Gravity {
  if points.size < 2 { return 0 }
  median(List.filled_by(points.size - 1, i => points[i + 1].gravity - points[i].gravity))
}
