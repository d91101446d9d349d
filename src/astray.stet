// Finds a sensor that may not be in the beer at all. Water is flat too, and a sample would correct
// it to whatever the beer is, so a sensor that's far below one has to show a fall of its own.
import ./correction { Check }
import ./foam { max_foam_points }
import ./levels { level_at, lowest_level_at }
import ./smoothing { Point, day_size, ranked }
import ./units { Gravity }

// A sensor that reads more than the first of these below a sample has to fall by the second.
const max_low_bias: Gravity = 0.01
const min_fall: Gravity = 0.003

// A very fast fermentation can be over as soon as foam is, but foam doesn't lift a reading this
// far.
const max_foam_lift: Gravity = 0.02

// Foam, and some bubbles beside it, can put this many of a day's hourly points off the level.
const max_disturbed_points = max_foam_points + 3

// The latest sample that the sensor was far below, and what it read then.
pub data Astray { sampled: Gravity, reading: Gravity }

// `parts` has a stay's uncorrected points in each segment.
pub fn find(checks: [Check], parts: [List<Point>]) -> Astray? {
  check = try checks.last_where(check => check.sample.gravity - check.reading > max_low_bias)
  if has_fallen(parts.flat_map(points => copy points)) { return none }
  Astray { sampled: check.sample.gravity, reading: check.reading }
}

// Past the first point, a level counts only once it has lasted longer than foam does.
fn has_fallen(points: [Point]) -> Bool {
  start = points[0].at
  var highest = max(lowest_level_at(points, 0, start), level_at(points, 0, start) - max_foam_lift)
  for end in max_disturbed_points + 1..=points.size {
    day = points[..end].last_items(day_size).map(point => point.gravity)
    if highest - ranked(day, max_disturbed_points) >= min_fall { return true }
    highest = max(highest, ranked(day, day.size - 1 - max_disturbed_points))
  }

  false
}
