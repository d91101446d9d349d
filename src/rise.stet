// Finds where the gravity stopped rising after an addition. Whole fruit gives up its sugar over
// days, and until it has, the curve says nothing about how the yeast is doing.
import ./foam { max_foam_points }
import ./segments { Segment }
import ./smoothing { Point }
import ./units { Gravity }

// A flat beer's readings can wander this far.
pub const max_noise: Gravity = 0.0015

// A rise is over once it's this close to its highest level, and gains nothing in this many points.
const top_margin: Gravity = 0.001
const pause_points = 3

// A real peak is too brief to be a level, but it's no further above one than this.
const max_peak_height: Gravity = 0.002

// A fermentation has started, or started again, once its gravity has fallen this far.
const starting_fall: Gravity = 0.003

// On a flat top, noise can put the peak long after the top was reached.
pub data Top { reached: Moment, peak: Point, has_risen: Bool = false }

// Returns whether the beer had begun to fall by this point. Until then, it's starting.
pub fn Top.has_turned(self, point: Point) -> Bool { @peak.gravity - point.gravity >= starting_fall }

// The positions at which a rise was over, and at which its level was highest.
data Rise { end: Int, highest: Int, level: Gravity }

// If there was no rise, the top is the first point, at the gravity that the segment began at.
pub fn top_of(segment: Segment) -> Top {
  require not segment.points.is_empty()

  points = segment.points
  first = Point { ..points[0], gravity: segment.starting_gravity() else points[0].gravity }
  start = Top { reached: first.at, peak: first }
  if segment.addition is none { return start }

  // A rise that only the corrections show is a sample making up for the sensor's drift.
  rise = last_rise(points.map(point => point.gravity)) else return start
  uncorrected = last_rise(points.map(point => point.gravity - point.correction)) else return start

  peak = points[rise.highest..rise.highest + max_foam_points + 1]
      .filter(point => point.gravity <= rise.level + max_peak_height)
      .max_by(point => point.gravity)
    else panic("no more than `max_foam_points` are above a level")
  Top { reached: points[min(rise.end, uncorrected.end)].at, peak, has_risen: true }
}

// The beer may fall before it rises, or rise more than once.
fn last_rise(gravities: [Gravity]) -> Rise? {
  levels = levels_of(gravities)
  var found: Int? = none, lowest = gravities[0]
  for position, level in levels {
    if level - lowest > max_noise or (found is some(previous) and level > levels[previous]) {
      found = position
      lowest = level
    } else if position >= max_foam_points {  // Any earlier, a level could be low foam.
      lowest = min(lowest, level)
    }
  }

  highest = try found
  level = levels[highest]
  var end = highest
  while end > 0 and level - levels[end - 1] <= top_margin { end -= 1 }
  while levels[min(end + pause_points, highest)] > levels[end] { end += 1 }
  Rise { end, highest, level }
}

// Returns the level in the day around each point, which is the highest gravity that the curve kept
// up for longer than foam could. The latest points have none, as they may be foam.
fn levels_of(gravities: [Gravity]) -> List<Gravity> {
  List.filled_by(max(gravities.size - max_foam_points, 0), position => {
    day = gravities[max(position - max_foam_points, 0)..position + max_foam_points + 1].sorted()
    day[day.size - 1 - max_foam_points]
  })
}
