// Says what a beer that's finishing is waiting for. This has no say in what's done.
import ./falls
import ./plateaus { max_silence, plateau_time }
import ./segments { Segment }
import ./smoothing { Point, day_size, median }
import ./targets { Target }

// A fall that has ended shows in a day's points for longer than it does in this many.
const latest_size = 11

pub table Wait  | explanation: Str {
  still_falling | "It's still falling."
  too_soon      | "It hasn't had two warm, flat days yet."
  too_noisy     | "The readings are too noisy to show a stop."
}

pub fn wait_of(segment: Segment, target: Target) -> Wait {
  days = segment.recent(plateau_time) else segment.points[..]
  first = segment.points.size - days.size
  if is_falling(days) or is_falling(falls.as_seen(segment, first, target)) { return :still_falling }
  if not is_watched_and_warm(days, target) or not is_level(days) { return :too_soon }

  // The beer has to have reached that level by their start, which may have had foam on it.
  level = median(days.map(point => point.gravity))
  doubt = falls.doubt_in(days)
  had_arrived = segment.points[..first + 1].last_items(day_size / 2)
    .any(point => (point.gravity - level).abs() <= doubt)
  if had_arrived and not target.is_well_above(level) { :too_noisy } else { :too_soon }
}

// Foam can make one day fall, but it leaves two of them level.
fn is_falling(days: [Point]) -> Bool {
  days.size >= latest_size
    and days[days.size - latest_size].gravity > days[days.size - 1].gravity
    and falls.is_beyond_doubt(days.last_items(day_size))
    and not is_level(days)
}

fn is_level(days: [Point]) -> Bool { falls.between_halves(days).abs() <= falls.doubt_in(days) }

// Returns whether one sensor saw all of two warm days.
fn is_watched_and_warm(days: [Point], target: Target) -> Bool {
  latest = days.last() else return false
  for i, point in days {
    if target.is_too_cold(point.temperature) or point.stay != latest.stay { return false }
    if i > 0 and point.at - days[i - 1].at > max_silence { return false }
  }

  latest.at - days[0].at >= plateau_time
}
