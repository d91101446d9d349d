// Names the stage that a fermentation is in.
import ./completion
import ./curve { Curve }
import ./plateaus { max_silence, plateau_time }
import ./rise
import ./segments { Segment }
import ./smoothing { median }
import ./targets { Target }
import ./terms { has_eased, has_level_days, has_settled, is_warm_and_flat }
import ./units { Gravity }

// A stalled beer has revived once its gravity has fallen this far.
const reviving_fall: Gravity = 0.002

// A beer that's well above its finish should fall at least this far each day.
pub const min_daily_fall: Gravity = 0.001

pub table Stage | explanation: Str {
  unknown       | "The sensor gives nothing to judge by."
  starting      | "The gravity hasn't begun to fall since the start or the latest addition."
  fermenting    | "The gravity is falling."
  slowing       | "The gravity has hardly fallen for a day, and is well above the recipe's finish."
  stalled       | "The gravity has hardly fallen for two warm days, well above the finish. Check it by hand."
  chilled       | "The beer is too cold for its yeast, so a flat gravity doesn't mean that it has finished."
  finishing     | "The gravity is near the recipe's finish."
  unconfirmed   | "The beer looks finished. Take a hand sample to confirm it."
  done          | "The beer has finished, and a hand sample confirms it."
  ready         | "The beer has settled before its next addition, and a hand sample confirms it."
}

// The claims spell out their numbers, so that a slip in one of the code's constants breaks them.
pub fn stage_of(curve: Curve, target: Target, now: Moment) -> Stage {
  // A beer isn't done while a step is left. It's ready, and all that follows holds of that too.
  claim if result is :done { target.next is none }
  claim if result is :ready { target.next is not none }

  // A beer that's well above its target, by the sensor or by the latest sample, isn't done.
  claim if result is :done | :ready {
    curve.segments.last() is some(part)
      and part.points.last() is some(point)
      and point.gravity <= target.gravity + 0.004
      and part.samples.last() is some(sample)
      and sample.gravity <= target.gravity + 0.004
  }

  // A beer that's done was flat while it was warm, and had stopped falling, both on its curve and
  // by what its sensor really read. Its latest sample came after that, and agrees with the curve,
  // more loosely if no point is near enough for it to have corrected that.
  // It's still at that level, unless it reads higher for being cold.
  claim if result is :done | :ready {
    curve.segments.last() is some(part)
      and part.samples.last() is some(sample)
      and part.points.last() is some(latest)
      and any last in 0..part.points.size {
        part.points[last].at <= sample.at
          and -0.004 <= sample.gravity - part.points[last].gravity <= 0.004
          and (-0.002 <= sample.gravity - part.points[last].gravity <= 0.002
            or every point in part.points {
              point.at - sample.at > 2h or sample.at - point.at > 2h
            })
          and latest.gravity - part.points[last].gravity >= -0.002
          and (latest.gravity - part.points[last].gravity <= 0.002
            or latest.temperature < target.recipe.coldest)
          and any first in 0..last {
            is_warm_and_flat(part.points, first, last, target)
              and has_level_days(part.points, first, last)
              and has_eased(part.points, first, last)
              and has_settled(part, first, last, target)
          }
      }
  }

  // A disputed sample confirms nothing.
  claim if result is :done | :ready {
    curve.segments.last() is some(part)
      and part.samples.last() is some(sample)
      and sample.standing is not :disputed(_)
  }

  // Nothing is done while its sensor may be in another beer, or in none.
  claim if curve.jumped_at is not none or curve.astray is not none { result is :unknown }

  segment = curve.current()
  if curve.jumped_at is not none or curve.astray is not none { return :unknown }
  if not completion.is_confirmed(segment, target) { return unfinished_stage(segment, target, now) }
  if target.next is none { :done } else { :ready }
}

fn unfinished_stage(segment: Segment, target: Target, now: Moment) -> Stage {
  is_near_finish = segment.gravity() is some(gravity) and not target.is_well_above(gravity)
  if is_near_finish and completion.looks_finished(segment, target) { return :unconfirmed }
  if is_silent(segment, now) { return :unknown }

  latest = segment.points.last() else return :starting
  if target.is_too_cold(latest.temperature) { return :chilled }
  if is_near_finish { return :finishing }

  top = rise.top_of(segment)
  if latest.at - top.reached >= plateau_time and is_stalled(segment, target) { return :stalled }
  if not top.has_turned(latest) { return :starting }
  if latest.at - top.peak.at >= 24h and is_slow(segment, 24h) { :slowing } else { :fermenting }
}

pub fn is_silent(segment: Segment, now: Moment) -> Bool {
  now - (segment.points.last()?.at else segment.from) > max_silence
}

fn is_slow(segment: Segment, period: Duration) -> Bool {
  segment.daily_fall(period) is some(fall) and fall < min_daily_fall
}

// Yeast that has been chilled gets the full time to wake again.
fn is_stalled(segment: Segment, target: Target) -> Bool {
  recent = segment.recent(plateau_time) else return false
  level = median(recent.map(point => point.gravity))

  // One day's rate is noisy, so to end a stall early the gravity also has to leave its level.
  has_revived =
    not is_slow(segment, 24h) and level - recent[recent.size - 1].gravity >= reviving_fall
  target.is_well_above(level)
    and is_slow(segment, plateau_time)
    and not has_revived
    and not recent.any(point => target.is_too_cold(point.temperature))
}
