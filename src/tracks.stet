// What one sensor showed during a stay, before any sample corrects it.
import ./correction { Check, SampleId }
import ./jumps { Jump, Overview, Screened }
import ./readings { Reading }
import ./recipes { Recipe }
import ./segments { Segment }
import ./sensors { Stay }
import ./smoothing { Point }
import ./terms { is_during, is_in_order }

pub data Track {
  parts: List<List<Point>>,   // its points in each segment, as far as any jump
  jumped_at: Moment? = none,  // when it made a jump that nothing explains
}

// `stay` says which of the batch's stays the readings are from.
pub fn Track.new(segments: [Segment], readings: [Reading], stay: Int) -> Track {
  require not readings.is_empty()
  proved require is_in_order(readings)
  claim result.parts.size <= segments.size and every i, points in result.parts {
    every point in points {
      point.correction == 0 and point.stay == stay and segments[i].can_hold(point, readings)
    }
  }

  var parts = List<List<Point>>(), resumed = readings[0].at, overview = Overview(readings)
  for done, segment in segments {
    invariant parts.size == done and every i, points in parts {
      every point in points {
        point.correction == 0 and point.stay == stay and segments[i].can_hold(point, readings)
      }
    }

    screened = screen(segment, readings, resumed, edit overview)
    parts.push(smoothing.smooth(screened.kept, stay))
    jump = screened.jump else continue
    resumed = resumption(segment, jump, edit overview)
      else return Track { parts, jumped_at: jump.at }
  }

  Track { parts }
}

// Returns a check for each sample that the track can be compared with, in order of time.
pub fn Track.check_samples(self, segments: [Segment], stay: Stay, recipe: Recipe) -> List<Check> {
  var checks = List<Check>(), earlier = List<Point>()
  for segment, points in @parts {
    for position, sample in segments[segment].samples {
      if not segments[segment].is_mixed_by(sample.at) { continue }
      if sample.at < stay.from and sample.is_disputed() { continue }
      id = SampleId { segment, position }
      checks.push(correction.check(id, sample, points, earlier, recipe) else continue)
    }

    earlier.extend(points)
  }

  checks
}

// Screens the segment's own readings, leaving out any from before `resumed`.
fn screen(
  segment: Segment,
  readings: [Reading],
  resumed: Moment,
  edit overview: Overview,
) -> Screened {
  proved require is_in_order(readings)
  claim every reading in result.kept {
    readings.has(reading)
      and is_during(reading.at, segment.addition is not none, segment.from, segment.until)
  }

  part = segment.part_of(readings, resumed)
  screened = jumps.screen(part, segment.until is not none)
  if segment.addition is not none
      and screened.jump is some(jump)
      and overview.only_ends_foam(jump, part[0].at) {
    return jumps.screen(segment.part_of(readings, jump.at), segment.until is not none)
  }

  screened
}

// Returns when the readings count again after a jump that the segment ends in, or none if it's
// unexplained. It may be a bubble, foam, or the next addition, which was recorded a little late.
fn resumption(segment: Segment, jump: Jump, edit overview: Overview) -> Moment? {
  addition = segment.until else return if jump.is_brief() { jump.at } else { none }
  if jump.is_explained_by(addition) { addition } else { overview.end_of(jump, addition) }
}
