// Builds a batch's curve of gravity from its readings and its log.
import ./astray { Astray }
import ./batches { Batch, Entry }
import ./correction { Sample, SampleId, Standing }
import ./disputes
import ./drift
import ./readings { Reading }
import ./recipes { Recipe }
import ./segments { Segment, split_at_additions }
import ./sensors { Stay }
import ./terms { ends_as, is_drawn_from, is_in_order, is_since_last_addition }
import ./tracks { Track }

pub data Curve {
  segments: List<Segment>,
  is_uncorrected: Bool = false,  // No sample has checked the latest sensor since it was placed.
  jumped_at: Moment? = none,     // That sensor's readings have been set aside since then.
  astray: Astray? = none,        // The sensor that's in the tank now may not be in the beer.
}

pub fn Curve.current(self) -> read Segment {
  @segments.last() else panic("a batch's start begins a segment")
}

pub fn Curve.latest_sample(self) -> Sample? {
  (try @segments.last_where(segment => not segment.samples.is_empty())).samples.last()
}

// ## Building a curve

// A stay of a sensor in the batch, and what it read there.
pub data Stint { stay: Stay, readings: List<Reading> }

// The stays and their readings are all in order of time.
pub fn build(batch: Batch, recipe: Recipe, stays: [Stint]) -> Curve {
  proved require every stint in stays { is_in_order(stint.readings) }
  claim every part in result.segments { is_drawn_from(part, stays) }
  claim result.segments.last() is some(part)
    and is_since_last_addition(part, batch)
    and ends_as(part, batch.log)

  var curve = Curve { segments: split_at_additions(batch) }
  for number, stint in stays {
    if not stint.readings.is_empty() {
      curve.add_stay(number, stint.stay, stint.readings, recipe, batch.log)
    }
  }

  curve
}

// A sensor keeps its error across an addition, but not once it has been handled, so each stay is
// corrected as a whole and apart from the others.
fn Curve.add_stay(
  edit self,
  number: Int,
  stay: Stay,
  readings: [Reading],
  recipe: Recipe,
  log: [Entry],
) {
  proved require is_in_order(readings)

  // It only rules on samples and adds points, which it makes from each segment's own readings.
  claim @segments.size == (old @segments).size and every i, part in @segments {
    part.has_same_log((old @segments)[i]) and every point in part.points {
      (old @segments)[i].points.has(point)
        or (point.stay == number and part.can_hold(point, readings))
    }
  }

  track = Track(@segments, readings, number)
  checks = track.check_samples(@segments, stay, recipe)
  if astray.find(checks, track.parts) is some(found) {
    return @note_astray(found, stay, track.jumped_at)
  }

  ruling = disputes.rule_on(checks, stay)
  @mark_samples(ruling.standings, stay)
  offsets = drift.end_before_plateaus(ruling.offsets, track.parts, @segments, recipe, log)
  for i, points in track.parts {
    @segments[i].points.append(correction.correct(points, offsets))
  }

  @jumped_at = track.jumped_at
  @is_uncorrected = offsets.is_empty()
}

// A sensor that's astray adds no point and rules on no sample, so this is all that it leaves.
fn Curve.note_astray(edit self, found: Astray, stay: Stay, jumped_at: Moment?) {
  if stay.until is none {
    // It's the one in the tank, so its signs take the place of any earlier sensor's.
    @astray = found
    @jumped_at = jumped_at
  } else {
    // That sign ended with its stay. But a jump of its own stands, and it clears no earlier one.
    @jumped_at = jumped_at else @jumped_at
  }
}

fn Curve.mark_samples(edit self, standings: [(SampleId, Standing)], stay: Stay) {
  claim @segments.size == (old @segments).size and every i, part in @segments {
    part.has_same_log((old @segments)[i]) and part.points == (old @segments)[i].points
  }

  for (id, standing) in standings {
    // Two sensors can check a sample from around a move. The one that was in the tank decides.
    edit sample = @segments[id.segment].samples[id.position]
    if sample.at >= stay.from or sample.standing is :unchecked { sample.standing = standing }
  }
}
