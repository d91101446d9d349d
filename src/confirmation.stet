// Says which hand samples confirm a plateau. A sample usually corrects the curve, and then only has
// to agree with it. But if the sensor ended a few points from the beer, that error is in the way:
// - A sample with no point near it corrects nothing, so `confirms` allows for the error.
// - Any other would tilt the plateau with its correction, unless the samples `bear_out` the
//   sensor's flat days. Then drift.stet puts the correction before those.
import ./correction { Sample, max_pairing_distance }
import ./disputes { max_shortfall, min_interval }
import ./falls { max_sample_change }
import ./plateaus { Plateau, agree }
import ./segments { Segment }
import ./targets { Target }
import ./units { Gravity }

// A sample can be this far above a sensor that has only drifted. One that's below it is limited by
// `max_shortfall`, as it is in a dispute.
const max_surplus: Gravity = 0.004

// Samples that are any closer in time differ by their own errors, and not by a fall.
const min_fall_time = 6h

// The sample has to be the segment's latest, and the plateau has to have ended by its time.
pub fn confirms(sample: Sample, plateau: Plateau, segment: Segment, target: Target) -> Bool {
  not target.is_well_above(sample.gravity)
    and (agree(sample.gravity, segment.points[plateau.last].gravity)
      or confirms_from_silence(sample, plateau, segment, target))
}

// A fall that the sensor didn't see mustn't be mistaken for its error.
fn confirms_from_silence(
  sample: Sample,
  plateau: Plateau,
  segment: Segment,
  target: Target,
) -> Bool {
  end = segment.points[plateau.last]
  since = plateau.flat_since(segment.points, target)
  samples = segment.trusted_samples().filter(each => each.at >= since)
  first = samples.first() else return false
  segment.points.all(point => (point.at - sample.at).abs() > max_pairing_distance)
    and not is_far_above(sample, end.gravity)
    and not is_far_below(sample, end.gravity)
    and hold_still(samples)
    and not falls.is_steady(end.gravity - first.gravity, first.at - end.at)
}

// Returns whether the samples from since a sensor went flat show that the beer was flat too.
// `level` is the plateau's, before these samples corrected it.
pub fn bear_out(samples: [Sample], level: Gravity, target: Target) -> Bool {
  if not hold_still(samples) { return false }
  near = samples.filter(sample => {
    not target.is_well_above(sample.gravity) and not is_far_above(sample, level)
  })

  last = near.last() else return false

  // If the sensor looked stalled, or is far above it, one sample may be from another tank.
  needs_two = target.is_well_above(level) or is_far_below(last, level)
  not needs_two or last.at - near[0].at >= min_interval
}

// Returns whether the samples agree, and none is below an earlier one by more than their rounding.
fn hold_still(samples: [Sample]) -> Bool {
  samples.all(earlier => {
    samples.all(later => {
      agree(earlier.gravity, later.gravity)
        and (later.at - earlier.at < min_fall_time
          or earlier.gravity - later.gravity <= max_sample_change)
    })
  })
}

fn is_far_above(sample: Sample, level: Gravity) -> Bool { sample.gravity - level > max_surplus }

fn is_far_below(sample: Sample, level: Gravity) -> Bool { level - sample.gravity > max_shortfall }
