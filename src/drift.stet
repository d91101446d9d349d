// Keeps a correction from passing for a fall. A sensor's error is usually spread over all the time
// between two samples, but if its own readings have had their warm, flat days, and the samples bear
// that out, it had all of its error by the time that they went flat.
import ./completion
import ./correction { Offset, Sample }
import ./disputes { max_shortfall, min_interval }
import ./falls
import ./segments { Segment }
import ./smoothing { Point }
import ./targets { Target }
import ./units { Gravity }

// `points` are a stay's uncorrected ones in this segment, and `offsets` are all of that stay's.
pub fn end_before_plateau(
  edit offsets: List<Offset>,
  points: [Point],
  segment: Segment,
  target: Target,
) {
  if segment.samples.all(sample => target.is_well_above(sample.gravity)) { return }
  end = points[points.size - 1].at
  latest = offsets.last_where(offset => offset.at <= end) else return

  // A correction that's the same throughout leaves the readings their own shape.
  own = Segment { addition: none, from: segment.from, points: correction.correct(points, [latest]) }
  (since, last) = completion.flat_stretch(own, target) else return
  next = offsets.partition_point(offset => offset.at < since)
  if next == 0 or latest.at < since { return }

  reading = points[last].gravity + offsets[next - 1].warm_amount()
  samples = segment.trusted_samples()
    .filter(sample => sample.at >= since and sample.at - end <= correction.max_pairing_distance)
  if not falls.hold_still(samples) or not are_enough(samples, reading, target) { return }
  offsets.insert(next, Offset { ..offsets[next], at: since })
}

// `reading` is the plateau's level before these samples corrected it. If that looked like a stall,
// or is far above them, one sample may be from another tank.
fn are_enough(samples: [Sample], reading: Gravity, target: Target) -> Bool {
  near = samples.filter(sample => {
    not target.is_well_above(sample.gravity) and sample.gravity - reading <= max_shortfall
  })

  last = near.last() else return false
  last.at - near[0].at >= min_interval
    or (not target.is_well_above(reading) and reading - last.gravity <= max_shortfall)
}
