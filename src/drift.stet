// Keeps a correction from passing for a fall. A sensor's error is usually spread over all the time
// between two samples, but if its own readings have had their warm, flat days, and the samples bear
// that out, it had all of its error by the time that they went flat.
import ./batches { Entry }
import ./confirmation
import ./correction { Offset }
import ./plateaus
import ./recipes { Recipe }
import ./segments { Segment }
import ./smoothing { Point }
import ./targets { Target }

// Returns a stay's offsets, and one more for each segment in which its drift had ended like that.
// `parts` has the stay's uncorrected points in each segment.
pub fn end_before_plateaus(
  offsets: [Offset],
  parts: [List<Point>],
  segments: [Segment],
  recipe: Recipe,
  log: [Entry],
) -> List<Offset> {
  var ends = List<Offset>()
  for i, points in parts {
    if points.is_empty() or offsets.size < 2 { continue }
    target = segments[i].target(recipe, log)
    if offset_when_flat(offsets, points, segments[i], target) is some(end) { ends.push(end) }
  }

  (ends + offsets).sorted_by(offset => offset.at)
}

// Returns the first offset from since the readings went flat, moved back to that time.
fn offset_when_flat(
  offsets: [Offset],
  points: [Point],
  segment: Segment,
  target: Target,
) -> Offset? {
  if segment.samples.all(sample => target.is_well_above(sample.gravity)) { return none }
  end = points[points.size - 1].at
  latest = try offsets.last_where(offset => offset.at <= end)

  // A correction that's the same throughout leaves the readings their own shape, and with no pauses
  // they have to be flat by themselves.
  own = correction.correct(points, [latest])
  plateau = try plateaus.latest(own, pauses: [], target, ended_by: end)
  since = plateau.flat_since(own, target)
  next = offsets.partition_point(offset => offset.at < since)
  if next == 0 or latest.at < since { return none }

  level = points[plateau.last].gravity + offsets[next - 1].warm_amount()
  samples = segment.trusted_samples()
    .filter(sample => sample.at >= since and sample.at - end <= correction.max_pairing_distance)
  if not confirmation.bear_out(samples, level, target) { return none }
  Offset { ..offsets[next], at: since }
}
