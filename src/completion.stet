// Decides whether a fermentation has finished. That takes a plateau near the batch's target, which
// the beer hasn't left since, and then a hand sample that confirms it.
import ./confirmation
import ./falls
import ./foam { max_foam_points }
import ./plateaus { Plateau, is_at_level }
import ./segments { Segment }
import ./smoothing { Point, day_size }
import ./targets { Target }
import ./terms { has_eased, has_level_days, has_settled, is_warm_and_flat }
import ./units { Gravity }

// Returns whether the sensor says that the beer has finished, so that it's worth taking a sample.
pub fn looks_finished(segment: Segment, target: Target) -> Bool {
  latest = segment.points.last() else return false
  plateau = latest_plateau(segment, target, latest.at) else return false
  is_final(segment, plateau, target)
}

// Only the latest sample counts, so a later one can withdraw a confirmation.
pub fn is_confirmed(segment: Segment, target: Target) -> Bool {
  sample = segment.samples.last() else return false
  if sample.is_disputed() { return false }
  plateau = latest_plateau(segment, target, sample.at) else return false
  is_final(segment, plateau, target) and confirmation.confirms(sample, plateau, segment, target)
}

fn latest_plateau(segment: Segment, target: Target, ended_by: Moment) -> Plateau? {
  claim if result is some(found) {
    is_warm_and_flat(segment.points, found.first, found.last, target)
      and has_level_days(segment.points, found.first, found.last)
      and has_eased(segment.points, found.first, found.last)
      and has_settled(segment, found.first, found.last, target)
      and segment.points[found.last].at <= ended_by
  }

  plateaus.latest(segment.points, falls.pauses_of(segment, target), target, ended_by)
}

// Returns whether the plateau is near the finish, and the beer hasn't left it since.
fn is_final(segment: Segment, plateau: Plateau, target: Target) -> Bool {
  points = segment.points
  level = points[plateau.last].gravity
  latest = points[points.size - 1]
  not target.is_well_above(level)
    and not target.is_well_above(latest.gravity)
    and is_at_level(latest, level, target)
    and not has_strayed(points[plateau.last..], level, target)
    and not has_fallen_again(segment, plateau, target)
}

// Returns whether more of any one day's points are off the level than foam could explain.
fn has_strayed(points: [Point], level: Gravity, target: Target) -> Bool {
  strays = points.map(point => not is_at_level(point, level, target))
  for i, is_stray in strays {
    if not is_stray { continue }
    if strays[i..].first_items(day_size).count(stray => stray) > max_foam_points { return true }
  }

  false
}

// A beer can fall for days before it's far from its plateau. The plateau itself may reach a little
// way into that fall, so the search begins within it.
fn has_fallen_again(segment: Segment, plateau: Plateau, target: Target) -> Bool {
  falls.has_steady_fall(falls.as_seen(segment, plateau.first, target), target)
    or falls.has_sampled_fall(segment, segment.points[plateau.last].at - 24h, target)
}
