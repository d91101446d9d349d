// Measures how a beer that's near its finish is falling, and tells that from a sensor's drift.
import ./segments { Segment }
import ./smoothing { Point, median }
import ./targets { Target }
import ./terms { is_shown_by_hand }
import ./units { Celsius, Gravity }

// Two samples show that a beer has held still if they're this far apart, and agree this closely.
const min_pause = 48h
pub const max_sample_change: Gravity = 0.0005

// A point stands for an hour, so one that's this close to a sample counts as being beside it.
const point_reach = 1h

// A fall is steady if it keeps up one of these paces for that many hours. Each point is compared
// with the one that's `lag` before it, which by then is 0.0002 higher.
table Pace | daily: Gravity | hours: Int | lag: Int {
  slow     | 0.0005         | 48         | 10
  fast     | 0.001          | 36         | 5
}

// A fall is in doubt unless it's this many times the noise.
const noise_factor = 4

// A sensor in cold beer may read lower as the beer warms or cools by more than this.
const max_temperature_change: Celsius = 0.5

// The hours between two samples that agree. Only in those is a sensor's fall put down to drift.
pub data Pause { from: Moment, until: Moment }

// Returns the longest pause that each sample near the finish begins.
pub fn pauses_of(segment: Segment, target: Target) -> List<Pause> {
  claim every pause in result { is_shown_by_hand(pause, segment, target) }

  samples = segment.trusted_samples()
  var pauses = List<Pause>()
  for earlier in samples {
    if target.is_well_above(earlier.gravity) { continue }
    later = samples.last_where(later => {
      later.at - earlier.at >= min_pause
        and (earlier.gravity - later.gravity).abs() <= max_sample_change
    }) else continue

    if pauses.last() is some(previous) and previous.until >= later.at { continue }
    pauses.push(Pause { from: earlier.at, until: later.at })
  }

  pauses
}

fn is_excused(from: Point, to: Point, pauses: [Pause]) -> Bool {
  pauses.any(pause => pause.from - from.at <= point_reach and to.at - pause.until <= point_reach)
}

// Returns how far the beer may have fallen from one point to another, if that can be told.
pub fn fall_between(from: Point, to: Point, pauses: [Pause]) -> Gravity? {
  by_curve = from.gravity - to.gravity
  if is_excused(from, to, pauses) { return by_curve }

  // A sensor that has been changed or handled may read a little higher, which would hide a fall.
  if from.stay != to.stay { return none }

  // One sample that's a little out mustn't explain away a fall that the sensor saw.
  by_curve + max(to.correction - from.correction, 0)
}

// Samples are rounded, so a correction that changes no more than they may differ shows no drift.
fn Pause.shows_drift(self, points: [Point]) -> Bool {
  corrections =
    points.filter(point => @from <= point.at <= @until).map(point => point.correction).sorted()
  corrections.last() is some(highest) and highest - corrections[0] > max_sample_change
}

// Returns the points from this position on as the sensor saw them change, but for its drift in a
// pause and the step at a PLACE. A sample can tilt the curve, so no other correction is kept.
pub fn as_seen(segment: Segment, first: Int, target: Target) -> List<Point> {
  pauses = pauses_of(segment, target).filter(pause => pause.shows_drift(segment.points))
  points = segment.points[first..]
  var seen = copy points
  for i in 1..points.size {
    (from, to) = (points[i - 1], points[i])
    by_sensor = (from.gravity - from.correction) - (to.gravity - to.correction)
    fall = fall_between(from, to, pauses).map(fall => min(fall, by_sensor)) else 0
    seen[i].gravity = seen[i - 1].gravity - fall
  }

  seen
}

// Returns whether any stretch of these points is a steady fall.
pub fn has_steady_fall(points: [Point], target: Target) -> Bool {
  Pace.all.any(pace => {
    falling = List.filled_by(max(points.size - pace.lag, 0), i => {
      pace.is_kept(points[i], points[i + pace.lag], target)
    })

    // Three in five have to fall, since foam can hide or fake about one in four.
    count = pace.hours - pace.lag
    for end in 1..=falling.size {
      if 5 * falling[..end].last_items(count).count(falls => falls) < 3 * count { continue }
      if is_beyond_doubt(points[..end + pace.lag].last_items(Pace.slow.hours)) { return true }
    }

    false
  })
}

// Four fifths of the pace is enough, since the gravities are rounded.
fn Pace.is_kept(self, from: Point, to: Point, target: Target) -> Bool {
  not is_changing_in_the_cold(from, to, target)
    and 24h * (from.gravity - to.gravity).units * 5 >= (to.at - from.at) * @daily.units * 4
}

// Returns whether the beer warmed from too cold for its yeast, or cooled to that.
fn is_changing_in_the_cold(from: Point, to: Point, target: Target) -> Bool {
  target.is_too_cold(min(from.temperature, to.temperature))
    and (to.temperature - from.temperature).abs() > max_temperature_change
}

// Returns whether the later half of the points is lower than their noise could make it.
pub fn is_beyond_doubt(points: [Point]) -> Bool { between_halves(points) > doubt_in(points) }

// Returns how far the median of the points' later half is below that of their earlier one.
pub fn between_halves(points: [Point]) -> Gravity {
  require points.size >= 2

  gravities = points.map(point => point.gravity)
  median(gravities[..points.size / 2]) - median(gravities[points.size / 2..])
}

// Returns how far noise alone could put one level of these points from another.
pub fn doubt_in(points: [Point]) -> Gravity {
  Gravity.from_decimal(median(points.map(point => point.noise)) * noise_factor, :floor)
    else panic("it only has fewer places")
}

// Returns whether two samples since then show a steady fall, whatever the sensor saw.
pub fn has_sampled_fall(segment: Segment, since: Moment, target: Target) -> Bool {
  samples = segment.trusted_samples()
    .filter(sample => sample.at >= since and not target.is_well_above(sample.gravity))
  samples.any(earlier => {
    samples.any(later => is_steady(earlier.gravity - later.gravity, later.at - earlier.at))
  })
}

pub fn is_steady(fall: Gravity, period: Duration) -> Bool {
  Pace.all.any(pace => period >= 1h * pace.hours and 24h * fall.units >= period * pace.daily.units)
}
