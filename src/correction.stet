// Corrects a sensor against hand samples. A sensor starts out a little wrong, and drifts as yeast
// and foam dry on it, so its error is taken to change steadily from one sample to the next.
import ./levels { level_at, lowest_level_at }
import ./recipes { Recipe }
import ./smoothing { Point, day_size, median }
import ./units { Celsius, Gravity, MeasuredGravity }

// A sample says nothing about a point that's further from it than this.
pub const max_pairing_distance = 2h

// A sample is unchecked if no sensor's readings can be compared with it.
pub type Standing = unchecked | counted | disputed(expected: Gravity)

pub data Sample {
  at: Moment,
  gravity: MeasuredGravity,
  is_original: Bool = false,
  standing: Standing = :unchecked,
}

pub fn Sample.is_disputed(self) -> Bool { @standing is :disputed(_) }

// Which of a curve's segments has a sample, and where it is among that one's samples.
pub data SampleId { segment: Int, position: Int }

// How much had to be added to the sensor's gravity, at one point, to match a sample.
pub data Offset { at: Moment, amount: Gravity, chill: Chill? = none }

// Beer gets denser as it's chilled. That isn't drift, so it mustn't be taken off the warm points.
pub data Chill { from: Celsius, to: Celsius, lift: Gravity } where to < from

// A sample, beside what a sensor read.
pub data Check {
  id: SampleId,
  sample: Sample,
  level: Gravity,    // the lowest that it may have read without foam
  reading: Gravity,  // what it read without foam, or on the higher side of a gap
  temperature: Celsius,
  warm_level: Gravity?,  // what it read before the beer was chilled, if it was
  offset: Offset,
  is_near: Bool,  // whether a point is near enough to the sample for the offset to correct it
}

// `points` are those of the sample's segment, and `earlier` are the sensor's points before them.
pub fn check(
  id: SampleId,
  sample: Sample,
  points: [Point],
  earlier: [Point],
  recipe: Recipe,
) -> Check? {
  position = try points.find_min_by(point => (point.at - sample.at).abs())
  nearest = points[position]
  is_near = (nearest.at - sample.at).abs() <= max_pairing_distance
  level = level_at(points, position, if is_near { sample.at } else { nearest.at })
  (lowest, reading) = if is_near {
    (lowest_level_at(points, position, sample.at), level)
  } else {
    try levels_beside_gap(points, sample.at)
  }

  var warm_level: Gravity? = none, chill: Chill? = none
  if recipe.is_too_cold(nearest.temperature) {
    if last_warm_day(points[..position], recipe) is some(day) {
      lift = max(level - median(day.map(point => point.gravity)), 0)
      chill = Chill { from: recipe.coldest, to: nearest.temperature, lift }
      warm_level = level_after(day)
    } else if last_warm_day(earlier, recipe) is some(day) {
      // Some of the rise since then may be an addition's, so it's no measure of the chill.
      warm_level = level_after(day)
    }
  }

  offset = Offset { at: nearest.at, amount: sample.gravity - level, chill }
  Check {
    id,
    sample,
    level: lowest,
    reading,
    temperature: nearest.temperature,
    warm_level,
    offset,
    is_near,
  }
}

// An outage or heavy foam leaves a gap, in which the beer was between the levels on its two sides.
// The lower comes first.
fn levels_beside_gap(points: [Point], at: Moment) -> (Gravity, Gravity)? {
  after = points.partition_point(point => point.at < at)
  if after == 0 or after == points.size { return none }
  earlier = level_at(points, after - 1, points[after - 1].at)
  later = level_at(points, after, points[after].at)
  (min(earlier, later), max(earlier, later))
}

fn last_warm_day(points: [Point], recipe: Recipe) -> [Point]? {
  last = try points.find_last_where(point => not recipe.is_too_cold(point.temperature))
  points[..last + 1].last_items(day_size)
}

// The day's median is too high if the beer was falling, and its end is if it had begun to cool.
fn level_after(day: [Point]) -> Gravity {
  min(median(day.map(point => point.gravity)), level_at(day, day.size - 1, day[day.size - 1].at))
}

// Returns what the sensor read, as an earlier sample corrects it, and without the cold's lift.
pub fn Check.expected(self, known: Offset?) -> Gravity {
  corrected = @level + (known.map(offset => offset.amount_at(@temperature)) else 0)
  warm_level = @warm_level else return corrected
  min(corrected, warm_level + (known.map(offset => offset.warm_amount()) else 0))
}

// The offsets have to be in order of time.
pub fn correct(points: [Point], known: [Offset]) -> List<Point> {
  // What the sensor read can still be told from each point.
  claim result.size == points.size and every i, point in result {
    point.at == points[i].at
      and point.stay == points[i].stay
      and point.temperature == points[i].temperature
      and point.gravity - point.correction == points[i].gravity
  }

  points.map(point => {
    correction = offset_at(known, point)
    Point { ..point, gravity: point.gravity + correction, correction }
  })
}

fn offset_at(known: [Offset], point: Point) -> Gravity {
  next = known.partition_point(offset => offset.at <= point.at)
  match (known.get(next - 1), known.get(next)) {
    (none, none) => 0
    (some(only), none) | (none, some(only)) => only.amount_at(point.temperature)
    (some(before), some(after)) => {
      amount = before.amount_at(point.temperature)
      drift = (after.amount_at(point.temperature) - amount).mul_div(
        (point.at - before.at).micros(),
        (after.at - before.at).micros(),
        :half_even,
      ) else panic("part of the drift is no more than all of it")
      amount + drift
    }
  }
}

// The warmer a point is, the less of the chill's lift it has to lose.
fn Offset.amount_at(self, temperature: Celsius) -> Gravity {
  chill = @chill else return @amount
  warmer = temperature.clamp(chill.to, chill.from) - chill.to
  missing = chill.lift.mul_div_decimal(warmer, chill.from - chill.to, :half_even)
    else panic("part of the lift is no more than all of it")
  @amount + missing
}

pub fn Offset.warm_amount(self) -> Gravity { @amount + (@chill?.lift else 0) }
