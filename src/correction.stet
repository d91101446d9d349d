// Corrects a sensor against hand samples. A sensor starts out a little wrong, and drifts as yeast
// and foam dry on it, so its error is taken to change steadily from one sample to the next.
import ./levels { day_size, level_at }
import ./recipes { Recipe }
import ./smoothing { Point, median }
import ./units { Celsius, Gravity, MeasuredGravity }

// A sample says nothing about a point that's further from it than this.
const max_pairing_distance = 2h

pub data Sample { at: Moment, gravity: MeasuredGravity }

// How much had to be added to the sensor's gravity, at one point, to match a sample.
pub data Offset { at: Moment, amount: Gravity, chill: Chill? = none }

// Beer gets denser as it's chilled. That isn't drift, so it mustn't be taken off the warm points.
pub data Chill { from: Celsius, to: Celsius, lift: Gravity } where to < from

// If several samples are nearest to the same point, the last of them counts.
pub fn offsets(points: [Point], samples: [Sample], recipe: Recipe) -> List<Offset> {
  var found = List<Offset>()
  for sample in samples {
    position = points.find_min_by(point => (point.at - sample.at).abs()) else continue
    nearest = points[position]
    if (nearest.at - sample.at).abs() > max_pairing_distance { continue }
    if found.last()?.at == nearest.at { _ = found.pop() }
    level = level_at(points, position, sample.at)
    chill = chill_of(points[..position + 1], level, recipe)
    found.push(Offset { at: nearest.at, amount: sample.gravity - level, chill })
  }

  found
}

// If the last of the points is too cold, this returns how far its level is above the last warm day.
fn chill_of(points: [Point], level: Gravity, recipe: Recipe) -> Chill? {
  temperature = (try points.last()).temperature
  if not recipe.is_too_cold(temperature) { return none }
  last_warm = try points.find_last_where(point => not recipe.is_too_cold(point.temperature))
  warm_day = points[..last_warm + 1].last_items(day_size)
  lift = max(level - median(warm_day.map(point => point.gravity)), 0)
  Chill { from: recipe.coldest, to: temperature, lift }
}

// The offsets have to be in order of time.
pub fn correct(points: [Point], known: [Offset]) -> List<Point> {
  // What the sensor read can still be told from each point.
  claim result.size == points.size and every i, point in result {
    point.at == points[i].at
      and point.stay == points[i].stay
      and point.temperature == points[i].temperature
      and point.gravity - point.correction == points[i].gravity
  }

  points.map(point => {
    correction = offset_at(known, point)
    Point { ..point, gravity: point.gravity + correction, correction }
  })
}

fn offset_at(known: [Offset], point: Point) -> Gravity {
  next = known.partition_point(offset => offset.at <= point.at)
  match (known.get(next - 1), known.get(next)) {
    (none, none) => 0
    (some(only), none) | (none, some(only)) => only.amount_at(point.temperature)
    (some(before), some(after)) => {
      amount = before.amount_at(point.temperature)
      drift = (after.amount_at(point.temperature) - amount).mul_div(
        (point.at - before.at).micros(),
        (after.at - before.at).micros(),
        :half_even,
      ) else panic("part of the drift is no more than all of it")
      amount + drift
    }
  }
}

// The warmer a point is, the less of the chill's lift it has to lose.
fn Offset.amount_at(self, temperature: Celsius) -> Gravity {
  chill = @chill else return @amount
  warmer = temperature.clamp(chill.to, chill.from) - chill.to
  missing = chill.lift.mul_div_decimal(warmer, chill.from - chill.to, :half_even)
    else panic("part of the lift is no more than all of it")
  @amount + missing
}
