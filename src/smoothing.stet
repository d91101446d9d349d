// Turns noisy readings into one point an hour. Medians ignore a bubble, where a mean would follow
// it.
import ./readings { Reading }
import ./terms { is_made_from }
import ./units { Celsius, Gravity }

// A day has this many points, counting both of its ends.
pub const day_size = 25

// A point is made from the readings of this many hours.
const smoothed_hours = 5

// The first points after an outage mustn't be outvoted by those from before it.
const max_neighbor_distance = 5h

// About one standard error of a gravity, which is often much less than 0.0001.
pub type Noise = Decimal(6)

pub data Point {
  at: Moment,
  gravity: Gravity,
  temperature: Celsius,
  correction: Gravity = 0,  // how much of the gravity was added to match the hand samples
  noise: Noise = 0,         // how far the scatter of its readings may have put it out
  unsmoothed: Gravity,      // the median of its own hour's readings, which is never corrected
  stay: Int,                // which of the batch's stays of a sensor it comes from
}

// Of two middle values, this returns the greater.
pub fn median<T: Ordered + Copy>(values: [T]) -> T {
  require not values.is_empty()
  claim values.has(result)
  claim 2 * values.count(value => value <= result) > values.size
  claim 2 * values.count(value => value >= result) >= values.size

  ranked(values, values.size / 2)
}

// Returns the value that's at this position once they're sorted.
pub fn ranked<T: Ordered + Copy>(values: [T], rank: Int) -> T {
  require 0 <= rank < values.size
  claim values.has(result)
  claim values.count(value => value <= result) > rank
  claim values.count(value => value >= result) >= values.size - rank

  values.sorted()[rank]
}

// Returns this many items around a position. At either end the window shifts and doesn't shrink.
pub fn window<T>(items: [T], center: Int, size: Int) -> [T] {
  items[max(min(center - size / 2, items.size - size), 0)..].first_items(size)
}

// The readings have to be in order of time.
pub fn smooth(readings: [Reading], stay: Int) -> List<Point> {
  claim every point in result {
    point.correction == 0 and point.stay == stay and is_made_from(point, readings)
  }

  hours = readings.chunks_by(reading => reading.at.round_down(1h))
  List.filled_by(hours.size, i => {
    gravities = sorted_around(hours, i)
    Point {
      at: middle_time(hours[i]),
      gravity: gravities[gravities.size / 2],
      temperature: median(hours[i].map(reading => reading.temperature)),
      noise: noise_of(gravities),
      unsmoothed: median(hours[i].map(reading => reading.gravity)),
      stay,
    }
  })
}

fn middle_time(hour: [Reading]) -> Moment { hour[hour.size / 2].at }

// The latest point gets a whole window too, so it's as steady as the rest. The window's readings
// are pooled, since a median of each hour's median lets more noise through.
fn sorted_around(hours: [[Reading]], center: Int) -> List<Gravity> {
  claim every gravity in result {
    any hour in hours {
      any reading in hour { reading.gravity == gravity }
    }
  }

  var gravities = List<Gravity>()
  for hour in window(hours, center, smoothed_hours) {
    if (middle_time(hour) - middle_time(hours[center])).abs() > max_neighbor_distance { continue }
    for reading in hour { gravities.push(reading.gravity) }
  }

  gravities.sorted()
}

// This goes by the middle half of the gravities, which leaves out bubbles.
fn noise_of(sorted: [Gravity]) -> Noise {
  quarter = sorted.size / 4
  spread: Noise = Noise.units(100 * (sorted[sorted.size - 1 - quarter] - sorted[quarter]).units)
  (spread * 10).div((100 * sorted.size).isqrt(), :half_even)
}
