// Turns noisy readings into one point an hour. Medians ignore a bubble, where a mean would follow
// it.
import ./readings { Reading }
import ./units { Celsius, Gravity }

const window_size = 5

// The first points after an outage mustn't be outvoted by those from before it.
const max_neighbor_distance = 5h

// `correction` is how much of the gravity was added to match the hand samples.
pub data Point { at: Moment, gravity: Gravity, temperature: Celsius, correction: Gravity = 0 }

// Of two middle values, this returns the greater.
pub fn median<T: Ordered + Copy>(values: [T]) -> T {
  require not values.is_empty()

  values.sorted()[values.size / 2]
}

// The readings have to be in order of time.
pub fn smooth(readings: [Reading]) -> List<Point> {
  var hourly = List<Point>()
  for hour in readings.chunks_by(reading => reading.at.round_down(1h)) {
    hourly.push(Point {
      at: hour[hour.size / 2].at,
      gravity: median(hour.map(reading => reading.gravity)),
      temperature: median(hour.map(reading => reading.temperature)),
    })
  }

  List.filled_by(hourly.size, i => Point { ..hourly[i], gravity: median_around(hourly, i) })
}

// At either end the window shifts and doesn't shrink, so the latest point is as steady as the rest.
fn median_around(points: [Point], center: Int) -> Gravity {
  first = max(min(center - window_size / 2, points.size - window_size), 0)
  neighbors = points[first..].first_items(window_size)
    .filter(point => (point.at - points[center].at).abs() <= max_neighbor_distance)
  median(neighbors.map(point => point.gravity))
}
