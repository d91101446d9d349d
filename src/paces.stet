// Takes a very fast fermentation's pace out of its readings. A step is measured between levels that
// are hours apart, so a fall that's steady but fast would pass for one, or hide one.
import ./readings { Reading }
import ./smoothing { median, window }
import ./units { Gravity }

// In an hour, an ordinary beer falls no more than the first of these, and any beer the second.
pub const usual_pace: Gravity = 0.001
const max_pace: Gravity = 0.005

// A pace is steady if three of five hours keep it up. A move or a bubble makes only one hour fall.
const pace_hours = 5
const steady_hours = 3

// A move and two bubbles can make three hours fall too. So as many, in or beside those five, have
// to fall by more than noise does, and by no more than a beer and its noise can.
const min_fast: Gravity = 0.0015
const max_fast: Gravity = 0.007

// Any longer between two readings is a silence, and nothing shows the pace in that.
const max_interval = 90m

// `excess` is how far the beer had fallen by then, beyond what an ordinary one could have.
pub data Paced { at: Moment, gravity: Gravity, excess: Gravity }

pub fn Paced.slowed(self) -> Gravity { @gravity + @excess }

// Returns one for each reading. They have to be in order of time.
pub fn with_excess(readings: [Reading]) -> List<Paced> {
  hours = readings.chunks_by(reading => reading.at.round_down(1h))
  middles = hours.map(hour => (middle_of(hour), median(hour.map(reading => reading.gravity))))
  falls = List.filled_by(max(hours.size - 1, 0), i => {
    ((from, higher), (until, lower)) = (middles[i], middles[i + 1])
    scaled(higher - lower, 1h, until - from)
  })

  paces = List.filled_by(falls.size, i => excess_pace(falls, i))
  var paced = List<Paced>(), excess: Gravity = 0, hour = 0
  for i, reading in readings {
    if i > 0 and reading.at - readings[i - 1].at <= max_interval and not paces.is_empty() {
      while hour + 1 < paces.size and middles[hour + 1].0 < reading.at { hour += 1 }
      excess += scaled(paces[hour], reading.at - readings[i - 1].at, 1h)
    }

    paced.push(Paced { at: reading.at, gravity: reading.gravity, excess })
  }

  paced
}

fn middle_of(hour: [Reading]) -> Moment { hour[0].at + (hour[hour.size - 1].at - hour[0].at) / 2 }

fn excess_pace(falls: [Gravity], center: Int) -> Gravity {
  like_a_beer =
    window(falls, center, 2 * pace_hours - 1).count(fall => min_fast <= fall <= max_fast)
  if like_a_beer < steady_hours { return 0 }
  around = window(falls, center, pace_hours).sorted()
  around[around.size - steady_hours].clamp(usual_pace, max_pace) - usual_pace
}

fn scaled(fall: Gravity, to: Duration, from: Duration) -> Gravity {
  fall.mul_div(to.micros(), from.micros(), :half_even) else panic("hours are a second apart")
}
