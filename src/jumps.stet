// Sets aside the readings that no fermentation could explain. A jump that ends soon was foam. One
// that lasts may be a move or an addition that nobody recorded, and only the brewer can say which.
import ./readings { Reading }
import ./units { Gravity }

const max_step: Gravity = 0.01
const max_fall_per_hour: Gravity = 0.002
const max_foam_time = 12h

// A run of readings that were set aside.
pub data Jump { at: Moment, length: Duration }

pub fn Jump.is_lasting(self) -> Bool { @length > max_foam_time }

// `jump` is the one that the readings end in, if they do.
pub data Screened { kept: List<Reading> = [], jump: Jump? = none }

// The readings have to be in order of time.
pub fn screen(readings: [Reading]) -> Screened {
  var screened = Screened {}
  first = readings.first() else return screened
  var reference = middle_of(readings.filter(reading => reading.at - first.at <= 1h))
  for reading in readings {
    // Time in a jump doesn't count, or any lower gravity would be accepted in the end.
    elapsed = (reading.at - reference.at).abs() - (screened.jump?.length else 0s)
    if is_possible(reading.gravity - reference.gravity, max(elapsed, 0s)) {
      screened.kept.push(reading)
      screened.jump = none
      reference = middle_of(screened.kept.last_items(5))
      continue
    }

    began = screened.jump?.at else reading.at
    jump = Jump { at: began, length: reading.at - began }
    screened.jump = jump

    // The other beer may ferment down to this one's gravity, so nothing later can be trusted.
    if jump.is_lasting() { break }
  }

  screened
}

fn middle_of(readings: [Reading]) -> Reading {
  readings.sorted_by(reading => reading.gravity)[readings.size / 2]
}

fn is_possible(change: Gravity, elapsed: Duration) -> Bool {
  -(max_step + max_fall_per_hour * (elapsed / 1h)) <= change <= max_step
}
