// Where a sensor has been. This alone decides which batch each of its readings belongs to.
import server/store
import ./batches { BatchId }
import ./readings { max_clock_error }

// Readings this close to a move belong to no batch. That allows for the error in a sensor's clock,
// and for the time that it spends in a hand or a bucket of sanitizer.
const handling_time = 15m

// A time that the sensor spent in one batch. `until` is none while it's still there.
pub data Stay { batch: BatchId, from: Moment, until: Moment? = none }

pub fn Stay.ends_by(self, at: Moment) -> Bool { @until is some(end) and end <= at }

// Returns whether a reading with this time belongs to the stay's batch.
pub fn Stay.covers(self, at: Moment) -> Bool {
  // Even by a clock that's as wrong as is allowed, the reading was taken during the stay.
  claim if result { at - @from > max_clock_error }
  claim if result and @until is some(end) { end - at > max_clock_error }

  if @until is some(end) and end - at < handling_time { return false }
  at - @from >= handling_time
}

// Returns the part of the stay that comes before `at`, if any does.
fn Stay.before(self, at: Moment) -> Stay? {
  if @from >= at { return none }
  if @ends_by(at) { self } else { Stay { ..self, until: at } }
}

pub type Sensor { pub readonly stays: List<Stay> = [] }
  // A sensor is never in two batches at once.
  // allow(slow-guard): State.place limits the number of stays.
  claim every first in @stays {
    every second in @stays {
      first.batch == second.batch or first.ends_by(second.from) or second.ends_by(first.from)
    }
  }

pub Sensor is store.Row

pub fn Sensor.new() -> Sensor { Sensor {} }

// Whether a reading that the sensor took at this time belongs to this batch.
spec fn Sensor.reports_to(self, batch: BatchId, at: Moment) -> Bool {
  any stay in @stays { stay.batch == batch and stay.covers(at) }
}

// Whether the brewer has recorded that the sensor went somewhere other than this batch just then.
spec fn Sensor.moves_away(self, batch: BatchId, at: Moment) -> Bool {
  any stay in @stays { stay.from == at and stay.batch != batch }
}

// No reading belongs to two batches, whatever moves were recorded and in whatever order.
pub proof fn batches_never_share_a_reading(sensor: Sensor, first: Stay, second: Stay, at: Moment) {
  require sensor.stays.has(first) and sensor.stays.has(second)
  claim if first.covers(at) and second.covers(at) { first.batch == second.batch }
}

// Takes the sensor out of any tank. This replaces whatever was recorded for later times.
pub fn Sensor.lift(edit self, at: Moment) {
  claim every stay in @stays { stay.ends_by(at) }

  @stays = @stays.filter_map(stay => stay.before(at))
}

pub fn Sensor.place(edit self, batch: BatchId, at: Moment) {
  // The new batch gets the readings from now on, and no other batch gets any of them.
  claim @stays.last() == Stay { batch, from: at }
  claim every stay in @stays { stay == Stay { batch, from: at } or stay.ends_by(at) }

  // No reading that was taken after a later move changes hands.
  claim every move: Moment, taken: Moment, owner: BatchId {
    if at < move <= taken and (old self).moves_away(batch, move) {
      @reports_to(owner, taken) == (old self).reports_to(owner, taken)
    }
  }

  @lift(at)
  @stays.push(Stay { batch, from: at })
}

// Ends the sensor's time in one batch, and leaves its stays in the others alone.
pub fn Sensor.leave(edit self, batch: BatchId, at: Moment) {
  claim every stay in @stays { stay.batch != batch or stay.ends_by(at) }

  @stays = @stays.filter_map(stay => if stay.batch == batch { stay.before(at) } else { some(stay) })
}
