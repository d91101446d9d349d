// Where a sensor has been. This alone decides which batch each of its readings belongs to.
import server/store
import ./batches { BatchId }
import ./readings { max_clock_error }

// Readings this close to a move belong to no batch. That allows for the error in a sensor's clock,
// and for the time that it spends in a hand or a bucket of sanitizer.
const handling_time = 15m

// A time that the sensor spent in one batch. `until` is none while it's still there.
pub data Stay { batch: BatchId, from: Moment, until: Moment? = none }

pub fn Stay.ends_by(self, at: Moment) -> Bool { @until is some(end) and end <= at }

pub fn Stay.includes(self, at: Moment) -> Bool { @from <= at and not @ends_by(at) }

// A sample that's taken at the very time of a move or a CLOSE may have come just before it.
pub fn Stay.spans(self, first: Moment, last: Moment) -> Bool {
  @from <= first and not (@until is some(end) and end < last)
}

pub fn Stay.overlaps(self, other: Stay) -> Bool {
  not @ends_by(other.from) and not other.ends_by(@from)
}

// Returns whether a reading with this time belongs to the stay's batch.
pub fn Stay.covers(self, at: Moment) -> Bool {
  // Even by a clock that's as wrong as is allowed, the reading was taken during the stay.
  claim if result { at - @from > max_clock_error }
  claim if result and @until is some(end) { end - at > max_clock_error }

  if @until is some(end) and end - at < handling_time { return false }
  at - @from >= handling_time
}

// Returns the part of the stay that comes before `at`, if any does.
fn Stay.before(self, at: Moment) -> Stay? {
  if @from >= at { return none }
  if @ends_by(at) { self } else { Stay { ..self, until: at } }
}

pub type Sensor {
  pub readonly stays: List<Stay> = [],  // in order of time
  // When it was moved to no batch. The stays can't show that: CLOSE ends one too, and a LIFT may be
  // recorded before the PLACE that it follows.
  lifts: List<Moment> = [],
}
  // A sensor is never in two batches at once.
  // allow(slow-guard): State.place limits the number of stays.
  claim every first in @stays {
    every second in @stays {
      first.batch == second.batch or first.ends_by(second.from) or second.ends_by(first.from)
    }
  }

  // No stay runs on past a move.
  // allow(slow-guard): State.place limits the number of stays.
  claim every stay in @stays {
    every later in @stays { later.from <= stay.from or stay.ends_by(later.from) }
      and every lift in @lifts { not stay.includes(lift) }
  }

pub Sensor is store.Row

pub fn Sensor.new() -> Sensor { Sensor {} }

// Whether a reading that the sensor took at this time belongs to this batch.
pub spec fn Sensor.reports_to(self, batch: BatchId, at: Moment) -> Bool {
  any stay in @stays { stay.batch == batch and stay.covers(at) }
}

pub spec fn Sensor.is_in(self, batch: BatchId, at: Moment) -> Bool {
  any stay in @stays { stay.batch == batch and stay.includes(at) }
}

// Whether the brewer has recorded that the sensor went somewhere other than this batch just then.
spec fn Sensor.moves_away(self, batch: BatchId, at: Moment) -> Bool {
  @lifts.has(at) or any stay in @stays { stay.from == at and stay.batch != batch }
}

// No reading belongs to two batches, whatever moves were recorded and in whatever order.
pub proof fn batches_never_share_a_reading(sensor: Sensor, first: Stay, second: Stay, at: Moment) {
  require sensor.stays.has(first) and sensor.stays.has(second)
  claim if first.covers(at) and second.covers(at) { first.batch == second.batch }
}

// Takes the sensor out of any tank. This replaces any placements at that time or later.
pub fn Sensor.lift(edit self, at: Moment) {
  claim every stay in @stays { stay.ends_by(at) }
  claim @lifts.has(at)

  @stays = @stays.filter_map(stay => stay.before(at))
  @note_lift(at)
}

// Records that the sensor was moved at this time, unless a stay already shows where to.
pub fn Sensor.note_lift(edit self, at: Moment) {
  if not @stays.any(stay => stay.includes(at)) { @lifts.push_unique(at) }
}

// Puts the sensor in a batch until its next move to anywhere else, and returns that stay.
pub fn Sensor.place(edit self, batch: BatchId, at: Moment) -> Stay {
  // The stay ends at the next move away, and no sooner.
  claim result.batch == batch and result.from == at
  claim if result.until is some(end) { end > at and (old self).moves_away(batch, end) }
  claim every move: Moment {
    if move > at and (old self).moves_away(batch, move) { result.ends_by(move) }
  }

  // The new batch gets the readings of that stay, and no other batch gets any of them.
  claim @stays.has(result)
  claim every stay in @stays { stay == result or not stay.overlaps(result) }

  // No reading that was taken after a later move changes hands.
  claim every move: Moment, taken: Moment, owner: BatchId {
    if at < move <= taken and (old self).moves_away(batch, move) {
      @reports_to(owner, taken) == (old self).reports_to(owner, taken)
    }
  }

  // The only other batch that can lose or gain a reading is one that the sensor was in just then.
  claim every taken: Moment, owner: BatchId {
    if owner != batch and not (old self).is_in(owner, at) {
      @reports_to(owner, taken) == (old self).reports_to(owner, taken)
    }
  }

  elsewhere = @stays.filter(stay => stay.batch != batch).map(stay => stay.from)
  placed = Stay { batch, from: at, until: (elsewhere + @lifts).filter(move => move > at).min() }
  later = @stays.filter(stay => placed.ends_by(stay.from))
  @stays = @stays.filter_map(stay => stay.before(at)) + [placed] + later
  @lifts.retain(lift => lift != at)
  placed
}

// Ends the sensor's time in one batch, and leaves its stays in the others alone.
pub fn Sensor.leave(edit self, batch: BatchId, at: Moment) {
  claim every stay in @stays { stay.batch != batch or stay.ends_by(at) }

  // A placement that turns out to be in an empty tank was still a move.
  too_late = @stays.filter(stay => stay.batch == batch and stay.from >= at)
  @stays = @stays.filter_map(stay => if stay.batch == batch { stay.before(at) } else { some(stay) })
  for stay in too_late { @note_lift(stay.from) }
}
