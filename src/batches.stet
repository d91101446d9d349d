// One batch of beer, and the log of what the brewer has done to it.
import server/store
import ./rejection { Rejection }
import ./units { MeasuredGravity, Name }

const max_entries = 1_000

// Both kinds of ID count from 1. An entry's is unique only within its batch.
pub type BatchId = distinct Int
pub type EntryId = distinct Int

pub type Event = sample(MeasuredGravity) | addition(Name) | skip(Name)
pub data Entry { id: EntryId, at: Moment, event: Event }

pub type Batch {
  pub readonly tank: Name,
  pub readonly recipe: Name,
  pub readonly started: Moment,
  pub readonly original_gravity: MeasuredGravity,
  pub readonly log: List<Entry> = [],  // in order of ID where times tie
  entries_made: Size = 0,
  pub sensors: List<Name> = [],  // every sensor that was ever placed in it
}
  // The log is in order of time, however late an entry was made.
  claim every i in 1..@log.size { @log[i - 1].at <= @log[i].at }

pub Batch is store.Row

pub fn Batch.new(
  tank: Name,
  recipe: Name,
  started: Moment,
  original_gravity: MeasuredGravity,
) -> Batch {
  Batch { tank, recipe, started, original_gravity }
}

pub fn Batch.record(edit self, at: Moment, event: Event) -> EntryId {
  claim if succeeds {
    is_permutation(@log, old @log + [Entry { id: result, at, event }])
  }

  if at < @started { fail Rejection.early }
  if @log.size >= max_entries { fail Rejection.full }

  @entries_made += 1
  id = EntryId(@entries_made)
  @log.push(Entry { id, at, event })
  @log.sort_by(entry => entry.at)
  id
}

pub fn Batch.void(edit self, id: EntryId) {
  position = @log.find_where(entry => entry.id == id) else fail Rejection.no_entry
  _ = @log.remove(position)
}

// A skip changes nothing in the beer, so it doesn't count.
pub fn Batch.last_event_at(self) -> Moment {
  @log.last_where(entry => entry.event is not :skip(_))?.at else @started
}
