// The stored data, and the rules that every change to it has to follow.
import server/saved_state
import server/store
import ./batches { Batch, BatchId, EntryId, Event }
import ./readings { Reading }
import ./recipes { Recipe }
import ./rejection { Rejection }
import ./units { Name }

const max_recipes = 10_000
const max_tanks = 200
const max_batches = 100_000

// A sensor's quota is one reading in each period of this length.
const reading_period = 5m

pub type State {
  pub readonly recipes: store.Table<Name, Recipe> = store.Table(),
  // only those with a batch in them
  pub readonly tanks: store.Table<Name, BatchId> = store.Table(),
  batches: store.Table<BatchId, Batch> = store.Table(),
  // A reading is kept under its sensor and not a batch, so that a move can be recorded afterward.
  readings: store.Table<(Name, Moment), Reading, store.OnDisk> = store.Table(),
}

pub State is store.Tables

pub const database = saved_state.Database<State>.new()

pub fn State.new() -> State { State {} }

pub State is saved_state.Stored {
  fn rules(_before: State, _after: State, edit _tx: saved_state.Tx) {}
}

// ## Recipes

pub fn State.set_recipe(edit self, name: Name, recipe: Recipe) {
  if @recipes.size() >= max_recipes and not @recipes.has(name) { fail Rejection.full }
  @recipes.put(name, recipe)
}

// ## Batches

pub fn State.batch_in(self, tank: Name) -> BatchId { @tanks.get(tank) else fail Rejection.no_batch }

pub fn State.batch(self, id: BatchId) -> Batch {
  @batches.get(id) else panic("a batch is never removed")
}

pub fn State.start(edit self, batch: Batch) -> BatchId {
  if not @recipes.has(batch.recipe) { fail Rejection.no_recipe }
  if @tanks.has(batch.tank) { fail Rejection.occupied }
  if @tanks.size() >= max_tanks or @batches.size() >= max_batches { fail Rejection.full }

  id = BatchId(@batches.size() + 1)
  @tanks.insert(batch.tank, id)
  @batches.insert(id, batch)
  id
}

pub fn State.record(edit self, tank: Name, at: Moment, event: Event) -> EntryId {
  id = @batch_in(tank)
  var batch = @batch(id)
  entry = batch.record(at, event)
  @batches.put(id, batch)
  entry
}

pub fn State.void(edit self, tank: Name, entry: EntryId) {
  id = @batch_in(tank)
  var batch = @batch(id)
  batch.void(entry)
  @batches.put(id, batch)
}

pub fn State.close(edit self, tank: Name, at: Moment) {
  id = @batch_in(tank)
  var batch = @batch(id)
  batch.close(at)
  @batches.put(id, batch)
  @tanks.remove(tank)
}

// ## Readings

// Keeps the earliest reading of each period, so that repeats and the order of arrival don't matter.
pub fn State.add_reading(edit self, sensor: Name, reading: Reading) {
  key = (sensor, reading.at.round_down(reading_period))
  if @readings.get(key) is some(kept) and kept.at <= reading.at { return }
  @readings.put(key, reading)
}

pub fn State.latest_reading(self, sensor: Name) -> Reading? {
  @readings.all().under(sensor).reversed().limit(1).values().first()
}
