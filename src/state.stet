// The stored data, and the rules that every change to it has to follow.
import server/saved_state
import server/store
import ./batches { Batch, BatchId, EntryId, Event }
import ./curve { Curve, Stint }
import ./outcomes { Outcome }
import ./readings { Reading }
import ./recipes { Plan, Recipe }
import ./rejection { Rejection }
import ./segments { Segment }
import ./sensors { Sensor, Stay }
import ./shapes { Precedent }
import ./targets { Target }
import ./terms {
  as_read, ends_as, is_during, is_carried_out, is_in_order, is_since_last_addition, is_target_for,
}
import ./units { MeasuredGravity, Name, Temperature }

const max_recipes = 10_000
const max_tanks = 200
const max_batches = 100_000
const max_sensors = 1_000
const max_stays_per_sensor = 1_000

// A brewery's yeast and habits change, so only this many of a recipe's latest batches are compared.
const recent_batches = 10

// A sensor's quota is one reading in each period of this length.
const reading_period = 5m

// A tank is home to one sensor at most.
data HomeIndexes { tank: store.Index<Name> }

HomeIndexes is store.Indexes<Name, Name> {
  fn add_keys(edit self, _sensor: Name, tank: Name) { @tank.add_unique(tank) }
}

pub type State {
  pub readonly recipes: store.Table<Name, Recipe> = store.Table(),
  // only those with a batch in them
  pub readonly tanks: store.Table<Name, BatchId> = store.Table(),
  batches: store.Table<BatchId, Batch> = store.Table(),
  sensors: store.Table<Name, Sensor> = store.Table(),
  // The home tank of each sensor that has one, whether or not it has ever been placed.
  pub readonly homes: store.Table<Name, Name, store.InMemory, HomeIndexes> = store.Table(),
  // Each closed batch has one, under the name of its recipe.
  pub readonly outcomes: store.Table<(Name, BatchId), Outcome, store.OnDisk> = store.Table(),
  // A reading is kept under its sensor and not a batch, so that a move can be recorded afterward.
  readings: store.Table<(Name, Moment), Reading, store.OnDisk> = store.Table(),
}

pub State is store.Tables

pub const database = saved_state.Database<State>.new()

pub fn State.new() -> State { State {} }

pub State is saved_state.Stored {
  fn rules(before: State, after: State, edit tx: saved_state.Tx) {
    // IDs come from the number of batches, and one that was used again would inherit old readings.
    keeps_batches = after.batches.all_changes(before.batches, (_, _, batch) => batch is not none)
    tx.guard_rule("a batch is never removed", keeps_batches)

    keeps_recipes = after.recipes.all_changes(before.recipes, (_, _, recipe) => recipe is not none)
    tx.guard_rule("a recipe is never removed", keeps_recipes)
  }
}

// ## Recipes

pub fn State.set_recipe(edit self, name: Name, finish: MeasuredGravity, coldest: Temperature) {
  if @recipes.size() >= max_recipes and not @recipes.has(name) { fail Rejection.full }
  @recipes.put(name, Recipe { finish, coldest, plan: @recipes.get(name)?.plan else [] })
}

pub fn State.set_plan(edit self, name: Name, plan: Plan) {
  recipe = @recipes.get(name) else fail Rejection.no_recipe
  @recipes.put(name, Recipe { ..recipe, plan })
}

fn State.recipe_of(self, batch: Batch) -> Recipe {
  @recipes.get(batch.recipe) else panic("a recipe is never removed")
}

pub fn State.target_of(self, batch: Batch) -> Target { Target(@recipe_of(batch), batch.log) }

pub spec fn State.is_target_of(self, id: BatchId, target: Target) -> Bool {
  @batches.row(id) is some(batch)
    and @recipes.row(batch.recipe) == some(target.recipe)
    and is_target_for(target, batch.log)
}

pub spec fn State.has_carried_out_plan(self, id: BatchId) -> Bool {
  @batches.row(id) is some(batch)
    and @recipes.row(batch.recipe) is some(recipe)
    and is_carried_out(recipe.plan, batch.log)
}

pub fn State.precedents(self, recipe: Name) -> List<Precedent> {
  recent = @outcomes.all().under(recipe).reversed().limit(recent_batches).values()
  recent.filter_map(outcome => outcome.precedent)
}

// ## Batches

pub fn State.batch_in(self, tank: Name) -> BatchId { @tanks.get(tank) else fail Rejection.no_batch }

pub fn State.batch(self, id: BatchId) -> Batch {
  @batches.get(id) else panic("a batch is never removed")
}

fn State.outcome_key(self, id: BatchId) -> (Name, BatchId) { (@batch(id).recipe, id) }

fn State.latest_batch_in(self, tank: Name) -> Batch? {
  for row in @batches.all().reversed() {
    if row.read(batch => batch.tank == tank) { return row.value() }
  }

  none
}

// Returns the new batch, and the sensor that was placed in it.
pub fn State.start(edit self, batch: Batch) -> (BatchId, Name?) {
  proved require batch.sensors.is_empty()

  // One that's refused changes nothing, so it places no sensor.
  claim if fails { identical(self, old self) }

  // No batch in another tank loses or gains a reading.
  claim @keeps_readings_outside(batch.tank, old self)

  if not @recipes.has(batch.recipe) { fail Rejection.no_recipe }
  if @tanks.has(batch.tank) { fail Rejection.occupied }
  if @tanks.size() >= max_tanks or @batches.size() >= max_batches { fail Rejection.full }

  // Otherwise a PLACE at that time could take the readings that the previous batch was judged by.
  if @latest_batch_in(batch.tank) is some(previous) and batch.started < previous.last_event_at() {
    fail Rejection.early
  }

  id = BatchId(@batches.size() + 1)
  @tanks.insert(batch.tank, id)
  @batches.insert(id, batch)
  (id, @place_at_home(batch.tank, batch.started))
}

pub fn State.record(edit self, tank: Name, at: Moment, event: Event) -> EntryId {
  id = @batch_in(tank)
  var batch = @batch(id)
  if event is :skip(what) and not targets.has_step_left(@recipe_of(batch).plan, batch.log, what) {
    fail Rejection.not_planned
  }

  entry = batch.record(at, event)
  @batches.put(id, batch)
  entry
}

pub fn State.void(edit self, tank: Name, entry: EntryId) {
  id = @batch_in(tank)
  var batch = @batch(id)
  batch.void(entry)
  @batches.put(id, batch)
}

pub fn State.close(edit self, tank: Name, at: Moment) {
  id = @batch_in(tank)
  batch = @batch(id)
  if at < batch.last_event_at() { fail Rejection.early }
  for name in batch.sensors {
    var sensor = @sensor_to_move(name, at)
    sensor.leave(id, at)
    @sensors.put(name, sensor)
  }

  @outcomes.insert(@outcome_key(id), Outcome(@curve(id), @target_of(batch), at))
  @tanks.remove(tank)
}

// ## Sensors

// A sensor needn't be registered. One that has never been placed has no stays.
pub fn State.sensor(self, name: Name) -> Sensor { @sensors.get(name) else Sensor.new() }

// A sensor counts toward the limit once it has been placed, and while it has a home.
fn State.has_room_for(self, name: Name) -> Bool {
  if @sensors.has(name) or @homes.has(name) { return true }
  unplaced = @homes.all().keys().count(other => not @sensors.has(other))
  @sensors.size() + unplaced < max_sensors
}

// A sensor that was saved before its lifts were kept shows them only as the ends of its stays. This
// notes those that a change at this time could depend on, or overwrite.
fn State.sensor_to_move(self, name: Name, at: Moment) -> Sensor {
  var sensor = @sensor(name)
  for stay in sensor.stays.filter(stay => not stay.ends_by(at)) {
    end = stay.until else continue
    if @outcomes.get(@outcome_key(stay.batch))?.closed != end { sensor.note_lift(end) }
  }

  sensor
}

// Returns each stay in a batch with the name of its sensor, from the earliest to the latest.
fn State.stays_in(self, id: BatchId) -> List<(Name, Stay)> {
  claim every (name, stay) in result {
    stay.batch == id and @sensors.row(name) is some(sensor) and sensor.stays.has(stay)
  }

  claim if @batches.row(id) is some(batch) and batch.sensors.is_empty() { result.is_empty() }

  var found = List<(Name, Stay)>()
  for name in @batch(id).sensors {
    for stay in @sensor(name).stays {
      if stay.batch == id { found.push((name, stay)) }
    }
  }

  found.sorted_by(((_, stay)) => stay.from)
}

// Returns the time of the sensor's next move, if one that's already recorded ends this stay.
pub fn State.place(edit self, name: Name, tank: Name, at: Moment) -> Moment? {
  claim if fails { identical(self, old self) }

  // A batch that has never had a sensor takes any that has room, from its start on.
  claim if (old @tanks).row(tank) is some(into) and (old @batches).row(into) is some(was) {
    if was.sensors.is_empty() and was.started <= at { succeeds or fails Rejection.full }
  }

  // Of the other batches, only one that the sensor was in just then can lose or gain a reading.
  claim every other: BatchId, any_name: Name, taken: Moment {
    if (old @tanks).row(tank) != other
        and not ((old @sensors).row(name) is some(was) and was.is_in(other, at)) {
      @gets_from(other, any_name, taken) == (old self).gets_from(other, any_name, taken)
    }
  }

  id = @batch_in(tank)
  var batch = @batch(id), sensor = @sensor_to_move(name, at)
  if at < batch.started { fail Rejection.early }

  placed = sensor.place(id, at)
  if @stays_in(id).any(((other, stay)) => other != name and stay.overlaps(placed)) {
    fail Rejection.crowded
  }

  if sensor.stays.size > max_stays_per_sensor { fail Rejection.full }
  if not @has_room_for(name) { fail Rejection.full }
  batch.sensors.push_unique(name)
  @batches.put(id, batch)
  @save_move(name, sensor)
  placed.until
}

pub fn State.lift(edit self, name: Name, at: Moment) {
  var sensor = @sensor_to_move(name, at)
  latest = sensor.stays.last() else fail Rejection.not_placed

  // Otherwise a mistyped year would erase the sensor's whole history.
  if at < latest.from { fail Rejection.early }
  sensor.lift(at)
  @save_move(name, sensor)
}

// A move that's recorded late can take readings from a closed batch, which is then judged again.
// Otherwise its verdict stands, even if today's rules would give another.
fn State.save_move(edit self, name: Name, moved: Sensor) {
  shortened = @sensor(name).stays.filter(stay => not moved.stays.has(stay))
  closed = Set.of(shortened.map(stay => stay.batch))
    .filter(id => @outcomes.has(@outcome_key(id)))
    .map(id => (id, @count_readings(id)))
  @sensors.put(name, moved)
  for (id, count) in closed {
    if @count_readings(id) == count { continue }
    key = @outcome_key(id)
    outcome = @outcomes.get(key) else panic("a closed batch has an outcome")
    target = Target(outcome.recipe, @batch(id).log)
    @outcomes.put(key, Outcome(@curve(id), target, outcome.closed))
  }
}

// ## Homes

fn State.home_sensor(self, tank: Name) -> Name? { (try @homes.find(it => it.tank, tank)).0 }

pub fn State.set_home(edit self, sensor: Name, tank: Name) {
  claim @differs_only_in_homes(old self)

  // This comes first, since it may make room.
  if @home_sensor(tank) is some(replaced) { @remove_home(replaced) }
  if not @has_room_for(sensor) { fail Rejection.full }
  @homes.put(sensor, tank)
}

pub fn State.remove_home(edit self, sensor: Name) {
  claim @differs_only_in_homes(old self)

  @homes.remove(sensor)
}

spec fn State.differs_only_in_homes(self, was: State) -> Bool {
  identical(self, State { ..was, homes: @homes })
}

// Whether each batch that was in any other tank has the same times from each sensor as it had.
spec fn State.keeps_readings_outside(self, tank: Name, was: State) -> Bool {
  every id: BatchId, name: Name, taken: Moment {
    if was.batches.row(id) is some(batch) and batch.tank != tank {
      @gets_from(id, name, taken) == was.gets_from(id, name, taken)
    }
  }
}

spec fn State.gets_from(self, id: BatchId, name: Name, taken: Moment) -> Bool {
  @sensors.row(name) is some(sensor) and sensor.reports_to(id, taken)
}

// Places a tank's own sensor in the batch that has just started there, if it can, and returns it.
fn State.place_at_home(edit self, tank: Name, at: Moment) -> Name? {
  proved require @tanks.row(tank) is some(id)
    and @batches.row(id) is some(batch)
    and batch.tank == tank
    and batch.started == at
    and batch.sensors.is_empty()

  // A home never makes a START fail.
  claim succeeds
  claim @keeps_readings_outside(tank, old self)

  name = try @home_sensor(tank)

  // One that's on loan is reading another beer, whose readings this batch mustn't get.
  if @sensor(name).stays.any(stay => stay.includes(at) and @batch(stay.batch).tank != tank) {
    return none
  }

  _ = @place(name, tank, at) catch :full { return none }
  name
}

// ## Readings

// Keeps the earliest reading of each period, so that repeats and the order of arrival don't matter.
pub fn State.add_reading(edit self, sensor: Name, reading: Reading) {
  // Afterward the period has this reading or one that's no later, and no other period has changed.
  spec period = (sensor, reading.at.round_down(5m))
  claim @readings.row(period) is some(kept)
    and (kept == reading or (kept.at <= reading.at and (old self).readings.row(period) == kept))
  claim @readings.differs_only_at((old self).readings, period)

  key = (sensor, reading.at.round_down(reading_period))
  if @readings.get(key) is some(kept) and kept.at <= reading.at { return }
  @readings.put(key, reading)
}

pub fn State.latest_reading(self, sensor: Name) -> Reading? {
  @readings.all().under(sensor).reversed().limit(1).values().first()
}

pub fn State.curve(self, id: BatchId) -> Curve {
  claim @is_own_curve(id, result)

  // A closed batch keeps the recipe as it was.
  batch = @batch(id)
  recipe = @outcomes.get(@outcome_key(id))?.recipe else @recipe_of(batch)
  curve.build(batch, recipe, @readings_in(id))
}

// Whether the curve has only this batch's readings, and ends with a segment that has only readings
// and samples from after its latest addition.
pub spec fn State.is_own_curve(self, id: BatchId, whole: Curve) -> Bool {
  @batches.row(id) is some(batch)
    and whole.segments.last() is some(current)
    and is_since_last_addition(current, batch)
    and ends_as(current, batch.log)
    and every part in whole.segments {
      every point in part.points {
        any reading: Reading { @is_own(id, part, reading) and reading.at == point.at }
          and any reading: Reading {
            @is_own(id, part, reading) and reading.temperature == point.temperature
          }
          and any reading: Reading {
            @is_own(id, part, reading) and reading.gravity.units == as_read(point)
          }
      }
    }
}

spec fn State.is_own(self, id: BatchId, part: Segment, reading: Reading) -> Bool {
  @was_taken_in(id, reading)
    and is_during(reading.at, part.addition is not none, part.from, part.until)
}

// Whether some sensor saved this reading, and was in the batch when it took it.
spec fn State.was_taken_in(self, id: BatchId, reading: Reading) -> Bool {
  any name: Name {
    @has_saved(name, reading)
      and @sensors.row(name) is some(sensor)
      and sensor.reports_to(id, reading.at)
  }
}

spec fn State.has_saved(self, sensor: Name, reading: Reading) -> Bool {
  any key: (Name, Moment) { key.0 == sensor and @readings.row(key) == some(reading) }
}

// Returns a batch's readings in order of time, for each stay of a sensor.
fn State.readings_in(self, id: BatchId) -> List<Stint> {
  claim every stint in result {
    is_in_order(stint.readings) and every reading in stint.readings { @was_taken_in(id, reading) }
  }

  @stays_in(id).map(((sensor, stay)) => Stint { stay, readings: @readings_during(sensor, stay) })
}

fn State.count_readings(self, id: BatchId) -> Int {
  @readings_in(id).sum(stint => stint.readings.size)
}

fn State.readings_during(self, sensor: Name, stay: Stay) -> List<Reading> {
  claim every reading in result { stay.covers(reading.at) and @has_saved(sensor, reading) }
  claim is_in_order(result)

  var rows = @readings.all().under(sensor).from((sensor, stay.from))
  if stay.until is some(end) { rows = rows.before((sensor, end)) }
  prove every key: (Name, Moment) {
    if rows.rows_left().get(key) is some(reading) {
      key.0 == sensor and @readings.row(key) == some(reading)
    }
  }

  rows.values().filter(reading => stay.covers(reading.at)).sorted_by(reading => reading.at)
}
