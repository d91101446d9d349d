// Sets aside the readings that no fermentation could explain. A jump that's soon undone was foam.
// One that lasts may be a move or an addition that nobody recorded, and only the brewer can say
// which.
import ./foam { max_foam_time }
import ./paces { Paced }
import ./readings { Reading }
import ./smoothing { median }
import ./units { Gravity }

const min_step: Gravity = 0.004
const min_jump: Gravity = 0.01
const max_fall_per_hour: Gravity = 0.002

// A step is measured between the medians of this long on each side, so a bubble doesn't make one.
// Each side has at least this many readings, even if that takes it across an outage.
const level_time = 2h
const min_level_size = 3

// A jump this soon after the first reading is the sensor settling.
const settling_time = 1h

// This many readings are enough to outvote a run of bubbles.
const bubble_reach = 7

// An addition can make a step this long before its recorded time, or after it.
const addition_reach = 2h

// An addition makes steps of its own, so those of foam around one have to match this closely.
const max_mismatch: Gravity = 0.005

// When the readings jumped, and for how long they've gone on since.
pub data Jump { at: Moment, length: Duration }

// One that's this short may be just a bubble.
pub fn Jump.is_brief(self) -> Bool { @length < 1h }

pub fn Jump.is_explained_by(self, addition: Moment) -> Bool { addition - @at <= addition_reach }

// `jump` is the one that the readings end in, if they do.
pub data Screened { kept: List<Reading>, jump: Jump? = none }

// An abrupt change of level, just before the reading at `position`. It leaves out a very fast
// fermentation's own fall. `silence` is the longest gap between the readings around it.
data Step { position: Int, at: Moment, change: Gravity, silence: Duration }

// The positions of the readings that a jump has spoiled. `until` is none if they never come back.
data Spoiled { from: Int, until: Int? }

// The readings have to be in order of time. If an addition has cut them short, no later one will
// show that the last was a bubble, so a return that's brief doesn't end a jump.
pub fn screen(readings: [Reading], is_cut_short: Bool) -> Screened {
  claim every reading in result.kept { readings.has(reading) }

  paced = paces.with_excess(readings)
  steps = find_steps(paced, 1, paced.size)
  returns = steps.filter(step => not (is_cut_short and step.jump_in(paced).is_brief()))
  var kept = List<Reading>(), resumed = 0
  for step in steps {
    if step.position <= resumed or not step.is_jump() { continue }
    earlier = steps_between(steps, resumed, step.position)
    later = steps_between(returns, step.position, paced.size)
    spoiled = step.spoiled(paced, earlier, later) else continue
    kept.extend(readings[resumed..max(spoiled.from, resumed)])
    resumed = spoiled.until else return Screened { kept, jump: step.jump_in(paced) }
  }

  kept.extend(readings[resumed..])
  Screened { kept }
}

fn steps_between(steps: [Step], after: Int, before: Int) -> [Step] {
  first = steps.partition_point(step => step.position <= after)
  steps[first..steps.partition_point(step => step.position < before)]
}

// Returns the readings that this jump spoils, if any, by the first explanation that fits it.
// `earlier` are the steps in the good readings that lead up to it, and `later` are those that could
// end it.
fn Step.spoiled(self, readings: [Paced], earlier: [Step], later: [Step]) -> Spoiled? {
  if @at - readings[0].at <= settling_time { return Spoiled { from: 0, until: @position } }

  // Foam can arrive in a step that's too small to be a jump, and yet make one as it lets go.
  has_lasted = not @jump_in(readings).is_brief()
  if has_lasted and earlier.last() is some(arrival) and @undoes(arrival) {
    return Spoiled { from: arrival.position, until: @position }
  }

  if @only_ends_bubbles(readings) { return none }
  if end_of_foam(readings, self, later) is some(end) {
    return Spoiled { from: @position, until: end }
  }

  if has_lasted and @start_of_sinking(readings) is some(start) {
    return Spoiled { from: start, until: @position }
  }

  // Another beer may ferment down to this one's gravity, so a jump that outlasts foam never ends.
  Spoiled { from: @position, until: none }
}

// ## Foam across an addition

// Each segment is screened by itself, so this looks beyond it, at all of a stay's readings. Most
// stays have no jump, so their paces are worked out only when the first one needs them.
pub type Overview { readings: [Reading], paced: List<Paced> = [] }

pub fn Overview.new(readings: [Reading]) -> Overview { Overview { readings } }

// This may differ from the step that was found in the segment, whose readings stop at an addition.
fn Overview.step_of(edit self, jump: Jump) -> Step {
  if @paced.is_empty() { @paced = paces.with_excess(@readings) }
  step_at(@paced, @paced.partition_point(reading => reading.at < jump.at))
}

// Returns when the readings came back from a jump that was still there at an addition.
pub fn Overview.end_of(edit self, jump: Jump, addition: Moment) -> Moment? {
  step = @step_of(jump)
  if not step.is_jump() or step.jump_in(@paced).is_brief() { return jump.at }

  // The addition's own rise may look like the end of low foam, so any other step is tried first.
  later = steps_during(@paced, jump.at, jump.at + max_foam_time)
    .sorted_by(each => each.change > 0 and 0s <= each.at - addition <= addition_reach)
  @paced[try end_of_foam(@paced, step, later)].at
}

// Returns whether a jump only lets go of foam that had come by a segment's first readings.
pub fn Overview.only_ends_foam(edit self, jump: Jump, first: Moment) -> Bool {
  step = @step_of(jump)
  earlier = steps_during(@paced, jump.at - max_foam_time * 2, jump.at - settling_time)
  earlier.any(arrival => {
    arrival.at - first <= settling_time
      and jump.at - arrival.at <= max_foam_time
      and step.mirrors(arrival)
      and not earlier.any(other => arrival.mirrors(other))
  })
}

fn Step.mirrors(self, other: Step) -> Bool { (@change + other.change).abs() <= max_mismatch }

// The search goes further on each side, so that it has all the positions that show these steps.
fn steps_during(readings: [Paced], from: Moment, until: Moment) -> List<Step> {
  first = readings.partition_point(reading => reading.at < from - level_time)
  end = readings.partition_point(reading => reading.at <= until + level_time)
  find_steps(readings, max(first, 1), end).filter(step => from <= step.at <= until)
}

// ## Steps

// The beer may really have fallen while the sensor was silent.
fn Step.is_jump(self) -> Bool {
  @change > min_jump or -@change > min_jump + max_fall_per_hour * (@silence / 1h)
}

fn Step.jump_in(self, readings: [Paced]) -> Jump {
  Jump { at: @at, length: readings[readings.size - 1].at - @at }
}

fn Step.undoes(self, earlier: Step) -> Bool {
  @at - earlier.at <= max_foam_time and (@change + earlier.change).abs() <= min_jump
}

// Foam can also sink the readings as steadily as a very fast fermentation, which makes no step.
// Returns where that began, if this step leads back there soon enough, and undoes the step that it
// would have made.
fn Step.start_of_sinking(self, readings: [Paced]) -> Int? {
  first = readings.partition_point(reading => @at - reading.at > max_foam_time)
  start = readings.partition_point(reading => reading.excess <= readings[first].excess)
  after = side_from(readings, @position)
  if not (first + 1 < start < @position) or is_fast(after) { return none }
  sink = min_change_as_read(readings, start, @position)
  left = as_read(after) - as_read(side_through(readings, start - 1))
  is_undone = -sink >= min_step and @change + sink <= min_jump and left.abs() <= max_mismatch
  if is_undone { start } else { none }
}

fn min_change_as_read(readings: [Paced], first: Int, end: Int) -> Gravity {
  var least: Gravity = 0
  for position in first..end {
    change = as_read(side_from(readings, position)) - as_read(side_through(readings, position - 1))
    least = min(least, change)
  }

  least
}

// A level can rest on two or three readings, if the sensor reports seldom or has only just begun.
// Bubbles can make such a level, and then the step only leads back to where the readings were.
fn Step.only_ends_bubbles(self, readings: [Paced]) -> Bool {
  recent = readings[..@position].last_items(bubble_reach)
  level = slowed(side_from(readings, @position))
  alike = recent.count(reading => {
    @at - reading.at <= max_foam_time and (reading.slowed() - level).abs() <= min_step
  })

  2 * alike >= recent.size
}

// Returns the position at which the readings come back from a jump, in a step or gradually.
fn end_of_foam(readings: [Paced], jump: Step, later: [Step]) -> Int? {
  if later.first_where(step => step.undoes(jump)) is some(step) { return step.position }

  // A beer that was already falling very fast would soon be back at its level if it were another.
  before = side_through(readings, jump.position - 1)
  if is_fast(before) { return none }
  for position in jump.position..readings.size {
    // The last few readings are too few to tell a return from a bubble.
    if readings[readings.size - 1].at - readings[position].at < level_time { break }

    // A return takes two readings, and the second may come after an outage.
    if readings[position + 1].at - jump.at > max_foam_time { break }
    if (as_read(side_from(readings, position)) - as_read(before)).abs() <= min_step {
      return position
    }
  }

  none
}

// A step shows at each position that's near it, so it's placed at the middle of those.
fn find_steps(readings: [Paced], first: Int, end: Int) -> List<Step> {
  var candidates = List<Step>(), steps = List<Step>()
  for position in first..end { candidates.push(step_at(readings, position)) }

  for run in candidates.chunks_by(step => step.direction()) {
    if run[0].direction() == 0 { continue }

    // A vigorous fermentation is one long run, which mustn't hide a jump.
    jumps = run.filter(step => step.is_jump())
    steps.push(if jumps.is_empty() { run[run.size / 2] } else { jumps[jumps.size / 2] })
  }

  steps
}

fn Step.direction(self) -> Int {
  if @change.abs() < min_step { 0 } else { @change.units.sign() }
}

fn step_at(readings: [Paced], position: Int) -> Step {
  change = slowed(side_from(readings, position)) - slowed(side_through(readings, position - 1))
  silence =
    longest_gap(readings[max(position - min_level_size, 0)..].first_items(2 * min_level_size))
  Step { position, at: readings[position].at, change, silence }
}

fn longest_gap(readings: [Paced]) -> Duration {
  var longest = 0s
  for i in 1..readings.size { longest = max(longest, readings[i].at - readings[i - 1].at) }

  longest
}

fn side_from(readings: [Paced], first: Int) -> [Paced] {
  end = readings.partition_point(reading => reading.at - readings[first].at <= level_time)
  size = max(end - first, min_level_size)
  readings[first..].first_items(size)
}

fn side_through(readings: [Paced], last: Int) -> [Paced] {
  first = readings.partition_point(reading => readings[last].at - reading.at > level_time)
  size = max(last + 1 - first, min_level_size)
  readings[..last + 1].last_items(size)
}

fn is_fast(side: [Paced]) -> Bool {
  side[side.size - 1].excess - side[0].excess > paces.usual_pace
}

fn as_read(side: [Paced]) -> Gravity { median(side.map(reading => reading.gravity)) }

fn slowed(side: [Paced]) -> Gravity { median(side.map(reading => reading.slowed())) }
