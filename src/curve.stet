// Builds a batch's curve of gravity from its readings and its log.
import ./astray { Astray }
import ./batches { Batch, Entry }
import ./correction { Check, Offset, Sample }
import ./disputes
import ./drift
import ./jumps
import ./readings { Reading }
import ./recipes { Recipe }
import ./sensors { Stay }
import ./smoothing { Point, median }
import ./targets { Target }
import ./terms {
  ends_as, is_drawn_from, is_during, is_in_order, is_logged, is_made_during, is_since_last_addition,
}
import ./units { Gravity, Name }

// An addition takes this long to mix in, and until then the gravity depends on where it's measured.
const mixing_time = 2h

// Yeast takes about this long to wake, so a sensor that's any later has missed a segment's start.
pub const waking_time = 12h

// The part of a fermentation from its start, or from an addition, up to the next addition. Its
// points and samples are in order of time.
pub data Segment {
  addition: Name?,
  from: Moment,
  until: Moment? = none,
  points: List<Point> = [],
  samples: List<Sample> = [],
}

pub data Curve {
  segments: List<Segment>,
  is_uncorrected: Bool = false,  // No sample has checked the latest sensor since it was placed.
  jumped_at: Moment? = none,     // That sensor's readings have been set aside since then.
  astray: Astray? = none,        // The sensor that's in the tank now may not be in the beer.
}

pub fn Curve.current(self) -> read Segment {
  @segments.last() else panic("a batch's start begins a segment")
}

pub fn Curve.latest_sample(self) -> Sample? {
  (try @segments.last_where(segment => not segment.samples.is_empty())).samples.last()
}

// Returns the gravity from the latest point, or from the latest sample if that's newer and isn't
// disputed.
pub fn Segment.gravity(self) -> Gravity? {
  point = @points.last() else return (try @samples.last()).gravity
  if @samples.last() is some(sample) and sample.at > point.at and not sample.is_disputed() {
    sample.gravity
  } else {
    point.gravity
  }
}

// Returns the gravity that the segment began at, if it has points and that's known.
pub fn Segment.starting_gravity(self) -> Gravity? {
  first = try @points.first()
  if first.at - @from <= waking_time { return first.gravity }
  if @addition is not none { return none }
  @samples.first()?.gravity  // That's the original gravity.
}

// Returns the fewest latest points that span the period, or none if the segment is shorter.
pub fn Segment.recent(self, period: Duration) -> [Point]? {
  latest = try @points.last()
  first = try @points.find_last_where(point => latest.at - point.at >= period)
  @points[first..]
}

// Returns how fast the gravity has been falling over the latest period. It compares the medians of
// the period's two halves, so a few hours of foam at either end don't sway it.
pub fn Segment.daily_fall(self, period: Duration) -> Gravity? {
  require period > 0s

  points = try @recent(period)
  earlier = points[..points.size / 2]
  later = points[points.size / 2..]
  fall = median(earlier.map(point => point.gravity)) - median(later.map(point => point.gravity))
  elapsed = later[later.size / 2].at - earlier[earlier.size / 2].at
  fall.mul_div(24h.micros(), elapsed.micros(), :half_even)
    else panic("points are at least a second apart")
}

// ## Building a curve

// A stay of a sensor in the batch, and what it read there.
pub data Stint { stay: Stay, readings: List<Reading> }

// The stays and their readings are all in order of time.
pub fn build(batch: Batch, recipe: Recipe, stays: [Stint]) -> Curve {
  proved require every stint in stays { is_in_order(stint.readings) }
  claim every part in result.segments { is_drawn_from(part, stays) }
  claim result.segments.last() is some(part)
    and is_since_last_addition(part, batch)
    and ends_as(part, batch.log)

  var curve = Curve { segments: split_at_additions(batch) }
  for number, stint in stays {
    if not stint.readings.is_empty() {
      curve.add_stay(number, stint.stay, stint.readings, recipe, batch.log)
    }
  }

  curve
}

fn split_at_additions(batch: Batch) -> List<Segment> {
  claim result.last() is some(part)
    and is_since_last_addition(part, batch)
    and ends_as(part, batch.log)
  claim every part in result { part.points.is_empty() }

  original = Sample { at: batch.started, gravity: batch.original_gravity, is_original: true }
  var segments = List<Segment>()
  var current = Segment { addition: none, from: batch.started, samples: [original] }
  for done, entry in batch.log {
    invariant current.addition is none
      or every i in done..batch.log.size { current.from <= batch.log[i].at }

    match entry.event {
      :sample(gravity) => current.samples.push(Sample { at: entry.at, gravity })
      :addition(what) => {
        segments.push(Segment { ..current, until: entry.at })
        current = Segment { addition: what, from: entry.at }
      }
      :skip(_) => {}
    }
  }

  segments.push(current)
  segments
}

// A sensor keeps its error across an addition, but not once it has been handled, so each stay is
// corrected as a whole and apart from the others.
fn Curve.add_stay(
  edit self,
  number: Int,
  stay: Stay,
  readings: [Reading],
  recipe: Recipe,
  log: [Entry],
) {
  proved require is_in_order(readings)

  // It only rules on samples and adds points, which it makes from each segment's own readings.
  claim @segments.size == (old @segments).size and every i, part in @segments {
    part.has_same_log((old @segments)[i]) and every point in part.points {
      (old @segments)[i].points.has(point)
        or (point.stay == number and part.can_hold(point, readings))
    }
  }

  var parts = List<List<Point>>(), resumed = readings[0].at, jumped_at: Moment? = none
  for done, segment in @segments {
    invariant parts.size == done and every i, points in parts {
      every point in points {
        point.correction == 0 and point.stay == number and @segments[i].can_hold(point, readings)
      }
    }

    screened = segment.screen(readings, resumed)
    parts.push(smoothing.smooth(screened.kept, number))
    jump = screened.jump else continue
    resumed = segment.resumes_after(jump, readings) else {
      jumped_at = jump.at
      break
    }
  }

  (checks, positions) = @check_samples(stay, parts, recipe)

  // A sensor that's astray adds no point, rules on no sample, and leaves nothing but its own jump.
  found = astray.find(checks, parts)
  if found is not none {
    if stay.until is none { @astray = found }
    if stay.until is none or jumped_at is not none { @jumped_at = jumped_at }
    return
  }

  @jumped_at = jumped_at
  var offsets = @rule_on(checks, positions, stay)
  for i, points in parts {
    if points.is_empty() or offsets.size < 2 { continue }
    drift.end_before_plateau(edit offsets, points, @segments[i], @segments[i].target(recipe, log))
  }

  for i, points in parts {
    @segments[i].points.append(correction.correct(points, offsets))
  }

  @is_uncorrected = offsets.is_empty()
}

// Returns the checks that a stay's points can make, with each sample's segment and place in it.
fn Curve.check_samples(
  self,
  stay: Stay,
  parts: [List<Point>],
  recipe: Recipe,
) -> (List<Check>, List<(Int, Int)>) {
  var checks = List<Check>(), positions = List<(Int, Int)>(), earlier = List<Point>()
  for i, points in parts {
    for j, sample in @segments[i].samples {
      if not @segments[i].is_mixed_by(sample.at) { continue }
      if sample.at < stay.from and sample.is_disputed() { continue }
      checks.push(correction.check(sample, points, earlier, recipe) else continue)
      positions.push((i, j))
    }

    earlier.extend(points)
  }

  (checks, positions)
}

// Gives a standing to the samples that were checked, and returns what corrects the sensor.
fn Curve.rule_on(edit self, checks: [Check], positions: [(Int, Int)], stay: Stay) -> List<Offset> {
  claim @segments.size == (old @segments).size and every i, part in @segments {
    part.has_same_log((old @segments)[i]) and part.points == (old @segments)[i].points
  }

  ruling = disputes.rule_on(checks, stay)
  for k, (i, j) in positions {
    // Two sensors can check a sample from around a move. The one that was in the tank decides.
    edit sample = @segments[i].samples[j]
    if sample.at >= stay.from or sample.standing is :unchecked {
      sample.standing = ruling.standings[k]
    }
  }

  ruling.offsets
}

spec fn Segment.has_same_log(self, other: Segment) -> Bool {
  @addition == other.addition
    and @from == other.from
    and @until == other.until
    and @samples.size == other.samples.size
    and every i, sample in @samples {
      sample.at == other.samples[i].at and sample.gravity == other.samples[i].gravity
    }
}

spec fn Segment.can_hold(self, point: Point, readings: [Reading]) -> Bool {
  is_made_during(point, readings, @addition is not none, @from, @until)
}

// Returns the target that the batch had by the segment's end.
fn Segment.target(self, recipe: Recipe, log: [Entry]) -> Target {
  end = @until else return Target(recipe, log)
  Target(recipe, log.filter(entry => entry.at < end))
}

fn Segment.is_mixed_by(self, at: Moment) -> Bool {
  at - @from >= if @addition is none { 0s } else { mixing_time }
}

// A sample from before an addition has mixed in may be of the beer as it was without it.
pub fn Segment.trusted_samples(self) -> List<Sample> {
  @samples.filter(sample => @is_mixed_by(sample.at) and not sample.is_disputed())
}

// Screens the segment's own readings, leaving out any from before `resumed`.
fn Segment.screen(self, readings: [Reading], resumed: Moment) -> jumps.Screened {
  proved require is_in_order(readings)
  claim every reading in result.kept {
    readings.has(reading) and is_during(reading.at, @addition is not none, @from, @until)
  }

  part = @part_of(readings, resumed)
  screened = jumps.screen(part, @until is not none)
  if @addition is not none
      and screened.jump is some(jump)
      and jump.ends_foam_from(part[0].at, readings) {
    return jumps.screen(@part_of(readings, jump.at), @until is not none)
  }

  screened
}

fn Segment.part_of(self, readings: [Reading], from: Moment) -> [Reading] {
  proved require is_in_order(readings)
  claim every reading in result {
    readings.has(reading) and is_during(reading.at, @addition is not none, @from, @until)
  }

  first = readings.partition_point(reading => reading.at < from or not @is_mixed_by(reading.at))
  mixed = readings[first..]
  end = @until else return mixed
  mixed[..mixed.partition_point(reading => reading.at < end)]
}

// Returns when the readings count again after a jump that the segment ends in, or none if it's
// unexplained. It may be a bubble, foam, or the next addition, which was recorded a little late.
fn Segment.resumes_after(self, jump: jumps.Jump, readings: [Reading]) -> Moment? {
  addition = @until else return if jump.is_brief() { jump.at } else { none }
  if jump.is_explained_by(addition) { addition } else { jump.end_across(addition, readings) }
}
