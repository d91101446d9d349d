// The parts that a batch's additions split its curve into.
import ./batches { Batch, Entry }
import ./correction { Sample }
import ./readings { Reading }
import ./recipes { Recipe }
import ./smoothing { Point, median }
import ./targets { Target }
import ./terms { ends_as, is_during, is_in_order, is_made_during, is_since_last_addition }
import ./units { Gravity, Name }

// An addition takes this long to mix in, and until then the gravity depends on where it's measured.
const mixing_time = 2h

// Yeast takes about this long to wake, so a sensor that's any later has missed a segment's start.
pub const waking_time = 12h

// The part of a fermentation from its start, or from an addition, up to the next addition. Its
// points and samples are in order of time.
pub data Segment {
  addition: Name?,
  from: Moment,
  until: Moment? = none,
  points: List<Point> = [],
  samples: List<Sample> = [],
}

// Returns the segments with their samples, and no points yet.
pub fn split_at_additions(batch: Batch) -> List<Segment> {
  claim result.last() is some(part)
    and is_since_last_addition(part, batch)
    and ends_as(part, batch.log)
  claim every part in result { part.points.is_empty() }

  original = Sample { at: batch.started, gravity: batch.original_gravity, is_original: true }
  var segments = List<Segment>()
  var current = Segment { addition: none, from: batch.started, samples: [original] }
  for done, entry in batch.log {
    invariant current.addition is none
      or every i in done..batch.log.size { current.from <= batch.log[i].at }

    match entry.event {
      :sample(gravity) => current.samples.push(Sample { at: entry.at, gravity })
      :addition(what) => {
        segments.push(Segment { ..current, until: entry.at })
        current = Segment { addition: what, from: entry.at }
      }
      :skip(_) => {}
    }
  }

  segments.push(current)
  segments
}

// Returns the target that the batch had by the segment's end.
pub fn Segment.target(self, recipe: Recipe, log: [Entry]) -> Target {
  end = @until else return Target(recipe, log)
  Target(recipe, log.filter(entry => entry.at < end))
}

pub fn Segment.is_mixed_by(self, at: Moment) -> Bool {
  at - @from >= if @addition is none { 0s } else { mixing_time }
}

// A sample from before an addition has mixed in may be of the beer as it was without it.
pub fn Segment.trusted_samples(self) -> List<Sample> {
  @samples.filter(sample => @is_mixed_by(sample.at) and not sample.is_disputed())
}

// Returns the readings that belong to the segment, leaving out any from before `from`.
pub fn Segment.part_of(self, readings: [Reading], from: Moment) -> [Reading] {
  proved require is_in_order(readings)
  claim every reading in result {
    readings.has(reading) and is_during(reading.at, @addition is not none, @from, @until)
  }

  first = readings.partition_point(reading => reading.at < from or not @is_mixed_by(reading.at))
  mixed = readings[first..]
  end = @until else return mixed
  mixed[..mixed.partition_point(reading => reading.at < end)]
}

// Returns the gravity from the latest point, or from the latest sample if that's newer and isn't
// disputed.
pub fn Segment.gravity(self) -> Gravity? {
  point = @points.last() else return (try @samples.last()).gravity
  if @samples.last() is some(sample) and sample.at > point.at and not sample.is_disputed() {
    sample.gravity
  } else {
    point.gravity
  }
}

// Returns the gravity that the segment began at, if it has points and that's known.
pub fn Segment.starting_gravity(self) -> Gravity? {
  first = try @points.first()
  if first.at - @from <= waking_time { return first.gravity }
  if @addition is not none { return none }
  @samples.first()?.gravity  // That's the original gravity.
}

// Returns the fewest latest points that span the period, or none if the segment is shorter.
pub fn Segment.recent(self, period: Duration) -> [Point]? {
  latest = try @points.last()
  first = try @points.find_last_where(point => latest.at - point.at >= period)
  @points[first..]
}

// Returns how fast the gravity has been falling over the latest period. It compares the medians of
// the period's two halves, so a few hours of foam at either end don't sway it.
pub fn Segment.daily_fall(self, period: Duration) -> Gravity? {
  require period > 0s

  points = try @recent(period)
  earlier = points[..points.size / 2]
  later = points[points.size / 2..]
  fall = median(earlier.map(point => point.gravity)) - median(later.map(point => point.gravity))
  elapsed = later[later.size / 2].at - earlier[earlier.size / 2].at
  fall.mul_div(24h.micros(), elapsed.micros(), :half_even)
    else panic("points are at least a second apart")
}

// ## Terms for the claims about building a curve

pub spec fn Segment.has_same_log(self, other: Segment) -> Bool {
  @addition == other.addition
    and @from == other.from
    and @until == other.until
    and @samples.size == other.samples.size
    and every i, sample in @samples {
      sample.at == other.samples[i].at and sample.gravity == other.samples[i].gravity
    }
}

pub spec fn Segment.can_hold(self, point: Point, readings: [Reading]) -> Bool {
  is_made_during(point, readings, @addition is not none, @from, @until)
}
