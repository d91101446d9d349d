// Builds a batch's curve of gravity from its readings and its log.
import ./astray { Astray }
import ./batches { Batch, Entry }
import ./correction { Check, Offset, Sample }
import ./disputes
import ./drift
import ./jumps
import ./readings { Reading }
import ./recipes { Recipe }
import ./segments { Segment, split_at_additions }
import ./sensors { Stay }
import ./smoothing { Point }
import ./terms { ends_as, is_drawn_from, is_during, is_in_order, is_since_last_addition }

pub data Curve {
  segments: List<Segment>,
  is_uncorrected: Bool = false,  // No sample has checked the latest sensor since it was placed.
  jumped_at: Moment? = none,     // That sensor's readings have been set aside since then.
  astray: Astray? = none,        // The sensor that's in the tank now may not be in the beer.
}

pub fn Curve.current(self) -> read Segment {
  @segments.last() else panic("a batch's start begins a segment")
}

pub fn Curve.latest_sample(self) -> Sample? {
  (try @segments.last_where(segment => not segment.samples.is_empty())).samples.last()
}

// ## Building a curve

// A stay of a sensor in the batch, and what it read there.
pub data Stint { stay: Stay, readings: List<Reading> }

// The stays and their readings are all in order of time.
pub fn build(batch: Batch, recipe: Recipe, stays: [Stint]) -> Curve {
  proved require every stint in stays { is_in_order(stint.readings) }
  claim every part in result.segments { is_drawn_from(part, stays) }
  claim result.segments.last() is some(part)
    and is_since_last_addition(part, batch)
    and ends_as(part, batch.log)

  var curve = Curve { segments: split_at_additions(batch) }
  for number, stint in stays {
    if not stint.readings.is_empty() {
      curve.add_stay(number, stint.stay, stint.readings, recipe, batch.log)
    }
  }

  curve
}

// A sensor keeps its error across an addition, but not once it has been handled, so each stay is
// corrected as a whole and apart from the others.
fn Curve.add_stay(
  edit self,
  number: Int,
  stay: Stay,
  readings: [Reading],
  recipe: Recipe,
  log: [Entry],
) {
  proved require is_in_order(readings)

  // It only rules on samples and adds points, which it makes from each segment's own readings.
  claim @segments.size == (old @segments).size and every i, part in @segments {
    part.has_same_log((old @segments)[i]) and every point in part.points {
      (old @segments)[i].points.has(point)
        or (point.stay == number and part.can_hold(point, readings))
    }
  }

  var parts = List<List<Point>>(), resumed = readings[0].at, jumped_at: Moment? = none
  for done, segment in @segments {
    invariant parts.size == done and every i, points in parts {
      every point in points {
        point.correction == 0 and point.stay == number and @segments[i].can_hold(point, readings)
      }
    }

    screened = screen(segment, readings, resumed)
    parts.push(smoothing.smooth(screened.kept, number))
    jump = screened.jump else continue
    resumed = resumption(segment, jump, readings) else {
      jumped_at = jump.at
      break
    }
  }

  (checks, positions) = @check_samples(stay, parts, recipe)

  // A sensor that's astray adds no point, rules on no sample, and leaves nothing but its own jump.
  found = astray.find(checks, parts)
  if found is not none {
    if stay.until is none { @astray = found }
    if stay.until is none or jumped_at is not none { @jumped_at = jumped_at }
    return
  }

  @jumped_at = jumped_at
  sampled = @rule_on(checks, positions, stay)
  offsets = drift.end_before_plateaus(sampled, parts, @segments, recipe, log)
  for i, points in parts {
    @segments[i].points.append(correction.correct(points, offsets))
  }

  @is_uncorrected = offsets.is_empty()
}

// Returns the checks that a stay's points can make, with each sample's segment and place in it.
fn Curve.check_samples(
  self,
  stay: Stay,
  parts: [List<Point>],
  recipe: Recipe,
) -> (List<Check>, List<(Int, Int)>) {
  var checks = List<Check>(), positions = List<(Int, Int)>(), earlier = List<Point>()
  for i, points in parts {
    for j, sample in @segments[i].samples {
      if not @segments[i].is_mixed_by(sample.at) { continue }
      if sample.at < stay.from and sample.is_disputed() { continue }
      checks.push(correction.check(sample, points, earlier, recipe) else continue)
      positions.push((i, j))
    }

    earlier.extend(points)
  }

  (checks, positions)
}

// Gives a standing to the samples that were checked, and returns what corrects the sensor.
fn Curve.rule_on(edit self, checks: [Check], positions: [(Int, Int)], stay: Stay) -> List<Offset> {
  claim @segments.size == (old @segments).size and every i, part in @segments {
    part.has_same_log((old @segments)[i]) and part.points == (old @segments)[i].points
  }

  ruling = disputes.rule_on(checks, stay)
  for k, (i, j) in positions {
    // Two sensors can check a sample from around a move. The one that was in the tank decides.
    edit sample = @segments[i].samples[j]
    if sample.at >= stay.from or sample.standing is :unchecked {
      sample.standing = ruling.standings[k]
    }
  }

  ruling.offsets
}

// Screens the segment's own readings, leaving out any from before `resumed`.
fn screen(segment: Segment, readings: [Reading], resumed: Moment) -> jumps.Screened {
  proved require is_in_order(readings)
  claim every reading in result.kept {
    readings.has(reading)
      and is_during(reading.at, segment.addition is not none, segment.from, segment.until)
  }

  part = segment.part_of(readings, resumed)
  screened = jumps.screen(part, segment.until is not none)
  if segment.addition is not none
      and screened.jump is some(jump)
      and jump.ends_foam_from(part[0].at, readings) {
    return jumps.screen(segment.part_of(readings, jump.at), segment.until is not none)
  }

  screened
}

// Returns when the readings count again after a jump that the segment ends in, or none if it's
// unexplained. It may be a bubble, foam, or the next addition, which was recorded a little late.
fn resumption(segment: Segment, jump: jumps.Jump, readings: [Reading]) -> Moment? {
  addition = segment.until else return if jump.is_brief() { jump.at } else { none }
  if jump.is_explained_by(addition) { addition } else { jump.end_across(addition, readings) }
}
