// The shape of a finished batch's curve, in a form that later batches can be compared with.
import ./curve { Curve }
import ./foam { max_foam_time }
import ./rise
import ./segments { Segment, waking_time }
import ./targets { Target }
import ./units { Gravity, Name }

// A mark stands for its own gravity, and for those that are less than this far below it.
pub const mark_spacing: Gravity = 0.0005

// No beer falls this far from one point to the next, so such marks have an outage between them.
const max_mark_drop: Gravity = 0.0055

// A gravity creeps toward its end, so it counts as having arrived when it's this close.
pub const arrival_margin: Gravity = 0.001

// Times are counted from the start of the segment.
pub data Mark { elapsed: Duration, gravity: Gravity }

// The shape of one segment. Its marks fall in gravity as they go on in time.
pub data Shape { position: Int, addition: Name?, from: Moment, start: Gravity, marks: List<Mark> }
  where not marks.is_empty()

// A batch that was done. It has no shape for a segment in which its sensor said nothing.
pub data Precedent { shapes: List<Shape>, gravity: Gravity, arrived: Moment }

// The curve has to be one that's done.
pub fn Precedent.new(curve: Curve) -> Precedent {
  var shapes = List<Shape>()
  for position, segment in curve.segments {
    if not segment.points.is_empty() { shapes.push(shape_of(position, segment)) }
  }

  gravity = curve.current().samples.last()?.gravity else panic("a done batch has a sample")
  last = shapes.last() else panic("a done batch has a plateau")
  Precedent { gravity, arrived: last.from + last.time_to(gravity + arrival_margin), shapes }
}

// The gravities are sorted, so a spell of foam moves a mark by no more than the time that it
// lasted.
fn shape_of(position: Int, segment: Segment) -> Shape {
  var marks = List<Mark>()
  for i, gravity in segment.points.map(point => point.gravity).sorted().reversed() {
    if marks.last() is some(previous) and previous.gravity - gravity < mark_spacing { continue }
    marks.push(Mark { elapsed: segment.points[i].at - segment.from, gravity })
  }

  Shape {
    position,
    addition: segment.addition,
    from: segment.from,
    start: segment.points[0].gravity,
    marks,
  }
}

// Returns how long the segment took to fall to this gravity, or else to get as low as it ever did.
// Two marks can have an outage between them, and the fall is taken to have been steady there.
pub fn Shape.time_to(self, gravity: Gravity) -> Duration {
  next =
    @marks.find_where(mark => mark.gravity <= gravity) else return @marks[@marks.size - 1].elapsed
  below = @marks[next]
  above = @marks.get(next - 1) else return below.elapsed
  below.elapsed
    - (below.elapsed - above.elapsed) * (gravity - below.gravity).units
      / (above.gravity - below.gravity).units
}

pub fn Shape.lowest(self) -> Gravity { @marks[@marks.size - 1].gravity }

// If it does, the segment was at some gravities twice, and its marks don't say when. Foam is enough
// for that, though it isn't for a rise.
pub fn Shape.peaks_above_start(self) -> Bool {
  @addition is not none and @marks[0].gravity - @start > rise.max_noise
}

// If it did, `start` is only where the gravity had got to by then.
pub fn Shape.missed_start(self) -> Bool { @marks[0].elapsed > waking_time }

// Returns the shape of the segment that corresponds to the one that the curve is in now.
pub fn Precedent.shape_like(self, curve: Curve) -> read Shape? {
  @shapes.first_where(shape => {
    shape.position == curve.segments.size - 1 and shape.addition == curve.current().addition
  })
}

// Returns how long the batch took to get below a gravity, from the start of one of its segments, or
// none if it never did. It may have held that gravity for days, or have had an addition first.
pub fn Precedent.time_to_pass(self, gravity: Gravity, shape: Shape) -> Duration? {
  for i, part in @shapes {
    if part.position < shape.position { continue }
    first = part.marks.find_where(mark => mark.gravity < gravity) else continue
    below = part.marks[first]

    // Sorting puts low foam at the end of its segment.
    if @shapes.get(i + 1) is some(next) and next.from - part.from - below.elapsed <= max_foam_time {
      continue
    }

    was_unseen = part.marks.get(first - 1) is some(above)
      and above.gravity - gravity >= 2 * mark_spacing
      and above.gravity - below.gravity > max_mark_drop
    return part.from - shape.from + (if was_unseen { part.time_to(gravity) } else { below.elapsed })
  }

  none
}

// Returns how long one of its segments took to reach the target, or to settle a little above that.
// It's none if the beer was still well above the target at its next addition.
pub fn Precedent.time_to_reach(self, target: Target, shape: Shape) -> Duration? {
  level = match @shapes.first_where(later => later.position > shape.position) {
    some(next) => shape.level_near(target, next.from - shape.from) else shape.lowest()
    none => @gravity
  }

  if target.is_well_above(level) { return none }
  shape.time_to(max(level, target.gravity) + arrival_margin)
}

// Returns the gravity near the target that the beer waited at, if it did. Its lowest won't do,
// since noise or foam sets that, and sorting puts it at the very end of the wait.
fn Shape.level_near(self, target: Target, length: Duration) -> Gravity? {
  var level: Gravity? = none, longest = max_foam_time
  for i, mark in @marks {
    held = (@marks.get(i + 1)?.elapsed else length) - mark.elapsed
    if held <= longest or target.is_well_above(mark.gravity) { continue }
    level = mark.gravity
    longest = held
  }

  level
}
