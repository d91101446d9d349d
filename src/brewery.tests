// Helpers for tests: a brewery with a clock of its own, and no disk or network.
import time
import ./commands
import ./curve { Curve }
import ./protocol
import ./queries
import ./readings { Reading }
import ./segments { Segment }
import ./state { State }
import ./units { Gravity, MeasuredGravity, Name, Temperature, time_text }

pub data Brewery { state: State = State.new(), now: Moment = hour(0) }

// Tests count their hours from the start of March 2027.
const first_hour: Moment = time.parse("2027-03-01T00:00:00Z") else panic("that's a time")

pub fn hour(count: Int) -> Moment { first_hour + 1h * count }

// Returns the end of a command that happened at this hour.
pub fn at_hour(count: Int) -> Text { "AT {time_text(hour(count))}" }

pub fn Brewery.current_hour(self) -> Int { (@now - first_hour) / 1h }

// Returns a brewery that has just started batch 1, a pale ale, in tank fv1.
pub fn with_pale_ale() -> Brewery {
  var brewery = Brewery {}
  brewery.run(["RECIPE pale 1.011 16", "START fv1 pale 1.051"])
  brewery
}

// The same, once the sensor "red" has been placed in that tank, at this hour.
pub fn with_sensor(placed: Int = 0) -> Brewery {
  var brewery = with_pale_ale()
  brewery.now = hour(placed)
  brewery.run(["PLACE red fv1"])
  brewery
}

// The same, once that sensor has reported a course until this hour.
pub fn followed(course: Course, until: Int, placed: Int = 0) -> Brewery {
  var brewery = with_sensor(placed)
  brewery.follow(course, until)
  brewery
}

// The same, once the beer has fallen to this gravity in four days.
pub fn fermented_to(gravity: MeasuredGravity) -> Brewery {
  var brewery = with_sensor()
  brewery.hold(12, 1.051)
  brewery.fall(84, 1.051, gravity)
  brewery
}

// The same, once the beer is done.
pub fn finished() -> Brewery {
  var brewery = fermented_to(1.011)
  brewery.hold(60, 1.011)
  brewery.run(["SAMPLE fv1 1.011"])
  brewery
}

// Returns a brewery that has just started a kriek in fv1, with the sensor "red" in it.
pub fn with_kriek() -> Brewery {
  var brewery = Brewery {}
  brewery.run(["RECIPE kriek 1.007 16", "PLAN kriek cherries 1.014"])
  brewery.run(["START fv1 kriek 1.051", "PLACE red fv1"])
  brewery
}

// The same at hour 168. It has been at 1.014 since hour 96, and was sampled at 160.
pub fn ready_kriek() -> Brewery {
  var brewery = with_kriek()
  brewery.settle_at(1.014)
  brewery
}

// Takes a batch that has just been started to this gravity by its hour 96, samples it at 160, and
// goes on until 168.
pub fn Brewery.settle_at(edit self, gravity: MeasuredGravity) {
  @hold(12, 1.051)
  @fall(84, 1.051, gravity)
  @hold(64, gravity)
  @run(["SAMPLE fv1 {gravity}"])
  @hold(8, gravity)
}

// Handles a request as talk.stet does, but leaves out a rejection's explanation.
pub fn Brewery.send(edit self, line: Str) -> Text {
  var draft = copy @state
  reply = respond(edit draft, line, @now) catch e { return "ERR {e.name}" }
  @state = draft
  reply
}

fn respond(edit state: State, line: Str, now: Moment) -> Text {
  match protocol.parse(line, now) {
    :query(query) => queries.run(state, query, now)
    :command(command) => commands.run(edit state, command)
  }
}

pub fn Brewery.run(edit self, lines: [Str]) {
  for line in lines { expect @send(line).first_bytes(2) == "OK" }
}

// Returns the stage of the first tank.
pub fn Brewery.stage_name(edit self) -> Text { @field("stage") else panic("no stage") }

// Returns one value from the first tank's line.
pub fn Brewery.field(edit self, name: Str) -> Text? {
  reply = @send("TANKS")
  word = try reply.words().first_where(word => word.starts_with("{name}="))
  Text(word.trim_prefix("{name}="))
}

pub fn Brewery.curve(self) -> Curve { @state.curve(@state.batch_in("fv1")) }

// Returns the gravities that the curve passes through, without repeats in any one segment.
pub fn Brewery.levels(self) -> List<Gravity> {
  @curve().segments.flat_map(segment => levels_of(segment))
}

pub fn levels_of(segment: Segment) -> List<Gravity> {
  var levels = segment.points.map(point => point.gravity)
  levels.dedup()
  levels
}

// Has a sensor report, and then moves the clock on to its next reading.
pub fn Brewery.report(
  edit self,
  gravity: MeasuredGravity,
  temperature: Temperature = 19,
  sensor: Name = "red",
  period: Duration = 15m,
) {
  @state.add_reading(sensor, Reading { at: @now, gravity, temperature })
  @now += period
}

// Has a sensor report the same thing for some hours.
pub fn Brewery.hold(
  edit self,
  hours: Int,
  gravity: MeasuredGravity,
  temperature: Temperature = 19,
  sensor: Name = "red",
) {
  for _ in 0..4 * hours { @report(gravity, temperature, sensor) }
}

// Has the sensor "red" report a steady fall.
pub fn Brewery.fall(edit self, hours: Int, from: MeasuredGravity, to: MeasuredGravity) {
  for step in 1..=4 * hours {
    @report(from + ((to - from) * step).div(4 * hours, :half_even))
  }
}

// A beer's gravity at some hours. It holds 1.051 until hour 12, unless these begin at hour 0, runs
// in straight lines between them, and then holds the last.
pub type Course = List<(Int, MeasuredGravity)>

pub fn gravity_on(course: Course, at: Moment) -> MeasuredGravity {
  var from = hour(12), gravity: MeasuredGravity = 1.051
  if course.first() is some((0, original)) {
    from = hour(0)
    gravity = original
  }

  if at <= from { return gravity }
  for (count, next) in course {
    until = hour(count)
    if at < until {
      return gravity + ((next - gravity) * ((at - from) / 1m)).div((until - from) / 1m, :half_even)
    }

    from = until
    gravity = next
  }

  gravity
}

// Has an exact sensor report a beer's course until this hour. Both count from the hour `started`.
pub fn Brewery.follow(
  edit self,
  course: Course,
  until: Int,
  sensor: Name = "red",
  temperature: Temperature = 19,
  period: Duration = 15m,
  started: Int = 0,
) {
  while @now < hour(started + until) {
    @report(gravity_on(course, @now - 1h * started), temperature, sensor, period)
  }
}
