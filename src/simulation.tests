// Helpers for tests that know a beer's true gravity, and show the server only a bad sensor.
// Gravities that are floats are in points, so 51 is 1.051.
import random
import ./brewery { Brewery, Course, gravity_on, hour, with_sensor }
import ./curve { Curve }
import ./readings { Reading }
import ./units { Gravity, MeasuredGravity, Name, Temperature }

pub fn gravity_of(points: F64) -> MeasuredGravity { 1 + difference_of(points) }

// Returns a change of gravity, so 3 is 0.003.
pub fn difference_of(points: F64) -> Gravity {
  Gravity.from_float(points / 1000, :half_even) else panic("it's a number")
}

pub fn between(edit rng: random.Rng, low: F64, high: F64) -> F64 {
  low + (high - low) * rng.float()
}

// Hours in which foam shifts the readings by some points.
pub data Spell { from: Moment, length: Duration, points: F64 }

pub fn Spell.has(self, at: Moment) -> Bool { @from <= at < @from + @length }

pub fn draw_foam(edit rng: random.Rng, from: Int, until: Int) -> Spell {
  Spell {
    from: hour(from + rng.below(until - from)),
    length: 1h * (1 + rng.below(10)),
    points: between(edit rng, -1, 1) * (if rng.below(2) == 0 { 1.5 } else { 9 }),
  }
}

// Noise is one standard deviation if it's normal, and the largest error if it's even.
pub type Spread = normal | even

pub data Hydrometer {
  name: Name = "red",
  period: Duration = 15m,
  noise: F64 = 0,
  spread: Spread = :normal,
  readings_per_bubble: Int = 10,
  bias: F64 = 0,
  drift: F64 = 0,  // in a day
  foam: List<Spell> = [],
}

fn Hydrometer.error_at(self, at: Moment, edit rng: random.Rng) -> F64 {
  days = (at - hour(0)).float_seconds() / 86_400
  scatter = match @spread {
    :normal => rng.normal()
    :even => between(edit rng, -1, 1)
  }

  var error = @bias + @drift * days + @noise * scatter
  if rng.below(@readings_per_bubble) == 0 { error += between(edit rng, -15, 15) }
  for spell in @foam {
    if spell.has(at) { error += spell.points }
  }

  error
}

// The beer in tank fv1, and the sensor that's in it.
pub data Trial {
  rng: random.Rng,
  course: Course,
  sensor: Hydrometer,
  brewery: Brewery,
  temperature: Temperature = 19,
  readings: List<Reading> = [],  // all that the sensor has sent
}

pub fn Trial.new(seed: Int, course: Course, sensor: Hydrometer) -> Trial {
  Trial { rng: random.new(u64(seed)), course, sensor, brewery: with_sensor() }
}

// Has the sensor report once.
pub fn Trial.report(edit self) {
  at = @brewery.now
  gravity = gravity_on(@course, at) + difference_of(@sensor.error_at(at, edit @rng))
  @readings.push(Reading { at, gravity, temperature: @temperature })
  @brewery.report(gravity, @temperature, @sensor.name, @sensor.period)
}

pub fn Trial.run_until(edit self, until: Int) {
  while @brewery.now < hour(until) { @report() }
}

pub fn Trial.run_for(edit self, hours: Int) { @run_until(@brewery.current_hour() + hours) }

// The brewer reads a sample to the nearest half point.
pub fn Trial.sample(edit self) {
  gravity = gravity_on(@course, @brewery.now).div(5, :half_even) * 5
  @brewery.run(["SAMPLE fv1 {gravity}"])
}

pub fn Trial.stage(edit self) -> Text { @brewery.stage_name() }

pub fn Trial.curve(self) -> Curve { @brewery.curve() }

// Takes the sensor out at hour 0, and places it at this hour, so the original gravity may not check
// it.
pub fn Trial.place_late(edit self, at: Int) {
  @brewery.run(["LIFT red"])
  @run_until(at)
  @brewery.run(["PLACE red fv1"])
}
