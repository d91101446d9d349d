// Names and measurements. Each range is part of a type, so it's checked once, where a value comes
// in.
import time

// Specific gravity, or a difference between two. A brewer's "point" is 0.001.
pub type Gravity = Decimal(4)
pub type MeasuredGravity = Gravity where 0.9 <= it <= 1.3

pub type Celsius = Decimal(2)
pub type Temperature = Celsius where -20 <= it <= 110

pub type Name = Text where is_name(it)

fn is_name(text: Str) -> Bool {
  1 <= text.size <= 64 and text.bytes.all(c => c is 'a'..='z' | '0'..='9' | '-' | '_')
}

pub fn read_gravity(word: Str) -> MeasuredGravity? { MeasuredGravity.of(try Gravity.read(word)) }

pub fn read_temperature(word: Str) -> Temperature? { Temperature.of(try Celsius.read(word)) }

// The server keeps all of its times in whole seconds.
pub fn now() -> Moment { Clock.now().round_down(1s) }

pub fn time_text(at: Moment) -> Text { time.format(at).replace(".000Z", "Z") }
