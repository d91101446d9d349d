// What a sensor reports, and the rules for accepting it.
import ./units { MeasuredGravity, Name, Temperature }

// A reading's time decides which batch it belongs to, so a sensor's clock has to be this accurate.
pub const max_clock_error = 2m

pub data Reading { at: Moment, gravity: MeasuredGravity, temperature: Temperature }

// `sent` is later than the reading's own time if the sensor had to hold the reading back.
pub data Message { sensor: Name, reading: Reading, sent: Moment }

// Reads the part of a datagram that comes before its signature.
pub fn parse(body: [u8]) -> Message? {
  words = (try body.utf8()).words().list()
  ["READING", sensor, taken, gravity, temperature, sent] = words[..] else return none
  reading = Reading {
    at: try parse_seconds(taken),
    gravity: try units.read_gravity(gravity),
    temperature: try units.read_temperature(temperature),
  }

  Message { sensor: try Name.of(sensor), reading, sent: try parse_seconds(sent) }
}

fn parse_seconds(word: Str) -> Moment? { Moment.checked_from_seconds(try word.parse_digits(10)) }

pub fn Message.has_good_clock(self, now: Moment) -> Bool {
  (@sent - now).abs() <= max_clock_error and @reading.at <= @sent
}

expect parse("READING red 60 1.05 -1.5 90") == Message {
  sensor: "red",
  reading: Reading { at: Moment.from_seconds(60), gravity: 1.05, temperature: -1.5 },
  sent: Moment.from_seconds(90),
}

expect parse("READING red 60 1050 19 90") is none
expect parse("READING red 999999999999999 1.05 19 90") is none
expect parse("READING red 60 1.05 19") is none
