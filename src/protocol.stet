// Parses a brewer's line into a request. README.md lists the commands.
import time
import ./batches { EntryId, Event }
import ./recipes { Plan, Step }
import ./rejection { Rejection }
import ./units { MeasuredGravity, Name, Temperature }

pub type Request = query(Query) | command(Command)

pub type Query =
  | recipes
  | log(tank: Name)
  | sensor(Name)
  | curve(tank: Name)
  | tanks
  | status(tank: Name)
  | batches(recipe: Name)

pub type Command =
  | set_recipe(name: Name, finish: MeasuredGravity, coldest: Temperature)
  | set_plan(recipe: Name, plan: Plan)
  | start(tank: Name, recipe: Name, original_gravity: MeasuredGravity, at: Moment)
  | record(tank: Name, event: Event, at: Moment)
  | void(tank: Name, entry: EntryId)
  | place(sensor: Name, tank: Name, at: Moment)
  | lift(sensor: Name, at: Moment)
  | set_home(sensor: Name, tank: Name)
  | remove_home(sensor: Name)
  | close(tank: Name, at: Moment)

pub fn parse(line: [u8], now: Moment) -> Request {
  text = line.utf8() else fail Rejection.unknown
  words = text.words().list()
  match words[..] {
    ["RECIPES"] => :query(:recipes)
    ["SENSOR", sensor] => :query(:sensor(parse_name(sensor)))
    ["CURVE", tank] => :query(:curve(parse_name(tank)))
    ["TANKS"] => :query(:tanks)
    ["STATUS", tank] => :query(:status(parse_name(tank)))
    ["BATCHES", recipe] => :query(:batches(parse_name(recipe)))
    ["LOG", tank] => :query(:log(parse_name(tank)))
    else => :command(parse_command(words, now))
  }
}

fn parse_command(words: [Str], now: Moment) -> Command {
  match words {
    ["RECIPE", name, finish, coldest] =>
      :set_recipe(parse_name(name), parse_gravity(finish), parse_temperature(coldest))
    ["PLAN", recipe, ..] => :set_plan(parse_name(recipe), parse_plan(words[2..]))
    ["START", tank, recipe, gravity, ..] => :start(
      parse_name(tank),
      parse_name(recipe),
      parse_gravity(gravity),
      parse_at(words[4..], now),
    )
    ["SAMPLE", tank, gravity, ..] =>
      :record(parse_name(tank), :sample(parse_gravity(gravity)), parse_at(words[3..], now))
    ["ADD", tank, what, ..] =>
      :record(parse_name(tank), :addition(parse_name(what)), parse_at(words[3..], now))
    ["SKIP", tank, what] => :record(parse_name(tank), :skip(parse_name(what)), now)
    ["VOID", tank, entry] => :void(parse_name(tank), parse_entry(entry))
    ["PLACE", sensor, tank, ..] =>
      :place(parse_name(sensor), parse_name(tank), parse_at(words[3..], now))
    ["LIFT", sensor, ..] => :lift(parse_name(sensor), parse_at(words[2..], now))
    ["HOME", sensor, tank] => :set_home(parse_name(sensor), parse_name(tank))
    ["HOME", sensor] => :remove_home(parse_name(sensor))
    ["CLOSE", tank, ..] => :close(parse_name(tank), parse_at(words[2..], now))
    [verb, ..] if is_verb(verb) => fail Rejection.arguments
    else => fail Rejection.unknown
  }
}

fn is_verb(word: Str) -> Bool {
  word is "RECIPE" | "RECIPES" | "START" | "SAMPLE" | "ADD" | "VOID" | "CLOSE" | "LOG" | "SENSOR"
    | "PLACE" | "LIFT" | "CURVE" | "TANKS" | "STATUS" | "BATCHES" | "PLAN" | "SKIP" | "HOME"
}

fn parse_plan(words: [Str]) -> Plan {
  if words.size % 2 != 0 { fail Rejection.arguments }
  steps = words.chunks(2).map(pair => {
    Step { what: parse_name(pair[0]), gravity: parse_gravity(pair[1]) }
  })

  Plan.of(steps) else fail Rejection.full
}

// A command may end with `AT time`, for something that happened before it was typed.
fn parse_at(words: [Str], now: Moment) -> Moment {
  if words.is_empty() { return now }
  ["AT", word] = words else fail Rejection.arguments
  at = (time.parse(word) else fail Rejection.bad_time).round_down(1s)
  if at > now { fail Rejection.future }
  at
}

fn parse_entry(word: Str) -> EntryId {
  EntryId(word.parse_digits(10) else fail Rejection.bad_number)
}

fn parse_name(word: Str) -> Name { Name.of(word) else fail Rejection.bad_name }

fn parse_gravity(word: Str) -> MeasuredGravity {
  units.read_gravity(word) else fail Rejection.bad_gravity
}

fn parse_temperature(word: Str) -> Temperature {
  units.read_temperature(word) else fail Rejection.bad_temperature
}
