// Parses a brewer's line into a request. README.md lists the commands.
import ./recipes { Recipe }
import ./rejection { Rejection }
import ./units { MeasuredGravity, Name, Temperature }

pub type Request = query(Query) | command(Command)

pub type Query = | recipes

pub type Command = | set_recipe(name: Name, recipe: Recipe)

pub fn parse(line: [u8]) -> Request {
  text = line.utf8() else fail Rejection.unknown
  words = text.words().list()
  match words[..] {
    ["RECIPES"] => :query(:recipes)
    else => :command(parse_command(words))
  }
}

fn parse_command(words: [Str]) -> Command {
  match words {
    ["RECIPE", name, finish, coldest] => :set_recipe(parse_name(name), Recipe {
      finish: parse_gravity(finish),
      coldest: parse_temperature(coldest),
    })
    [verb, ..] if is_verb(verb) => fail Rejection.arguments
    else => fail Rejection.unknown
  }
}

fn is_verb(word: Str) -> Bool { word is "RECIPE" | "RECIPES" }

fn parse_name(word: Str) -> Name { Name.of(word) else fail Rejection.bad_name }

fn parse_gravity(word: Str) -> MeasuredGravity {
  units.read_gravity(word) else fail Rejection.bad_gravity
}

fn parse_temperature(word: Str) -> Temperature {
  units.read_temperature(word) else fail Rejection.bad_temperature
}
