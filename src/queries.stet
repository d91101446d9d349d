// Answers the requests that only read. Each reply is "OK n", and then n lines.
import ./batches { Entry }
import ./curve { Curve }
import ./protocol { Query }
import ./recipes { Recipe }
import ./rejection { Rejection }
import ./reports { Report }
import ./state { State }
import ./units { Name, time_text }

pub fn run(state: State, query: Query, now: Moment) -> Text {
  lines = match query {
    :recipes => state.recipes.all().to_list().map(((name, recipe)) => recipe_line(name, recipe))
    :sensor(name) => [sensor_line(state, name)]
    :curve(tank) => curve_lines(state.curve(state.batch_in(tank)))
    :tanks => state.tanks.all().values().map(id => Report(state, id, now).summary())
    :status(tank) => Report(state, state.batch_in(tank), now).lines()
    :batches(recipe) => outcome_lines(state, recipe)
    :log(tank) => state.batch(state.batch_in(tank)).log.map(entry => entry_line(entry))
  }

  var reply = "OK {lines.size}"
  for line in lines { reply.add("\n{line}") }

  reply
}

fn recipe_line(name: Name, recipe: Recipe) -> Text {
  steps = recipe.plan.map(step => "{step.what}:{step.gravity}")
  plan = if steps.is_empty() { "" } else { " plan={steps.join(",")}" }
  "{name} finish={recipe.finish} coldest={recipe.coldest}{plan}"
}

fn entry_line(entry: Entry) -> Text {
  event = match entry.event {
    :sample(gravity) => "sample {gravity}"
    :addition(what) => "addition {what}"
    :skip(what) => "skip {what}"
  }

  "{entry.id} {time_text(entry.at)} {event}"
}

fn sensor_line(state: State, name: Name) -> Text {
  tank = match state.sensor(name).stays.last() {
    some(stay) if stay.until is none => "tank={state.batch(stay.batch).tank}"
    else => "lifted"
  }

  home = if state.homes.get(name) is some(known) { " home={known}" } else { "" }
  reading = state.latest_reading(name) else return "{name} {tank} heard=never{home}"
  "{name} {tank} heard={time_text(reading.at)} "
    + "gravity={reading.gravity} temperature={reading.temperature}{home}"
}

fn curve_lines(curve: Curve) -> List<Text> {
  var lines = List<Text>()
  for segment in curve.segments {
    cause = if segment.addition is some(what) { "addition {what}" } else { "start" }
    lines.push("{time_text(segment.from)} {cause}")
    for point in segment.points {
      lines.push("{time_text(point.at)} {point.gravity} {point.temperature}")
    }
  }

  lines
}

fn outcome_lines(state: State, recipe: Name) -> List<Text> {
  if not state.recipes.has(recipe) { fail Rejection.no_recipe }
  state.outcomes.all().under(recipe).map(row => {
    (_, id) = row.key()
    outcome = row.value()
    gravity = if outcome.gravity is some(known) { " gravity={known}" } else { "" }
    "{id} tank={state.batch(id).tank} closed={time_text(outcome.closed)} "
      + "stage={outcome.stage.name}{gravity}"
  })
}
