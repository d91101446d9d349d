// Answers the requests that only read. Each reply is "OK n", and then n lines.
import ./protocol { Query }
import ./state { State }

pub fn run(state: State, query: Query) -> Text {
  lines = match query {
    :recipes => recipe_lines(state)
  }

  var reply = "OK {lines.size}"
  for line in lines { reply.add("\n{line}") }

  reply
}

fn recipe_lines(state: State) -> List<Text> {
  state.recipes.all()
    .to_list()
    .map(((name, recipe)) => "{name} finish={recipe.finish} coldest={recipe.coldest}")
}
