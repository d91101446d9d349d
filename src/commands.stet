// Carries out the requests that change something. If one fails, its caller discards the edits.
import ./protocol { Command }
import ./state { State }

// Returns the reply.
pub fn run(edit state: State, command: Command) -> Text {
  match command {
    :set_recipe(name, recipe) => state.set_recipe(name, recipe)
  }

  "OK"
}
