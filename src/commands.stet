// Carries out the requests that change something. If one fails, its caller discards the edits.
import ./batches { Batch }
import ./protocol { Command }
import ./state { State }
import ./units { time_text }

// Returns the reply.
pub fn run(edit state: State, command: Command) -> Text {
  match command {
    :set_recipe(name, finish, coldest) => state.set_recipe(name, finish, coldest)
    :set_plan(recipe, plan) => state.set_plan(recipe, plan)
    :start(tank, recipe, original_gravity, at) => {
      (id, placed) = state.start(Batch(tank, recipe, at, original_gravity))
      return if placed is some(sensor) { "OK {id} sensor={sensor}" } else { "OK {id}" }
    }
    :record(tank, event, at) => return "OK {state.record(tank, at, event)}"
    :void(tank, entry) => state.void(tank, entry)
    :place(sensor, tank, at) => {
      if state.place(sensor, tank, at) is some(end) { return "OK until {time_text(end)}" }
    }
    :lift(sensor, at) => state.lift(sensor, at)
    :set_home(sensor, tank) => state.set_home(sensor, tank)
    :remove_home(sensor) => state.remove_home(sensor)
    :close(tank, at) => state.close(tank, at)
  }

  "OK"
}
