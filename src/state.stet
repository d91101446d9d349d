// The stored data, and the rules that every change to it has to follow.
import server/saved_state
import server/store
import ./recipes { Recipe }
import ./rejection { Rejection }
import ./units { Name }

const max_recipes = 10_000

pub type State { pub readonly recipes: store.Table<Name, Recipe> = store.Table() }

pub State is store.Tables

pub const database = saved_state.Database<State>.new()

pub fn State.new() -> State { State {} }

pub State is saved_state.Stored {
  fn rules(_before: State, _after: State, edit _tx: saved_state.Tx) {}
}

// ## Recipes

pub fn State.set_recipe(edit self, name: Name, recipe: Recipe) {
  if @recipes.size() >= max_recipes and not @recipes.has(name) { fail Rejection.full }
  @recipes.put(name, recipe)
}
