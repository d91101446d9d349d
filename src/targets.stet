// The gravity that a batch should settle at next. The rules for stages, samples and signs all go by
// that, and where they speak of the finish, they mean the target.
import ./recipes { Recipe }
import ./units { Celsius, Gravity, MeasuredGravity }

// Healthy batches of one recipe settle within this much of their target.
pub const finish_margin: Gravity = 0.004

pub data Target { recipe: Recipe, gravity: MeasuredGravity }

pub fn Target.new(recipe: Recipe) -> Target { Target { recipe, gravity: recipe.finish } }

pub fn Target.is_well_above(self, gravity: Gravity) -> Bool { gravity > @gravity + finish_margin }

pub fn Target.is_too_cold(self, temperature: Celsius) -> Bool { @recipe.is_too_cold(temperature) }
