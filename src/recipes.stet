// What a recipe expects of its fermentation.
import ./units { Celsius, Gravity, MeasuredGravity, Name, Temperature }

// Healthy batches of one recipe end within this much of its finish.
pub const finish_margin: Gravity = 0.004

const max_steps = 8

// An addition, and the gravity that the beer should settle at before it.
pub data Step { what: Name, gravity: MeasuredGravity }
pub type Plan = List<Step> where it.size <= max_steps

pub data Recipe {
  finish: MeasuredGravity,  // where the finished beer should end, with all of its additions
  coldest: Temperature,     // the lowest temperature at which its yeast still works
  plan: Plan = [],
}

pub fn Recipe.is_well_above(self, gravity: Gravity) -> Bool { gravity > @finish + finish_margin }

pub fn Recipe.is_too_cold(self, temperature: Celsius) -> Bool { temperature < @coldest }
