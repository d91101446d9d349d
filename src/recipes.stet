// What a recipe expects of its fermentation.
import ./units { Celsius, MeasuredGravity, Name, Temperature }

const max_steps = 8

// An addition, and the gravity that the beer should settle at before it.
pub data Step { what: Name, gravity: MeasuredGravity }
pub type Plan = List<Step> where it.size <= max_steps

pub data Recipe {
  finish: MeasuredGravity,  // where the finished beer should end, with all of its additions
  coldest: Temperature,     // the lowest temperature at which its yeast still works
  plan: Plan = [],
}

pub fn Recipe.is_too_cold(self, temperature: Celsius) -> Bool { temperature < @coldest }
