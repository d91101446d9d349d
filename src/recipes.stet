// What a recipe expects of its fermentation.
import ./units { Celsius, Gravity, MeasuredGravity, Temperature }

// Healthy batches of one recipe end within this much of its finish.
pub const finish_margin: Gravity = 0.004

pub data Recipe {
  finish: MeasuredGravity,  // where the finished beer should end, with all of its additions
  coldest: Temperature,     // the lowest temperature at which its yeast still works
}

pub fn Recipe.is_well_above(self, gravity: Gravity) -> Bool { gravity > @finish + finish_margin }

pub fn Recipe.is_too_cold(self, temperature: Celsius) -> Bool { temperature < @coldest }
