// What a recipe expects of its fermentation.
import ./units { MeasuredGravity, Temperature }

pub data Recipe {
  finish: MeasuredGravity,  // where the finished beer should end, with all of its additions
  coldest: Temperature,     // the lowest temperature at which its yeast still works
}
