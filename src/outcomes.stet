// What's remembered of a batch once it has left its tank.
import ./curve { Curve }
import ./recipes { Recipe }
import ./stages { Stage }
import ./units { Gravity }

pub data Outcome {
  closed: Moment,
  recipe: Recipe,  // as it was then
  stage: Stage,
  gravity: Gravity?,
}

pub fn Outcome.new(curve: Curve, recipe: Recipe, closed: Moment) -> Outcome {
  Outcome {
    closed,
    recipe,
    stage: stages.stage_of(curve, recipe, closed),
    gravity: curve.current().gravity(),
  }
}
