// What's remembered of a batch once it has left its tank.
import ./curve { Curve }
import ./recipes { Recipe }
import ./shapes { Precedent }
import ./stages { Stage }
import ./targets { Target }
import ./units { Gravity }

pub data Outcome {
  closed: Moment,
  recipe: Recipe,  // as it was then
  stage: Stage,
  gravity: Gravity?,
  precedent: Precedent?,  // only if the batch was done
}

pub fn Outcome.new(curve: Curve, target: Target, closed: Moment) -> Outcome {
  // A batch that's closed with a step left isn't listed as done, and no later one is compared with
  // it.
  claim if target.next is not none { result.stage is not :done and result.precedent is none }

  stage = stages.stage_of(curve, target, closed)
  Outcome {
    closed,
    recipe: target.recipe,
    stage,
    gravity: curve.current().gravity(),
    precedent: if stage is :done { Precedent(curve) } else { none },
  }
}
