// What the brewer reads about a tank.
import ./batches { BatchId }
import ./signs { Sign }
import ./stages { Stage }
import ./state { State }
import ./units { Celsius, Gravity, Name }

pub type Report {
  tank: Name,
  batch: BatchId,
  recipe: Name,
  stage: Stage,
  gravity: Gravity?,
  temperature: Celsius?,
  signs: List<Sign>,
}

pub fn Report.new(state: State, id: BatchId, now: Moment) -> Report {
  batch = state.batch(id)
  recipe = state.recipe_of(batch)
  curve = state.curve(id)
  Report {
    tank: batch.tank,
    batch: id,
    recipe: batch.recipe,
    stage: stages.stage_of(curve, recipe, now),
    gravity: curve.current().gravity(),
    temperature: curve.current().points.last()?.temperature,
    signs: signs.signs_of(curve, recipe, now),
  }
}

// A value that isn't known is left out.
pub fn Report.summary(self) -> Text {
  var line = "{@tank} batch={@batch} recipe={@recipe} stage={@stage.name}"
  if @gravity is some(gravity) { line.add(" gravity={gravity}") }
  if @temperature is some(temperature) { line.add(" temperature={temperature}") }
  if not @signs.is_empty() {
    line.add(" signs={@signs.map(sign => Text(sign.word())).join(",")}")
  }

  line
}

pub fn Report.lines(self) -> List<Text> {
  var lines: List<Text> = [@summary(), "{@stage.name}: {@stage.explanation}"]
  for sign in @signs { lines.push("{sign.word()}: {sign.explanation()}") }

  lines
}
