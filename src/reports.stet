// What the brewer reads about a tank.
import ./batches { BatchId }
import ./forecasts { Forecast }
import ./signs { Sign }
import ./stages { Stage }
import ./state { State }
import ./targets { Target }
import ./units { Celsius, Gravity, Name, time_text }
import ./waits { Wait }

pub type Report {
  tank: Name,
  batch: BatchId,
  recipe: Name,
  target: Target,
  stage: Stage,
  wait: Wait?,  // only if it's finishing
  gravity: Gravity?,
  temperature: Celsius?,
  forecast: Forecast,
  signs: List<Sign>,
}

pub fn Report.new(state: State, id: BatchId, now: Moment) -> Report {
  // The stage is that of this batch's own curve, at its own target.
  claim last stages.stage_of returned verdict and verdict == result.stage
  claim before stages.stage_of(judged, standard, _) {
    state.is_own_curve(id, judged) and state.is_target_of(id, standard)
  }

  // It isn't done while a planned addition is neither made nor skipped.
  claim if result.stage is :done { state.has_carried_out_plan(id) }

  batch = state.batch(id)
  target = state.target_of(batch)
  curve = state.curve(id)
  forecast = forecasts.forecast(curve, target, state.precedents(batch.recipe))
  stage = stages.stage_of(curve, target, now)
  Report {
    tank: batch.tank,
    batch: id,
    recipe: batch.recipe,
    target,
    stage,
    wait: if stage is :finishing { waits.wait_of(curve.current(), target) } else { none },
    gravity: curve.current().gravity(),
    temperature: curve.current().points.last()?.temperature,
    signs: signs.signs_of(curve, target, forecast, now),
    forecast,
  }
}

// A beer that isn't on its way gets no date, since one would suggest that waiting is enough.
fn Report.eta(self) -> Moment? {
  if @stage is not :starting | :fermenting | :finishing { return none }
  (try @forecast.arrival).round_up(1h)
}

// A value that isn't known is left out.
pub fn Report.summary(self) -> Text {
  var line = "{@tank} batch={@batch} recipe={@recipe} stage={@stage.name}"
  if @target.next is some(what) { line.add(" next={what}") }
  if @gravity is some(gravity) { line.add(" gravity={gravity}") }
  if @temperature is some(temperature) { line.add(" temperature={temperature}") }
  line.add(" finish={@forecast.gravity}")
  if @eta() is some(eta) { line.add(" eta={time_text(eta)}") }
  if @forecast.compared > 0 { line.add(" compared={@forecast.compared}") }
  if not @signs.is_empty() {
    line.add(" signs={@signs.map(sign => Text(sign.word())).join(",")}")
  }

  line
}

pub fn Report.lines(self) -> List<Text> {
  var lines: List<Text> = [@summary(), "{@stage.name}: {@worded(@stage.explanation)}{@detail()}"]
  for sign in @signs { lines.push("{sign.word()}: {@worded(sign.explanation())}") }

  lines
}

fn Report.detail(self) -> Text {
  if @wait is some(wait) { return " {wait.explanation}" }
  if @stage is :ready and @target.next is some(what) { " Add {what}." } else { "" }
}

// A beer that's near a step's gravity may be far from the recipe's finish.
fn Report.worded(self, sentence: Str) -> Text {
  if @target.is_step { sentence.replace("the recipe's finish", "its target") } else { sentence }
}
