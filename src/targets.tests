// Batches whose recipes have plans.
import ./brewery { Brewery, Course, at_hour, gravity_on, hour, ready_kriek, with_kriek }
import ./simulation { Hydrometer, Trial, between, draw_foam, gravity_of }

const base: Course = [(96, 1.014)]

fn stout_at(gravity: MeasuredGravity) -> Brewery {
  var brewery = Brewery {}
  brewery.run(["RECIPE stout 1.020 16", "PLAN stout lactose 1.011"])
  brewery.run(["START fv1 stout 1.051", "PLACE red fv1"])
  brewery.settle_at(gravity)
  brewery
}

test "a kriek's base needs a sample, and is then ready for its cherries" {
  var brewery = with_kriek()
  brewery.follow(base, 168)
  expect brewery.send("TANKS")
    == "OK 1\nfv1 batch=1 recipe=kriek stage=unconfirmed next=cherries "
      + "gravity=1.0140 temperature=19.00 finish=1.0140"
  brewery.run(["SAMPLE fv1 1.014 {at_hour(160)}"])
  expect brewery.send("STATUS fv1") == """
    OK 2
    fv1 batch=1 recipe=kriek stage=ready next=cherries gravity=1.0140 temperature=19.00 finish=1.0140
    ready: The beer has settled before its next addition, and a hand sample confirms it. Add cherries.
    """
}

test "once its cherries are in, a kriek is judged by the recipe's finish" {
  var brewery = ready_kriek()
  brewery.follow(base, 200)
  brewery.run(["ADD fv1 cherries"])
  (end, stage) = each((MeasuredGravity(1.007), "done"), (MeasuredGravity(1.014), "stalled"))
  course: Course = [(200, 1.024), (212, 1.024), (272, end)]
  brewery.follow(course, 230)
  if end == 1.007 { expect brewery.stage_name() == "fermenting" }
  expect brewery.field("finish") == "1.0070" and brewery.field("next") is none
  brewery.follow(course, 344)
  brewery.run(["SAMPLE fv1 {end}"])
  expect brewery.stage_name() == stage
}

test "a stout's base is judged without its lactose" {
  var stuck = stout_at(1.022), healthy = stout_at(1.011)
  expect stuck.stage_name() == "stalled" and stuck.field("finish") == "1.0110"
  expect healthy.stage_name() == "ready" and healthy.field("signs") is none
  stuck.run(["SKIP fv1 lactose"])
  expect stuck.stage_name() == "stalled" and stuck.field("finish") == "1.0110"
}

test "STATUS doesn't call a step's gravity the recipe's finish" {
  var brewery = with_kriek()
  brewery.follow([(96, 1.009)], 100)
  reply = brewery.send("STATUS fv1")
  expect reply.contains("\nfinishing: The gravity is near its target. ")
  expect reply.contains("\nlow: The gravity is well below its target, ")
}

test "a base that was chilled flat isn't ready" {
  var brewery = with_kriek()
  brewery.follow(base, 100)
  brewery.hold(68, 1.014, 2)
  brewery.run(["SAMPLE fv1 1.014 {at_hour(160)}"])
  expect brewery.stage_name() == "chilled"
}

test "one low sample doesn't make a stalled base ready" {
  var brewery = with_kriek()
  brewery.follow([(96, 1.025)], 168)
  brewery.run(["SAMPLE fv1 1.014 {at_hour(160)}"])
  expect brewery.stage_name() == "stalled" and brewery.field("signs") == "disputed"
}

test "a base whose readings jumped to its target isn't ready" {
  var brewery = with_kriek()
  while brewery.now < hour(166) + 30m { brewery.report(gravity_on([(96, 1.028)], brewery.now)) }
  brewery.follow(base, 168)
  expect brewery.stage_name() == "unknown" and brewery.field("signs") == "jump"
  brewery.run(["SKIP fv1 cherries"])
  expect brewery.stage_name() == "unknown" and brewery.field("signs") == "jump"
}

test "what withdraws done withdraws ready" {
  var brewery = ready_kriek()
  match each(0..4) {
    0 => brewery.run(["ADD fv1 gelatin"])
    1 => brewery.run(["SAMPLE fv1 1.017"])
    2 => brewery.hold(2, 1.03)
    else => brewery.fall(36, 1.014, 1.0125)
  }

  expect brewery.stage_name() is not "ready" | "done" and brewery.field("next") == "cherries"
}

test "a batch that's closed as ready keeps its plan, and later ones aren't compared with it" {
  var brewery = ready_kriek()
  brewery.run(["CLOSE fv1", "START fv1 kriek 1.051", "PLACE red fv1"])
  brewery.settle_at(1.014)
  expect brewery.stage_name() == "ready" and brewery.field("compared") is none
  brewery.run(["PLAN kriek"])
  expect brewery.stage_name() == "stalled"
  expect brewery.send("BATCHES kriek").contains(" stage=ready ")
}

test "a closed batch that's judged again goes by the plan that it had" {
  var brewery = ready_kriek()
  brewery.hold(24, 1.06)
  brewery.run(["CLOSE fv1", each("PLAN kriek", "PLAN kriek plums 1.002")])
  expect brewery.send("BATCHES kriek").contains(" stage=unknown ")
  brewery.run(["LIFT red {at_hour(168)}"])
  expect brewery.send("BATCHES kriek").ends_with(" stage=ready gravity=1.0140")
}

test "skipping the last step makes a ready beer done at once, and changes nothing in the beer" {
  var brewery = ready_kriek()
  curve = brewery.send("CURVE fv1")
  expect brewery.send("SKIP fv1 cherries") == "OK 2"
  expect brewery.stage_name() == "done" and brewery.field("finish") == "1.0140"
  expect brewery.send("CURVE fv1") == curve
  expect brewery.send("LOG fv1").ends_with("\n2 2027-03-08T00:00:00Z skip cherries")
  expect brewery.send("SKIP fv1 cherries") == "ERR not_planned"
  brewery.run(["VOID fv1 2"])
  expect brewery.stage_name() == "ready"

  brewery.run(["SKIP fv1 cherries"])
  expect brewery.send("CLOSE fv1 {at_hour(159)}") == "ERR early"
  expect brewery.send("CLOSE fv1 {at_hour(164)}") == "OK"
  expect brewery.send("BATCHES kriek").contains(" stage=done ")
  expect brewery.send("START fv1 kriek 1.051 {at_hour(159)}") == "ERR early"
  expect brewery.send("START fv1 kriek 1.051 {at_hour(165)}") == "OK 2"
}

test "a SKIP takes a tank and a planned name, and no time" {
  var brewery = with_kriek()
  for (line, rejection) in [
    ("SKIP fv1", "arguments"),
    ("SKIP fv1 cherries {at_hour(0)}", "arguments"),
    ("SKIP fv1 Cherries", "bad_name"),
    ("SKIP fv2 cherries", "no_batch"),
    ("SKIP fv1 plums", "not_planned"),
  ] {
    expect brewery.send(line) == "ERR {rejection}"
  }

  expect brewery.send("LOG fv1") == "OK 0"
}

test "additions take steps before skips do, and a skipped step keeps its gravity as the target" {
  var brewery = Brewery {}
  brewery.run(["RECIPE ipa 1.009 16", "PLAN ipa hops 1.016 mango 1.013 hops 1.011"])
  for (line, next, finish) in [
    ("START fv1 ipa 1.051", "hops", "1.0160"),
    ("SKIP fv1 hops", "mango", "1.0160"),
    ("ADD fv1 gelatin", "mango", "1.0160"),
    ("ADD fv1 mango", "hops", "1.0110"),
    ("ADD fv1 hops", "none", "1.0110"),
    ("ADD fv1 hops", "none", "1.0090"),
    ("VOID fv1 3", "mango", "1.0130"),
  ] {
    brewery.run([line])
    expect (brewery.field("next") else "none") == next and brewery.field("finish") == finish
  }
}

type What = hops | mango | oak
type Action = add(What) | skip(What) | void(u8) | plan(List<What>)

// The model follows README.md's words, one entry at a time. It returns each step's fate.
fn fates_by_hand(plan: [What], log: [(Int, What, Fate)]) -> List<Fate> {
  var fates = List.filled(plan.size, Fate.left)
  for pass in [Fate.added, Fate.skipped] {
    for (_, what, fate) in log.filter(entry => entry.2 == pass) {
      for i in 0..plan.size {
        if plan[i] != what or fates[i] is not :left { continue }
        fates[i] = fate
        break
      }
    }
  }

  fates
}

// Each step of a plan has a gravity of its own, and the recipe's finish is the one after the last.
fn gravity_at(position: Int) -> Gravity { 1.03 - Gravity(0.001) * (position % 10) }

test "a batch stands where its log puts it, whatever is added, skipped, voided or planned" (
  first_plan: List<What>,
  actions: List<Action>,
) {
  var brewery = with_kriek(), plan = List<What>(), log = List<(Int, What, Fate)>(), entries = 0
  brewery.run(["PLAN kriek"])
  for action in [Action.plan(first_plan)] + actions {
    match action {
      :plan(names) => {
        steps = List.filled_by(names.size, i => "{names[i].name} {gravity_at(i)}").join(" ")
        expect brewery.send("PLAN kriek {steps}") == if names.size > 8 { "ERR full" } else { "OK" }
        if names.size <= 8 { plan = names }
        brewery.run(["RECIPE kriek {gravity_at(plan.size)} 16"])
      }
      :add(what) => {
        entries += 1
        expect brewery.send("ADD fv1 {what.name}") == "OK {entries}"
        log.push((entries, what, :added))
      }
      :skip(what) => {
        skipped = log + [(entries + 1, what, Fate.skipped)]
        if fates_by_hand(plan, skipped) == fates_by_hand(plan, log) {
          expect brewery.send("SKIP fv1 {what.name}") == "ERR not_planned"
        } else {
          entries += 1
          expect brewery.send("SKIP fv1 {what.name}") == "OK {entries}"
          log = skipped
        }
      }
      :void(choice) => {
        if log.is_empty() { continue }
        brewery.run(["VOID fv1 {log.remove(Int(choice) % log.size).0}"])
      }
    }

    fates = fates_by_hand(plan, log)
    next = fates.find(:left) else plan.size
    target = fates[..next].find_last_where(fate => fate is :added).map(i => i + 1) else 0
    expect brewery.field("next") == plan.get(next).map(what => Text(what.name))
    expect brewery.field("finish") == "{gravity_at(target)}"
  }
}

test "a base with a bad sensor is ready, and never done, just when it would be done unplanned" {
  set_time_limit(120s)
  finish = each("1.002", "1.02")
  var trial = Trial(each(0..60), [], Hydrometer { noise: 0.3, drift: 0.05 })
  trial.course = [(96, gravity_of(between(edit trial.rng, 5, 17)))]
  trial.sensor.foam.push(draw_foam(edit trial.rng, 20, 240))
  for until in 24..=264 by 24 {
    trial.run_until(until)
    if trial.rng.below(2) == 0 { trial.sample() }
    stage = trial.stage()
    signs = trial.brewery.field("signs")

    var planned = copy trial.brewery
    planned.run(["RECIPE pale {finish} 16", "PLAN pale plums 1.011"])
    expect planned.stage_name() == if stage == "done" { "ready" } else { stage }
    expect planned.field("signs") == signs
    planned.run(["SKIP fv1 plums"])
    expect planned.stage_name() == stage and planned.field("signs") == signs
  }
}
