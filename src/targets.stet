// The gravity that a batch should settle at next. The rules for stages, samples and signs all go by
// that, and where they speak of the finish, they mean the target.
import ./batches { Entry }
import ./recipes { Recipe, Step }
import ./terms { is_added, is_carried_out, is_left, is_target_for, stands_at }
import ./units { Celsius, Gravity, MeasuredGravity, Name }

// Healthy batches of one recipe settle within this much of their target.
pub const finish_margin: Gravity = 0.004

pub data Target {
  recipe: Recipe,
  gravity: MeasuredGravity,
  is_step: Bool,  // whether that's a step's gravity, and not the recipe's finish
  next: Name?,    // the addition of the first step that's left
}

// What has become of a step of the plan.
type Fate = added | skipped | left

pub fn Target.new(recipe: Recipe, log: [Entry]) -> Target {
  claim result.recipe == recipe and is_target_for(result, log)

  // No planned addition is forgotten, and no batch waits for one that has been made or skipped.
  claim (result.next is none) == is_carried_out(recipe.plan, log)

  fates = List.filled_by(recipe.plan.size, position => fate_of(recipe.plan, position, log))
  next = fates.find(:left) else fates.size

  // The gravities after a skipped step count on an addition that the beer never got.
  var first = next
  while first > 0 and fates[first - 1] is :skipped { first -= 1 }

  prove stands_at(recipe.plan, log, first, next)
  proof none_left_is_carried_out(recipe.plan, log)
  step = recipe.plan.get(first)
  Target {
    recipe,
    gravity: step?.gravity else recipe.finish,
    is_step: step is not none,
    next: recipe.plan.get(next)?.what,
  }
}

proof fn none_left_is_carried_out(plan: [Step], log: [Entry]) {
  claim is_carried_out(plan, log) == every i in 0..plan.size { not is_left(plan, i, log) }

  if plan.size == 0 { return }
  rest = plan[..plan.size - 1]
  none_left_is_carried_out(rest, log)
}

// A skip never changes the target, unless it takes a step and a later one has been added.
pub proof fn skip_keeps_target(recipe: Recipe, before: [Entry], skip: Entry, after: [Entry]) {
  require skip.event is :skip(_) and is_permutation(after, before + [skip])
  claim Target(recipe, after).gravity == Target(recipe, before).gravity
    or any taken in 0..recipe.plan.size {
      is_left(recipe.plan, taken, before)
        and not is_left(recipe.plan, taken, after)
        and any later in taken + 1..recipe.plan.size { is_added(recipe.plan, later, before) }
    }

  prove every i in 0..recipe.plan.size {
    is_added(recipe.plan, i, after) == is_added(recipe.plan, i, before)
      and (is_left(recipe.plan, i, before) or not is_left(recipe.plan, i, after))
  }
}

pub fn has_step_left(plan: [Step], log: [Entry], what: Name) -> Bool {
  position = plan.find_last_where(step => step.what == what) else return false
  fate_of(plan, position, log) is :left
}

// The steps of one name are taken in order, first by its additions and then by its skips.
fn fate_of(plan: [Step], position: Int, log: [Entry]) -> Fate {
  require 0 <= position < plan.size
  claim (result is :added) == is_added(plan, position, log)
  claim (result is :left) == is_left(plan, position, log)

  what = plan[position].what
  earlier = plan[..position].count(step => step.what == what)
  added = log.count(entry => entry.event is :addition(name) and name == what)
  skipped = log.count(entry => entry.event is :skip(name) and name == what)
  if earlier < added { :added } else if earlier < added + skipped { :skipped } else { :left }
}

pub fn Target.is_well_above(self, gravity: Gravity) -> Bool { gravity > @gravity + finish_margin }

pub fn Target.is_too_cold(self, temperature: Celsius) -> Bool { @recipe.is_too_cold(temperature) }
