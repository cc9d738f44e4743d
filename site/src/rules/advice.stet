// Finds the one change to a wall that would do the most for a proposal that doesn't pass yet. It
// only suggests work on walls that are there, since it can't know where the doors and windows are.
import ./assessment { Check, passing_score }
import ./balance { Balance }
import ./coefficients { Construction, balance_limit }
import ./survey { Survey }
import ./wall { Axis, Design, Level, Origin, Wall }

// `wall` is the wall with the work in it, and `outcome` is what the check that it helps becomes.
pub data Advice { wall: Wall, outcome: Check, shortfall: Int }

// How far a check is over the balance limit, in thousandths. Having no ratio is worst of all.
fn excess(found: Check) -> Int {
  :measured(ratio) = found.balance else return balance.largest_ratio
  max(ratio - balance_limit, 0)
}

// How far a check is from passing. A hundredth of score weighs as much as 0.005 of the ratio.
fn shortfall(found: Check) -> Int { 5 * max(passing_score - found.score, 0) + excess(found) }

// It's the same wall in the same place, with the same findings, and stronger after the work.
spec fn is_upgrade(wall: Wall, changed: Wall) -> Bool {
  keeps_the_findings = match wall.origin {
    :existing(finding, _) => changed.origin is :existing(kept, _) and kept == finding
    :added(_) => changed.origin is :added(_)
  }

  changed.number == wall.number
    and changed.place == wall.place
    and keeps_the_findings
    and changed.strength(:after) > wall.strength(:after)
}

// The ways to strengthen a wall, with the lightest work first.
fn upgrades(wall: Wall, construction: Construction) -> List<Wall> {
  claim every it in result { is_upgrade(wall, it) }

  design = Design { construction, joints: :hold_downs }
  origins: List<Origin> = match wall.origin {
    :existing(_, :remove) => []
    :existing(finding, _) => [:existing(finding, :repair), :existing(finding, :replace(design))]
    :added(_) => [:added(design)]
  }

  changed = origins.map(origin => Wall { ..wall, origin })
  changed.filter(it => it.strength(:after) > wall.strength(:after))
}

fn with_wall(take survey: Survey, changed: Wall) -> Survey {
  spec walls = old survey.walls
  claim result.house == old survey.house and result.walls.size == walls.size
  claim every i, wall in walls {
    result.walls[i] == if wall.number == changed.number { changed } else { wall }
  }

  survey.change_wall(changed) catch _ { panic("a wall doesn't fit where it stands") }
  survey
}

// A floor that had a ratio still has one, and it's either within the limit or no higher than it
// was.
spec fn is_no_more_lopsided(was: Balance, becomes: Balance) -> Bool {
  :measured(earlier) = was else return true
  becomes is :measured(later) and (later <= 150 or later <= earlier)
}

// Taking the advice gives the figures that it promised, and makes nothing lopsided, or more so.
spec fn Advice.is_safe_for(self, survey: Survey, taken: Survey) -> Bool {
  @outcome == assessment.check(taken, @wall.place.level, @outcome.axis, :after)
    and every level: Level {
      not survey.house.has(level) or every axis: Axis {
        is_no_more_lopsided(
          assessment.check(survey, level, axis, :after).balance,
          assessment.check(taken, level, axis, :after).balance,
        )
      }
    }
}

// Returns none if the change would put any floor and direction further over the balance limit.
fn try_out(survey: Survey, changed: Wall, helped: Axis, now: [Check]) -> Advice? {
  proved require now == assessment.checks(survey, :after)
  claim if result is some(advice) { advice.wall == changed }
  claim if result is some(advice) {
    if with_wall(survey, advice.wall) returns taken { advice.is_safe_for(survey, taken) }
  }

  taken = with_wall(survey, changed)
  var remaining = 0
  for i, found in now {
    invariant every it in now[..i] {
      is_no_more_lopsided(it.balance, assessment.check(taken, it.level, it.axis, :after).balance)
    }

    then = assessment.check(taken, found.level, found.axis, :after)
    if excess(then) > excess(found) { return none }
    remaining += shortfall(then)
  }

  // The loop has seen every floor and direction, since `now` has a check for each.
  prove every level: Level {
    every axis: Axis {
      if survey.house.has(level) {
        is_no_more_lopsided(
          assessment.check(survey, level, axis, :after).balance,
          assessment.check(taken, level, axis, :after).balance,
        )
      }
    }
  } by {
    prove now.has(assessment.check(survey, level, axis, :after))
  }

  outcome = assessment.check(taken, changed.place.level, helped, :after)
  Advice { wall: changed, outcome, shortfall: remaining }
}

fn best_in(survey: Survey, construction: Construction) -> Advice? {
  claim if result is some(advice) {
    if with_wall(survey, advice.wall) returns taken { advice.is_safe_for(survey, taken) }
  }

  claim if result is some(advice) { survey.walls.any(wall => is_upgrade(wall, advice.wall)) }

  now = assessment.checks(survey, :after)
  failing = now.filter(found => shortfall(found) > 0)
  var best: Advice? = none, least = now.sum(shortfall)
  for wall in survey.walls {
    axes = failing.filter(found => found.level == wall.place.level).map(found => found.axis)
    if axes.is_empty() { continue }
    helped = if axes.has(wall.place.axis) { wall.place.axis } else { wall.place.axis.other() }

    for changed in upgrades(wall, construction) {
      option = try_out(survey, changed, helped, now) else continue

      // A cross wall does little against a twist, so it's worth the work only if that's enough.
      if helped != wall.place.axis and not option.outcome.has_good_figures() { continue }
      if option.shortfall < least { (best, least) = (option, option.shortfall) }
    }
  }

  best
}

// Double plywood is a last resort, since it means opening up both faces of a wall.
pub fn next_step(survey: Survey) -> Advice? {
  claim if result is some(advice) {
    if with_wall(survey, advice.wall) returns taken { advice.is_safe_for(survey, taken) }
  }

  claim if result is some(advice) { survey.walls.any(wall => is_upgrade(wall, advice.wall)) }

  if best_in(survey, :plywood) is some(advice) { return advice }
  best_in(survey, :double_plywood)
}
