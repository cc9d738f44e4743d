// Finds the one change to a wall that would do the most for a proposal that doesn't pass yet. It
// only suggests work on walls that are there, since it can't know where the doors and windows are.
import ./assessment { Check, passing_score }
import ./balance
import ./coefficients { Construction, balance_limit }
import ./survey { Survey }
import ./wall { Design, Origin, Wall }

// `wall` is the wall with the work in it, and `outcome` is what its own floor and direction become.
pub data Advice { wall: Wall, outcome: Check, shortfall: Int }

// How far a check is from passing. A hundredth of score weighs as much as 0.005 of the ratio.
fn shortfall(found: Check) -> Int {
  ratio = if found.balance is :measured(measured) { Int(measured) } else { balance.largest_ratio }
  5 * max(passing_score - found.score, 0) + max(ratio - balance_limit, 0)
}

// The ways to strengthen a wall, with the lightest work first.
fn upgrades(wall: Wall, construction: Construction) -> List<Wall> {
  design = Design { construction, joints: :hold_downs }
  origins: List<Origin> = match wall.origin {
    :existing(_, :remove) => []
    :existing(finding, _) => [:existing(finding, :repair), :existing(finding, :replace(design))]
    :added(_) => [:added(design)]
  }

  changed = origins.map(origin => Wall { ..wall, origin })
  changed.filter(it => it.strength(:after) > wall.strength(:after))
}

// Returns none if the change would unbalance a floor or a direction that's balanced now.
fn try_out(take survey: Survey, changed: Wall, now: [Check]) -> Advice? {
  survey.change_wall(changed) catch _ { panic("a wall doesn't fit where it stands") }
  then = assessment.checks(survey, :after)
  for i, found in now {
    if found.is_balanced() and not then[i].is_balanced() { return none }
  }

  outcome = assessment.check(survey, changed.place.level, changed.place.axis, :after)
  Advice { wall: changed, outcome, shortfall: then.sum(shortfall) }
}

fn best_in(survey: Survey, construction: Construction) -> Advice? {
  now = assessment.checks(survey, :after)
  failing = now.filter(found => shortfall(found) > 0)
  walls = survey.walls.filter(wall => {
    failing.any(found => found.level == wall.place.level and found.axis == wall.place.axis)
  })

  options = walls
    .flat_map(wall => upgrades(wall, construction))
    .filter_map(it => try_out(copy survey, it, now))
  best = try options.min_by(option => option.shortfall)
  if best.shortfall < now.sum(shortfall) { best } else { none }
}

// Double plywood is a last resort, since it means opening up both faces of a wall.
pub fn next_step(survey: Survey) -> Advice? {
  if best_in(survey, :plywood) is some(advice) { return advice }
  best_in(survey, :double_plywood)
}
