// Compares strength with demand on each floor and in each direction, and reaches a verdict.
import ./balance { Balance, Center }
import ./bracing { Bracing }
import ./doubt
import ./house { Load }
import ./survey { Survey }
import ./wall { Axis, Level, Stage, Wall }

// A score is the credited strength over the demand, in hundredths. It's rounded down, so 0.999
// never shows as a pass.
pub const passing_score = 100

// All the figures for one floor in one direction. They come from the walls that count, so they
// can't show a pass by themselves: that takes `judge_balance` or `verdict`.
pub data Check {
  level: Level,
  axis: Axis,
  bracing: Bracing,
  load: Load,
  demand: Int,
  center: Center?,
  balance: Balance,
  score: Int,
}

pub fn Check.is_balanced(self) -> Bool { @balance.is_within_limit() }
pub fn Check.is_strong_enough(self) -> Bool { @score >= passing_score }
pub fn Check.has_good_figures(self) -> Bool { @is_balanced() and @is_strong_enough() }

// The distance between the two centers, across this direction. It's positive if the center of
// stiffness is to the north or the east.
pub fn Check.offset(self) -> Int? { (try @center).at - @load.center.across(@axis) }

// Only the walls on this floor come into it.
spec fn balance_of(survey: Survey, level: Level, axis: Axis, stage: Stage) -> Balance {
  own = bracing.total(survey.walls, level, axis, stage)
  cross = bracing.total(survey.walls, level, if axis == :x { :y } else { :x }, stage)
  center = survey.house.load(level, stage).center
  balance.measure(own, cross, if axis == :x { center.y } else { center.x })
}

spec fn is_balanced(survey: Survey, level: Level, axis: Axis, stage: Stage) -> Bool {
  own = bracing.total(survey.walls, level, axis, stage)
  cross = bracing.total(survey.walls, level, if axis == :x { :y } else { :x }, stage)
  center = survey.house.load(level, stage).center
  balance.is_balanced(own, cross, if axis == :x { center.y } else { center.x })
}

spec fn meets_demand(survey: Survey, level: Level, axis: Axis, stage: Stage) -> Bool {
  bracing.total(survey.walls, level, axis, stage).strength >= survey.house.demand(level, stage)
}

spec fn is_lopsided(survey: Survey, stage: Stage) -> Bool {
  any level: Level {
    survey.house.has(level) and any axis: Axis { not is_balanced(survey, level, axis, stage) }
  }
}

pub fn check(survey: Survey, level: Level, axis: Axis, stage: Stage) -> Check {
  require survey.house.has(level)
  claim never panics
  claim result.level == level and result.axis == axis
  claim result.bracing == bracing.total(survey.walls, level, axis, stage)
  claim result.load == survey.house.load(level, stage)
  claim result.demand == survey.house.demand(level, stage)
  claim result.balance == balance_of(survey, level, axis, stage)
  claim result.score == result.bracing.strength * result.balance.credit() / result.demand
  claim result.is_balanced() == is_balanced(survey, level, axis, stage)
  claim if result.is_strong_enough() { meets_demand(survey, level, axis, stage) }
  claim if result.is_balanced() {
    result.is_strong_enough() == meets_demand(survey, level, axis, stage)
  }

  // The center of stiffness is the mean of the walls' lines, weighted by their stiffness.
  spec walls = survey.walls.filter(wall => wall.place.level == level and wall.place.axis == axis)
  spec stiffness = walls.sum(wall => wall.stiffness(stage))
  spec moment = walls.sum(wall => wall.stiffness(stage) * wall.place.line)
  spec across = bracing.total(survey.walls, level, if axis == :x { :y } else { :x }, stage)
  claim (result.center is none) == (stiffness == 0)
  claim if result.center is some(it) { balance.is_nearest(it.at, moment, stiffness) }
  claim if result.center is some(it) { balance.is_radius(it.radius, result.bracing, across) }

  proof survey.is_within_most_walls()
  own = bracing.total(survey.walls, level, axis, stage)
  cross = bracing.total(survey.walls, level, axis.other(), stage)
  proof bracing.the_spread_is_the_textbooks(survey.walls, level, axis, stage)
  proof bracing.the_spread_is_the_textbooks(survey.walls, level, axis.other(), stage)
  load = survey.house.load(level, stage)
  demand = survey.house.demand(level, stage)
  measured = balance.measure(own, cross, load.center.across(axis))
  Check {
    level,
    axis,
    bracing: own,
    load,
    demand,
    center: balance.center(own, cross),
    balance: measured,
    score: own.strength * measured.credit() / demand,
  }
}

// The ground floor comes first, and x before y.
pub fn checks(survey: Survey, stage: Stage) -> List<Check> {
  claim every it in result {
    survey.house.has(it.level) and it == check(survey, it.level, it.axis, stage)
  }

  claim every level: Level {
    every axis: Axis {
      not survey.house.has(level) or result.has(check(survey, level, axis, stage))
    }
  }

  var found: List<Check> = [check(survey, :ground, :x, stage), check(survey, :ground, :y, stage)]
  if survey.house.has(:upper) {
    found.push(check(survey, :upper, :x, stage))
    found.push(check(survey, :upper, :y, stage))
  }

  found
}

// The reasons that are given for a verdict.
pub fn failing_checks(survey: Survey, stage: Stage) -> List<Check> {
  claim never panics
  claim every level: Level {
    every axis: Axis {
      if survey.house.has(level) {
        result.any(it => it.level == level and it.axis == axis)
          == not (is_balanced(survey, level, axis, stage)
            and meets_demand(survey, level, axis, stage))
      }
    }
  }

  checks(survey, stage).filter(it => not it.has_good_figures())
}

pub type Judgment = passing | unconfirmed | failing

// Only a wall on this floor and along this direction puts its balance in doubt.
pub fn judge_balance(survey: Survey, level: Level, axis: Axis, stage: Stage) -> Judgment {
  require survey.house.has(level)
  claim never panics
  claim (result == :failing) == not is_balanced(survey, level, axis, stage)
  claim (result == :unconfirmed)
    == (is_balanced(survey, level, axis, stage) and doubt.is_along(survey, level, axis, stage))

  if not check(survey, level, axis, stage).is_balanced() { return :failing }
  is_in_doubt =
    doubt.walls(survey, stage).any(wall => wall.place.level == level and wall.place.axis == axis)
  if is_in_doubt { :unconfirmed } else { :passing }
}

pub type Verdict = no_walls | stronger_but_lopsided | lopsided | weak | unconfirmed | sound

// The strength that's added and the balance that's lost needn't be on the same floor, or in the
// same direction, and a house that was already lopsided is no excuse.
pub fn verdict(survey: Survey, stage: Stage) -> Verdict {
  spec leans = is_lopsided(survey, stage)
  spec has_doubt = doubt.is_in_house(survey, stage)
  spec is_strong_enough = every level: Level {
    not survey.house.has(level) or every axis: Axis { meets_demand(survey, level, axis, stage) }
  }

  claim never panics
  claim terminates
  claim (result == :stronger_but_lopsided) == (adds_strength(survey, stage) and leans)
  claim (result == :sound) == (is_strong_enough and not leans and not has_doubt)
  claim (result == :unconfirmed) == (is_strong_enough and not leans and has_doubt)
  claim (result == :weak) == (not is_strong_enough and not leans)
  claim (result == :no_walls)
    == survey.walls.all(wall => stage == :before and wall.origin is :added(_))

  proof survey.is_within_most_walls()
  proof bracing.new_walls_brace_nothing_as_found(survey.walls, :ground, :x)
  found = checks(survey, stage)
  if not found.all(it => it.is_balanced()) {
    if adds_strength(survey, stage) { return :stronger_but_lopsided }
    return if survey.walls.any(wall => wall.is_listed(stage)) { :lopsided } else { :no_walls }
  }

  if not found.all(it => it.is_strong_enough()) { return :weak }
  if doubt.walls(survey, stage).is_empty() { :sound } else { :unconfirmed }
}

fn adds_strength(survey: Survey, stage: Stage) -> Bool {
  claim result == any level: Level {
    any axis: Axis {
      bracing.total(survey.walls, level, axis, stage).strength
        > bracing.total(survey.walls, level, axis, :before).strength
    }
  }

  proof survey.is_within_most_walls()
  Level.all.any(level => Axis.all.any(axis => {
    before = bracing.total(survey.walls, level, axis, :before)
    bracing.total(survey.walls, level, axis, stage).strength > before.strength
  }))
}

// The verdict that stays in sight at every step, or none if no work is proposed.
pub fn flag(survey: Survey) -> Verdict? {
  claim never panics
  claim terminates
  claim result == if survey.has_work() { some(verdict(survey, :after)) } else { none }
  claim if adds_strength(survey, :after) and is_lopsided(survey, :after) {
    result == :stronger_but_lopsided
  }

  if survey.has_work() { return verdict(survey, :after) }

  proof survey.is_within_most_walls()
  prove every level: Level {
    every axis: Axis {
      bracing.total(survey.walls, level, axis, :after).strength
        == bracing.total(survey.walls, level, axis, :before).strength
    }
  } by {
    bracing.kept_walls_add_no_strength(survey.walls, level, axis)
  }

  none
}

// The harm that matters most is a house that passes with nothing known to hold up one of its
// floors.
pub proof fn no_pass_on_trust(survey: Survey, level: Level, axis: Axis, stage: Stage) {
  require survey.house.has(level)
  require every wall in survey.walls {
    wall.place.level != level or wall.place.axis != axis or wall.is_uninspected(stage)
  }

  claim verdict(survey, stage) != :sound

  survey.is_within_most_walls()
  prove bracing.total(survey.walls, level, axis, stage) == Bracing {}
}

// Nobody knows how stiff an uninspected wall is, so any one of them could make its floor twist.
pub proof fn no_pass_with_an_unseen_wall(survey: Survey, wall: Wall, stage: Stage) {
  require survey.walls.has(wall)
  require wall.origin is :existing(found, work)
    and (found.construction is none or found.joints is none or found.decay is none)
    and (stage == :before or work is :keep | :repair)

  claim verdict(survey, stage) != :sound
}

// Two short walls count for nothing, but may brace the house as one long one if they're in line and
// no post would fit between them.
pub proof fn no_pass_with_short_walls_end_to_end(
  survey: Survey,
  first: Wall,
  next: Wall,
  stage: Stage,
) {
  spec (a, b) = (first.place, next.place)

  require survey.walls.has(first) and survey.walls.has(next) and first != next
  require first.is_standing(stage) and next.is_standing(stage)
  require a.length < 600 and b.length < 600
  require a.level == b.level and a.axis == b.axis and -105 < a.line - b.line < 105
  require 0 <= b.start - (a.start + a.length) < 105

  claim verdict(survey, stage) != :sound
}
