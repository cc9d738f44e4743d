// The walls whose stiffness the survey can't give: those that are uninspected, and short ones that
// stand end to end, and so may brace as one longer wall. They count for nothing, which is cautious
// for the score, but not for the balance.
import ./coefficients { shortest_panel }
import ./survey { Survey, post_width }
import ./wall { Axis, Level, Place, Stage, Wall }

// No construction counts at this length.
fn stands_short(wall: Wall, stage: Stage) -> Bool {
  wall.place.length < shortest_panel and wall.is_standing(stage)
}

// Whether they're end to end, with no room for a post between them.
fn meet(a: Place, b: Place) -> Bool {
  is_in_line = a.level == b.level and a.axis == b.axis and (a.line - b.line).abs() < post_width
  is_in_line and min((a.end() - b.start).abs(), (b.end() - a.start).abs()) < post_width
}

// The shortest walls are narrower than a post, so one could otherwise meet itself.
pub fn is_end_to_end(survey: Survey, wall: Wall, stage: Stage) -> Bool {
  stands_short(wall, stage) and survey.walls.any(other => {
    other.number != wall.number and stands_short(other, stage) and meet(wall.place, other.place)
  })
}

// The owner's rule, with its figures written out so that a slip in a constant can't change it too.
spec fn meets_a_short_wall(survey: Survey, wall: Wall, stage: Stage) -> Bool {
  a = wall.place
  wall.is_standing(stage) and a.length < 600 and any other in survey.walls {
    b = other.place
    other.number != wall.number
      and other.is_standing(stage)
      and b.length < 600
      and a.level == b.level
      and a.axis == b.axis
      and -105 < a.line - b.line < 105
      and (-105 < a.start + a.length - b.start < 105 or -105 < b.start + b.length - a.start < 105)
  }
}

pub spec fn is_in_doubt(survey: Survey, wall: Wall, stage: Stage) -> Bool {
  (wall.is_standing(stage) and wall.build(stage) is none) or meets_a_short_wall(survey, wall, stage)
}

pub spec fn is_in_house(survey: Survey, stage: Stage) -> Bool {
  any wall in survey.walls { is_in_doubt(survey, wall, stage) }
}

pub spec fn is_along(survey: Survey, level: Level, axis: Axis, stage: Stage) -> Bool {
  any wall in survey.walls {
    wall.place.level == level and wall.place.axis == axis and is_in_doubt(survey, wall, stage)
  }
}

// The short walls that meet another, on every floor.
pub fn end_to_end(survey: Survey, stage: Stage) -> List<Wall> {
  claim result == survey.walls.filter(wall => meets_a_short_wall(survey, wall, stage))

  survey.walls.filter(wall => is_end_to_end(survey, wall, stage))
}

pub fn walls(survey: Survey, stage: Stage) -> List<Wall> {
  claim result == survey.walls.filter(wall => is_in_doubt(survey, wall, stage))
  claim result.is_empty() == not is_in_house(survey, stage)

  survey.walls.filter(wall => wall.is_uninspected(stage) or is_end_to_end(survey, wall, stage))
}

pub proof fn a_wall_in_doubt_holds_nothing(survey: Survey, wall: Wall, stage: Stage) {
  require is_in_doubt(survey, wall, stage)

  claim wall.strength(stage) == 0 and wall.stiffness(stage) == 0
}
