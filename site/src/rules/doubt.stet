// The walls whose stiffness the survey can't give: those that are uninspected, and short ones that
// may be pieces of a longer wall. They count for nothing, which is cautious for the score, but not
// for the balance.
import ./survey { Survey, post_width }
import ./wall { Axis, Level, Place, Stage, Wall }

// A wall that's under this length is short, whatever its construction.
pub const short_below = 600

fn stands_short(wall: Wall, stage: Stage) -> Bool {
  wall.place.length < short_below and wall.is_standing(stage)
}

// Whether they're end to end, with no room for a post between them.
fn meet(a: Place, b: Place) -> Bool {
  is_in_line = a.level == b.level and a.axis == b.axis and (a.line - b.line).abs() < post_width
  is_in_line and min((a.end() - b.start).abs(), (b.end() - a.start).abs()) < post_width
}

// The shortest walls are narrower than a post, so one could otherwise meet itself.
fn is_piece(survey: Survey, wall: Wall, stage: Stage) -> Bool {
  stands_short(wall, stage) and survey.walls.any(other => {
    other.number != wall.number and stands_short(other, stage) and meet(wall.place, other.place)
  })
}

// The owner's rule, with its figures written out so that a slip in a constant can't change it too.
spec fn meets_a_short_wall(survey: Survey, wall: Wall, stage: Stage) -> Bool {
  a = wall.place
  wall.is_standing(stage) and a.length < 600 and any other in survey.walls {
    b = other.place
    other.number != wall.number
      and other.is_standing(stage)
      and b.length < 600
      and a.level == b.level
      and a.axis == b.axis
      and -105 < a.line - b.line < 105
      and (-105 < a.start + a.length - b.start < 105 or -105 < b.start + b.length - a.start < 105)
  }
}

spec fn is_in_doubt(survey: Survey, wall: Wall, stage: Stage) -> Bool {
  (wall.is_standing(stage) and wall.build(stage) is none) or meets_a_short_wall(survey, wall, stage)
}

pub spec fn is_in_house(survey: Survey, stage: Stage) -> Bool {
  any wall in survey.walls { is_in_doubt(survey, wall, stage) }
}

pub spec fn is_along(survey: Survey, level: Level, axis: Axis, stage: Stage) -> Bool {
  any wall in survey.walls {
    wall.place.level == level and wall.place.axis == axis and is_in_doubt(survey, wall, stage)
  }
}

// The short walls that meet another, on every floor.
pub fn pieces(survey: Survey, stage: Stage) -> List<Wall> {
  claim result == survey.walls.filter(wall => meets_a_short_wall(survey, wall, stage))

  survey.walls.filter(wall => is_piece(survey, wall, stage))
}

pub fn walls(survey: Survey, stage: Stage) -> List<Wall> {
  claim result == survey.walls.filter(wall => is_in_doubt(survey, wall, stage))
  claim result.is_empty() == not is_in_house(survey, stage)

  survey.walls.filter(wall => wall.is_uninspected(stage) or is_piece(survey, wall, stage))
}

pub proof fn a_wall_in_doubt_holds_nothing(survey: Survey, wall: Wall, stage: Stage) {
  require is_in_doubt(survey, wall, stage)

  claim wall.strength(stage) == 0 and wall.stiffness(stage) == 0
}

// The other walls that stand but count for nothing. They raise no doubt, and the verdict names
// them.
pub fn too_short(survey: Survey, stage: Stage) -> List<Wall> {
  claim result == survey.walls.filter(wall => {
    wall.is_standing(stage) and wall.strength(stage) == 0 and not is_in_doubt(survey, wall, stage)
  })

  survey.walls.filter(wall => {
    wall.build(stage) is some(build)
      and wall.place.length < build.construction.shortest
      and not is_piece(survey, wall, stage)
  })
}

// A verdict's caveats are written from these three lists.
pub proof fn no_wall_is_left_out_unsaid(survey: Survey, wall: Wall, stage: Stage) {
  require survey.walls.has(wall) and wall.is_standing(stage)
  require wall.strength(stage) == 0 or wall.stiffness(stage) == 0

  claim survey.uninspected(stage).has(wall)
    or pieces(survey, stage).has(wall)
    or too_short(survey, stage).has(wall)
}
