// A standing wall counts for nothing in one of three ways, and a verdict names the walls of each:
// - it's uninspected (`Survey.uninspected`);
// - it's short, and end to end with another short wall (`doubt.end_to_end`); or
// - it's just too short for its construction (`too_short`, here).
// The first two put it in doubt, and the last doesn't.
import ./doubt
import ./survey { Survey }
import ./wall { Stage, Wall }

pub fn too_short(survey: Survey, stage: Stage) -> List<Wall> {
  claim result == survey.walls.filter(wall => {
    wall.is_standing(stage)
      and wall.strength(stage) == 0
      and not doubt.is_in_doubt(survey, wall, stage)
  })

  survey.walls.filter(
    wall => wall.is_too_short(stage) and not doubt.is_end_to_end(survey, wall, stage)
  )
}

pub proof fn no_wall_is_left_out_unsaid(survey: Survey, wall: Wall, stage: Stage) {
  require survey.walls.has(wall) and wall.is_standing(stage)
  require wall.strength(stage) == 0 or wall.stiffness(stage) == 0

  claim survey.uninspected(stage).has(wall)
    or doubt.end_to_end(survey, stage).has(wall)
    or too_short(survey, stage).has(wall)
}
