// The walls whose stiffness the survey can't give. They count for nothing, which is cautious for
// the score, but not for the balance.
import ./survey { Survey }
import ./wall { Axis, Level, Stage, Wall }

pub spec fn is_in_doubt(wall: Wall, stage: Stage) -> Bool {
  wall.is_standing(stage) and wall.build(stage) is none
}

pub spec fn is_in_house(survey: Survey, stage: Stage) -> Bool {
  any wall in survey.walls { is_in_doubt(wall, stage) }
}

pub spec fn is_along(survey: Survey, level: Level, axis: Axis, stage: Stage) -> Bool {
  any wall in survey.walls {
    wall.place.level == level and wall.place.axis == axis and is_in_doubt(wall, stage)
  }
}

pub fn walls(survey: Survey, stage: Stage) -> List<Wall> {
  claim result == survey.walls.filter(wall => is_in_doubt(wall, stage))

  survey.uninspected(stage)
}
