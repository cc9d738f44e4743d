// The totals for the walls that brace one floor in one direction.
import ./wall { Axis, Design, Finding, Level, Stage, Wall, most_walls }

// `moment` adds up each wall's stiffness times the position of its line, and `second_moment` its
// stiffness times the square of that. They're all that the balance needs to know about the walls.
pub data Bracing { strength: Int = 0, stiffness: Int = 0, moment: Int = 0, second_moment: Int = 0 }

pub fn total(walls: [Wall], level: Level, axis: Axis, stage: Stage) -> Bracing {
  // Each wall on this floor and along this direction is counted once, and no other wall at all.
  spec own = walls.filter(wall => wall.place.level == level and wall.place.axis == axis)
  claim result.strength == own.sum(wall => wall.strength(stage))
  claim result.stiffness == own.sum(wall => wall.stiffness(stage))
  claim result.moment == own.sum(wall => wall.stiffness(stage) * wall.place.line)
  claim result.second_moment
    == own.sum(wall => wall.stiffness(stage) * wall.place.line * wall.place.line)
  claim if own.all(wall => wall.is_uninspected(stage)) { result == Bracing {} }

  var bracing = Bracing {}
  for wall in walls {
    if wall.place.level != level or wall.place.axis != axis { continue }
    stiffness = Int(wall.stiffness(stage))
    bracing.strength += wall.strength(stage)
    bracing.stiffness += stiffness
    bracing.moment += stiffness * wall.place.line
    bracing.second_moment += stiffness * wall.place.line * wall.place.line
  }

  bracing
}

// The walls' stiffness against twisting, times their own stiffness, as the balance finds it.
pub spec fn Bracing.spread(self) -> Int { @stiffness * @second_moment - @moment * @moment }

// In a textbook, the stiffness against twisting is the sum of each wall's stiffness times the
// square of its distance from the center of stiffness. The totals give just that, once the
// fractions are cleared.
pub proof fn the_spread_is_the_textbooks(walls: [Wall], level: Level, axis: Axis, stage: Stage) {
  spec own = walls.filter(wall => wall.place.level == level and wall.place.axis == axis)
  spec sums = total(walls, level, axis, stage)
  claim sums.stiffness * sums.spread()
    == own.sum(wall => twisting(wall, stage, sums.moment, sums.stiffness))

  squares_expand(own, stage, sums.moment, sums.stiffness)
}

// A wall's stiffness against twisting about the line at `over / under`, times the square of
// `under`.
spec fn twisting(wall: Wall, stage: Stage, over: Int, under: Int) -> Int {
  distance = under * wall.place.line - over
  wall.stiffness(stage) * distance * distance
}

proof fn squares_expand(walls: [Wall], stage: Stage, over: Int, under: Int) {
  claim walls.sum(wall => twisting(wall, stage, over, under))
    == under * under * walls.sum(wall => wall.stiffness(stage) * wall.place.line * wall.place.line)
      - 2 * under * over * walls.sum(wall => wall.stiffness(stage) * wall.place.line)
      + over * over * walls.sum(wall => wall.stiffness(stage))

  if walls.size > 0 { squares_expand(walls[..walls.size - 1], stage, over, under) }
}

// However strong a wall is, it can't make up for a lack on another floor or in the other direction.
pub proof fn other_walls_change_nothing(
  walls: [Wall],
  other: Wall,
  level: Level,
  axis: Axis,
  stage: Stage,
) {
  require walls.size < most_walls
  require other.place.level != level or other.place.axis != axis

  claim total(walls + [other], level, axis, stage) == total(walls, level, axis, stage)
}

// An uninspected wall might as well not be there.
pub proof fn unseen_walls_change_nothing(
  walls: [Wall],
  unseen: Wall,
  level: Level,
  axis: Axis,
  stage: Stage,
) {
  require walls.size < most_walls
  require unseen.is_uninspected(stage)

  claim total(walls + [unseen], level, axis, stage) == total(walls, level, axis, stage)
}

// Replacing a wall takes the old one's strength out of the total, and puts the new one's in once.
pub proof fn a_replacement_is_counted_once(
  walls: [Wall],
  index: Size,
  finding: Finding,
  design: Design,
) {
  require index < walls.size and walls[index].origin == :existing(finding, :keep)

  spec kept = walls[index]
  spec replaced = Wall { ..kept, origin: :existing(finding, :replace(design)) }
  spec new = Wall { ..kept, origin: :added(design) }
  spec without_work = total(walls, kept.place.level, kept.place.axis, :after)
  spec with_work =
    total(walls.with_item_at(index, replaced), kept.place.level, kept.place.axis, :after)
  claim with_work.strength == without_work.strength - kept.strength(:before) + new.strength(:after)
  claim with_work.stiffness
    == without_work.stiffness - kept.stiffness(:before) + new.stiffness(:after)
}
