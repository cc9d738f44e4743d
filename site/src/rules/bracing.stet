// The totals for the walls that brace one floor in one direction.
import ./wall { Axis, Design, Finding, Level, Stage, Wall, longest_side, most_walls }

// `moment` adds up each wall's stiffness times the position of its line, and `second_moment` its
// stiffness times the square of that. They're all that the balance needs to know about the walls.
pub data Bracing { strength: Int = 0, stiffness: Int = 0, moment: Int = 0, second_moment: Int = 0 }

// No wall is stronger or stiffer than the longest one of double plywood.
const strongest_wall = 300_000
const stiffest_wall = 51_600

// Whether this many walls could have these totals. It's what rules out an overflow.
pub spec fn Bracing.could_be_of(self, count: Int) -> Bool {
  0 <= @strength <= count * strongest_wall
    and 0 <= @stiffness <= count * stiffest_wall
    and 0 <= @moment <= @stiffness * longest_side
    and 0 <= @second_moment <= @stiffness * longest_side * longest_side
}

pub fn total(walls: [Wall], level: Level, axis: Axis, stage: Stage) -> Bracing {
  require walls.size <= most_walls

  // Each wall on this floor and along this direction is counted once, and no other wall at all.
  spec own = walls.filter(wall => wall.place.level == level and wall.place.axis == axis)
  claim result.strength == own.sum(wall => wall.strength(stage))
  claim result.stiffness == own.sum(wall => wall.stiffness(stage))
  claim result.moment == own.sum(wall => wall.stiffness(stage) * wall.place.line)
  claim result.second_moment
    == own.sum(wall => wall.stiffness(stage) * wall.place.line * wall.place.line)
  claim if own.all(wall => wall.is_uninspected(stage)) { result == Bracing {} }
  claim result.could_be_of(most_walls)
  claim never panics

  var bracing = Bracing {}
  for i, wall in walls {
    invariant bracing.could_be_of(i)

    if wall.place.level != level or wall.place.axis != axis { continue }
    stiffness = Int(wall.stiffness(stage))
    bracing.strength += wall.strength(stage)
    bracing.stiffness += stiffness
    bracing.moment += stiffness * wall.place.line
    bracing.second_moment += stiffness * wall.place.line * wall.place.line
  }

  bracing
}

// The walls' stiffness against twisting, times their own stiffness, as the balance finds it.
pub spec fn Bracing.spread(self) -> Int { @stiffness * @second_moment - @moment * @moment }

// In a textbook, the stiffness against twisting is the sum of each wall's stiffness times the
// square of its distance from the center of stiffness. The totals give just that, once the
// fractions are cleared.
pub proof fn the_spread_is_the_textbooks(walls: [Wall], level: Level, axis: Axis, stage: Stage) {
  require walls.size <= most_walls

  spec own = walls.filter(wall => wall.place.level == level and wall.place.axis == axis)
  spec sums = total(walls, level, axis, stage)
  claim sums.stiffness * sums.spread()
    == own.sum(wall => twisting(wall, stage, sums.moment, sums.stiffness))
  claim sums.spread() >= 0

  squares_expand(own, stage, sums.moment, sums.stiffness)
  prove sums.stiffness * sums.spread() >= 0
}

// A wall's stiffness against twisting about the line at `over / under`, times the square of
// `under`.
spec fn twisting(wall: Wall, stage: Stage, over: Int, under: Int) -> Int {
  claim result >= 0

  distance = under * wall.place.line - over
  wall.stiffness(stage) * (distance * distance)
}

proof fn squares_expand(walls: [Wall], stage: Stage, over: Int, under: Int) {
  claim walls.sum(wall => twisting(wall, stage, over, under))
    == under * under * walls.sum(wall => wall.stiffness(stage) * wall.place.line * wall.place.line)
      - 2 * under * over * walls.sum(wall => wall.stiffness(stage) * wall.place.line)
      + over * over * walls.sum(wall => wall.stiffness(stage))

  if walls.size > 0 { squares_expand(walls[..walls.size - 1], stage, over, under) }
}

// However strong a wall is, it can't make up for a lack on another floor or in the other direction.
pub proof fn other_walls_change_nothing(
  walls: [Wall],
  other: Wall,
  level: Level,
  axis: Axis,
  stage: Stage,
) {
  require walls.size < most_walls
  require other.place.level != level or other.place.axis != axis

  claim total(walls + [other], level, axis, stage) == total(walls, level, axis, stage)
}

pub proof fn kept_walls_add_no_strength(walls: [Wall], level: Level, axis: Axis) {
  require walls.size <= most_walls
  require every wall in walls { wall.origin is :existing(_, :keep) }

  claim total(walls, level, axis, :after).strength == total(walls, level, axis, :before).strength

  spec own = walls.filter(wall => wall.place.level == level and wall.place.axis == axis)
  sum_same(own, wall => wall.strength(:after), wall => wall.strength(:before))
}

pub proof fn new_walls_brace_nothing_as_found(walls: [Wall], level: Level, axis: Axis) {
  require walls.size <= most_walls

  claim if walls.all(wall => wall.origin is :added(_)) {
    total(walls, level, axis, :before).stiffness == 0
  }
}

// An uninspected wall might as well not be there.
pub proof fn unseen_walls_change_nothing(
  walls: [Wall],
  unseen: Wall,
  level: Level,
  axis: Axis,
  stage: Stage,
) {
  require walls.size < most_walls
  require unseen.is_uninspected(stage)

  claim total(walls + [unseen], level, axis, stage) == total(walls, level, axis, stage)
}

// Replacing a wall takes the old one's strength out of the total, and puts the new one's in once.
pub proof fn a_replacement_is_counted_once(
  walls: [Wall],
  index: Size,
  finding: Finding,
  design: Design,
) {
  require index < walls.size <= most_walls and walls[index].origin == :existing(finding, :keep)

  spec kept = walls[index]
  spec replaced = Wall { ..kept, origin: :existing(finding, :replace(design)) }
  spec new = Wall { ..kept, origin: :added(design) }
  spec without_work = total(walls, kept.place.level, kept.place.axis, :after)
  spec with_work =
    total(walls.with_item_at(index, replaced), kept.place.level, kept.place.axis, :after)
  claim with_work.strength == without_work.strength - kept.strength(:before) + new.strength(:after)
  claim with_work.stiffness
    == without_work.stiffness - kept.stiffness(:before) + new.stiffness(:after)
}
