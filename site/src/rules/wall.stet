// One wall: where it is, what was found in it, what's to be done to it, and what it's worth.
import json { Json }
import ./coefficients { Construction, Decay, Joints }

// Every length is in whole millimeters, as on a Japanese builder's drawings.
pub const longest_side = 30_000
pub const shortest_wall = 100
pub const most_walls = 400

pub type Position = Int where 0 <= it <= longest_side
pub type Length = Int where shortest_wall <= it <= longest_side
pub type WallNumber = Int where 1 <= it <= most_walls

pub type Level = ground | upper

// The x axis runs from west to east, and the y axis from south to north.
pub type Axis = x | y

pub fn Axis.other(self) -> Axis {
  if self == :x { :y } else { :x }
}

// The house as it was found, or as the proposed work would leave it.
pub type Stage = before | after

// A wall runs along `axis` from `start`, and `line` is its position on the other axis. Both are
// measured from the southwest corner of its own floor.
pub data Place { level: Level, axis: Axis, line: Position, start: Position, length: Length }

pub fn Place.end(self) -> Int { @start + @length }

// What the inspection found. A part is none until someone has seen it.
pub data Finding {
  construction: Construction? = none,
  joints: Joints? = none,
  decay: Decay? = none,
}

// How a new wall is to be built.
pub data Design { construction: Construction, joints: Joints }

// A repair cuts out the decay and fits hold-down bolts, and keeps the construction.
pub type Work = keep | repair | replace(Design) | remove

// A replacement is a part of the wall that it replaces, and not a second wall in the list. So there
// is no way to write down a survey that has both standing at once.
pub type Origin = existing(finding: Finding, work: Work) | added(Design)

pub data Wall { key number: WallNumber, place: Place, origin: Origin }
pub Wall is Json

// All that has to be known about a wall before it can be counted.
pub data Build { construction: Construction, joints: Joints, decay: Decay }

pub fn Finding.build(self) -> Build? {
  Build { construction: try @construction, joints: try @joints, decay: try @decay }
}

pub fn Design.build(self) -> Build {
  Build { construction: @construction, joints: @joints, decay: :sound }
}

// Returns none if the wall isn't standing at this stage, or isn't fully known.
pub fn Wall.build(self, stage: Stage) -> Build? {
  match (@origin, stage) {
    (:existing(finding, _), :before) | (:existing(finding, :keep), :after) => finding.build()
    (:existing(finding, :repair), :after) => Build {
      ..try finding.build(),
      joints: :hold_downs,
      decay: :sound,
    }
    (:existing(_, :replace(design)), :after) | (:added(design), :after) => design.build()
    (:existing(_, :remove), :after) | (:added(_), :before) => none
  }
}

pub fn Wall.is_standing(self, stage: Stage) -> Bool {
  claim if @build(stage) is not none { result }

  if stage == :before { @origin is not :added(_) } else { @origin is not :existing(_, :remove) }
}

// Whether the wall is standing at this stage, with something about it that nobody has seen.
pub fn Wall.is_uninspected(self, stage: Stage) -> Bool {
  // No standing wall is left out of the figures without being called uninspected.
  claim result == (@is_standing(stage) and @build(stage) is none)

  :existing(finding, work) = @origin else return false
  is_original = stage == :before or work is :keep | :repair
  is_original and (finding.construction is none or finding.joints is none or finding.decay is none)
}

// A wall that's to be demolished is still listed after the work, but a new one isn't before it.
pub fn Wall.is_listed(self, stage: Stage) -> Bool { stage == :after or @origin is not :added(_) }

pub fn Wall.has_work(self) -> Bool { @origin is not :existing(_, :keep) }

fn Build.is_too_short(self, length: Length) -> Bool { length < @construction.shortest }

// Whether the wall stands and is fully known, but is too short for its construction to count.
pub fn Wall.is_too_short(self, stage: Stage) -> Bool {
  @build(stage) is some(build) and build.is_too_short(@place.length)
}

// Scales a figure for one meter of perfect wall to this length and condition, rounding down.
fn Build.scale(self, per_meter: u16, length: Length) -> u32 {
  if @is_too_short(length) { return 0 }
  u32(Int(per_meter) * length * @joints.factor * @decay.factor / (1000 * 100 * 100))
}

// In newtons.
pub fn Wall.strength(self, stage: Stage) -> u32 {
  claim if @is_uninspected(stage) { result == 0 }

  build = @build(stage) else return 0
  build.scale(build.construction.strength, @place.length)
}

// In kN/rad.
pub fn Wall.stiffness(self, stage: Stage) -> u32 {
  claim if @is_uninspected(stage) { result == 0 }

  build = @build(stage) else return 0
  build.scale(build.construction.stiffness, @place.length)
}

// After the work, a replaced wall is worth just what a new wall would be in its place. Nothing of
// the old one is left in the figure, whatever was found in it.
pub proof fn a_replacement_is_only_the_new_wall(wall: Wall, finding: Finding, design: Design) {
  spec replaced = Wall { ..wall, origin: :existing(finding, :replace(design)) }
  spec new = Wall { ..wall, origin: :added(design) }
  claim replaced.strength(:after) == new.strength(:after)
  claim replaced.stiffness(:after) == new.stiffness(:after)
}

// Whether a wall of this construction has the figures that go with these two percentages.
spec fn Wall.is_worth(
  self,
  stage: Stage,
  construction: Construction,
  for_joints: Int,
  for_decay: Int,
) -> Bool {
  length = if @place.length < construction.shortest { 0 } else { Int(@place.length) }
  @strength(stage) == construction.strength * length * for_joints * for_decay / 10_000_000
    and @stiffness(stage) == construction.stiffness * length * for_joints * for_decay / 10_000_000
}

// The rules above would all hold if every wall were worth nothing, so this says what one is worth.
pub proof fn a_known_wall_is_counted(wall: Wall, build: Build, work: Work) {
  spec seen = Finding { construction: build.construction, joints: build.joints, decay: build.decay }
  spec found = Wall { ..wall, origin: :existing(seen, work) }
  spec new = Wall {
    ..wall,
    origin: :added(Design { construction: build.construction, joints: build.joints }),
  }

  claim found.is_worth(:before, build.construction, build.joints.factor, build.decay.factor)
  claim if work == :keep {
    found.is_worth(:after, build.construction, build.joints.factor, build.decay.factor)
  }

  claim if work == :repair { found.is_worth(:after, build.construction, 100, 100) }
  claim new.is_worth(:after, build.construction, build.joints.factor, 100)
}

pub proof fn a_demolished_wall_holds_nothing(wall: Wall) {
  require wall.origin is :existing(_, :remove)

  claim wall.strength(:after) == 0 and wall.stiffness(:after) == 0
}

// A wall that had strength but no stiffness could raise the score unseen by the balance check.
pub proof fn no_wall_escapes_the_balance(wall: Wall, stage: Stage) {
  claim (wall.strength(stage) > 0) == (wall.stiffness(stage) > 0)
}

// No proposal can change the survey of the house as it was found.
pub proof fn work_leaves_the_findings_alone(
  wall: Wall,
  finding: Finding,
  work: Work,
  design: Design,
) {
  spec kept = Wall { ..wall, origin: :existing(finding, :keep) }
  spec changed = Wall { ..wall, origin: :existing(finding, work) }
  spec new = Wall { ..wall, origin: :added(design) }
  claim changed.strength(:before) == kept.strength(:before)
  claim changed.stiffness(:before) == kept.stiffness(:before)
  claim new.strength(:before) == 0 and new.stiffness(:before) == 0
}

// This says the rule again without `is_uninspected`, so that a slip there can't hide one here.
pub proof fn nothing_is_assumed(wall: Wall, finding: Finding, work: Work) {
  require wall.origin == :existing(finding, work)
  require finding.construction is none or finding.joints is none or finding.decay is none

  claim wall.strength(:before) == 0 and wall.stiffness(:before) == 0
  claim work is :replace(_) or (wall.strength(:after) == 0 and wall.stiffness(:after) == 0)
}
