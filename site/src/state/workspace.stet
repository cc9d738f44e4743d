// Where the person is in the survey: the step, the floor and the wall that's selected.
import ../rules/wall { Level, Stage, Wall, WallNumber }
import ./document

pub table Step | label: Str | stage: Stage {
  house        | "House"    | :before
  walls        | "As found" | :before
  proposal     | "Proposal" | :after
  report       | "Report"   | :after
}

pub var step = Step.proposal
var chosen_level = Level.ground
var chosen_wall: WallNumber? = none

pub live stage = @step.stage

// The upper floor may have gone since it was chosen, and so may the wall.
pub live level = if document.survey.house.has(@chosen_level) { @chosen_level } else { Level.ground }

pub live selected =
  document.survey.walls_on(@level, @stage).first_where(wall => wall.number == @chosen_wall)

// A wall stays selected between the survey and the proposal, which are the steps that can show it.
pub fn go_to(next: Step) {
  @step = next
  if next is not :walls | :proposal { deselect() }
}

pub fn show_floor(next: Level) { (@chosen_level, @chosen_wall) = (next, none) }

pub fn select(wall: Wall) {
  (@chosen_level, @chosen_wall) = (wall.place.level, wall.number)
}

pub fn deselect() { @chosen_wall = none }

// A wall that exists is placed in the survey, and a proposal can't move it or forget it.
pub fn can_move(wall: Wall) -> Bool { @stage == :before or wall.origin is :added(_) }
