// Where the person is in the survey: the step and the floor.
import ../rules/wall { Level, Stage }
import ./document

pub table Step | label: Str | stage: Stage {
  walls        | "As found" | :before
  proposal     | "Proposal" | :after
}

pub var step = Step.proposal
var chosen_level = Level.ground

// The upper floor may have gone since it was chosen.
pub live level = if document.survey.house.has(@chosen_level) { @chosen_level } else { Level.ground }

pub fn go_to(next: Step) { @step = next }

pub fn show_floor(next: Level) { @chosen_level = next }
