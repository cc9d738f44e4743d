// The changes that the page's controls make to the survey.
import widgets/toasts
import ../rules/house { House }
import ../rules/survey { Refusal }
import ../rules/wall { Design, Finding, Origin, Place, Stage, Wall, WallNumber, most_walls }
import ../words
import ./document
import ./workspace

pub const usual_design = Design { construction: :plywood, joints: :hold_downs }

// In the survey, a wall starts out uninspected. In the proposal, it's a new one.
pub fn new_origin(stage: Stage) -> Origin {
  claim if stage == :before {
    result == :existing(Finding { construction: none, joints: none, decay: none }, :keep)
  }

  claim if stage == :after { result is :added(_) }

  if stage == :before { :existing(Finding {}, :keep) } else { :added(usual_design) }
}

pub fn add_wall(place: Place) {
  origin = new_origin(workspace.stage)
  number = document.change(it => it.survey.add_wall(place, origin))
  workspace.select(Wall { number, place, origin })
}

pub fn change_wall(wall: Wall) { document.change(it => it.survey.change_wall(wall)) }

// This can't be refused, unless another tab has just changed the survey.
pub fn describe_wall(wall: Wall, origin: Origin) {
  change_wall(Wall { ..wall, origin }) catch refusal { report(refusal) }
}

pub fn delete_wall(wall: Wall) {
  document.change(it => it.survey.delete_wall(wall.number))
  workspace.deselect()
  toasts.show("{words.wall_name(wall.number)} is deleted. Undo brings it back.")
}

pub fn change_house(house: House) { document.change(it => it.survey.change_house(house)) }

// This is for a change that leaves every wall on its floor.
pub fn describe_house(house: House) {
  change_house(house) catch refusal { report(refusal) }
}

pub fn report(refusal: Refusal) { toasts.show(explain(refusal), kind: :error) }

pub fn explain(refusal: Refusal) -> Text {
  match refusal {
    :outside_floor => "That would put the wall outside the floor."
    :overlaps(number) => explain_overlap(number)
    :too_many_walls => "A survey holds up to {most_walls} walls."
    :no_such_wall => "That wall has been deleted."
    :overhang => "The upper floor has to be within the ground floor."
    :strands(number) =>
      "That would leave {words.wall_name(number)} outside its floor. Move or delete it first."
  }
}

fn explain_overlap(number: WallNumber) -> Text {
  name = words.wall_name(number)
  is_proposed = document.survey.wall(number)?.origin is some(:added(_))
  match (workspace.stage, is_proposed) {
    (:before, true) => "That would overlap {name}, a new wall in the proposal."
    (:after, false) =>
      "That would overlap {name}. To put a new wall there, select {name} and replace it."
    else => "That would overlap {name}."
  }
}
