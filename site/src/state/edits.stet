// The changes that the page's controls make to the survey. One that's refused fails with a Refusal,
// for its form to show. Where there's no form, an `or_warn` version shows it as a notice.
import widgets/toasts
import ../rules/house { House, Point, UpperFloor }
import ../rules/shape { Outline }
import ../rules/wall { Design, Finding, Origin, Place, Stage, Wall }
import ../words
import ./document
import ./refusals
import ./workspace

pub const usual_design = Design { construction: :plywood, joints: :hold_downs }

// In the survey, a wall starts out uninspected. In the proposal, it's a new one.
pub fn new_origin(stage: Stage) -> Origin {
  claim if stage == :before {
    result == :existing(Finding { construction: none, joints: none, decay: none }, :keep)
  }

  claim if stage == :after { result is :added(_) }

  if stage == :before { :existing(Finding {}, :keep) } else { :added(usual_design) }
}

pub fn add_wall(place: Place) {
  origin = new_origin(workspace.stage)
  number = document.change(it => it.survey.add_wall(place, origin))
  workspace.select(Wall { number, place, origin })
}

pub fn change_wall(wall: Wall) { document.change(it => it.survey.change_wall(wall)) }

// This can't be refused, unless another tab has just changed the survey.
pub fn change_origin_or_warn(wall: Wall, origin: Origin) {
  change_wall(Wall { ..wall, origin }) catch refusal { refusals.warn(refusal) }
}

pub fn split_wall(wall: Wall, first_length: Int) {
  second = document.change(it => it.survey.split_wall(wall.number, first_length))
  workspace.select(document.survey.wall(second) else panic("the second piece was just added"))
}

pub fn delete_wall(wall: Wall) {
  document.change(it => it.survey.delete_wall(wall.number))
  workspace.deselect()
  toasts.show("{words.wall_name(wall.number)} is deleted. Undo brings it back.")
}

pub fn change_house(house: House) { document.change(it => it.survey.change_house(house)) }

pub fn change_house_or_warn(house: House) {
  change_house(house) catch refusal { refusals.warn(refusal) }
}

pub fn add_upper_floor() {
  house = copy document.survey.house
  change_house_or_warn(House {
    ..house,
    upper: UpperFloor { outline: house.ground, corner: Point { x: 0, y: 0 } },
  })
}

// The upper floor may have been in the way of a new shape for the ground floor, so that's tried in
// the same step. If it can't be read or is refused, this fails, but the upper floor still goes.
pub fn delete_upper_floor<E>(read_ground: fn() -> Outline fails E) {
  {
    ground = read_ground()
    document.change(it => {
      it.survey.delete_upper_floor()
      it.survey.change_house(House { ..it.survey.house, ground })
    })
  } catch error {
    document.change(it => it.survey.delete_upper_floor())
    fail error
  }
}
