// The drag that's under way on the plan. Nothing is saved until it ends.
import ../plan/frame { Frame, Spot }
import ../plan/gesture
import ../rules/shape { CutOut }
import ../rules/survey { Survey }
import ../rules/wall { Level, Origin, Place, Wall }
import ./document
import ./edits
import ./refusals
import ./workspace

// `held` is the wall that's being moved, or none if a wall or a cut-out is being drawn.
data Drag {
  pointer: Int,
  may_move: Bool,
  from: Spot,
  to: Spot,
  held: Wall? = none,
  has_moved: Bool = false,
}

var drag: Drag? = none

pub live floor = Frame(document.survey.house, workspace.level)
pub live is_dragging = @drag is not none

// Where the wall would be if the drag ended now.
pub live place = if @drag is some(drag) and workspace.step != :house {
  destination(drag, @floor, workspace.level)
} else {
  none
}

// On the House step, a drag makes a cut-out instead.
pub live cut_out = if @drag is some(drag) and drag.has_moved and workspace.step == :house {
  gesture.cut_out(@floor.outline, drag.from, drag.to)
} else {
  none
}

// The survey with that wall or cut-out, or none if it can't go there.
pub live preview = if @place is some(place) {
  with_wall(document.survey, place, @drag?.held, edits.new_origin(workspace.stage))
} else if @cut_out is some(cut) {
  with_cut_out(document.survey, workspace.level, cut)
} else {
  none
}

// What the plan and the figures show, so that they follow the pointer.
pub live shown_survey = @preview else document.survey

fn destination(of: Drag, within: Frame, level: Level) -> Place? {
  if not of.has_moved { return none }
  held = of.held else return gesture.draw(within.outline, level, of.from, of.to)
  gesture.slide(within.outline, held.place, of.from, of.to)
}

fn with_wall(take survey: Survey, at: Place, held: Wall?, origin: Origin) -> Survey? {
  if held is some(wall) {
    survey.change_wall(Wall { ..wall, place: at }) catch _ { return none }
  } else {
    _ = survey.add_wall(at, origin) catch _ { return none }
  }

  survey
}

fn with_cut_out(take survey: Survey, level: Level, cut: CutOut) -> Survey? {
  survey.change_house(survey.house.with_cut_out(level, cut)) catch _ { return none }
  survey
}

// A finger is blunter than a mouse, so it reaches further.
fn reach(event: PointerEvent) -> Int {
  @floor.length(if event.touch { 26.0 } else { 12.0 })
}

// The size of one of the screen's pixels, in the drawing's units.
fn pixel(event: PointerEvent) -> F64 { frame.width / max(event.width, 1.0) }

// A press is a click until the pointer has gone this far. A hand is no steadier on a small plan.
fn click_slack(event: PointerEvent) -> Int {
  @floor.length(pixel(event) * if event.touch or event.pen { 10.0 } else { 6.0 })
}

pub fn spot_of(event: PointerEvent) -> Spot {
  @floor.spot(event.x * pixel(event), event.y * pixel(event))
}

pub fn begin(event: PointerEvent, takes_touch: Bool) {
  // A drag needs a spot to start from. No page test can press the middle button.
  claim if event.button != 0 { spot_of never called }

  if event.button != 0 or @drag is not none { return }
  spot = spot_of(event)
  @drag = Drag { pointer: event.id, may_move: takes_touch or not event.touch, from: spot, to: spot }
}

fn wall_gripped_at(spot: Spot, within: Int) -> Wall? {
  wall = try workspace.selected
  if workspace.can_move(wall) and gesture.is_at_middle(wall.place, spot, within) {
    wall
  } else {
    none
  }
}

pub fn follow(event: PointerEvent) {
  current = @drag else return
  if current.pointer != event.id or not current.may_move { return }
  to = spot_of(event)
  distance = max((to.east - current.from.east).abs(), (to.north - current.from.north).abs())
  if current.has_moved or distance <= click_slack(event) {
    @drag = Drag { ..current, to }
  } else {
    @drag = Drag {
      ..current,
      to,
      held: wall_gripped_at(current.from, reach(event)),
      has_moved: true,
    }
  }
}

pub fn finish(event: PointerEvent) {
  if @drag?.pointer != event.id { return }
  follow(event)
  if workspace.step == :house { return finish_cut_out() }

  ended = @drag.take() else return
  if not ended.has_moved { return select_at(ended.from, reach(event)) }

  at = destination(ended, @floor, workspace.level) else return
  put_down(ended.held, at) catch refusal { refusals.warn(refusal) }
}

fn finish_cut_out() {
  if @cut_out is some(cut) {
    edits.change_house_or_warn(document.survey.house.with_cut_out(workspace.level, cut))
  }

  cancel()
}

fn put_down(held: Wall?, at: Place) {
  if held is some(wall) {
    edits.change_wall(Wall { ..wall, place: at })
  } else {
    edits.add_wall(at)
  }
}

fn select_at(spot: Spot, within: Int) {
  walls = document.survey.walls_on(workspace.level, workspace.stage)
  if gesture.nearest_wall(walls, spot, within) is some(wall) {
    workspace.select(wall)
  } else {
    workspace.deselect()
  }
}

pub fn cancel() { @drag = none }

// A key or another tab can change the plan under a drag, which then no longer means what it did.
task cancel_on_new_floor {
  restart on @floor.scale, @floor.left, @floor.bottom, workspace.level, workspace.step

  cancel()
}

// A press that hasn't moved holds no wall yet. It may even have made the change, by ending an
// entry.
task cancel_on_new_walls {
  restart on document.survey

  if @drag?.has_moved == true { cancel() }
}
