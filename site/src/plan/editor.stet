// The plan on which cut-outs are drawn, and walls are drawn, selected and moved.
import ../rules/shape { CutOut }
import ../rules/wall { Place, Wall }
import ../state/dragging
import ../state/workspace
import ../words
import ./drawing
import ./frame
import ./label { Label }
import ./names
import ./shake

// Unless `takes_touch` is set, a finger scrolls the page and only a tap reaches the plan.
pub view Editor(takes_touch: Bool) {
  live survey = dragging.shown_survey
  live walls = @survey.walls_on(workspace.level, workspace.stage)
  live named = names.of_walls(@survey.house, workspace.level, @walls)
  live selected = @walls.first_where(wall => wall.number == workspace.selected?.number)

  <svg
    class="plan"
    class.takes-touch={takes_touch}
    viewBox="0 0 {frame.width} {frame.height}"
    role="group"
    aria-label="Plan of the {words.floor(workspace.level).lower_ascii()}"
    on.pointerdown={press(event, takes_touch)}
    on.pointermove={dragging.follow(event)}
    on.pointerup={dragging.finish(event)}
    on.pointercancel={dragging.cancel()}
    on.contextmenu={dragging.cancel()}
  >
    <drawing.Floor house={@survey.house} level={workspace.level}/>
    if workspace.step == :house {
      for it in @named key it.wall.number {
        <drawing.WallMark
          frame={dragging.floor}
          wall={it.wall}
          name={it.name}
          stage={workspace.stage}
        />
      }
      <drawing.Joins frame={dragging.floor} walls={@walls}/>
    } else {
      <shake.Shaken survey={@survey}>
        for it in @named key it.wall.number { <WallButton wall={it.wall} name={it.name}/> }
        <drawing.Joins frame={dragging.floor} walls={@walls}/>
      </shake.Shaken>
    }
    <drawing.Centers
      frame={dragging.floor}
      survey={@survey}
      level={workspace.level}
      stage={workspace.stage}
    />
    if @selected is some(wall) and workspace.can_move(wall) { <Grip place={wall.place}/> }
    if dragging.place is some(place) {
      <Ghost place={place} is_refused={dragging.preview is none}/>
    }
    if dragging.cut_out is some(cut) {
      <GhostCutOut cut={cut} is_refused={dragging.preview is none}/>
    }
  </svg>
}

// A finger leaves the focus in a form, which a tap or a drag then removes or refills with its entry
// unread.
fn press(event: PointerEvent, takes_touch: Bool) {
  Window.report_change(if workspace.step == :house { "floors" } else { "position" })
  dragging.begin(event, takes_touch)
}

// The plan itself hears the pointer. These handlers are for the keyboard and for screen readers.
view WallButton(wall: Wall, name: Label) {
  <drawing.WallMark
    frame={dragging.floor}
    wall={wall}
    name={name}
    stage={workspace.stage}
    role="button"
    tabindex="0"
    aria-label="Wall {words.wall_name(wall.number)}"
    aria-pressed={wall.number == workspace.selected?.number}
    on.click={if event.click_count == 0 { workspace.select(wall) }}
    on.keydown.enter={workspace.select(wall)}
    on.keydown.space.prevent={workspace.select(wall)}
  />
}

view Grip(place: Place) {
  (x, y) = dragging.floor.segment(place).middle()

  <g class="grip" transform="translate({x} {y})">
    <circle r="10"/>
    <path d="M-6 0 H6 M0 -6 V6 M-4 -2 L-6 0 L-4 2 M4 -2 L6 0 L4 2 M-2 -4 L0 -6 L2 -4 M-2 4 L0 6 L2 4"/>
  </g>
}

view Ghost(place: Place, is_refused: Bool) {
  at = dragging.floor.segment(place)

  <g class="ghost-wall" class.refused={is_refused}>
    <line x1={at.x1} y1={at.y1} x2={at.x2} y2={at.y2}/>
    <text x={frame.width / 2.0} y="10" text-anchor="middle">
      if is_refused { "A wall can't go here" } else { {words.place(place)} }
    </text>
  </g>
}

view GhostCutOut(cut: CutOut, is_refused: Bool) {
  floor = dragging.floor

  <g class="ghost-cut-out" class.refused={is_refused}>
    <rect
      x={floor.x(cut.x)}
      y={floor.y(cut.end(:y))}
      width={floor.span(cut.width)}
      height={floor.span(cut.depth)}
    />
    <text x={frame.width / 2.0} y="10" text-anchor="middle">
      if is_refused { "A cut-out can't go here" } else { {words.cut_out(cut)} }
    </text>
  </g>
}
