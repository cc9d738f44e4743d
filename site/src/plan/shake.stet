// Shakes the plan, to show which side of a lopsided floor would swing the most.
import icons { Icon }
import ../rules/assessment { Check }
import ../rules/survey { Survey }
import ../rules/wall { Axis }
import ../state/dragging
import ../state/workspace
import ../words
import ./drawing

// How far the center of stiffness moves, in the drawing's units.
const sway = 11.0

// At its true share of the sway, the twist would be too slight to see.
const exaggeration = 4.0
const most_degrees = 12.0

var shaking: Axis? = none

// The animation in shake.css lasts as long as this does.
action shake(axis: Axis) {
  skip if running

  @shaking = axis
  await sleep(3s)
  @shaking = none
}

// How far a floor turns clockwise when it's pushed `push` millimeters to the east or the north. The
// push acts at the center of weight, and the floor turns about its center of stiffness.
fn twist_degrees(found: Check, push: Int) -> F64 {
  (some(center), some(offset)) = (found.center, found.offset()) else return 0.0
  radius = F64(max(center.radius, 1))
  radians = F64(push) * F64(offset) / (radius * radius)
  degrees = (radians * exaggeration).to_degrees().clamp(-most_degrees, most_degrees)
  if found.axis == :x { -degrees } else { degrees }
}

// Its children move with the top of the floor's walls, while the grid stays behind.
pub view Shaken(survey: Survey, children: view()) {
  live along_x = assessment.check(survey, workspace.level, :x, workspace.stage)
  live along_y = assessment.check(survey, workspace.level, :y, workspace.stage)

  floor = dragging.floor
  twist = twist_degrees(if @shaking == :y { @along_y } else { @along_x }, floor.length(sway))
  pivot_x = floor.x(@along_y.center?.at else @along_y.load.center.x)
  pivot_y = floor.y(@along_x.center?.at else @along_x.load.center.y)

  <g
    class.shaking={@shaking is not none}
    style.transform-origin="{pivot_x}px {pivot_y}px"
    style.--east="{if @shaking == :x { sway } else { 0.0 }}px"
    style.--south="{if @shaking == :y { -sway } else { 0.0 }}px"
    style.--twist="{twist.round_to(2)}deg"
  >
    if @shaking is not none { <drawing.Shape frame={floor} class="ceiling"/> }
    children()
  </g>
}

pub view ShakeButtons() {
  <div class="buttons" role="group" aria-label="Shake">
    <span class="muted">"Shake"</span>
    for axis in Axis.all {
      <button
        class="small icon"
        aria-label="Shake {words.direction(axis)}"
        data-tip="Shake {words.direction(axis)}. The twist is exaggerated."
        aria-disabled={shake.running}
        on.click={shake(axis)}
      >
        <Icon name={if axis == :x { icons.move_horizontal } else { icons.move_vertical }}/>
      </button>
    }
  </div>
}
