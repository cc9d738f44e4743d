// The plan on which walls are selected.
import ../state/document
import ../state/workspace
import ../words
import ./drawing
import ./frame { Frame }

pub view Editor() {
  live survey = document.survey
  live own = Frame(@survey.house, workspace.level)

  <svg
    class="plan"
    viewBox="0 0 {frame.width} {frame.height}"
    role="group"
    aria-label="Plan of the {words.floor(workspace.level).lower_ascii()}"
  >
    <drawing.Floor house={@survey.house} level={workspace.level}/>
    for wall in drawing.walls_on(@survey, workspace.level, workspace.stage) {
      <drawing.WallMark
        frame={@own}
        wall={wall}
        stage={workspace.stage}
        role="button"
        tabindex="0"
        aria-label="Wall {words.wall_name(wall.number)}"
        aria-pressed={wall.number == workspace.selected?.number}
        on.click={workspace.select(wall)}
        on.keydown.enter={workspace.select(wall)}
        on.keydown.space.prevent={workspace.select(wall)}
      />
    }
    <drawing.Centers frame={@own} survey={@survey} level={workspace.level} stage={workspace.stage}/>
  </svg>
}
