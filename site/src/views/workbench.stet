// The screen on which a survey is filled in: the plan, with the results beside it.
import icons { Icon }
import ../plan/drawing
import ../plan/editor { Editor }
import ../plan/shake { ShakeButtons }
import ../state/document
import ../state/dragging
import ../state/workspace { Step }
import ../words
import ./gauges
import ./guide { Guide }
import ./house_panel { HousePanel }
import ./place_form { AddWallButton }
import ./schedule { Schedule }
import ./suggestion { Suggestion }
import ./verdict
import ./wall_panel { WallPanel }

pub view Workbench() {
  <div class="workbench" data-step={workspace.step}>
    <section class="sheet board" aria-label="Plan">
      <Board/>
      <drawing.Legend stage={workspace.stage} has_two_floors={document.survey.house.has(:upper)}/>
      if workspace.step == :proposal { <Suggestion survey={document.survey}/> }
    </section>
    <section class="sheet panel" id="panel" tabindex="-1" aria-label="Editor">
      if workspace.step == :house {
        <HousePanel house={document.survey.house}/>
      } else if workspace.selected is some(wall) {
        <WallPanel key={(wall.number, workspace.stage)} wall={wall}/>
      } else {
        <Guide/>
      }
      if workspace.selected is none and Step.all.get(Int(workspace.step) + 1) is some(next) {
        <button class="next" on.click={go_on(next)}>
          "Next: {next.label}"<Icon name={icons.arrow_right}/>
        </button>
      }
    </section>
    <aside class="results" aria-label="Results">
      <verdict.Summary survey={dragging.shown_survey} stage={workspace.stage}/>
      <gauges.Cards survey={dragging.shown_survey} stage={workspace.stage}/>
    </aside>
    if workspace.step != :house {
      <section class="sheet schedule">
        <Schedule key={workspace.stage} survey={document.survey} stage={workspace.stage}/>
      </section>
    }
  </div>
}

// The button is at the foot of its panel, and the next step has to be read from the top.
fn go_on(next: Step) {
  workspace.go_to(next)
  Window.scroll_into_view("steps")
}

view Board() {
  var takes_touch = false

  <div class="toolbar">
    <FloorChoice/>
    if workspace.step == :house {
      <small class="muted">"Drag to cut out a corner, or part of a side."</small>
    } else {
      <AddWallButton/>
    }
    <label class="touch-only">
      <input type="checkbox" role="switch" checked={edit @takes_touch}/>"Draw by touch"
    </label>
    if workspace.step != :house { <ShakeButtons/> }
  </div>
  <Editor takes_touch={@takes_touch}/>
}

view FloorChoice() {
  <div class="segmented" role="group" aria-label="Floor">
    for level in document.survey.house.levels() {
      <button aria-pressed={level == workspace.level} on.click={workspace.show_floor(level)}>
        {words.floor(level)}
      </button>
    }
  </div>
}
