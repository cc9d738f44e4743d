// The screen on which a survey is filled in: the plan, with the results beside it.
import ../plan/drawing
import ../state/document
import ../state/workspace
import ../words
import ./gauges
import ./verdict

pub view Workbench() {
  live stage = workspace.step.stage

  <div class="workbench">
    <section class="sheet board" aria-label="Plan">
      <div class="toolbar"><FloorChoice/></div>
      <drawing.Plan survey={document.survey} level={workspace.level} stage={@stage}/>
      <drawing.Legend stage={@stage}/>
    </section>
    <aside class="results" aria-label="Results">
      <verdict.Summary survey={document.survey} stage={@stage}/>
      <gauges.Cards survey={document.survey} stage={@stage}/>
    </aside>
  </div>
}

view FloorChoice() {
  <div class="segmented" role="group" aria-label="Floor">
    for level in document.survey.house.levels() {
      <button aria-pressed={level == workspace.level} on.click={workspace.show_floor(level)}>
        {words.floor(level)}
      </button>
    }
  </div>
}
