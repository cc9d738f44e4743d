// What the editor's panel shows while no wall is selected.
import ../rules/coefficients { Roof }
import ../rules/house { House }
import ../rules/wall { Wall }
import ../state/document
import ../state/edits
import ../state/workspace
import ../words

pub view Guide() {
  <div class="editor-panel">
    if workspace.stage == :before { <SurveyGuide/> } else { <ProposalGuide/> }
    if document.is_example {
      <p class="muted">"This is an example house. Choose New survey to start your own."</p>
    }
  </div>
}

view SurveyGuide() {
  live unseen = document.survey.uninspected(:before)

  <h2>"Walls as found"</h2>
  <p>
    "Drag along the grid to draw each bracing wall, and leave out doors and windows. Select a wall to record its construction, joints and decay."
  </p>
  <p class="muted">"A wall counts for nothing until all three have been seen."</p>
  if not @unseen.is_empty() {
    <section>
      <h3>"Still to inspect"</h3>
      <ul class="walls">
        for wall in @unseen {
          <WallLink wall={wall} note={words.floor(wall.place.level)}/>
        }
      </ul>
    </section>
  }
}

view ProposalGuide() {
  live house = document.survey.house
  live changed = document.survey.walls.filter(wall => wall.has_work())

  <h2>"Proposed work"</h2>
  <p>
    "Select a wall to repair, replace or demolish it, or drag along the grid to build a new one. Keep the diamond inside the green zone."
  </p>
  <label>
    "Roof after the work"
    <select
      value={@house.new_roof}
      on.change={edits.change_house_or_warn(House { ..@house, new_roof: value })}
    >
      <option value="">"Keep the {@house.roof.label.lower_ascii()}"</option>
      for roof in Roof.all if roof != @house.roof or roof == @house.new_roof {
        <option value={roof.name}>{words.roof(roof)}</option>
      }
    </select>
  </label>
  <section>
    <h3>"Work on walls"</h3>
    if @changed.is_empty() { <p class="muted">"There's none yet."</p> }
    <ul class="walls">
      for wall in @changed { <WallLink wall={wall} note={words.work(wall.origin)}/> }
    </ul>
  </section>
}

view WallLink(wall: Wall, note: Str) {
  <li>
    <button class="plain" on.click={workspace.select(wall)}>
      <b>"{words.wall_name(wall.number)} "</b>
      <span>{note}</span>
    </button>
  </li>
}
