// Where a wall is, in figures, for a wall that's off the grid or a person without a pointer.
import icons { Icon }
import widgets/dialog
import ../rules/wall { Axis, Level, Place, Wall, longest_side, shortest_wall }
import ../state/document
import ../state/edits
import ../state/workspace
import ../words
import ./fields { LengthField, read_length }
import ./refused_entry

// A place as it's being typed.
data Entry { axis: Axis, line: Int?, start: Int?, length: Int? }

fn Entry.of(place: Place) -> Entry {
  Entry { axis: place.axis, line: place.line, start: place.start, length: place.length }
}

fn Entry.place(self, level: Level) -> Place {
  Place {
    level,
    axis: @axis,
    line: read_length(@line, "position", 0, longest_side),
    start: read_length(@start, "start", 0, longest_side),
    length: read_length(@length, "length", shortest_wall, longest_side),
  }
}

view EntryFields(edit entry: Entry) {
  <div class="pair">
    <label>
      "Direction"
      <select value={edit @entry.axis}>
        <option value="x">"East–west"</option>
        <option value="y">"North–south"</option>
      </select>
    </label>
    <LengthField label="Length" length={edit @entry.length}/>
    <LengthField label="From the {words.edge(@entry.axis.other())} side" length={edit @entry.line}/>
    <LengthField label="Starts from {words.edge(@entry.axis)}" length={edit @entry.start}/>
  </div>
}

pub view PlaceForm(wall: Wall) {
  var entry = Entry.of(wall.place)
  live keeper = refused_entry.in_form(
    wall.place,
    "The wall hasn't moved.",
    on.refill: @entry = Entry.of(wall.place),
  )

  fn apply() {
    @keeper.attempt(() => edits.change_wall(Wall { ..wall, place: @entry.place(wall.place.level) }))
  }

  <form id="position" aria-label="Position" on.change={apply()} on.submit={apply()}>
    <EntryFields entry={edit @entry}/>
    if @keeper.reason is some(text) { <refused_entry.Reason text={text}/> }
  </form>
}

pub view AddWallButton() {
  var is_open = false

  <button class="small" on.click={@is_open = true}><Icon name={icons.plus}/>"Add a wall"</button>
  if @is_open { <AddWallDialog on.close={@is_open = false}/> }
}

view AddWallDialog(on.close) {
  var entry = Entry { axis: :x, line: 0, start: 0, length: 910 }
  live keeper = refused_entry.in_dialog(on.close: on.close())

  fn add() {
    if @keeper.attempt(() => edits.add_wall(@entry.place(workspace.level))) { on.close() }
  }

  <dialog.Dialog aria-label="New wall" on.close={on.close()}>
    <form on.submit={add()}>
      <h2>
        if workspace.stage == :before { "Add an existing wall" } else { "Propose a new wall" }
      </h2>
      <p class="muted">
        "Measure from the southwest corner of the {words.floor(workspace.level).lower_ascii()}."
        if document.survey.house.outline(workspace.level)?.cut_outs.is_empty() == false {
          " That's the corner of its rectangle, even if it's been cut out."
        }
      </p>
      <EntryFields entry={edit @entry}/>
      if @keeper.reason is some(text) { <refused_entry.Reason text={text}/> }
      <footer>
        <button type="button" on.click={on.close()}>"Cancel"</button>
        <button class="primary">"Add"</button>
      </footer>
    </form>
  </dialog.Dialog>
}
