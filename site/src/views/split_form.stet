// Splits the selected wall in two, so that work can be done on only a part of it.
import icons { Icon }
import widgets/dialog
import ../rules/wall { Wall }
import ../state/edits
import ../words
import ./fields { LengthField, Unreadable }
import ./refused_entry

pub view SplitButton(wall: Wall) {
  var is_open = false

  <button class="small" on.click={@is_open = true}><Icon name={icons.scissors}/>"Split"</button>
  if @is_open { <SplitDialog wall={wall} on.close={@is_open = false}/> }
}

view SplitDialog(wall: Wall, on.close) {
  var first_length: Int? = wall.place.length / 2
  live keeper = refused_entry.in_dialog(on.close: on.close())

  // The second piece is then selected, and its panel takes the place of this one.
  fn split() {
    is_split = @keeper.attempt(() => edits.split_wall(wall, read_first_length(@first_length)))
    if is_split { Window.focus("panel") }
  }

  name = words.wall_name(wall.number)

  <dialog.Dialog aria-label="Split a wall" on.close={on.close()}>
    // The browser's own check would refuse a fraction without saying why.
    <form novalidate on.submit={split()}>
      <h2>"Split {name}"</h2>
      <p class="muted">
        "{name} is {words.millimeters(wall.place.length)} long. The first piece is the {words.edge(wall.place.axis)} one, and the second is the rest."
      </p>
      <LengthField label="First piece" length={edit @first_length}/>
      if @keeper.reason is some(text) { <refused_entry.Reason text={text}/> }
      <footer>
        <button type="button" on.click={on.close()}>"Cancel"</button>
        <button class="primary">"Split in two"</button>
      </footer>
    </form>
  </dialog.Dialog>
}

fn read_first_length(entry: Int?) -> Int {
  entry else fail Unreadable { reason: "The first piece has to be a whole number of millimeters." }
}
