// The form for the floors' sizes and cut-outs, and for adding or deleting the upper floor.
import widgets/dialog
import ../rules/house { House, Point, UpperFloor }
import ../rules/shape { Outline, shortest_side }
import ../rules/wall { longest_side }
import ../state/document
import ../state/edits
import ../words
import ./cut_out_fields { CutOutEntry, CutOutFields }
import ./fields { LengthField, read_length }
import ./refused_entry

// A floor's shape as it's being typed. `saved` is how the house has it.
data OutlineEntry { saved: Outline, width: Int?, depth: Int?, cut_outs: List<CutOutEntry> }

fn OutlineEntry.of(saved: Outline) -> OutlineEntry {
  OutlineEntry {
    saved,
    width: saved.width,
    depth: saved.depth,
    cut_outs: saved.cut_outs.map(CutOutEntry.of),
  }
}

fn OutlineEntry.read(self) -> Outline {
  width = read_length(@width, "width", shortest_side, longest_side)
  depth = read_length(@depth, "depth", shortest_side, longest_side)
  Outline { width, depth, cut_outs: @cut_outs.filter_map(it => it.read(@saved, width, depth)) }
}

data UpperEntry { outline: OutlineEntry, from_west: Int?, from_south: Int? }

fn UpperEntry.of(saved: UpperFloor) -> UpperEntry {
  UpperEntry {
    outline: OutlineEntry.of(saved.outline),
    from_west: saved.corner.x,
    from_south: saved.corner.y,
  }
}

fn UpperEntry.read(self) -> UpperFloor {
  corner = Point {
    x: read_length(@from_west, "setback", 0, longest_side),
    y: read_length(@from_south, "setback", 0, longest_side),
  }

  UpperFloor { outline: @outline.read(), corner }
}

// What the form shows of a house. A change to its roof or its site leaves the fields alone.
fn floors_of(house: House) -> (Outline, UpperFloor?) { (house.ground, house.upper) }

// Keeping a refused entry is also the way between two shapes that have no allowed one in between.
pub view FloorsForm(house: House) {
  var ground = OutlineEntry.of(house.ground)
  var upper = house.upper.map(UpperEntry.of)
  live keeper =
    refused_entry.in_form(floors_of(house), "The floors haven't changed.", on.refill: refill())

  fn refill() {
    (@ground, @upper) = (OutlineEntry.of(house.ground), house.upper.map(UpperEntry.of))
  }

  fn apply() {
    @keeper.attempt(() => {
      edits.change_house(House {
        ..house,
        ground: @ground.read(),
        upper: @upper.map(it => it.read()),
      })
    })
  }

  // The entry is tried first, since a new upper floor starts with the ground floor's shape.
  fn add_upper_floor() {
    apply()
    edits.add_upper_floor()
    refill_upper_floor()
  }

  fn delete_upper_floor() {
    if not await may_delete_upper_floor() { return }
    @keeper.attempt(() => edits.delete_upper_floor(() => @ground.read()))
    refill_upper_floor()
  }

  // What's typed for the ground floor has just been tried, and stays if it was refused.
  fn refill_upper_floor() {
    @upper = document.survey.house.upper.map(UpperEntry.of)
    @keeper.keep_through(floors_of(document.survey.house))
  }

  <form id="floors" aria-label="Floors" on.change={apply()} on.submit={apply()}>
    <h3>"Ground floor " <small class="muted">{words.area(house.ground.area())}</small></h3>
    <div class="pair">
      <LengthField label="Width, east–west" length={edit @ground.width}/>
      <LengthField label="Depth, north–south" length={edit @ground.depth}/>
    </div>
    <CutOutFields level={:ground} entries={edit @ground.cut_outs} on.revise={apply()}/>
    if house.upper is some(saved) and @upper is some(typed) {
      <h3>"Upper floor " <small class="muted">{words.area(saved.outline.area())}</small></h3>
      <div class="pair">
        <LengthField label="Upper width" length={edit typed.outline.width}/>
        <LengthField label="Upper depth" length={edit typed.outline.depth}/>
        <LengthField label="Set back from west" length={edit typed.from_west}/>
        <LengthField label="Set back from south" length={edit typed.from_south}/>
      </div>
      <CutOutFields level={:upper} entries={edit typed.outline.cut_outs} on.revise={apply()}/>
    }
    if @keeper.reason is some(text) { <refused_entry.Reason text={text}/> }
    if house.has(:upper) {
      <button type="button" class="small" on.click={await delete_upper_floor()}>
        "Delete the upper floor"
      </button>
    } else {
      <button type="button" class="small" on.click={add_upper_floor()}>"Add an upper floor"</button>
    }
  </form>
}

fn may_delete_upper_floor() -> Bool {
  count = document.survey.walls.count(wall => wall.place.level == :upper)
  question = "Delete the upper floor and its {count.with_noun("wall", "walls")}?"
  count == 0 or await dialog.confirm(question, accept: "Delete", is_destructive: true)
}
