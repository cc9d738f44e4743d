// The form for the house itself: its floors, its roof and its site.
import widgets/dialog
import ../rules/coefficients { Roof, Soil, Zone }
import ../rules/house { House, Point, UpperFloor }
import ../rules/shape { Outline, shortest_side }
import ../rules/wall { longest_side }
import ../state/document
import ../state/edits
import ../words
import ./cut_out_fields { CutOutEntry, CutOutFields }
import ./fields { LengthField, read_length }
import ./refused_entry

// The floors' measurements as they're being typed.
data Entry {
  width: Int?,
  depth: Int?,
  cut_outs: List<CutOutEntry>,
  upper_width: Int?,
  upper_depth: Int?,
  upper_cut_outs: List<CutOutEntry>,
  from_west: Int?,
  from_south: Int?,
}

fn Entry.of(ground: Outline, upper: UpperFloor?) -> Entry {
  Entry {
    width: ground.width,
    depth: ground.depth,
    cut_outs: ground.cut_outs.map(CutOutEntry.of),
    upper_width: upper?.outline.width,
    upper_depth: upper?.outline.depth,
    upper_cut_outs: upper?.outline.cut_outs.map(CutOutEntry.of) else [],
    from_west: upper?.corner.x,
    from_south: upper?.corner.y,
  }
}

fn read_outline(saved: Outline, width: Int?, depth: Int?, cut_outs: [CutOutEntry]) -> Outline {
  across = read_length(width, "width", shortest_side, longest_side)
  up = read_length(depth, "depth", shortest_side, longest_side)
  Outline {
    width: across,
    depth: up,
    cut_outs: cut_outs.filter_map(it => it.read(saved, across, up)),
  }
}

fn Entry.ground(self, saved: Outline) -> Outline { read_outline(saved, @width, @depth, @cut_outs) }

fn Entry.upper_floor(self, saved: Outline) -> UpperFloor {
  corner = Point {
    x: read_length(@from_west, "setback", 0, longest_side),
    y: read_length(@from_south, "setback", 0, longest_side),
  }

  UpperFloor { outline: read_outline(saved, @upper_width, @upper_depth, @upper_cut_outs), corner }
}

fn Entry.applied_to(self, house: House) -> House {
  ground = @ground(house.ground)
  House { ..house, ground, upper: house.upper.map(it => @upper_floor(it.outline)) }
}

pub view HousePanel(house: House) {
  <div class="editor-panel">
    <h2>"The house"</h2>
    <FloorsForm house={house}/>
    <label>
      "Roof"
      <select value={house.roof} on.change={edits.describe_house(House { ..house, roof: value })}>
        for roof in Roof.all { <option value={roof.name}>{words.roof(roof)}</option> }
      </select>
    </label>
    <div class="pair">
      <label>
        "Seismic zone"
        <select value={house.zone} on.change={edits.describe_house(House { ..house, zone: value })}>
          for zone in Zone.all { <option value={zone.name}>{zone.label}</option> }
        </select>
      </label>
      <label>
        "Soil"
        <select value={house.soil} on.change={edits.describe_house(House { ..house, soil: value })}>
          for soil in Soil.all { <option value={soil.name}>{soil.label}</option> }
        </select>
      </label>
    </div>
  </div>
}

// Keeping a refused entry is also the way between two shapes that have no allowed one in between.
view FloorsForm(house: House) {
  var entry = Entry.of(house.ground, house.upper)
  live keeper = refused_entry.in_form(
    (house.ground, house.upper),
    "The floors haven't changed.",
    on.refill: @entry = Entry.of(house.ground, house.upper),
  )

  fn apply() {
    @keeper.attempt(() => edits.change_house(@entry.applied_to(house)))
  }

  // The entry is tried first, since a new upper floor starts with the ground floor's shape.
  fn add_upper_floor() {
    apply()
    edits.add_upper_floor()
    refill_upper_floor()
  }

  // If the entry is still refused, the floor goes without it.
  fn delete_upper_floor() {
    if not await may_delete_upper_floor() { return }
    @keeper.attempt(
      () => edits.delete_upper_floor_and_reshape(@entry.ground(document.survey.house.ground))
    )
    if @keeper.reason is not none { document.change(it => it.survey.delete_upper_floor()) }
    refill_upper_floor()
  }

  // What's typed for the ground floor has just been tried, and stays if it was refused.
  fn refill_upper_floor() {
    (ground, upper) = (document.survey.house.ground, document.survey.house.upper)
    @entry = Entry {
      ..Entry.of(ground, upper),
      width: @entry.width,
      depth: @entry.depth,
      cut_outs: @entry.cut_outs,
    }

    @keeper.keep_through((ground, upper))
  }

  <form id="floors" aria-label="Floors" on.change={apply()} on.submit={apply()}>
    <h3>"Ground floor " <small class="muted">{words.area(house.ground.area())}</small></h3>
    <div class="pair">
      <LengthField label="Width, east–west" length={edit @entry.width}/>
      <LengthField label="Depth, north–south" length={edit @entry.depth}/>
    </div>
    <CutOutFields level={:ground} entries={edit @entry.cut_outs} on.revise={apply()}/>
    if house.upper is some(upper) {
      <h3>"Upper floor " <small class="muted">{words.area(upper.outline.area())}</small></h3>
      <div class="pair">
        <LengthField label="Upper width" length={edit @entry.upper_width}/>
        <LengthField label="Upper depth" length={edit @entry.upper_depth}/>
        <LengthField label="Set back from west" length={edit @entry.from_west}/>
        <LengthField label="Set back from south" length={edit @entry.from_south}/>
      </div>
      <CutOutFields level={:upper} entries={edit @entry.upper_cut_outs} on.revise={apply()}/>
    }
    if @keeper.reason is some(text) { <refused_entry.Reason text={text}/> }
    if house.has(:upper) {
      <button type="button" class="small" on.click={await delete_upper_floor()}>
        "Delete the upper floor"
      </button>
    } else {
      <button type="button" class="small" on.click={add_upper_floor()}>"Add an upper floor"</button>
    }
  </form>
}

fn may_delete_upper_floor() -> Bool {
  count = document.survey.walls.count(wall => wall.place.level == :upper)
  question = "Delete the upper floor and its {count.with_noun("wall", "walls")}?"
  count == 0 or await dialog.confirm(question, accept: "Delete", is_destructive: true)
}
