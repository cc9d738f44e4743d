// The form for the house itself: its floors, its roof and its site.
import widgets/dialog
import ../rules/coefficients { Roof, Soil, Zone }
import ../rules/house { House, Point, UpperFloor }
import ../rules/shape { Outline, shortest_side }
import ../rules/wall { longest_side }
import ../state/document
import ../state/edits
import ../words
import ./fields { LengthField, RefusedEntry, attempt, read_length }

// The floors' measurements as they're being typed.
data Entry {
  width: Int?,
  depth: Int?,
  upper_width: Int?,
  upper_depth: Int?,
  from_west: Int?,
  from_south: Int?,
}

fn Entry.of(ground: Outline, upper: UpperFloor?) -> Entry {
  Entry {
    width: ground.width,
    depth: ground.depth,
    upper_width: upper?.outline.width,
    upper_depth: upper?.outline.depth,
    from_west: upper?.corner.x,
    from_south: upper?.corner.y,
  }
}

fn read_outline(width: Int?, depth: Int?) -> Outline {
  Outline {
    width: read_length(width, "width", shortest_side, longest_side),
    depth: read_length(depth, "depth", shortest_side, longest_side),
  }
}

fn Entry.upper_floor(self) -> UpperFloor {
  corner = Point {
    x: read_length(@from_west, "setback", 0, longest_side),
    y: read_length(@from_south, "setback", 0, longest_side),
  }

  UpperFloor { outline: read_outline(@upper_width, @upper_depth), corner }
}

fn Entry.applied_to(self, house: House) -> House {
  ground = read_outline(@width, @depth)
  House { ..house, ground, upper: if house.has(:upper) { @upper_floor() } else { none } }
}

pub view HousePanel(house: House) {
  <div class="editor-panel">
    <h2>"The house"</h2>
    <FloorsForm house={house}/>
    <label>
      "Roof"
      <select value={house.roof} on.change={edits.describe_house(House { ..house, roof: value })}>
        for roof in Roof.all { <option value={roof.name}>{words.roof(roof)}</option> }
      </select>
    </label>
    <div class="pair">
      <label>
        "Seismic zone"
        <select value={house.zone} on.change={edits.describe_house(House { ..house, zone: value })}>
          for zone in Zone.all { <option value={zone.name}>{zone.label}</option> }
        </select>
      </label>
      <label>
        "Soil"
        <select value={house.soil} on.change={edits.describe_house(House { ..house, soil: value })}>
          for soil in Soil.all { <option value={soil.name}>{soil.label}</option> }
        </select>
      </label>
    </div>
  </div>
}

// An entry that's refused stays in its fields, since changing another of them may put it right.
view FloorsForm(house: House) {
  var entry = Entry.of(house.ground, house.upper)
  var problem: Text? = none

  task follow_the_house {
    restart on house.ground, house.upper

    (@entry, @problem) = (Entry.of(house.ground, house.upper), none)
  }

  fn apply() {
    @problem = attempt(() => edits.change_house(@entry.applied_to(house)))
  }

  <form aria-label="Floors" on.change={apply()} on.submit={apply()}>
    <h3>"Ground floor " <small class="muted">{words.area(house.ground.area())}</small></h3>
    <div class="pair">
      <LengthField label="Width, east–west" length={edit @entry.width}/>
      <LengthField label="Depth, north–south" length={edit @entry.depth}/>
    </div>
    if house.upper is some(upper) {
      <h3>"Upper floor " <small class="muted">{words.area(upper.outline.area())}</small></h3>
      <div class="pair">
        <LengthField label="Upper width" length={edit @entry.upper_width}/>
        <LengthField label="Upper depth" length={edit @entry.upper_depth}/>
        <LengthField label="Set back from west" length={edit @entry.from_west}/>
        <LengthField label="Set back from south" length={edit @entry.from_south}/>
      </div>
    }
    <RefusedEntry problem={@problem} outcome="The floors haven't changed."/>
    if house.has(:upper) {
      <button type="button" class="small" on.click={await delete_upper_floor()}>
        "Delete the upper floor"
      </button>
    } else {
      <button type="button" class="small" on.click={add_upper_floor()}>"Add an upper floor"</button>
    }
  </form>
}

fn add_upper_floor() {
  house = copy document.survey.house
  edits.describe_house(House {
    ..house,
    upper: UpperFloor { outline: house.ground, corner: Point { x: 0, y: 0 } },
  })
}

fn delete_upper_floor() {
  count = document.survey.walls.count(wall => wall.place.level == :upper)
  question = "Delete the upper floor and its {count.with_noun("wall", "walls")}?"
  if count == 0 or await dialog.confirm(question, accept: "Delete", is_destructive: true) {
    document.change(it => it.survey.delete_upper_floor())
  }
}
