// The part of the floors' form that has one floor's cut-outs.
import icons { Icon }
import ../rules/shape { CutOut, Outline, Side, most_cut_outs, shortest_cut }
import ../rules/wall { Level, longest_side }
import ../words
import ./fields { LengthField, Unreadable, read_length }

// A cut-out as it's being typed. `saved` is how the house has it, and is none for a new one.
pub data CutOutEntry {
  saved: CutOut? = none,
  width: Int? = none,
  depth: Int? = none,
  x: Int? = none,
  y: Int? = none,
  is_deleted: Bool = false,
}

pub fn CutOutEntry.of(cut: CutOut) -> CutOutEntry {
  CutOutEntry { saved: cut, width: cut.width, depth: cut.depth, x: cut.x, y: cut.y }
}

// Reads it for a floor that's going from `outline` to this size. It follows that change unless its
// own figures have been changed too. Returns none if the floor isn't to have it.
pub fn CutOutEntry.read(self, outline: Outline, width: Side, depth: Side) -> CutOut? {
  if @is_deleted or self == CutOutEntry {} { return none }
  if @saved is some(cut) and self == CutOutEntry.of(cut) {
    return outline.resize_cut_out(cut, width, depth)
  }

  if @saved is none and [@width, @depth, @x, @y].has(none) {
    fail Unreadable { reason: "The new cut-out needs a whole number in each of its four fields." }
  }

  CutOut {
    width: read_length(@width, "cut-out's width", shortest_cut, longest_side),
    depth: read_length(@depth, "cut-out's depth", shortest_cut, longest_side),
    x: read_length(@x, "cut-out's position", 0, longest_side),
    y: read_length(@y, "cut-out's position", 0, longest_side),
  }
}

// The form hears a change to a field by itself, and `on.revise` tells it of one by a button.
pub view CutOutFields(level: Level, edit entries: List<CutOutEntry>, on.revise) {
  live is_full = @entries.count(entry => not entry.is_deleted) >= most_cut_outs

  fn add() {
    @entries.push(CutOutEntry {})
    Window.focus("cut-out-{level.name}-{@entries.size - 1}")
  }

  fn delete_or_keep(index: Int) {
    if @entries[index].saved is none {
      _ = @entries.remove(index)
    } else {
      @entries[index].is_deleted = not @entries[index].is_deleted
    }

    on.revise()
  }

  floor = words.floor(level).lower_ascii()

  for i, entry in @entries key i {
    name = "{words.cut_out_name(i)}, {floor}"
    verb = if entry.is_deleted { "Keep" } else { "Delete" }
    <div class="cut-out-fields">
      <header>
        <b>"Cut-out {words.cut_out_name(i)}"</b>
        // The second click of a double click would delete the next cut-out too.
        <button
          type="button"
          class="ghost small"
          aria-label="{verb} {name}"
          on.click={if event.click_count < 2 { delete_or_keep(i) }}
        >
          {verb}
        </button>
      </header>
      if entry.is_deleted {
        <p class="muted">"It will go once the rest of this form allows that."</p>
      } else {
        <div class="pair">
          <LengthField
            label="Width"
            of={name}
            length={edit @entries[i].width}
            id="cut-out-{level.name}-{i}"
          />
          <LengthField label="Depth" of={name} length={edit @entries[i].depth}/>
          <LengthField label="From west" of={name} length={edit @entries[i].x}/>
          <LengthField label="From south" of={name} length={edit @entries[i].y}/>
        </div>
      }
    </div>
  }
  <button
    type="button"
    class="small"
    aria-label="Add a cut-out to the {floor}"
    disabled={@is_full}
    on.click={add()}
  >
    <Icon name={icons.plus}/>"Add a cut-out"
  </button>
  if @is_full {
    <p class="muted">"A floor can have up to {most_cut_outs} cut-outs."</p>
  }
}
