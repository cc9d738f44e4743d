// Where the names of walls and cut-outs go on a plan, in the drawing's units.
import ../rules/shape { CutOut }
import ../rules/wall { Wall }
import ../words
import ./frame { Frame, digit_width }

// The most room that a name takes, which is in the report and on a phone.
const name_height = 22.0
const letter_width = 20.0

// Two names that are any closer would read as one.
const least_gap = 6.0

// The part of a name that's at its `x`, and how far its middle is from there, in widths.
pub table Anchor | to_middle: F64 {
  start          | 0.5
  middle         | 0.0
  end            | -0.5
}

pub data Label { text: Text, x: F64, y: F64, anchor: Anchor }

fn Label.width(self) -> F64 { letter_width + digit_width * F64(@text.size - 1) }

fn Label.middle(self) -> F64 { @x + @anchor.to_middle * @width() }

// This is negative if they overlap.
fn gap(a: Label, b: Label) -> F64 {
  across = (a.middle() - b.middle()).abs() - (a.width() + b.width()) / 2.0
  max(across, (a.y - b.y).abs() - name_height)
}

pub fn of_cut_out(frame: Frame, index: Int, cut: CutOut) -> Label {
  Label {
    text: words.cut_out_name(index),
    x: frame.x(cut.x + cut.width / 2),
    y: frame.y(cut.y + cut.depth / 2),
    anchor: :middle,
  }
}

// The name goes on the outer side of an east–west wall, and on the inner side of a north–south one,
// clear of the ruler. It crosses the wall to keep away from the name of a small cut-out.
pub fn of_wall(frame: Frame, wall: Wall) -> Label {
  is_past_middle = wall.place.line * 2 > frame.outline.across(wall.place.axis)
  (usual, other) = (beside(frame, wall, is_past_middle), beside(frame, wall, not is_past_middle))
  if room(frame, other) > room(frame, usual) { other } else { usual }
}

fn beside(frame: Frame, wall: Wall, is_north_or_west: Bool) -> Label {
  text = words.wall_name(wall.number)
  (x, y) = frame.segment(wall.place).middle()
  match (wall.place.axis, is_north_or_west) {
    (:x, true) => Label { text, x, y: y - 19.0, anchor: :middle }
    (:x, false) => Label { text, x, y: y + 20.0, anchor: :middle }
    (:y, true) => Label { text, x: x - 13.0, y, anchor: :end }
    (:y, false) => Label { text, x: x + 13.0, y, anchor: :start }
  }
}

// The gap to the nearest cut-out's name, up to as much as is needed.
fn room(frame: Frame, label: Label) -> F64 {
  var least = least_gap
  for i, cut in frame.outline.cut_outs { least = min(least, gap(label, of_cut_out(frame, i, cut))) }
  least
}
