// Where the names of walls and cut-outs go on a plan, in the drawing's units.
import ../rules/house { House }
import ../rules/shape { CutOut }
import ../rules/wall { Level, Wall }
import ../words
import ./frame { Frame }
import ./label { Label, gap, line_height }
import ./ruler

// Two names that are any closer would read as one.
const least_gap = 6.0

pub fn of_cut_out(frame: Frame, index: Int, cut: CutOut) -> Label {
  Label {
    text: words.cut_out_name(index),
    x: frame.x(cut.x + cut.width / 2),
    y: frame.y(cut.y + cut.depth / 2),
    anchor: :middle,
  }
}

pub data Named { wall: Wall, name: Label }

// A name goes on the outer side of an east–west wall, and on the inner side of a north–south one.
// It crosses its wall to keep away from a cut-out's name or the ruler. If those leave it the
// choice, it crosses to keep away from other walls' names.
pub fn of_walls(house: House, level: Level, walls: [Wall]) -> List<Named> {
  frame = Frame(house, level)
  fixed = fixed_labels(frame, Frame(house, :ground))
  choices = walls.map(wall => sides(frame, wall, fixed))
  var named = List.filled_by(walls.size, i => Named { wall: walls[i], name: choices[i][0] })

  // A name that moves can make room for an earlier one, so each gets a second turn.
  for _ in 0..2 {
    for i, wall in walls {
      best = choices[i].min_by(label => crowding(label, wall, named))
      named[i].name = best else panic("every wall has a side for its name")
    }
  }

  named
}

fn fixed_labels(frame: Frame, ground: Frame) -> List<Label> {
  cuts = frame.outline.cut_outs
  List.filled_by(cuts.size, i => of_cut_out(frame, i, cuts[i]))
    + ruler.up_the_west(frame, ground).map(mark => mark.figure)
}

// The side that has more room among the fixed labels, or else both, with the usual one first.
fn sides(frame: Frame, wall: Wall, fixed: [Label]) -> List<Label> {
  is_past_middle = wall.place.line * 2 > frame.outline.across(wall.place.axis)
  (usual, other) = (beside(frame, wall, is_past_middle), beside(frame, wall, not is_past_middle))
  most = max(room(usual, fixed), room(other, fixed))
  [usual, other].filter(label => room(label, fixed) == most)
}

fn beside(frame: Frame, wall: Wall, is_north_or_west: Bool) -> Label {
  text = words.wall_name(wall.number)
  (x, y) = frame.segment(wall.place).middle()
  match (wall.place.axis, is_north_or_west) {
    (:x, true) => Label { text, x, y: y - 19.0, anchor: :middle }
    (:x, false) => Label { text, x, y: y + 20.0, anchor: :middle }
    (:y, true) => Label { text, x: x - 13.0, y, anchor: :end }
    (:y, false) => Label { text, x: x + 13.0, y, anchor: :start }
  }
}

// The gap to the nearest of these, up to as much as is needed.
fn room(label: Label, others: [Label]) -> F64 {
  var least = least_gap
  for other in others { least = min(least, gap(label, other)) }
  least
}

// How much room this name for a wall lacks, over all the other walls' names.
fn crowding(label: Label, wall: Wall, named: [Named]) -> F64 {
  var lack = 0.0
  for other in named {
    // Most are far to the north or south, which is quicker to see than a gap.
    if (label.y - other.name.y).abs() >= line_height + least_gap { continue }
    if other.wall.number != wall.number { lack += max(least_gap - gap(label, other.name), 0.0) }
  }

  lack
}
