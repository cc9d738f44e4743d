// The rulers along a plan's south side and up its west side, in the drawing's units. Each measures
// the floor that's showing, but stands beside the ground floor.
import ./frame { Frame, Segment, grid_lines, module }
import ./label { Label, digit_width }

// How far out from the ground floor a ruler's ticks start and end, and its figures stand.
data Offsets { tick_start: F64, tick_end: F64, figure: F64 }

const south = Offsets { tick_start: 28.0, tick_end: 35.0, figure: 48.0 }
const west = Offsets { tick_start: 22.0, tick_end: 29.0, figure: 33.0 }

// The least space from one mark to the next. The far end needn't be on the grid, so the mark before
// it may be nearer, down to a percentage of that.
const least_spacing = 64.0
const end_spacing_percent = 75

// The usual margin is enough for a figure of up to this many digits.
const usual_margin = 78.0
const usual_digits = 4

fn digits(figure: Int) -> Int { "{figure}".size }

fn figure_width(figure: Int) -> F64 { digit_width * F64(digits(figure)) }

// The room that the west ruler needs beside a ground floor of this depth, which is its longest
// figure.
pub fn west_margin(depth: Int) -> F64 {
  if digits(depth) <= usual_digits { usual_margin } else { west.figure + figure_width(depth) }
}

// The positions that a ruler names: evenly spaced grid lines, and the far end.
fn positions(own: Frame, side: Int) -> List<Int> {
  spacing = (least_spacing / own.scale).to_int_clamped(1, side)
  step = spacing.ceil_div(module) * module
  grid_lines(side).filter(at => at % step == 0 and is_clear_of_the_end(own, at, side, spacing))
    + [side]
}

// Its tick has to be far enough from the end's, and the two figures mustn't run together. `spacing`
// is the least spacing, in millimeters.
fn is_clear_of_the_end(own: Frame, at: Int, end: Int, spacing: Int) -> Bool {
  end - at >= spacing * end_spacing_percent / 100
    and own.span(end - at) >= (figure_width(at) + figure_width(end)) / 2.0
}

// `at` is the position that it names, in millimeters.
pub data Mark { key at: Int, tick: Segment, figure: Label }

pub fn along_the_south(own: Frame, ground: Frame) -> List<Mark> {
  (y1, y2) = (ground.bottom + south.tick_start, ground.bottom + south.tick_end)
  positions(own, own.outline.width).map(at => {
    x = own.x(at)
    Mark {
      at,
      tick: Segment { x1: x, y1, x2: x, y2 },
      figure: Label { text: "{at}", x, y: ground.bottom + south.figure, anchor: :middle },
    }
  })
}

pub fn up_the_west(own: Frame, ground: Frame) -> List<Mark> {
  (x1, x2) = (ground.left - west.tick_start, ground.left - west.tick_end)
  positions(own, own.outline.depth).map(at => {
    y = own.y(at)
    Mark {
      at,
      tick: Segment { x1, y1: y, x2, y2: y },
      figure: Label { text: "{at}", x: ground.left - west.figure, y, anchor: :end },
    }
  })
}
