// Fits a floor into the drawing. Both floors get the ground floor's scale, so they line up.
import ../rules/house { House }
import ../rules/shape { Outline }
import ../rules/wall { Axis, Level, Place, longest_side }
import ./ruler

// The drawing's own size. The margins leave room for the rulers and the walls' names.
pub const width = 760.0
pub const height = 560.0
const top_margin = 38.0
const bottom_margin = 66.0

// Japanese houses are laid out on a grid of this many millimeters.
pub const module = 910

// `left` and `bottom` are where the floor's southwest corner is drawn.
pub data Frame { outline: Outline, scale: F64, left: F64, bottom: F64 }

// A floor that the house doesn't have gets the ground floor's frame.
pub fn Frame.new(house: House, level: Level) -> Frame {
  // The east margin matches the west one, which keeps the floor in the middle.
  side_margin = ruler.west_margin(house.ground.depth)
  (room_across, room_up) = (width - 2.0 * side_margin, height - top_margin - bottom_margin)
  (house_across, house_up) = (F64(house.ground.width), F64(house.ground.depth))
  scale = min(room_across / house_across, room_up / house_up)
  ground = Frame {
    outline: house.ground,
    scale,
    left: (width - house_across * scale) / 2.0,
    bottom: top_margin + (room_up + house_up * scale) / 2.0,
  }

  if level == :upper and house.upper is some(upper) {
    (left, bottom) = (ground.x(upper.corner.x), ground.y(upper.corner.y))
    return Frame { outline: upper.outline, scale, left, bottom }
  }

  ground
}

// Tenths are fine enough for any screen, and keep the markup short.
fn tidy(position: F64) -> F64 { (position * 10.0).round() / 10.0 }

pub fn Frame.x(self, east: Int) -> F64 { tidy(@left + F64(east) * @scale) }
pub fn Frame.y(self, north: Int) -> F64 { tidy(@bottom - F64(north) * @scale) }
pub fn Frame.span(self, length: Int) -> F64 { tidy(F64(length) * @scale) }

// A point on the plan, in millimeters from the floor's corner. It may be off the floor.
pub data Spot { east: Int, north: Int }

pub fn Spot.along(self, axis: Axis) -> Int {
  if axis == :x { @east } else { @north }
}

// The millimeters that a distance in the drawing stands for.
pub fn Frame.length(self, span: F64) -> Int {
  (span / @scale).round().to_int_clamped(-2 * longest_side, 2 * longest_side)
}

pub fn Frame.spot(self, x: F64, y: F64) -> Spot {
  Spot { east: @length(x - @left), north: @length(@bottom - y) }
}

pub data Segment { x1: F64, y1: F64, x2: F64, y2: F64 }

pub fn Frame.segment(self, place: Place) -> Segment {
  match place.axis {
    :x => Segment {
      x1: @x(place.start),
      y1: @y(place.line),
      x2: @x(place.end()),
      y2: @y(place.line),
    }
    :y => Segment {
      x1: @x(place.line),
      y1: @y(place.start),
      x2: @x(place.line),
      y2: @y(place.end()),
    }
  }
}

pub fn Segment.middle(self) -> (F64, F64) { (tidy((@x1 + @x2) / 2.0), tidy((@y1 + @y2) / 2.0)) }

// The grid's lines along one side, from 0.
pub fn grid_lines(side: Int) -> List<Int> { List.filled_by(side / module + 1, i => i * module) }
