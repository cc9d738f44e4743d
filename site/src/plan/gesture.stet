// Turns the two ends of a drag into a place for a wall, or into a cut-out.
import ../rules/shape { CutOut, Outline }
import ../rules/wall { Axis, Length, Level, Place, Position, Wall }
import ./frame { Spot }

// A drag snaps to half modules.
const snap_step = frame.module / 2

fn to_steps(distance: Int) -> Int { (distance + snap_step / 2).floor_div(snap_step) * snap_step }

// The floor's edges are places to snap to as well, since they needn't be on the grid.
pub fn snap(spot: Spot, outline: Outline, axis: Axis) -> Position {
  claim result <= outline.along(axis)

  (at, side) = (spot.along(axis), Int(outline.along(axis)))
  var nearest = to_steps(at).clamp(0, side)
  for edge in outline.cut_outs.flat_map(cut => [Int(cut.start(axis)), cut.end(axis)]) + [side] {
    if 0 <= edge <= side and (edge - at).abs() < (nearest - at).abs() { nearest = edge }
  }

  nearest
}

spec fn is_inside(place: Place, outline: Outline) -> Bool {
  place.end() <= outline.along(place.axis) and place.line <= outline.across(place.axis)
}

// The wall runs whichever way the drag mostly went, on the line where it began.
pub fn draw(outline: Outline, level: Level, from: Spot, to: Spot) -> Place? {
  claim if result is some(place) { place.level == level and is_inside(place, outline) }

  axis: Axis = if (to.east - from.east).abs() >= (to.north - from.north).abs() { :x } else { :y }
  first = snap(from, outline, axis)
  last = snap(to, outline, axis)
  Place {
    level,
    axis,
    line: snap(from, outline, axis.other()),
    start: min(first, last),
    length: try Length.of((last - first).abs()),
  }
}

// The drag goes from one corner to the opposite one. Returns none if it has no area.
pub fn cut_out(outline: Outline, from: Spot, to: Spot) -> CutOut? {
  (x1, x2) = (snap(from, outline, :x), snap(to, outline, :x))
  (y1, y2) = (snap(from, outline, :y), snap(to, outline, :y))
  if x1 == x2 or y1 == y2 { return none }
  CutOut { x: min(x1, x2), y: min(y1, y2), width: (x2 - x1).abs(), depth: (y2 - y1).abs() }
}

// A wall moves by whole steps, so one that was measured off the grid keeps its offset.
pub fn slide(outline: Outline, place: Place, from: Spot, to: Spot) -> Place {
  claim result.length == place.length and result.axis == place.axis and result.level == place.level
  claim if is_inside(place, outline) { is_inside(result, outline) }

  axis = place.axis
  start = place.start + to_steps(to.along(axis) - from.along(axis))
  line = place.line + to_steps(to.along(axis.other()) - from.along(axis.other()))
  Place {
    ..place,
    start: start.clamp(0, max(outline.along(axis) - place.length, 0)),
    line: line.clamp(0, outline.across(axis)),
  }
}

fn distance(place: Place, spot: Spot) -> Int {
  along = spot.along(place.axis)
  beyond = max(max(place.start - along, along - place.end()), 0)
  beyond + (spot.along(place.axis.other()) - place.line).abs()
}

pub fn nearest_wall(walls: [Wall], spot: Spot, reach: Int) -> Wall? {
  nearest = try walls.min_by(wall => distance(wall.place, spot))
  if distance(nearest.place, spot) <= reach { nearest } else { none }
}

pub fn is_at_middle(place: Place, spot: Spot, reach: Int) -> Bool {
  along = spot.along(place.axis) - (place.start + place.length / 2)
  along.abs() <= reach and (spot.along(place.axis.other()) - place.line).abs() <= reach
}
