// The shape of one floor: a rectangle, less its cut-outs.
import ./squares
import ./wall { Axis, Place, Position, longest_side }

pub const shortest_side = 1820
pub const most_cut_outs = 6
pub const shortest_cut = 455

// No cut-out may leave a strip of floor that's narrower than this.
pub const narrowest_strip = 910

pub type Side = Int where shortest_side <= it <= longest_side

// `x` and `y` are its distances from the west and south sides of its floor's rectangle.
pub data CutOut { x: Position, y: Position, width: Position, depth: Position }

pub fn CutOut.start(self, axis: Axis) -> Position {
  if axis == :x { @x } else { @y }
}

pub fn CutOut.length(self, axis: Axis) -> Position {
  if axis == :x { @width } else { @depth }
}

pub fn CutOut.end(self, axis: Axis) -> Int { @start(axis) + @length(axis) }

pub fn CutOut.area(self) -> Int { @width * @depth }

// The width runs along x, and the depth along y.
pub data Outline { width: Side, depth: Side, cut_outs: List<CutOut> = [] }

pub fn Outline.along(self, axis: Axis) -> Side {
  if axis == :x { @width } else { @depth }
}

pub fn Outline.across(self, axis: Axis) -> Side {
  if axis == :x { @depth } else { @width }
}

pub spec fn Outline.covers(self, x: Int, y: Int) -> Bool { 0 <= x <= @width and 0 <= y <= @depth }

// The owner's rules for one cut-out, with their figures written out.
spec fn Outline.allows(self, cut: CutOut) -> Bool {
  (west, east) = (cut.x, @width - cut.x - cut.width)
  (south, north) = (cut.y, @depth - cut.y - cut.depth)
  cut.width >= 455
    and cut.depth >= 455
    and (west == 0 or east == 0 or south == 0 or north == 0)
    and not (west == 0 and east == 0)
    and not (south == 0 and north == 0)
    and (west == 0 or west >= 910)
    and (east == 0 or east >= 910)
    and (south == 0 or south >= 910)
    and (north == 0 or north >= 910)
}

pub spec fn are_apart(a: CutOut, b: CutOut) -> Bool {
  a.x + a.width + 910 <= b.x
    or b.x + b.width + 910 <= a.x
    or a.y + a.depth + 910 <= b.y
    or b.y + b.depth + 910 <= a.y
}

pub spec fn Outline.is_allowed(self) -> Bool {
  @cut_outs.size <= 6 and every cut in @cut_outs { @allows(cut) } and every i, a in @cut_outs {
    every j, b in @cut_outs { i == j or are_apart(a, b) }
  }
}

// A rule that a floor's cut-outs break.
pub type Flaw =
  | too_many
  | too_small
  | outside
  | reaches_no_side
  | reaches_opposite_sides
  | near_a_side
  | near_another

fn Outline.flaw_of(self, cut: CutOut) -> Flaw? {
  claim (result is none) == @allows(cut)

  (west, east, south, north) = (Int(cut.x), @width - cut.end(:x), Int(cut.y), @depth - cut.end(:y))
  if min(cut.width, cut.depth) < shortest_cut { return :too_small }
  if east < 0 or north < 0 { return :outside }
  if min(min(west, east), min(south, north)) > 0 { return :reaches_no_side }
  if west + east == 0 or south + north == 0 { return :reaches_opposite_sides }
  if [west, east, south, north].any(gap => 0 < gap < narrowest_strip) { return :near_a_side }
  none
}

fn gap(a: CutOut, b: CutOut, axis: Axis) -> Int {
  max(a.start(axis) - b.end(axis), b.start(axis) - a.end(axis))
}

pub fn Outline.flaw(self) -> Flaw? {
  claim (result is none) == @is_allowed()

  if @cut_outs.size > most_cut_outs { return :too_many }
  for i, cut in @cut_outs {
    if @flaw_of(cut) is some(flaw) { return flaw }
    if @cut_outs[..i].any(
      other => max(gap(cut, other, :x), gap(cut, other, :y)) < narrowest_strip
    ) {
      return :near_another
    }
  }

  none
}

// What becomes of one of this floor's cut-outs at a new size, or none if it's left wholly outside.
// It may then break a rule.
pub fn Outline.resize_cut_out(self, cut: CutOut, width: Side, depth: Side) -> CutOut? {
  claim (result is none) == (cut.x >= width or cut.y >= depth)
  claim if result is some(it) {
    it.x == cut.x
      and it.y == cut.y
      and it.x + it.width == (if cut.x + cut.width == @width { width } else { cut.x + cut.width })
      and it.y + it.depth == (if cut.y + cut.depth == @depth { depth } else { cut.y + cut.depth })
  }

  if cut.x >= width or cut.y >= depth { return none }
  CutOut {
    ..cut,
    width: if cut.end(:x) == @width { width - cut.x } else { cut.width },
    depth: if cut.end(:y) == @depth { depth - cut.y } else { cut.depth },
  }
}

// Whether a line that runs along `axis` has no floor on either side where it passes this cut-out.
// It may follow the cut-out's edge, unless that's on a side of the rectangle.
pub fn Outline.is_broken_by(self, cut: CutOut, axis: Axis, line: Int) -> Bool {
  (near, far) = (cut.start(axis.other()), cut.end(axis.other()))
  (near < line or near == 0) and (line < far or far == @across(axis))
}

// Whether any part of the wall is inside a cut-out, or on a stretch of side that's been cut away.
pub fn Outline.cuts(self, place: Place) -> Bool {
  @cut_outs.any(cut => {
    @is_broken_by(cut, place.axis, place.line)
      and place.start < cut.end(place.axis)
      and cut.start(place.axis) < place.end()
  })
}

// What's left of the rectangle, in square millimeters.
pub fn Outline.area(self) -> Int {
  require @cut_outs.size <= most_cut_outs
  claim never panics

  @width * @depth - @cut_outs.sum(cut => cut.area())
}

// Twice the area's moment about the west or south side, since the middle of an odd length isn't a
// whole number.
pub fn Outline.moment(self, axis: Axis) -> Int {
  require @cut_outs.size <= most_cut_outs
  claim never panics

  @width * @depth * @along(axis)
    - @cut_outs.sum(cut => cut.area() * (cut.start(axis) + cut.end(axis)))
}

// The center of the area, to the nearest millimeter. A half is rounded down.
pub fn Outline.middle(self, axis: Axis) -> Position {
  proved require @is_allowed()
  claim never panics
  claim result <= @along(axis)
  claim if @cut_outs.is_empty() { result == @along(axis) / 2 }
  claim (2 * result - 1) * @area() < @moment(axis) <= (2 * result + 1) * @area()

  proof squares.some_floor_is_left(self, axis)
  (@moment(axis) + @area() - 1) / (2 * @area())
}
