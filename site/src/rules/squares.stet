// The claims here cut a floor into square millimeters, and ask of each whether it's there. So they
// share none of the arithmetic that the page does with whole rectangles.
import ./shape { CutOut, Outline }
import ./wall { Axis }

// A square is named by its southwest corner.
pub spec fn is_taken(cut: CutOut, x: Int, y: Int) -> Bool {
  cut.x <= x < cut.x + cut.width and cut.y <= y < cut.y + cut.depth
}

pub spec fn is_floor(outline: Outline, x: Int, y: Int) -> Bool {
  0 <= x < outline.width
    and 0 <= y < outline.depth
    and every cut in outline.cut_outs { not is_taken(cut, x, y) }
}

// The square that's `at` along the axis, and `across` along the other.
pub spec fn is_floor_at(outline: Outline, axis: Axis, at: Int, across: Int) -> Bool {
  if axis == :x { is_floor(outline, at, across) } else { is_floor(outline, across, at) }
}

// How many of the first `count` squares are floor, in the strip that crosses the axis at `at`.
spec fn in_strip(outline: Outline, axis: Axis, at: Int, count: Int) -> Int {
  claim result >= 0

  range_list(0, count).count(across => is_floor_at(outline, axis, at, across))
}

spec fn area_up_to(outline: Outline, axis: Axis, end: Int) -> Int {
  range_list(0, end).sum(at => in_strip(outline, axis, at, outline.across(axis)))
}

// Each square counts for twice the distance to its own middle.
spec fn moment_up_to(outline: Outline, axis: Axis, end: Int) -> Int {
  range_list(0, end).sum(at => (2 * at + 1) * in_strip(outline, axis, at, outline.across(axis)))
}

// Every square of the floor is in its area and its moment exactly once, and no other square at all.
pub proof fn each_is_weighed_once(outline: Outline, axis: Axis) {
  require outline.is_allowed()

  claim outline.area() == area_up_to(outline, axis, outline.along(axis))
  claim outline.moment(axis) == moment_up_to(outline, axis, outline.along(axis))

  strips_add_up(outline, axis, outline.along(axis))
  sum_same(outline.cut_outs, cut => area_taken(cut, axis, outline.along(axis)), cut => cut.area())
  sum_same(
    outline.cut_outs,
    cut => moment_taken(cut, axis, outline.along(axis)),
    cut => cut.area() * (cut.start(axis) + cut.end(axis)),
  )
}

// Some floor is always left, and its center is within the rectangle.
pub proof fn some_floor_is_left(outline: Outline, axis: Axis) {
  require outline.is_allowed()

  claim 0 < outline.area() <= outline.width * outline.depth
  claim 0 <= outline.moment(axis) <= 2 * outline.along(axis) * outline.area()

  each_is_weighed_once(outline, axis)
  each_is_weighed_once(outline, :y)
  moment_is_bounded(outline, axis, outline.along(axis))

  // The south side has a square of floor, at its west end or just past the cut-out that's there.
  spec x = outline.cut_outs.first_where(cut => is_taken(cut, 0, 0))?.width else 0
  prove is_floor_at(outline, :y, 0, x)
  a_square_is_counted(outline, 0, x, outline.width)
}

proof fn a_square_is_counted(outline: Outline, y: Int, x: Int, count: Int) {
  require 0 <= x < count and is_floor_at(outline, :y, y, x)

  claim in_strip(outline, :y, y, count) > 0

  if x < count - 1 { a_square_is_counted(outline, y, x, count - 1) }
}

proof fn moment_is_bounded(outline: Outline, axis: Axis, end: Int) {
  require end >= 0

  claim 0 <= moment_up_to(outline, axis, end) <= 2 * end * area_up_to(outline, axis, end)
  claim area_up_to(outline, axis, end)
    >= if end > 0 { in_strip(outline, axis, 0, outline.across(axis)) } else { 0 }

  if end > 0 { moment_is_bounded(outline, axis, end - 1) }
}

// The rest is an induction along a strip, and then from strip to strip.

// How much of the cut-out's length comes before `end`.
spec fn length_before(cut: CutOut, axis: Axis, end: Int) -> Int {
  min(max(end - cut.start(axis), 0), cut.length(axis))
}

spec fn taken_from_strip(cut: CutOut, axis: Axis, at: Int, count: Int) -> Int {
  if cut.start(axis) <= at < cut.end(axis) { length_before(cut, axis.other(), count) } else { 0 }
}

spec fn area_taken(cut: CutOut, axis: Axis, end: Int) -> Int {
  length_before(cut, axis, end) * cut.length(axis.other())
}

spec fn moment_taken(cut: CutOut, axis: Axis, end: Int) -> Int {
  area_taken(cut, axis, end) * (2 * cut.start(axis) + length_before(cut, axis, end))
}

// No square is taken twice, since cut-outs are apart.
proof fn one_more_square(cuts: [CutOut], axis: Axis, at: Int, across: Int) {
  require every i, a in cuts {
    every j, b in cuts { i == j or shape.are_apart(a, b) }
  }

  spec x = if axis == :x { at } else { across }
  spec y = if axis == :x { across } else { at }
  claim cuts.sum(cut => taken_from_strip(cut, axis, at, across + 1))
    == cuts.sum(cut => taken_from_strip(cut, axis, at, across))
      + if cuts.any(cut => is_taken(cut, x, y)) { 1 } else { 0 }

  if cuts.size > 0 { one_more_square(cuts[..cuts.size - 1], axis, at, across) }
}

proof fn squares_add_up(outline: Outline, axis: Axis, at: Int, count: Int) {
  require outline.is_allowed()
    and 0 <= at < outline.along(axis)
    and 0 <= count <= outline.across(axis)

  claim in_strip(outline, axis, at, count)
    == count - outline.cut_outs.sum(cut => taken_from_strip(cut, axis, at, count))

  if count > 0 {
    squares_add_up(outline, axis, at, count - 1)
    one_more_square(outline.cut_outs, axis, at, count - 1)
  }
}

proof fn one_more_strip(cuts: [CutOut], axis: Axis, at: Int, side: Int) {
  require every cut in cuts { cut.end(axis.other()) <= side }

  spec strip = cuts.sum(cut => taken_from_strip(cut, axis, at, side))
  claim cuts.sum(cut => area_taken(cut, axis, at + 1))
    == cuts.sum(cut => area_taken(cut, axis, at)) + strip
  claim cuts.sum(cut => moment_taken(cut, axis, at + 1))
    == cuts.sum(cut => moment_taken(cut, axis, at)) + (2 * at + 1) * strip

  if cuts.size > 0 { one_more_strip(cuts[..cuts.size - 1], axis, at, side) }
}

proof fn strips_add_up(outline: Outline, axis: Axis, end: Int) {
  require outline.is_allowed() and 0 <= end <= outline.along(axis)

  spec side = outline.across(axis)
  claim area_up_to(outline, axis, end)
    == end * side - outline.cut_outs.sum(cut => area_taken(cut, axis, end))
  claim moment_up_to(outline, axis, end)
    == end * end * side - outline.cut_outs.sum(cut => moment_taken(cut, axis, end))

  if end > 0 {
    strips_add_up(outline, axis, end - 1)
    squares_add_up(outline, axis, end - 1, side)
    one_more_strip(outline.cut_outs, axis, end - 1, side)
  }
}
