// The lines that show a floor's true shape, in millimeters.
import ../rules/shape { Outline }
import ../rules/wall { Axis }

fn corners_of(x: Int, y: Int, width: Int, depth: Int) -> List<(Int, Int)> {
  [(x, y), (x + width, y), (x + width, y + depth), (x, y + depth)]
}

// The corners on any one line pair off in order, and an edge joins each pair.
fn partner(in_order: [(Int, Int)], corner: (Int, Int)) -> (Int, Int) {
  in_order[(in_order.find(corner) else panic("a corner is missing")) ^ 1]
}

// The floor's corners, counterclockwise from the west end of its south side.
pub fn corners(outline: Outline) -> List<(Int, Int)> {
  all = corners_of(0, 0, outline.width, outline.depth)
    + outline.cut_outs.flat_map(cut => corners_of(cut.x, cut.y, cut.width, cut.depth))

  // A corner that a cut-out shares with the rectangle has been cut away.
  left = all.filter(corner => all.count(other => other == corner) == 1)
  (by_row, by_column) = (left.sorted_by(corner => (corner.1, corner.0)), left.sorted())

  var path: List<(Int, Int)> = [by_row[0]]
  for i in 1..left.size {
    path.push(
      if i % 2 == 1 { partner(by_row, path[i - 1]) } else { partner(by_column, path[i - 1]) }
    )
  }

  path
}

// Where a line along `axis` starts and ends, for each stretch of it that's on the floor.
pub fn stretches(outline: Outline, axis: Axis, line: Int) -> List<(Int, Int)> {
  breaks = outline.cut_outs.filter(cut => outline.is_broken_by(cut, axis, line))
  var found = List<(Int, Int)>(), from = 0
  for cut in breaks.sorted_by(cut => cut.start(axis)) {
    found.push((from, cut.start(axis)))
    from = cut.end(axis)
  }

  found.push((from, outline.along(axis)))
  found.filter(((start, end)) => start < end)
}
