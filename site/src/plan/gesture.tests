const outline = Outline { width: 5000, depth: 3640 }

fn spot(east: Int, north: Int) -> Spot { Spot { east, north } }

test "a drag snaps to half modules, whichever way it's made" {
  expect draw(outline, :ground, spot(1900, 880), spot(500, 1300))
    == Place { level: :ground, axis: :x, line: 910, start: 455, length: 1365 }
  expect draw(outline, :upper, spot(1900, 880), spot(2300, 2000))
    == Place { level: :upper, axis: :y, line: 1820, start: 910, length: 910 }
}

test "a drag stops at an edge that isn't on the grid" {
  expect draw(outline, :ground, spot(4100, -300), spot(9000, 0))
    == Place { level: :ground, axis: :x, line: 0, start: 4095, length: 905 }
  expect draw(outline, :ground, spot(900, 900), spot(1000, 900)) is none
}

test "a wall that's slid keeps its offset from the grid, and stays on the floor" {
  place = Place { level: :ground, axis: :x, line: 100, start: 30, length: 1000 }
  expect slide(outline, place, spot(0, 0), spot(500, 1000))
    == Place { ..place, line: 1010, start: 485 }
  expect slide(outline, place, spot(0, 0), spot(9000, -900))
    == Place { ..place, line: 0, start: 4000 }
}

test "a wall snaps to a cut-out's edges, which needn't be on the grid" {
  notched = Outline { ..outline, cut_outs: [CutOut { x: 3000, y: 2000, width: 2000, depth: 1640 }] }
  expect draw(notched, :ground, spot(2950, 2060), spot(5100, 2100))
    == Place { level: :ground, axis: :x, line: 2000, start: 3000, length: 2000 }
}

test "a cut-out is dragged from any of its corners, and stops at the floor's sides" {
  (from, to) = each(
    (spot(3600, 2700), spot(9000, 3700)),
    (spot(9000, 3700), spot(3600, 2700)),
    (spot(3600, 3700), spot(4990, 2700)),
  )
  expect cut_out(outline, from, to) == CutOut { x: 3640, y: 2730, width: 1360, depth: 910 }
  expect cut_out(outline, spot(0, 900), spot(2000, 950)) is none
}
