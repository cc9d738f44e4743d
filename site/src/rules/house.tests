import random
import ../testing/floor_model { is_floor }
import ../testing/generators { random_outline }
import ../testing/houses { cut, sound_house_less, two_ls }

const cottage = House { ground: Outline { width: 10_000, depth: 6000 } }

// The upper floor covers the east half.
const two_floors = House {
  ..cottage,
  upper: UpperFloor {
    outline: Outline { width: 5000, depth: 6000 },
    corner: Point { x: 5000, y: 0 },
  },
}

test "a single floor carries its roof, at its middle" {
  // 60 m² × (1.30 + 0.60) kN/m² = 114 kN, and a fifth of that is 22.8 kN.
  expect cottage.load(:ground, :before)
    == Load { weight: 114_000, center: Point { x: 5000, y: 3000 } }
  expect cottage.demand(:ground, :before) == 22_800
}

test "an upper floor adds to the load below it, and draws the center its way" {
  // 114 kN at x = 5 m, and 30 m² × 2.8 kN/m² = 84 kN at x = 7.5 m, center at 6.0606 m.
  expect two_floors.load(:ground, :before)
    == Load { weight: 198_000, center: Point { x: 6061, y: 3000 } }
  expect two_floors.demand(:ground, :before) == 39_600
  expect two_floors.load(:upper, :before)
    == Load { weight: 57_000, center: Point { x: 2500, y: 3000 } }
  expect two_floors.demand(:upper, :before) == 15_960
}

test "the zone and the soil scale the demand" {
  expect House { ..cottage, zone: :z08, soil: :soft }.demand(:ground, :before) == 27_360
}

test "a new roof counts only after the work" {
  reroofed = House { ..cottage, new_roof: :light }
  expect reroofed.demand(:ground, :before) == 22_800
  expect reroofed.demand(:ground, :after) == 18_600
}

test "a wall has to be within its own floor" {
  place = Place { level: :upper, axis: :x, line: 6000, start: 4000, length: 1000 }
  expect two_floors.holds(place)
  expect not two_floors.holds(Place { ..place, length: 1001 })
  expect not two_floors.holds(Place { ..place, line: 6001 })
  expect not two_floors.holds(Place { ..place, axis: :y })
  expect not cottage.holds(place)
}

test "what's cut out weighs nothing, and moves the center" {
  // 41.405 m² × 1.9 kN/m² = 78.6695 kN.
  house = sound_house_less([cut(5460, 4550, 3640, 2730)]).house
  expect house.ground.area() == 41_405_000
  expect house.load(:ground, :before) == Load { weight: 78_670, center: Point { x: 3458, y: 2821 } }
  expect house.demand(:ground, :before) == 15_734
}

test "an upper floor loads the one below by its own true shape" {
  // 56.3108 m² × 1.9 kN/m² is at (4,068.2, 3,238.5), and 29.8116 m² × 2.8 at (4,853.3, 4,095).
  house = two_ls().house
  expect house.load(:ground, :before)
    == Load { weight: 106_991 + 83_473, center: Point { x: 4412, y: 3614 } }
  expect house.load(:upper, :before) == Load { weight: 56_643, center: Point { x: 3033, y: 2275 } }
}

test "the middle of an odd side is rounded down" {
  expect House { ground: Outline { width: 1821, depth: 29_999 } }.load(:ground, :before).center
    == Point { x: 910, y: 14_999 }
}

test "two floors' center is rounded once if there's a cut-out, and part by part if there's none" {
  upper = UpperFloor {
    outline: Outline { width: 2275, depth: 1820 },
    corner: Point { x: 179, y: 0 },
  }

  ground = Outline { width: 28_665, depth: 3640, cut_outs: [cut(455, 455, 14_105, 0)] }
  expect House { ground, upper }.load(:ground, :before).center.x == 13_612  // 13,612.03

  plain = House {
    ground: Outline { width: 27_755, depth: 3640 },
    upper: UpperFloor { ..upper, corner: Point { x: 38, y: 0 } },
  }

  expect plain.load(:ground, :before).center.x == 13_153  // 13,154.03
}

// A slow, plain model: a weight in newtons and its two moments, added up a half module at a time.
fn by_tiles(outline: Outline, corner: Point, per_square_meter: F64) -> (F64, F64, F64) {
  var weight = 0.0, about_west = 0.0, about_south = 0.0
  tile = 0.455 * 0.455 * per_square_meter
  for x in 0..outline.width by 455 {
    for y in 0..outline.depth by 455 {
      if not is_floor(outline, x + 1, y + 1) { continue }
      weight += tile
      about_west += tile * (F64(corner.x + x) + 227.5)
      about_south += tile * (F64(corner.y + y) + 227.5)
    }
  }

  (weight, about_west, about_south)
}

test "the ground floor's load is the model's, on generated shapes" {
  var rng = random.new(2), shaped = 0
  for _ in 0..2000 {
    corner = Point { x: rng.below(3000), y: rng.below(3000) }
    upper = UpperFloor { outline: random_outline(edit rng, 12), corner }
    house = House { ground: random_outline(edit rng, 40), upper }
    if house.has_overhang() { continue }

    // Two rectangles are rounded part by part, which has its own proof and the test above.
    if house.ground.cut_outs.is_empty() and upper.outline.cut_outs.is_empty() { continue }
    if house.ground.cut_outs.size > 1 and upper.outline.cut_outs.size > 1 { shaped += 1 }

    roofs = by_tiles(house.ground, Point { x: 0, y: 0 }, 1900.0)
    storey = by_tiles(upper.outline, corner, 2800.0)
    weight = roofs.0 + storey.0
    load = house.load(:ground, :before)
    expect -1e-6 < F64(load.weight) - weight < 2.0  // Each of the two is rounded up.
    expect (F64(load.center.x) - (roofs.1 + storey.1) / weight).abs() < 0.500001
    expect (F64(load.center.y) - (roofs.2 + storey.2) / weight).abs() < 0.500001
  }

  expect shaped >= 50
}
