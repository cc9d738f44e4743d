// Nothing stands where there's no floor. These claims say so a square millimeter at a time, without
// the tests on rectangles that the page uses, and also say that nothing else is refused.
import ./house { House, UpperFloor }
import ./shape { Outline }
import ./squares { is_floor, is_floor_at, is_taken }
import ./survey { Survey }
import ./wall { Place, Wall }

// Whether there's floor on at least one side of this millimeter of the wall.
spec fn has_footing(outline: Outline, place: Place, at: Int) -> Bool {
  is_floor_at(outline, place.axis, at, place.line)
    or is_floor_at(outline, place.axis, at, place.line - 1)
}

// It makes no difference whether the wall is old, new or demolished.
pub proof fn every_wall_is_on_its_floor(survey: Survey, wall: Wall, at: Int) {
  require survey.walls.has(wall) and wall.place.start <= at < wall.place.start + wall.place.length

  claim survey.house.outline(wall.place.level) is some(it) and has_footing(it, wall.place, at)
}

pub proof fn a_wall_that_is_on_its_floor_is_held(house: House, outline: Outline, place: Place) {
  require house.outline(place.level) == outline and outline.is_allowed()
  require every at in place.start..place.start + place.length { has_footing(outline, place, at) }

  claim house.holds(place)

  // A wall that met a cut-out would lack its footing at the first millimeter that they share.
  prove every cut in outline.cut_outs {
    at = max(place.start, cut.start(place.axis))
    at >= place.end() or has_footing(outline, place, at)
  }
}

// `x` and `y` are measured on the upper floor.
spec fn hangs_at(house: House, upper: UpperFloor, x: Int, y: Int) -> Bool {
  is_floor(upper.outline, x, y)
    and not is_floor(house.ground, upper.corner.x + x, upper.corner.y + y)
}

pub proof fn the_upper_floor_is_over_floor(survey: Survey, upper: UpperFloor, x: Int, y: Int) {
  require survey.house.upper == upper

  claim not hangs_at(survey.house, upper, x, y)
}

pub proof fn an_upper_floor_that_is_over_floor_is_allowed(house: House, upper: UpperFloor) {
  require house.upper == upper and not house.has_flaw()
  require every x in 0..upper.outline.width {
    every y in 0..upper.outline.depth { not hangs_at(house, upper, x, y) }
  }

  claim not house.has_overhang()

  spec own = upper.outline
  spec corner = upper.corner
  has_floor_within(house, upper, own.width - 1, own.width, 0, own.depth)
  has_floor_within(house, upper, 0, own.width, own.depth - 1, own.depth)
  prove every cut in house.ground.cut_outs { not upper.is_over(cut) } by {
    has_floor_within(
      house,
      upper,
      max(cut.x - corner.x, 0),
      min(cut.end(:x) - corner.x, own.width),
      max(cut.y - corner.y, 0),
      min(cut.end(:y) - corner.y, own.depth),
    )
  }
}

// Unless a box on the upper floor is within one cut-out, it has a square of floor: at its southwest
// corner, or just past the cut-out that's there. That square then has ground floor under it.
proof fn has_floor_within(
  house: House,
  upper: UpperFloor,
  west: Int,
  east: Int,
  south: Int,
  north: Int,
) {
  require upper.outline.is_allowed()
  require 0 <= west and east <= upper.outline.width and 0 <= south and north <= upper.outline.depth
  require every x in 0..upper.outline.width {
    every y in 0..upper.outline.depth { not hangs_at(house, upper, x, y) }
  }

  spec first = upper.outline.cut_outs.first_where(cut => is_taken(cut, west, south))
  spec x = if first is some(cut) and cut.end(:x) < east { cut.end(:x) } else { west }
  spec y = if first is some(cut) and cut.end(:x) >= east { cut.end(:y) } else { south }
  claim if west < east and south < north and y < north {
    is_floor(house.ground, upper.corner.x + x, upper.corner.y + y)
  }
}
