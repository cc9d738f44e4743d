// The house's floors, roof and site, and the rules for its shape. load.stet weighs it.
import json { Json }
import ./coefficients { Roof, Soil, Zone }
import ./shape { CutOut, Outline }
import ./squares
import ./wall { Axis, Level, Place, Position, Stage }

part load

pub data Point { x: Position, y: Position }

pub fn Point.across(self, axis: Axis) -> Position {
  if axis == :x { @y } else { @x }
}

// `corner` is how far its southwest corner is set in from the ground floor's.
pub data UpperFloor { outline: Outline, corner: Point }

// `new_roof` is part of the proposed work, and is none if the roof stays.
pub data House {
  ground: Outline,
  upper: UpperFloor? = none,
  roof: Roof = :tile,
  new_roof: Roof? = none,
  zone: Zone = :z10,
  soil: Soil = :firm,
}

pub House is Json

pub fn House.has(self, level: Level) -> Bool { level == :ground or @upper is not none }

pub fn House.levels(self) -> List<Level> {
  claim every level: Level { result.has(level) == @has(level) }

  if @upper is none { [:ground] } else { [:ground, :upper] }
}

pub fn House.outline(self, level: Level) -> Outline? {
  if level == :ground { @ground } else { @upper?.outline }
}

// The result may break a rule. A floor that the house doesn't have is left alone.
pub fn House.with_cut_out(take self, level: Level, cut: CutOut) -> House {
  if level == :ground {
    @ground.cut_outs.push(cut)
  } else if edit @upper is some(upper) {
    upper.outline.cut_outs.push(cut)
  }

  self
}

pub fn House.has_flaw(self) -> Bool {
  claim result
    == not (@ground.is_allowed()
      and (@upper is none or @upper is some(it) and it.outline.is_allowed()))

  @ground.flaw() is not none or (@upper is some(upper) and upper.outline.flaw() is not none)
}

// Whether any part of this floor is over a cut-out of the floor below. Its own cut-outs never
// touch, so two of them can't clear one between them.
pub fn UpperFloor.is_over(self, below: CutOut) -> Bool {
  (west, east) = (max(below.x - @corner.x, 0), min(below.end(:x) - @corner.x, @outline.width))
  (south, north) = (max(below.y - @corner.y, 0), min(below.end(:y) - @corner.y, @outline.depth))
  west < east and south < north and not @outline.cut_outs.any(own => {
    own.x <= west and east <= own.end(:x) and own.y <= south and north <= own.end(:y)
  })
}

pub fn House.is_over_a_cut_out(self) -> Bool {
  @upper is some(upper) and @ground.cut_outs.any(cut => upper.is_over(cut))
}

pub fn House.has_overhang(self) -> Bool {
  claim result
    == (@is_over_a_cut_out()
      or (@upper is some(it)
        and not @ground.covers(it.corner.x + it.outline.width, it.corner.y + it.outline.depth)))

  upper = @upper else return false
  upper.corner.x + upper.outline.width > @ground.width
    or upper.corner.y + upper.outline.depth > @ground.depth
    or @is_over_a_cut_out()
}

pub fn House.cuts(self, place: Place) -> Bool {
  @outline(place.level) is some(outline) and outline.cuts(place)
}

// Whether the whole wall is on a floor that the house has.
pub fn House.holds(self, place: Place) -> Bool {
  spec far_end = place.start + place.length
  spec x = if place.axis == :x { far_end } else { place.line }
  spec y = if place.axis == :y { far_end } else { place.line }
  claim result == match place.level {
    :ground => @ground.covers(x, y) and not @ground.cuts(place)
    :upper => @upper is some(it) and it.outline.covers(x, y) and not it.outline.cuts(place)
  }

  outline = @outline(place.level) else return false
  place.end() <= outline.along(place.axis)
    and place.line <= outline.across(place.axis)
    and not outline.cuts(place)
}

pub fn House.roof_at(self, stage: Stage) -> Roof {
  claim if stage == :after and @new_roof is some(roof) { result == roof } else { result == @roof }

  if stage == :after { @new_roof else @roof } else { @roof }
}
