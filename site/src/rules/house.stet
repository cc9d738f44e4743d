// The shape and weight of the house, and the force that an earthquake asks each floor to resist.
import json { Json }
import ./coefficients { Roof, Soil, Zone }
import ./shape { CutOut, Outline }
import ./squares
import ./wall { Axis, Level, Place, Position, Stage }

pub data Point { x: Position, y: Position }

pub fn Point.across(self, axis: Axis) -> Position {
  if axis == :x { @y } else { @x }
}

// `corner` is how far its southwest corner is set in from the ground floor's.
pub data UpperFloor { outline: Outline, corner: Point }

// `new_roof` is part of the proposed work, and is none if the roof stays.
pub data House {
  ground: Outline,
  upper: UpperFloor? = none,
  roof: Roof = :tile,
  new_roof: Roof? = none,
  zone: Zone = :z10,
  soil: Soil = :firm,
}

pub House is Json

pub fn House.has(self, level: Level) -> Bool { level == :ground or @upper is not none }

pub fn House.levels(self) -> List<Level> {
  claim every level: Level { result.has(level) == @has(level) }

  if @upper is none { [:ground] } else { [:ground, :upper] }
}

pub fn House.outline(self, level: Level) -> Outline? {
  if level == :ground { @ground } else { @upper?.outline }
}

// The result may break a rule. A floor that the house doesn't have is left alone.
pub fn House.with_cut_out(take self, level: Level, cut: CutOut) -> House {
  if level == :ground {
    @ground.cut_outs.push(cut)
  } else if edit @upper is some(upper) {
    upper.outline.cut_outs.push(cut)
  }

  self
}

pub fn House.has_flaw(self) -> Bool {
  claim result
    == not (@ground.is_allowed()
      and (@upper is none or @upper is some(it) and it.outline.is_allowed()))

  @ground.flaw() is not none or (@upper is some(upper) and upper.outline.flaw() is not none)
}

// Whether any part of this floor is over a cut-out of the floor below. Its own cut-outs never
// touch, so two of them can't clear one between them.
pub fn UpperFloor.is_over(self, below: CutOut) -> Bool {
  (west, east) = (max(below.x - @corner.x, 0), min(below.end(:x) - @corner.x, @outline.width))
  (south, north) = (max(below.y - @corner.y, 0), min(below.end(:y) - @corner.y, @outline.depth))
  west < east and south < north and not @outline.cut_outs.any(own => {
    own.x <= west and east <= own.end(:x) and own.y <= south and north <= own.end(:y)
  })
}

pub fn House.is_over_a_cut_out(self) -> Bool {
  @upper is some(upper) and @ground.cut_outs.any(cut => upper.is_over(cut))
}

pub fn House.has_overhang(self) -> Bool {
  claim result
    == (@is_over_a_cut_out()
      or (@upper is some(it)
        and not @ground.covers(it.corner.x + it.outline.width, it.corner.y + it.outline.depth)))

  upper = @upper else return false
  upper.corner.x + upper.outline.width > @ground.width
    or upper.corner.y + upper.outline.depth > @ground.depth
    or @is_over_a_cut_out()
}

pub fn House.cuts(self, place: Place) -> Bool {
  @outline(place.level) is some(outline) and outline.cuts(place)
}

// Whether the whole wall is on a floor that the house has.
pub fn House.holds(self, place: Place) -> Bool {
  spec far_end = place.start + place.length
  spec x = if place.axis == :x { far_end } else { place.line }
  spec y = if place.axis == :y { far_end } else { place.line }
  claim result == match place.level {
    :ground => @ground.covers(x, y) and not @ground.cuts(place)
    :upper => @upper is some(it) and it.outline.covers(x, y) and not it.outline.cuts(place)
  }

  outline = @outline(place.level) else return false
  place.end() <= outline.along(place.axis)
    and place.line <= outline.across(place.axis)
    and not outline.cuts(place)
}

pub fn House.roof_at(self, stage: Stage) -> Roof {
  claim if stage == :after and @new_roof is some(roof) { result == roof } else { result == @roof }

  if stage == :after { @new_roof else @roof } else { @roof }
}

// What a floor's walls carry: a weight in newtons, and its center, to the nearest millimeter.
pub data Load { weight: Int, center: Point }

// A weight in newtons, spread evenly over an outline.
fn weigh(outline: Outline, per_square_meter: Int) -> Int {
  proved require outline.is_allowed() and 0 < per_square_meter <= 3000
  claim never panics
  claim 0 < result <= 900 * per_square_meter

  proof squares.some_floor_is_left(outline, :x)
  (outline.area() * per_square_meter).ceil_div(1_000_000)
}

fn middle_of(outline: Outline) -> Point {
  proved require outline.is_allowed()

  Point { x: outline.middle(:x), y: outline.middle(:y) }
}

// The weight, in newtons, of the roof and the wall tops over an outline.
spec fn House.overhead(self, outline: Outline, stage: Stage) -> Int {
  per_square_meter = @roof_at(stage).weight + coefficients.wall_top_weight
  (outline.area() * per_square_meter).ceil_div(1_000_000)
}

// Whether the load is two weights together, and has its center within a millimeter of theirs. The
// first covers `outline`, and the second covers `part` of it.
spec fn Load.is_made_of(self, first: Int, outline: Outline, second: Int, part: UpperFloor) -> Bool {
  // These are twice the moments, since the middle of an odd side isn't a whole number.
  about_west = first * outline.width + second * (2 * part.corner.x + part.outline.width)
  about_south = first * outline.depth + second * (2 * part.corner.y + part.outline.depth)
  @weight == first + second
    and (2 * @weight * @center.x - about_west).abs() <= 2 * @weight
    and (2 * @weight * @center.y - about_south).abs() <= 2 * @weight
}

// The center of the roofs and the upper floor together, with nothing rounded on the way. `overhead`
// is the roofs' weight for each square meter.
fn joint_center(ground: Outline, overhead: Int, upper: UpperFloor, axis: Axis) -> Position {
  spec set_back = if axis == :x { upper.corner.x } else { upper.corner.y }
  proved require ground.is_allowed() and upper.outline.is_allowed() and 0 < overhead <= 3000
  proved require set_back + upper.outline.along(axis) <= ground.along(axis)
  claim never panics
  claim is_joint_center(result, ground, overhead, upper, axis)

  proof squares.some_floor_is_left(ground, axis)
  proof squares.some_floor_is_left(upper.outline, axis)
  (above, storey) = (upper.outline, coefficients.upper_floor_weight)
  weight = overhead * ground.area() + storey * above.area()
  moment_above = above.moment(axis) + 2 * upper.corner.across(axis.other()) * above.area()
  (overhead * ground.moment(axis) + storey * moment_above + weight) / (2 * weight)
}

// Whether `at` is within half a millimeter of that center. The moments are doubled.
spec fn is_joint_center(
  at: Int,
  ground: Outline,
  overhead: Int,
  upper: UpperFloor,
  axis: Axis,
) -> Bool {
  set_back = if axis == :x { upper.corner.x } else { upper.corner.y }
  (roofs, storey) = (overhead * ground.area(), 2800 * upper.outline.area())
  moment =
    overhead * ground.moment(axis) + 2800 * upper.outline.moment(axis) + 2 * set_back * storey
  (2 * at * (roofs + storey) - moment).abs() <= roofs + storey
}

// The roofs together cover the ground floor exactly once, however high each part is. So the ground
// floor carries a roof of its own size, and an upper floor draws the center toward its own.
pub fn House.load(self, level: Level, stage: Stage) -> Load {
  require @has(level) and not @has_flaw() and not @has_overhang()
  claim never panics
  claim 0 < result.weight <= 6_000_000
  claim if level == :ground and @upper is some(above) {
    storey = (above.outline.area() * coefficients.upper_floor_weight).ceil_div(1_000_000)
    per_square_meter = @roof_at(stage).weight + coefficients.wall_top_weight
    if @ground.cut_outs.is_empty() and above.outline.cut_outs.is_empty() {
      result.is_made_of(@overhead(@ground, stage), @ground, storey, above)
    } else {
      result.weight == @overhead(@ground, stage) + storey
        and is_joint_center(result.center.x, @ground, per_square_meter, above, :x)
        and is_joint_center(result.center.y, @ground, per_square_meter, above, :y)
    }
  } else {
    @outline(level) is some(own)
      and result.weight == @overhead(own, stage)
      and result.center.x == own.middle(:x)
      and result.center.y == own.middle(:y)
  }

  overhead = @roof_at(stage).weight + coefficients.wall_top_weight
  roofs = Load { weight: weigh(@ground, overhead), center: middle_of(@ground) }
  upper = @upper else return roofs
  middle = middle_of(upper.outline)
  if level == :upper {
    return Load { weight: weigh(upper.outline, overhead), center: middle }
  }

  storey = weigh(upper.outline, coefficients.upper_floor_weight)
  weight = roofs.weight + storey
  if not @ground.cut_outs.is_empty() or not upper.outline.cut_outs.is_empty() {
    (x, y) =
      (joint_center(@ground, overhead, upper, :x), joint_center(@ground, overhead, upper, :y))
    return Load { weight, center: Point { x, y } }
  }

  // Two rectangles have to keep the figures that they've always had, which come from the rounded
  // weights and middles. That can put the center just over a millimeter from the unrounded one.
  moment_x = roofs.weight * roofs.center.x + storey * (upper.corner.x + middle.x)
  moment_y = roofs.weight * roofs.center.y + storey * (upper.corner.y + middle.y)
  center = Point { x: (moment_x + weight / 2) / weight, y: (moment_y + weight / 2) / weight }
  proof rounding_stays_close(
    roofs.weight, @ground.width, storey, upper.corner.x, upper.outline.width,
  )
  proof rounding_stays_close(
    roofs.weight, @ground.depth, storey, upper.corner.y, upper.outline.depth,
  )
  Load { weight, center }
}

// The middles lose up to half a millimeter, and so does the division.
proof fn rounding_stays_close(first: Int, side: Int, second: Int, corner: Int, part: Int) {
  require first > 0 and second > 0 and side >= 0 and corner >= 0 and part >= 0

  spec weight = first + second
  spec moment = first * (side / 2) + second * (corner + part / 2)
  spec center = (moment + weight / 2) / weight
  spec exact = first * side + second * (2 * corner + part)
  claim (2 * weight * center - exact).abs() <= 2 * weight
}

// This is the load as it was worked out before floors had cut-outs. All that the other figures and
// the verdict take from a floor's shape is its load.
pub proof fn rectangles_keep_their_load(house: House, level: Level, stage: Stage) {
  require house.has(level) and not house.has_overhang()
  require house.ground.cut_outs.is_empty() and house.upper?.outline.cut_outs.is_empty() != false

  spec load = house.load(level, stage)
  spec overhead = house.roof_at(stage).weight + 600
  spec own = house.outline(level) else house.ground
  spec roofs = (own.width * own.depth * overhead).ceil_div(1_000_000)
  claim not house.has_flaw()
  claim if level == :ground and house.upper is some(above) {
    storey = (above.outline.width * above.outline.depth * 2800).ceil_div(1_000_000)
    about_west = roofs * (own.width / 2) + storey * (above.corner.x + above.outline.width / 2)
    about_south = roofs * (own.depth / 2) + storey * (above.corner.y + above.outline.depth / 2)
    load.weight == roofs + storey
      and load.center.x == (about_west + load.weight / 2) / load.weight
      and load.center.y == (about_south + load.weight / 2) / load.weight
  } else {
    load.weight == roofs and load.center.x == own.width / 2 and load.center.y == own.depth / 2
  }

  prove weigh(own, overhead) == roofs
  if house.upper is some(above) {
    prove weigh(above.outline, 2800)
      == (above.outline.width * above.outline.depth * 2800).ceil_div(1_000_000)
  }
}

pub fn shear(level: Level) -> Int {
  if level == :ground { coefficients.ground_floor_shear } else { coefficients.upper_floor_shear }
}

// The force that a floor has to resist in each direction, in newtons, rounded up.
pub fn House.demand(self, level: Level, stage: Stage) -> Int {
  require @has(level) and not @has_flaw() and not @has_overhang()
  spec share = if level == :ground {
    coefficients.ground_floor_shear
  } else {
    coefficients.upper_floor_shear
  }

  spec millionths = @load(level, stage).weight * share * @zone.factor * @soil.factor
  claim never panics
  claim result > 0
  claim (result - 1) * 1_000_000 < millionths <= result * 1_000_000

  weight = @load(level, stage).weight
  (weight * shear(level) * @zone.factor * @soil.factor).ceil_div(100 * 100 * 100)
}
