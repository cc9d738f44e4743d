// What each floor's walls carry, and the force that an earthquake asks them to resist.
part of house

// A weight in newtons, and its center in whole millimeters.
pub data Load { weight: Int, center: Point }

// The roofs together cover the ground floor exactly once, however high each part is. So every floor
// carries a roof of its own size, and the ground floor also carries any upper floor.
pub fn House.load(self, level: Level, stage: Stage) -> Load {
  require @has(level) and not @has_flaw() and not @has_overhang()
  claim never panics
  claim 0 < result.weight <= 6_000_000
  claim if level == :ground and @upper is some(above) {
    storey = (above.outline.area() * coefficients.upper_floor_weight).ceil_div(1_000_000)
    per_square_meter = @roof_at(stage).weight + coefficients.wall_top_weight
    if @ground.cut_outs.is_empty() and above.outline.cut_outs.is_empty() {
      result.is_made_of(@overhead(@ground, stage), @ground, storey, above)
    } else {
      result.weight == @overhead(@ground, stage) + storey
        and is_joint_center(result.center.x, @ground, per_square_meter, above, :x)
        and is_joint_center(result.center.y, @ground, per_square_meter, above, :y)
    }
  } else {
    @outline(level) is some(own)
      and result.weight == @overhead(own, stage)
      and result.center.x == own.middle(:x)
      and result.center.y == own.middle(:y)
  }

  overhead = @roof_at(stage).weight + coefficients.wall_top_weight
  if level == :ground and @upper is some(upper) {
    load_of_two_floors(@ground, overhead, upper)
  } else {
    own = @outline(level) else panic("the house has this floor")
    even_load(own, overhead)
  }
}

// In newtons, rounded up.
fn weigh(outline: Outline, per_square_meter: Int) -> Int {
  proved require outline.is_allowed() and 0 < per_square_meter <= 3000
  claim never panics
  claim 0 < result <= 900 * per_square_meter

  proof squares.some_floor_is_left(outline, :x)
  (outline.area() * per_square_meter).ceil_div(1_000_000)
}

// A weight that's spread evenly over an outline.
fn even_load(outline: Outline, per_square_meter: Int) -> Load {
  proved require outline.is_allowed() and 0 < per_square_meter <= 3000

  center = Point { x: outline.middle(:x), y: outline.middle(:y) }
  Load { weight: weigh(outline, per_square_meter), center }
}

// The roofs and the upper floor together. `overhead` is the roofs' weight for each square meter.
//
// Their center is rounded in one of two ways:
// - If neither floor has a cut-out, each part's weight and middle is rounded, and then the center.
// - Otherwise only the center is, so it's the nearest millimeter.
// Neither can stand in for the other. They can differ by a millimeter, which would change a saved
// survey's report, and could tip a balance that's at the limit.
fn load_of_two_floors(ground: Outline, overhead: Int, upper: UpperFloor) -> Load {
  proved require can_be_weighed(ground, overhead, upper)

  roofs = even_load(ground, overhead)
  storey = even_load(upper.outline, coefficients.upper_floor_weight)
  are_rectangles = ground.cut_outs.is_empty() and upper.outline.cut_outs.is_empty()
  center = if are_rectangles {
    proof rounding_stays_close(
      roofs.weight, ground.width, storey.weight, upper.corner.x, upper.outline.width,
    )
    proof rounding_stays_close(
      roofs.weight, ground.depth, storey.weight, upper.corner.y, upper.outline.depth,
    )
    center_of_rounded_parts(roofs, storey, upper.corner)
  } else {
    Point {
      x: nearest_center(ground, overhead, upper, :x),
      y: nearest_center(ground, overhead, upper, :y),
    }
  }

  Load { weight: roofs.weight + storey.weight, center }
}

spec fn can_be_weighed(ground: Outline, overhead: Int, upper: UpperFloor) -> Bool {
  ground.is_allowed()
    and upper.outline.is_allowed()
    and 0 < overhead <= 3000
    and ground.covers(upper.corner.x + upper.outline.width, upper.corner.y + upper.outline.depth)
}

// The storey's center is measured from its own `corner`. The answer can be just over a millimeter
// from the unrounded one.
fn center_of_rounded_parts(roofs: Load, storey: Load, corner: Point) -> Point {
  weight = roofs.weight + storey.weight
  about_west = roofs.weight * roofs.center.x + storey.weight * (corner.x + storey.center.x)
  about_south = roofs.weight * roofs.center.y + storey.weight * (corner.y + storey.center.y)
  Point { x: (about_west + weight / 2) / weight, y: (about_south + weight / 2) / weight }
}

// Nothing is rounded on the way.
fn nearest_center(ground: Outline, overhead: Int, upper: UpperFloor, axis: Axis) -> Position {
  spec set_back = if axis == :x { upper.corner.x } else { upper.corner.y }
  proved require ground.is_allowed() and upper.outline.is_allowed() and 0 < overhead <= 3000
  proved require set_back + upper.outline.along(axis) <= ground.along(axis)
  claim never panics
  claim is_joint_center(result, ground, overhead, upper, axis)

  proof squares.some_floor_is_left(ground, axis)
  proof squares.some_floor_is_left(upper.outline, axis)
  (above, storey) = (upper.outline, coefficients.upper_floor_weight)
  weight = overhead * ground.area() + storey * above.area()
  moment_above = above.moment(axis) + 2 * upper.corner.across(axis.other()) * above.area()
  (overhead * ground.moment(axis) + storey * moment_above + weight) / (2 * weight)
}

pub fn shear(level: Level) -> Int {
  if level == :ground { coefficients.ground_floor_shear } else { coefficients.upper_floor_shear }
}

// The force that a floor has to resist in each direction, in newtons, rounded up.
pub fn House.demand(self, level: Level, stage: Stage) -> Int {
  require @has(level) and not @has_flaw() and not @has_overhang()
  spec share = if level == :ground {
    coefficients.ground_floor_shear
  } else {
    coefficients.upper_floor_shear
  }

  spec millionths = @load(level, stage).weight * share * @zone.factor * @soil.factor
  claim never panics
  claim result > 0
  claim (result - 1) * 1_000_000 < millionths <= result * 1_000_000

  weight = @load(level, stage).weight
  (weight * shear(level) * @zone.factor * @soil.factor).ceil_div(100 * 100 * 100)
}

// The rest of this file is for the claims. It says the sums again, so that a slip can't change
// both.

// The weight, in newtons, of the roof and the wall tops over an outline.
spec fn House.overhead(self, outline: Outline, stage: Stage) -> Int {
  per_square_meter = @roof_at(stage).weight + coefficients.wall_top_weight
  (outline.area() * per_square_meter).ceil_div(1_000_000)
}

// Whether the load is two weights together, and has its center within a millimeter of theirs. The
// first covers `outline`, and the second covers `part` of it.
spec fn Load.is_made_of(self, first: Int, outline: Outline, second: Int, part: UpperFloor) -> Bool {
  // These are twice the moments, since the middle of an odd side isn't a whole number.
  about_west = first * outline.width + second * (2 * part.corner.x + part.outline.width)
  about_south = first * outline.depth + second * (2 * part.corner.y + part.outline.depth)
  @weight == first + second
    and (2 * @weight * @center.x - about_west).abs() <= 2 * @weight
    and (2 * @weight * @center.y - about_south).abs() <= 2 * @weight
}

// Whether `at` is within half a millimeter of the center of the roofs and the upper floor together.
// The moments are doubled.
spec fn is_joint_center(
  at: Int,
  ground: Outline,
  overhead: Int,
  upper: UpperFloor,
  axis: Axis,
) -> Bool {
  set_back = if axis == :x { upper.corner.x } else { upper.corner.y }
  (roofs, storey) = (overhead * ground.area(), 2800 * upper.outline.area())
  moment =
    overhead * ground.moment(axis) + 2800 * upper.outline.moment(axis) + 2 * set_back * storey
  (2 * at * (roofs + storey) - moment).abs() <= roofs + storey
}

// The middles lose up to half a millimeter, and so does the division.
proof fn rounding_stays_close(first: Int, side: Int, second: Int, corner: Int, part: Int) {
  require first > 0 and second > 0 and side >= 0 and corner >= 0 and part >= 0

  spec weight = first + second
  spec moment = first * (side / 2) + second * (corner + part / 2)
  spec center = (moment + weight / 2) / weight
  spec exact = first * side + second * (2 * corner + part)
  claim (2 * weight * center - exact).abs() <= 2 * weight
}

// This pins the load of a house without cut-outs to the newton and the millimeter. All that the
// other figures and the verdict take from a floor's shape is its load.
pub proof fn rectangles_keep_their_load(house: House, level: Level, stage: Stage) {
  require house.has(level) and not house.has_overhang()
  require house.ground.cut_outs.is_empty() and house.upper?.outline.cut_outs.is_empty() != false

  spec load = house.load(level, stage)
  spec overhead = house.roof_at(stage).weight + 600
  spec own = house.outline(level) else house.ground
  spec roofs = (own.width * own.depth * overhead).ceil_div(1_000_000)
  claim not house.has_flaw()
  claim if level == :ground and house.upper is some(above) {
    storey = (above.outline.width * above.outline.depth * 2800).ceil_div(1_000_000)
    about_west = roofs * (own.width / 2) + storey * (above.corner.x + above.outline.width / 2)
    about_south = roofs * (own.depth / 2) + storey * (above.corner.y + above.outline.depth / 2)
    load.weight == roofs + storey
      and load.center.x == (about_west + load.weight / 2) / load.weight
      and load.center.y == (about_south + load.weight / 2) / load.weight
  } else {
    load.weight == roofs and load.center.x == own.width / 2 and load.center.y == own.depth / 2
  }

  prove weigh(own, overhead) == roofs
  if house.upper is some(above) {
    prove weigh(above.outline, 2800)
      == (above.outline.width * above.outline.depth * 2800).ceil_div(1_000_000)
  }
}
