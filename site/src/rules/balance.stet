// How far a floor's center of stiffness is from its center of weight, and whether that's too far.
//
// The measure is the eccentricity ratio: the offset between the two centers, divided by the elastic
// radius, which is √(the floor's stiffness against twisting / its stiffness in this direction).
// It's worked out exactly from the totals, so a ratio can't be rounded down to the limit.
import ./bracing { Bracing }
import ./coefficients { Percent, balance_limit, credit_step, least_credit }
import ./wall { Position, most_walls }

// The ratio is in thousandths, and is rounded up.
pub const largest_ratio = 9999

pub type Ratio = Int where 0 <= it <= largest_ratio

// A floor is `unbraced` in a direction if no wall counts there. It's `unrestrained` if next to
// nothing resists a twist, as when its walls are on just two lines that cross.
pub type Balance = measured(Ratio) | unbraced | unrestrained

pub fn Balance.is_within_limit(self) -> Bool { self is :measured(ratio) and ratio <= balance_limit }

// The square of the ratio, in millionths, is `offset_term` over `twist_term`. `own` is the bracing
// in the direction that's judged, and `cross` is that at right angles to it.
spec fn offset_term(own: Bracing, cross: Bracing, weight_at: Position) -> Int {
  lean = own.moment - own.stiffness * weight_at
  1000 * 1000 * lean * lean * max(cross.stiffness, 1)
}

spec fn twist_term(own: Bracing, cross: Bracing) -> Int {
  own.spread() * max(cross.stiffness, 1) + cross.spread() * own.stiffness
}

// The rule itself, with the fractions and the root cleared from ratio ≤ 0.150.
pub spec fn is_balanced(own: Bracing, cross: Bracing, weight_at: Position) -> Bool {
  is_held = own.stiffness > 0 and twist_term(own, cross) > 0
  is_held and offset_term(own, cross, weight_at) <= 150 * 150 * twist_term(own, cross)
}

// Whether this is the square root of the fraction, rounded up, or says that the root is too large.
spec fn Balance.is_root_of(self, numerator: Int, denominator: Int) -> Bool {
  :measured(ratio) = self
    else return self == :unrestrained and numerator > largest_ratio * largest_ratio * denominator

  numerator <= ratio * ratio * denominator
    and (ratio == 0 or (ratio - 1) * (ratio - 1) * denominator < numerator)
}

// What these walls add to the floor's stiffness against twisting, times their own stiffness.
fn spread(walls: Bracing) -> i128 {
  proved require walls.could_be_of(most_walls)
  claim result == walls.spread() and result.abs() <= 1 << 80
  claim never panics

  i128(walls.stiffness) * walls.second_moment - i128(walls.moment) * walls.moment
}

// The floor's stiffness against twisting, times `own.stiffness` and `divisor(cross)`.
fn twist(own: Bracing, cross: Bracing) -> i128 {
  proved require own.could_be_of(most_walls) and cross.could_be_of(most_walls)
  claim result == twist_term(own, cross) and result <= 1 << 120
  claim never panics

  spread(own) * divisor(cross) + spread(cross) * own.stiffness
}

// Where there are no walls there's no spread either, so any divisor will do.
fn divisor(walls: Bracing) -> Int { max(walls.stiffness, 1) }

fn root_rounded_up(square: Int) -> Int {
  require square >= 0
  claim result >= 0 and result * result >= square
  claim result == 0 or (result - 1) * (result - 1) < square

  root = square.isqrt()
  if root * root == square { root } else { root + 1 }
}

// The balance whose ratio is the square root of this fraction.
fn from_square(numerator: i128, denominator: i128) -> Balance {
  proved require 0 <= numerator <= 1 << 126 and 0 < denominator <= 1 << 120
  claim never panics
  claim result.is_within_limit() == (numerator <= balance_limit * balance_limit * denominator)
  claim result.is_root_of(numerator, denominator)

  square = (numerator + denominator - 1) / denominator
  if square > largest_ratio * largest_ratio { return :unrestrained }
  :measured(root_rounded_up(Int(square)))
}

// `weight_at` is the position of the center of weight, measured as the lines of `own` are.
pub fn measure(own: Bracing, cross: Bracing, weight_at: Position) -> Balance {
  proved require own.could_be_of(most_walls) and cross.could_be_of(most_walls)
  claim never panics
  claim result.is_within_limit() == is_balanced(own, cross, weight_at)
  claim if own.stiffness <= 0 {
    result == :unbraced
  } else if twist_term(own, cross) <= 0 {
    result == :unrestrained
  } else {
    result.is_root_of(offset_term(own, cross, weight_at), twist_term(own, cross))
  }

  if own.stiffness <= 0 { return :unbraced }
  resistance = twist(own, cross)
  if resistance <= 0 { return :unrestrained }

  lean = i128(own.moment) - i128(own.stiffness) * weight_at

  // These bounds keep the numerator within an i128.
  prove lean.abs() <= 1_000_000_000_000
  prove 0 <= lean * lean <= 1_000_000_000_000 * 1_000_000_000_000
  numerator = 1000 * 1000 * (lean * lean) * divisor(cross)
  from_square(numerator, resistance)
}

// The center of stiffness and the elastic radius, in millimeters. They're for people to read, and
// no verdict depends on them.
pub data Center { at: Int, radius: Int }

// Whether `at` is the whole number that's nearest to the fraction. A half is rounded up.
pub spec fn is_nearest(at: Int, numerator: Int, denominator: Int) -> Bool {
  (2 * at - 1) * denominator <= 2 * numerator < (2 * at + 1) * denominator
}

// The square of the radius is rounded down to a whole number, and then its root to the nearest.
pub spec fn is_radius(radius: Int, own: Bracing, cross: Bracing) -> Bool {
  square = twist_term(own, cross) / (own.stiffness * own.stiffness * max(cross.stiffness, 1))
  radius >= 0
    and (radius == 0 or (2 * radius - 1) * (2 * radius - 1) < 4 * square)
    and 4 * square < (2 * radius + 1) * (2 * radius + 1)
}

pub fn center(own: Bracing, cross: Bracing) -> Center? {
  proved require own.could_be_of(most_walls) and cross.could_be_of(most_walls)
  proved require own.spread() >= 0 and cross.spread() >= 0
  claim never panics
  claim (result is none) == (own.stiffness == 0)
  claim if result is some(it) { is_nearest(it.at, own.moment, own.stiffness) }
  claim if result is some(it) { is_radius(it.radius, own, cross) }

  if own.stiffness == 0 { return none }
  square = twist(own, cross) / (i128(own.stiffness) * own.stiffness * divisor(cross))

  // No second moment reaches 2^55, which keeps four times the square within an Int.
  prove own.spread() <= (1 << 55) * own.stiffness
  prove cross.spread() <= (1 << 55) * divisor(cross)
  Center {
    at: (2 * own.moment + own.stiffness) / (2 * own.stiffness),
    radius: ((4 * Int(square)).isqrt() + 1) / 2,
  }
}

// The share of its strength that a floor is credited with.
pub fn Balance.credit(self) -> Percent {
  claim (result == 100) == @is_within_limit()
  claim result >= 50

  // Each point that's lost buys another 0.006 of ratio, and no more are lost than that takes.
  spec covered = 150 + 6 * (100 - result)
  claim if self is :measured(it) and it <= 450 {
    it <= covered and (result == 100 or it > covered - 6)
  } else {
    result == 50
  }

  :measured(ratio) = self else return least_credit
  (100 - (ratio - balance_limit).ceil_div(credit_step)).clamp(least_credit, 100)
}
