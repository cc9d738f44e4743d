// How the page writes the survey's terms and figures.
import ./rules/balance { Balance }
import ./rules/coefficients { Roof }
import ./rules/shape { CutOut }
import ./rules/wall { Axis, Design, Finding, Level, Origin, Place, Wall, WallNumber }

pub table floor(level: Level) -> Str {
  :ground => "Ground floor"
  :upper  => "Upper floor"
}

pub table direction(axis: Axis) -> Str {
  :x => "east–west"
  :y => "north–south"
}

// The side of a floor that positions along this axis are measured from.
pub table edge(axis: Axis) -> Str {
  :x => "west"
  :y => "south"
}

pub fn check_name(level: Level, axis: Axis) -> Text { "{floor(level)}, {direction(axis)}" }

pub fn wall_name(number: WallNumber) -> Text { "W{number}" }

// Each floor numbers its own.
pub fn cut_out_name(index: Int) -> Text { "C{index + 1}" }

pub fn wall_names(walls: [Wall]) -> Text {
  walls.sorted_by(wall => wall.number).map(wall => wall_name(wall.number)).join(", ")
}

pub fn place(at: Place) -> Text {
  "{millimeters(at.length)} long, {millimeters(at.line)} from the {edge(at.axis.other())} side"
}

pub fn cut_out(cut: CutOut) -> Text {
  "{cut.width.with_commas()} × {millimeters(cut.depth)}, {cut.x.with_commas()} from west, {cut.y.with_commas()} from south"
}

pub const not_seen = "Not inspected"

pub fn finding(found: Finding) -> Text {
  if found == Finding {} { return not_seen }
  construction = found.construction?.label else "Construction not inspected"
  joints = found.joints?.label else "joints not inspected"
  decay = found.decay?.label else "decay not inspected"
  "{construction}, {joints.lower_ascii()}, {decay.lower_ascii()}"
}

fn design(plan: Design) -> Text {
  "{plan.construction.label}, {plan.joints.label}".lower_ascii()
}

pub fn work(origin: Origin) -> Text {
  match origin {
    :existing(_, :keep) => "Keep"
    :existing(_, :repair) => "Repair, and fit hold-down bolts"
    :existing(_, :replace(plan)) => "Replace with {design(plan)}"
    :existing(_, :remove) => "Demolish"
    :added(plan) => "Build in {design(plan)}"
  }
}

pub fn millimeters(length: Int) -> Text { "{length.with_commas()} mm" }

pub fn square_meters(square_millimeters: Int) -> Text {
  hundredths((square_millimeters + 5000) / 10_000)
}

pub fn area(square_millimeters: Int) -> Text { "{square_meters(square_millimeters)} m²" }

pub fn roof(kind: Roof) -> Text { "{kind.label}, {demand(kind.weight)} kN/m²" }

// Writes a count of hundredths, such as a score.
pub fn hundredths(count: Int) -> Text { "{count / 100}.{(count % 100).zero_pad(2)}" }

pub fn thousandths(count: Int) -> Text { "{count / 1000}.{(count % 1000).zero_pad(3)}" }

// Strength is rounded down and demand up, so that the figures never look safer than they are.
pub fn strength(newtons: Int) -> Text { hundredths(newtons / 10) }
pub fn demand(newtons: Int) -> Text { hundredths(newtons.ceil_div(10)) }

pub fn ratio(balance: Balance) -> Text {
  match balance {
    :measured(ratio) => thousandths(ratio)
    :unbraced => "unbraced"
    :unrestrained => "over 9.999"
  }
}

test "a strength that falls short of the demand is never written as equal to it" {
  expect (strength(22_801), demand(22_809)) == ("22.80", "22.81")
  expect (hundredths(7), thousandths(1050)) == ("0.07", "1.050")
}

test "a finding says which of its parts nobody has seen" {
  seen = Finding { construction: :mud, joints: :nails, decay: :sound }
  expect finding(seen) == "Mud wall, tenons and nails, sound"
  expect finding(Finding { ..seen, construction: none })
    == "Construction not inspected, tenons and nails, sound"
  expect finding(Finding { ..seen, joints: none }) == "Mud wall, joints not inspected, sound"
  expect finding(Finding { ..seen, decay: none })
    == "Mud wall, tenons and nails, decay not inspected"
  expect finding(Finding {}) == "Not inspected"
}
