// Every coefficient that the survey uses. They are samples, loosely modeled on Japan's general
// diagnosis for timber houses, and aren't taken from any standard.
import json { Json }

pub type Percent = Int where 0 <= it <= 100

// A wall that's under this many millimeters long is too slender to count. Every construction that
// isn't a diagonal brace is a panel.
pub const shortest_panel = 600
pub const shortest_brace = 900

// Strength is in newtons for each meter of wall, and stiffness in kN/rad for each meter.
pub table Construction | label: Str         | strength: u16 | stiffness: u16 | shortest: u16 {
  lath                 | "Lath and plaster" | 800           | 130            | shortest_panel
  gypsum               | "Gypsum board"     | 1100          | 200            | shortest_panel
  mud                  | "Mud wall"         | 2400          | 360            | shortest_panel
  single_brace         | "Single brace"     | 3200          | 480            | shortest_brace
  cross_brace          | "Cross brace"      | 6400          | 960            | shortest_brace
  plywood              | "Plywood"          | 5200          | 860            | shortest_panel
  double_plywood       | "Double plywood"   | 10000         | 1720           | shortest_panel
}

pub fn Construction.is_brace(self) -> Bool { @shortest == shortest_brace }

// The balance is judged by stiffness and the score by strength, so a slip of a digit in either
// column would let a lopsided house look balanced.
claim every it: Construction {
  5 * Int(it.stiffness) <= it.strength <= 7 * Int(it.stiffness)
}

// A wall is only as good as what holds its posts to the sill and the beam.
pub table Joints | label: Str         | factor: Percent {
  hold_downs     | "Hold-down bolts"  | 100
  plates         | "Steel plates"     | 80
  nails          | "Tenons and nails" | 60
}

pub table Decay | label: Str     | factor: Percent {
  sound         | "Sound"        | 100
  partial       | "Some decay"   | 70
  severe        | "Severe decay" | 30
}

// Weights are in newtons for each square meter of floor.
pub table Roof | label: Str          | weight: u16 {
  light        | "Metal or slate"    | 950
  tile         | "Clay tile"         | 1300
  mud_tile     | "Tile on a mud bed" | 2400
}

// The upper half of the walls under a roof shakes along with it.
pub const wall_top_weight = 600

// What an upper floor adds to the load below it: its own floor, walls and contents.
pub const upper_floor_weight = 2800

// The sideways force on a floor's walls, as a percentage of the weight that they carry. The top of
// a house whips, so the upper floor's is higher.
pub const ground_floor_shear = 20
pub const upper_floor_shear = 28

pub table Zone | label: Str | factor: Percent {
  z10          | "Z = 1.0"  | 100
  z09          | "Z = 0.9"  | 90
  z08          | "Z = 0.8"  | 80
  z07          | "Z = 0.7"  | 70
}

// This factor is a percentage too.
pub table Soil | label: Str  | factor: u8 {
  firm         | "Ordinary"  | 100
  soft         | "Very soft" | 150
}

// The largest eccentricity ratio that counts as balanced, in thousandths.
pub const balance_limit = 150

// Past the limit, a floor's weak side gives way first. So the share of its strength that's credited
// falls by a point for each `credit_step` thousandths, down to `least_credit` percent.
pub const credit_step = 6
pub const least_credit = 50

pub Construction is Json
pub Joints is Json
pub Decay is Json
