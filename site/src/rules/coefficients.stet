// Every coefficient that the survey uses. They are samples, loosely modeled on Japan's general
// diagnosis for timber houses, and aren't taken from any standard.
import json { Json }

pub type Percent = Int where 0 <= it <= 100

// Strength is in newtons for each meter of wall, and stiffness in kN/rad for each meter. A wall
// that's under `shortest` millimeters long is too slender to brace anything.
pub table Construction | label: Str            | strength: u16 | stiffness: u16 | shortest: u16 {
  lath                 | "Lath and plaster"    | 800           | 130            | 600
  gypsum               | "Gypsum board"        | 1100          | 200            | 600
  mud                  | "Mud wall"            | 2400          | 360            | 600
  single_brace         | "Single brace"        | 3200          | 480            | 900
  cross_brace          | "Cross brace"         | 6400          | 960            | 900
  plywood              | "Plywood, one face"   | 5200          | 860            | 600
  double_plywood       | "Plywood, both faces" | 10000         | 1720           | 600
}

// A wall is only as good as what holds its posts to the sill and the beam.
pub table Joints | label: Str         | factor: Percent {
  hold_downs     | "Hold-down bolts"  | 100
  plates         | "Steel plates"     | 80
  nails          | "Tenons and nails" | 60
}

pub table Decay | label: Str     | factor: Percent {
  sound         | "Sound"        | 100
  partial       | "Some decay"   | 70
  severe        | "Severe decay" | 30
}

pub Construction is Json
pub Joints is Json
pub Decay is Json
