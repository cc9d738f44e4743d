// A word or a figure on a plan, in the drawing's units.

// The most room that text takes, which is in the report and on a phone.
pub const line_height = 22.0
pub const digit_width = 12.0
const letter_width = 20.0

// The part of a label that's at its `x`, and how far its middle is from there, in widths.
pub table Anchor | to_middle: F64 {
  start          | 0.5
  middle         | 0.0
  end            | -0.5
}

pub data Label { text: Text, x: F64, y: F64, anchor: Anchor }

// It allows for a letter and then digits, as in "W12".
fn Label.width(self) -> F64 { letter_width + digit_width * F64(@text.size - 1) }

fn Label.middle(self) -> F64 { @x + @anchor.to_middle * @width() }

// This is negative if they overlap.
pub fn gap(a: Label, b: Label) -> F64 {
  across = (a.middle() - b.middle()).abs() - (a.width() + b.width()) / 2.0
  max(across, (a.y - b.y).abs() - line_height)
}
