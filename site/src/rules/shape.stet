// The shape of one floor.
import ./wall { Axis, longest_side }

pub const shortest_side = 1820

pub type Side = Int where shortest_side <= it <= longest_side

// A floor is a rectangle. Its width runs along x, and its depth along y.
pub data Outline { width: Side, depth: Side }

pub fn Outline.along(self, axis: Axis) -> Side {
  if axis == :x { @width } else { @depth }
}

pub fn Outline.across(self, axis: Axis) -> Side {
  if axis == :x { @depth } else { @width }
}

pub spec fn Outline.covers(self, x: Int, y: Int) -> Bool { 0 <= x <= @width and 0 <= y <= @depth }

// In square millimeters.
pub fn Outline.area(self) -> Int { @width * @depth }
