// A slow, plain model of a floor. It shares no code with the rules that it checks.
import ../rules/shape { Outline }

// Whether a point that's on no edge is on the floor.
pub fn is_floor(outline: Outline, x: Int, y: Int) -> Bool {
  0 < x < outline.width
    and 0 < y < outline.depth
    and not outline.cut_outs.any(it => it.x < x < it.x + it.width and it.y < y < it.y + it.depth)
}
