// What a split does to a wall's worth. Each piece is judged by its own length.
import ./coefficients { Construction }
import ./wall { Stage, Wall, shortest_wall }

// A construction that counts in the whole wall, as found or after the work, and wouldn't in one of
// its pieces. Of two, it's the one that needs more length. A split that's refused loses none.
pub fn lost_construction(wall: Wall, first_length: Int) -> Construction? {
  length = wall.place.length
  if not (shortest_wall <= first_length <= length - shortest_wall) { return none }
  shorter = min(first_length, length - first_length)
  Stage.all
    .filter_map(stage => wall.build(stage)?.construction)
    .filter(construction => shorter < construction.shortest <= length)
    .max_by(construction => construction.shortest)
}
