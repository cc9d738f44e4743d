// What a split does to a wall's worth. Each piece is judged by its own length.
import ./coefficients { Construction }
import ./survey { are_pieces_of }
import ./wall { Build, Finding, Stage, Wall, shortest_wall }

// A construction that counts in the whole wall, as found or after the work, and wouldn't in one of
// its pieces. Of two, it's the one that needs more length. A split that's refused loses none.
pub fn lost_construction(wall: Wall, first_length: Int) -> Construction? {
  length = wall.place.length
  if not (shortest_wall <= first_length <= length - shortest_wall) { return none }
  shorter = min(first_length, length - first_length)
  Stage.all
    .filter_map(stage => wall.build(stage)?.construction)
    .filter(construction => shorter < construction.shortest <= length)
    .max_by(construction => construction.shortest)
}

// No split makes a wall stronger or stiffer. One that isn't warned of costs it no more than the
// rounding, which is a newton, and one kN/rad.
pub proof fn the_pieces_are_worth_the_whole(whole: Wall, first: Wall, second: Wall, stage: Stage) {
  require are_pieces_of(whole, first, second)

  spec lost_strength = whole.strength(stage) - first.strength(stage) - second.strength(stage)
  spec lost_stiffness = whole.stiffness(stage) - first.stiffness(stage) - second.stiffness(stage)
  claim lost_strength >= 0 and lost_stiffness >= 0
  claim if lost_construction(whole, first.place.length) is none {
    lost_strength <= 1 and lost_stiffness <= 1
  }
}

// The wall once its inspection is finished, if the parts that weren't seen turn out like this.
spec fn once_inspected(wall: Wall, rest: Build) -> Wall {
  :existing(found, work) = wall.origin else return wall
  finished = Finding {
    construction: found.construction else rest.construction,
    joints: found.joints else rest.joints,
    decay: found.decay else rest.decay,
  }

  Wall { ..wall, origin: :existing(finished, work) }
}

// The rounding is a newton, and one kN/rad.
spec fn add_up(whole: Wall, first: Wall, second: Wall, stage: Stage) -> Bool {
  0 <= whole.strength(stage) - first.strength(stage) - second.strength(stage) <= 1
    and 0 <= whole.stiffness(stage) - first.stiffness(stage) - second.stiffness(stage) <= 1
}

// Whether the pieces are worth the whole, as found and after the work, both now and whatever the
// rest of the inspection finds.
pub spec fn are_worth(whole: Wall, first: Wall, second: Wall) -> Bool {
  every stage: Stage {
    add_up(whole, first, second, stage) and every rest: Build {
      add_up(
        once_inspected(whole, rest),
        once_inspected(first, rest),
        once_inspected(second, rest),
        stage,
      )
    }
  }
}
