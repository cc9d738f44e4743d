// How short a split may leave a piece. Each is judged by its own length, so both have to count.
import ./coefficients { shortest_brace, shortest_panel }
import ./survey { are_pieces_of }
import ./wall { Build, Finding, Origin, Stage, Wall }

// The least length of a piece, by the reason for it.
pub table LeastPiece | length: u16 {
  any_wall           | shortest_panel
  brace              | shortest_brace
  unrecorded         | shortest_brace
}

pub fn least_piece(origin: Origin) -> LeastPiece {
  claim result.length == if needs_long_pieces(origin) { 900 } else { 600 }

  match origin {
    :added(design) | :existing(_, :replace(design)) if design.construction.is_brace() => :brace
    :existing(found, _) if found.construction?.is_brace() == true => :brace
    :existing(found, _) if found.construction is none => :unrecorded
    else => :any_wall
  }
}

// The owner's rule: the wall is a brace, as found or after the work, or may turn out to be one.
pub spec fn needs_long_pieces(origin: Origin) -> Bool {
  (origin is :existing(found, _)
      and found.construction is none | some(:single_brace | :cross_brace))
    or (origin is :existing(_, :replace(design))
      and design.construction is :single_brace | :cross_brace)
    or (origin is :added(new) and new.construction is :single_brace | :cross_brace)
}

// The wall once its inspection is finished, if the parts that weren't seen turn out like this.
spec fn once_inspected(wall: Wall, rest: Build) -> Wall {
  :existing(found, work) = wall.origin else return wall
  finished = Finding {
    construction: found.construction else rest.construction,
    joints: found.joints else rest.joints,
    decay: found.decay else rest.decay,
  }

  Wall { ..wall, origin: :existing(finished, work) }
}

// The rounding is a newton, and one kN/rad.
spec fn add_up(whole: Wall, first: Wall, second: Wall, stage: Stage) -> Bool {
  0 <= whole.strength(stage) - first.strength(stage) - second.strength(stage) <= 1
    and 0 <= whole.stiffness(stage) - first.stiffness(stage) - second.stiffness(stage) <= 1
}

// Whether the pieces are worth the whole, as found and after the work, both now and whatever the
// rest of the inspection finds.
pub spec fn are_worth(whole: Wall, first: Wall, second: Wall) -> Bool {
  every stage: Stage {
    add_up(whole, first, second, stage) and every rest: Build {
      add_up(
        once_inspected(whole, rest),
        once_inspected(first, rest),
        once_inspected(second, rest),
        stage,
      )
    }
  }
}

proof fn pieces_that_count_add_up(whole: Wall, first: Wall, second: Wall, stage: Stage) {
  require are_pieces_of(whole, first, second)
  require if whole.build(stage) is some(build) {
    min(first.place.length, second.place.length) >= build.construction.shortest
  }

  claim add_up(whole, first, second, stage)
}

pub proof fn long_pieces_are_worth_the_whole(whole: Wall, first: Wall, second: Wall) {
  require are_pieces_of(whole, first, second)
  require min(first.place.length, second.place.length) >= least_piece(whole.origin).length

  claim are_worth(whole, first, second)

  prove every stage: Stage { add_up(whole, first, second, stage) } by {
    pieces_that_count_add_up(whole, first, second, stage)
  }

  // An inspection can't find a construction that needs longer pieces than these.
  prove every stage: Stage {
    every rest: Build {
      add_up(
        once_inspected(whole, rest),
        once_inspected(first, rest),
        once_inspected(second, rest),
        stage,
      )
    }
  } by {
    pieces_that_count_add_up(
      once_inspected(whole, rest),
      once_inspected(first, rest),
      once_inspected(second, rest),
      stage,
    )
  }
}
