// The house that a first visit opens with. Like many of its age, it has wide sliding doors to the
// south, and the easy walls to get at are on the north. The proposal makes just that mistake.
import ./rules/coefficients { Construction, Decay, Joints }
import ./rules/house { House, Point, UpperFloor }
import ./rules/shape { Outline }
import ./rules/survey { Survey }
import ./rules/wall { Axis, Design, Finding, Level, Origin, Place, Work }

const plywood = Design { construction: :plywood, joints: :hold_downs }
const rebuild = Work.replace(plywood)

fn seen(
  construction: Construction,
  joints: Joints,
  decay: Decay = :sound,
  work: Work = :keep,
) -> Origin {
  :existing(Finding { construction, joints, decay }, work)
}

// The numbers are in modules of 910 mm.
fn at(level: Level, axis: Axis, line: Int, start: Int, length: Int) -> Place {
  Place { level, axis, line: line * 910, start: start * 910, length: length * 910 }
}

fn walls() -> List<(Place, Origin)> {
  [
    (at(:ground, :x, 0, 0, 2), seen(:single_brace, :plates)),
    (at(:ground, :x, 0, 5, 1), seen(:mud, :nails)),
    (at(:ground, :x, 0, 9, 2), seen(:single_brace, :nails, decay: :partial)),
    (at(:ground, :x, 2, 7, 2), seen(:single_brace, :plates)),
    (at(:ground, :x, 4, 0, 2), seen(:mud, :nails)),
    (at(:ground, :x, 5, 8, 2), :existing(Finding {}, :keep)),
    (at(:ground, :x, 8, 0, 2), seen(:single_brace, :plates, work: rebuild)),
    (at(:ground, :x, 8, 4, 2), seen(:single_brace, :nails, decay: :partial, work: rebuild)),
    (at(:ground, :x, 8, 9, 2), seen(:single_brace, :nails, decay: :severe, work: rebuild)),
    (at(:ground, :y, 0, 0, 2), seen(:cross_brace, :plates)),
    (at(:ground, :y, 0, 5, 3), seen(:single_brace, :nails, work: :repair)),
    (at(:ground, :y, 3, 5, 3), seen(:mud, :nails)),
    (at(:ground, :y, 7, 0, 2), seen(:single_brace, :plates)),
    (at(:ground, :y, 8, 5, 2), seen(:lath, :nails)),
    (at(:ground, :y, 11, 0, 2), seen(:cross_brace, :plates)),
    (at(:ground, :y, 11, 5, 3), seen(:single_brace, :nails, work: :repair)),
    (at(:upper, :x, 0, 0, 2), seen(:single_brace, :plates)),
    (at(:upper, :x, 0, 6, 2), seen(:single_brace, :plates)),
    (at(:upper, :x, 6, 0, 2), seen(:single_brace, :plates)),
    (at(:upper, :x, 6, 5, 3), seen(:mud, :plates)),
    (at(:upper, :y, 0, 0, 3), seen(:single_brace, :plates)),
    (at(:upper, :y, 4, 4, 2), seen(:single_brace, :plates)),
    (at(:upper, :y, 8, 3, 3), seen(:single_brace, :plates)),
    (at(:ground, :x, 8, 7, 1), :added(plywood)),
  ]
}

fn build() -> Survey {
  upper = UpperFloor {
    outline: Outline { width: 7280, depth: 5460 },
    corner: Point { x: 2730, y: 1820 },
  }

  ground = Outline { width: 10_010, depth: 7280 }
  var survey = Survey(House { ground, upper, roof: :tile, new_roof: :light })
  for (place, origin) in walls() { _ = survey.add_wall(place, origin) }
  survey
}

pub fn survey() -> Survey {
  build() catch _ { panic("the example breaks a rule of surveys") }
}
