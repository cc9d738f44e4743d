// The walls and houses that the tests share.
import ../rules/coefficients { Construction }
import ../rules/house { House, Point, UpperFloor }
import ../rules/shape { CutOut, Outline }
import ../rules/survey { Survey }
import ../rules/wall { Axis, Design, Finding, Origin, Place, Work }

pub fn wall_at(axis: Axis, line: Int, start: Int, length: Int) -> Place {
  Place { level: :ground, axis, line, start, length }
}

// A place on the sound house's north side.
pub fn north(start: Int, length: Int) -> Place { wall_at(:x, 7280, start, length) }

pub const sound_plywood = Finding { construction: :plywood, joints: :hold_downs, decay: :sound }
pub const unseen = Origin.existing(Finding {}, :keep)
pub const new_plywood = Origin.added(bolted(:plywood))

pub fn bolted(construction: Construction) -> Design { Design { construction, joints: :hold_downs } }

// An old wall that was found sound, with hold-down bolts.
pub fn inspected(construction: Construction, work: Work = :keep) -> Origin {
  :existing(Finding { ..sound_plywood, construction }, work)
}

// A house that passes as found. W1 to W4 are its south, north, west and east walls, and each holds
// 14.196 kN. The demand is 25.175 kN.
pub fn sound_house() -> Survey {
  ground = Outline { width: 9100, depth: 7280 }
  var survey = Survey(House { ground, roof: :tile })
  for axis in Axis.all {
    for line in [0, Int(ground.across(axis))] {
      _ = survey.add_wall(wall_at(axis, line, 0, 2730), :existing(sound_plywood, :keep))
    }
  }

  survey
}

// The sound house with more walls, from W5 on.
pub fn house_with(walls: [(Place, Origin)]) -> Survey {
  var survey = sound_house()
  for (place, origin) in walls { _ = survey.add_wall(place, origin) }
  survey
}

pub fn on_soft_soil(take survey: Survey) -> Survey {
  survey.change_house(House { ..survey.house, soil: :soft })
  survey
}

// The case that the brief is about. The only work is a new wall on the north side, which leaves the
// house more than strong enough, and over the balance limit.
pub fn overbraced_house() -> Survey { house_with([(north(2730, 1820), new_plywood)]) }

// The arguments are in the form's order: the size, and then the position.
pub fn cut(width: Int, depth: Int, x: Int, y: Int) -> CutOut { CutOut { x, y, width, depth } }

pub fn sound_house_less(cut_outs: [CutOut]) -> Survey {
  var survey = sound_house()
  survey.change_house(House { ..survey.house, ground: Outline { ..survey.house.ground, cut_outs } })
  survey
}

// Its northeast corner is cut out.
pub fn small_l() -> Survey { sound_house_less([cut(3640, 2730, 5460, 4550)]) }

// Both of its floors are Ls, and the upper one is set back to the northeast.
pub fn two_ls() -> Survey {
  var survey = small_l()
  outline = Outline { width: 7280, depth: 5460, cut_outs: [cut(3640, 2730, 3640, 2730)] }
  survey.change_house(House {
    ..survey.house,
    upper: UpperFloor { outline, corner: Point { x: 1820, y: 1820 } },
  })

  survey
}
