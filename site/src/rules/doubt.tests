import ../testing/houses { bolted, new_plywood }
import ./house { House, Point, UpperFloor }
import ./shape { Outline }
import ./wall { Finding, Origin }

const short = Place { level: :ground, axis: :x, line: 1000, start: 1000, length: 599 }
const next = Place { ..short, start: 1599 }

const mud = Finding { construction: :mud, joints: :nails, decay: :sound }
const kept = Origin.existing(mud, :keep)

// The numbers of the walls that are in doubt, as found and then after the work.
fn in_doubt(entries: [(Place, Origin)]) -> List<List<Int>> {
  outline = Outline { width: 7280, depth: 7280 }
  upper = UpperFloor { outline, corner: Point { x: 0, y: 0 } }
  var survey = Survey(House { ground: outline, upper })
  for (place, origin) in entries { _ = survey.add_wall(place, origin) }
  Stage.all.map(stage => walls(survey, stage).map(wall => Int(wall.number)))
}

test "short walls meet at either end, across a gap or a step that's narrower than a post" {
  other =
    each(next, Place { ..next, start: 1703, line: 1104 }, Place { ..short, start: 297, line: 896 })
  expect in_doubt([(short, kept), (other, kept)]) == [[1, 2], [1, 2]]
}

test "a short wall raises no doubt if what's next to it is long, or isn't in line with it" {
  other = each(
    Place { ..next, length: 600 },
    Place { ..next, start: 1704 },
    Place { ..next, line: 1105 },
    Place { ..next, level: :upper },
    Place { ..next, axis: :y },
  )
  expect in_doubt([(short, kept), (other, kept)]) == [[], []]
}

test "a wall that's shorter than a post is wide doesn't meet itself" {
  expect in_doubt([(Place { ..short, length: 100 }, kept)]) == [[], []]
}

test "short walls meet only while both stand, whatever they're made of" {
  replaced = Origin.existing(mud, :replace(bolted(:plywood)))
  expect in_doubt([(short, kept), (next, replaced)]) == [[1, 2], [1, 2]]
  expect in_doubt([(short, kept), (next, :existing(mud, :remove))]) == [[1, 2], []]
  expect in_doubt([(short, kept), (next, new_plywood)]) == [[], [1, 2]]
}
