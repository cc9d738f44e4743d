import ../rules/house { House }
import ../rules/shape { Outline }
import ../rules/wall { Design, Length, Place, Position, Wall }

data Sketch { axis: Axis, line: Position, length: Length, design: Design }

fn stiffness_of(walls: [Wall]) -> F64 { walls.sum(wall => F64(wall.stiffness(:after))) }

fn mean_line(walls: [Wall]) -> F64 {
  walls.sum(wall => F64(wall.stiffness(:after)) * F64(wall.place.line)) / stiffness_of(walls)
}

fn twisting(walls: [Wall]) -> F64 {
  if stiffness_of(walls) == 0.0 { return 0.0 }
  center = mean_line(walls)
  walls.sum(wall => {
    distance = F64(wall.place.line) - center
    F64(wall.stiffness(:after)) * distance * distance
  })
}

fn number_in(shown: Cell) -> F64 {
  shown.text.replace(",", "").to_float() else panic("{shown.text} isn't a number")
}

test "the working has the textbook's center, offset and radius, on the largest floor" (
  sketches: List<Sketch>,
) {
  var survey = Survey(House { ground: Outline { width: 30_000, depth: 30_000 } })
  for it in sketches {
    place = Place { level: :ground, axis: it.axis, line: it.line, start: 0, length: it.length }
    _ = survey.add_wall(place, :added(it.design)) catch :overlaps(_) { continue }
  }

  working = balance_working(survey).rows
  for (axis, row) in [(Axis.x, working[1]), (Axis.y, working[3])] {
    own = survey.walls.filter(wall => wall.place.axis == axis)
    cross = survey.walls.filter(wall => wall.place.axis != axis)
    if stiffness_of(own) == 0.0 {
      expect row[4..7].all(it => it.text == "–")
      continue
    }

    [weight, center, offset, radius] = row[3..7].map(number_in) else panic("there are four cells")
    expect weight == 15_000.0 and offset == (center - weight).abs()
    expect (center - mean_line(own)).abs() < 0.5 + 1e-6

    // The radius's square is rounded down first, which takes off up to one square millimeter.
    square = (twisting(own) + twisting(cross)) / stiffness_of(own)
    expect max(square - 1.0, 0.0).sqrt() - 0.5 - 1e-6 < radius < square.sqrt() + 0.5 + 1e-6
  }
}
