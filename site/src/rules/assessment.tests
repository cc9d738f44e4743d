import ../testing/houses { bolted }
import ./coefficients { Roof }
import ./house { House, Point, UpperFloor }
import ./shape { Outline }
import ./wall { Finding, Origin, Place, Wall }

const outline = Outline { width: 8000, depth: 8000 }
const sound_brace = Finding { construction: :single_brace, joints: :hold_downs, decay: :sound }

// A square house with a light roof, whose demand is 19.84 kN. W1 to W4 are the south, north, west
// and east walls, and each holds 6.4 kN.
fn square() -> Survey {
  var survey = Survey(House { ground: outline, roof: :light })
  for axis in Axis.all {
    for line in [0, 8000] {
      place = Place { level: :ground, axis, line, start: 0, length: 2000 }
      _ = survey.add_wall(place, :existing(sound_brace, :keep))
    }
  }

  survey
}

fn rebuild(edit survey: Survey, numbers: [Int]) {
  for number in numbers {
    wall = survey.wall(number) else panic("there's no such wall")
    survey.change_wall(Wall { ..wall, origin: :existing(sound_brace, :replace(bolted(:plywood))) })
  }
}

test "strengthening one side is flagged, and strengthening all four passes" {
  var survey = square()
  expect verdict(survey, :after) == :weak
  rebuild(edit survey, [2])
  expect check(survey, :ground, :x, :after).bracing.strength == 6400 + 10_400
  expect verdict(survey, :after) == :stronger_but_lopsided
  rebuild(edit survey, [1, 3, 4])
  expect verdict(survey, :after) == :sound
  expect verdict(survey, :before) == :weak
}

test "strength on one floor doesn't excuse a lack of balance on another" {
  var survey = square()
  survey.change_house(House {
    ..survey.house,
    upper: UpperFloor { outline, corner: Point { x: 0, y: 0 } },
  })

  expect verdict(survey, :after) == :lopsided
  rebuild(edit survey, [1, 2, 3, 4])
  expect verdict(survey, :after) == :stronger_but_lopsided
}

test "a house with no walls has no verdict" {
  expect verdict(Survey(House { ground: outline }), each(Stage.before, Stage.after)) == :no_walls
}

// The textbook's own steps, in floats: find the centers, and then add up the squared distances.
fn plain_ratio(survey: Survey, level: Level, axis: Axis, stage: Stage) -> F64? {
  var twisting = 0.0, own_stiffness = 0.0, own_center = 0.0
  for direction in Axis.all {
    walls = survey.walls.filter(wall => wall.place.level == level and wall.place.axis == direction)
    stiffness = F64(walls.sum(wall => Int(wall.stiffness(stage))))
    if stiffness == 0.0 { continue }

    center = F64(walls.sum(wall => Int(wall.stiffness(stage)) * wall.place.line)) / stiffness
    for wall in walls {
      distance = F64(wall.place.line) - center
      twisting += F64(wall.stiffness(stage)) * distance * distance
    }

    if direction == axis { (own_stiffness, own_center) = (stiffness, center) }
  }

  if own_stiffness == 0.0 or twisting == 0.0 { return none }
  weight = survey.house.load(level, stage).center
  offset = own_center - F64(if axis == :x { weight.y } else { weight.x })
  offset.abs() / (twisting / own_stiffness).sqrt()
}

type Module = Int where 0 <= it <= 6
data Sketch { level: Level, axis: Axis, line: Module, start: Module, origin: Origin }

fn Sketch.place(self) -> Place {
  Place { level: @level, axis: @axis, line: @line * 910, start: @start * 910, length: 910 }
}

test "the ratio is the textbook's, rounded up" (
  sketches: List<Sketch>,
  new_roof: Roof?,
  stage: Stage,
) {
  upper = UpperFloor {
    outline: Outline { width: 6370, depth: 6370 },
    corner: Point { x: 910, y: 0 },
  }

  var survey = Survey(House { ground: outline, upper, new_roof })
  for it in sketches {
    _ = survey.add_wall(it.place(), it.origin) catch :overlaps(_) { continue }
  }

  for found in checks(survey, stage) {
    plain = plain_ratio(survey, found.level, found.axis, stage)
    if found.balance is :measured(ratio) {
      expect plain is some(exact) and -1e-6 < F64(ratio) - exact * 1000.0 < 1.0 + 1e-6
    } else {
      expect (plain else 10.0) > 9.999
    }
  }
}

test "no proposal changes the verdict or the figures as found" (
  sketches: List<Sketch>,
  new_roof: Roof?,
) {
  house = House { ground: outline, upper: UpperFloor { outline, corner: Point { x: 0, y: 0 } } }
  var found = Survey(house), proposed = Survey(House { ..house, new_roof })
  for it in sketches {
    _ = proposed.add_wall(it.place(), it.origin) catch :overlaps(_) { continue }
    if it.origin is :existing(finding, _) {
      _ = found.add_wall(it.place(), :existing(finding, :keep))
    }
  }

  expect verdict(proposed, :before) == verdict(found, :before)
  expect checks(proposed, :before) == checks(found, :before)
}
