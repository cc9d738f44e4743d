import ../testing/houses {
  cut, new_plywood, small_l, sound_house, sound_house_less, unseen, wall_at,
}
import ./house { Point, UpperFloor }
import ./shape { CutOut, Outline }
import ./wall { Axis, Finding }

const outline = Outline { width: 7280, depth: 5460 }

const two_equal_floors = House {
  ground: outline,
  upper: UpperFloor { outline, corner: Point { x: 0, y: 0 } },
}

const south = Place { level: :ground, axis: :x, line: 0, start: 1820, length: 1820 }

fn with_one_wall() -> Survey {
  var survey = Survey(two_equal_floors)
  _ = survey.add_wall(south, unseen)
  survey
}

test "a new wall can't be drawn over an old one" {
  var survey = with_one_wall()
  place = each(
    south,
    Place { ..south, start: 3639 },
    Place { ..south, start: 1 },
    Place { ..south, line: 104 },
  )
  expect survey.add_wall(place, new_plywood) fails :overlaps(1)
}

test "walls may meet end to end, cross, or stand one above another" {
  var survey = with_one_wall()
  expect survey.add_wall(Place { ..south, start: 3640 }, new_plywood) == 2
  expect survey.add_wall(Place { ..south, start: 0 }, new_plywood) == 3
  expect survey.add_wall(Place { ..south, axis: :y, line: 2730, start: 0 }, new_plywood) == 4
  expect survey.add_wall(Place { ..south, level: :upper }, new_plywood) == 5
  expect survey.add_wall(Place { ..south, line: 105 }, new_plywood) == 6
}

test "a wall can slide over its own old place, but not onto another wall or off the floor" {
  var survey = with_one_wall()
  _ = survey.add_wall(Place { ..south, start: 4550 }, unseen)
  slid = Wall { number: 1, place: Place { ..south, start: 2730 }, origin: unseen }
  survey.change_wall(slid)
  expect survey.wall(1) == slid
  expect survey.change_wall(Wall { ..slid, place: Place { ..south, start: 2731 } }) fails :overlaps(
    2
  )
  expect survey.change_wall(Wall {
    ..slid,
    place: Place { ..south, line: 5461 },
  }) fails :outside_floor

  expect survey.change_wall(Wall { ..slid, number: 3 }) fails :no_such_wall
}

test "a floor can't shrink from under a wall, or from under the upper floor" {
  var survey = with_one_wall()
  narrow = Outline { ..outline, width: 3000 }
  expect survey.change_house(House { ground: narrow }) fails :strands(1)
  expect survey.change_house(House { ..two_equal_floors, ground: narrow }) fails :overhang
}

test "the upper floor can't overhang by a millimeter, on either side" {
  corner = each(Point { x: 1, y: 0 }, Point { x: 0, y: 1 })
  expect Survey(House { ..two_equal_floors, upper: UpperFloor { outline, corner } }) fails :overhang
}

test "a survey fills up at 400 walls, and a deleted wall's number is used again" {
  var survey = Survey(two_equal_floors)
  for i in 0..400 {
    place = Place { ..south, line: i / 20 * 200, start: i % 20 * 200, length: 200 }
    _ = survey.add_wall(place, unseen)
  }

  upstairs = Place { ..south, level: :upper }
  expect survey.add_wall(upstairs, unseen) fails :too_many_walls
  survey.delete_wall(77)
  expect survey.add_wall(upstairs, unseen) == 77
}

test "a saved survey with two walls in one place isn't read" {
  var survey = with_one_wall()
  _ = survey.add_wall(Place { ..south, start: 3640 }, new_plywood)
  saved = json.encode(survey)
  expect json.try_decode<Survey>(saved) == survey
  expect json.try_decode<Survey>(saved.replace("3640", "3600")) is none
  expect json.try_decode<Survey>(saved.replace(`"number":2`, `"number":1`)) is none
}

test "a saved survey with a wall off its floor, or an overhang, isn't read" {
  saved = json.encode(with_one_wall())
  expect json.try_decode<Survey>(saved.replace(`"line":0`, `"line":5460`)) is not none
  expect json.try_decode<Survey>(saved.replace(`"line":0`, `"line":5461`)) is none
  expect json.try_decode<Survey>(saved.replace(`"y":0`, `"y":1`)) is none
}

test "a wall may follow a cut-out's inner edge, but not enter it or follow a side that's cut away" {
  var survey = small_l()
  for place in [
    wall_at(:x, 7280, 2730, 2731), wall_at(:x, 4551, 5460, 910), wall_at(:y, 9100, 3640, 1820),
  ] {
    expect survey.add_wall(place, each(unseen, new_plywood)) fails :in_cut_out(none)
  }

  north_wall = survey.wall(2) else panic("the house has four walls")
  expect survey.change_wall(Wall {
    ..north_wall,
    place: wall_at(:x, 7280, 3640, 2730),
  }) fails :in_cut_out(some(2))

  expect survey.add_wall(wall_at(:x, 7280, 2730, 2730), new_plywood) == 5
  expect survey.add_wall(wall_at(:y, 5460, 4550, 2730), new_plywood) == 6
}

test "a wall can't bridge a cut-out, though both of its ends are on the floor" {
  var survey = sound_house_less([cut(1820, 2730, 3640, 4550)])
  expect survey.add_wall(wall_at(:x, 5460, 2730, 3640), new_plywood) fails :in_cut_out(none)
  expect survey.add_wall(wall_at(:x, 4550, 2730, 3640), new_plywood) == 5
}

test "a floor can't be cut from under a wall, even one that's to be demolished" {
  var survey = sound_house()
  for wall in copy survey.walls {
    survey.change_wall(Wall { ..wall, origin: :existing(Finding {}, :remove) })
  }

  ground = Outline { ..survey.house.ground, cut_outs: [cut(1820, 1820, 0, 0)] }
  expect survey.change_house(House { ground }) fails :cuts_wall(1)
}

test "the upper floor can't be over a cut-out by a millimeter" {
  house = small_l().house
  floors: List<(Int, Int, Int, List<CutOut>, Bool)> = [
    (7280, 5460, 1820, [cut(3640, 2730, 3640, 2730)], true),
    (7280, 5460, 1820, [cut(3639, 2730, 3641, 2730)], false),
    (7280, 5460, 1820, [cut(3640, 2729, 3640, 2731)], false),
    (5460, 7280, 0, [], true),
    (5461, 7280, 0, [], false),
    (9100, 4550, 0, [], true),
    (9100, 4551, 0, [], false),
  ]
  for (width, depth, setback, cut_outs, is_allowed) in floors {
    upper = UpperFloor {
      outline: Outline { width, depth, cut_outs },
      corner: Point { x: setback, y: setback },
    }

    if is_allowed {
      expect Survey(House { ..house, upper }).house.upper == upper
    } else {
      expect Survey(House { ..house, upper }) fails :over_cut_out
    }
  }
}

test "a wall upstairs keeps to the upper floor's own cut-outs" {
  notched = Outline { ..outline, cut_outs: [cut(910, 910, 1820, 0)] }
  var survey = Survey(House {
    ground: outline,
    upper: UpperFloor { outline: notched, corner: Point { x: 0, y: 0 } },
  })

  expect survey.add_wall(Place { ..south, level: :upper }, unseen) fails :in_cut_out(none)
  expect survey.add_wall(south, unseen) == 1
}

test "a saved survey whose cut-out breaks a rule isn't read" {
  saved = json.encode(small_l())
  expect json.try_decode<Survey>(saved) == small_l()
  wrong = each(`"x":5459,"y":4550`, `"x":5461,"y":4550`, `"x":1820,"y":2730`, `"x":0,"y":4550`)
  expect json.try_decode<Survey>(saved.replace(`"x":5460,"y":4550`, wrong)) is none
}

test "a split leaves two walls that differ only in number, start and length" (origin: Origin) {
  var survey = with_one_wall()
  (level, axis) = (each(Level.ground, Level.upper), each(Axis.x, Axis.y))
  whole = Place { level, axis, line: 455, start: 910, length: 2731 }
  _ = survey.add_wall(whole, origin)
  expect survey.split_wall(2, 1000) == 3
  expect survey.walls == [
    Wall { number: 1, place: south, origin: unseen },
    Wall { number: 2, place: Place { ..whole, length: 1000 }, origin },
    Wall { number: 3, place: Place { ..whole, start: 1910, length: 1731 }, origin },
  ]
}

test "each piece has to be long enough to count" {
  (origin, least, shortest) =
    each((new_plywood, LeastPiece.any_wall, 600), (unseen, LeastPiece.unrecorded, 900))
  var survey = Survey(two_equal_floors)
  _ = survey.add_wall(Place { ..south, start: 0, length: 5 * shortest - 1 }, origin)
  whole = copy survey
  longest = 4 * shortest - 1
  for length in [Int.min_value(), 0, shortest - 1] {
    expect survey.split_wall(1, length) fails :short_first_piece(least)
  }

  for length in [longest + 1, 5 * shortest - 1, Int.max_value()] {
    expect survey.split_wall(1, length) fails :short_second_piece(least, longest)
  }

  expect survey.split_wall(2, 910) fails :no_such_wall
  expect survey == whole

  expect survey.split_wall(1, longest) == 2
  expect survey.split_wall(1, 2 * shortest) == 3
  expect survey.split_wall(3, shortest) fails :too_short_to_split(least)
  expect survey.split_wall(1, shortest) == 4
  expect survey.walls.map(wall => wall.place.length - shortest) == [0, 0, shortest - 1, 0]
}
