import ../rules/house { Point, UpperFloor }

// The depth decides the scale, which is 456 / 4560 = 0.1.
const small_house = House {
  ground: Outline { width: 5000, depth: 4560 },
  upper: UpperFloor {
    outline: Outline { width: 3000, depth: 2000 },
    corner: Point { x: 2000, y: 500 },
  },
}

test "north is up, and the floor is in the middle" {
  frame = Frame(small_house, :ground)
  expect (frame.x(0), frame.x(5000), frame.y(0), frame.y(4560)) == (130.0, 630.0, 494.0, 38.0)
}

test "an upper wall is drawn from its own floor's corner" {
  place = Place { level: :upper, axis: :y, line: 1000, start: 200, length: 900 }
  expect Frame(small_house, :upper).segment(place)
    == Segment { x1: 430.0, y1: 424.0, x2: 430.0, y2: 334.0 }
}
