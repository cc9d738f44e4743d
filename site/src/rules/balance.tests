// Each pair is a stiffness and the position of its line.
fn lines(walls: [(Int, Int)]) -> Bracing {
  Bracing {
    stiffness: walls.sum(((stiffness, _)) => stiffness),
    moment: walls.sum(((stiffness, at)) => stiffness * at),
    second_moment: walls.sum(((stiffness, at)) => stiffness * at * at),
  }
}

// The center of stiffness is at 4000, and with no cross walls the elastic radius is 4000 too.
const even = lines([(1000, 0), (1000, 8000)])

test "a ratio of exactly 0.15 is within the limit, and a millimeter more is not" {
  expect measure(even, Bracing {}, 4000) == :measured(0)
  expect measure(even, Bracing {}, each(3400, 4600)) == :measured(150)
  expect measure(even, Bracing {}, each(3399, 4601)) == :measured(151)
  expect Balance.measured(150).is_within_limit() and not Balance.measured(151).is_within_limit()
}

test "the cross walls help to resist a twist" {
  // The center is at 2000. Against twisting there is 3000 × 2² + 1000 × 6² + 2000 × 4² = 80,000,
  // so the radius is √(80,000 / 4000) = 4.472 m, and the ratio is 2 / 4.472 = 0.4472.
  one_sided = lines([(3000, 0), (1000, 8000)])
  expect center(one_sided, even) == Center { at: 2000, radius: 4472 }
  expect measure(one_sided, even, 4000) == :measured(448)
  expect measure(one_sided, Bracing {}, 4000) == :measured(578)
}

test "a floor with no walls, or with two lines that cross under its weight, isn't balanced" {
  expect measure(Bracing {}, even, 4000) == :unbraced
  expect center(Bracing {}, even) is none
  expect measure(lines([(5000, 4000)]), lines([(5000, 3000)]), 4000) == :unrestrained
  expect measure(lines([(5000, 0), (1, 1)]), Bracing {}, 4000) == :unrestrained
}

test "the stiffest walls that a survey could hold don't overflow" {
  stiffest = 200 * 1720 * 30
  both_ends = lines([(stiffest, 0), (stiffest, 30_000)])
  expect measure(both_ends, both_ends, 0) == :measured(708)
  expect measure(lines([(2 * stiffest, 30_000)]), both_ends, 0) == :measured(2000)
  expect center(lines([(1, 0)]), both_ends) is not none
}

test "the credit falls from the limit to a ratio of 0.45" {
  credits = [0, 150, 151, 156, 157, 300, 450, 9999].map(ratio => Balance.measured(ratio).credit())
  expect credits == [100, 100, 99, 99, 98, 75, 50, 50]
  expect Balance.unrestrained.credit() == 50
}
