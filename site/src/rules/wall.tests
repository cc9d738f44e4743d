const worn_brace = Finding { construction: :single_brace, joints: :nails, decay: :partial }
const plated_plywood = Design { construction: :plywood, joints: :plates }

fn wall_of(origin: Origin, length: Length = 1820) -> Wall {
  Wall { number: 1, place: Place { level: :ground, axis: :x, line: 0, start: 0, length }, origin }
}

fn strengths(origin: Origin) -> (Int, Int) {
  (wall_of(origin).strength(:before), wall_of(origin).strength(:after))
}

test "a wall is scaled by its length, joints and decay, and rounded down" {
  wall = wall_of(:existing(worn_brace, :keep))
  expect wall.strength(:before) == 2446  // 3200 × 1.82 × 0.6 × 0.7 = 2446.08
  expect wall.stiffness(:before) == 366  // 480 × 1.82 × 0.6 × 0.7 = 366.9
}

test "each kind of work changes only the figure for after it" {
  expect strengths(:existing(worn_brace, :keep)) == (2446, 2446)
  expect strengths(:existing(worn_brace, :repair)) == (2446, 5824)
  expect strengths(:existing(worn_brace, :replace(plated_plywood))) == (2446, 7571)
  expect strengths(:existing(worn_brace, :remove)) == (2446, 0)
  expect strengths(:added(plated_plywood)) == (0, 7571)
}

test "a wall with any part unseen counts for nothing until it's replaced" {
  half_seen = each(
    Finding {},
    Finding { ..worn_brace, construction: none },
    Finding { ..worn_brace, joints: none },
    Finding { ..worn_brace, decay: none },
  )
  expect strengths(:existing(half_seen, :keep)) == (0, 0)
  expect strengths(:existing(half_seen, :repair)) == (0, 0)
  expect strengths(:existing(half_seen, :replace(plated_plywood))) == (0, 7571)
}

test "a brace needs 900 mm, and a board 600 mm" {
  expect wall_of(:existing(worn_brace, :keep), length: 899).strength(:before) == 0
  expect wall_of(:existing(worn_brace, :keep), length: 900).strength(:before) == 1209
  expect wall_of(:added(plated_plywood), length: 599).strength(:after) == 0
  expect wall_of(:added(plated_plywood), length: 600).strength(:after) == 2496
}
