import ./wall { Design, Finding, Origin, Place, Work }

fn wall_of(length: Int, found: Construction?, work: Work) -> Wall {
  Wall {
    number: 1,
    place: Place { level: :ground, axis: :x, line: 0, start: 0, length },
    origin: :existing(Finding { construction: found, joints: :nails, decay: :sound }, work),
  }
}

fn replace_with(construction: Construction) -> Work {
  :replace(Design { construction, joints: :plates })
}

test "a construction is lost if either piece is too short for it" {
  brace = wall_of(1820, :single_brace, :keep)
  expect lost_construction(brace, each(100, 899, 921, 1720)) == :single_brace
  expect lost_construction(brace, each(900, 920, 99, 1721, Int.min_value())) is none
}

test "the old construction and the new both count, and the one that needs more is named" {
  first_length = each(599, 899)
  expect lost_construction(wall_of(1820, :cross_brace, replace_with(:plywood)), first_length)
    == :cross_brace
  expect lost_construction(wall_of(1820, :mud, replace_with(:cross_brace)), first_length)
    == :cross_brace
}

test "a wall that counts for nothing has nothing to lose" {
  expect lost_construction(wall_of(899, :single_brace, :keep), 450) is none
  expect lost_construction(wall_of(1820, none, :keep), 450) is none
}
