import ../testing/houses { cut }

fn floor_less(cut_outs: [CutOut]) -> Outline { Outline { width: 9100, depth: 7280, cut_outs } }

test "each rule for a cut-out is kept to the millimeter" {
  cases: List<(CutOut, Flaw?)> = [
    (cut(1820, 1820, 3640, 2730), :reaches_no_side),
    (cut(1820, 7280, 3640, 0), :reaches_opposite_sides),
    (cut(9100, 910, 0, 0), :reaches_opposite_sides),
    (cut(1820, 6371, 3640, 909), :near_a_side),
    (cut(1820, 6370, 3640, 910), none),
    (cut(8191, 910, 0, 0), :near_a_side),
    (cut(8190, 910, 0, 0), none),
    (cut(1820, 454, 3640, 6826), :too_small),
    (cut(454, 1820, 0, 2730), :too_small),
    (cut(455, 455, 8645, 6825), none),
    (cut(456, 455, 8645, 6825), :outside),
    (cut(455, 456, 8645, 6825), :outside),
  ]
  for (it, flaw) in cases { expect floor_less([it]).flaw() == flaw }
}

test "two cut-outs have to be 910 mm apart in just one direction" {
  north = cut(1820, 2730, 3640, 4550)
  expect floor_less([north, cut(1820, 3640, 3640, 0)]).flaw() is none
  expect floor_less([north, cut(1820, 3641, 3640, 0)]).flaw() == :near_another
  expect floor_less([cut(2730, 2730, 0, 4550), north]).flaw() is none
  expect floor_less([cut(2731, 2730, 0, 4550), north]).flaw() == :near_another
  expect floor_less([cut(2731, 3641, 0, 0), north]).flaw() == :near_another
  expect floor_less([north, north]).flaw() == :near_another
}

test "a floor has up to six cut-outs" {
  notches = List.filled_by(7, i => cut(455, 455, i * 1365, 0))
  expect floor_less(notches[..6]).flaw() is none
  expect floor_less(notches).flaw() == :too_many
}
