import ../testing/houses { bolted, inspected, new_plywood, unseen }
import ./coefficients { Construction }
import ./wall { Work }

test "a brace's pieces are long, whatever the work, and whatever else has been seen" {
  brace = each(Construction.single_brace, Construction.cross_brace)
  work = each(Work.keep, Work.repair, Work.remove, Work.replace(bolted(:plywood)))
  expect least_piece(:existing(Finding { construction: brace }, work)) == :brace
  expect least_piece(:added(bolted(brace))) == :brace
}

test "a wall that's to become a brace is refused for that, since no inspection would change it" {
  expect least_piece(:existing(Finding {}, :replace(bolted(:cross_brace)))) == :brace
}

test "only an unrecorded construction lengthens another wall's pieces" {
  expect least_piece(each(unseen, Origin.existing(Finding {}, :remove))) == :unrecorded
  half_seen = Origin.existing(Finding { construction: :mud }, :keep)
  expect least_piece(each(half_seen, inspected(:lath), new_plywood)) == :any_wall
}
