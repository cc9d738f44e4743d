import test_tabs { BrowserTab, css }
import ../rules/house { House }
import ../rules/shape { Outline }
import ../rules/survey { Survey }
import ../rules/wall { Axis, Place }
import ../testing/houses {
  cut, house_with, inspected, sound_house, sound_house_less, sound_plywood, wall_at,
}
import ../testing/steps { open_with, split }

// No name overlaps another, on any plan that's showing.
fn expect_names_apart(tab: BrowserTab, count: Int) {
  boxes = tab.bounding_boxes(css(".plan :is(.wall text, .cut-out)"))
  expect boxes.size == count * tab.count(css(".plan"))
  for i, a in boxes {
    for b in boxes[..i] { expect not a.overlaps(b) }
  }
}

fn expect_names_apart_everywhere(tab: BrowserTab, count: Int) {
  for step in ["House", "Proposal", "Report"] {
    tab.click(step)
    expect_names_apart(tab, count)
  }

  tab.set_printing(true)
  expect_names_apart(tab, count)
  tab.set_printing(false)
  tab.click("As found")
}

test "a shallow recess's name is clear of the wall along it, and of its pieces" with test_tabs {
  var survey = sound_house_less([cut(1820, 910, 3640, 6370)])
  _ = survey.add_wall(wall_at(:x, 6370, 3640, 1820), :existing(sound_plywood, :keep))
  tab = open_with(survey)
  tab.resize(each(390, 1280), 800)
  expect_names_apart_everywhere(tab, 6)
  split(tab, 5, "910")
  expect_names_apart_everywhere(tab, 7)
  join = tab.bounding_box(css(".plan .join"))
  expect not tab.bounding_boxes(css(".plan text")).any(name => name.overlaps(join))
}

test "so is the shallowest recess's, on each side of a small house or the largest" with test_tabs {
  side = each(7280, 30_000)
  (near, far) = (side / 2 - 910, side - 455)
  cut_outs: List<CutOut> = [
    cut(1820, 455, near, 0),
    cut(1820, 455, near, far),
    cut(455, 1820, 0, near),
    cut(455, 1820, far, near),
  ]
  var survey = Survey(House { ground: Outline { width: side, depth: side, cut_outs } })
  for axis in Axis.all {
    for line in [455, far] {
      _ = survey.add_wall(wall_at(axis, line, near, 1820), :existing(sound_plywood, :keep))
    }
  }

  expect_names_apart_everywhere(open_with(survey), 8)
}

fn labels_on(survey: Survey, walls: [Wall]) -> List<Label> {
  of_walls(survey.house, :ground, walls).map(it => it.name)
}

test "a name stays on its usual side unless a cut-out's name is in its way" {
  (depth, y) = each((2730, 190.0), (910, 115.0))
  survey = sound_house_less([cut(1820, depth, 3640, 7280 - depth)])
  along = Wall { ..sound_house().walls[0], place: wall_at(:x, 7280 - depth, 3640, 1820) }
  expect labels_on(survey, [along])[0].y == y

  labels = labels_on(survey, survey.walls)
  expect labels.map(it => "{it.text} {it.x},{it.y} {it.anchor.name}")
    == ["W1 180.5,514 middle", "W2 180.5,19 middle", "W3 108,408.5 start", "W4 652,408.5 end"]
}

test "a name that would only just clear a cut-out's crosses its wall too" {
  survey = sound_house_less([cut(1820, 910, 3640, 6370)])
  piece = Wall { ..sound_house().walls[0], place: wall_at(:x, 6370, each(3640, 4550), 910) }
  expect labels_on(survey, [piece])[0].y == 115.0
}

test "the names of two short walls at a corner are apart" with test_tabs {
  corners = [
    wall_at(:x, 5460, 0, 910),
    wall_at(:y, 0, 5460, 910),
    wall_at(:x, 1820, 5460, 910),
    wall_at(:y, 6370, 910, 910),
  ]
  tab = open_with(house_with(corners.map(place => (place, inspected(:plywood)))))
  tab.resize(each(390, 1280), 800)
  expect_names_apart_everywhere(tab, 8)
}

// A wall of 910 mm from `from`, which runs east or north if `is_forward` and the floor allows.
fn arm(outline: Outline, axis: Axis, line: Int, from: Int, is_forward: Bool) -> Place {
  runs_forward = from == 0 or (is_forward and from < outline.along(axis))
  wall_at(axis, line, if runs_forward { from } else { from - 910 }, 910)
}

test "no name covers another or a ruler's figure, wherever a corner is and however it's turned"
    with test_tabs {
  (width, depth) = each((9100, 7280), (30_000, 30_000))
  (runs_east, runs_north) = (each(false, true), each(false, true))
  is_x_first = each(false, true)
  outline = Outline { width, depth }
  var survey = Survey(House { ground: outline })
  for i in 0..16 {
    (x, y) = (i % 4 * width / 3, i / 4 * depth / 3)
    var arms: List<Place> = [arm(outline, :x, y, x, runs_east), arm(outline, :y, x, y, runs_north)]
    if not is_x_first { arms.reverse() }
    for place in arms { _ = survey.add_wall(place, inspected(:plywood)) }
  }

  tab = open_with(survey)
  tab.click("Report")
  expect_names_apart(tab, 32)
  figures = tab.bounding_boxes(css(".plan .ruler text"))
  for name in tab.bounding_boxes(css(".plan .wall text")) {
    expect not figures.any(figure => figure.overlaps(name))
  }
}

test "a name that has crossed for a cut-out's stays there, and the next wall's makes way for it" {
  var survey = sound_house_less([cut(1820, 910, 3640, 6370)])
  for line in [6370, 5915] {
    _ = survey.add_wall(wall_at(:x, line, 3640, 1820), inspected(:plywood))
  }

  expect labels_on(survey, survey.walls)[4..].map(it => it.y) == [115.0, 143.5]
}
