import test_tabs { css, open_tab }
import ../helpers { card, headline, open_with, select_wall, worth }
import ../rules/house { House, Outline }
import ../rules/wall { Axis, Finding, Place }

with test_tabs

test "a suggestion does what it says" {
  tab = open_tab("/")
  expect tab.texts(css(".suggestion p")) == [
    "W3: Replace with plywood, hold-down bolts. Ground floor, east–west would score 1.24, with a balance of 0.122.",
  ]
  tab.click("Try it")
  expect card(tab, "ground-x")[..2] == ["0.47 → 1.24", "0.125 → 0.122"]
  expect worth(tab)[0] == "2.44 → 9.46 kN"
  expect headline(tab) == "Strong enough and balanced"
  expect tab.count(css(".suggestion")) == 0
}

test "a double click takes one suggestion and not two" {
  tab = open_tab("/")
  tab.type("Roof after the work", "Tile on a mud bed, 2.40 kN/m²")
  tab.double_click("Try it")
  expect tab.is_visible("Try it")
  tab.click("Undo")
  tab.click("Undo")
  expect tab.is_disabled("Undo")
}

// Only the walls in a failing direction are tried, though a cross wall helps to resist a twist too.
test "where there's no suggestion, the page doesn't say that no wall would help" {
  strongest = Finding { construction: :double_plywood, joints: :hold_downs, decay: :sound }
  plated = Finding { construction: :plywood, joints: :plates, decay: :sound }
  var survey = Survey(House { ground: Outline { width: 9100, depth: 7280 } })
  for (axis, line, length, finding) in [
    (Axis.x, 0, 1820, strongest),
    (Axis.x, 7280, 2800, strongest),
    (Axis.y, 0, 3640, plated),
    (Axis.y, 9100, 3640, plated),
  ] {
    _ = survey.add_wall(
      Place { level: :ground, axis, line, start: 0, length },
      :existing(finding, :keep),
    )
  }

  tab = open_with(survey)
  expect headline(tab) == "Lopsided"
  expect tab.texts(css(".suggestion p")) == [
    "No helpful change to one wall was found. Try new walls where there are fewest, or a lighter roof.",
  ]

  // Bolting down the west wall brings the east–west ratio from 0.153 to 0.149.
  select_wall(tab, 3)
  tab.click("Repair")
  expect headline(tab) == "Strong enough and balanced"
}
