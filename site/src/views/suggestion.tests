import test_tabs { css, open_tab }
import ../rules/house { House }
import ../rules/shape { Outline }
import ../rules/wall { Axis, Design, Finding, Place, Wall, Work }
import ../testing/houses { sound_house, sound_plywood }
import ../testing/readings { card, headline, worth }
import ../testing/steps { open_with, select_wall }

with test_tabs

test "a suggestion does what it says" {
  tab = open_tab("/")
  expect tab.texts(css(".suggestion p")) == [
    "W3: Replace with plywood, hold-down bolts. Ground floor, east–west would score 1.24, with a balance of 0.122.",
  ]
  tab.click("Try it")
  expect card(tab, "ground-x")[..2] == ["0.47 → 1.24", "0.125 → 0.122"]
  expect worth(tab)[0] == "2.44 → 9.46 kN"
  expect headline(tab) == "Balance unconfirmed"  // W6 isn't inspected.
  select_wall(tab, 6)
  tab.click("Demolish")
  expect headline(tab) == "Strong enough and balanced"
  expect tab.count(css(".suggestion")) == 0
}

test "a double click takes one suggestion and not two" {
  tab = open_tab("/")
  tab.type("Roof after the work", "Tile on a mud bed, 2.40 kN/m²")
  tab.double_click("Try it")
  expect tab.is_visible("Try it")
  tab.click("Undo")
  tab.click("Undo")
  expect tab.is_disabled("Undo")
}

test "where there's no suggestion, the page says what else to try" {
  var survey = Survey(House { ground: Outline { width: 9100, depth: 7280 } })
  place = Place { level: :ground, axis: :x, line: 0, start: 0, length: 455 }
  _ = survey.add_wall(place, :existing(Finding {}, :keep))
  expect open_with(survey).texts(css(".suggestion p")) == [
    "No helpful change to one wall was found. Try new walls where there are fewest, or a lighter roof.",
  ]
}

test "a cross wall is suggested if it would make the floor pass, with the figures that it mends" {
  strongest = Finding { construction: :double_plywood, joints: :hold_downs, decay: :sound }
  plated = Finding { construction: :plywood, joints: :plates, decay: :sound }
  var survey = Survey(House { ground: Outline { width: 9100, depth: 7280 } })
  for (axis, line, length, finding) in [
    (Axis.x, 0, 1820, strongest),
    (Axis.x, 7280, 2800, strongest),
    (Axis.y, 0, 3640, plated),
    (Axis.y, 9100, 3640, plated),
  ] {
    _ = survey.add_wall(
      Place { level: :ground, axis, line, start: 0, length },
      :existing(finding, :keep),
    )
  }

  tab = open_with(survey)
  expect headline(tab) == "Lopsided"

  // Bolting down the west wall brings the east–west ratio from 0.153 to 0.149.
  expect tab.texts(css(".suggestion p")) == [
    "W3: Repair, and fit hold-down bolts. Ground floor, east–west would score 1.83, with a balance of 0.149.",
  ]
  tab.click("Try it")
  expect headline(tab) == "Strong enough and balanced"
}

test "a suggestion to replace an uninspected wall adds that inspecting it might save the work" {
  var survey = sound_house()
  north_wall = survey.wall(2) else panic("the house has four walls")
  work = each(Work.keep, :repair, :replace(Design { construction: :lath, joints: :nails }))
  survey.change_wall(Wall {
    ..north_wall,
    origin: :existing(Finding { ..sound_plywood, decay: none }, work),
  })

  expect open_with(survey).texts(css(".suggestion p")) == [
    "W2: Replace with plywood, hold-down bolts. Ground floor, east–west would score 1.12, with a balance of 0.000. Inspecting W2 first might save the work.",
  ]
}
