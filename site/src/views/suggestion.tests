import test_tabs { css, open_tab }
import ../helpers { card, headline, worth }

with test_tabs

test "a suggestion does what it says" {
  tab = open_tab("/")
  expect tab.texts(css(".suggestion p")) == [
    "W3: Replace with plywood, hold-down bolts. Ground floor, east–west would score 1.24, with a balance of 0.122.",
  ]
  tab.click("Try it")
  expect card(tab, "ground-x")[..2] == ["0.47 → 1.24", "0.125 → 0.122"]
  expect worth(tab)[0] == "2.44 → 9.46 kN"
  expect headline(tab) == "Strong enough and balanced"
  expect tab.count(css(".suggestion")) == 0
}

test "a double click takes one suggestion and not two" {
  tab = open_tab("/")
  tab.type("Roof after the work", "Tile on a mud bed, 2.40 kN/m²")
  tab.double_click("Try it")
  expect tab.is_visible("Try it")
  tab.click("Undo")
  tab.click("Undo")
  expect tab.is_disabled("Undo")
}
