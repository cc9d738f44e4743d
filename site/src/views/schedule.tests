import test_tabs { BrowserTab, css, open_tab }
import ../testing/readings { worth }

with test_tabs

fn column(tab: BrowserTab, position: Int) -> List<Text> {
  tab.texts(css(".schedule tbody td:nth-child({position})"))
}

test "a replaced wall has one row, with its strength before and after" {
  tab = open_tab("/")
  expect column(tab, 1) == List.filled_by(24, i => "W{i + 1}")
  tab.type("Search the walls", "severe")
  expect tab.texts(css(".schedule tbody td")) == [
    "W9",
    "Ground floor",
    "east–west",
    "y 7280, x 8190–10010",
    "Single brace, tenons and nails, severe decay",
    "Replace with plywood, hold-down bolts",
    "1,820",
    "1.04",
    "9.46",
  ]
}

test "the schedule of the house as found leaves out the proposal" {
  tab = open_tab("/")
  tab.click("As found")
  expect column(tab, 1).size == 23
  expect column(tab, 7)[..6] == ["4.65", "1.31", "2.44", "4.65", "2.62", "0.00"]
  expect column(tab, 8) == []
}

test "a row opens its wall, on its own floor" {
  tab = open_tab("/")
  tab.click("Edit W21")
  expect worth(tab)[0] == "6.98 kN"
  expect tab.attribute("Upper floor", "aria-pressed") == "true"
}
