import test_tabs { BrowserTab, css, open_tab }
import ../helpers { card, enter, problems, wall_ends }

with test_tabs

fn open_house() -> BrowserTab {
  tab = open_tab("/")
  tab.click("House")
  tab
}

test "the roof, the zone and the soil set the demand" {
  tab = open_house()
  tab.type("Roof", "Tile on a mud bed, 2.40 kN/m²")
  expect card(tab, "upper-x")[2].ends_with("needs 33.39 kN")  // 39.7488 m² × 3.0 × 0.28
  tab.type("Seismic zone", "Z = 0.8")
  tab.type("Soil", "Very soft")
  expect card(tab, "upper-x")[2].ends_with("needs 40.07 kN")
}

test "a deeper ground floor weighs more" {
  tab = open_house()
  enter(tab, "Depth, north–south", "10000")
  expect tab.texts(css("h3 small")) == ["100.10 m²", "39.75 m²"]
  expect card(tab, "ground-y")[2].ends_with("needs 60.30 kN")  // (100.1 × 1.9 + 111.297) × 0.2
}

test "the upper floor takes its walls with it when it's moved" {
  tab = open_house()
  tab.click("Upper floor")
  expect wall_ends(tab, 17) == "242.7,375.8 352.5,375.8"
  enter(tab, "Set back from west", "0")
  expect wall_ends(tab, 17) == "78,375.8 187.8,375.8"
}

test "each of the six measurements reaches the report as it was typed" {
  tab = open_house()
  enter(tab, "Width, east–west", "14000")
  enter(tab, "Depth, north–south", "11000")
  enter(tab, "Upper width", "8000")
  enter(tab, "Upper depth", "6000")
  enter(tab, "Set back from west", "3000")
  enter(tab, "Set back from south", "5000")
  tab.click("Report")
  expect tab.texts(css(".paper header dd"))[3..] == [
    "14,000 × 11,000 mm, 154.00 m²",
    "8,000 × 6,000 mm, 48.00 m²",
    "3,000 from west, 5,000 from south",
  ]
}

test "a measurement that can't be right is explained, and changes nothing" {
  tab = open_house()
  (field, text, reason) = each(
    ("Width, east–west", "10", "The width has to be a whole number from 1,820 to 30,000 mm."),
    ("Upper depth", "", "The depth has to be a whole number from 1,820 to 30,000 mm."),
    ("Set back from west", "2731", "The upper floor has to be within the ground floor."),
    ("Upper width", "7000", "That would leave W18 outside its floor. Move or delete it first."),
  )
  enter(tab, field, text)
  expect problems(tab) == ["{reason} The floors haven't changed."]
  expect tab.is_disabled("Undo")
}

test "deleting the upper floor asks first, and takes its walls" {
  tab = open_house()
  tab.click("Upper floor")
  tab.click("Delete the upper floor")
  expect tab.is_visible("Delete the upper floor and its 7 walls?")
  tab.click("Cancel")
  expect tab.count(css(".check")) == 4

  tab.click("Delete the upper floor")
  tab.click("Delete")
  expect tab.count(css(".check")) == 2 and tab.count(css(".plan .wall")) == 16
  expect card(tab, "ground-x")[2].contains("needs 27.70 kN")  // 72.8728 m² × 1.9 × 0.2

  tab.click("Add an upper floor")
  expect tab.value("Upper width") == "10010"
  expect card(tab, "upper-x") == ["0.00", "unbraced", "Holds 0.00 kN, needs 38.77 kN"]
}

test "a width that's refused on the way to the next step isn't dropped in silence" {
  tab = open_tab("/")
  tab.click("New survey")
  tab.click("Add an upper floor")
  tab.type("Width, east–west", "8190")
  tab.click("As found")
  expect tab.screen().contains("The upper floor has to be within the ground floor.")
}
