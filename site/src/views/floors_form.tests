import test_tabs { css, open_tab }
import ../testing/houses { cut, sound_house }
import ../testing/readings { areas, card, cut_out_figures, headline, notices, problems, wall_ends }
import ../testing/steps { add_cut_out, enter, open_at, open_example_at }

with test_tabs

test "a deeper ground floor weighs more" {
  tab = open_example_at("House")
  enter(tab, "Depth, north–south", "10000")
  expect tab.texts(css("h3 small")) == ["100.10 m²", "39.75 m²"]
  expect card(tab, "ground-y")[2].ends_with("needs 60.30 kN")  // (100.1 × 1.9 + 111.297) × 0.2
}

test "the upper floor takes its walls with it when it's moved" {
  tab = open_example_at("House")
  tab.click("Upper floor")
  expect wall_ends(tab, 17) == "242.7,375.8 352.5,375.8"
  enter(tab, "Set back from west", "0")
  expect wall_ends(tab, 17) == "78,375.8 187.8,375.8"
}

test "each of the six measurements reaches the report as it was typed" {
  tab = open_example_at("House")
  enter(tab, "Width, east–west", "14000")
  enter(tab, "Depth, north–south", "11000")
  enter(tab, "Upper width", "8000")
  enter(tab, "Upper depth", "6000")
  enter(tab, "Set back from west", "3000")
  enter(tab, "Set back from south", "5000")
  tab.click("Report")
  expect tab.texts(css(".paper header dd"))[3..] == [
    "14,000 × 11,000 mm, 154.00 m²",
    "8,000 × 6,000 mm, 48.00 m²",
    "3,000 from west, 5,000 from south",
  ]
}

test "a measurement that can't be right is explained, and changes nothing" {
  tab = open_example_at("House")
  (field, text, reason) = each(
    ("Width, east–west", "10", "The width has to be a whole number from 1,820 to 30,000 mm."),
    ("Upper depth", "", "The depth has to be a whole number from 1,820 to 30,000 mm."),
    ("Set back from west", "2731", "The upper floor has to be within the ground floor."),
    ("Upper width", "7000", "That would leave W18 outside its floor. Move or delete it first."),
  )
  enter(tab, field, text)
  expect problems(tab) == ["{reason} The floors haven't changed."]
  expect tab.is_disabled("Undo")
}

test "deleting the upper floor asks first, and takes its walls" {
  tab = open_example_at("House")
  tab.click("Upper floor")
  tab.click("Delete the upper floor")
  expect tab.is_visible("Delete the upper floor and its 7 walls?")
  tab.click("Cancel")
  expect tab.count(css(".check")) == 4

  tab.click("Delete the upper floor")
  tab.click("Delete")
  expect tab.count(css(".check")) == 2 and tab.count(css(".plan .wall")) == 16
  expect card(tab, "ground-x")[2].contains("needs 27.70 kN")  // 72.8728 m² × 1.9 × 0.2

  tab.click("Add an upper floor")
  expect tab.value("Upper width") == "10010"
  expect card(tab, "upper-x") == ["0.00", "unbraced", "Holds 0.00 kN, needs 38.77 kN"]
}

test "a width that's refused on the way to the next step isn't dropped in silence" {
  tab = open_tab("/")
  tab.click("New survey")
  tab.click("Add an upper floor")
  tab.type("Width, east–west", "8190")
  tab.click("As found")
  expect tab.screen().contains("The upper floor has to be within the ground floor.")
}

test "deleting the upper floor makes the cut-out that it was in the way of, in the same step" {
  tab = open_at("House", sound_house())
  tab.click("Add an upper floor")
  add_cut_out(tab, cut(4550, 4550, 4550, 2730))
  expect problems(tab)[0].starts_with("The upper floor can't overhang a cut-out")
  tab.click("Delete the upper floor")
  expect areas(tab) == ["45.55 m²"] and problems(tab) == [] and tab.count(css(".toast")) == 0
  expect headline(tab) == "Lopsided" and card(tab, "ground-y")[1] == "0.178"
  tab.click("Undo")
  expect areas(tab) == ["66.25 m²", "66.25 m²"] and tab.count(css(".cut-out-fields")) == 0
}

const strands_w4 =
  "That would leave W4 outside its floor. Move or delete it first. The floors haven't changed."

test "a width that's still refused stays when an upper floor is added, and Undo says that it goes" {
  tab = open_at("House", sound_house())
  enter(tab, "Width, east–west", "8190")
  tab.click("Add an upper floor")
  expect (tab.value("Upper width"), tab.value("Upper depth")) == ("9100", "7280")
  expect tab.value("Width, east–west") == "8190" and problems(tab) == [strands_w4]
  expect tab.count(css(".toast")) == 0

  tab.click("Undo")
  expect areas(tab) == ["66.25 m²"] and tab.is_disabled("Undo")
  expect tab.value("Width, east–west") == "9100" and problems(tab) == []
  expect tab.has_text(css(".toast"), "What was typed wasn't kept.")
}

test "an entry that's still refused without the upper floor stays, with the reason that's left" {
  tab = open_at("House", sound_house())
  tab.click("Add an upper floor")
  enter(tab, "Width, east–west", "8190")
  enter(tab, "Depth, north–south", "8000")
  add_cut_out(tab, cut(910, 910, 3640, 0))
  expect problems(tab)[0].starts_with("The upper floor can't overhang a cut-out")
  tab.click("Delete the upper floor")
  expect areas(tab) == ["66.25 m²"] and problems(tab) == [strands_w4]
  expect cut_out_figures(tab, "C1, ground floor") == ["910", "910", "3640", "0"]
  enter(tab, "Width, east–west", "9100")
  expect areas(tab) == ["71.97 m²"] and tab.count(css(".toast")) == 0

  for _ in 0..2 { tab.click("Undo") }
  expect areas(tab) == ["66.25 m²", "66.25 m²"]
}

test "what was typed for the upper floor goes with it, and what it held up is tried again" {
  tab = open_example_at("House")
  enter(tab, "Upper width", "10")
  add_cut_out(tab, cut(910, 910, 0, 0), name: "C1, upper floor")
  enter(tab, "Depth, north–south", "10000")
  tab.click("Delete the upper floor")
  tab.click("Cancel")
  expect tab.value("Upper width") == "10" and areas(tab) == ["72.87 m²", "39.75 m²"]

  tab.click("Delete the upper floor")
  tab.click("Delete")
  expect areas(tab) == ["100.10 m²"] and problems(tab) == []
  tab.click("Add an upper floor")
  expect tab.value("Upper width") == "10010" and tab.count(css(".cut-out-fields")) == 0
}

test "of several wrong figures, the ground floor's is named, then the setback, then the upper size" {
  setback = "The setback has to be a whole number from 0 to 30,000 mm."
  width = "The width has to be a whole number from 1,820 to 30,000 mm."
  depth = "The depth has to be a whole number from 1,820 to 30,000 mm."
  tab = open_at("House", sound_house())
  tab.click("Add an upper floor")
  for (field, text, reason) in [
    ("Set back from west", "-1", setback),
    ("Upper depth", "10", setback),
    ("Width, east–west", "10", width),
    ("Width, east–west", "10010", setback),
    ("Set back from west", "910", depth),
  ] {
    enter(tab, field, text)
    expect problems(tab) == ["{reason} The floors haven't changed."]
  }

  enter(tab, "Upper depth", "5460")
  expect problems(tab) == [] and areas(tab) == ["72.87 m²", "49.69 m²"]
  tab.click("Undo")
  expect areas(tab) == ["66.25 m²", "66.25 m²"] and notices(tab) == []
}

test "a refused width stays while the soil is changed, and leaves no notice once it's put right" {
  tab = open_at("House", sound_house())
  enter(tab, "Width, east–west", "8190")
  expect problems(tab) == [strands_w4]
  tab.type("Soil", "Very soft")
  expect headline(tab) == "Balanced, but too weak" and card(tab, "ground-x")[0] == "0.75"
  expect tab.value("Width, east–west") == "8190"
  expect problems(tab) == [strands_w4] and notices(tab) == []

  enter(tab, "Width, east–west", "9100")
  expect problems(tab) == []
  tab.reload()
  expect notices(tab) == []
}
