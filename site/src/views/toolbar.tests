import json
import test_tabs { BrowserTab, css, open_blank_tab, open_tab, role }
import ../rules/wall { Place }
import ../testing/houses { cut, sound_house, two_ls, wall_at }
import ../testing/readings { areas, card, headline, problems, rows }
import ../testing/steps {
  add_cut_out, add_wall, choose_file, enter, open_at, open_with, select_wall,
}

with test_tabs

fn survey_a_brace(tab: BrowserTab, place: Place) {
  add_wall(tab, place)
  tab.type("Construction", "Single brace")
  tab.type("Joints", "Hold-down bolts")
  tab.type("Decay", "Sound")
}

test "a survey from a blank page to a flagged proposal" {
  tab = open_tab("/")
  expect tab.count(css(".flag")) == 1
  tab.click("New survey")
  expect headline(tab) == "No walls yet" and tab.count(css(".flag")) == 0
  enter(tab, "Width, east–west", "8000")
  enter(tab, "Depth, north–south", "8000")
  tab.click("Next: As found")
  expect tab.is_visible("There are no walls yet.")
  for line in [0, 8000] { survey_a_brace(tab, wall_at(:x, line, 0, 2000)) }
  expect headline(tab) == "Lopsided"
  expect tab.is_visible("Ground floor, north–south: no wall counts as bracing.")
  for line in [0, 8000] { survey_a_brace(tab, wall_at(:y, line, 0, 2000)) }
  expect card(tab, "ground-y") == ["0.52", "0.000", "Holds 12.80 kN, needs 24.32 kN"]

  // The stiffness is 1720 on the west and 960 on the east, so its center is at 2,866.
  tab.click("Proposal")
  expect tab.is_visible("No work is proposed yet")
  select_wall(tab, 3)
  tab.click("Replace")
  expect headline(tab) == "Stronger, but lopsided"
  expect tab.has_text(css(".verdict"), "1,134 mm west of the weight. That's a ratio of 0.222")
}

test "a new survey asks before it replaces one that's been worked on" {
  tab = open_tab("/")
  select_wall(tab, 1)
  tab.click("Demolish")
  tab.click("New survey")
  tab.click("Cancel")
  expect tab.count(css(".plan .wall")) == 17
  tab.click("New survey")
  tab.click("Replace it")
  expect tab.count(css(".plan .wall")) == 0
  tab.click("Help")
  tab.click("Open the example")
  expect tab.count(css(".plan .wall")) == 17 and not tab.is_visible(role(:dialog))
}

test "it asks even if only the notes or the floors have been entered" {
  tab = open_tab("/")
  if each(false, true) { tab.click("New survey") }
  (step, field, text) =
    each(("Report", "Notes", "Soft sill"), ("House", "Width, east–west", "12000"))
  tab.click(role(:tab, step))
  enter(tab, field, text)
  tab.click("New survey")
  expect tab.is_visible("Replace the survey that's open?")
}

test "a new survey or a file doesn't inherit a refused cut-out from a house of the same size" {
  tab = open_with(sound_house())
  tab.click("House")
  add_cut_out(tab, cut(1820, 1820, 0, 0))
  expect problems(tab)[0].contains("W1")
  if each(true, false) {
    tab.click("New survey")
  } else {
    choose_file(tab, json.encode(document.blank(none)))
  }

  tab.click("Replace it")
  tab.click("House")
  expect tab.count(css(".cut-out-fields")) == 0 and not tab.screen().contains("W1")
  enter(tab, "Width, east–west", "10010")
  expect areas(tab) == ["72.87 m²"] and card(tab, "ground-x")[2].contains("needs 27.70 kN")
}

test "a new survey has none of the blank cut-outs that were left in another new one" {
  tab = open_tab("/")
  tab.click("New survey")
  tab.click("Add a cut-out to the ground floor")
  expect tab.count(css(".cut-out-fields")) == 1
  tab.click("New survey")
  expect tab.count(css(".cut-out-fields")) == 0
}

test "a saved file gives the engineer the same report, heading and all" {
  tab = open_tab("/")
  tab.click("Report")
  tab.type("Surveyed by", "森 健")
  tab.type("Surveyed on", "2027-01-09")
  tab.click("Save to a file")

  other = open_tab("/", browser: "engineer")
  choose_file(other, tab.downloads()[0].text())
  other.click("Report")
  expect other.texts(css(".paper")) == tab.texts(css(".paper"))
}

test "a change that the browser can't save is reported, and stays on the screen" {
  tab = open_tab("/")
  tab.set_storage_full(true)
  tab.click("Try it")
  expect tab.screen().contains("couldn't be saved")
  expect headline(tab) == "Balance unconfirmed"
}

test "a saved file opens in another browser" {
  tab = open_tab("/")
  tab.click("Try it")
  tab.click("Save to a file")
  saved = tab.downloads()[0]
  expect saved.name == "Example house survey.json"

  other = open_tab("/", browser: "engineer")
  expect headline(other) == "Stronger, but lopsided"
  choose_file(other, saved.text())
  expect card(other, "ground-x")
    == ["0.47 → 1.24", "0.125 → 0.122", "Holds 55.83 kN, needs 44.85 kN"]
}

test "a house whose name is only spaces is unnamed, in the report and in its file's name" {
  tab = open_at("Report", sound_house())
  tab.type("Name of the house", "  ")
  expect tab.texts(css(".paper header h2")) == ["Unnamed house"]
  tab.click("Save to a file")
  expect tab.downloads()[0].name == "House survey.json"
}

test "a file that's damaged, or that breaks a rule, is refused" {
  tab = open_tab("/")
  tab.click("Save to a file")
  saved = tab.downloads()[0].text()
  choose_file(
    tab,
    each("", "\{}", saved.first_bytes(500), saved.replace(`"start":6370`, `"start":3640`)),
  )
  expect tab.has_text(css(".toast"), "That file isn't a survey") and tab.is_disabled("Undo")
}

test "a file that lacks its roof, zone or soil is refused" {
  tab = open_with(sound_house())
  tab.click("Save to a file")
  saved = tab.downloads()[0].text()
  (right, wrong) = each(
    (`"soil"`, `"soyl"`),
    (`"roof":"tile",`, ""),
    (`"zone":"z10",`, ""),
    (`,"soil":"firm"`, ""),
  )

  other = open_tab("/", browser: "engineer")
  choose_file(other, saved.replace(right, wrong))
  expect other.has_text(css(".toast"), "That file isn't a survey")
  expect headline(other) == "Stronger, but lopsided" and other.is_disabled("Undo")

  choose_file(other, saved)
  expect headline(other) == "Strong enough and balanced"
}

// The names of the fields in some JSON, at every depth.
fn field_names(text: Str) -> List<Text> {
  parts = text.split_text(`":`).list()
  names = parts[..parts.size - 1].map(part => Text(part.cut_last('"').1 else part))
  Set.of(names).map(name => Text(name))
}

test "whichever name is misspelled, a file is refused" {
  set_time_limit(120s)
  saved = json.encode(document.example_document())
  names = field_names(saved)
  expect ["soil", "length", "new_roof", "upper", "cut_outs"].all(name => names.has(name))

  tab = open_with(sound_house())
  for name in names {
    choose_file(tab, saved.replace("\"{name}\":", "\"{name}x\":"))
    expect tab.is_disabled("Undo") and not tab.is_visible(role(:dialog))
    expect headline(tab) == "Strong enough and balanced"
  }

  choose_file(tab, saved)
  tab.click("Replace it")
  expect headline(tab) == "Stronger, but lopsided"
}

test "a house with cut-outs opens with the same report, unless its file has been spoiled" {
  set_time_limit(120s)
  tab = open_with(two_ls())
  tab.click("Report")
  tab.click("Save to a file")
  saved = tab.downloads()[0].text()

  // The first has a cut-out over W2, and each of the others has one name misspelled in one place.
  var spoiled: List<Text> = [
    saved.replace(
      `"x":5460,"y":4550,"width":3640,"depth":2730}`,
      `"x":5460,"y":4550,"width":3640,"depth":2730},{"x":0,"y":6370,"width":910,"depth":910}`,
    ),
  ]
  for at in 0..saved.size {
    if saved[at..].starts_with(`":`) { spoiled.push("{saved[..at]}x{saved[at..]}") }
  }

  other = open_tab("/", browser: "engineer")
  for text in spoiled {
    choose_file(other, text)
    expect other.has_text(css(".toasts"), "it's damaged") and other.is_disabled("Undo")
  }

  choose_file(other, saved)
  other.click("Report")
  expect other.texts(css(".paper")) == tab.texts(css(".paper"))
  expect rows(other, "How the areas were found").count(row => row.contains("Cut-out")) == 2
}

test "a saved survey that can't be read isn't passed over in silence" {
  tab = open_blank_tab()
  tab.visit("/")
  tab.store(:unsent, "survey", "\{")
  tab.reload()
  expect tab.has_text(css("main > .alert"), "couldn't be read")
}
