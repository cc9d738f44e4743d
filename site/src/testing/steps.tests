// What the page tests do to the page.
import json
import test_tabs { BrowserTab, css, open_tab }
import ../rules/shape { CutOut }
import ../rules/survey { Survey }
import ../rules/wall { Place }
import ../state/document { Details, Document }

pub fn open_with(survey: Survey) -> BrowserTab {
  tab = open_tab("/")
  tab.store(:unsent, "survey", json.encode(Document { details: Details {}, survey }))
  tab.reload()
  tab
}

// `step` is the label of one of the page's tabs, such as "House".
pub fn open_at(step: Str, survey: Survey) -> BrowserTab {
  tab = open_with(survey)
  tab.click(step)
  tab
}

pub fn open_example_at(step: Str) -> BrowserTab {
  tab = open_tab("/")
  tab.click(step)
  tab
}

pub fn choose_file(tab: BrowserTab, text: Str) {
  tab.add_file("house.json", "application/json", text.bytes)
  tab.type(css("input[type=file]"), "house.json")
}

pub fn enter(tab: BrowserTab, field: Str, text: Str) {
  tab.type(field, text)
  tab.press("enter")
}

pub fn select_wall(tab: BrowserTab, number: Int) { tab.press_in("Wall W{number}", "enter") }

// Adds it to the floor that's showing. A selected wall's panel has fields with the same labels.
pub fn add_wall(tab: BrowserTab, place: Place) {
  (direction, side, end) = if place.axis == :x {
    ("East–west", "south", "west")
  } else {
    ("North–south", "west", "south")
  }

  tab.click("Add a wall")
  dialog = "dialog[aria-label='New wall']"
  tab.type(css("{dialog} select"), direction)
  tab.type(css("{dialog} [aria-label=Length]"), "{place.length}")
  tab.type(css("{dialog} [aria-label='From the {side} side']"), "{place.line}")
  tab.type(css("{dialog} [aria-label='Starts from {end}']"), "{place.start}")
  tab.click("Add")
}

pub fn split(tab: BrowserTab, number: Int, first_length: Str) {
  select_wall(tab, number)
  tab.click("Split")
  enter(tab, "First piece", first_length)
}

// `name` is a cut-out's name and its floor, as in "C1, ground floor".
pub fn type_cut_out(tab: BrowserTab, name: Str, it: CutOut) {
  for (field, value) in [
    ("Width", it.width),
    ("Depth", it.depth),
    ("From west", it.x),
    ("From south", it.y),
  ] {
    enter(tab, "{field} of {name}", "{value}")
  }
}

pub fn add_cut_out(tab: BrowserTab, it: CutOut, name: Str = "C1, ground floor") {
  tab.click("Add a cut-out to the {name[4..]}")
  type_cut_out(tab, name, it)
}
