// What the page tests do to the page.
import json
import test_tabs { BrowserTab, css, open_tab }
import ../rules/shape { CutOut }
import ../rules/survey { Survey }
import ../state/document { Details, Document }

pub fn open_with(survey: Survey) -> BrowserTab {
  tab = open_tab("/")
  tab.store(:unsent, "survey", json.encode(Document { details: Details {}, survey }))
  tab.reload()
  tab
}

pub fn choose_file(tab: BrowserTab, text: Str) {
  tab.add_file("house.json", "application/json", text.bytes)
  tab.type(css("input[type=file]"), "house.json")
}

pub fn enter(tab: BrowserTab, field: Str, text: Str) {
  tab.type(field, text)
  tab.press("enter")
}

pub fn select_wall(tab: BrowserTab, number: Int) { tab.press_in("Wall W{number}", "enter") }

pub fn split(tab: BrowserTab, number: Int, first_length: Str) {
  select_wall(tab, number)
  tab.click("Split")
  enter(tab, "First piece", first_length)
}

// `name` is a cut-out's name and its floor, as in "C1, ground floor".
pub fn type_cut_out(tab: BrowserTab, name: Str, it: CutOut) {
  for (field, value) in [
    ("Width", it.width),
    ("Depth", it.depth),
    ("From west", it.x),
    ("From south", it.y),
  ] {
    enter(tab, "{field} of {name}", "{value}")
  }
}

pub fn add_cut_out(tab: BrowserTab, it: CutOut, name: Str = "C1, ground floor") {
  tab.click("Add a cut-out to the {name[4..]}")
  type_cut_out(tab, name, it)
}
