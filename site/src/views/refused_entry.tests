import json
import test_tabs { BrowserTab, css, open_tab, role, wait }
import ../state/document { Details, Document }
import ../testing/houses { cut, sound_house }
import ../testing/readings { notices, problems }
import ../testing/steps { add_cut_out, choose_file, enter, open_with, select_wall, split }

with test_tabs

test "however a form is closed, the person is told if and only if an entry wasn't kept" {
  floors = "The upper floor has to be within the ground floor. The floors haven't changed."
  wall = "That would put the wall outside the floor. The wall hasn't moved."
  (step, field, way_out, warning) = each(
    ("House", "Upper width", role(:tab, "Report"), floors),
    ("House", "Upper width", role(:button, "Next: As found"), floors),
    ("As found", "Starts from west", role(:tab, "Proposal"), wall),
    ("As found", "Starts from west", role(:button, "Close W3"), wall),
    ("As found", "Starts from west", role(:button, "Upper floor"), wall),
    ("As found", "Starts from west", role(:button, "Edit W1"), wall),
  )

  tab = open_tab("/")
  select_wall(tab, 3)
  tab.click(step)
  is_corrected = each(false, true)
  if is_corrected { enter(tab, field, "9100") }
  tab.type(field, if is_corrected { "7280" } else { "9100" })
  tab.click(way_out)
  expect tab.count(css(".toast")) == if is_corrected { 0 } else { 1 }
  expect is_corrected or tab.has_text(css(".toast"), warning)
}

// An entry that the sound house refuses, with or without an upper floor.
table Mistake | field: Str                      | text: Str {
  width       | "Width, east–west"              | "8190"
  cut_out     | "From west of C1, ground floor" | "455"
  wall        | "Starts from west"              | "9000"
}

fn open_form(tab: BrowserTab, mistake: Mistake) {
  tab.click(if mistake == :wall { "As found" } else { "House" })
  if mistake == :wall { select_wall(tab, 1) }
}

fn make(tab: BrowserTab, mistake: Mistake) {
  if mistake == :cut_out { add_cut_out(tab, cut(1820, 1820, 455, 0)) }
  enter(tab, mistake.field, mistake.text)
  expect problems(tab).size == 1
}

fn is_in_form(tab: BrowserTab, mistake: Mistake) -> Bool {
  problems(tab).size == 1 and tab.value(mistake.field) == mistake.text
}

// Counts the times that the page has said that an entry is lost.
fn warnings(tab: BrowserTab) -> Int {
  notices(tab).count(it => it.contains("What was typed wasn't kept."))
}

// Changes a figure that the form shows, to one that's allowed.
fn resize(tab: BrowserTab, mistake: Mistake, to: Int) {
  enter(tab, if mistake == :wall { "Length" } else { "Depth, north–south" }, "{to}")
}

type Event =
  | undo
  | redo
  | reshape
  | describe
  | delete
  | leave
  | reload
  | resize_in_another_tab
  | describe_in_another_tab

fn bring_about(tab: BrowserTab, mistake: Mistake, event: Event) {
  match (event, mistake == :wall) {
    (:undo, _) => tab.click("Undo")
    (:redo, _) => tab.click("Redo")
    (:reshape, true) => split(tab, 1, "910")
    (:reshape, false) => tab.click("Add an upper floor")
    (:describe, true) => tab.type("Decay", "Some decay")
    (:describe, false) => tab.type("Soil", "Very soft")
    (:delete, true) => tab.click("Delete W1")
    (:delete, false) => for it in ["Add an upper floor", "Delete the upper floor"] { tab.click(it) }
    (:leave, _) => tab.click("Report")
    (:reload, _) => tab.reload()
    (:resize_in_another_tab | :describe_in_another_tab, _) => {
      tab.hide()
      other = open_tab("/")
      open_form(other, mistake)
      if event == :resize_in_another_tab {
        resize(other, mistake, 7800)
      } else {
        bring_about(other, mistake, :describe)
      }

      wait(1m)
      tab.show()
    }
  }
}

test "whatever happens next, a refused entry stays in its form, or the person is told once" {
  (mistake, event) = (each(Mistake.all), each(Event.all))
  tab = open_with(sound_house())
  open_form(tab, mistake)
  for size in [7500, 7600] { resize(tab, mistake, size) }
  tab.click("Undo")
  make(tab, mistake)
  expect warnings(tab) == 0
  bring_about(tab, mistake, event)
  expect warnings(tab) == if is_in_form(tab, mistake) { 0 } else { 1 }
}

test "nothing is said to be lost if nothing was refused" {
  (mistake, event) = (each(Mistake.width, Mistake.wall), each(Event.all))
  tab = open_with(sound_house())
  open_form(tab, mistake)
  enter(tab, mistake.field, mistake.text)
  enter(tab, mistake.field, if mistake == :wall { "0" } else { "9100" })
  for size in [7500, 7600] { resize(tab, mistake, size) }
  tab.click("Undo")
  bring_about(tab, mistake, event)
  expect warnings(tab) == 0
}

test "a reload tells of a refused entry once, and only in its own tab" {
  tab = open_with(sound_house())
  open_form(tab, :wall)
  make(tab, :wall)
  for it in ["Split", "Cancel", "Add a wall", "Add", "Cancel"] { tab.click(it) }
  expect warnings(open_tab("/")) == 0
  for count in [1, 0] {
    tab.reload()
    expect warnings(tab) == count
  }
}

// Only its name tells it from the sound house, so no figure in a form shows that it's another.
fn open_twin(tab: BrowserTab) {
  choose_file(tab, json.encode(Document {
    details: Details { name: "Twin" },
    survey: sound_house(),
  }))

  tab.click("Replace it")
}

type Way = new_survey | file | example | undo | redo | another_tab

// The panel's words, and the figure that's in the mistake's field if that's there.
fn shown(tab: BrowserTab, mistake: Mistake) -> (List<Text>, Text?) {
  has_field = tab.count(css("[aria-label='{mistake.field}']")) > 0
  (tab.texts(css("#panel")), if has_field { tab.value(mistake.field) } else { none })
}

test "however another survey comes, its forms are as a fresh page's, and the person is told" {
  (mistake, way) = (each(Mistake.all), each(Way.all))
  tab = open_with(sound_house())
  if way is :undo | :redo { open_twin(tab) }
  if way == :redo { tab.click("Undo") }
  open_form(tab, mistake)
  make(tab, mistake)
  reason = Text(problems(tab)[0].cut('.').0)
  match way {
    :new_survey => for it in ["New survey", "Replace it"] { tab.click(it) }
    :file => open_twin(tab)
    :example => for it in ["Help", "Open the example", "Replace it"] { tab.click(it) }
    :undo => tab.click("Undo")
    :redo => tab.click("Redo")
    :another_tab => open_twin(open_tab("/"))
  }

  expect not tab.screen().contains(reason) and warnings(tab) == 1
  if mistake == :wall and way == :new_survey { return }  // It has no wall to select.
  fresh = open_tab("/")
  open_form(tab, mistake)
  open_form(fresh, mistake)
  expect shown(tab, mistake) == shown(fresh, mistake)
}

test "a dialog's refused entry goes with a word if another tab replaces the survey, and not on Cancel" {
  tab = open_with(sound_house())
  if each(true, false) {
    split(tab, 1, "100")
  } else {
    for it in ["Add a wall", "Add"] { tab.click(it) }
  }

  expect problems(tab).size == 1
  other = open_tab("/")
  way = each("cancel", "twin", "blank")
  match way {
    "cancel" => tab.click("Cancel")
    "twin" => open_twin(other)
    else => for it in ["New survey", "Replace it"] { other.click(it) }
  }

  expect not tab.is_visible(role(:dialog)) and warnings(tab) == if way == "cancel" { 0 } else { 1 }
}

test "Escape closes a dialog as Cancel does, with no notice then or after a reload" {
  tab = open_with(sound_house())
  split(tab, 1, "100")
  expect problems(tab).size == 1 and tab.is_visible(role(:dialog))
  tab.press("escape")
  expect not tab.is_visible(role(:dialog)) and notices(tab) == []
  tab.reload()
  expect notices(tab) == []
}
