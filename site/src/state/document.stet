// The survey that's open, which is saved in the browser at each change. Other files can read it,
// and can change it only through the functions here.
import json { Json }
import storage
import time
import extra/undo
import ../example
import ../rules/coefficients { Roof, Soil, Zone }
import ../rules/house { House }
import ../rules/shape { Outline }
import ../rules/survey { Survey }

// What heads the report.
pub data Details {
  name: Text = "",
  address: Text = "",
  surveyor: Text = "",
  date: time.Date? = none,
  notes: Text = "",
}

pub data Document { details: Details, survey: Survey }
pub Document is Json

// What a file has to say for itself, though House has defaults for it. The page always writes
// these.
data StatedHouse { roof: Roof, zone: Zone, soil: Soil }
data StatedSurvey { house: StatedHouse }
data StatedDocument { survey: StatedSurvey }
StatedDocument is Json

// Returns none if the file is damaged. A name that isn't known may be a misspelling of one that's
// optional, so it's never skipped.
pub fn read_file(text: Str) -> Document? {
  _ = try json.try_decode<StatedDocument>(text)
  json.decode_strict<Document>(text) catch _ { return none }
}

// It starts as a single floor of ten modules by eight.
pub fn blank(today: time.Date?) -> Document {
  house = House { ground: Outline { width: 9100, depth: 7280 } }
  empty = Survey(house) catch _ { panic("a single floor can't overhang") }
  Document { details: Details { date: today }, survey: empty }
}

pub fn example_document() -> Document {
  heading = Details {
    name: "Example house",
    address: "Kamakura, Kanagawa",
    notes: "Built in 1974. W6 is behind the bathroom's tiles, and couldn't be opened up.",
  }

  Document { details: heading, survey: example.survey() }
}

var history = undo.History<Document>.new(max_steps: 200)

// Whether the latest step was typing in the report's heading, which more typing then joins.
var is_typing = false

// This goes up whenever the document may have been swapped for another survey: when one is opened,
// at every Undo and Redo, and at any change in another tab. An edit in this tab leaves it alone.
// What was typed in a form during an earlier edition may have been meant for a different house.
pub var edition = 0

// Undoing past another tab's change would erase it, so that change ends the history.
live store =
  storage.slot("survey", example_document(), area: :unsent, on.outside_change: follow_another_tab())

pub live details = @store.value.details
pub live survey = @store.value.survey
pub live is_unreadable = @store.is_unreadable
pub live is_example = @details.name == example_document().details.name
pub live is_untouched = @store.value == example_document() or @store.value == blank(@details.date)
pub live can_undo = @history.can_undo()
pub live can_redo = @history.can_redo()

// Makes one step that can be undone, unless it fails or changes nothing.
pub fn change<R: Owned, E>(make_change: pure fn(edit Document) -> R fails E) -> R fails E {
  before = copy @store.value
  result = @store.change(make_change)
  if @store.value != before { @history.record(before) }
  @is_typing = false
  result
}

pub fn open(next: Document) {
  change(it => it = copy next)
  begin_edition()
}

// A run of typing in the report's heading is one step to undo.
pub fn change_details(typed: Details) {
  if not @is_typing { @history.record(@store.value) }
  @is_typing = true
  @store.change(it => it.details = typed)
}

fn follow_another_tab() {
  @history.clear()
  begin_edition()
}

fn begin_edition() {
  @edition += 1
  @is_typing = false
}

pub fn undo() {
  var document = copy @store.value
  if not @history.undo(edit document) { return }
  @store.set(document)
  begin_edition()
}

pub fn redo() {
  var document = copy @store.value
  if not @history.redo(edit document) { return }
  @store.set(document)
  begin_edition()
}
