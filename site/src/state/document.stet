// The survey that's open, which is saved in the browser at each change. Other files can read it,
// and can change it only through the functions here.
import json { Json }
import storage
import time
import ../example
import ../rules/survey { Survey }

// What heads the report.
pub data Details {
  name: Text = "",
  address: Text = "",
  surveyor: Text = "",
  date: time.Date? = none,
  notes: Text = "",
}

pub data Document { details: Details, survey: Survey }
pub Document is Json

fn example_document() -> Document {
  heading = Details {
    name: "Example house",
    address: "Kamakura, Kanagawa",
    notes: "Built in 1974. W6 is behind the bathroom's tiles, and couldn't be opened up.",
  }

  Document { details: heading, survey: example.survey() }
}

live store = storage.slot("survey", example_document(), area: :unsent)

pub live details = @store.value.details
pub live survey = @store.value.survey
