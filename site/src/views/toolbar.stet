// The buttons in the masthead, which act on the survey as a whole.
import browser
import icons { Icon }
import json
import locale
import uploads
import widgets/dialog
import widgets/toasts
import ../state/document { Document }
import ../state/workspace { Step }

// Undo would bring the old survey back, but only until the page is closed. So this asks first.
fn open(next: Document, step: Step) {
  is_agreed = document.is_untouched
    or await dialog.confirm(
      "Replace the survey that's open?",
      detail: "This browser keeps one survey at a time. To keep this one, save it to a file first.",
      accept: "Replace it",
      is_destructive: true,
    )
  if not is_agreed { return }

  document.open(next)
  workspace.show_floor(:ground)
  workspace.go_to(step)
}

action open_file(file: File) {
  queue if running

  text = await Files.read_text(file) else ""
  if document.read_file(text) is some(next) {
    await open(next, :proposal)
  } else {
    toasts.show("That file isn't a survey, or it's damaged. Nothing has changed.", kind: :error)
  }
}

fn save_file() {
  name = document.details.name.trim()
  text = json.encode(Document { details: document.details, survey: document.survey })
  Files.download(File([text], "{if name.is_empty() { "House" } else { name }} survey.json"))
}

pub action open_example() {
  skip if running

  await open(document.example_document(), :proposal)
}

pub view Toolbar(on.help) {
  <div class="tools">
    <button
      class="ghost icon"
      aria-label="Undo"
      data-tip="Undo"
      disabled={not document.can_undo}
      on.click={document.undo()}
    >
      <Icon name={icons.undo_2}/>
    </button>
    <button
      class="ghost icon"
      aria-label="Redo"
      data-tip="Redo"
      disabled={not document.can_redo}
      on.click={document.redo()}
    >
      <Icon name={icons.redo_2}/>
    </button>
    <uploads.FileButton
      class="ghost icon"
      aria-label="Open a file"
      data-tip="Open a file"
      accept=".json,application/json"
      multiple={false}
      on.files={for file in value { open_file(file) }}
    >
      <Icon name={icons.folder_open}/>
    </uploads.FileButton>
    <button
      class="ghost icon"
      aria-label="Save to a file"
      data-tip="Save to a file"
      on.click={save_file()}
    >
      <Icon name={icons.download}/>
    </button>
    <button class="ghost icon" aria-label="Help" data-tip="Help" on.click={on.help()}>
      <Icon name={icons.circle_question_mark}/>
    </button>
    <button
      class="small"
      on.click={await open(document.blank(locale.local_date(Clock.now())), :house)}
    >
      "New survey"
    </button>
  </div>
}
