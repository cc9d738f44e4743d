// What the forms for lengths have in common.
import widgets/toasts
import ../rules/survey { Refusal }
import ../state/document
import ../state/edits
import ../words

// A sentence that tells the person what's wrong with an entry.
pub data Problem { message: Text }

pub fn read_length(entry: Int?, name: Str, least: Int, most: Int) -> Int {
  claim succeeds == (entry is some(length) and least <= length <= most)
  claim if succeeds { entry == result }

  if entry is some(length) and least <= length <= most { return length }
  fail Problem {
    message: "The {name} has to be a whole number from {least.with_commas()} to {words.millimeters(most)}.",
  }
}

// Why an entry was refused, and by which edition of the document.
pub data Refused { reason: Text, edition: Int }

pub fn Refused.is_current(self) -> Bool { @edition == document.edition }

// Tries to read a form and apply it. Returns what's wrong, or none if that worked.
pub fn attempt(apply: fn() fails Problem | Refusal) -> Refused? {
  apply() catch error {
    reason = match error {
      Problem(problem) => problem.message
      Refusal(refusal) => edits.explain(refusal)
    }

    return Refused { reason, edition: document.edition }
  }

  none
}

// A form calls this whenever it lets go of what's in its fields. A reason that another edition gave
// may be about another house's walls, so it isn't repeated.
pub fn report_dropped(problem: Refused?) {
  refused = problem else return
  say_not_kept(
    if refused.is_current() {
      refused.reason
    } else {
      "The survey changed while an entry was refused."
    }
  )
}

// Another tab can cause this while nobody is looking, and then it waits to be dismissed.
fn say_not_kept(why: Str) {
  duration = if Window.is_visible() { 5s } else { 0s }
  toasts.show("{why} What was typed wasn't kept.", kind: :error, duration: duration)
}

// Says why an entry was refused. The click that ends an entry may close its form too, and the
// message then outlives the form, as a toast.
pub view RefusedEntry(problem: Refused?, outcome: Str) {
  live message = problem.map(it => Refused { ..it, reason: "{it.reason} {outcome}" })

  task outlive_the_form {
    on_exit(() => report_dropped(@message))
    await sleep(forever)
  }

  if @message is some(it) { <Reason text={it.reason}/> }
}

// Cancel needs no word. But another tab can change the survey under a dialog, which then closes.
pub view RefusedInDialog(problem: Refused?, on.close) {
  live outdated = if problem?.is_current() == false { problem } else { none }

  task close_the_dialog {
    run while @outdated is not none

    on.close()
  }

  task outlive_the_dialog {
    on_exit(() => report_dropped(@outdated))
    await sleep(forever)
  }

  if problem is some(it) { <Reason text={it.reason}/> }
}

// No toast outlives the page, so the tab's own storage has a mark while any refusal is showing.
const mark = "has-refused-entry"
var showing = 0

fn count_showing(change: Int) {
  @showing += change
  _ = Storage.set(:tab, mark, if @showing > 0 { "yes" } else { none })
}

task report_after_a_reload {
  if Storage.get(:tab, mark) is not none {
    _ = Storage.set(:tab, mark, none)
    say_not_kept("The page was reloaded while an entry was refused.")
  }
}

view Reason(text: Str) {
  task mark_the_tab {
    count_showing(1)
    on_exit(() => count_showing(-1))
    await sleep(forever)
  }

  <p class="problem" role="alert">{text}</p>
}

// `of` tells a screen reader which of several fields with this label it is.
pub view LengthField(label: Str, edit length: Int?, of: Str = "", ...input) {
  <label>
    {label}
    <span class="input">
      <input
        inputmode="numeric"
        autocomplete="off"
        aria-label={if of.is_empty() { Text(label) } else { "{label} of {of}" }}
        value={edit @length}
        ...
      />
      <span class="muted">"mm"</span>
    </span>
  </label>
}
