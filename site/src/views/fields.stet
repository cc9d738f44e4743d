// What the forms for lengths have in common.
import widgets/toasts
import ../rules/survey { Refusal }
import ../state/edits
import ../words

// A sentence that tells the person what's wrong with an entry.
pub data Problem { message: Text }

pub fn read_length(entry: Int?, name: Str, least: Int, most: Int) -> Int {
  claim succeeds == (entry is some(length) and least <= length <= most)
  claim if succeeds { entry == result }

  if entry is some(length) and least <= length <= most { return length }
  fail Problem {
    message: "The {name} has to be a whole number from {least.with_commas()} to {words.millimeters(most)}.",
  }
}

// Tries to read a form and apply it. Returns what's wrong, or none if that worked.
pub fn attempt(apply: fn() fails Problem | Refusal) -> Text? {
  apply() catch error {
    return match error {
      Problem(problem) => problem.message
      Refusal(refusal) => edits.explain(refusal)
    }
  }

  none
}

// Says why an entry wasn't kept. The click that ends an entry may close its form too, and the
// message then outlives the form, as a toast.
pub view RefusedEntry(problem: Text?, outcome: Str) {
  live message = problem.map(reason => "{reason} {outcome}")

  task outlive_the_form {
    on_exit(() => if @message is some(text) { toasts.show(text, kind: :error) })
    await sleep(forever)
  }

  if @message is some(text) { <p class="problem" role="alert">{text}</p> }
}

// `of` tells a screen reader which of several fields with this label it is.
pub view LengthField(label: Str, edit length: Int?, of: Str = "", ...input) {
  <label>
    {label}
    <span class="input">
      <input
        inputmode="numeric"
        autocomplete="off"
        aria-label={if of.is_empty() { Text(label) } else { "{label} of {of}" }}
        value={edit @length}
        ...
      />
      <span class="muted">"mm"</span>
    </span>
  </label>
}
