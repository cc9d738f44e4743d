// What the forms for lengths have in common.
import ../rules/survey { Refusal }
import ../state/edits
import ../words

// A sentence that tells the person what's wrong with an entry.
pub data Problem { message: Text }

pub fn read_length(entry: Int?, name: Str, least: Int, most: Int) -> Int {
  claim succeeds == (entry is some(length) and least <= length <= most)
  claim if succeeds { entry == result }

  if entry is some(length) and least <= length <= most { return length }
  fail Problem {
    message: "The {name} has to be a whole number from {least.with_commas()} to {words.millimeters(most)}.",
  }
}

// Tries to read a form and apply it. Returns what's wrong, or none if that worked.
pub fn attempt(apply: fn() fails Problem | Refusal) -> Text? {
  apply() catch error {
    return match error {
      Problem(problem) => problem.message
      Refusal(refusal) => edits.explain(refusal)
    }
  }

  none
}

pub view LengthField(label: Str, edit length: Int?) {
  <label>
    {label}
    <span class="input">
      <input inputmode="numeric" autocomplete="off" aria-label={label} value={edit @length}/>
      <span class="muted">"mm"</span>
    </span>
  </label>
}
