// The field for a length, and how what was typed in it is read.
import ../words

// An entry whose figures can't be read, so that the survey's rules never see it. `reason` is a
// sentence for the person.
pub data Unreadable { reason: Text }

pub fn read_length(entry: Int?, name: Str, least: Int, most: Int) -> Int {
  claim succeeds == (entry is some(length) and least <= length <= most)
  claim if succeeds { entry == result }

  if entry is some(length) and least <= length <= most { return length }
  fail Unreadable {
    reason: "The {name} has to be a whole number from {least.with_commas()} to {words.millimeters(most)}.",
  }
}

// `of` tells a screen reader which of several fields with this label it is.
pub view LengthField(label: Str, edit length: Int?, of: Str = "", ...input) {
  <label>
    {label}
    <span class="input">
      <input
        inputmode="numeric"
        autocomplete="off"
        aria-label={if of.is_empty() { Text(label) } else { "{label} of {of}" }}
        value={edit @length}
        ...
      />
      <span class="muted">"mm"</span>
    </span>
  </label>
}
