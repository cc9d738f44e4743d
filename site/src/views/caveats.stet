// What a verdict says of the walls that count for nothing, which are in the three lists that
// rules/uncounted.stet describes.
import ../rules/coefficients { shortest_panel }
import ../rules/doubt
import ../rules/survey { Survey }
import ../rules/uncounted
import ../rules/wall { Stage, Wall }
import ../words

const may_differ = "The real balance may differ."

fn under_shortest() -> Text { "under {words.millimeters(shortest_panel)}" }

// Returns none if no wall is in doubt.
fn doubt_caveat(uninspected: [Wall], end_to_end: [Wall]) -> Text? {
  claim (result is none) == (uninspected.is_empty() and end_to_end.is_empty())

  var causes: List<Text> = match uninspected {
    [] => []
    [wall] => ["{words.wall_name(wall.number)} isn't inspected"]
    else => ["{uninspected.size} walls aren't inspected"]
  }

  if not end_to_end.is_empty() {
    causes.push("{words.wall_names(end_to_end)} are {under_shortest()} and meet end to end")
  }

  if causes.is_empty() { return none }
  "{causes.join(", and ")}, so no strength is assumed there. {may_differ}"
}

fn too_short_caveat(walls: [Wall]) -> Text? {
  claim (result is none) == walls.is_empty()

  if walls.is_empty() { return none }
  verb = if walls.size == 1 { "is" } else { "are" }
  "{words.wall_names(walls)} {verb} too short to count. {may_differ}"
}

// Some walls in doubt, with what's wrong with them and what would settle it.
data Remedy { names: Text, advice: Text }

fn remedies(uninspected: [Wall], end_to_end: [Wall]) -> List<Remedy> {
  claim result.is_empty() == (uninspected.is_empty() and end_to_end.is_empty())

  var found = List<Remedy>()
  if not uninspected.is_empty() {
    which = if uninspected.size == 1 { "it" } else { "each one" }
    advice = "not fully inspected. Inspect {which}."
    found.push(Remedy { names: words.wall_names(uninspected), advice })
  }

  if not end_to_end.is_empty() {
    advice = "{under_shortest()}, and end to end. Where they meet, enter the pieces as one wall."
    found.push(Remedy { names: words.wall_names(end_to_end), advice })
  }

  found
}

// Why the balance is unconfirmed, and what would settle it.
pub view Doubts(survey: Survey, stage: Stage) {
  live to_settle = remedies(survey.uninspected(stage), doubt.end_to_end(survey, stage))

  <div class="doubts">
    <p>
      "The walls that count are strong enough and balanced, but a wall in doubt could tip the balance."
    </p>
    <ul>
      for i, remedy in @to_settle key i { <li><b>"{remedy.names}: "</b>{remedy.advice}</li> }
    </ul>
  </div>
}

// These go under every verdict. An unconfirmed one has already given its walls in doubt, by Doubts.
pub view Caveats(survey: Survey, stage: Stage, is_unconfirmed: Bool) {
  live on_doubt = doubt_caveat(survey.uninspected(stage), doubt.end_to_end(survey, stage))
  live on_length = too_short_caveat(uncounted.too_short(survey, stage))

  if not is_unconfirmed and @on_doubt is some(text) { <p class="caveat">{text}</p> }
  if @on_length is some(text) { <p class="caveat">{text}</p> }
}
