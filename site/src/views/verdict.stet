// The verdict on the whole house, with its reasons.
import icons { Icon }
import ../rules/assessment { Check, Verdict }
import ../rules/coefficients { balance_limit, shortest_panel }
import ../rules/doubt
import ../rules/survey { Survey }
import ../rules/uncounted
import ../rules/wall { Axis, Stage, Wall }
import ../words

table title(verdict: Verdict) -> Str {
  :no_walls              => "No walls yet"
  :stronger_but_lopsided => "Stronger, but lopsided"
  :lopsided              => "Lopsided"
  :weak                  => "Balanced, but too weak"
  :unconfirmed           => "Balance unconfirmed"
  :sound                 => "Strong enough and balanced"
}

table tone(verdict: Verdict) -> Literal {
  :no_walls                           => "plain"
  :stronger_but_lopsided or :lopsided => "bad"
  :weak or :unconfirmed               => "caution"
  :sound                              => "good"
}

// Only a pass looks like one, and a lopsided house looks like a failure.
claim every verdict: Verdict { (tone(verdict) == "good") == (verdict == :sound) }
claim tone(:stronger_but_lopsided) == "bad" and tone(:lopsided) == "bad"
claim tone(:unconfirmed) == "caution"

table side(axis: Axis, is_positive: Bool) -> Str {
  :x | true  => "north"
  :x | false => "south"
  :y | true  => "east"
  :y | false => "west"
}

fn problem(found: Check) -> Text {
  if found.is_balanced() {
    return "{words.strength(found.bracing.strength)} kN of the {words.demand(found.demand)} kN that's needed."
  }

  offset = found.offset() else return "no wall counts as bracing."
  if found.balance == :unrestrained { return "almost nothing resists a twist." }
  lean = "{words.millimeters(offset.abs())} {side(found.axis, offset > 0)}"
  limit = words.thousandths(balance_limit)
  "the stiffness is centered {lean} of the weight. That's a ratio of {words.ratio(found.balance)}, and the limit is {limit}."
}

// Returns none if no wall is in doubt.
fn caveat(unseen: [Wall], pieces: [Wall]) -> Text? {
  claim (result is none) == (unseen.is_empty() and pieces.is_empty())

  var causes: List<Text> = match unseen {
    [] => []
    [wall] => ["{words.wall_name(wall.number)} isn't inspected"]
    else => ["{unseen.size} walls aren't inspected"]
  }

  if not pieces.is_empty() {
    causes.push(
      "{words.wall_names(pieces)} are under {words.millimeters(shortest_panel)} and meet end to end"
    )
  }

  if causes.is_empty() { return none }
  "{causes.join(", and ")}, so no strength is assumed there. The real balance may differ."
}

pub view Summary(survey: Survey, stage: Stage) {
  live verdict = assessment.verdict(survey, stage)
  live failing = assessment.failing_checks(survey, stage)
  live warning = caveat(survey.uninspected(stage), doubt.end_to_end(survey, stage))
  live too_short = uncounted.too_short(survey, stage)

  <section class="verdict" data-tone={tone(@verdict)}>
    <p class="stage">
      if stage == :before {
        "As found"
      } else if survey.has_work() {
        "After the work"
      } else {
        "No work is proposed yet"
      }
    </p>
    <h2 aria-live="polite"><Mark verdict={@verdict}/>{title(@verdict)}</h2>
    match @verdict {
      :no_walls => <p>"The figures appear as the bracing walls are entered."</p>
      :sound => <p>"Every floor meets its demand in both directions, within the balance limit."</p>
      :unconfirmed => <Doubts survey={survey} stage={stage}/>
      else => <ul>
        for found in @failing key (found.level, found.axis) {
          <li><b>"{words.check_name(found.level, found.axis)}: "</b>{problem(found)}</li>
        }
      </ul>
    }
    if @verdict != :unconfirmed and @warning is some(text) { <p class="caveat">{text}</p> }
    if not @too_short.is_empty() {
      verb = if @too_short.size == 1 { "is" } else { "are" }
      <p class="caveat">
        "{words.wall_names(@too_short)} {verb} too short to count. The real balance may differ."
      </p>
    }
  </section>
}

// Why the balance is unconfirmed, and what would settle it.
pub view Doubts(survey: Survey, stage: Stage) {
  live unseen = survey.uninspected(stage)
  live pieces = doubt.end_to_end(survey, stage)

  <div class="doubts">
    <p>
      "The walls that count are strong enough and balanced, but a wall in doubt could tip the balance."
    </p>
    <ul>
      if not @unseen.is_empty() {
        <li>
          <b>"{words.wall_names(@unseen)}: "</b>
          "not fully inspected. Inspect {if @unseen.size == 1 { "it" } else { "each one" }}."
        </li>
      }
      if not @pieces.is_empty() {
        <li>
          <b>"{words.wall_names(@pieces)}: "</b>
          "under {words.millimeters(shortest_panel)}, and end to end. Where they meet, enter the pieces as one wall."
        </li>
      }
    </ul>
  </div>
}

// The proposal's verdict in a few words, which stays in sight at every step.
pub view Flag(survey: Survey) {
  live flag = assessment.flag(survey)

  if @flag is some(verdict) {
    <p class="flag" data-tone={tone(verdict)}>
      <Mark verdict={verdict}/>"Proposal: {title(verdict).lower_ascii()}"
    </p>
  }
}

view Mark(verdict: Verdict) {
  match verdict {
    :no_walls => <Icon name={icons.pencil_ruler}/>
    :stronger_but_lopsided | :lopsided => <Icon name={icons.triangle_alert}/>
    :weak => <Icon name={icons.circle_alert}/>
    :unconfirmed => <Icon name={icons.circle_question_mark}/>
    :sound => <Icon name={icons.circle_check}/>
  }
}
