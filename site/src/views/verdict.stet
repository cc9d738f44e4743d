// The verdict on the whole house, with its reasons.
import icons { Icon }
import ../rules/assessment { Check, Verdict }
import ../rules/coefficients { balance_limit }
import ../rules/survey { Survey }
import ../rules/wall { Axis, Stage }
import ../words
import ./caveats { Caveats, Doubts }

table title(verdict: Verdict) -> Str {
  :no_walls              => "No walls yet"
  :stronger_but_lopsided => "Stronger, but lopsided"
  :lopsided              => "Lopsided"
  :weak                  => "Balanced, but too weak"
  :unconfirmed           => "Balance unconfirmed"
  :sound                 => "Strong enough and balanced"
}

table tone(verdict: Verdict) -> Literal {
  :no_walls                           => "plain"
  :stronger_but_lopsided or :lopsided => "bad"
  :weak or :unconfirmed               => "caution"
  :sound                              => "good"
}

// Only a pass looks like one, and a lopsided house looks like a failure.
claim every verdict: Verdict { (tone(verdict) == "good") == (verdict == :sound) }
claim tone(:stronger_but_lopsided) == "bad" and tone(:lopsided) == "bad"
claim tone(:unconfirmed) == "caution"

table side(axis: Axis, is_positive: Bool) -> Str {
  :x | true  => "north"
  :x | false => "south"
  :y | true  => "east"
  :y | false => "west"
}

fn reason(found: Check) -> Text {
  if found.is_balanced() {
    return "{words.strength(found.bracing.strength)} kN of the {words.demand(found.demand)} kN that's needed."
  }

  offset = found.offset() else return "no wall counts as bracing."
  if found.balance == :unrestrained { return "almost nothing resists a twist." }
  lean = "{words.millimeters(offset.abs())} {side(found.axis, offset > 0)}"
  limit = words.thousandths(balance_limit)
  "the stiffness is centered {lean} of the weight. That's a ratio of {words.ratio(found.balance)}, and the limit is {limit}."
}

pub view Summary(survey: Survey, stage: Stage) {
  live verdict = assessment.verdict(survey, stage)
  live failing = assessment.failing_checks(survey, stage)

  <section class="verdict" data-tone={tone(@verdict)}>
    <p class="stage">
      if stage == :before {
        "As found"
      } else if survey.has_work() {
        "After the work"
      } else {
        "No work is proposed yet"
      }
    </p>
    <h2 aria-live="polite"><Mark verdict={@verdict}/>{title(@verdict)}</h2>
    match @verdict {
      :no_walls => <p>"The figures appear as the bracing walls are entered."</p>
      :sound => <p>"Every floor meets its demand in both directions, within the balance limit."</p>
      :unconfirmed => <Doubts survey={survey} stage={stage}/>
      else => <ul>
        for found in @failing key (found.level, found.axis) {
          <li><b>"{words.check_name(found.level, found.axis)}: "</b>{reason(found)}</li>
        }
      </ul>
    }
    <Caveats survey={survey} stage={stage} is_unconfirmed={@verdict == :unconfirmed}/>
  </section>
}

// The proposal's verdict in a few words, which stays in sight at every step.
pub view Flag(survey: Survey) {
  live flag = assessment.flag(survey)

  if @flag is some(verdict) {
    <p class="flag" data-tone={tone(verdict)}>
      <Mark verdict={verdict}/>"Proposal: {title(verdict).lower_ascii()}"
    </p>
  }
}

view Mark(verdict: Verdict) {
  match verdict {
    :no_walls => <Icon name={icons.pencil_ruler}/>
    :stronger_but_lopsided | :lopsided => <Icon name={icons.triangle_alert}/>
    :weak => <Icon name={icons.circle_alert}/>
    :unconfirmed => <Icon name={icons.circle_question_mark}/>
    :sound => <Icon name={icons.circle_check}/>
  }
}
