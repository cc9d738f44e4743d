// Offers the next step toward a proposal that passes.
import icons { Icon }
import ../rules/advice
import ../rules/assessment
import ../rules/survey { Survey }
import ../rules/wall { Wall }
import ../state/edits
import ../state/workspace
import ../words
import ./caveats { Doubts }

pub view Suggestion(survey: Survey) {
  live next = advice.next_step(survey)
  live verdict = assessment.verdict(survey, :after)

  if @verdict == :unconfirmed {
    <div class="suggestion">
      <Icon name={icons.lightbulb}/>
      <Doubts survey={survey} stage={:after}/>
    </div>
  } else if @next is some(step) {
    name = words.wall_name(step.wall.number)
    <div class="suggestion">
      <Icon name={icons.lightbulb}/>
      <p>
        <b>"{name}: {words.work(step.wall.origin)}. "</b>
        "{words.check_name(step.outcome.level, step.outcome.axis)} would score {words.hundredths(step.outcome.score)}, with a balance of {words.ratio(step.outcome.balance)}."
        // Repairing an uninspected wall earns nothing, so the work here is always a replacement.
        if step.wall.is_uninspected(:before) { " Inspecting {name} first might save the work." }
      </p>
      // The second click of a double click would take the next suggestion unread.
      <button class="primary small" on.click={if event.click_count < 2 { accept(step.wall) }}>
        "Try it"
      </button>
    </div>
  } else if @verdict is not :sound | :no_walls {
    <div class="suggestion">
      <Icon name={icons.lightbulb}/>
      <p>
        "No helpful change to one wall was found. Try new walls where there are fewest, or a lighter roof."
      </p>
    </div>
  }
}

fn accept(wall: Wall) {
  edits.change_origin_or_warn(wall, wall.origin)
  workspace.select(wall)
}
