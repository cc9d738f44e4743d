// What becomes of an entry that's refused. Each form and dialog hands its entries to `in_form` or
// `in_dialog`, which keep these rules.
//
// It's kept in its fields, with the reason, since changing another of them may put it right. It
// outlasts any edit to the rest of the survey, and one that its form passes to `keep_through`.
//
// It's dropped, and the person is told once, if:
// - its form goes;
// - something else, such as a drag, changes what its form shows;
// - the document's edition changes, which also closes a dialog; or
// - the page is reloaded.
//
// It's dropped without a word only if the person closes its dialog or the tab, or deletes the floor
// that it was typed for.
import widgets/toasts
import ../rules/survey { Refusal }
import ../state/document
import ../state/refusals
import ./fields { Unreadable }

// Why an entry was refused, and by which edition of the document.
data Explanation { reason: Text, edition: Int }

fn Explanation.is_current(self) -> Bool { @edition == document.edition }

// An entry is refused if it's Unreadable, or if the survey's rules answer it with a Refusal.
// Returns none if it was taken.
fn try_entry(apply: fn() fails Unreadable | Refusal) -> Explanation? {
  apply() catch error {
    reason = match error {
      Unreadable(unreadable) => unreadable.reason
      Refusal(refusal) => refusals.explain(refusal)
    }

    return Explanation { reason, edition: document.edition }
  }

  none
}

// For a form that applies each change at once. `saved` is what it shows of the survey, and
// `on.refill` has to fill its fields from that again. `outcome` says what a refusal left undone.
pub helper in_form<Saved: Equal + Copy>(saved: Saved, outcome: Str, on.refill) {
  var explanation: Explanation? = none
  var kept_through: Saved? = none
  live with_outcome = @explanation.map(it => Explanation { ..it, reason: "{it.reason} {outcome}" })
  live on_leaving = tell_on_exit(() => @with_outcome)

  pub live reason = @with_outcome?.reason

  pub fn attempt(apply: fn() fails Unreadable | Refusal) { @explanation = try_entry(apply) }

  // The form itself has just changed `saved` to `next`, and has seen to its own fields.
  pub fn keep_through(next: Saved) {
    if @explanation is not none { @kept_through = next }
  }

  task follow_the_survey {
    restart on saved, document.edition

    if @kept_through.take() == saved and @explanation?.is_current() == true { return }
    tell_of(@explanation.take())
    on.refill()
  }
}

// For a dialog, which applies its entry only when asked to.
pub helper in_dialog(on.close) {
  var explanation: Explanation? = none
  live outdated = if @explanation?.is_current() == false { @explanation } else { none }
  live on_leaving = tell_on_exit(() => @outdated)

  pub live reason = @explanation?.reason

  // Returns whether the entry was taken.
  pub fn attempt(apply: fn() fails Unreadable | Refusal) -> Bool {
    @explanation = try_entry(apply)
    @explanation is none
  }

  task close_when_outdated {
    run while @outdated is not none

    on.close()
  }
}

// The click that ends an entry may close its form too, so the notice has to outlive the form.
helper tell_on_exit(dropped: fn() -> Explanation?) {
  task wait_for_the_exit {
    on_exit(() => tell_of(dropped()))
    await sleep(forever)
  }
}

// A reason that another edition gave may be about another house's walls, so it isn't repeated.
fn tell_of(dropped: Explanation?) {
  it = dropped else return
  say_not_kept(
    if it.is_current() { it.reason } else { "The survey changed while an entry was refused." }
  )
}

// Another tab can cause this while nobody is looking, and then it waits to be dismissed.
fn say_not_kept(why: Str) {
  duration = if Window.is_visible() { 5s } else { 0s }
  toasts.show("{why} What was typed wasn't kept.", kind: :error, duration: duration)
}

// Shows a helper's `reason`. No toast outlives the page, so meanwhile it leaves a mark in the tab's
// own storage, for a reload to find.
pub view Reason(text: Str) {
  task mark_the_tab {
    count_showing(1)
    on_exit(() => count_showing(-1))
    await sleep(forever)
  }

  <p class="problem" role="alert">{text}</p>
}

const mark = "has-refused-entry"
var reasons_showing = 0

fn count_showing(change: Int) {
  @reasons_showing += change
  _ = Storage.set(:tab, mark, if @reasons_showing > 0 { "yes" } else { none })
}

task tell_after_a_reload {
  if Storage.get(:tab, mark) is not none {
    _ = Storage.set(:tab, mark, none)
    say_not_kept("The page was reloaded while an entry was refused.")
  }
}
