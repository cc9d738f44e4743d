// Explains the method and the keys.
import widgets/dialog
import widgets/shortcuts
import ../rules/coefficients { balance_limit, shortest_brace, shortest_panel }
import ../state/commands
import ../words
import ./toolbar

pub view Help(on.close) {
  <dialog.Dialog aria-label="How it works" class="stack" on.close={on.close()}>
    <h2>"How it works"</h2>
    <p>
      "An earthquake pushes on a floor's center of weight, and the walls push back from their center of stiffness. If the two are far apart, the floor twists, and its weak side gives way first."
    </p>
    <p>
      <b>"The score"</b>
      " is the walls' strength over the demand, and has to reach 1.00. A wall counts only on its own floor, and along its own direction."
    </p>
    <p>
      <b>"The balance"</b>
      " is the offset between the centers, over how widely the walls are spread. It has to be at most {words.thousandths(balance_limit)}. Past that, less of the strength is credited."
    </p>
    <p>
      <b>"To work on part of a wall,"</b>
      " select it and choose Split. Type the length of the west or south piece, and then choose the work for each piece. Each has to be at least {words.millimeters(shortest_panel)}, or {words.millimeters(shortest_brace)} if the wall is, will be or may be a brace."
    </p>
    <p class="muted">
      "The coefficients are samples, and are listed in the report. An engineer has to review any real work. The survey is saved in this browser, and isn't sent anywhere."
    </p>
    <shortcuts.Sheet commands={commands.all}/>
    <footer>
      <button
        on.click={
          on.close()
          toolbar.open_example()
        }
      >
        "Open the example"
      </button>
      <button class="primary" on.click={on.close()}>"Close"</button>
    </footer>
  </dialog.Dialog>
}
