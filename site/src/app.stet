// A survey of a timber house's bracing, before and after an earthquake retrofit.
import icons { Icon }
import site
import widgets/dialog
import widgets/shortcuts
import widgets/tabs
import widgets/toasts
import widgets/tooltips
import ./report/screen { ReportScreen }
import ./state/document
import ./state/dragging
import ./state/edits
import ./state/workspace { Step }
import ./views/verdict
import ./views/workbench { Workbench }

const config = site.Config { base: "./" }

type Command = undo | redo | delete | escape

live commands = [
  shortcuts.Command { id: Command.undo, label: "Undo", keys: "mod+z" },
  shortcuts.Command { id: Command.redo, label: "Redo", keys: "mod+shift+z" },
  shortcuts.Command { id: Command.delete, label: "Delete the selected wall", keys: "delete" },
  shortcuts.Command { id: Command.escape, label: "Cancel a drag, or deselect", keys: "escape" },
]

fn run(command: Command) {
  match command {
    :undo => document.undo()
    :redo => document.redo()
    :delete => if workspace.selected is some(wall) and workspace.can_move(wall) {
      edits.delete_wall(wall)
    }
    :escape => if dragging.is_dragging { dragging.cancel() } else { workspace.deselect() }
  }
}

view Page() {
  var listener = shortcuts.Listener()

  <div class="app" on.keydown={if @listener.press(event, @commands) is some(id) { run(id) }}>
    <header class="masthead">
      <h1><Icon name={icons.house}/>"Timber House Bracing Survey"</h1>
      <tabs.Tabs
        id="steps"
        aria-label="Steps"
        items={Step.all}
        selected={workspace.step}
        on.select={workspace.go_to(value)}
      >
        view label(step) { {step.label} }
      </tabs.Tabs>
      <verdict.Flag survey={document.survey}/>
      <div class="tools">
        <button
          class="ghost icon"
          aria-label="Undo"
          data-tip="Undo"
          disabled={not document.can_undo}
          on.click={document.undo()}
        >
          <Icon name={icons.undo_2}/>
        </button>
        <button
          class="ghost icon"
          aria-label="Redo"
          data-tip="Redo"
          disabled={not document.can_redo}
          on.click={document.redo()}
        >
          <Icon name={icons.redo_2}/>
        </button>
      </div>
    </header>
    <main>
      <tabs.Panel id="steps">
        if workspace.step == :report { <ReportScreen/> } else { <Workbench/> }
      </tabs.Panel>
    </main>
    <dialog.ConfirmDialog/>
    <toasts.ToastList/>
    <tooltips.Tooltips/>
  </div>
}
