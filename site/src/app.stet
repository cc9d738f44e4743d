// A survey of a timber house's bracing, before and after an earthquake retrofit.
import icons { Icon }
import site
import widgets/tabs
import widgets/toasts
import widgets/tooltips
import ./state/document
import ./state/workspace { Step }
import ./views/verdict
import ./views/workbench { Workbench }

const config = site.Config { base: "./" }

view Page() {
  <div class="app">
    <header class="masthead">
      <h1><Icon name={icons.house}/>"Timber House Bracing Survey"</h1>
      <tabs.Tabs
        id="steps"
        aria-label="Steps"
        items={Step.all}
        selected={workspace.step}
        on.select={workspace.go_to(value)}
      >
        view label(step) { {step.label} }
      </tabs.Tabs>
      <verdict.Flag survey={document.survey}/>
      <div class="tools">
        <button
          class="ghost icon"
          aria-label="Undo"
          data-tip="Undo"
          disabled={not document.can_undo}
          on.click={document.undo()}
        >
          <Icon name={icons.undo_2}/>
        </button>
        <button
          class="ghost icon"
          aria-label="Redo"
          data-tip="Redo"
          disabled={not document.can_redo}
          on.click={document.redo()}
        >
          <Icon name={icons.redo_2}/>
        </button>
      </div>
    </header>
    <main>
      <tabs.Panel id="steps"><Workbench/></tabs.Panel>
    </main>
    <toasts.ToastList/>
    <tooltips.Tooltips/>
  </div>
}
