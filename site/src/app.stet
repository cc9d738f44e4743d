// A survey of a timber house's bracing, before and after an earthquake retrofit.
import icons { Icon }
import site
import widgets/dialog
import widgets/shortcuts
import widgets/tabs
import widgets/toasts
import widgets/tooltips
import ./report/screen { ReportScreen }
import ./state/commands
import ./state/document
import ./state/workspace { Step }
import ./views/help { Help }
import ./views/toolbar { Toolbar }
import ./views/verdict
import ./views/workbench { Workbench }

const config = site.Config { base: "./" }

view Page() {
  var listener = shortcuts.Listener()
  var shows_help = false

  <div
    class="app"
    on.keydown={if @listener.press(event, commands.all) is some(id) { commands.run(id) }}
  >
    <header class="masthead">
      <h1><Icon name={icons.house}/>"Timber House Bracing Survey"</h1>
      <tabs.Tabs
        id="steps"
        aria-label="Steps"
        items={Step.all}
        selected={workspace.step}
        on.select={workspace.go_to(value)}
      >
        view label(step) { {step.label} }
      </tabs.Tabs>
      <verdict.Flag survey={document.survey}/>
      <Toolbar on.help={@shows_help = true}/>
    </header>
    <main>
      if document.is_unreadable {
        <p class="alert danger" role="alert">
          "The survey that was saved in this browser couldn't be read, so this is the example."
        </p>
      }
      <tabs.Panel id="steps">
        if workspace.step == :report { <ReportScreen/> } else { <Workbench/> }
      </tabs.Panel>
    </main>
    if @shows_help { <Help on.close={@shows_help = false}/> }
    <dialog.ConfirmDialog/>
    <toasts.ToastList/>
    <tooltips.Tooltips/>
  </div>
}
