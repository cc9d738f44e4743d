// A survey of a timber house's bracing, before and after an earthquake retrofit.
import icons { Icon }
import site
import widgets/tabs
import ./state/document
import ./state/workspace { Step }
import ./views/verdict
import ./views/workbench { Workbench }

const config = site.Config { base: "./" }

view Page() {
  <div class="app">
    <header class="masthead">
      <h1><Icon name={icons.house}/>"Timber House Bracing Survey"</h1>
      <tabs.Tabs
        id="steps"
        aria-label="Steps"
        items={Step.all}
        selected={workspace.step}
        on.select={workspace.go_to(value)}
      >
        view label(step) { {step.label} }
      </tabs.Tabs>
      <verdict.Flag survey={document.survey}/>
    </header>
    <main>
      <tabs.Panel id="steps"><Workbench/></tabs.Panel>
    </main>
  </div>
}
