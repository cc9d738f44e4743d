import site
import ./example
import ./plan/drawing

const config = site.Config { base: "./" }

view Page() {
  live survey = example.survey()

  <main class="flow">
    <h1>"Timber House Bracing Survey"</h1>
    <drawing.Plan survey={@survey} level={:ground} stage={:after}/>
    <drawing.Legend stage={:after}/>
  </main>
}
