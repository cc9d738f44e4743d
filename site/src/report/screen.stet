// The last step: the report, with the form for its heading beside it.
import icons { Icon }
import ../state/document { Details }
import ./report { Report }

pub view ReportScreen() {
  <div class="screen">
    <DetailsForm details={document.details}/>
    <Report details={document.details} survey={document.survey}/>
  </div>
}

view DetailsForm(details: Details) {
  <section class="editor-panel details" aria-label="Editor">
    <h2>"For the engineer"</h2>
    <label>
      "Name of the house"
      <input
        value={details.name}
        on.input={document.change_details(Details { ..details, name: value })}
      />
    </label>
    <label>
      "Address"
      <input
        value={details.address}
        on.input={document.change_details(Details { ..details, address: value })}
      />
    </label>
    <label>
      "Surveyed by"
      <input
        value={details.surveyor}
        on.input={document.change_details(Details { ..details, surveyor: value })}
      />
    </label>
    <label>
      "Surveyed on"
      <input
        type="date"
        value={details.date}
        on.change={document.change_details(Details { ..details, date: value })}
      />
    </label>
    <label>
      "Notes"
      <textarea
        value={details.notes}
        on.input={document.change_details(Details { ..details, notes: value })}
      ></textarea>
    </label>
    <button class="primary" on.click={Window.print()}>
      <Icon name={icons.printer}/>"Print or save as PDF"
    </button>
  </section>
}
