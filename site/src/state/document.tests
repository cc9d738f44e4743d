import test_tabs { css, open_tab }
import ../rules/shape { CutOut }
import ../testing/houses { cut }

test "the last 200 changes can be undone" with test_tabs {
  set_time_limit(120s)
  tab = open_tab("/")
  tab.click("New survey")
  for i in 0..200 {
    tab.type("Soil", if i % 2 == 0 { "Very soft" } else { "Ordinary" })
  }

  for _ in 0..200 { tab.click("Undo") }
  expect tab.is_disabled("Undo") and tab.is_visible("No walls yet")
}

test "whatever the page saves to a file is read back as it was" (
  heading: Details,
  house: House,
  is_notched: Bool,
) {
  // Generated cut-outs nearly always break a rule, so each floor gets one that's allowed, or none.
  var shaped = copy house
  notches: List<CutOut> = if is_notched { [cut(455, 910, 0, 0)] } else { [] }
  shaped.ground.cut_outs = notches
  if edit shaped.upper is some(upper) { upper.outline.cut_outs = notches }

  saved = Document { details: heading, survey: Survey(shaped) catch :overhang { return } }
  expect read_file(json.encode(saved)) == saved
}

test "a new survey that an earlier version saved still opens" {
  saved = `{"details":{"name":"","address":"","surveyor":"","notes":""},"survey":{"house":{"ground":{"width":9100,"depth":7280},"roof":"tile","zone":"z10","soil":"firm"},"walls":[]}}`
  expect read_file(saved) == blank(none)
}

// This is just what the page wrote before floors had cut-outs.
const earlier_example: [u8] = embed "example_before_cut_outs.json"

test "the example that an earlier version saved still opens, from a file or the browser"
    with test_tabs {
  saved = earlier_example.utf8_lossy()
  expect read_file(saved) == example_document()

  tab = open_tab("/")
  tab.click("Report")
  report = tab.texts(css(".paper"))
  tab.store(:unsent, "survey", saved)
  tab.reload()
  tab.click("Report")
  expect tab.texts(css(".paper")) == report and tab.count(css("main > .alert")) == 0
}

test "a name that the page doesn't know is refused, wherever it's added" {
  saved = json.encode(example_document())
  for at, byte in saved.bytes {
    if byte == '{' {
      expect read_file("{saved[..at + 1]}\"porch\":1,{saved[at + 1..]}".replace(",}", "}")) is none
    }
  }
}
