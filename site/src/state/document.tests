import test_tabs { open_tab }

test "the last 200 changes can be undone" with test_tabs {
  set_time_limit(120s)
  tab = open_tab("/")
  tab.click("New survey")
  for i in 0..200 {
    tab.type("Soil", if i % 2 == 0 { "Very soft" } else { "Ordinary" })
  }

  for _ in 0..200 { tab.click("Undo") }
  expect tab.is_disabled("Undo") and tab.is_visible("No walls yet")
}

test "whatever the page saves to a file is read back as it was" (heading: Details, house: House) {
  saved = Document { details: heading, survey: Survey(house) catch :overhang { return } }
  expect read_file(json.encode(saved)) == saved
}

test "a new survey that an earlier version saved still opens" {
  saved = `{"details":{"name":"","address":"","surveyor":"","notes":""},"survey":{"house":{"ground":{"width":9100,"depth":7280},"roof":"tile","zone":"z10","soil":"firm"},"walls":[]}}`
  expect read_file(saved) == blank(none)
}
