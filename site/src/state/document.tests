import test_tabs { open_tab }

test "the last 200 changes can be undone" with test_tabs {
  set_time_limit(120s)
  tab = open_tab("/")
  tab.click("New survey")
  for i in 0..200 {
    tab.type("Soil", if i % 2 == 0 { "Very soft" } else { "Ordinary" })
  }

  for _ in 0..200 { tab.click("Undo") }
  expect tab.is_disabled("Undo") and tab.is_visible("No walls yet")
}
