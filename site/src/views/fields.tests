import test_tabs { css, open_tab, role }
import ../helpers { enter, select_wall }

with test_tabs

test "however a form is closed, the person is told if and only if an entry wasn't kept" {
  floors = "The upper floor has to be within the ground floor. The floors haven't changed."
  wall = "That would put the wall outside the floor. The wall hasn't moved."
  (step, field, way_out, warning) = each(
    ("House", "Upper width", role(:tab, "Report"), floors),
    ("House", "Upper width", role(:button, "Next: As found"), floors),
    ("As found", "Starts from west", role(:tab, "Proposal"), wall),
    ("As found", "Starts from west", role(:button, "Close W3"), wall),
    ("As found", "Starts from west", role(:button, "Upper floor"), wall),
    ("As found", "Starts from west", role(:button, "Edit W1"), wall),
  )

  tab = open_tab("/")
  select_wall(tab, 3)
  tab.click(step)
  is_corrected = each(false, true)
  if is_corrected { enter(tab, field, "9100") }
  tab.type(field, if is_corrected { "7280" } else { "9100" })
  tab.click(way_out)
  expect tab.count(css(".toast")) == if is_corrected { 0 } else { 1 }
  expect is_corrected or tab.has_text(css(".toast"), warning)
}
