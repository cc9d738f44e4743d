import test_tabs { BrowserTab, css }
import ../rules/wall { Place }
import ../testing/houses { overbraced_house, sound_house, sound_plywood }
import ../testing/steps { enter, open_with, split }

with test_tabs

// The sound house's scale is 456 / 7,280, and its southwest corner is at (95, 494).
const middle_of_w4 = "translate(665 408.5) rotate(90)"
const end_of_w2 = "translate(266 38) rotate(0)"

// Where the only join is, on the plan that `plan` selects.
fn join(tab: BrowserTab, plan: Str = ".plan") -> Text? {
  tab.attribute(css("{plan} .join"), "transform")
}

fn report_plan(stage: Stage) -> Text { "[aria-label='Ground floor {stage.name} the work']" }

test "every plan shows where one piece ends and the next begins" {
  tab = open_with(sound_house())
  expect tab.count(css(".plan .join")) == 0
  split(tab, 4, "1365")
  for step in ["House", "As found", "Proposal"] {
    tab.click(step)
    expect join(tab) == middle_of_w4
  }

  tab.click("Shake east–west")
  expect join(tab, ".shaking") == middle_of_w4
  tab.click("Report")
  tab.set_printing(true)
  for stage in Stage.all { expect join(tab, report_plan(stage)) == middle_of_w4 }
}

test "a join shows only while both of its walls do, and they still meet" {
  tab = open_with(overbraced_house())
  tab.click("Report")
  expect tab.count(css("{report_plan(:before)} .join")) == 0
  expect join(tab, report_plan(:after)) == end_of_w2

  tab.click("Proposal")
  split(tab, 5, "910")
  expect tab.count(css(".plan .join")) == 2
  enter(tab, "From the south side", "0")
  expect join(tab) == end_of_w2
}

test "a join under the center of stiffness is drawn over it, and under the center of weight" {
  var survey = sound_house()
  place = Place { level: :ground, axis: :y, line: 4550, start: 0, length: 7280 }
  _ = survey.split_wall(survey.add_wall(place, :existing(sound_plywood, :keep)), 3640)
  tab = open_with(survey)
  expect tab.attribute(css(".plan .stiffness ~ .join:has(~ .weight)"), "transform")
    == "translate(380 266) rotate(90)"
}
