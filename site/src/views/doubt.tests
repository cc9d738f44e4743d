// Houses that have a wall in doubt. Each is the sound house with more walls, from W5 on.
import test_tabs { BrowserTab, css }
import ../helpers { headline, open_with, rows, select_wall, sound_house, sound_plywood }
import ../rules/survey { Survey }
import ../rules/wall { Finding, Origin, Place }

with test_tabs

fn north(start: Int, length: Int) -> Place {
  Place { level: :ground, axis: :x, line: 7280, start, length }
}

fn house_with(walls: [(Place, Origin)]) -> Survey {
  var survey = sound_house()
  for (place, origin) in walls { _ = survey.add_wall(place, origin) }
  survey
}

fn flag(tab: BrowserTab) -> List<Text> { tab.texts(css(".flag")) }

// The result, the score and the balance: east–west before and after, and then north–south.
fn results(tab: BrowserTab) -> List<Text> {
  rows(tab, "Strength and balance").map(row => {
    cells = row.split_text(" | ").list()
    "{cells[2]} {cells[6]} {cells[7]}"
  })
}

const passes = "Passes 1.12 0.000"
const unconfirmed = "Unconfirmed 1.12 0.000"

fn unseen_joints() -> Survey {
  house_with([(north(3640, 5460), :existing(Finding { ..sound_plywood, joints: none }, :repair))])
}

test "repairing a long wall whose joints weren't recorded doesn't pass" {
  tab = open_with(unseen_joints())
  expect headline(tab) == "Balance unconfirmed"
  expect flag(tab) == ["Proposal: balance unconfirmed"]
  tab.click("Report")
  expect headline(tab) == "Balance unconfirmed|Balance unconfirmed"
  expect results(tab) == [unconfirmed, unconfirmed, passes, passes]

  tab.click("As found")
  select_wall(tab, 5)
  tab.type("Joints", "Tenons and nails")
  tab.click("Report")
  expect headline(tab) == "Lopsided|Stronger, but lopsided"
  expect results(tab)[..2] == ["Lopsided 1.40 0.277", "Lopsided 1.28 0.405"]
}
