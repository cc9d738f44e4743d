// Houses that have a wall in doubt. Each is the sound house with more walls, from W5 on.
import test_tabs { BrowserTab, css }
import ../rules/survey { Survey }
import ../rules/wall { Design, Finding, Origin, Place }
import ../testing/houses { house_with, new_plywood, north, on_soft_soil, sound_plywood, unseen }
import ../testing/readings { caveats, flag, headline, reasons, rows }
import ../testing/steps { open_with, select_wall }

with test_tabs

// The result, the score and the balance: east–west before and after, and then north–south.
fn results(tab: BrowserTab) -> List<Text> {
  rows(tab, "Strength and balance").map(row => {
    cells = row.split_text(" | ").list()
    "{cells[2]} {cells[6]} {cells[7]}"
  })
}

const passing_row = "Passes 1.12 0.000"
const unconfirmed_row = "Unconfirmed 1.12 0.000"

fn unseen_joints() -> Survey {
  house_with([(north(3640, 5460), :existing(Finding { ..sound_plywood, joints: none }, :repair))])
}

test "repairing a long wall whose joints weren't recorded doesn't pass" {
  tab = open_with(unseen_joints())
  expect headline(tab) == "Balance unconfirmed"
  expect flag(tab) == ["Proposal: balance unconfirmed"]
  tab.click("Report")
  expect headline(tab) == "Balance unconfirmed|Balance unconfirmed"
  expect reasons(tab) == List.filled(2, Text("W5: not fully inspected. Inspect it."))
  expect results(tab) == [unconfirmed_row, unconfirmed_row, passing_row, passing_row]
  expect tab.texts(css("table :is(.doubt, .problem)")) == ["Unconfirmed", "Unconfirmed"]

  tab.click("As found")
  select_wall(tab, 5)
  tab.type("Joints", "Tenons and nails")
  tab.click("Report")
  expect headline(tab) == "Lopsided|Stronger, but lopsided"
  expect results(tab)[..2] == ["Lopsided 1.40 0.277", "Lopsided 1.28 0.405"]
}

test "replacing or demolishing an uninspected wall settles the doubt, after the work" {
  (work, after) = each(("Replace", "Passes 1.31 0.094"), ("Demolish", passing_row))
  tab = open_with(house_with([(north(3640, 910), unseen)]))
  select_wall(tab, 5)
  tab.click(work)
  expect flag(tab) == ["Proposal: strong enough and balanced"]
  tab.click("Report")
  expect headline(tab) == "Balance unconfirmed|Strong enough and balanced"
  expect results(tab) == [unconfirmed_row, after, passing_row, passing_row]
}

fn lopsided_and_unseen() -> Survey {
  west = Place { level: :ground, axis: :y, line: 0, start: 3640, length: 910 }
  house_with([(north(3640, 1820), new_plywood), (west, unseen)])
}

test "doubt doesn't hide a lopsided proposal" {
  tab = open_with(lopsided_and_unseen())
  expect flag(tab) == ["Proposal: stronger, but lopsided"]
  tab.click("Report")
  expect headline(tab) == "Balance unconfirmed|Stronger, but lopsided"
  expect results(tab) == [passing_row, "Lopsided 1.44 0.173", unconfirmed_row, unconfirmed_row]
}

test "doubt doesn't hide a weak house" {
  tab = open_with(on_soft_soil(unseen_joints()))
  tab.click("Report")
  expect headline(tab) == "Balanced, but too weak|Balanced, but too weak"
  caveat = "W5 isn't inspected, so no strength is assumed there. The real balance may differ."
  expect caveats(tab) == [caveat, caveat]
  expect results(tab) == List.filled(4, Text("Weak 0.75 0.000"))
}

test "the verdict and the suggestion name each wall in doubt, and no work is offered" {
  tab = open_with(house_with([(north(3640, 910), unseen), (north(9000, 100), unseen)]))
  for part in [".verdict", ".suggestion"] {
    expect tab.texts(css("{part} :is(.doubts p, li)")) == [
      "The walls that count are strong enough and balanced, but a wall in doubt could tip the balance.",
      "W5, W6: not fully inspected. Inspect each one.",
    ]
  }

  expect tab.count(css(".suggestion p")) == 1 and tab.count(css(".suggestion button")) == 0
}

test "the walls in doubt line up with the words above them, in the verdict and the suggestion" {
  tab = open_with(unseen_joints())
  for part in [".verdict", ".suggestion"] {
    expect tab.bounding_box(css("{part} li")).x == tab.bounding_box(css("{part} .doubts p")).x
  }
}

// The marks on a card's gauges, for the score and then the balance.
fn marks(tab: BrowserTab, name: Str) -> Text {
  labels = [1, 2].map(nth => {
    mark = css("[data-check={name}] .gauge:nth-of-type({nth}) [role=img]")
    tab.attribute(mark, "aria-label") else "missing"
  })

  labels.join(", ")
}

test "a balance in doubt has a question mark for its tick, whatever the verdict" {
  (survey, east_west, north_south) = each(
    (unseen_joints(), "passes, unconfirmed", "passes, passes"),
    (on_soft_soil(unseen_joints()), "fails, unconfirmed", "fails, passes"),
    (lopsided_and_unseen(), "passes, fails", "passes, unconfirmed"),
  )
  tab = open_with(survey)
  expect marks(tab, "ground-x") == east_west and marks(tab, "ground-y") == north_south

  // The Help button has a question mark too.
  expect tab.attribute(css(".gauge.unconfirmed path:first-of-type"), "d")
    == tab.attribute(css("[aria-label=Help] path:first-of-type"), "d")
  expect tab.count(css(".centers.unconfirmed")) == 1
}

fn new_short_walls(starts: [Int]) -> List<(Place, Origin)> {
  starts.map(start => (north(start, 455), new_plywood))
}

test "new plywood that's drawn as four short walls doesn't pass" {
  tab = open_with(house_with(new_short_walls([3640, 4095, 4550, 5005])))
  expect flag(tab) == ["Proposal: balance unconfirmed"]
  tab.click("Report")
  expect headline(tab) == "Strong enough and balanced|Balance unconfirmed"
  expect reasons(tab) == [
    "W5, W6, W7, W8: under 600 mm, and end to end. Where they meet, enter the pieces as one wall.",
  ]
  expect results(tab) == [passing_row, unconfirmed_row, passing_row, passing_row]
}

test "short walls meet if their ends are under 105 mm apart, and a lone one raises no doubt" {
  (walls, verdict) = each(
    (new_short_walls([3640, 4199]), "Balance unconfirmed"),
    (new_short_walls([3640, 4200]), "Strong enough and balanced"),
    (new_short_walls([2730]), "Strong enough and balanced"),
  )
  expect headline(open_with(house_with(walls))) == verdict
}

test "a short wall that's uninspected and meets another is named with both remedies" {
  tab = open_with(house_with([(north(3640, 455), new_plywood), (north(4095, 455), unseen)]))
  remedies: List<Text> = [
    "W6: not fully inspected. Inspect it.",
    "W5, W6: under 600 mm, and end to end. Where they meet, enter the pieces as one wall.",
  ]
  expect reasons(tab) == remedies and tab.texts(css(".suggestion li")) == remedies

  // W5 isn't built yet.
  tab.click("As found")
  expect reasons(tab) == remedies[..1]
}

test "the caveat on any other verdict covers short walls that meet" {
  lone: List<Text> = ["W7 is too short to count. The real balance may differ."]
  (origin, start, others) =
    each((new_plywood, "", lone), (unseen, "W7 isn't inspected, and ", List<Text>()))
  tab = open_with(
    on_soft_soil(house_with(new_short_walls([3640, 4095]) + [(north(8000, 455), origin)]))
  )
  expect headline(tab) == "Balanced, but too weak"
  expect caveats(tab)
    == [
      "{start}W5, W6 are under 600 mm and meet end to end, so no strength is assumed there. The real balance may differ.",
    ] + others
}

test "the largest survey can be nearly all short walls that meet, and each is named" {
  set_time_limit(120s)
  short_walls = List.filled_by(396, i => {
    (Place { ..north(i % 18 * 455, 455), line: 300 + i / 18 * 300 }, new_plywood)
  })

  tab = open_with(house_with(short_walls))
  names = List.filled_by(396, i => "W{i + 5}").join(", ")
  expect tab.texts(css(".verdict li b")) == ["{names}:"]
}
