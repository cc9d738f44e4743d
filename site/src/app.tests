// The example's figures here were worked out apart from this program, in floating point.
import test_tabs { css, open_tab, role }
import ./rules/house { House, Point, UpperFloor }
import ./rules/shape { Outline }
import ./rules/survey { Survey }
import ./rules/wall { Axis, Level, Place }
import ./testing/houses { cut, new_plywood, sound_house, two_ls }
import ./testing/readings { areas, card, headline, reasons }
import ./testing/steps { open_with, select_wall }

with test_tabs

test "the first visit shows the example's ground floor, after the work" {
  tab = open_tab("/")
  expect tab.count(css(".plan .wall")) == 17
  expect tab.texts(css(".plan [data-look=rebuilt]")) == ["W7", "W8", "W9", "W24"]
  expect tab.texts(css(".plan [data-look=repaired]")) == ["W11", "W16"]
  expect tab.texts(css(".plan [data-look=unseen]")) == ["W6"]
}

test "the example's proposal doubles the strength, and is flagged" {
  tab = open_tab("/")
  expect headline(tab) == "Stronger, but lopsided"
  expect reasons(tab) == [
    "Ground floor, east–west: the stiffness is centered 1,347 mm north of the weight. That's a ratio of 0.262, and the limit is 0.150.",
  ]
  expect card(tab, "ground-x")
    == ["0.47 → 0.88", "0.125 → 0.262", "Holds 48.81 kN, needs 44.85 kN, 81% credited"]
  expect card(tab, "ground-y") == ["0.77 → 1.01", "0.123 → 0.125", "Holds 45.57 kN, needs 44.85 kN"]
  expect card(tab, "upper-x") == ["0.90 → 1.11", "0.021", "Holds 19.21 kN, needs 17.26 kN"]
  expect card(tab, "upper-y") == ["0.88 → 1.08", "0.000", "Holds 18.63 kN, needs 17.26 kN"]
  expect tab.count(css(".gauge.failing")) == 2
  expect tab.has_text(css(".caveat"), "W6 isn't inspected")
}

test "README.md's worked example has the steps and figures that the page does" {
  tab = open_tab("/")
  expect headline(tab) == "Stronger, but lopsided"
  expect card(tab, "ground-x")[..2] == ["0.47 → 0.88", "0.125 → 0.262"]

  expect tab.has_text(css(".suggestion"), "W3: Replace with plywood, hold-down bolts.")
  tab.click("Try it")
  expect card(tab, "ground-x")[..2] == ["0.47 → 1.24", "0.125 → 0.122"]
  expect headline(tab) == "Balance unconfirmed"
  expect reasons(tab) == ["W6: not fully inspected. Inspect it."]

  tab.click("As found")
  select_wall(tab, 6)
  tab.type("Construction", "Mud wall")
  tab.type("Joints", "Tenons and nails")
  tab.type("Decay", "Sound")
  tab.click("Proposal")
  expect headline(tab) == "Strong enough and balanced"
  expect card(tab, "ground-x") == ["0.52 → 1.30", "0.110 → 0.123", "Holds 58.45 kN, needs 44.85 kN"]

  tab.click("Report")
  expect headline(tab) == "Balanced, but too weak|Strong enough and balanced"
  expect tab.is_visible("Print or save as PDF")
}

test "the bars show each figure against its threshold" {
  // The score's bar ends at 1.50, and the balance's at 0.450.
  tab = open_tab("/")
  parts = ["(1) .fill", "(1) .mark", "(2) .fill", "(2) .mark"]
  styles = parts.map(
    part => tab.attribute(css("[data-check=ground-y] .gauge:nth-of-type{part}"), "style") else ""
  )
  expect styles == ["width: 67%;", "left: 66%;", "width: 27%;", "left: 33%;"]
}

test "the house as found has none of the work in it, and the proposal's flag stays in sight" {
  tab = open_tab("/")
  tab.click("As found")
  expect headline(tab) == "Balanced, but too weak"
  expect reasons(tab)[0] == "Ground floor, east–west: 23.84 kN of the 49.96 kN that's needed."
  expect card(tab, "ground-x") == ["0.47", "0.125", "Holds 23.84 kN, needs 49.96 kN"]
  expect tab.count(css(".plan .wall")) == 16
  expect tab.count(css(".plan [data-look=kept]")) == 15
  expect tab.is_visible("Proposal: stronger, but lopsided")
}

test "the centers and the balanced zone are drawn where the figures put them" {
  // The scale is 604 / 10,010, and the southwest corner is at (78, 485.6).
  tab = open_tab("/")
  expect tab.attribute(css(".plan .weight"), "transform") == "translate(420.8 238.7)"  // 5682, 4092

  // 4995, 5439
  expect tab.attribute(css(".plan .stiffness"), "transform") == "translate(379.4 157.4)"
  expect tab.attribute(css(".plan .zone"), "width") == "99.6"  // 2 × 0.15 × 5500
  expect tab.attribute(css(".plan .zone"), "height") == "93"   // 2 × 0.15 × 5142
  expect tab.count(css(".centers.over")) == 1

  tab.click("Upper floor")
  expect tab.texts(css(".plan .wall")) == ["W17", "W18", "W19", "W20", "W21", "W22", "W23"]
  expect tab.attribute(css(".plan .weight"), "transform") == "translate(462.3 211.1)"  // 6370, 4550
  expect tab.count(css(".centers.over")) == 0
}

test "both centers show when they coincide" {
  tab = open_with(sound_house())
  diamond = tab.bounding_box(css(".plan .stiffness"))
  circle = tab.bounding_box(css(".plan .weight"))
  expect tab.attribute(css(".plan .stiffness"), "transform")
    == tab.attribute(css(".plan .weight"), "transform")

  // The circle is on top, and covers under a third of the diamond.
  expect tab.count(css(".plan .stiffness ~ .weight")) == 1
  expect 0.0 < 0.79 * circle.width * circle.height < diamond.width * diamond.height / 2.0 / 3.0
}

test "every step fits a phone, and keeps the flag" {
  tab = open_tab("/")
  tab.resize(360, 740)
  for step in ["House", "As found", "Proposal", "Report"] {
    tab.click(role(:tab, step))
    expect not tab.overflows_horizontally(css("html"))
    expect tab.is_visible("Proposal: stronger, but lopsided")
  }
}

test "the verdict names the side that's too stiff, and the plan marks it" {
  (axis, line, side) =
    each((Axis.x, 0, "south"), (Axis.x, 6000, "north"), (Axis.y, 0, "west"), (Axis.y, 6000, "east"))

  // One side's wall is three times as long as the others, which moves the center a quarter across.
  var opened = Survey(House { ground: Outline { width: 6000, depth: 6000 } })
  for along in Axis.all {
    for at in [0, 6000] {
      length = if along == axis and at == line { 6000 } else { 2000 }
      _ = opened.add_wall(
        Place { level: :ground, axis: along, line: at, start: 0, length },
        new_plywood,
      )
    }
  }

  tab = open_with(opened)
  expect reasons(tab).size == 1 and reasons(tab)[0].contains("1,500 mm {side} of the weight")
  expect tab.count(css(".centers.over")) == 1
}

test "the balanced zone stays on the floor, however weak one direction is" {
  var opened = Survey(House { ground: Outline { width: 30_000, depth: 4560 } })
  _ = opened.add_wall(
    Place { level: :ground, axis: :x, line: 0, start: 0, length: 600 },
    new_plywood,
  )
  for line in [0, 30_000] {
    _ = opened.add_wall(
      Place { level: :ground, axis: :y, line, start: 0, length: 4560 },
      new_plywood,
    )
  }

  tab = open_with(opened)
  expect tab.attribute(css(".plan .floor"), "points") == "78,311.9 682,311.9 682,220.1 78,220.1"
  expect tab.attribute(css(".plan .zone"), "height") == "91.8"  // 311.9 − 220.1
}

test "the largest survey is shown, and every wall of it is in the report" {
  set_time_limit(120s)
  var opened = Survey(House { ground: Outline { width: 30_000, depth: 30_000 } })
  for i in 0..400 {
    axis: Axis = if i % 2 == 0 { :x } else { :y }
    place = Place { level: :ground, axis, line: i / 2 * 105, start: 0, length: 30_000 }
    _ = opened.add_wall(place, new_plywood)
  }

  tab = open_with(opened)
  expect headline(tab) == "Stronger, but lopsided"
  expect card(tab, "ground-x")[2].starts_with("Holds 31200.00 kN")
  tab.click("Report")
  expect tab.count(css("table[aria-label='Wall schedule'] tbody tr")) == 400
}

test "the largest survey is shown with six cut-outs on each floor, and fits a phone" {
  set_time_limit(120s)
  outline = Outline {
    width: 30_000,
    depth: 30_000,
    cut_outs: List.filled_by(6, i => cut(4000, 8000, i * 5200, 22_000)),
  }

  var opened =
    Survey(House { ground: outline, upper: UpperFloor { outline, corner: Point { x: 0, y: 0 } } })
  for i in 0..400 {
    (level, axis) = (Level.all[i % 2], Axis.all[i / 2 % 2])
    _ = opened.add_wall(
      Place { level, axis, line: i / 4 * 210, start: 0, length: 22_000 },
      new_plywood,
    )
  }

  tab = open_with(opened)
  tab.resize(360, 740)

  // 708 × 1.9 × 0.28
  expect card(tab, "upper-x")[2].starts_with("Holds 11440.00 kN, needs 376.66 kN")
  tab.click("House")
  expect areas(tab) == ["708.00 m²", "708.00 m²"] and not tab.overflows_horizontally(css("html"))
  tab.click("Report")
  expect tab.count(css("table[aria-label='How the areas were found'] tbody tr")) == 16
  expect not tab.overflows_horizontally(css("html"))
}

test "nothing breaks under clicks and typing at random, on a house with cut-outs" {
  set_time_limit(120s)
  tab = open_with(two_ls())
  tab.click("House")
  tab.run_random_steps(30)
}

test "nothing breaks under clicks and typing at random" {
  set_time_limit(120s)
  tab = open_tab("/")
  tab.click(role(:tab, each("House", "As found", "Proposal", "Report")))
  tab.run_random_steps(30)
}
