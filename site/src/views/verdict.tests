import test_tabs { BrowserTab, css, role }
import ../helpers { card, headline, open_with, overbraced_house, reasons, select_wall, sound_house }

with test_tabs

fn flag(tab: BrowserTab) -> List<Text> { tab.texts(css(".masthead .flag")) }

test "one new wall that leaves a sound house lopsided is flagged at every step" {
  // The center of stiffness is five eighths of the way north, and 96% of 37.856 kN is credited.
  tab = open_with(overbraced_house())
  expect tab.texts(css(".verdict .stage")) == ["After the work"]
  expect headline(tab) == "Stronger, but lopsided"
  expect reasons(tab) == [
    "Ground floor, east–west: the stiffness is centered 910 mm north of the weight. That's a ratio of 0.173, and the limit is 0.150.",
  ]
  expect card(tab, "ground-x")
    == ["1.12 → 1.44", "0.000 → 0.173", "Holds 37.85 kN, needs 25.18 kN, 96% credited"]

  for step in ["House", "As found", "Proposal", "Report"] {
    tab.click(role(:tab, step))
    expect flag(tab) == ["Proposal: stronger, but lopsided"]
  }
}

test "any one kind of work raises the flag, and taking it back lowers it" {
  tab = open_with(sound_house())
  expect flag(tab) == []
  select_wall(tab, 2)
  (work, verdict) = each(
    ("Repair", "strong enough and balanced"),
    ("Replace", "strong enough and balanced"),
    ("Demolish", "lopsided"),
  )
  tab.click(work)
  expect flag(tab) == ["Proposal: {verdict}"]
  tab.click("Keep")
  expect flag(tab) == [] and tab.is_visible("No work is proposed yet")
}

test "a heavier roof is work too" {
  tab = open_with(sound_house())
  tab.type("Roof after the work", "Tile on a mud bed, 2.40 kN/m²")
  expect flag(tab) == ["Proposal: balanced, but too weak"]
  expect reasons(tab) == [
    "Ground floor, east–west: 28.39 kN of the 39.75 kN that's needed.",  // 66.248 m² × 3.0 × 0.2
    "Ground floor, north–south: 28.39 kN of the 39.75 kN that's needed.",
  ]
}
