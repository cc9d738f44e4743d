import test_tabs { BrowserTab, css, open_tab, role }
import ../rules/wall { Finding, Place }
import ../testing/houses { overbraced_house, sound_house, sound_plywood }
import ../testing/readings { card, caveats, flag, headline, reasons }
import ../testing/steps { open_with, select_wall }

with test_tabs

test "one new wall that leaves a sound house lopsided is flagged at every step" {
  // The center of stiffness is five eighths of the way north, and 96% of 37.856 kN is credited.
  tab = open_with(overbraced_house())
  expect tab.texts(css(".verdict .stage")) == ["After the work"]
  expect headline(tab) == "Stronger, but lopsided"
  expect reasons(tab) == [
    "Ground floor, east–west: the stiffness is centered 910 mm north of the weight. That's a ratio of 0.173, and the limit is 0.150.",
  ]
  expect card(tab, "ground-x")
    == ["1.12 → 1.44", "0.000 → 0.173", "Holds 37.85 kN, needs 25.18 kN, 96% credited"]

  for step in ["House", "As found", "Proposal", "Report"] {
    tab.click(role(:tab, step))
    expect flag(tab) == ["Proposal: stronger, but lopsided"]
  }
}

test "any one kind of work raises the flag, and taking it back lowers it" {
  tab = open_with(sound_house())
  expect flag(tab) == []
  select_wall(tab, 2)
  (work, verdict) = each(
    ("Repair", "strong enough and balanced"),
    ("Replace", "strong enough and balanced"),
    ("Demolish", "lopsided"),
  )
  tab.click(work)
  expect flag(tab) == ["Proposal: {verdict}"]
  tab.click("Keep")
  expect flag(tab) == [] and tab.is_visible("No work is proposed yet")
}

test "a heavier roof is work too" {
  tab = open_with(sound_house())
  tab.type("Roof after the work", "Tile on a mud bed, 2.40 kN/m²")
  expect flag(tab) == ["Proposal: balanced, but too weak"]
  expect reasons(tab) == [
    "Ground floor, east–west: 28.39 kN of the 39.75 kN that's needed.",  // 66.248 m² × 3.0 × 0.2
    "Ground floor, north–south: 28.39 kN of the 39.75 kN that's needed.",
  ]
}

test "proposing the first wall doesn't make the house lopsided as found" {
  tab = open_tab("/")
  tab.click("New survey")
  tab.click("Proposal")
  tab.click("Add a wall")
  tab.click("Add")
  tab.click("Report")
  expect headline(tab) == "No walls yet|Stronger, but lopsided"
}

// The tone and the icon's outline, which the verdict and the flag have to share.
fn look(tab: BrowserTab) -> (Text?, Text?) {
  [verdict, flag] = [".verdict", ".flag"].map(
    part => (tab.attribute(css(part), "data-tone"), tab.attribute(css("{part} svg path"), "d"))
  ) else panic("there are two parts")
  expect verdict == flag
  verdict
}

test "only a pass has the tone and the mark of a pass" {
  tab = open_with(overbraced_house())
  stronger_but_lopsided = look(tab)
  select_wall(tab, 2)
  tab.click("Demolish")
  expect headline(tab) == "Balanced, but too weak"
  weak = look(tab)
  select_wall(tab, 3)
  tab.click("Demolish")
  expect headline(tab) == "Lopsided"
  lopsided = look(tab)

  other = open_tab("/", browser: "another")
  other.click("Try it")
  expect headline(other) == "Balance unconfirmed"
  unconfirmed = look(other)
  select_wall(other, 6)
  other.click("Demolish")
  expect headline(other) == "Strong enough and balanced"
  (tone, mark) = look(other)
  expect tone == "good"

  failures = [stronger_but_lopsided, lopsided, weak, unconfirmed]
  expect failures.map(it => it.0 else "") == ["bad", "bad", "caution", "caution"]
  expect failures.all(it => it.1 != mark)
}

test "the score's gauge and the balance's pass or fail apart" {
  tab = open_with(overbraced_house())
  expect tab.texts(css(".gauge.failing b")) == ["0.173"]
  expect tab.texts(css(".gauge:has([aria-label=fails]) b")) == ["0.173"]
  expect tab.texts(css(".gauge:has([aria-label=passes]) b")) == ["1.44", "1.12", "0.000"]
}

const warning = "inspected, so no strength is assumed there. The real balance may differ."

test "the caveat covers the uninspected walls of both floors, whichever is showing" {
  tab = open_tab("/")
  tab.click("As found")
  tab.click("Upper floor")
  select_wall(tab, 20)
  tab.type("Decay", "Not inspected")
  expect caveats(tab) == ["2 walls aren't {warning}"]
  tab.click("Ground floor")
  expect caveats(tab) == ["2 walls aren't {warning}"]

  tab.click("Proposal")
  select_wall(tab, 6)
  tab.click("Demolish")
  expect caveats(tab) == ["W20 isn't {warning}"]

  tab.click("As found")
  tab.click("Close W6")
  expect tab.texts(css(".editor-panel .walls li")) == ["W6 Ground floor", "W20 Upper floor"]

  tab.click("Report")
  expect caveats(tab) == ["2 walls aren't {warning}", "W20 isn't {warning}"]
  expect tab.texts(css(".remarks p"))[0]
    == "Not fully inspected, and given no strength as found: W6, W20."
}

test "a house that would pass on its other walls is unconfirmed, with the same figures" {
  var survey = sound_house()
  place = Place { level: :ground, axis: :x, line: 7280, start: 2730, length: 6370 }
  _ = survey.add_wall(place, :existing(Finding { ..sound_plywood, joints: none }, :repair))
  tab = open_with(survey)
  expect headline(tab) == "Balance unconfirmed"
  expect card(tab, "ground-x") == ["1.12", "0.000", "Holds 28.39 kN, needs 25.18 kN"]
  expect reasons(tab) == ["W5: not fully inspected. Inspect it."]
  expect tab.texts(css(".plan [data-look=unseen]")) == ["W5"]
}

// A page test can't read a computed color, so the last test follows the style sheets itself.
const page_styles: [u8] = embed "../../style.css"
const verdict_styles: [u8] = embed "verdict.css"
const gauge_styles: [u8] = embed "gauges.css"
const plan_styles: [u8] = embed "../plan/drawing.css"

fn between(text: Str, from: Str, to: Str) -> Text {
  (_, some(rest)) = text.cut_text(from) else panic("the styles have no {from}")
  rest.cut_text(to).0
}

// The hues that a rule's color has in the light theme and the dark one.
fn hues(selector: Str) -> List<Text> {
  styles = concat([page_styles, verdict_styles, gauge_styles, plan_styles]).utf8_lossy()
  name = between(between(styles, "\n{selector} \{", "}"), "var(", ")")
  between(styles, "{name}: light-dark(", ")").split_text(", ").list().map(color => {
    (red, green) = (color[1..3], color[3..5])  // Pairs of hex digits compare as their numbers do.
    Text(if red > green { "warm" } else { "green" })
  })
}

test "a pass is styled in green, and a failure never is" {
  for passing in [`[data-tone="good"]`, ".gauge", ".stiffness path"] {
    expect hues(passing) == ["green", "green"]
  }

  failures = [
    `[data-tone="bad"]`,
    `[data-tone="caution"]`,
    ".gauge.failing",
    ".gauge.unconfirmed",
    ".problem",
    ".doubt",
    ".over .stiffness path",
    ".unconfirmed:not(.over) .stiffness path",
  ]
  for failing in failures { expect hues(failing) == ["warm", "warm"] }
}
