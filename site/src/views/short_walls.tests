// Houses that have a wall that's too short to count. The figures are the owner's.
import random
import test_tabs { BrowserTab, css }
import ../rules/assessment { Verdict }
import ../rules/doubt
import ../rules/house { House, Point, UpperFloor }
import ../rules/survey { Survey }
import ../rules/wall { Axis, Origin, Place, Stage, Wall, Work }
import ../testing/generators { pick, random_origin }
import ../testing/houses { bolted, house_with, inspected, new_plywood, north, sound_house, unseen }
import ../testing/readings { card, caveats, headline, passing_headline, reasons }
import ../testing/steps { open_with }

with test_tabs

const names_w5 = "W5 is too short to count. The real balance may differ."

// The verdict that `part` selects, and then its caveats.
fn said(tab: BrowserTab, part: Str = ".verdict") -> List<Text> {
  tab.texts(css("{part} :is(h2, .caveat)"))
}

// What the report says as found, and after the work.
fn reported(tab: BrowserTab) -> List<List<Text>> {
  tab.click("Report")
  ["first", "last"].map(it => said(tab, part: ".verdict:{it}-child"))
}

test "a replacement's short extension is named under the pass, on screen and in print" {
  replaced = inspected(:lath, work: :replace(bolted(:plywood)))
  tab = open_with(house_with([(north(4550, 1365), replaced), (north(5915, 455), new_plywood)]))
  names_w6 = "W6 is too short to count. The real balance may differ."
  expect said(tab) == [passing_headline, names_w6]
  expect card(tab, "ground-x")[..2] == ["1.17 → 1.40", "0.023 → 0.135"]
  tab.click("As found")
  expect said(tab) == [passing_headline]
  expect reported(tab) == [[passing_headline], [passing_headline, names_w6]]
  tab.set_printing(true)
  expect tab.is_visible(names_w6)
}

test "two new braces that are each too short are both named" {
  brace = Origin.added(bolted(:cross_brace))
  tab = open_with(house_with([(north(2730, 850), brace), (north(3580, 850), brace)]))
  expect said(tab)
    == [passing_headline, "W5, W6 are too short to count. The real balance may differ."]
  expect card(tab, "ground-x")[..2] == ["1.12", "0.000"]
}

test "a short brace is named only while it stands as a brace" {
  kept: List<Text> = [passing_headline, names_w5]
  gone: List<Text> = [passing_headline]
  (work, after, figures) = each(
    (Work.keep, kept, "1.12, 0.000"),
    (Work.repair, kept, "1.12, 0.000"),
    (Work.remove, gone, "1.12, 0.000"),
    (Work.replace(bolted(:plywood)), gone, "1.12 → 1.29, 0.000 → 0.084"),
  )
  tab = open_with(house_with([(north(4550, 800), inspected(:single_brace, work: work))]))
  expect said(tab) == after and card(tab, "ground-x")[..2].join(", ") == figures
  tab.click("As found")
  expect said(tab) == kept
  expect reported(tab) == [kept, after]
}

test "a short brace is named under other verdicts too, apart from the walls in doubt" {
  brace = (north(4550, 800), inspected(:single_brace))
  tab = open_with(house_with([brace, (north(2730, 1820), new_plywood)]))
  expect said(tab) == ["Stronger, but lopsided", names_w5]

  other = open_with(house_with([brace, (north(6370, each(910, 455)), unseen)]))
  expect said(other) == ["Balance unconfirmed", names_w5]
  expect reasons(other) == ["W6: not fully inspected. Inspect it."]
}

test "a verdict gives the uninspected walls, then those end to end, and then those too short" {
  tab = open_with(house_with([
    (north(2730, 910), unseen),
    (north(3640, 910), unseen),
    (north(5460, 455), new_plywood),
    (north(5915, 455), new_plywood),
    (north(7280, 850), :added(bolted(:cross_brace))),
  ]))

  names_w9 = "W9 is too short to count. The real balance may differ."
  expect tab.texts(css(".verdict :is(h2, li, .caveat)")) == [
    "Balance unconfirmed",
    "W5, W6: not fully inspected. Inspect each one.",
    "W7, W8: under 600 mm, and end to end. Where they meet, enter the pieces as one wall.",
    names_w9,
  ]

  tab.click("House")
  tab.type("Soil", "Very soft")
  tab.click("Proposal")
  expect headline(tab) == "Balanced, but too weak" and card(tab, "ground-x")[0] == "0.75"
  expect caveats(tab) == [
    "2 walls aren't inspected, and W7, W8 are under 600 mm and meet end to end, so no strength is assumed there. The real balance may differ.",
    names_w9,
  ]
  tab.click("As found")
  expect caveats(tab)
    == ["2 walls aren't inspected, so no strength is assumed there. The real balance may differ."]
}

// The sound house, perhaps on soft soil or with a bare upper floor, and with walls of any kind that
// are near the lengths from which they count. They're in rows, so short ones often meet.
fn random_house_with_short_walls(seed: Int) -> Survey {
  var rng = random.new(u64(seed))
  var survey = sound_house()
  upper = UpperFloor { outline: survey.house.ground, corner: Point { x: 0, y: 0 } }
  survey.change_house(pick(edit rng, [
    survey.house,
    survey.house,
    House { ..survey.house, soil: :soft },
    House { ..survey.house, upper },
  ]))

  for line in [1820, 5460] {
    (level, axis) = (pick(edit rng, survey.house.levels()), pick(edit rng, Axis.all))
    var start = 0
    for _ in 0..1 + rng.below(3) {
      length = pick(edit rng, [100, 599, 600, 899, 900])
      _ = survey.add_wall(Place { level, axis, line, start, length }, random_origin(edit rng))
      start += length
    }
  }

  survey
}

fn idle_walls(survey: Survey, stage: Stage) -> List<Wall> {
  survey.walls.filter(wall => wall.is_standing(stage) and wall.strength(stage) == 0)
}

fn wall_names_in(text: Str) -> List<Text> {
  words = text.replace(",", " ").replace(":", " ")
  words.words().list().filter(it => it.starts_with("W") and it[1].is_digit()).map(it => Text(it))
}

// It names no wall that counts. Uninspected walls may be given just as a count.
fn expect_idle_walls_told(tab: BrowserTab, part: Str, survey: Survey, stage: Stage) {
  lines = tab.texts(css("{part} :is(li, .caveat)"))
  (idle, unknown) = (idle_walls(survey, stage), survey.uninspected(stage))
  named = wall_names_in(lines.join(" "))
  is_counted = lines.any(it => it.starts_with("{unknown.size} walls aren't inspected"))
  for wall in idle {
    expect named.has("W{wall.number}") or (is_counted and unknown.has(wall))
  }

  expect named.all(name => idle.any(wall => name == "W{wall.number}"))
  expect wall_names_in(lines.filter(it => it.contains("too short to count")).join(" "))
    == idle.filter(wall => not doubt.walls(survey, stage).has(wall)).map(it => "W{it.number}")
}

const seeds = 24

test "every standing wall that counts for nothing is named or counted under the verdict" {
  survey = random_house_with_short_walls(each(0..seeds))
  tab = open_with(survey)
  expect_idle_walls_told(tab, ".verdict", survey, :after)
  tab.click("Report")
  expect_idle_walls_told(tab, ".verdict:first-child", survey, :before)
  expect_idle_walls_told(tab, ".verdict:last-child", survey, :after)
}

test "those houses have a short wall that isn't in doubt under every verdict, and upstairs" {
  var verdicts = Set<Verdict>(), has_one_upstairs = false
  for survey in List.filled_by(seeds, random_house_with_short_walls) {
    for stage in Stage.all {
      for wall in idle_walls(survey, stage) {
        if doubt.walls(survey, stage).has(wall) { continue }
        verdicts.add(assessment.verdict(survey, stage))
        if wall.place.level == :upper { has_one_upstairs = true }
      }
    }
  }

  expect Verdict.all.filter(it => not verdicts.has(it)) == [:no_walls] and has_one_upstairs
}

test "the largest survey can be nearly all short braces, and each is named" {
  set_time_limit(120s)
  braces = List.filled_by(396, i => {
    (Place { ..north(i % 10 * 899, 899), line: 170 + i / 10 * 170 }, inspected(:single_brace))
  })

  names = List.filled_by(396, i => "W{i + 5}").join(", ")
  expect said(open_with(house_with(braces)))
    == [passing_headline, "{names} are too short to count. The real balance may differ."]
}
