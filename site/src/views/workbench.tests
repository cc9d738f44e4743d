// The rules are proved, and no claim says what a view draws. So these tests open generated surveys,
// and compare what's shown with what the rules find.
import random
import test_tabs { BrowserTab, css }
import ../rules/assessment { Check, Verdict }
import ../rules/coefficients { Roof }
import ../rules/doubt
import ../rules/house { House, Point, UpperFloor }
import ../rules/shape { Outline }
import ../rules/survey { Survey }
import ../rules/wall { Axis, Level, Origin, Place, Stage }
import ../testing/generators { pick, random_origin }
import ../testing/houses { bolted, new_plywood, sound_plywood }
import ../testing/readings { rows }
import ../testing/steps { open_with }

with test_tabs

type Module = Int where 0 <= it <= 2
data Sketch { level: Level, axis: Axis, line: Module, origin: Origin }

// Random walls would nearly always be weak and lopsided. So they're added to a house that only just
// passes, with a wall on each side of each floor, and a few of them can tip it any way.
fn tippable_house(sketches: [Sketch], new_roof: Roof?) -> Survey {
  outline = Outline { width: 7280, depth: 7280 }
  upper = UpperFloor { outline, corner: Point { x: 0, y: 0 } }
  var survey = Survey(House { ground: outline, upper, new_roof })
  for level in Level.all {
    for axis in Axis.all {
      for line in [0, 7280] {
        place = Place {
          level,
          axis,
          line,
          start: 0,
          length: if level == :ground { 5005 } else { 2730 },
        }

        _ = survey.add_wall(place, :existing(sound_plywood, :keep))
      }
    }
  }

  for it in sketches {
    start = if it.level == :ground and it.line != 1 { 5005 } else { 2730 }
    place = Place {
      level: it.level,
      axis: it.axis,
      line: it.line * 3640,
      start,
      length: 7280 - start,
    }

    _ = survey.add_wall(place, it.origin) catch :overlaps(_) { continue }
  }

  survey
}

table wording(verdict: Verdict) -> (Str, Str) {
  :no_walls              => ("No walls yet", "plain")
  :stronger_but_lopsided => ("Stronger, but lopsided", "bad")
  :lopsided              => ("Lopsided", "bad")
  :weak                  => ("Balanced, but too weak", "caution")
  :unconfirmed           => ("Balance unconfirmed", "caution")
  :sound                 => ("Strong enough and balanced", "good")
}

fn name_of(found: Check) -> Text {
  "{if found.level == :ground { "Ground" } else { "Upper" }} floor, {if found.axis == :x { "east–west" } else { "north–south" }}"
}

fn decimal(units: Int, places: Int) -> Text { (F64(units) / F64(10.pow(places))).to_fixed(places) }

fn score_of(found: Check) -> Text { decimal(found.score, 2) }

fn ratio_of(found: Check) -> Text {
  :measured(ratio) = found.balance else panic("every floor has a wall on each side")
  decimal(ratio, 3)
}

fn failing_figures(found: Check) -> List<Text> {
  var figures = List<Text>()
  if not found.is_strong_enough() { figures.push(score_of(found)) }
  if not found.is_balanced() { figures.push(ratio_of(found)) }
  figures
}

fn names_before_colon(line: Str) -> List<Text> {
  line.cut(':').0.split_text(", ").list().map(it => Text(it))
}

fn has_doubt(survey: Survey, found: Check, stage: Stage) -> Bool {
  doubt.walls(survey, stage)
    .any(it => it.place.level == found.level and it.place.axis == found.axis)
}

// `part` selects one verdict, since the report has two.
fn expect_verdict(tab: BrowserTab, part: Str, survey: Survey, stage: Stage) {
  (title, tone) = wording(assessment.verdict(survey, stage))
  expect tab.texts(css("{part} h2")) == [title]
  expect tab.attribute(css(part), "data-tone") == tone
  if title == "Balance unconfirmed" {
    expect tab.texts(css("{part} li b")).flat_map(names_before_colon)
      == doubt.walls(survey, stage).map(wall => "W{wall.number}")
    expect tab.count(css("{part} .caveat")) == 0
    return
  }

  expect tab.texts(css("{part} li b"))
    == assessment.failing_checks(survey, stage).map(found => "{name_of(found)}:")

  subjects = tab.texts(css("{part} .caveat")).map(text => Text(text.cut_text(" inspected").0))
  expect subjects == match survey.uninspected(stage) {
    [] => List<Text>()
    [wall] => ["W{wall.number} isn't"]
    walls => ["{walls.size} walls aren't"]
  }
}

fn expect_flag(tab: BrowserTab, survey: Survey) {
  verdict = assessment.flag(survey) else {
    expect tab.count(css(".flag")) == 0
    return
  }

  (title, tone) = wording(verdict)
  expect tab.texts(css(".flag")) == ["Proposal: {title.lower_ascii()}"]
  expect tab.attribute(css(".flag"), "data-tone") == tone
}

fn expect_plan(tab: BrowserTab, part: Str, survey: Survey, level: Level, stage: Stage) {
  expect tab.texts(css("{part} .wall")) == survey.walls_on(level, stage).map(it => "W{it.number}")
  leans = Axis.all.any(axis => not assessment.check(survey, level, axis, stage).is_balanced())
  expect tab.count(css("{part} .centers.over")) == if leans { 1 } else { 0 }
  is_in_doubt = doubt.walls(survey, stage).any(wall => wall.place.level == level)
  expect tab.count(css("{part} .centers:not(.over, .unconfirmed)"))
    == if leans or is_in_doubt { 0 } else { 1 }
}

fn expect_workbench(tab: BrowserTab, survey: Survey, stage: Stage) {
  expect_flag(tab, survey)
  expect_verdict(tab, ".verdict", survey, stage)

  checks = assessment.checks(survey, stage)
  expect tab.texts(css(".check h3")) == checks.map(name_of)
  expect tab.texts(css(".gauge b")) == checks.flat_map(it => [score_of(it), ratio_of(it)])
  expect tab.texts(css(".gauge.failing b")) == checks.flat_map(failing_figures)
  for found in checks {
    gauge = "[data-check={found.level.name}-{found.axis.name}] .gauge:nth-of-type(2)"
    mark = match (found.is_balanced(), has_doubt(survey, found, stage)) {
      (true, false) => "passes"
      (true, true) => "unconfirmed"
      (false, _) => "fails"
    }

    expect tab.attribute(css("{gauge} [role=img]"), "aria-label") == mark
    expect tab.count(css("{gauge}.unconfirmed")) == if mark == "unconfirmed" { 1 } else { 0 }
  }

  for (level, label) in [(Level.ground, "Ground floor"), (Level.upper, "Upper floor")] {
    tab.click(label)
    expect_plan(tab, ".plan", survey, level, stage)
  }
}

fn result_row(survey: Survey, found: Check, stage: Stage) -> Text {
  result = match (found.is_strong_enough(), found.is_balanced()) {
    (true, true) => if has_doubt(survey, found, stage) { "Unconfirmed" } else { "Passes" }
    (true, false) => "Lopsided"
    (false, true) => "Weak"
    (false, false) => "Weak, lopsided"
  }

  (strength, demand) =
    (decimal(found.bracing.strength / 10, 2), decimal((found.demand + 9) / 10, 2))
  stage_name = if stage == :before { "Before" } else { "After" }
  "{name_of(found)} | {stage_name} | {result} | {strength} | {found.balance.credit()}% | {demand} | {score_of(found)} | {ratio_of(found)}"
}

fn expect_report(tab: BrowserTab, survey: Survey) {
  expect_flag(tab, survey)
  expect_verdict(tab, ".verdict:first-child", survey, :before)
  expect_verdict(tab, ".verdict:last-child", survey, :after)

  expect rows(tab, "Strength and balance") == assessment.checks(survey, :before).flat_map(it => [
    result_row(survey, it, :before),
    result_row(survey, assessment.check(survey, it.level, it.axis, :after), :after),
  ])

  // Each wall has one row, and one mention under the work if it gets any.
  schedule = rows(tab, "Wall schedule")
  work = tab.texts(css(".work li")).flat_map(names_before_colon)
  expect schedule.size == survey.walls.size
  for i, wall in survey.walls {
    [before, after] = Stage.all.map(stage => decimal(wall.strength(stage) / 10, 2))
      else panic("there are two stages")
    expect schedule[i].starts_with("W{wall.number} | ")
      and schedule[i].ends_with(" | {before} | {after}")
    expect work.count(name => name == "W{wall.number}")
      == if wall.origin is :existing(_, :keep) { 0 } else { 1 }
  }

  for (level, label) in [(Level.ground, "Ground floor"), (Level.upper, "Upper floor")] {
    for stage in Stage.all {
      expect_plan(tab, "[aria-label='{label} {stage.name} the work']", survey, level, stage)
    }
  }
}

fn expect_every_step(survey: Survey) {
  tab = open_with(survey)
  expect_workbench(tab, survey, :after)
  tab.click("As found")
  expect_workbench(tab, survey, :before)
  tab.click("Report")
  expect_report(tab, survey)
}

// A test with parameters would open 200 pages, which takes minutes.
const seeds = 30

fn random_tippable_house(seed: Int) -> Survey {
  var rng = random.new(u64(seed))
  sketches = List.filled_by(rng.below(9), _ => Sketch {
    level: pick(edit rng, Level.all),
    axis: pick(edit rng, Axis.all),
    line: rng.below(3),
    origin: random_origin(edit rng),
  })

  tippable_house(sketches, if rng.chance(0.5) { pick(edit rng, Roof.all) } else { none })
}

test "the page and the report show what the rules find" {
  expect_every_step(random_tippable_house(each(0..seeds)))
}

test "those houses have every verdict, and uninspected walls on both floors" {
  houses = List.filled_by(seeds, random_tippable_house)
  for verdict in [Verdict.stronger_but_lopsided, :lopsided, :weak, :unconfirmed, :sound] {
    expect houses.any(it => assessment.flag(it) == verdict)
  }

  expect houses.any(it => assessment.flag(it) is none)
  for level in Level.all {
    expect houses.any(it => it.uninspected(:after).any(wall => wall.place.level == level))
  }
}

test "one new wall on any side of either floor is flagged" {
  sketch = Sketch {
    level: each(Level.ground, Level.upper),
    axis: each(Axis.x, Axis.y),
    line: each(0, 2),
    origin: :added(bolted(:double_plywood)),
  }

  survey = tippable_house([sketch], none)
  expect assessment.verdict(survey, :before) == :sound
  expect assessment.flag(survey) == :stronger_but_lopsided
  expect_every_step(survey)
}

test "two short walls that meet leave just their own floor and direction unconfirmed" {
  (level, axis) = (each(Level.ground, Level.upper), each(Axis.x, Axis.y))
  var survey = tippable_house([], none)
  for start in [0, 455] {
    place = Place { level, axis, line: 3640, start, length: 455 }
    _ = survey.add_wall(place, new_plywood)
  }

  expect assessment.verdict(survey, :before) == :sound
  expect assessment.flag(survey) == :unconfirmed
  for found in assessment.checks(survey, :after) {
    expect has_doubt(survey, found, :after) == (found.level == level and found.axis == axis)
  }

  expect_every_step(survey)
}
