// The report's tables, as plain text.
import ../rules/assessment { Check, Judgment }
import ../rules/coefficients { Construction, Decay, Joints, Roof }
import ../rules/doubt
import ../rules/house
import ../rules/shape { CutOut, Outline }
import ../rules/survey { Survey }
import ../rules/wall { Axis, Level, Stage }
import ../words

pub data Cell { text: Text, is_failing: Bool = false, is_unconfirmed: Bool = false }

// The first `word_columns` columns hold words, and the rest hold numbers.
pub data Figures { title: Text, headings: List<Text>, word_columns: Int, rows: List<List<Cell>> }

fn cell(text: Str, is_failing: Bool = false) -> Cell { Cell { text, is_failing } }

table stage_name(stage: Stage) -> Str {
  :before => "Before"
  :after  => "After"
}

// Makes two rows for each floor and direction, with the one for after under the one for before.
fn check_rows(survey: Survey, figures: fn(Check, Stage) -> List<Cell>) -> List<List<Cell>> {
  var rows = List<List<Cell>>()
  for found in assessment.checks(survey, :before) {
    for stage in Stage.all {
      heading: List<Cell> = [
        cell(words.check_name(found.level, found.axis)),
        cell(stage_name(stage)),
      ]
      rows.push(heading + figures(assessment.check(survey, found.level, found.axis, stage), stage))
    }
  }

  rows
}

table outcome(is_strong_enough: Bool, balance: Judgment) -> Str {
  true  | :passing                 => "Passes"
  true  | :unconfirmed             => "Unconfirmed"
  true  | :failing                 => "Lopsided"
  false | :passing or :unconfirmed => "Weak"
  false | :failing                 => "Weak, lopsided"
}

fn outcome_cell(survey: Survey, level: Level, axis: Axis, stage: Stage) -> Cell {
  require survey.house.has(level)
  spec figures = assessment.check(survey, level, axis, stage)
  spec is_within_limit = figures.balance is :measured(ratio) and ratio <= 150
  spec would_pass = figures.score >= 100 and is_within_limit
  spec has_doubt = doubt.is_along(survey, level, axis, stage)
  claim (result.text == "Passes") == (would_pass and not has_doubt)
  claim (result.text == "Unconfirmed") == (would_pass and has_doubt)
  claim (result.text is "Lopsided" | "Weak, lopsided") == not is_within_limit
  claim result.is_failing == not would_pass
  claim result.is_unconfirmed == (result.text == "Unconfirmed")

  found = assessment.check(survey, level, axis, stage)
  balance = assessment.judge_balance(survey, level, axis, stage)
  Cell {
    text: outcome(found.is_strong_enough(), balance),
    is_failing: not found.has_good_figures(),
    is_unconfirmed: found.is_strong_enough() and balance == :unconfirmed,
  }
}

pub fn results(survey: Survey) -> Figures {
  Figures {
    title: "Strength and balance",
    headings: [
      "Floor and direction",
      "Stage",
      "Result",
      "Strength, kN",
      "Credited",
      "Demand, kN",
      "Score",
      "Balance",
    ],
    word_columns: 3,
    rows: check_rows(survey, (found, stage) => [
      outcome_cell(survey, found.level, found.axis, stage),
      cell(words.strength(found.bracing.strength)),
      cell("{found.balance.credit()}%"),
      cell(words.demand(found.demand)),
      cell(words.hundredths(found.score), is_failing: not found.is_strong_enough()),
      cell(words.ratio(found.balance), is_failing: not found.is_balanced()),
    ]),
  }
}

fn length_cell(length: Int?) -> Cell { cell(length?.with_commas() else "–") }

pub fn balance_working(survey: Survey) -> Figures {
  Figures {
    title: "How the balance was found",
    headings: [
      "Floor and direction",
      "Stage",
      "Stiffness, kN/rad",
      "Center of weight",
      "Center of stiffness",
      "Offset",
      "Elastic radius",
      "Balance",
    ],
    word_columns: 2,
    rows: check_rows(survey, (found, _) => [
      cell(found.bracing.stiffness.with_commas()),
      length_cell(found.load.center.across(found.axis)),
      length_cell(found.center?.at),
      length_cell(found.offset()?.abs()),
      length_cell(found.center?.radius),
      cell(words.ratio(found.balance), is_failing: not found.is_balanced()),
    ]),
  }
}

fn area_row(level: Level, part: Str, lengths: [Int?], sign: Str, area: Int) -> List<Cell> {
  [cell(words.floor(level)), cell(part)]
    + lengths.map(length_cell)
    + [cell("{sign}{area.with_commas()}"), cell("{sign}{words.square_meters(area)}")]
}

fn area_rows(level: Level, outline: Outline) -> List<List<Cell>> {
  var rows: List<List<Cell>> = [
    area_row(
      level,
      "Rectangle",
      [outline.width, outline.depth, none, none],
      "",
      outline.width * outline.depth,
    ),
  ]
  for i, cut in outline.cut_outs {
    lengths: List<Int?> = [cut.width, cut.depth, cut.x, cut.y]
    rows.push(area_row(level, "Cut-out {words.cut_out_name(i)}", lengths, "−", cut.area()))
  }

  if not outline.cut_outs.is_empty() {
    rows.push(area_row(level, "What's left", [none, none, none, none], "", outline.area()))
  }

  rows
}

// The square millimeters are exact, so they add up, and give just the weights that are printed.
pub fn area_working(survey: Survey) -> Figures {
  var rows = area_rows(:ground, survey.house.ground)
  if survey.house.upper is some(upper) { rows.append(area_rows(:upper, upper.outline)) }
  Figures {
    title: "How the areas were found",
    headings: [
      "Floor", "Part", "Width", "Depth", "From west", "From south", "Area, mm²", "Area, m²",
    ],
    word_columns: 2,
    rows,
  }
}

fn demand_row(survey: Survey, level: Level, stage: Stage) -> List<Cell> {
  building = survey.house
  [
    cell(words.floor(level)),
    cell(stage_name(stage)),
    cell(building.roof_at(stage).label),
    cell(words.demand(building.load(level, stage).weight)),
    cell(words.hundredths(house.shear(level))),
    cell(words.hundredths(building.zone.factor)),
    cell(words.hundredths(building.soil.factor)),
    cell(words.demand(building.demand(level, stage))),
  ]
}

pub fn demand_working(survey: Survey) -> Figures {
  Figures {
    title: "How the demand was found",
    headings: ["Floor", "Stage", "Roof", "Weight, kN", "× shear", "× zone", "× soil", "Demand, kN"],
    word_columns: 3,
    rows: survey.house.levels()
      .flat_map(level => Stage.all.map(stage => demand_row(survey, level, stage))),
  }
}

pub fn constructions() -> Figures {
  Figures {
    title: "Sample coefficients",
    headings: ["Construction", "Strength, kN/m", "Stiffness, kN/rad/m", "Shortest, mm"],
    word_columns: 1,
    rows: Construction.all.map(it => [
      cell(it.label),
      cell(words.strength(it.strength)),
      cell(Int(it.stiffness).with_commas()),
      cell("{it.shortest}"),
    ]),
  }
}

// The coefficients that are too few to need a table.
pub fn other_coefficients() -> List<Text> {
  joints = Joints.all.map(it => "{it.label.lower_ascii()} {it.factor}%").join(", ")
  decay = Decay.all.map(it => "{it.label.lower_ascii()} {it.factor}%").join(", ")
  roofs = Roof.all.map(it => "{it.label.lower_ascii()} {words.demand(it.weight)}").join(", ")
  (wall_tops, storey) = (coefficients.wall_top_weight, coefficients.upper_floor_weight)
  [
    "Joints: {joints}. Decay: {decay}. Both scale a wall's strength and its stiffness.",
    "Roofs, in kN/m² of floor: {roofs}. The walls under a roof add {words.demand(wall_tops)}, and an upper floor adds {words.demand(storey)} to the floor below.",
  ]
}
