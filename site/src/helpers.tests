// Steps and readings that the page tests share.
import json
import random { Rng }
import test_tabs { BrowserTab, css, open_tab }
import ./rules/coefficients { Construction, Decay, Joints }
import ./rules/house { House, Point, UpperFloor }
import ./rules/shape { CutOut, Outline }
import ./rules/survey { Survey }
import ./rules/wall { Axis, Design, Finding, Origin, Place, Work }
import ./state/document { Details, Document }

pub fn open_with(survey: Survey) -> BrowserTab {
  tab = open_tab("/")
  tab.store(:unsent, "survey", json.encode(Document { details: Details {}, survey }))
  tab.reload()
  tab
}

pub fn choose_file(tab: BrowserTab, text: Str) {
  tab.add_file("house.json", "application/json", text.bytes)
  tab.type(css("input[type=file]"), "house.json")
}

pub const sound_plywood = Finding { construction: :plywood, joints: :hold_downs, decay: :sound }

// A house that passes as found. W1 to W4 are its south, north, west and east walls, and each holds
// 14.196 kN. The demand is 25.175 kN.
pub fn sound_house() -> Survey {
  ground = Outline { width: 9100, depth: 7280 }
  var survey = Survey(House { ground, roof: :tile })
  for axis in Axis.all {
    for line in [0, Int(ground.across(axis))] {
      place = Place { level: :ground, axis, line, start: 0, length: 2730 }
      _ = survey.add_wall(place, :existing(sound_plywood, :keep))
    }
  }

  survey
}

// The sound house with more walls, from W5 on.
pub fn house_with(walls: [(Place, Origin)]) -> Survey {
  var survey = sound_house()
  for (place, origin) in walls { _ = survey.add_wall(place, origin) }
  survey
}

pub fn north(start: Int, length: Int) -> Place {
  Place { level: :ground, axis: :x, line: 7280, start, length }
}

pub const unseen = Origin.existing(Finding {}, :keep)
pub const new_plywood = Origin.added(bolted(:plywood))

pub fn bolted(construction: Construction) -> Design { Design { construction, joints: :hold_downs } }

// An old wall that was found sound, with hold-down bolts.
pub fn inspected(construction: Construction, work: Work = :keep) -> Origin {
  :existing(Finding { ..sound_plywood, construction }, work)
}

// The arguments are in the ticket's order: the size, and then the position.
pub fn cut(width: Int, depth: Int, x: Int, y: Int) -> CutOut { CutOut { x, y, width, depth } }

pub fn sound_house_less(cut_outs: [CutOut]) -> Survey {
  var survey = sound_house()
  survey.change_house(House { ..survey.house, ground: Outline { ..survey.house.ground, cut_outs } })
  survey
}

// Its northeast corner is cut out.
pub fn small_l() -> Survey { sound_house_less([cut(3640, 2730, 5460, 4550)]) }

// Both of its floors are Ls, and the upper one is set back to the northeast.
pub fn two_ls() -> Survey {
  var survey = small_l()
  outline = Outline { width: 7280, depth: 5460, cut_outs: [cut(3640, 2730, 3640, 2730)] }
  survey.change_house(House {
    ..survey.house,
    upper: UpperFloor { outline, corner: Point { x: 1820, y: 1820 } },
  })

  survey
}

pub fn pick<T: Copy>(edit rng: Rng, choices: [T]) -> T { choices[rng.below(choices.size)] }

fn seen_or_not<T: Copy>(edit rng: Rng, choices: [T]) -> T? {
  if rng.below(6) == 0 { none } else { pick(edit rng, choices) }
}

pub fn random_origin(edit rng: Rng) -> Origin {
  design = Design {
    construction: pick(edit rng, Construction.all),
    joints: pick(edit rng, Joints.all),
  }

  finding = Finding {
    construction: seen_or_not(edit rng, Construction.all),
    joints: seen_or_not(edit rng, Joints.all),
    decay: seen_or_not(edit rng, Decay.all),
  }

  work = pick(edit rng, [Work.keep, :repair, :replace(design), :remove])
  if rng.below(5) == 0 { :added(design) } else { :existing(finding, work) }
}

// An allowed shape of up to `steps` by `steps` half modules.
pub fn random_outline(edit rng: Rng, steps: Int) -> Outline {
  (across, up) = (4 + rng.below(steps - 3), 4 + rng.below(steps - 3))
  var outline = Outline { width: across * 455, depth: up * 455 }
  for _ in 0..rng.below(60) {
    (x, y) = (rng.below(across), rng.below(up))
    (width, depth) = (1 + rng.below(min(across - x, 6)), 1 + rng.below(min(up - y, 6)))
    outline.cut_outs.push(cut(width * 455, depth * 455, x * 455, y * 455))
    if outline.flaw() is not none { _ = outline.cut_outs.pop() }
  }

  outline
}

// A slow, plain model of a floor. It says whether a point that's on no edge is on the floor.
pub fn is_floor(outline: Outline, x: Int, y: Int) -> Bool {
  0 < x < outline.width
    and 0 < y < outline.depth
    and not outline.cut_outs.any(it => it.x < x < it.x + it.width and it.y < y < it.y + it.depth)
}

// The case that the brief is about. The only work is a new wall on the north side, which leaves the
// house more than strong enough, and over the balance limit.
pub fn overbraced_house() -> Survey { house_with([(north(2730, 1820), new_plywood)]) }

pub fn headline(tab: BrowserTab) -> Text { tab.texts(css(".verdict h2")).join("|") }

pub fn reasons(tab: BrowserTab) -> List<Text> { tab.texts(css(".verdict li")) }

// The score, the balance and the forces on one card, such as "ground-x".
pub fn card(tab: BrowserTab, name: Str) -> List<Text> {
  tab.texts(css("[data-check={name}] :is(.figure, .forces)"))
}

pub fn select_wall(tab: BrowserTab, number: Int) { tab.press_in("Wall W{number}", "enter") }

pub fn worth(tab: BrowserTab) -> List<Text> { tab.texts(css(".worth p")) }

pub fn enter(tab: BrowserTab, field: Str, text: Str) {
  tab.type(field, text)
  tab.press("enter")
}

// Where a wall's two ends are in the drawing.
pub fn wall_ends(tab: BrowserTab, number: Int) -> Text {
  body = css(".plan [data-wall='{number}'] .body")
  at = ["x1", "y1", "x2", "y2"].map(name => tab.attribute(body, name) else "missing")
  "{at[0]},{at[1]} {at[2]},{at[3]}"
}

pub fn problems(tab: BrowserTab) -> List<Text> { tab.texts(css(".problem")) }

// The rows of one of the report's tables, with a bar between cells.
pub fn rows(tab: BrowserTab, title: Str) -> List<Text> {
  table = "table[aria-label='{title}']"
  columns = tab.count(css("{table} thead th"))
  var found = List<Text>()
  for cells in tab.texts(css("{table} tbody td")).chunks(columns) { found.push(cells.join(" | ")) }
  found
}

// `name` is a cut-out's name and its floor, as in "C1, ground floor".
pub fn type_cut_out(tab: BrowserTab, name: Str, it: CutOut) {
  for (field, value) in [
    ("Width", it.width),
    ("Depth", it.depth),
    ("From west", it.x),
    ("From south", it.y),
  ] {
    enter(tab, "{field} of {name}", "{value}")
  }
}

pub fn add_cut_out(tab: BrowserTab, it: CutOut, name: Str = "C1, ground floor") {
  tab.click("Add a cut-out to the {name[4..]}")
  type_cut_out(tab, name, it)
}

pub fn cut_out_figures(tab: BrowserTab, name: Str) -> List<Text> {
  ["Width", "Depth", "From west", "From south"].map(field => tab.value("{field} of {name}"))
}

pub fn areas(tab: BrowserTab) -> List<Text> { tab.texts(css("#floors h3 small")) }

pub fn split(tab: BrowserTab, number: Int, first_length: Str) {
  select_wall(tab, number)
  tab.click("Split")
  enter(tab, "First piece", first_length)
}
