// Cut-outs, as they're typed in the floors' form. The figures here are the owner's.
import test_tabs { BrowserTab, css }
import ../testing/houses { cut, small_l, sound_house, sound_house_less, wall_at }
import ../testing/readings { areas, card, cut_out_figures, headline, problems, wall_ends }
import ../testing/steps {
  add_cut_out, add_wall, enter, open_at, open_with, select_wall, type_cut_out,
}

with test_tabs

const ground_c1 = "C1, ground floor"
const upper_c1 = "C1, upper floor"

const overhang =
  "The upper floor can't overhang a cut-out of the ground floor. The floors haven't changed."

// The ground floor's score and balance, east–west and then north–south.
fn ground_figures(tab: BrowserTab) -> List<Text> { tab.texts(css("[data-check^=ground] .gauge b")) }

fn balances(tab: BrowserTab) -> (Text, Text) { (ground_figures(tab)[1], ground_figures(tab)[3]) }

fn demand(tab: BrowserTab, level: Str) -> Text {
  card(tab, "{level}-x")[2].cut_text("needs ").1?.cut(',').0 else panic("the card has no demand")
}

test "a large cut-out makes the house lopsided, a wall mends that, and Undo takes both back" {
  tab = open_at("House", sound_house())
  add_cut_out(tab, cut(5460, 4550, 3640, 2730))
  expect areas(tab) == ["41.41 m²"] and demand(tab, "ground") == "15.74 kN"
  expect headline(tab) == "Lopsided" and ground_figures(tab) == ["1.80", "0.141", "1.67", "0.188"]

  tab.click("Proposal")
  add_wall(tab, wall_at(:y, 0, 4550, 910))
  expect headline(tab) == "Strong enough and balanced" and balances(tab) == ("0.135", "0.079")

  tab.click("Undo")
  tab.click("Undo")
  expect ground_figures(tab) == ["1.12", "0.000", "1.12", "0.000"] and tab.is_disabled("Undo")
}

test "a wall that passes on a rectangle leaves the small L lopsided" {
  tab = open_at("House", small_l())
  expect areas(tab) == ["56.31 m²"] and demand(tab, "ground") == "21.40 kN"
  expect headline(tab) == "Strong enough and balanced"
  expect ground_figures(tab) == ["1.32", "0.069", "1.32", "0.083"]

  tab.click("Proposal")
  add_wall(tab, wall_at(:x, 4550, 5460, 3640))
  expect headline(tab) == "Stronger, but lopsided" and ground_figures(tab)[..2] == ["2.12", "0.169"]

  tab.click("House")
  tab.click("Delete {ground_c1}")
  tab.click("Proposal")
  expect headline(tab) == "Strong enough and balanced"
    and ground_figures(tab)[..2] == ["1.87", "0.081"]
  tab.click("Undo")
  expect headline(tab) == "Stronger, but lopsided"
}

test "a wall that's typed, stretched or moved into a cut-out is refused" {
  tab = open_with(small_l())
  add_wall(tab, wall_at(:x, 7280, 2730, 2731))
  expect problems(tab) == ["That would put the wall where the floor is cut out."]
  expect tab.has_text(css("dialog"), "the corner of its rectangle, even if it's been cut out")
  tab.click("Cancel")

  tab.click("As found")
  select_wall(tab, 2)
  (field, text) = each(("Starts from west", "3640"), ("Length", "5461"))
  enter(tab, field, text)
  expect problems(tab) == ["That would put W2 where the floor is cut out. The wall hasn't moved."]
  expect tab.is_disabled("Undo")
}

test "a U passes, and takes a second cut-out that leaves 910 mm" {
  tab = open_at("House", sound_house())
  add_cut_out(tab, cut(1820, 2730, 3640, 4550))
  expect areas(tab) == ["61.28 m²"] and headline(tab) == "Strong enough and balanced"
  expect ground_figures(tab) == ["1.21", "0.032", "1.21", "0.000"]

  add_cut_out(tab, cut(1820, 3641, 3640, 0), name: "C2, ground floor")
  expect problems(tab) == [
    "Ground floor: cut-outs have to be at least 910 mm apart, either east–west or north–south. The floors haven't changed.",
  ]
  enter(tab, "Depth of C2, ground floor", "3640")
  expect problems(tab) == [] and areas(tab) == ["54.65 m²"]
}

test "a cut-out that breaks a rule is refused, with the rule" {
  tab = open_at("House", sound_house())
  (it, reason) = each(
    (
      cut(1820, 1820, 3640, 2730),
      "Ground floor: a cut-out has to reach one side, or two sides that meet.",
    ),
    (cut(1820, 7280, 3640, 0), "Ground floor: a cut-out can't reach two opposite sides."),
    (
      cut(1820, 6371, 3640, 909),
      "Ground floor: a cut-out has to be at least 910 mm from each side that it doesn't reach.",
    ),
    (cut(1820, 6371, 3640, 910), "Ground floor: a cut-out has to be within the floor's rectangle."),
    (
      cut(1820, 454, 3640, 6826),
      "The cut-out's depth has to be a whole number from 455 to 30,000 mm.",
    ),
    (
      cut(1820, 1820, 0, 0),
      "That would leave W1 where its floor is cut out. Move or delete it first.",
    ),
  )
  add_cut_out(tab, it)
  expect problems(tab) == ["{reason} The floors haven't changed."] and tab.is_disabled("Undo")
  type_cut_out(tab, ground_c1, cut(1820, 6370, 3640, 910))
  expect problems(tab) == [] and areas(tab) == ["54.65 m²"]
}

test "a cut-out that's half typed isn't dropped in silence, and a blank one is in nobody's way" {
  tab = open_at("House", sound_house())
  tab.click("Add a cut-out to the ground floor")
  expect tab.is_focused("Width of {ground_c1}")
  enter(tab, "Depth, north–south", "8000")
  expect areas(tab) == ["72.80 m²"]

  tab.click("Add a cut-out to the ground floor")
  enter(tab, "Width of {ground_c1}", "910")
  tab.click("Report")
  expect tab.has_text(
    css(".toast"),
    "The new cut-out needs a whole number in each of its four fields.",
  )
}

test "a seventh cut-out can't be typed until one is deleted" {
  on_the_south = List.filled_by(3, i => cut(455, 455, 3640 + i * 1365, 0))
  on_the_north = List.filled_by(3, i => cut(455, 910, 3640 + i * 1365, 6370))
  tab = open_at("House", sound_house_less(on_the_south + on_the_north))
  expect tab.is_disabled("Add a cut-out to the ground floor")
  expect tab.is_visible("A floor can have up to 6 cut-outs.")
  tab.double_click("Delete C2, ground floor")
  expect cut_out_figures(tab, "C2, ground floor") == ["455", "455", "6370", "0"]
  expect tab.is_enabled("Add a cut-out to the ground floor")
}

test "a new upper floor has the same cut-out, which goes when it's narrowed to one wing" {
  tab = open_at("House", small_l())
  tab.click("Add an upper floor")
  expect cut_out_figures(tab, upper_c1) == ["3640", "2730", "5460", "4550"]
  if each(false, true) {
    tab.click("Delete {upper_c1}")
    expect problems(tab) == [overhang]
  }

  expect (demand(tab, "ground"), demand(tab, "upper")) == ("52.94 kN", "29.96 kN")
  enter(tab, "Upper width", "5460")
  expect problems(tab) == [] and tab.count(css(".cut-out-fields")) == 1
  expect (demand(tab, "ground"), demand(tab, "upper")) == ("43.66 kN", "21.15 kN")
  expect balances(tab) == ("0.034", "0.200")
}

test "a deletion that's refused can be taken back" {
  tab = open_at("House", small_l())
  tab.click("Add an upper floor")
  tab.click("Delete {upper_c1}")
  tab.click("Keep {upper_c1}")
  expect problems(tab) == [] and cut_out_figures(tab, upper_c1)[0] == "3640"
}

test "the upper floor becomes a smaller L, in whichever order it's typed" {
  tab = open_at("House", small_l())
  tab.click("Add an upper floor")
  order = each([0, 1, 2], [0, 2, 1], [1, 0, 2], [1, 2, 0], [2, 0, 1], [2, 1, 0])
  for part in order {
    match part {
      0 => for (field, text) in [("Upper width", "7280"), ("Upper depth", "5460")] {
        enter(tab, field, text)
      }
      1 => for side in ["west", "south"] { enter(tab, "Set back from {side}", "1820") }
      else => type_cut_out(tab, upper_c1, cut(3640, 2730, 3640, 2730))
    }
  }

  expect problems(tab) == [] and areas(tab) == ["56.31 m²", "29.81 m²"]
  expect (demand(tab, "ground"), demand(tab, "upper")) == ("38.10 kN", "15.87 kN")
  expect balances(tab) == ("0.005", "0.024")

  type_cut_out(tab, upper_c1, cut(3639, 2730, 3641, 2730))
  expect problems(tab) == [overhang] and cut_out_figures(tab, upper_c1)[2] == "3641"
}

test "there's a way to a plain upper floor over a wing, and back, though no single change is allowed" {
  tab = open_at("House", sound_house())
  tab.click("New survey")
  tab.click("Replace it")
  add_cut_out(tab, cut(7280, 4550, 0, 0))
  tab.click("Add an upper floor")
  tab.click("Delete {upper_c1}")
  enter(tab, "Upper width", "1820")
  expect problems(tab) == [overhang]
  enter(tab, "Set back from west", "7280")
  expect problems(tab) == [] and areas(tab) == ["33.12 m²", "13.25 m²"]

  add_cut_out(tab, cut(7280, 4550, 0, 0), name: upper_c1)
  expect problems(tab) == [
    "Upper floor: a cut-out has to be within the floor's rectangle. The floors haven't changed.",
  ]
  enter(tab, "Set back from west", "0")
  enter(tab, "Upper width", "9100")
  expect problems(tab) == [] and areas(tab) == ["33.12 m²", "33.12 m²"]
}

test "a wider floor takes its cut-out to the new side, and leaves the walls" {
  tab = open_at("House", small_l())
  enter(tab, "Width, east–west", "10010")
  expect cut_out_figures(tab, ground_c1) == ["4550", "2730", "5460", "4550"]
  expect wall_ends(tab, 4).starts_with("627.1,")  // 78 + 9,100 × 604 / 10,010
  expect areas(tab) == ["60.45 m²"] and headline(tab) == "Strong enough and balanced"
  expect ground_figures(tab) == ["1.23", "0.081", "1.23", "0.019"]
  tab.click("Undo")
  expect cut_out_figures(tab, ground_c1)[0] == "3640" and tab.is_disabled("Undo")
}

test "a cut-out follows a change of depth too, and one on the sides that stay doesn't move" {
  tab = open_at("House", sound_house_less([cut(3640, 2730, 5460, 4550), cut(910, 910, 3640, 0)]))
  enter(tab, "Depth, north–south", "8190")
  expect cut_out_figures(tab, ground_c1) == ["3640", "3640", "5460", "4550"]
  expect cut_out_figures(tab, "C2, ground floor") == ["910", "910", "3640", "0"]
}

test "a shallower floor shortens its cut-out, and then loses it" {
  tab = open_at("House", small_l())
  tab.click("Add an upper floor")
  enter(tab, "Upper depth", "5460")
  expect cut_out_figures(tab, upper_c1) == ["3640", "910", "5460", "4550"]
  enter(tab, "Upper depth", "4550")
  expect tab.count(css(".cut-out-fields")) == 1 and areas(tab) == ["56.31 m²", "41.41 m²"]
}

test "a size that's refused costs no cut-out, though that would have gone" {
  tab = open_at("House", small_l())
  enter(tab, "Width, east–west", "5461")
  expect problems(tab)
    == ["Ground floor: a cut-out has to be at least 455 mm each way. The floors haven't changed."]
  enter(tab, "Width, east–west", "5000")
  expect problems(tab)[0].contains("W4 outside its floor")
  enter(tab, "Width, east–west", "10010")
  expect cut_out_figures(tab, ground_c1) == ["4550", "2730", "5460", "4550"]
}
