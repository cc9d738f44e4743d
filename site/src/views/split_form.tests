// The figures here are the owner's.
import test_tabs { BrowserTab, css, open_tab, role }
import ../rules/wall { Finding, Origin, Place }
import ../state/document
import ../testing/houses {
  bolted, house_with, inspected, new_plywood, north, overbraced_house, sound_house, sound_plywood,
  unseen,
}
import ../testing/readings { card, headline, passing_headline, problems, reasons, rows, worth }
import ../testing/steps { enter, open_at, open_with, select_wall, split }

with test_tabs

fn selected(tab: BrowserTab) -> List<Text> { tab.texts(css(".plan [aria-pressed=true]")) }

fn names(tab: BrowserTab) -> Text { tab.texts(css(".plan .wall")).join(" ") }

fn score_and_balance(tab: BrowserTab, name: Str) -> Text { card(tab, name)[..2].join(", ") }

// A wall's row in the schedule, without its name, floor and direction.
fn listed(tab: BrowserTab, number: Int) -> Text {
  row = rows(tab, "Wall schedule").first_where(it => it.starts_with("W{number} |")) else return ""
  row.split_text(" | ").list()[3..].join(" | ")
}

const found = "Plywood, hold-down bolts, sound"

fn replace_with_double_plywood(tab: BrowserTab) {
  tab.click("Replace")
  tab.type("New construction", "Double plywood")
}

test "a wall is split on Proposal, and one piece of it is replaced" {
  tab = open_with(sound_house())
  split(tab, 2, "1,820")
  expect listed(tab, 2) == "y 7280, x 0–1820 | {found} | Keep | 1,820 | 9.46 | 9.46"
  expect listed(tab, 5) == "y 7280, x 1820–2730 | {found} | Keep | 910 | 4.73 | 4.73"
  expect selected(tab) == ["W5"] and not tab.is_visible(role(:dialog))
  expect tab.is_focused(css("#panel"))

  replace_with_double_plywood(tab)
  expect headline(tab) == passing_headline
    and score_and_balance(tab, "ground-x") == "1.12 → 1.30, 0.000 → 0.094"
  tab.reload()
  tab.click("As found")
  expect listed(tab, 2) == "y 7280, x 0–1820 | {found} | 1,820 | 9.46"
  expect listed(tab, 5) == "y 7280, x 1820–2730 | {found} | 910 | 4.73"
  expect score_and_balance(tab, "ground-x") == "1.12, 0.000"
}

test "both pieces keep the wall's work, and one Undo takes the split back" {
  tab = open_with(sound_house())
  select_wall(tab, 2)
  replace_with_double_plywood(tab)
  lopsided = ("Stronger, but lopsided", "1.12 → 1.40, 0.000 → 0.240")
  expect (headline(tab), score_and_balance(tab, "ground-x")) == lopsided

  split(tab, 2, "1820")
  replaced = "{found} | Replace with double plywood, hold-down bolts"
  expect listed(tab, 2) == "y 7280, x 0–1820 | {replaced} | 1,820 | 9.46 | 18.20"
  expect listed(tab, 5) == "y 7280, x 1820–2730 | {replaced} | 910 | 4.73 | 9.10"
  expect (headline(tab), score_and_balance(tab, "ground-x")) == lopsided

  tab.press("ctrl+z")
  expect names(tab) == "W1 W2 W3 W4"
  expect listed(tab, 2) == "y 7280, x 0–2730 | {replaced} | 2,730 | 14.19 | 27.30"
  tab.click("Redo")
  select_wall(tab, 2)
  tab.click("Keep")
  expect headline(tab) == passing_headline
    and score_and_balance(tab, "ground-x") == "1.12 → 1.30, 0.000 → 0.094"
}

fn take_the_offer(tab: BrowserTab, offer: Str) {
  tab.click("Split")
  expect tab.value("First piece") == offer
  tab.click("Split in two")
}

test "Split offers half of the wall" {
  tab = open_at("As found", sound_house())
  select_wall(tab, 4)
  take_the_offer(tab, "1365")
  expect listed(tab, 4) == "x 9100, y 0–1365 | {found} | 1,365 | 7.09"
  expect listed(tab, 5) == "x 9100, y 1365–2730 | {found} | 1,365 | 7.09"
  expect headline(tab) == passing_headline and card(tab, "ground-y")[0] == "1.12"
  take_the_offer(tab, "682")
}

test "half is rounded down, and is of the length that's just been typed" {
  tab = open_at("As found", sound_house())
  select_wall(tab, 4)
  tab.type("Length", "2731")
  take_the_offer(tab, "1365")
  expect listed(tab, 4) == "x 9100, y 0–1365 | {found} | 1,365 | 7.09"
  expect listed(tab, 5) == "x 9100, y 1365–2731 | {found} | 1,366 | 7.10"
}

test "the second piece takes a deleted wall's number" {
  tab = open_at("As found", sound_house())
  select_wall(tab, 2)
  tab.click("Delete W2")
  select_wall(tab, 4)
  take_the_offer(tab, "1365")
  expect selected(tab) == ["W2"]
    and listed(tab, 2) == "x 9100, y 1365–2730 | {found} | 1,365 | 7.09"
}

test "both pieces of a new wall are new, and each moves by itself" {
  tab = open_with(overbraced_house())
  lopsided = ("Stronger, but lopsided", "1.12 → 1.44, 0.000 → 0.173")
  expect (headline(tab), score_and_balance(tab, "ground-x")) == lopsided
  split(tab, 5, "910")
  expect (headline(tab), score_and_balance(tab, "ground-x")) == lopsided

  enter(tab, "From the south side", "0")
  built = "No wall | Build in plywood, hold-down bolts | 910 | 0.00 | 4.73"
  expect listed(tab, 5) == "y 7280, x 2730–3640 | {built}"
  expect listed(tab, 6) == "y 0, x 3640–4550 | {built}"
  expect headline(tab) == passing_headline
    and score_and_balance(tab, "ground-x") == "1.12 → 1.50, 0.000"
  tab.click("As found")
  expect names(tab) == "W1 W2 W3 W4"
}

test "both pieces of an uninspected wall are in doubt, until each is inspected" {
  tab = open_at("As found", sound_house())
  tab.click("Add a wall")
  tab.type("Direction", "North–south")
  tab.type("From the west side", "4550")
  tab.type("Starts from south", "1820")
  enter(tab, "Length", "1820")
  tab.type("Construction", "Plywood")
  tab.type("Joints", "Hold-down bolts")
  split(tab, 5, "910")
  expect headline(tab) == "Balance unconfirmed"
  expect reasons(tab) == ["W5, W6: not fully inspected. Inspect each one."]

  tab.type("Decay", "Sound")
  expect card(tab, "ground-y")[0] == "1.31"
  expect reasons(tab) == ["W5: not fully inspected. Inspect it."]
  select_wall(tab, 5)
  tab.type("Decay", "Severe decay")
  expect headline(tab) == passing_headline and card(tab, "ground-y")[0] == "1.37"
}

test "both pieces of a demolished wall are demolished, and one can be kept" {
  tab = open_with(sound_house())
  select_wall(tab, 3)
  tab.click("Demolish")
  split(tab, 3, "910")
  expect tab.texts(css(".plan [data-look=removed]")) == ["W3", "W5"]
  tab.click("Keep")
  expect headline(tab) == "Lopsided"
    and score_and_balance(tab, "ground-y") == "1.12 → 0.93, 0.000 → 0.153"
}

test "a wall upstairs is split there" {
  tab = open_tab("/")
  tab.click("Upper floor")
  split(tab, 23, "910")
  expect tab.texts(css("#panel hgroup")) == ["Wall W25 Upper floor, north–south, 1,820 mm"]
  expect worth(tab)[0] == "4.65 kN"
}

const for_any_wall =
  "Each piece has to be at least 600 mm, since a shorter wall counts for nothing."

const for_a_brace = "Each piece has to be at least 900 mm, since the wall is a brace, as found or after the work, and a shorter brace counts for nothing."
const for_the_unknown = "Each piece has to be at least 900 mm, since the wall's construction isn't recorded, and it may be a brace."

test "a length that can't be split off is refused, saying why, and leaves nothing to undo" {
  no_number = "The first piece has to be a whole number of millimeters."
  no_second =
    "That leaves too short a second piece. {for_any_wall} The first can be up to 2,130 mm."
  (typed, reason) = each(
    ("", no_number),
    ("910.5", no_number),
    ("0", "The first piece is too short. {for_any_wall}"),
    ("2131", no_second),
    ("2730", no_second),
    ("2731", no_second),
  )
  tab = open_with(sound_house())
  before = tab.stored(:unsent, "survey")
  select_wall(tab, 1)
  tab.click("Split")
  tab.type("First piece", typed)
  if each(true, false) { tab.press("enter") } else { tab.click("Split in two") }
  expect problems(tab) == [reason] and tab.value("First piece") == typed
  tab.click("Cancel")
  expect tab.is_disabled("Undo") and tab.stored(:unsent, "survey") == before
  expect selected(tab) == ["W1"]
}

test "a split can make the 400th wall, and no more" {
  set_time_limit(120s)
  var survey = sound_house()
  for i in 0..395 {
    place = Place {
      level: :ground,
      axis: :x,
      line: 200 + i / 10 * 170,
      start: i % 10 * 910,
      length: 910,
    }

    _ = survey.add_wall(place, :existing(sound_plywood, :keep))
  }

  tab = open_with(survey)
  split(tab, 1, "1365")
  expect selected(tab) == ["W400"]
  split(tab, 2, "1365")
  expect problems(tab) == ["A survey holds up to 400 walls."]
  tab.click("Cancel")
  tab.click("Undo")
  expect tab.count(css(".plan .wall")) == 399 and tab.is_disabled("Undo")
}

test "a split takes the wall as another tab has just left it" {
  first = open_with(sound_house())
  second = open_tab("/")
  select_wall(first, 1)
  first.click("Split")
  select_wall(second, 1)
  second.click("Demolish")
  split(second, 1, "1820")
  enter(first, "First piece", "910")
  expect [1, 6, 5].map(number => listed(second, number)) == [
    "y 0, x 0–910 | {found} | Demolish | 910 | 4.73 | 0.00",
    "y 0, x 910–1820 | {found} | Demolish | 910 | 4.73 | 0.00",
    "y 0, x 1820–2730 | {found} | Demolish | 910 | 4.73 | 0.00",
  ]
}

test "the help says how to work on part of a wall" {
  tab = open_tab("/")
  tab.click("Help")
  expect tab.has_text(role(:dialog), "To work on part of a wall, select it and choose Split.")
  expect tab.has_text(
    role(:dialog),
    "Each has to be at least 600 mm, or 900 mm if the wall is, will be or may be a brace.",
  )
}

fn expect_refusal(tab: BrowserTab, first_length: Str, reason: Str) {
  split(tab, 5, first_length)
  expect problems(tab).size == 1 and problems(tab)[0].contains(reason)
  tab.click("Cancel")
  expect tab.is_disabled("Undo") and names(tab) == "W1 W2 W3 W4 W5"
}

test "no split of a new wall clears the flag" {
  brace = Origin.added(bolted(:cross_brace))
  (origin, refused, reason, allowed, east_west) = each(
    (new_plywood, ["599", "1221", "1365"], for_any_wall, ["600", "1220"], "1.44, 0.000 → 0.173"),
    (brace, ["899", "921", "1365"], for_a_brace, ["900", "920"], "1.47, 0.000 → 0.189"),
  )
  tab = open_with(house_with([(north(2730, 1820), origin)]))
  for first_length in refused { expect_refusal(tab, first_length, reason) }
  for first_length in allowed {
    split(tab, 5, first_length)
    expect selected(tab) == ["W6"] and headline(tab) == "Stronger, but lopsided"
    expect score_and_balance(tab, "ground-x") == "1.12 → {east_west}"
    tab.click("Undo")
  }
}

test "a wall that is, will be or may be a brace needs pieces of 900 mm" {
  (origin, reason) = each(
    (unseen, for_the_unknown),
    (inspected(:mud, work: :replace(bolted(:single_brace))), for_a_brace),
    (inspected(:single_brace, work: :replace(bolted(:plywood))), for_a_brace),
  )
  tab = open_with(house_with([(north(2730, 1820), origin)]))
  tab.click("As found")
  expect_refusal(tab, "1220", reason)
  split(tab, 5, "910")
  expect selected(tab) == ["W6"]
}

test "a wall that's split before its inspection is finished still leaves the house lopsided" {
  half_seen = Origin.existing(Finding { ..sound_plywood, decay: none }, :keep)
  tab = open_with(house_with([(north(2730, 1820), half_seen)]))
  tab.click("As found")
  expect_refusal(tab, "1300", for_any_wall)
  split(tab, 5, "1220")
  for number in [5, 6] {
    select_wall(tab, number)
    tab.type("Decay", "Sound")
  }

  expect headline(tab) == "Lopsided" and score_and_balance(tab, "ground-x") == "1.44, 0.173"
}

test "a wall that has just room for two pieces that count is split, and keeps its figures" {
  (length, origin, east_west) = each(
    (1200, inspected(:plywood), "1.37, 0.121"),
    (1800, inspected(:single_brace), "1.35, 0.103"),
  )
  tab = open_with(house_with([(north(2730, length), origin)]))
  expect score_and_balance(tab, "ground-x") == east_west
  split(tab, 5, "{length / 2}")
  expect selected(tab) == ["W6"] and score_and_balance(tab, "ground-x") == east_west
}

test "a wall that has no room for two pieces that count is too short to split" {
  (length, origin, reason) = each(
    (1700, Origin.added(bolted(:cross_brace)), for_a_brace),
    (800, inspected(:single_brace), for_a_brace),
    (1799, inspected(:single_brace), for_a_brace),
    (1199, inspected(:plywood), for_any_wall),
    (1199, unseen, for_the_unknown),
  )
  tab = open_with(house_with([(north(2730, length), origin)]))
  expect_refusal(tab, "{length / 2}", "This wall is too short to split. {reason}")
  if length == 1700 {
    expect score_and_balance(tab, "ground-x") == "1.12 → 1.48, 0.000 → 0.179"
  }
}

test "a survey that was saved with shorter pieces still opens, from a file or the browser" {
  survey = house_with([(north(2730, 1720), new_plywood), (north(4450, 100), new_plywood)])
  tab = open_with(survey)
  expect names(tab) == "W1 W2 W3 W4 W5 W6"
  tab.click("Save to a file")
  expect document.read_file(tab.downloads()[0].text())?.survey == survey
}
