import test_tabs { BrowserTab, css, open_blank_tab, open_tab }
import ../testing/houses { sound_house, sound_plywood }
import ../testing/readings { areas, card, cut_out_figures, headline, wall_ends, worth }
import ../testing/steps { enter, open_with, select_wall }

with test_tabs

const plan = css(".plan")

// Where a point on the example's ground floor is in the drawing, given in millimeters.
fn drawn_at(east: Int, north: Int) -> (F64, F64) {
  scale = 604.0 / 10_010.0
  (78.0 + F64(east) * scale, 485.6 - F64(north) * scale)
}

fn point(tab: BrowserTab, east: Int, north: Int) {
  (x, y) = drawn_at(east, north)
  tab.point_at(plan, x, y)
}

fn begin_drag(tab: BrowserTab, from: (Int, Int), to: (Int, Int)) {
  point(tab, from.0, from.1)
  tab.pointer_down()
  point(tab, to.0, to.1)
}

fn drag(tab: BrowserTab, from: (Int, Int), to: (Int, Int)) {
  begin_drag(tab, from, to)
  tab.pointer_up()
}

fn wall_count(tab: BrowserTab) -> Int { tab.count(css(".plan .wall")) }

test "the figures follow a wall as it's drawn, and it's saved when it's let go" {
  tab = open_tab("/")
  begin_drag(tab, (1850, 40), (3600, -90))
  expect tab.is_visible("1,820 mm long, 0 mm from the south side")
  expect card(tab, "ground-x")[2].starts_with("Holds 58.28 kN")  // 48.818 + 5.2 × 1.82
  expect tab.is_disabled("Undo")
  tab.pointer_up()
  expect wall_ends(tab, 25) == "187.8,485.6 297.6,485.6"
  expect worth(tab)[0] == "0.00 → 9.46 kN"
  expect headline(tab) == "Balance unconfirmed"
  tab.press("ctrl+z")
  expect wall_count(tab) == 17 and tab.is_disabled("Undo")
}

test "a wall that's drawn as found has no strength, even while it follows the pointer" {
  tab = open_tab("/")
  tab.click("As found")
  figures = card(tab, "ground-x")
  begin_drag(tab, (1820, 0), (3640, 0))
  expect tab.texts(css(".plan [data-look=unseen]")) == ["W6", "W25"]
  expect card(tab, "ground-x") == figures
  tab.pointer_up()
  expect tab.texts(css(".plan [data-look=unseen]")) == ["W6", "W25"]
  expect card(tab, "ground-x") == figures
}

test "a wall that's drawn on the upper floor counts only there, and along its own direction" {
  tab = open_tab("/")
  tab.click("Upper floor")
  others = ["ground-x", "ground-y", "upper-y"]
  forces = others.map(name => card(tab, name)[2])
  begin_drag(tab, (4550, 1820), (6370, 1820))
  expect card(tab, "upper-x")[2].starts_with("Holds 28.68 kN")  // 19.219 + 5.2 × 1.82
  tab.pointer_up()
  expect card(tab, "upper-x")[2].starts_with("Holds 28.68 kN")
  expect others.map(name => card(tab, name)[2]) == forces
}

test "a click selects the nearest wall or none, even with a shaky hand" {
  tab = open_tab("/")
  drag(tab, (650, 60), (720, 60))
  expect worth(tab)[0] == "4.65 kN"
  drag(tab, (4500, 2700), (4500, 2700))
  expect worth(tab) == [] and wall_count(tab) == 17
}

test "a wall can't be drawn over another" {
  tab = open_tab("/")
  begin_drag(tab, (2730, 0), (910, 0))
  expect tab.is_visible("A wall can't go here")
  expect card(tab, "ground-x")[2].starts_with("Holds 48.81 kN")
  tab.pointer_up()
  expect tab.has_text(css(".toast"), "That would overlap W1.") and wall_count(tab) == 17
}

test "a drag that's interrupted draws nothing" {
  tab = open_tab("/")
  select_wall(tab, 2)
  tab.click("Demolish")
  begin_drag(tab, (1820, 0), (3640, 0))
  expect wall_count(tab) == 18
  tab.press(each("escape", "ctrl+z"))
  tab.pointer_up()
  expect wall_count(tab) == 17
}

test "a context menu ends a drag" {
  tab = open_tab("/")
  begin_drag(tab, (1820, 0), (3640, 0))
  tab.fire_event(plan, "contextmenu")
  tab.pointer_up()
  expect wall_count(tab) == 17
}

test "the right button selects nothing" {
  // A click lands on the middle of the plan, so this wall runs through there.
  var survey = sound_house()
  place = Place { level: :ground, axis: :y, line: 4550, start: 0, length: 7280 }
  _ = survey.add_wall(place, :existing(sound_plywood, :keep))
  tab = open_with(survey)
  point(tab, 0, 0)  // This moves the test to Chromium, where a click has a position.
  tab.right_click(plan)
  expect worth(tab) == []
  tab.click(plan)
  expect worth(tab)[0] == "37.85 kN"
}

test "a new wall is moved by its grip, and an old one can't be moved by a proposal" {
  tab = open_tab("/")
  select_wall(tab, 24)
  drag(tab, (6825, 7280), (6825, 0))
  expect wall_ends(tab, 24) == "462.4,485.6 517.3,485.6"
  expect tab.value("From the south side") == "0"

  select_wall(tab, 5)
  drag(tab, (910, 3640), (910, 2730))
  expect wall_ends(tab, 5) == "78,266 187.8,266"
  tab.press("delete")
  select_wall(tab, 5)
  tab.press("delete")
  expect wall_count(tab) == 17
}

test "a finger draws only when it's asked to, and a second finger doesn't disturb it" {
  tab = open_blank_tab()
  tab.add_touch_screen()
  tab.visit("/")
  (from, to, other) = (drawn_at(1820, 0), drawn_at(3640, 0), drawn_at(5000, 3000))
  tab.finger_down(plan, from.0, from.1)
  tab.finger_move(plan, to.0, to.1)
  tab.finger_up()
  expect wall_count(tab) == 17

  tab.click("Draw by touch")
  tab.finger_down(plan, from.0, from.1)
  tab.finger_move(plan, to.0, to.1)
  tab.cancel_touch()
  expect wall_count(tab) == 17

  tab.finger_down(plan, from.0, from.1)
  tab.finger_down(plan, other.0, other.1, finger: 2)
  tab.finger_move(plan, to.0, to.1)
  tab.finger_up(finger: 2)
  tab.finger_up()
  expect wall_ends(tab, 25) == "187.8,485.6 297.6,485.6"
}

test "a length that's typed is kept when a finger taps the next wall" {
  tab = open_tab("/")
  tab.click("As found")
  select_wall(tab, 2)
  tab.type("Length", "1000")
  (x, y) = drawn_at(910, 0)
  tab.finger_down(plan, x, y)
  tab.finger_up()
  select_wall(tab, 2)
  expect tab.value("Length") == "1000"
}

test "a wall can be drawn straight after a length is typed" {
  tab = open_tab("/")
  select_wall(tab, 24)
  tab.type("Length", "1000")
  drag(tab, (1820, 0), (3640, 0))
  expect wall_count(tab) == 18
}

type Pointer = mouse | finger

fn stroke(tab: BrowserTab, pointer: Pointer, from: (Int, Int), to: (Int, Int)) {
  if pointer == :mouse { return drag(tab, from, to) }

  (first, last) = (drawn_at(from.0, from.1), drawn_at(to.0, to.1))
  tab.finger_down(plan, first.0, first.1)
  if to != from { tab.finger_move(plan, last.0, last.1) }
  tab.finger_up()
}

fn open_touch_screen(browser: Str = "tab") -> BrowserTab {
  tab = open_blank_tab(browser: browser)
  tab.add_touch_screen()
  tab.visit("/")
  tab
}

test "whatever is done on the plan after typing, it's as if Enter had been pressed first" {
  set_time_limit(120s)
  pointer = each(Pointer.mouse, Pointer.finger)
  (from, to) = each(
    ((910, 0), (910, 0)),          // Selects another wall.
    ((4500, 2700), (4500, 2700)),  // Selects nothing.
    ((1820, 0), (3640, 0)),        // Draws a wall.
    ((5050, 0), (5050, 910)),      // Moves the wall by its grip.
  )

  var screens = List<Text>()
  for presses_enter in [true, false] {
    tab = open_touch_screen(browser: "{presses_enter}")
    tab.click("As found")
    tab.click("Draw by touch")
    select_wall(tab, 2)
    tab.type("Length", "1000")
    if presses_enter { tab.press("enter") }
    stroke(tab, pointer, from, to)
    screens.push(tab.screen())
  }

  expect screens[1] == screens[0]
}

test "a tap on a phone that slips four pixels builds nothing" {
  tab = open_touch_screen()
  tab.resize(360, 740)
  stroke(tab, :finger, (2480, 0), (2650, 0))
  expect wall_count(tab) == 17
}

test "a finger changes the survey only by a real stroke, with Draw by touch on" {
  set_time_limit(120s)
  tab = open_touch_screen()
  tab.resize(each(360, 1280), 800)
  draws = each(false, true)
  if draws { tab.click("Draw by touch") }
  pixel = 760.0 / tab.bounding_box(plan).width

  // The first is just short of snapping to the next half module, and the second is a grip.
  for (east, north) in [(2480, 0), (6825, 7280)] {
    for pixels in [4.0, 8.0, 13.0, 24.0] {
      select_wall(tab, 24)
      (x, y) = drawn_at(east, north)
      tab.finger_down(plan, x, y)
      tab.finger_move(plan, x + pixels * pixel, y)
      tab.finger_up()
      has_changed = tab.is_enabled("Undo")
      expect (pixels, has_changed) == (pixels, draws and pixels > 10.0)
      if has_changed { tab.click("Undo") }
    }
  }
}

// The example's ground floor, with nothing on it.
fn open_empty_floor(tab: BrowserTab) {
  tab.click("New survey")
  enter(tab, "Width, east–west", "10010")
}

test "the figures follow a cut-out as it's dragged out, and one Undo takes it back" {
  tab = open_tab("/")
  open_empty_floor(tab)
  begin_drag(tab, (5400, 4600), (10_300, 7500))
  expect tab.is_visible("4,550 × 2,730 mm, 5,460 from west, 4,550 from south")
  expect card(tab, "ground-x")[2].ends_with("needs 22.98 kN")  // 60.4513 m² × 1.9 × 0.2
  expect areas(tab) == ["72.87 m²"]
  tab.pointer_up()
  expect cut_out_figures(tab, "C1, ground floor") == ["4550", "2730", "5460", "4550"]
  expect areas(tab) == ["60.45 m²"]
  tab.click("Undo")
  expect areas(tab) == ["72.87 m²"] and tab.value("Width, east–west") == "10010"
}

test "a cut-out that's dragged on the upper floor is measured from that floor's corner" {
  tab = open_tab("/")
  tab.click("House")
  tab.click("Upper floor")
  drag(tab, (5460, 1700), (7280, 2730))
  expect cut_out_figures(tab, "C1, upper floor") == ["1820", "910", "2730", "0"]
  expect areas(tab) == ["72.87 m²", "38.09 m²"]
}

test "a cut-out that's dragged against a rule is refused, with the rule" {
  tab = open_tab("/")
  tab.click("House")
  (from, to, reason) = each(
    ((0, 0), (910, 910), "That would leave W1 where its floor is cut out."),
    ((3640, 2730), (4550, 3640), "a cut-out has to reach one side"),
    ((5460, 0), (6370, 2275), "The upper floor can't overhang a cut-out"),
  )
  begin_drag(tab, from, to)
  expect tab.is_visible("A cut-out can't go here")
  tab.pointer_up()
  expect tab.has_text(css(".toast"), reason) and tab.is_disabled("Undo")
}

test "on the House step, a click, a straight drag or one that's canceled changes nothing" {
  tab = open_tab("/")
  tab.click("House")
  drag(tab, (910, 0), (910, 0))
  drag(tab, (1820, 0), (3640, 0))
  begin_drag(tab, (1820, 0), (3640, 910))
  tab.press("escape")
  tab.pointer_up()
  expect tab.is_disabled("Undo") and tab.count(css(".toast")) == 0
  tab.click("As found")
  expect worth(tab) == []
}

test "a cut-out can be dragged straight after another is typed" {
  tab = open_touch_screen()
  open_empty_floor(tab)
  tab.click("Draw by touch")
  drag(tab, (0, 0), (910, 910))
  tab.type("Width of C1, ground floor", "1000")
  stroke(tab, each(Pointer.mouse, Pointer.finger), (5460, 4550), (10_010, 7280))
  expect cut_out_figures(tab, "C1, ground floor") == ["1000", "910", "0", "0"]
  expect cut_out_figures(tab, "C2, ground floor") == ["4550", "2730", "5460", "4550"]
}

test "a size that's refused as a cut-out is dragged isn't dropped in silence" {
  tab = open_tab("/")
  open_empty_floor(tab)
  tab.type("Depth, north–south", "728")
  drag(tab, (5460, 4550), (10_010, 7280))
  expect areas(tab) == ["60.45 m²"] and tab.value("Depth, north–south") == "7280"
  expect tab.has_text(css(".toast"), "The depth has to be a whole number")
}

test "a wall can be drawn along a cut-out, and can't be drawn or moved into it" {
  tab = open_tab("/")
  open_empty_floor(tab)
  drag(tab, (5460, 4550), (10_010, 7280))
  tab.click("As found")
  drag(tab, (4550, 7280), (6370, 7280))
  expect tab.has_text(css(".toast"), "That would put the wall where the floor is cut out.")
  drag(tab, (6370, 4550), (8190, 4550))
  drag(tab, (7280, 4550), (7280, 5460))
  expect tab.screen().contains("That would put W1 where the floor is cut out.")
  expect wall_count(tab) == 1 and tab.value("From the south side") == "4550"
}
