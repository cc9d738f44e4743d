import test_tabs { open_tab, role }
import ../testing/readings { card, problems, wall_ends, worth }
import ../testing/steps { enter, select_wall }

with test_tabs

test "a wall that's added to the survey starts out uninspected, on the floor that's showing" {
  tab = open_tab("/")
  tab.click("As found")
  tab.click("Upper floor")
  tab.click("Add a wall")
  tab.type("Direction", "North–south")
  tab.type("Length", "1000")
  tab.type("From the west side", "7280")
  tab.type("Starts from south", "500")
  tab.click("Add")
  expect not tab.is_visible(role(:dialog))
  expect tab.is_visible("Upper floor, north–south, 1,000 mm")
  expect worth(tab)[0] == "0.00 kN"
  expect wall_ends(tab, 25) == "682,345.6 682,285.3"
}

test "a new wall can't be proposed on top of an old one" {
  tab = open_tab("/")
  tab.click("Add a wall")
  tab.click("Add")
  expect problems(tab)
    == ["That would overlap W1. To put a new wall there, select W1 and replace it."]
  tab.type("Starts from west", "1820")
  tab.click("Add")
  expect card(tab, "ground-x")[2].starts_with("Holds 53.55 kN")  // 48.818 + 5.2 × 0.91
}

test "a form that's half filled adds nothing" {
  tab = open_tab("/")
  tab.click("Add a wall")
  tab.type("Length", each("", "99", "30001", "-910"))
  tab.click("Add")
  expect problems(tab) == ["The length has to be a whole number from 100 to 30,000 mm."]
  tab.click("Cancel")
  expect tab.is_disabled("Undo")
}

test "a refused position stays in the form until another field puts it right" {
  tab = open_tab("/")
  tab.click("As found")
  select_wall(tab, 3)
  enter(tab, "Length", "2730")
  expect problems(tab) == ["That would put the wall outside the floor. The wall hasn't moved."]
  expect worth(tab)[0] == "2.44 kN"
  enter(tab, "Starts from west", "7280")
  expect problems(tab) == []
  expect worth(tab)[0] == "3.66 kN"

  tab.click("Undo")
  expect (tab.value("Length"), tab.value("Starts from west")) == ("1820", "8190")
}

test "a wall that's changed in its form stays on its floor" {
  tab = open_tab("/")
  tab.click("As found")
  tab.click("Upper floor")
  select_wall(tab, 22)
  enter(tab, "Length", "910")
  expect card(tab, "upper-y")[2].starts_with("Holds 16.30 kN")  // 18.635 − 3.2 × 0.91 × 0.8
  expect card(tab, "ground-y")[2].starts_with("Holds 38.58 kN")
}

test "an entry that's left behind doesn't follow the person to the next wall" {
  tab = open_tab("/")
  tab.click("As found")
  select_wall(tab, 8)
  enter(tab, "Length", "3000")
  expect problems(tab)
    == ["That would overlap W24, a new wall in the proposal. The wall hasn't moved."]
  select_wall(tab, 2)
  expect tab.value("Length") == "910" and problems(tab) == []
}

test "a wall that's too short to brace says so" {
  tab = open_tab("/")
  select_wall(tab, 24)
  enter(tab, "Length", "455")
  expect worth(tab) == ["0.00 → 0.00 kN", "This construction only braces from 600 mm long."]
}
