import test_tabs { css, open_tab }
import ../testing/readings { card, headline, worth }
import ../testing/steps { select_wall }

with test_tabs

test "a wall counts only once its construction, joints and decay are all recorded" {
  tab = open_tab("/")
  tab.click("As found")
  tab.click("W6 Ground floor")
  tab.type("Construction", "Cross brace")
  tab.type("Joints", "Steel plates")
  expect worth(tab)[0] == "0.00 kN"
  expect card(tab, "ground-x")[2] == "Holds 23.84 kN, needs 49.96 kN"
  expect tab.count(css(".caveat")) == 1

  tab.type("Decay", "Some decay")
  expect worth(tab) == ["6.52 kN", "6.40 kN/m × 1.820 m × 80% for joints × 70% for decay"]
  expect card(tab, "ground-x")[2] == "Holds 30.36 kN, needs 49.96 kN"
  expect card(tab, "ground-y")[2] == "Holds 38.58 kN, needs 49.96 kN"
  expect card(tab, "upper-x")[2] == "Holds 19.21 kN, needs 21.15 kN"
  expect tab.count(css(".caveat")) == 0

  tab.type("Joints", "Not inspected")
  expect card(tab, "ground-x")[2] == "Holds 23.84 kN, needs 49.96 kN"
}

test "a wall can be recorded as the same as the one before it" {
  tab = open_tab("/")
  tab.click("As found")
  select_wall(tab, 6)
  tab.click("Found the same as W5")
  expect worth(tab) == ["2.62 kN", "2.40 kN/m × 1.820 m × 60% for joints × 100% for decay"]
}

test "correcting a finding keeps the work that's proposed for the wall" {
  tab = open_tab("/")
  tab.click("As found")
  select_wall(tab, 11)
  tab.type("Construction", "Cross brace")
  tab.click("Proposal")
  expect worth(tab)[0] == "10.48 → 17.47 kN"  // 6.4 × 2.73, with nails and then with hold-downs
}

test "a wall that's replaced, however often, is counted once" {
  tab = open_tab("/")
  select_wall(tab, 1)
  tab.click("Replace")
  expect worth(tab)[0] == "4.65 → 9.46 kN"
  expect card(tab, "ground-x")[2].starts_with("Holds 53.62 kN")  // 48.818 − 4.659 + 9.464

  tab.type("New construction", "Double plywood")
  tab.double_click("Replace")
  expect card(tab, "ground-x")[2] == "Holds 62.35 kN, needs 44.85 kN"  // 48.818 − 4.659 + 18.2
  expect headline(tab) == "Balance unconfirmed"

  tab.click("Demolish")
  expect card(tab, "ground-x")[2].starts_with("Holds 44.15 kN")
  expect tab.texts(css(".plan [data-look=removed]")) == ["W1"]
  tab.click("Keep")
  expect card(tab, "ground-x")[2].starts_with("Holds 48.81 kN")
}

test "no choice of work changes what was found" {
  tab = open_tab("/")
  select_wall(tab, 3)
  for work in ["Repair", "Replace", "Demolish", "Keep"] {
    tab.click(work)
    expect tab.texts(css(".found")) == ["Found: Single brace, tenons and nails, some decay"]
    expect card(tab, "ground-x")[0].starts_with("0.47 → ")
  }
}

test "a new wall is built as it's chosen, whether it's added or a replacement" {
  tab = open_tab("/")
  (number, meters, amount) = each((24, "0.910", "0.00 → 0.60"), (7, "1.820", "4.65 → 1.20"))
  select_wall(tab, number)
  tab.type("New joints", "Tenons and nails")
  tab.type("New construction", "Gypsum board")
  expect worth(tab)[..2]
    == ["{amount} kN", "1.10 kN/m × {meters} m × 60% for joints × 100% for decay"]
}

test "a wall that's to be replaced unseen is still to inspect" {
  tab = open_tab("/")
  select_wall(tab, 6)
  tab.click("Replace")
  tab.click("Close W6")
  tab.click("As found")
  expect tab.texts(css(".editor-panel .walls li")) == ["W6 Ground floor"]
}

test "repairing an uninspected wall earns nothing, and replacing it does" {
  tab = open_tab("/")
  select_wall(tab, 6)
  tab.click("Repair")
  expect worth(tab)[0] == "0.00 → 0.00 kN"
  tab.click("Replace")
  expect worth(tab)[0] == "0.00 → 9.46 kN"
  expect tab.count(css(".caveat")) == 0
}

test "keeping the tile roof keeps the old demand" {
  tab = open_tab("/")
  tab.type("Roof after the work", "Keep the clay tile")
  expect card(tab, "upper-x") == ["0.90", "0.021", "Holds 19.21 kN, needs 21.15 kN"]
}

test "a proposal can delete its own walls, but not one that was found" {
  tab = open_tab("/")
  select_wall(tab, 1)
  expect not tab.is_visible("Delete W1")
  select_wall(tab, 24)
  tab.click("Delete W24")
  expect tab.count(css(".plan .wall")) == 16
  tab.click("As found")
  select_wall(tab, 1)
  tab.click("Delete W1")
  expect tab.count(css(".plan .wall")) == 15
}

test "changes can be undone and redone, and outlast a reload" {
  tab = open_tab("/")
  expect tab.is_disabled("Undo")
  select_wall(tab, 1)
  tab.click("Keep")
  expect tab.is_disabled("Undo")
  tab.click("Demolish")
  tab.click("Undo")
  expect worth(tab)[0] == "4.65 kN"
  tab.click("Redo")
  tab.reload()
  expect tab.texts(css(".plan [data-look=removed]")) == ["W1"]
}

test "the keyboard undoes and redoes" {
  tab = open_tab("/")
  select_wall(tab, 1)
  tab.click("Demolish")
  tab.press("ctrl+z")
  expect worth(tab)[0] == "4.65 kN"
  tab.press("ctrl+shift+z")
  expect worth(tab)[0] == "4.65 → 0.00 kN"
}

test "two tabs keep each other's changes, and neither can undo the other's" {
  (first, second) = (open_tab("/"), open_tab("/"))
  select_wall(first, 1)
  select_wall(second, 2)
  first.click("Demolish")
  second.click("Demolish")
  expect first.texts(css(".plan [data-look=removed]")) == ["W1", "W2"]
  expect first.is_disabled("Undo")
  second.click("Undo")
  expect first.texts(css(".plan [data-look=removed]")) == ["W1"]
}
