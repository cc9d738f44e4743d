// Houses that have a wall that's too short to count. The figures are the owner's.
import test_tabs { BrowserTab, css }
import ../helpers {
  bolted, card, headline, house_with, inspected, new_plywood, north, open_with, reasons, unseen,
}
import ../rules/wall { Origin, Work }

with test_tabs

const passes = "Strong enough and balanced"
const names_w5 = "W5 is too short to count. The real balance may differ."

// The verdict that `part` selects, and then its caveats.
fn said(tab: BrowserTab, part: Str = ".verdict") -> List<Text> {
  tab.texts(css("{part} :is(h2, .caveat)"))
}

// What the report says as found, and after the work.
fn reported(tab: BrowserTab) -> List<List<Text>> {
  tab.click("Report")
  ["first", "last"].map(it => said(tab, part: ".verdict:{it}-child"))
}

test "a replacement's short extension is named under the pass, on screen and in print" {
  replaced = inspected(:lath, work: :replace(bolted(:plywood)))
  tab = open_with(house_with([(north(4550, 1365), replaced), (north(5915, 455), new_plywood)]))
  names_w6 = "W6 is too short to count. The real balance may differ."
  expect said(tab) == [passes, names_w6]
  expect card(tab, "ground-x")[..2] == ["1.17 → 1.40", "0.023 → 0.135"]
  tab.click("As found")
  expect said(tab) == [passes]
  expect reported(tab) == [[passes], [passes, names_w6]]
  tab.set_printing(true)
  expect tab.is_visible(names_w6)
}

test "two new braces that are each too short are both named" {
  brace = Origin.added(bolted(:cross_brace))
  tab = open_with(house_with([(north(2730, 850), brace), (north(3580, 850), brace)]))
  expect said(tab) == [passes, "W5, W6 are too short to count. The real balance may differ."]
  expect card(tab, "ground-x")[..2] == ["1.12", "0.000"]
}

test "a short brace is named only while it stands as a brace" {
  kept: List<Text> = [passes, names_w5]
  gone: List<Text> = [passes]
  (work, after, figures) = each(
    (Work.keep, kept, "1.12, 0.000"),
    (Work.repair, kept, "1.12, 0.000"),
    (Work.remove, gone, "1.12, 0.000"),
    (Work.replace(bolted(:plywood)), gone, "1.12 → 1.29, 0.000 → 0.084"),
  )
  tab = open_with(house_with([(north(4550, 800), inspected(:single_brace, work: work))]))
  expect said(tab) == after and card(tab, "ground-x")[..2].join(", ") == figures
  tab.click("As found")
  expect said(tab) == kept
  expect reported(tab) == [kept, after]
}

test "a short brace is named under other verdicts too, apart from the walls in doubt" {
  brace = (north(4550, 800), inspected(:single_brace))
  tab = open_with(house_with([brace, (north(2730, 1820), new_plywood)]))
  expect said(tab) == ["Stronger, but lopsided", names_w5]

  other = open_with(house_with([brace, (north(6370, each(910, 455)), unseen)]))
  expect said(other) == ["Balance unconfirmed", names_w5]
  expect reasons(other) == ["W6: not fully inspected. Inspect it."]
}
