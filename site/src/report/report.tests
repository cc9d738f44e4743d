// The example's figures here were worked out apart from this program, in floating point.
import test_tabs { BrowserTab, css, open_tab }
import ../rules/coefficients { Roof }
import ../rules/house { Point, UpperFloor }
import ../rules/shape { Outline }
import ../rules/wall { Design, Finding, Place, Wall }
import ../testing/houses {
  cut, overbraced_house, sound_house, sound_house_less, sound_plywood, two_ls,
}
import ../testing/readings { headline, reasons, rows }
import ../testing/steps { open_at, open_example_at, open_with, select_wall }

with test_tabs

fn marked_as_failing(tab: BrowserTab, title: Str) -> List<Text> {
  tab.texts(css("table[aria-label='{title}'] .problem"))
}

test "the report has the verdicts and the figures for before and after" {
  tab = open_example_at("Report")
  expect headline(tab) == "Balanced, but too weak|Stronger, but lopsided"
  expect rows(tab, "Strength and balance") == [
    "Ground floor, east–west | Before | Weak | 23.84 | 100% | 49.96 | 0.47 | 0.125",
    "Ground floor, east–west | After | Weak, lopsided | 48.81 | 81% | 44.85 | 0.88 | 0.262",
    "Ground floor, north–south | Before | Weak | 38.58 | 100% | 49.96 | 0.77 | 0.123",
    "Ground floor, north–south | After | Passes | 45.57 | 100% | 44.85 | 1.01 | 0.125",
    "Upper floor, east–west | Before | Weak | 19.21 | 100% | 21.15 | 0.90 | 0.021",
    "Upper floor, east–west | After | Passes | 19.21 | 100% | 17.26 | 1.11 | 0.021",
    "Upper floor, north–south | Before | Weak | 18.63 | 100% | 21.15 | 0.88 | 0.000",
    "Upper floor, north–south | After | Passes | 18.63 | 100% | 17.26 | 1.08 | 0.000",
  ]
  expect tab.texts(css("table[aria-label='Strength and balance'] tr:nth-child(2) .problem"))
    == ["Weak, lopsided", "0.88", "0.262"]
}

test "a row that's strong enough but over the balance limit doesn't pass" {
  tab = open_with(overbraced_house())
  tab.click("Report")
  expect headline(tab) == "Strong enough and balanced|Stronger, but lopsided"
  expect rows(tab, "Strength and balance") == [
    "Ground floor, east–west | Before | Passes | 28.39 | 100% | 25.18 | 1.12 | 0.000",
    "Ground floor, east–west | After | Lopsided | 37.85 | 96% | 25.18 | 1.44 | 0.173",
    "Ground floor, north–south | Before | Passes | 28.39 | 100% | 25.18 | 1.12 | 0.000",
    "Ground floor, north–south | After | Passes | 28.39 | 100% | 25.18 | 1.12 | 0.000",
  ]
  expect marked_as_failing(tab, "Strength and balance") == ["Lopsided", "0.173"]
  expect marked_as_failing(tab, "How the balance was found") == ["0.173"]
  expect tab.texts(css(".work :is(p, li)")) == ["W5: Build in plywood, hold-down bolts"]
}

test "the report shows its working" {
  tab = open_example_at("Report")
  expect rows(tab, "How the balance was found") == [
    "Ground floor, east–west | Before | 3,572 | 4,046 | 3,245 | 801 | 6,460 | 0.125",
    "Ground floor, east–west | After | 7,828 | 4,092 | 5,439 | 1,347 | 5,142 | 0.262",
    "Ground floor, north–south | Before | 5,794 | 5,613 | 4,994 | 619 | 5,072 | 0.123",
    "Ground floor, north–south | After | 6,842 | 5,682 | 4,995 | 687 | 5,500 | 0.125",
    "Upper floor, east–west | Before | 2,880 | 2,730 | 2,813 | 83 | 4,134 | 0.021",
    "Upper floor, east–west | After | 2,880 | 2,730 | 2,813 | 83 | 4,134 | 0.021",
    "Upper floor, north–south | Before | 2,794 | 3,640 | 3,640 | 0 | 4,197 | 0.000",
    "Upper floor, north–south | After | 2,794 | 3,640 | 3,640 | 0 | 4,197 | 0.000",
  ]
  expect rows(tab, "How the areas were found") == [
    "Ground floor | Rectangle | 10,010 | 7,280 | – | – | 72,872,800 | 72.87",
    "Upper floor | Rectangle | 7,280 | 5,460 | – | – | 39,748,800 | 39.75",
  ]
  expect rows(tab, "How the demand was found") == [
    "Ground floor | Before | Clay tile | 249.76 | 0.20 | 1.00 | 1.00 | 49.96",
    "Ground floor | After | Metal or slate | 224.25 | 0.20 | 1.00 | 1.00 | 44.85",
    "Upper floor | Before | Clay tile | 75.53 | 0.28 | 1.00 | 1.00 | 21.15",
    "Upper floor | After | Metal or slate | 61.62 | 0.28 | 1.00 | 1.00 | 17.26",
  ]
}

test "the report lists each cut-out, and has the areas that the weights come from" {
  tab = open_with(two_ls())
  tab.click("Report")
  expect tab.texts(css(".paper header dd"))[3..5]
    == ["9,100 × 7,280 mm less 1 cut-out, 56.31 m²", "7,280 × 5,460 mm less 1 cut-out, 29.81 m²"]
  expect rows(tab, "How the areas were found") == [
    "Ground floor | Rectangle | 9,100 | 7,280 | – | – | 66,248,000 | 66.25",
    "Ground floor | Cut-out C1 | 3,640 | 2,730 | 5,460 | 4,550 | −9,937,200 | −9.94",
    "Ground floor | What's left | – | – | – | – | 56,310,800 | 56.31",
    "Upper floor | Rectangle | 7,280 | 5,460 | – | – | 39,748,800 | 39.75",
    "Upper floor | Cut-out C1 | 3,640 | 2,730 | 3,640 | 2,730 | −9,937,200 | −9.94",
    "Upper floor | What's left | – | – | – | – | 29,811,600 | 29.81",
  ]

  // 56.3108 × 1.9 + 29.8116 × 2.8, and 29.8116 × 1.9.
  expect rows(tab, "How the demand was found").filter(row => row.contains("Before")) == [
    "Ground floor | Before | Clay tile | 190.47 | 0.20 | 1.00 | 1.00 | 38.10",
    "Upper floor | Before | Clay tile | 56.65 | 0.28 | 1.00 | 1.00 | 15.87",
  ]
  expect tab.has_text(
    css(".paper"),
    "its area × (the roof + 0.60 kN/m² of wall tops). The ground floor also carries any upper floor's area × 2.80 kN/m².",
  )
  expect tab.has_text(css(".paper"), "It takes each floor to be rigid, whatever its shape")
}

// Each floor's is from the south, before and after the work, and then from the west.
fn centers_of_weight(tab: BrowserTab) -> List<Text> {
  rows(tab, "How the balance was found").map(row => Text(row.split_text(" | ").list()[3]))
}

test "the report has the center of weight of the true shape" {
  tab = open_at("Report", sound_house_less([cut(5460, 4550, 3640, 2730)]))
  expect centers_of_weight(tab) == ["2,821", "2,821", "3,458", "3,458"]
}

test "the report has each rounding of the center under an upper floor" {
  // Unrounded, the two rectangles' center is 4,264.67 from the west.
  (has_cut_out, from_south, from_west) = each((false, "3,260", "4,264"), (true, "3,207", "4,260"))
  var survey = if has_cut_out {
    sound_house_less([cut(1820, 910, 3640, 6370)])
  } else {
    sound_house()
  }

  upper = UpperFloor {
    outline: Outline { width: 5915, depth: 5460 },
    corner: Point { x: 910, y: 0 },
  }

  survey.change_house(House { ..survey.house, upper })
  expect centers_of_weight(open_at("Report", survey))
    == [from_south, from_south, from_west, from_west, "2,730", "2,730", "2,957", "2,957"]
}

test "a wide house's center of stiffness is shown where it is" {
  var survey = sound_house()
  survey.change_house(House { ..survey.house, ground: Outline { width: 21_840, depth: 7280 } })
  east = survey.wall(4) else panic("the house has four walls")
  survey.change_wall(Wall { ..east, place: Place { ..east.place, line: 21_840 } })
  tab = open_with(survey)
  expect tab.attribute(css(".plan .stiffness"), "transform")
    == tab.attribute(css(".plan .weight"), "transform")

  // 2 × 0.15 × 11,511, at a scale of 604 / 21,840
  expect tab.attribute(css(".plan .zone"), "width") == "95.5"

  tab.click("Report")
  expect rows(tab, "How the balance was found")[2..] == ["Before", "After"].map(
    stage => "Ground floor, north–south | {stage} | 4,694 | 10,920 | 10,920 | 0 | 11,511 | 0.000"
  )
}

// No standard says what these should be. They're written out so that none can change by accident.
test "the report prints the sample coefficients" {
  tab = open_example_at("Report")
  expect rows(tab, "Sample coefficients") == [
    "Lath and plaster | 0.80 | 130 | 600",
    "Gypsum board | 1.10 | 200 | 600",
    "Mud wall | 2.40 | 360 | 600",
    "Single brace | 3.20 | 480 | 900",
    "Cross brace | 6.40 | 960 | 900",
    "Plywood | 5.20 | 860 | 600",
    "Double plywood | 10.00 | 1,720 | 600",
  ]
  expect tab.is_visible(
    "Joints: hold-down bolts 100%, steel plates 80%, tenons and nails 60%. Decay: sound 100%, some decay 70%, severe decay 30%. Both scale a wall's strength and its stiffness."
  )
  expect tab.is_visible(
    "Roofs, in kN/m² of floor: metal or slate 0.95, clay tile 1.30, tile on a mud bed 2.40. The walls under a roof add 0.60, and an upper floor adds 2.80 to the floor below."
  )
}

test "the report has the factors of the zone and the soil that were chosen" {
  tab = open_with(sound_house())
  (zone, soil, figures) = each(
    ("Z = 0.9", "Very soft", "0.90 | 1.50 | 33.99"),
    ("Z = 0.8", "Ordinary", "0.80 | 1.00 | 20.14"),
    ("Z = 0.7", "Very soft", "0.70 | 1.50 | 26.44"),
  )
  tab.click("House")
  tab.type("Seismic zone", zone)
  tab.type("Soil", soil)
  tab.click("Report")
  expect rows(tab, "How the demand was found")
    == ["Before", "After"].map(it => "Ground floor | {it} | Clay tile | 125.88 | 0.20 | {figures}")
}

test "the report lists the work, what wasn't seen, and each wall once" {
  tab = open_example_at("Report")
  expect tab.texts(css(".work li")) == [
    "Roof: Replace clay tile with metal or slate",
    "W7, W8, W9: Replace with plywood, hold-down bolts",
    "W11, W16: Repair, and fit hold-down bolts",
    "W24: Build in plywood, hold-down bolts",
  ]
  expect tab.is_visible("Not fully inspected, and given no strength as found: W6.")
  expect rows(tab, "Wall schedule").size == 24
  expect rows(tab, "Wall schedule")[23]
    .ends_with("No wall | Build in plywood, hold-down bolts | 910 | 0.00 | 4.73")
  plans = ["Ground floor before", "Ground floor after", "Upper floor before", "Upper floor after"]
  expect plans.map(name => tab.count(css("[aria-label='{name} the work'] .wall"))) == [16, 17, 7, 7]
}

test "a wall that's replaced unseen is still listed as uninspected" {
  tab = open_tab("/")
  select_wall(tab, 6)
  tab.click("Replace")
  tab.click("Report")
  expect tab.is_visible("Not fully inspected, and given no strength as found: W6.")
  expect tab.count(css(".caveat")) == 1
}

test "the report says that every wall was inspected only if that's so" {
  var survey = Survey(sound_house().house)
  (finding, remark) = each(
    (sound_plywood, "Every existing wall that's listed was inspected."),
    (Finding {}, "Not fully inspected, and given no strength as found: W1."),
  )
  place = Place { level: :ground, axis: :x, line: 0, start: 0, length: 910 }
  _ = survey.add_wall(place, :existing(finding, :keep))
  tab = open_with(survey)
  tab.click("Report")
  expect tab.texts(css(".remarks p")) == [remark]
}

test "the report says that there's no work only if there's none" {
  var survey = sound_house()
  new_roof: Roof? = each(none, some(Roof.tile), some(Roof.light))
  survey.change_house(House { ..survey.house, new_roof })
  tab = open_with(survey)
  tab.click("Report")
  expect tab.texts(css(".work :is(p, li)"))
    == [if new_roof == :light { "Roof: Replace clay tile with metal or slate" } else { "None." }]
}

test "a floor with no bracing, or nothing to resist a twist, is never given a ratio" {
  var survey = Survey(sound_house().house)
  place = Place { level: :ground, axis: :x, line: 3640, start: 0, length: 9100 }
  _ = survey.add_wall(place, :added(Design { construction: :plywood, joints: :hold_downs }))
  tab = open_with(survey)
  expect reasons(tab) == [
    "Ground floor, east–west: almost nothing resists a twist.",
    "Ground floor, north–south: no wall counts as bracing.",
  ]
  for name in ["ground-x", "ground-y"] {
    expect tab.attribute(css("[data-check={name}] .gauge:nth-of-type(2) .fill"), "style")
      == "width: 100%;"
  }

  tab.click("Report")
  expect marked_as_failing(tab, "How the balance was found")
    == ["unbraced", "over 9.999", "unbraced", "unbraced"]
}

test "the heading follows the form, and typing is undone in one step" {
  tab = open_tab("/")
  select_wall(tab, 1)
  tab.click("Demolish")
  tab.click("Report")
  tab.type("Name of the house", "Sato residence")
  tab.type("Surveyed by", "K. Mori")
  tab.type("Surveyed on", "2027-01-09")
  expect tab.texts(css(".paper header :is(h2, dd)")) == [
    "Sato residence",
    "Kamakura, Kanagawa",
    "K. Mori",
    "Jan 9, 2027",
    "10,010 × 7,280 mm, 72.87 m²",
    "7,280 × 5,460 mm, 39.75 m²",
    "2,730 from west, 1,820 from south",
  ]

  tab.click("Undo")
  expect tab.texts(css(".paper header h2")) == ["Example house"]
  expect tab.is_visible("W1: Demolish")
}

test "the address and the notes reach the engineer" {
  tab = open_example_at("Report")
  tab.type("Address", "Zushi, Kanagawa")
  tab.type("Notes", "The sill under W9 is soft.")
  expect tab.texts(css(".paper header dd"))[0] == "Zushi, Kanagawa"
  expect tab.texts(css(".remarks .notes")) == ["The sill under W9 is soft."]
}

test "no row of the example's schedule takes over two lines, and at 900 pixels it needn't scroll" {
  tab = open_example_at("Report")
  width = each(390, 900, 1024, 1280)
  tab.resize(width, 800)

  // W6's row has one line. A third would more than double that height.
  heights = tab.bounding_boxes(css(".long tbody tr")).map(row => row.height)
  expect heights.size == 24 and heights.all(height => height < 2.0 * heights[5])
  if width is 900 | 1280 {
    (sheet, last) = (tab.bounding_box(css(".paper")), tab.bounding_box(css(".long th:last-child")))
    expect last.x + last.width < sheet.x + sheet.width - 20.0
  }
}

test "every word of the report is printed" {
  tab = open_example_at("Report")
  on_screen = tab.texts(css(".paper"))
  tab.set_printing(true)
  expect tab.texts(css(".paper")) == on_screen
}

test "only the report is printed" {
  tab = open_example_at("Report")
  expect tab.is_visible("Print or save as PDF") and tab.is_visible("Undo")
  tab.set_printing(true)
  expect not tab.is_visible("Print or save as PDF") and not tab.is_visible("Undo")
  expect tab.is_visible("Engineer's review")

  // The masthead's flag isn't printed, so the warnings have to be on the paper itself.
  expect headline(tab) == "Balanced, but too weak|Stronger, but lopsided"
  expect tab.count(css(".verdict .caveat")) == 2 and tab.is_visible("Weak, lopsided")
}
