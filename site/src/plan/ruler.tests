import test_tabs { BrowserTab, css }
import ../rules/house { House }
import ../rules/shape { Outline }
import ../rules/survey { Survey }
import ../testing/houses { sound_house }
import ../testing/steps { open_with }

test "a ruler leaves out a mark that would crowd its end" {
  own = Frame(House { ground: Outline { width: 5000, depth: 4560 } }, :ground)
  expect along_the_south(own, own).map(mark => mark.at) == [0, 910, 1820, 2730, 3640, 5000]
}

test "the rulers name both ends, and the grid lines that there's room for" with test_tabs {
  (across, up, along_the_south, up_the_west) = each(
    (9100, 7280, "0 1820 3640 5460 7280 9100", "0 1820 3640 5460 7280"),
    (17_800, 10_920, "0 2730 5460 8190 10920 13650 17800", "0 2730 5460 8190 10920"),
    (30_000, 30_000, "0 4550 9100 13650 18200 22750 30000", "0 4550 9100 13650 18200 22750 30000"),
  )
  var survey = sound_house()
  survey.change_house(House { ..survey.house, ground: Outline { width: across, depth: up } })
  tab = open_with(survey)
  expect tab.texts(css(".ruler [text-anchor=middle]")).join(" ") == along_the_south
  expect tab.texts(css(".ruler [text-anchor=end]")).join(" ") == up_the_west
}

// Each figure is within its plan, and clear of the others.
fn expect_whole_figures(tab: BrowserTab, plan: Str) {
  edge = tab.bounding_box(css(plan))
  figures = tab.bounding_boxes(css("{plan} .ruler text"))
  expect figures.size >= 4
  for i, it in figures {
    expect edge.x <= it.x and it.x + it.width <= edge.x + edge.width
    expect edge.y <= it.y and it.y + it.height <= edge.y + edge.height
    expect not figures[..i].any(other => other.overlaps(it))
  }
}

fn expect_whole_figures_everywhere(outline: Outline) {
  tab = open_with(Survey(House { ground: outline }))
  tab.resize(390, 800)
  expect_whole_figures(tab, ".plan")
  tab.resize(1280, 800)
  tab.click("Report")
  for is_printing in [false, true] {
    tab.set_printing(is_printing)
    expect_whole_figures(tab, "figure:first-child .plan")
  }
}

test "a deep house's ruler has whole figures" with test_tabs {
  (across, up) = each((14_560, 10_920), (30_000, 30_000))
  expect_whole_figures_everywhere(Outline { width: across, depth: up })
}

test "so has any floor's, however wide or deep" with test_tabs {
  (across, up) = (each(1820, 9999, 17_800, 28_000), each(1820, 9999, 10_000, 30_000))
  expect_whole_figures_everywhere(Outline { width: across, depth: up })
}
