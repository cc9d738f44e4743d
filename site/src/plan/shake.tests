import test_tabs { BrowserTab, css, open_tab, wait }

with test_tabs

fn motion(tab: BrowserTab) -> Text { tab.attribute(css(".shaking"), "style") else "" }

test "the side with the fewest walls swings furthest, and the plan comes to rest" {
  // The push is 11 units, or 182 mm. With the stiffness to the north, a push to the east turns the
  // floor counterclockwise by 4 × 182 × 1347 / 5142² radians.
  tab = open_tab("/")
  tab.click("Shake east–west")
  expect motion(tab).contains("--twist: -2.12deg") and motion(tab).contains("--east: 11px")
  wait(3s)
  expect tab.count(css(".shaking")) == 0

  // With the stiffness to the west, so does a push to the north, by 4 × 182 × 687 / 5500² radians.
  tab.click("Shake north–south")
  expect motion(tab).contains("--twist: -0.95deg") and motion(tab).contains("--south: -11px")
}
