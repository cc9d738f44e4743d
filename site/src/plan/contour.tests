import random
import test_tabs { css }
import ../testing/floor_model { is_floor }
import ../testing/generators { random_outline }
import ../testing/houses { two_ls }
import ../testing/steps { open_with }

// A point is inside a closed path if a ray to the east crosses it an odd number of times.
fn encloses(path: [(Int, Int)], x: Int, y: Int) -> Bool {
  var crossings = 0
  for i, from in path {
    to = path[(i + 1) % path.size]
    expect (from.0 == to.0) != (from.1 == to.1)
    if from.0 > x and (from.1 < y) != (to.1 < y) { crossings += 1 }
  }

  crossings % 2 == 1
}

test "the contour encloses just the floor, and the grid keeps to it" {
  var rng = random.new(1), most = 0
  for _ in 0..300 {
    outline = random_outline(edit rng, 16)
    most = max(most, outline.cut_outs.size)
    path = corners(outline)
    for x in 0..=outline.width by 455 {
      for y in 0..=outline.depth by 455 {
        is_on = is_floor(outline, x + 1, y + 1)
        expect encloses(path, x + 1, y + 1) == is_on
        expect stretches(outline, :x, y).any(it => it.0 <= x < it.1)
          == (is_on or is_floor(outline, x + 1, y - 1))
        expect stretches(outline, :y, x).any(it => it.0 <= y < it.1)
          == (is_on or is_floor(outline, x - 1, y + 1))
      }
    }
  }

  expect most == 6
}

test "every plan has the true shape of its floor and of the other one" with test_tabs {
  // The scale is 456 / 7,280, and the southwest corner is at (95, 494).
  ground = "95,494 665,494 665,209 437,209 437,38 95,38"
  upper = "209,380 665,380 665,209 437,209 437,38 209,38"
  tab = open_with(two_ls())
  for step in ["House", "As found", "Proposal"] {
    tab.click(step)
    for (name, own, other) in [("Upper floor", upper, ground), ("Ground floor", ground, upper)] {
      tab.click(name)
      expect tab.attribute(css(".plan .floor"), "points") == own
      expect tab.attribute(css(".plan .other-floor"), "points") == other
      expect tab.texts(css(".plan .cut-out")) == ["C1"]
    }
  }

  // These are the grid's top line and its east one.
  expect tab.attribute(css(".grid line[y1='38'][y2='38']"), "x2") == "437"
  expect tab.attribute(css(".grid line[x1='665'][x2='665']"), "y2") == "209"

  tab.click("Shake east–west")
  expect tab.attribute(css(".ceiling"), "points") == ground

  tab.click("Report")
  for (name, own, other) in [("Upper floor", upper, ground), ("Ground floor", ground, upper)] {
    for stage in ["before", "after"] {
      plan = "[aria-label='{name} {stage} the work']"
      expect tab.attribute(css("{plan} .floor"), "points") == own
      expect tab.attribute(css("{plan} .other-floor"), "points") == other
    }
  }
}
