// What the page tests read back from the page.
import test_tabs { BrowserTab, css }

pub const passing_headline = "Strong enough and balanced"

pub fn headline(tab: BrowserTab) -> Text { tab.texts(css(".verdict h2")).join("|") }

pub fn reasons(tab: BrowserTab) -> List<Text> { tab.texts(css(".verdict li")) }

pub fn caveats(tab: BrowserTab) -> List<Text> { tab.texts(css(".caveat")) }

pub fn flag(tab: BrowserTab) -> List<Text> { tab.texts(css(".masthead .flag")) }

// The score, the balance and the forces on one card, such as "ground-x".
pub fn card(tab: BrowserTab, name: Str) -> List<Text> {
  tab.texts(css("[data-check={name}] :is(.figure, .forces)"))
}

pub fn worth(tab: BrowserTab) -> List<Text> { tab.texts(css(".worth p")) }

// Where a wall's two ends are in the drawing.
pub fn wall_ends(tab: BrowserTab, number: Int) -> Text {
  body = css(".plan [data-wall='{number}'] .body")
  at = ["x1", "y1", "x2", "y2"].map(name => tab.attribute(body, name) else "missing")
  "{at[0]},{at[1]} {at[2]},{at[3]}"
}

pub fn problems(tab: BrowserTab) -> List<Text> { tab.texts(css(".problem")) }

pub fn notices(tab: BrowserTab) -> List<Text> { tab.texts(css(".toast")) }

// The rows of one of the report's tables, with a bar between cells.
pub fn rows(tab: BrowserTab, title: Str) -> List<Text> {
  table = "table[aria-label='{title}']"
  columns = tab.count(css("{table} thead th"))
  var found = List<Text>()
  for cells in tab.texts(css("{table} tbody td")).chunks(columns) { found.push(cells.join(" | ")) }
  found
}

pub fn cut_out_figures(tab: BrowserTab, name: Str) -> List<Text> {
  ["Width", "Depth", "From west", "From south"].map(field => tab.value("{field} of {name}"))
}

pub fn areas(tab: BrowserTab) -> List<Text> { tab.texts(css("#floors h3 small")) }
