// Steps and readings that the page tests share.
import test_tabs { BrowserTab, css }

pub fn headline(tab: BrowserTab) -> Text { tab.texts(css(".verdict h2")).join("|") }

pub fn reasons(tab: BrowserTab) -> List<Text> { tab.texts(css(".verdict li")) }

// The score, the balance and the forces on one card, such as "ground-x".
pub fn card(tab: BrowserTab, name: Str) -> List<Text> {
  tab.texts(css("[data-check={name}] :is(.figure, .forces)"))
}

pub fn select_wall(tab: BrowserTab, number: Int) { tab.press_in("Wall W{number}", "enter") }

pub fn worth(tab: BrowserTab) -> List<Text> { tab.texts(css(".worth p")) }

pub fn enter(tab: BrowserTab, field: Str, text: Str) {
  tab.type(field, text)
  tab.press("enter")
}

// Where a wall's two ends are in the drawing.
pub fn wall_ends(tab: BrowserTab, number: Int) -> Text {
  body = css(".plan [data-wall='{number}'] .body")
  at = ["x1", "y1", "x2", "y2"].map(name => tab.attribute(body, name) else "missing")
  "{at[0]},{at[1]} {at[2]},{at[3]}"
}

pub fn problems(tab: BrowserTab) -> List<Text> { tab.texts(css(".problem")) }
