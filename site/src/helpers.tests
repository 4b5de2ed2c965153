// Steps and questions that the page's tests share.
import test_tabs { BrowserTab, css, open_blank_tab }

// Animation makes a browser with no GPU slow, so the tests ask for none.
pub fn open_page(address: Str = "/") -> BrowserTab {
  tab = open_blank_tab()
  tab.set_reduced_motion(true)
  tab.visit(address)
  tab
}

// A diagram in which x is the cause and y is the outcome.
pub fn open_study(text: Str) -> BrowserTab {
  tab = open_page()
  tab.store(:unsent, "diagram", "x [exposure]; y [outcome]; {text}")
  tab
}

pub fn node(name: Str) -> Text { css(".node .body[aria-label^='{name},']") }

pub fn arrow(label: Str) -> Text { css(".arrow[aria-label='{label}']") }

pub fn verdict(tab: BrowserTab) -> Text { tab.texts(css(".verdict h2")).join("") }

pub fn suggestions(tab: BrowserTab) -> List<Text> {
  List.filled_by(tab.count(css(".suggestion")), i => {
    tab.texts(css(".suggestion:nth-of-type({i + 1}) .member")).join(" + ")
  })
}

pub fn choose(tab: BrowserTab, example: Str) {
  tab.click("New or example")
  tab.click(example)
}

pub fn apply_text(tab: BrowserTab, text: Str) {
  tab.click("Edit as text")
  tab.type("Diagram text", text)
  tab.click("Apply")
}
