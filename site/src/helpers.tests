// Steps and questions that the page's tests share.
import test_tabs { BrowserTab, TabStorageArea, css, open_blank_tab }

// Animation makes a browser with no GPU slow, so the tests ask for none.
pub fn open_blank_page() -> BrowserTab {
  tab = open_blank_tab()
  tab.set_reduced_motion(true)
  tab
}

pub fn open_page(address: Str = "/") -> BrowserTab {
  tab = open_blank_page()
  tab.visit(address)
  tab
}

pub const storage_area = TabStorageArea.unsent
pub const storage_key = "diagram"

// The page takes this for another tab's change.
pub fn store_diagram(tab: BrowserTab, text: Str) { tab.store(storage_area, storage_key, text) }

pub fn stored_diagram(tab: BrowserTab) -> Text? { tab.stored(storage_area, storage_key) }

pub fn open_diagram(text: Str) -> BrowserTab {
  tab = open_page()
  store_diagram(tab, text)
  tab
}

// A diagram in which x is the cause and y is the outcome.
pub fn open_study(text: Str) -> BrowserTab { open_diagram("x [exposure]; y [outcome]; {text}") }

pub fn node(name: Str) -> Text { css(".node .body[aria-label^='{name},']") }

pub fn arrow(label: Str) -> Text { css(".arrow[aria-label='{label}']") }

pub fn verdict(tab: BrowserTab) -> Text { tab.texts(css(".verdict h2")).join("") }

pub fn suggestions(tab: BrowserTab) -> List<Text> {
  List.filled_by(tab.count(css(".suggestion")), i => {
    tab.texts(css(".suggestion:nth-of-type({i + 1}) .member")).join(" + ")
  })
}

pub fn choose(tab: BrowserTab, example: Str) {
  tab.click("New or example")
  tab.click(example)
}

pub fn apply_text(tab: BrowserTab, text: Str) {
  tab.click("Edit as text")
  tab.type("Diagram text", text)
  tab.click("Apply")
}

// Opens a link to this tab's diagram in a new tab. The saved diagram is blanked first, so that only
// the link can bring it back. The page asks about that unless the diagram is an example.
pub fn follow_copied_link(tab: BrowserTab, is_example: Bool = false) -> BrowserTab {
  tab.click("Copy a link")
  (_, some(fragment)) = (tab.copied() else "").cut('#') else panic("no link was copied")
  choose(tab, "Blank diagram")
  if not is_example { tab.click("Replace") }
  tab.close()
  open_page("/#{fragment}")
}

// The point is in pixels from the target's top left corner.
pub fn click_at(tab: BrowserTab, target: Str, x: F64, y: F64) {
  tab.point_at(target, x, y)
  tab.pointer_down()
  tab.pointer_up()
}
