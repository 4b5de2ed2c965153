// Steps and questions that the page's tests share.
import test_tabs { css }

pub fn node(name: Str) -> Text { css(".node .body[aria-label^='{name},']") }

pub fn arrow(label: Str) -> Text { css(".arrow[aria-label='{label}']") }
