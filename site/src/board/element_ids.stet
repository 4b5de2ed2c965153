// The ids of the board's pieces on the page, by which they're given the focus.
import ../causal/dag { Arrow, Id }

pub fn of_variable(id: Id) -> HtmlName { "node-{id}" }

pub fn of_arrow(arrow: Arrow) -> HtmlName { "arrow-{arrow.from}-{arrow.to}" }
