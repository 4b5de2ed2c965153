// Puts another diagram in the place of the one that's open.
import widgets/dialog
import ./diagram/diagram { Diagram }
import ./document
import ./examples/examples

// Only one diagram is saved, so this asks before it replaces her own work.
pub action open(other: Diagram) {
  restart if running

  is_own_work = not document.drawn.variables.is_empty() and not examples.includes(document.drawn)
  if is_own_work and other != document.drawn {
    is_agreed = await dialog.confirm(
      "Replace your diagram?",
      detail: "This browser keeps just one. Undo can bring yours back, but not after a reload, "
        + "a change in another tab, or {document.max_undo_steps} more steps.",
      accept: "Replace",
    )
    if not is_agreed { return }
  }

  document.open(other)
}
