// Getting a diagram in and out of the page, as a link or as text.
import browser
import router
import extra/code_view
import widgets/dialog
import widgets/toasts
import ./document
import ./notation/builder { Counts }
import ./notation/reader
import ./notation/tokens { Unreadable }
import ./notation/writer
import ./opening

task open_linked_diagram {
  restart on router.fragment()

  text = router.fragment()
  if not text.starts_with("dag") { return }

  // Left in the address, the link would replace her later changes at the next reload.
  router.replace("#")

  linked = reader.parse_link(text) catch problem {
    toasts.show(
      "That link's diagram can't be opened. {problem.message}",
      kind: :error,
      duration: 0s,
    )
    return
  }

  opening.open(linked)
}

pub action copy_link() {
  skip if running

  (page_address, _) = router.url.cut('#')
  link = "{window.origin}{page_address}#{writer.write(document.drawn).percent_encode()}"
  if await Clipboard.write(link) {
    toasts.show("Copied a link that holds the whole diagram.", kind: :success)
  } else {
    toasts.show(
      "This browser wouldn't copy the link. You can share the diagram's text instead.",
      kind: :error,
    )
  }
}

type Reading = readable(Counts) | unreadable(Unreadable)

fn reading_of(text: Str) -> Reading {
  :readable(reader.count(text) catch problem { return :unreadable(problem) })
}

pub view TextDialog(on.close) {
  var original = writer.write(document.drawn)
  var text = writer.write(document.drawn)
  live reading = reading_of(@text)
  live is_edited = @text != @original

  task guard_edits {
    run while @is_edited

    await router.ask_before_leaving("Leave without applying the text?")
  }

  action apply() {
    skip if running

    edited = reader.parse(@text) catch _ { return }
    if writer.write(document.drawn) != @original {
      is_agreed = await dialog.confirm(
        "Replace the newer diagram?",
        detail: "It has changed since you opened this text, perhaps in another tab.",
        accept: "Replace",
        decline: "Go back",
      )
      if not is_agreed { return }
    }

    document.open(edited)
    await on.close()
  }

  // Escape is also how the keyboard gets out of the field, so it mustn't throw her edits away.
  <dialog.AlertDialog
    class="text"
    aria-label="The diagram as text"
    on.close={if not @is_edited { on.close() }}
  >
    <h2>"The diagram as text"</h2>
    <p class="muted">
      "This is DAGitty's notation. Write arrows such as " <code>`Age -> "Sleep length"`</code>
      ". If any variable has no position, they're all arranged for you."
      <span class="wide-only">" To leave the field, press Escape and then Tab."</span>
    </p>
    <code_view.CodeField aria-label="Diagram text" value={edit @text}/>
    <p role="status" class.danger={@reading is :unreadable(_)}>
      match @reading {
        :readable(counts) => {
          "{counts.variables.with_noun("variable", "variables")} and "
          "{counts.arrows.with_noun("arrow", "arrows")}"
        }
        :unreadable(problem) => "Line {problem.line}: {problem.message}"
      }
    </p>
    <footer class="row">
      <button class="end" on.click={on.close()}>"Cancel"</button>
      <button class="primary" disabled={@reading is :unreadable(_)} on.click={apply()}>
        "Apply"
      </button>
    </footer>
  </dialog.AlertDialog>
}
