// What to Adjust For: a causal diagram that says which variables a study should adjust for.
import icons { Icon }
import extra/panes { Pane, Panes }
import widgets/dialog
import widgets/toasts
import widgets/tooltips
import ./board/board { Board }
import ./board/inspector { Inspector }
import ./keys
import ./panel/panel { Panel }
import ./toolbar { Toolbar }

const side_by_side = [
  Pane { label: "Diagram", least: 440 },
  Pane { label: "Findings", size: 450, least: 350 },
]

// The style sheets switch at the same width.
const narrow_window = "(max-width: 799px)"

var is_narrow = Window.matches_media(narrow_window)

task follow_window {
  loop {
    await Window.wait_for(["resize"])
    @is_narrow = Window.matches_media(narrow_window)
  }
}

view Page() {
  <div class="app" on.keydown={keys.press(event)}>
    <header>
      <h1><Icon name={icons.waypoints}/>"What to Adjust For"</h1>
      <p class="tagline muted">
        "Draw what you think causes what, and see what could mislead your study."
      </p>
      <Toolbar/>
    </header>
    <main>
      // On a phone, panes would leave both halves too small.
      if @is_narrow {
        <Workspace/>
        <Panel/>
      } else {
        <Panes panes={side_by_side}>
          view pane(index) {
            if index == 0 { <Workspace/> } else { <Panel/> }
          }
        </Panes>
      }
    </main>
    <dialog.ConfirmDialog/>
    <toasts.ToastList/>
    <tooltips.Tooltips/>
  </div>
}

view Workspace() {
  <div class="workspace">
    <Board/>
    <Inspector/>
  </div>
}
