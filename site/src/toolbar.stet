// The buttons at the top of the page, which act on the whole diagram.
import icons { Icon }
import widgets/menus
import ./diagram/diagram { Diagram }
import ./document
import ./examples/examples { Example }
import ./opening

pub view Toolbar() {
  <div class="toolbar">
    <button
      class="ghost icon"
      aria-label="Undo"
      data-tip="Undo"
      disabled={not document.can_undo}
      on.click={document.undo()}
    >
      <Icon name={icons.undo_2}/>
    </button>
    <button
      class="ghost icon"
      aria-label="Redo"
      data-tip="Redo"
      disabled={not document.can_redo}
      on.click={document.redo()}
    >
      <Icon name={icons.redo_2}/>
    </button>
    <NewMenu/>
  </div>
}

view NewMenu() {
  <menus.Menu class="ghost" aria-label="New or example">
    view label() {
      <Icon name={icons.file_plus}/><span class="wide-only">"New or example"</span>
    }
    <menus.MenuItem on.click={opening.open(Diagram())}>"Blank diagram"</menus.MenuItem>
    <hr/>
    for example in Example.all {
      <menus.MenuItem aria-label={example.title} on.click={opening.open(example.diagram())}>
        <span class="example">{example.title}<small class="muted">{example.lesson}</small></span>
      </menus.MenuItem>
    }
  </menus.Menu>
}
