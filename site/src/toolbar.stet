// The buttons at the top of the page, which act on the whole diagram.
import icons { Icon }
import widgets/menus
import ./diagram/diagram { Diagram }
import ./document
import ./examples/examples { Example }
import ./help { Help }
import ./opening
import ./sharing

pub view Toolbar() {
  var shows_text = false
  var shows_help = false

  <div class="toolbar">
    <Tool label="Undo" disabled={not document.can_undo} on.click={document.undo()}>
      <Icon name={icons.undo_2}/>
    </Tool>
    <Tool label="Redo" disabled={not document.can_redo} on.click={document.redo()}>
      <Icon name={icons.redo_2}/>
    </Tool>
    <NewMenu/>
    <Tool label="Edit as text" on.click={@shows_text = true}><Icon name={icons.code}/></Tool>
    <Tool label="Copy a link" on.click={sharing.copy_link()}><Icon name={icons.link}/></Tool>
    <Tool label="How it works" on.click={@shows_help = true}>
      <Icon name={icons.circle_question_mark}/>
    </Tool>
  </div>
  if @shows_help { <Help on.close={@shows_help = false}/> }
  if @shows_text { <sharing.TextDialog on.close={@shows_text = false}/> }
}

view Tool(label: Str, children: view(), ...button) {
  <button class="ghost icon" aria-label={label} data-tip={label} ...>children()</button>
}

view NewMenu() {
  <menus.Menu class="ghost" aria-label="New or example">
    view label() {
      <Icon name={icons.file_plus}/><span class="wide-only">"New or example"</span>
    }
    <menus.MenuItem on.click={opening.open(Diagram())}>"Blank diagram"</menus.MenuItem>
    <hr/>
    for example in Example.all {
      <menus.MenuItem aria-label={example.title} on.click={opening.open(example.diagram())}>
        <span class="example">{example.title}<small class="muted">{example.lesson}</small></span>
      </menus.MenuItem>
    }
  </menus.Menu>
}
