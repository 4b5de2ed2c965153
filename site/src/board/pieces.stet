// The variables and arrows on the board.
import ../causal/dag { Arrow, Id }
import ../diagram/diagram { Variable }
import ../diagram/point { Point }
import ../diagram/shapes { Curve, Tile }
import ../document
import ../findings
import ./editor
import ./element_ids
import ./pointer
import ./spotlight

// Whether this key presses a button. If so, the browser mustn't also use it to scroll.
fn takes_press(event: KeyEvent) -> Bool {
  if event.key is not "Enter" | " " { return false }
  event.prevent_default()
  true
}

pub view Link(arrow: Arrow, curve: Curve) {
  is_misleading = findings.misleading_arrows.has(arrow)

  <g
    id={element_ids.of_arrow(arrow)}
    class="arrow"
    class.causal={findings.causal_arrows.has(arrow)}
    class.misleading={is_misleading}
    class.dimmed={spotlight.dims_arrow(arrow)}
    class.active={editor.active == :arrow(arrow)}
    role="button"
    tabindex="0"
    on.pointerdown={pointer.grab(:arrow(arrow), event)}
    on.keydown={if takes_press(event) { editor.activate(:arrow(arrow)) }}
    aria-label={document.drawn.names([arrow.from, arrow.to]).join(" → ")}
  >
    <path class="halo" d={curve.line()}/>
    <path class="line" d={curve.line()}/>
    if is_misleading { <path class="leak" d={curve.line()}/> }
    <path class="head" d={curve.head()}/>
  </g>
}

pub view DraftArrow(draft: pointer.Draft, tiles: Map<Id, Tile>) {
  tail = tiles.get(draft.from) else return
  head = if draft.over is some(id) and tiles.get(id) is some(tile) {
    tile
  } else {
    Tile { center: draft.tip }
  }

  curve = shapes.between(tail, head)
  is_circular = draft.over is some(id) and document.drawn.graph.ancestors([draft.from]).has(id)

  <g class="draft" class.refused={is_circular}>
    <path class="line" d={curve.line()}/>
    <path class="head" d={curve.head()}/>
    if is_circular {
      <text x={head.center.x} y={head.center.y - head.height / 2.0 - 16.0}>
        "That would be circular"
      </text>
    }
  </g>
}

table step_for(key: Str) -> Point? {
  "ArrowLeft"  => Point { x: -15.0 }
  "ArrowRight" => Point { x: 15.0 }
  "ArrowUp"    => Point { y: -15.0 }
  "ArrowDown"  => Point { y: 15.0 }
  else         => none
}

fn press_on_variable(id: Id, event: KeyEvent) {
  if takes_press(event) { editor.pick(id) }
  step = step_for(event.key) else return
  event.prevent_default()
  editor.nudge(id, step)
}

pub view Node(id: Id, variable: Variable, tile: Tile) {
  <g
    class="node is-{variable.role.name}"
    class.dimmed={spotlight.dims_variable(id)}
    class.active={
      editor.active is :variable(active) | :tail(active) | :merging(active) and active == id
    }
    transform="translate({tile.center.x} {tile.center.y})"
  >
    <Outline class="ring" tile={tile} is_square={variable.role == :adjusted} gap={5.0}/>
    <g
      id={element_ids.of_variable(id)}
      class="body"
      aria-label="{variable.name}, {variable.role.spoken}"
      role="button"
      tabindex="0"
      on.pointerdown={pointer.grab(:variable(id), event)}
      on.keydown={press_on_variable(id, event)}
    >
      <Outline tile={tile} is_square={variable.role == :adjusted}/>
      if variable.role == :selected { <Outline tile={tile} is_square={false} gap={-4.0}/> }
      top = 11.0 - tile.height / 2.0
      if variable.role.caption is some(caption) {
        <text class="role" y={top + 5.0}>{caption}</text>
      }
      name_top = if variable.role.caption is none { top } else { top + shapes.caption_height }
      for i, line in tile.lines key i {
        <text y={name_top + (F64(i) + 0.5) * shapes.line_height}>{line}</text>
      }
    </g>
    // The handle overlaps the variable, so a tap that's meant to cancel a merge could start an
    // arrow.
    if editor.active != :merging(id) {
      <g
        id="handle-{id}"
        class="handle"
        aria-hidden="true"
        on.pointerdown={pointer.grab(:handle(id), event)}
      >
        <circle class="reach" cx={tile.width / 2.0 + 8.0} r="19"/>
        <circle class="dot" cx={tile.width / 2.0} r="8"/>
      </g>
    }
  </g>
}

// By convention, a variable that's adjusted for is drawn in a square box.
view Outline(tile: Tile, is_square: Bool, gap: F64 = 0.0, ...rect) {
  <rect
    x={-tile.width / 2.0 - gap}
    y={-tile.height / 2.0 - gap}
    width={tile.width + 2.0 * gap}
    height={tile.height + 2.0 * gap}
    rx={gap + if is_square { 2.0 } else { 16.0 }}
    ...
  />
}
