// The drawing of the diagram.
import icons { Icon }
import page
import extra/gestures
import extra/zoomable/buttons
import ../diagram/shapes
import ../document
import ./camera
import ./editor
import ./pieces { DraftArrow, Link, Node }
import ./pointer

pub view Board() {
  live tiles = shapes.tiles(document.drawn)
  live curves = document.drawn.graph.arrows.map(arrow => (arrow, shapes.route(@tiles, arrow)))

  task measure {
    await page.watch_rect("#board", found => {
      if found is some(rect) { camera.resize(rect.width, rect.height) }
    })
  }

  <Tools/>
  <div class="board">
    if document.drawn.variables.is_empty() {
      <p class="invitation">"Double-click anywhere to add a variable."</p>
    }
    <svg
      id="board"
      role="group"
      aria-label="Causal diagram"
      tabindex="0"
      on.keydown={camera.press(event)}
      class.picking={editor.active is :tail(_) | :merging(_)}
      on.pointerdown={pointer.press(event)}
      on.pointermove={pointer.move(event)}
      on.pointerup={pointer.lift(event)}
      // Activating can scroll a control under her finger, and the click that follows would press
      // it.
      on.touchend={if editor.active is not :nothing { event.prevent_default() }}
      on.pointercancel={pointer.cancel(event)}
      on.wheel.prevent={camera.follow(gestures.wheel(event))}
    >
      <g transform="translate({camera.place.x} {camera.place.y}) scale({camera.place.scale})">
        for (arrow, curve) in @curves key "{arrow.from} {arrow.to}" {
          <Link arrow={arrow} curve={curve}/>
        }
        for id, variable in document.drawn.variables key id {
          <Node id={id} variable={variable} tile={@tiles[id]}/>
        }
        if pointer.draft is some(draft) { <DraftArrow draft={draft} tiles={@tiles}/> }
      </g>
    </svg>
  </div>
}

view Tools() {
  <div class="tools row">
    <button class="primary" on.click={editor.add_variable(camera.middle)}>
      <Icon name={icons.plus}/>"Add a variable"
    </button>
    <button
      class="ghost"
      aria-label="Arrange"
      disabled={document.drawn.variables.size < 2}
      on.click={editor.arrange()}
    >
      <Icon name={icons.network}/><span class="wide-only">"Arrange"</span>
    </button>
    <buttons.Buttons
      can_zoom_in={camera.can_zoom_in}
      can_zoom_out={true}
      on.zoom={if value == 0.0 { camera.fit() } else { camera.zoom(value.sqrt()) }}
    />
  </div>
}
