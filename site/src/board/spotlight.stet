// The part of the diagram that a finding is about. The board dims the rest.
import ../causal/dag { Arrow, Id }
import ../document

pub data Spot { ids: List<Id>, arrows: List<Arrow> = [] }

var lit: Spot? = none

// A change can remove the finding from under the pointer, which then never leaves it.
task clear_after_a_change {
  restart on document.drawn

  clear()
}

pub fn shine(spot: Spot) { @lit = spot }

pub fn clear() { @lit = none }

pub fn dims_variable(id: Id) -> Bool { @lit is some(spot) and not spot.ids.has(id) }

pub fn dims_arrow(arrow: Arrow) -> Bool { @lit is some(spot) and not spot.arrows.has(arrow) }

// A button that lights its spot while it's pointed at or has the focus.
pub view Pointer(spot: Spot, children: view(), ...button) {
  // A button that's removed gets no pointerleave.
  task put_out_on_going {
    restart on spot

    on_exit(() => if @lit == spot { clear() })
    await sleep(forever)
  }

  <button
    type="button"
    class="plain"
    on.pointerenter={shine(spot)}
    on.pointerleave={clear()}
    on.focus={shine(spot)}
    on.blur={clear()}
    on.click={shine(spot)}
    ...
  >
    children()
  </button>
}
