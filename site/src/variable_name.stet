// A variable's name as markup.
import ./causal/dag { Id }
import ./diagram/direction
import ./document

// Use this for any name that's beside an arrow, or a run of Hebrew or Arabic ones would turn round.
pub view VariableName(id: Id, ...bdi) {<bdi ...>{direction.isolable(document.drawn.name(id))}</bdi>}
