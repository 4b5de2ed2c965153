// The diagram that's open.
import ./causal/dag { Id }
import ./diagram/diagram { Role }
import ./examples/examples { Example }

pub var drawn = Example.sleep.diagram()

pub fn adjust_for(set: [Id]) { @drawn.adjust_for(set) }

pub fn set_role(id: Id, role: Role) { @drawn.set_role(id, role) }
