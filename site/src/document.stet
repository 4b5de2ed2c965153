// The diagram that's open.
import ./examples/examples { Example }

pub var drawn = Example.sleep.diagram()
