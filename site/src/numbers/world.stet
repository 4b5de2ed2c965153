// A made-up world in which the diagram is true. Each variable is the sum of its causes, weighted by
// their arrows' strengths, and a unit of chance of its own. It's then scaled to a variance of one.
import random
import ../causal/dag { Arrow, Id }
import ../diagram/diagram { Diagram }
import ./dataset { Dataset }
import ./vectors { Adjustment, Vector }

// A variable's mix says how much it has of each variable's chance, in the order of `sources`. The
// dot product of two mixes is their correlation, so no sampling is needed.
pub type World { sources: List<Id>, mixes: Map<Id, Vector> }

pub fn World.of(drawn: Diagram) -> World {
  // A cause has fewer ancestors than its effect, so this puts causes first.
  sources = drawn.variables.keys()
    .map(id => (drawn.graph.ancestors([id]).size, id))
    .sorted()
    .map(((_, id)) => id)
  var mixes = Map<Id, Vector>()
  for id in sources {
    var mix = sources.map(source => if source == id { 1.0 } else { 0.0 })
    for parent in drawn.graph.parents(id) {
      weight = F64(drawn.strength(Arrow { from: parent, to: id })) / 100.0
      vectors.add_multiple(edit mix, weight, mixes[parent])
    }

    mixes[id] = vectors.unit(mix)
  }

  World { sources, mixes }
}

// How far the outcome moves when the cause is raised by one. The cause's own chance can only reach
// the outcome through the cause, so it serves as an experiment.
pub fn World.real_effect(self, cause: Id, outcome: Id) -> F64 {
  own = @sources.find(cause) else panic("the cause is in the diagram")
  @mixes[outcome][own] / @mixes[cause][own]
}

// The cause's coefficient in a regression on an endless sample.
pub fn World.estimate(self, cause: Id, outcome: Id, adjusted: [Id]) -> F64? {
  rest = try Adjustment(adjusted.map(id => @mixes[id])).remainder(@mixes[cause])
  vectors.dot(rest, @mixes[outcome]) / vectors.dot(rest, rest)
}

// What she would measure in a study of this many cases, who all have the average value of each
// selection variable. So what those would explain is taken out of every other variable.
pub fn sample(drawn: Diagram, row_count: Size, seed: Int) -> Dataset {
  world = World.of(drawn)
  var rng = random.new(seed), measurements = Dataset(row_count)
  cases = List.filled_by(row_count, _ => world.sources.map(_ => rng.normal()))
  selection = Adjustment(drawn.with_role(:selected).map(id => world.mixes[id]))
  for id in drawn.recorded() {
    mix = selection.remainder(world.mixes[id]) else panic("each variable has a chance of its own")
    measurements.add(drawn.name(id), cases.map(chances => some(vectors.dot(mix, chances))))
  }

  measurements
}
