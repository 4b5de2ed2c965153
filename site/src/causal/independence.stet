// What a diagram predicts about the data, whatever its arrows' strengths are.
import ./blockers
import ./blocking { Ends }
import ./dag { Dag, Id }

// The two ends are unrelated among cases that are alike in all of `given`.
pub data Independence { ends: Ends, given: List<Id> }

pub fn Independence.ids(self) -> List<Id> { [@ends.from, @ends.to] + @given.sorted() }

// It follows from the diagram, names only measured variables, and holds nothing fixed needlessly.
pub spec fn is_testable(graph: Dag, measured: [Id], found: Independence) -> Bool {
  measured.has(found.ends.from)
    and measured.has(found.ends.to)
    and not found.ends.only_back_door
    and blockers.is_minimal_blocker(graph, found.ends, measured, found.given)
}

// One independence for each pair of measured variables that has any, with the simplest first.
pub fn testable(graph: Dag, measured: [Id]) -> List<Independence> {
  claim every found in result { is_testable(graph, measured, found) }

  var all = List<Independence>()
  for from in measured {
    invariant every found in all { is_testable(graph, measured, found) }

    for to in measured {
      invariant every found in all { is_testable(graph, measured, found) }

      if from >= to { continue }
      ends = Ends { from, to }
      if blockers.find_one(graph, ends, measured) is :blocker(given) {
        all.push(Independence { ends, given })
      }
    }
  }

  all.sort_by(found => found.given.size)
  all
}
