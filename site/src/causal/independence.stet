// What a diagram predicts about the data, whatever its arrows' strengths are.
import ./blockers
import ./blocking { Ends }
import ./dag { Dag, Id }

// The two ends are unrelated among cases that are alike in all of `given`.
pub data Independence { ends: Ends, given: List<Id> }

pub fn Independence.ids(self) -> List<Id> { [@ends.from, @ends.to] + @given.sorted() }

// Each pair of these variables, once.
pub fn pairs(ids: [Id]) -> List<Ends> {
  claim every ends: Ends {
    result.has(ends)
      == (ids.has(ends.from)
        and ids.has(ends.to)
        and ends.from < ends.to
        and not ends.only_back_door
        and ends.side_doors.is_empty())
  }

  var all = List<Ends>()
  for from in ids {
    for to in ids {
      if from < to { all.push(Ends { from, to }) }
    }
  }

  all
}

// An independence between these two that only needs measured variables, if there's any. It holds
// in a sample where everyone is alike in the selected variables.
pub fn between(graph: Dag, selected: [Id], measured: [Id], ends: Ends) -> Independence? {
  claim if result is some(found) {
    found.ends == ends and blockers.is_minimal_blocker(graph, ends, selected, measured, found.given)
  } else {
    blockers.has_no_blocker(graph, ends, selected, measured)
  }

  :blocker(given) = blockers.find_one(graph, ends, selected, measured) else return none
  Independence { ends, given }
}
