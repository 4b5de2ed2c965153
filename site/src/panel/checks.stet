// Works out the diagram's independences, and weighs each against the data. That can take seconds
// for a large diagram or file, so it's done in slices, and the page goes on working meanwhile.
import ../causal/dag { Id }
import ../causal/independence { Independence }
import ../document
import ../findings
import ../numbers/evidence { Evidence, Finding }
import ./data_source

const time_per_slice = 40ms
const pairs_per_slice = 200

// `ids` and `names` have the pair, and then what's adjusted for.
pub data Check { ids: List<Id>, names: List<Text>, result: TestResult? }
pub data TestResult { measure: Evidence, finding: Finding }

// A check that has no finding yet, since that depends on how many the data can test in all.
data Weighed { ids: List<Id>, names: List<Text>, measure: Evidence? }

// The simplest come first. They're out of date for as long as `percent_done` has a value.
pub var all = List<Check>()
pub var percent_done: Int? = none

pub live test_count = @all.count(check => check.result is not none)
pub live recorded_names = document.drawn.names(findings.recorded)

pub fn work_out() {
  pairs = independence.pairs(findings.recorded)
  var found = List<Weighed>(), slice_start = Clock.monotonic()
  for i, ends in pairs {
    if (i + 1) % pairs_per_slice == 0 or Clock.monotonic() - slice_start > time_per_slice {
      @percent_done = 100 * i / pairs.size
      await sleep(1ms)
      slice_start = Clock.monotonic()
    }

    if independence.between(findings.graph, findings.selected, findings.recorded, ends)
        is some(predicted) {
      found.push(weigh(predicted))
    }
  }

  (@all, @percent_done) = (with_findings(found).sorted_by(check => check.ids.size), none)
}

fn weigh(predicted: Independence) -> Weighed {
  names = document.drawn.names(predicted.ids())
  measure = if data_source.measurements is some(rows) { evidence.weigh(rows, names) } else { none }
  Weighed { ids: predicted.ids(), names, measure }
}

fn with_findings(weighed: [Weighed]) -> List<Check> {
  tested = weighed.count(one => one.measure is not none)
  weighed.map(one => {
    result = one.measure.map(measure => TestResult { measure, finding: measure.finding(tested) })
    Check { ids: one.ids, names: one.names, result }
  })
}
