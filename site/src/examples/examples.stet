// Diagrams to start from. They're for teaching, and their arrows' strengths are made up.
import ../diagram/diagram { Diagram }
import ../notation/reader

pub table Example | title: Str                 | lesson: Str {
  sleep           | "Screens and sleep"        | "Two ways to block, and two traps"
  birth_weight    | "The birth-weight paradox" | "Adjusting makes smoking look good"
  tutoring        | "Tutoring and exams"       | "Blocking one path opens another"
  coffee          | "Coffee and the heart"     | "No set will do"
  dropping_out    | "Dropping out of a trial"  | "Those who stay make a drug look better"
  warm_up         | "Warming up and injury"    | "A larger one, after Shrier and Platt"
}

const sleep: Str = embed "sleep.dag"
const birth_weight: Str = embed "birth_weight.dag"
const tutoring: Str = embed "tutoring.dag"
const coffee: Str = embed "coffee.dag"
const dropping_out: Str = embed "dropping_out.dag"
const warm_up: Str = embed "warm_up.dag"

table text_of(example: Example) -> Str {
  :sleep        => sleep
  :birth_weight => birth_weight
  :tutoring     => tutoring
  :coffee       => coffee
  :dropping_out => dropping_out
  :warm_up      => warm_up
}

pub fn Example.diagram(self) -> Diagram {
  reader.parse(text_of(self)) catch _ { panic("an example can't be read") }
}

// Whether this is one of the examples, whatever is adjusted for in it.
pub fn includes(drawn: Diagram) -> Bool {
  Example.all.any(example => {
    var known = example.diagram()
    known.adjust_for(drawn.with_role(:adjusted))
    known == drawn
  })
}
