// Small diagrams for the tests in this folder. A variable is a letter, and "ab" is an arrow a → b.
import random
import ./dag { Arrow, Dag, Id }

pub fn id(letter: Str) -> Id { Id(letter[0]) - 'a' }

pub fn ids(letters: Str) -> List<Id> { letters.bytes.map(letter => Id(letter) - 'a') }

pub fn arrow(ends: Str) -> Arrow { Arrow { from: ids(ends)[0], to: ids(ends)[1] } }

pub fn dag_of(arrows: Str) -> Dag {
  var dag = Dag()
  for ends in arrows.split(' ') {
    dag.add(arrow(ends)) catch _ { panic("{ends} is circular") }
  }

  dag
}

// A diagram of the variables 0..size, which may be anything from empty to crowded.
pub fn random_dag(edit rng: random.Rng, size: Int) -> Dag {
  var dag = Dag()
  for _ in 0..rng.below(4 * size) {
    dag.add(Arrow { from: Id(rng.below(size)), to: Id(rng.below(size)) }) catch _ { continue }
  }

  dag
}

// A diagram in which nothing follows from variable 0 but variable 1, and the others cause both by
// several routes. It has far more ways to adjust than `random_dag` tends to.
pub fn confounded_dag(edit rng: random.Rng, size: Int) -> Dag {
  var dag = dag_of("ab")
  for from in 2..Id(size) {
    for _ in 0..2 {
      dag.add(Arrow { from, to: Id(rng.below(from)) }) catch _ { panic("arrows only go down") }
    }
  }

  dag
}
