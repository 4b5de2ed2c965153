import ./helpers { arrow, dag_of, id, ids }

test "an arrow that would close a circle is refused, however long the circle" {
  var dag = dag_of("ab bc cd")
  expect dag.add(arrow(each("aa", "ba", "da"))) fails Circular { .. }
  expect dag == dag_of("ab bc cd")
}

test "a shortcut isn't a circle" {
  var dag = dag_of("ab bc")
  dag.add(arrow("ac"))
  expect dag.parents(id("c")) == ids("ba")
}

test "removing an arrow makes room for one the other way" {
  var dag = dag_of("ab bc")
  dag.remove(arrow("ab"))
  dag.add(arrow("ca"))
  expect dag.neighbors(id("c")) == ids("ba")
}

expect dag_of("ab bc dc ce").ancestors(ids("c")) == Set.of(ids("abcd"))
