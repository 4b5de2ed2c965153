import ../causal/independence
import ../diagram/notation
import ../examples/examples { Example }
import ./world

expect both_tails(0.0).to_fixed(5) == "1.00000" and both_tails(-1.959964).to_fixed(5) == "0.05000"

// The answers are from the textbook formula, (xy - xz yz) / √((1 - xz²)(1 - yz²)), on eight rows.
test "a partial correlation leaves out the rows with gaps" {
  rows = dataset.parse("x,y,z\n1,2,1\n2,1,3\n3,4,2\n50,-9,\n4,3,5\n5,7,4\n6,8,4\n7,6,8\n8,9,7\n")
  found = weigh(rows, ["x", "y", "z"]) else panic("there's enough data")
  expect found.correlation.to_fixed(5) == "0.98456" and found.p_value.to_fixed(5) == "0.00000"
}

test "a column of enormous numbers is still adjusted for" {
  rows = dataset.parse("x,y,z\n1,1,0\n0,1,0\n1,0,0\n0,0,0\n9,9,1e200\n")
  expect weigh(rows, ["x", "y", "z"]) is some(found) and found.correlation.abs() < 1e-9
}

test "a column's unit makes no difference" {
  columns = [
    [1.0, 2.0, 3.0, 4.0, 5.0, 6.0, 7.0, 8.0],
    [2.0, 1.0, 4.0, 3.0, 7.0, 8.0, 6.0, 9.0],
    [1.0, 3.0, 2.0, 5.0, 4.0, 4.0, 8.0, 7.0],
  ]
  (scaled, unit) = (each(0..3), each(1e-300, 1e-170, 1e-9, 1e9, 1e170, 4e307))
  var rows = Dataset(8)
  for i, column in columns {
    rows.add("{i}", column.map(value => some((value - 5.0) * if i == scaled { unit } else { 1.0 })))
  }

  expect weigh(rows, ["0", "1", "2"])?.correlation.to_fixed(5) == "0.98456"
}

test "there's no evidence without a column, without variation or without enough rows" {
  rows = dataset.parse("x,y,same,twice\n1,2,0.1,2\n2,1,0.1,4\n3,5,0.1,6\n4,3,0.1,8\n")
  expect weigh(rows, ["x", each("other", "same")]) is none
  expect weigh(rows, ["x", "y", "same"]) is none
  expect weigh(rows, ["x", "twice"]) is some(found) and found.contradicts(1)
}

test "more tests need stronger evidence" {
  found = Evidence { correlation: 0.1, p_value: 0.02 }
  expect found.contradicts(2) and not found.contradicts(3)
}

test "data that's made up from a diagram shows each of its independences" {
  for example in Example.all {
    drawn = example.diagram()
    rows = world.sample(drawn, 1000, 1)
    for ends in independence.pairs(drawn.recorded()) {
      predicted = independence.between(
        drawn.graph,
        drawn.with_role(:selected),
        drawn.recorded(),
        ends,
      ) else continue
      expect weigh(rows, drawn.names(predicted.ids())) is some(found)
        and found.correlation.abs() < 0.12
    }
  }
}

// Here s is (x + y + chance) / √3, so x and y each have a third of their variance in it. That
// leaves them a correlation of -1/3 over 2/3.
test "made-up data comes from within the sample, and has no column for a selection variable" {
  rows =
    world.sample(notation.parse("x -> s <- y [beta=1]; s -> c [beta=1]; s [selected]"), 4000, 1)
  expect weigh(rows, ["x", "y"]) is some(found) and (found.correlation + 0.5).abs() < 0.05
  expect weigh(rows, ["x", "c"]) is some(found) and found.correlation.abs() < 0.05
  expect rows.column("s") is none
}
