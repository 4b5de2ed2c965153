import random
import ../causal/independence
import ../examples/examples { Example }
import ../notation/reader
import ./world

expect both_tails(0.0).to_fixed(5) == "1.00000" and both_tails(-1.959964).to_fixed(5) == "0.05000"

// The answers are from the textbook formula, (xy - xz yz) / √((1 - xz²)(1 - yz²)), on eight rows.
test "a partial correlation leaves out the rows with gaps" {
  rows = dataset.parse("x,y,z\n1,2,1\n2,1,3\n3,4,2\n50,-9,\n4,3,5\n5,7,4\n6,8,4\n7,6,8\n8,9,7\n")
  found = weigh(rows, ["x", "y", "z"]) else panic("there's enough data")
  expect found.correlation.to_fixed(5) == "0.98456" and found.p_value.to_fixed(5) == "0.00000"
}

test "a column of enormous numbers is still adjusted for" {
  rows = dataset.parse("x,y,z\n1,1,0\n0,1,0\n1,0,0\n0,0,0\n9,9,1e200\n")
  expect weigh(rows, ["x", "y", "z"]) is some(found) and found.correlation.abs() < 1e-9
}

test "a column's unit makes no difference" {
  columns = [
    [1.0, 2.0, 3.0, 4.0, 5.0, 6.0, 7.0, 8.0],
    [2.0, 1.0, 4.0, 3.0, 7.0, 8.0, 6.0, 9.0],
    [1.0, 3.0, 2.0, 5.0, 4.0, 4.0, 8.0, 7.0],
  ]
  (scaled, unit) = (each(0..3), each(1e-300, 1e-170, 1e-9, 1e9, 1e170, 4e307))
  var rows = Dataset(8)
  for i, column in columns {
    rows.add("{i}", column.map(value => some((value - 5.0) * if i == scaled { unit } else { 1.0 })))
  }

  expect weigh(rows, ["0", "1", "2"])?.correlation.to_fixed(5) == "0.98456"
}

test "there's no evidence without a column, without variation or without enough rows" {
  rows = dataset.parse("x,y,same,twice\n1,2,0.1,2\n2,1,0.1,4\n3,5,0.1,6\n4,3,0.1,8\n")
  expect weigh(rows, ["x", each("other", "same")]) is none
  expect weigh(rows, ["x", "y", "same"]) is none
  expect weigh(rows, ["x", "twice"]) is some(found) and found.finding(1) == :related
}

test "more tests need stronger evidence" {
  found = Evidence { correlation: 0.1, p_value: 0.02 }
  expect found.finding(2) == :related and found.finding(3) == :fits
}

test "data that's made up from a diagram shows each of its independences" {
  for example in Example.all {
    drawn = example.diagram()
    rows = world.sample(drawn, 1000, 1)
    for ends in independence.pairs(drawn.recorded()) {
      predicted = independence.between(
        drawn.graph,
        drawn.with_role(:selected),
        drawn.recorded(),
        ends,
      ) else continue
      expect weigh(rows, drawn.names(predicted.ids())) is some(found)
        and found.correlation.abs() < 0.12
    }
  }
}

// Here s is (x + y + chance) / √3, so x and y each have a third of their variance in it. That
// leaves them a correlation of -1/3 over 2/3.
test "made-up data comes from within the sample, and has no column for a selection variable" {
  rows = world.sample(reader.parse("x -> s <- y [beta=1]; s -> c [beta=1]; s [selected]"), 4000, 1)
  expect weigh(rows, ["x", "y"]) is some(found) and (found.correlation + 0.5).abs() < 0.05
  expect weigh(rows, ["x", "c"]) is some(found) and found.correlation.abs() < 0.05
  expect rows.column("s") is none
}

// The ways to choose some of a number of things.
fn ways(total: Int, chosen: Int) -> F64 {
  var product = 1.0
  for i in 0..chosen { product *= F64(total - i) / F64(i + 1) }
  product
}

// The chance of each overlap between two unrelated columns is known exactly. The test is meant to
// raise a false alarm 5% of the time, which an overlap of whole rows can only come near.
test "unrelated yes/no columns seldom contradict a diagram, however rare their values" {
  size = each(4, 10, 25, 40)
  for in_a in 1..size {
    for in_b in 1..size {
      var false_alarms = 0.0
      for both in max(0, in_a + in_b - size)..=min(in_a, in_b) {
        var rows = Dataset(size)
        rows.add("a", List.filled_by(size, i => some(if i < in_a { 1.0 } else { 0.0 })))
        rows.add(
          "b",
          List.filled_by(size, i => some(if 0 <= i - in_a + both < in_b { 1.0 } else { 0.0 })),
        )
        if weigh(rows, ["a", "b"])?.finding(1) == :related {
          false_alarms += ways(in_a, both) * ways(size - in_a, in_b - both) / ways(size, in_b)
        }
      }

      expect false_alarms < 0.11
    }
  }
}

// The count of the rarer value, if there are just two.
fn slow_rarer_count(values: [F64]) -> Int? {
  var counts = Map<Text, Int>()
  for value in values { counts.get_or_insert(value.to_fixed(1), 0) += 1 }
  if counts.size == 2 { counts.values().min() } else { none }
}

// Any value may be missing or odd, so a column's third value may be on a row that isn't tested.
test "a pair is let off just if both have two values and few are rare, on the rows tested" (
  seed: u32,
) {
  var rng = random.new(seed), columns = List.filled(3, dataset.Column())
  (size, share, usual) = (10 + rng.below(90), rng.float(), F64(rng.below(5)) - 2.0)
  for _ in 0..size {
    is_common = rng.chance(share)
    for edit column in columns {
      column.push(if is_common == rng.chance(0.9) { usual } else { 7.5 })
    }
  }

  for _ in 0..rng.below(6) {
    (row, odd, missing) = (rng.below(size), rng.below(6), rng.below(4))
    if odd < 3 { columns[odd][row] = 9.0 }
    if missing < 3 { columns[missing][row] = none }
  }

  names: List<Text> = if rng.chance(0.5) { ["0", "1"] } else { ["0", "1", "2"] }
  var rows = Dataset(size)
  for i, column in columns { rows.add("{i}", column) }
  found = weigh(rows, names) else return
  tested = List
    .filled_by(size, i => i)
    .filter(row => columns[..names.size].all(column => column[row] is not none))
  counts =
    columns[..2].filter_map(column => slow_rarer_count(tested.filter_map(row => column[row])))
  is_rare = counts.size == 2 and counts[0] * counts[1] < 5 * tested.size
  expect (found.finding(1) == :related) == (found.p_value < 0.05 and not is_rare)
  expect (found.finding(1) == :unsure) == (found.p_value < 0.05 and is_rare)
}
