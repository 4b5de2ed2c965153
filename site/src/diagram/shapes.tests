import ../notation/reader

expect wrap("Sleep length") == ["Sleep length"]
expect wrap("Evening screen use") == ["Evening", "screen use"]
expect wrap("Hypercholesterolemia") == ["Hypercholesterolemia"]

fn three_in_a_row() -> Map<Id, Tile> {
  tiles(reader.parse(`a [pos="0,0"] b [pos="200,0"] c [pos="400,0"]`))
}

test "an arrow runs straight from the edge of one box to the edge of the next" {
  curve = route(three_in_a_row(), Arrow { from: 1, to: 0 })
  expect 155.0 < curve.start.x < 161.0 and 39.0 < curve.end.x < 45.0 and curve.control.y == 0.0
}

test "an arrow bends round a box that it would seem to go through" {
  curve = route(three_in_a_row(), Arrow { from: 0, to: 2 })
  expect curve.at(0.5).y.abs() > 25.0
}

test "boxes at the same place still get an arrow that can be drawn" {
  tile = three_in_a_row()[0]
  expect between(tile, tile).head() == "M0.0,0.0 L0.0,0.0 L0.0,0.0 Z"
}
