// The position and serial number of each token, in the order that they come out.
fn drain(positions: [Size], cursor: Size) -> List<(Int, Int)> {
  var waiting = Waiting.new(), order = List<(Int, Int)>()
  for serial, position in positions { waiting.add(TokenId { position, serial, slot: 0 }) }

  while waiting.nearest(cursor) is some(id) {
    _ = waiting.remove(id)
    order.push((id.position, id.serial))
  }

  order
}

test "ties go to the later position, and then to the earlier token" {
  expect drain([4, 6, 4, 9, 6, 5], 5) == [(5, 5), (6, 1), (6, 4), (4, 0), (4, 2), (9, 3)]
}

test "the farthest positions don't overflow" {
  expect drain([0, 1 << 56], 1 << 56) == [(1 << 56, 1), (0, 0)]
}

type Line = Int where 0 <= it < 8

test "tokens come out as a sort by distance would have them" (lines: List<Line>, cursor: Line) {
  ids = List.filled_by(lines.size, serial => (Int(lines[serial]), Int(serial)))
  expected = ids.sorted_by(((line, serial)) => ((line - cursor).abs(), -line, serial))
  expect drain(lines.map(line => Size(line)), cursor) == expected
}
