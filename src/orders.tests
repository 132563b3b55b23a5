const recording = RecordingId.from_number(0)

test "a slot is used again, and its old id finds nothing" {
  var orders = Orders.new()
  ids = List.filled_by(3, _ => orders.add(7, recording))
  if each(true, false) {
    for id in ids { expect orders.remove(id) is not none }
  } else {
    orders.clear()
  }

  later = List.filled_by(4, _ => orders.add(7, recording))
  expect later.map(id => id.slot).sorted() == [0, 1, 2, 3]
  expect ids.all(id => orders.remove(id) is none) and later.all(id => orders.has(id))
}
