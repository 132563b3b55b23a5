import random

// The position and serial number of each token, in the order that they come out.
fn drain(positions: [Size], cursor: Size) -> List<(Int, Int)> {
  var waiting = TokenSet.new(), order = List<(Int, Int)>()
  for serial, position in positions { waiting.add(TokenId { position, serial, slot: 0 }) }

  while waiting.take_nearest(cursor) is some(id) { order.push((id.position, id.serial)) }

  order
}

test "ties go to the later position, and then to the earlier token" {
  expect drain([4, 6, 4, 9, 6, 5], 5) == [(5, 5), (6, 1), (6, 4), (4, 0), (4, 2), (9, 3)]
}

test "the farthest positions don't overflow" {
  expect drain([0, 1 << 56], 1 << 56) == [(1 << 56, 1), (0, 0)]
}

test "of tokens that are equally far, the farthest is the newest at the earlier position" {
  offset = each(0, (1 << 56) - 6)
  var set = TokenSet.new()
  for serial, line in [4, 6, 4, 6] {
    set.add(TokenId { position: offset + line, serial, slot: 0 })
  }

  expect set.farthest(offset + 5)?.serial == 2 and set.farthest(offset + 4)?.serial == 3
}

type Line = Int where 0 <= it < 8

test "tokens come out as a sort by distance would have them" (lines: List<Line>, cursor: Line) {
  ids = List.filled_by(lines.size, serial => (Int(lines[serial]), Int(serial)))
  expected = ids.sorted_by(((line, serial)) => ((line - cursor).abs(), -line, serial))
  expect drain(lines.map(line => Size(line)), cursor) == expected
}

fn rank(id: TokenId, cursor: Int) -> (Int, Int, Int) {
  ((id.position - cursor).abs(), -id.position, id.serial)
}

test "many pages behave as one list does" (seed: u16) {
  var rng = random.new(seed), waiting = TokenSet.new(), model = List<TokenId>()
  spread = [1, 10, 1000][rng.below(3)]
  for serial in 0..4 * page_size {
    // The first hundred come in order, as a file's tokens would.
    position = if serial < 100 { serial * spread / 100 } else { rng.below(spread) }
    id = TokenId { position, serial, slot: 0 }
    waiting.add(id)
    model.push(id)
  }

  var removed = List<TokenId>()
  while not model.is_empty() {
    cursor = rng.below(spread + 1)
    expect waiting.nearest(cursor) == model.min_by(id => rank(id, cursor))
    expect waiting.farthest(cursor) == model.max_by(id => rank(id, cursor))
    if rng.chance(0.1) and removed.pop() is some(id) {
      waiting.add(id)
      model.push(id)
    } else if rng.chance(0.3) {
      id = model.remove(rng.below(model.size))
      waiting.remove(id)
      removed.push(id)
    } else {
      at = model.find_min_by(id => rank(id, cursor))
      expect waiting.take_nearest(cursor) == model.remove(at else panic("it isn't empty"))
    }
  }

  expect waiting.is_empty() and waiting.nearest(0) is none and waiting.farthest(0) is none
}
