// The samples that a batch holds, and a budget for them. The largest cases are in large_files.stet.
import patter { Token }
import ./helpers/reader { Reader, up_to }
import ./helpers/two_vowels { aa, iy }

test "speech is held at its full length from when it's started, and once for equal tokens" {
  var reader = Reader {}
  for position in [0, 1] { reader.submit(position, iy()) }
  reader.submit_different([2])
  expect reader.batch.held_samples() == 0
  reader.batch.work(each(1, 20))
  for position, left in [1280, 640, 0] {
    ticket = reader.ticket(position)
    if each(true, false) { reader.batch.cancel(ticket) } else { _ = reader.batch.collect(ticket) }
    expect reader.batch.held_samples() == left
  }
}

fn ten_around_five() -> Reader {
  var reader = Reader {}
  reader.submit_different(up_to(10))
  reader.batch.move_cursor(5)
  reader.batch.set_budget(2000)
  reader
}

test "a budget can be set, raised, lowered and removed" {
  var reader = ten_around_five()
  expect reader.settle() == [4, 5, 6] and reader.batch.held_samples() == 1920
  expect up_to(10).all(position => reader.batch.has(reader.ticket(position)))
  reader.batch.set_budget(2560)
  expect not reader.batch.is_idle()
  expect reader.settle() == [4, 5, 6, 7]
  reader.batch.set_budget(2559)
  expect reader.ready() == [4, 5, 6] and reader.batch.held_samples() == 1920
  reader.batch.set_budget(none)
  expect reader.settle() == up_to(10) and reader.batch.held_samples() == 6400
}

test "the window follows the cursor, and grows as tokens are collected or canceled" {
  var reader = ten_around_five()
  _ = reader.settle()
  reader.batch.move_cursor(0)
  expect reader.ready() == [4, 5, 6] and not reader.batch.is_idle()
  expect reader.settle() == [0, 1, 2]
  expect reader.collect(5) == 640 and reader.ready() == [0, 1, 2]
  expect reader.collect(0) == 640 and reader.settle() == [1, 2, 3]
  reader.batch.cancel(reader.ticket(2))
  expect reader.settle() == [1, 3, 4]
}

test "equal tokens count once, and only those in the window are ready" {
  var reader = Reader {}
  for position in [0, 2, 4, 9] { reader.submit(position, iy()) }
  reader.submit_different([1, 3, 5, 6])
  reader.batch.set_budget(1920)
  expect reader.settle() == [0, 1, 2, 3, 4] and reader.batch.held_samples() == 1920
  reader.batch.move_cursor(9)
  expect reader.settle() == [4, 5, 6, 9] and reader.batch.held_samples() == 1920
}

test "the window stops at a token that doesn't fit, which can still be collected" {
  var reader = Reader {}
  reader.submit_different([0, 2])
  reader.submit(1, Token { words: [[0, 1, 0, 1]], speed: 300 })
  reader.batch.set_budget(1920)
  expect reader.settle() == [0] and reader.batch.held_samples() == 640
  expect reader.collect(1) == 2560
  expect reader.settle() == [0, 2] and reader.batch.held_samples() == 1280
}

test "a budget of 0 outlasts canceling everything, and holds nothing" {
  var reader = Reader {}
  reader.batch.set_budget(0)
  reader.batch.cancel_all()
  reader.submit(0, Token { words: [] })
  for position in [1, 2] { reader.submit(position, iy()) }
  expect reader.settle() == [0]
  for position in [1, 2] {
    expect reader.collect(position) == 640 and reader.batch.held_samples() == 0
  }
}

test "half-made tokens are held in full, and are whole after they've been dropped" {
  var reader = Reader {}
  reader.submit_different(up_to(40))
  reader.batch.set_budget(10_240)
  reader.batch.work(5)
  expect reader.ready().is_empty() and reader.batch.held_samples() == 10_240
  reader.batch.set_budget(1280)
  expect reader.batch.held_samples() == 1280
  expect reader.settle() == [0, 1]
  reader.batch.cancel(reader.ticket(10))
  for position in reverse 0..40 {
    expect reader.collect(position) == if position == 10 { none } else { 640 }
  }

  expect reader.batch.held_samples() == 0
}

test "a frame of work drops only 64 tokens, farthest first" {
  var reader = Reader {}
  for position in 0..3 * 64 { reader.submit(position, iy()) }
  reader.submit_different([1000])
  reader.batch.set_budget(640)
  reader.batch.work()
  reader.batch.move_cursor(1000)
  reader.batch.work(1)
  expect reader.ready() == up_to(3 * 64)[64..]
}

test "after a jump, half-made tokens give their lanes and their room to the new window" {
  var reader = Reader {}
  reader.submit_different(up_to(100))
  reader.batch.set_budget(16 * 640)
  reader.batch.work(19)
  reader.batch.move_cursor(99)
  reader.batch.work(20)
  expect reader.ready() == up_to(100)[84..] and reader.batch.is_idle()
}

test "a repeat outside the window is delivered from the speech that's held" {
  var reader = Reader {}
  reader.submit(0, aa(0))
  reader.batch.set_budget(1280)
  reader.batch.work()
  reader.submit_different([1, 2])
  reader.submit(3, aa(0))
  reader.batch.work(19)
  if each(true, false) { reader.batch.cancel(reader.ticket(0)) }
  expect reader.batch.held_samples() == 1280 and not reader.ready().has(3)
  expect reader.collect(3) == 640

  // One more frame would have finished this token.
  expect not reader.ready().has(1)
}

test "speech that only waiting tokens share goes before a ready token does" {
  var reader = Reader {}
  reader.submit_different([0, 1])
  reader.batch.work()
  reader.submit(2, aa(0))
  if each(true, false) { reader.batch.set_budget(1280) }
  reader.batch.cancel(reader.ticket(0))
  expect reader.batch.held_samples() == 1280
  reader.batch.set_budget(1279)
  expect reader.batch.held_samples() == 640 and reader.ready() == [1] and reader.batch.is_idle()
}
