// Previews, first with no budget and then with one. The largest cases are in large_files.stet.
import patter { Span, Token }
import ./helpers/reader { Reader, up_to }
import ./helpers/two_vowels { aa, iy }

fn forty_after(frames: Size) -> Reader {
  var reader = Reader {}
  reader.submit_different(up_to(40))
  reader.batch.work(frames)
  reader
}

test "a token can be previewed until it's collected" {
  var reader = Reader {}
  reader.submit(41, Token {
    words: reader.batch.voice.spell(["aa iy", "iy"]),
    depth: 2,
    speed: 300,
  })

  ticket = reader.ticket(41)
  heard = reader.batch.preview(ticket) else panic("it was just submitted")
  expect heard.samples.size == 1920
  expect heard.words == [Span { start: 0, end: 1280 }, Span { start: 1280, end: 1920 }]
  expect reader.batch.has(ticket) and reader.batch.is_ready(ticket)
  expect reader.batch.held_samples() == 1920 and reader.batch.is_idle()
  expect reader.batch.preview(ticket) == heard
  expect reader.batch.collect(ticket) == heard
  expect reader.batch.held_samples() == 0 and reader.batch.preview(ticket) is none
}

test "a previewed token goes ahead of those that are waiting" {
  var reader = forty_after(0)
  expect reader.preview(39) == 640
  expect reader.ready() == up_to(15) + [39] and reader.batch.held_samples() == 10_240
  expect up_to(40).all(position => reader.batch.has(reader.ticket(position)))
}

test "a previewed token waits for a free lane, and spoils no other" {
  var reader = forty_after(5)
  expect reader.preview(39) == 640
  expect reader.ready() == up_to(31) + [39] and reader.batch.held_samples() == 20_480
  for position in 0..40 { expect reader.collect(position) == 640 }
}

test "previewing a ready token does no work" {
  var reader = forty_after(25)
  expect reader.ready() == up_to(16) and reader.batch.held_samples() == 20_480
  heard = reader.batch.preview(reader.ticket(3)) else panic("it's ready")
  for _ in 1..1000 { expect reader.batch.preview(reader.ticket(3)) == heard }
  expect reader.batch.held_samples() == 20_480
  reader.batch.work(14)
  expect reader.ready() == up_to(16)
  reader.batch.work(1)
  expect reader.ready() == up_to(32)
}

test "a previewed token shares its speech with its twins, even once it's canceled" {
  var reader = Reader {}
  for position in [1, 2, 3] { reader.submit(position, iy()) }
  expect reader.preview(2) == 640
  expect reader.ready() == [1, 2, 3] and reader.batch.held_samples() == 640
  reader.batch.cancel(reader.ticket(2))
  expect reader.preview(2) is none and reader.preview(1) == 640
  expect reader.collect(1) == 640 and reader.collect(3) == 640
  expect reader.batch.held_samples() == 0
}

test "an empty token has an empty preview, and its old ticket doesn't start another" {
  var reader = Reader {}
  reader.submit(0, Token { words: [] })
  ticket = reader.ticket(0)
  heard = reader.batch.preview(ticket) else panic("it was just submitted")
  expect heard.samples.is_empty() and heard.words.is_empty()
  expect reader.batch.has(ticket) and reader.batch.is_ready(ticket)
  reader.batch.cancel_all()
  reader.submit(0, aa(0))
  expect reader.batch.preview(ticket) is none
  expect reader.ready().is_empty() and reader.batch.held_samples() == 0
}

// Different tokens at positions 0 to 9, with the first three ready and no room for more.
fn full_window() -> Reader {
  var reader = Reader {}
  reader.submit_different(up_to(10))
  reader.batch.set_budget(1920)
  reader.batch.work()
  reader
}

fn sounds(count: Size) -> Token { Token { words: [List.filled(count, 0)], speed: 300 } }

test "after a jump, previews take the room of the tokens that were left behind" {
  var reader = full_window()
  reader.batch.move_cursor(9)
  expect reader.preview(7) == 640 and reader.ready() == [1, 2, 7]
  expect reader.preview(9) == 640 and reader.ready() == [2, 7, 9]
  expect reader.settle() == [7, 8, 9]
}

test "a preview outside a full window takes the farthest token's room, until the next work" {
  var reader = full_window()
  expect reader.preview(9) == 640 and reader.ready() == [0, 1, 9]
  expect reader.batch.held_samples() == 1920 and not reader.batch.is_idle()
  expect reader.preview(8) == 640 and reader.ready() == [0, 1, 8]
  expect reader.settle() == [0, 1, 2]
  for position in 0..10 { expect reader.collect(position) == 640 }
}

test "a token that's as long as the whole budget is kept" {
  var reader = full_window()
  reader.submit(20, sounds(3))
  expect reader.preview(20) == 1920
  expect reader.ready() == [20] and reader.batch.held_samples() == 1920
  expect reader.settle() == [0, 1, 2]
}

test "a token that's longer than the whole budget is heard, but isn't kept and drops nothing" {
  var reader = full_window()
  reader.submit(20, sounds(4))
  reader.batch.set_budget(each(1920, 2559))
  for _ in 0..2 {
    expect reader.preview(20) == 2560 and reader.ready() == [0, 1, 2]
    expect reader.batch.held_samples() == 1920 and reader.batch.is_idle()
  }

  expect reader.collect(20) == 2560 and reader.collect(20) is none
}

test "with a budget of 0, only an empty token is ready after its preview" {
  var reader = Reader {}
  reader.batch.set_budget(0)
  reader.submit(0, iy())
  reader.submit(1, Token { words: [] })
  expect reader.preview(0) == 640 and reader.preview(1) == 0
  expect reader.ready() == [1] and reader.batch.held_samples() == 0
  expect reader.settle().is_empty()
}

test "a preview of a repeat whose speech is held needs no room" {
  var reader = full_window()
  reader.submit(20, aa(2))
  expect reader.preview(20) == 640 and reader.ready() == [0, 1, 2, 20]
  expect reader.settle() == [0, 1, 2]
}

test "a preview takes the room of speech that only waiting tokens share first" {
  var reader = full_window()
  reader.submit(20, aa(0))
  reader.batch.cancel(reader.ticket(0))
  expect reader.preview(9) == 640 and reader.ready() == [1, 2, 9]
}

test "a preview takes the lane of a half-made token that it drops" {
  var reader = forty_after(5)
  reader.batch.set_budget(10_240)
  expect reader.preview(39) == 640 and reader.ready() == up_to(15) + [39]
  expect reader.settle() == up_to(16) and reader.collect(15) == 640
}

test "outside a full window, collecting a token drops nothing, but previewing its twin does" {
  var reader = Reader {}
  reader.submit(0, aa(0))
  for position in [5, 6] { reader.submit(position, iy()) }
  reader.batch.set_budget(640)
  expect reader.settle() == [0] and reader.batch.held_samples() == 640
  expect reader.collect(5) == 640 and reader.ready() == [0]
  expect reader.batch.is_idle() and reader.batch.held_samples() == 640
  expect reader.preview(6) == 640 and reader.ready() == [6]
  expect not reader.batch.is_idle() and reader.batch.held_samples() == 640
  reader.batch.work(0)
  expect reader.ready() == [6] and not reader.batch.is_idle() and reader.batch.held_samples() == 640
  expect reader.settle() == [0] and reader.batch.held_samples() == 640
}
