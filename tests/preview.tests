// The owner's cases for a preview.
import patter { Span, Token }
import ./reader { Reader, up_to }
import ./two_vowels { aa, iy }

fn forty_after(frames: Size) -> Reader {
  var reader = Reader {}
  reader.submit_different(up_to(40))
  reader.batch.work(frames)
  reader
}

test "a token can be previewed until it's collected" {
  var reader = Reader {}
  reader.submit(41, Token {
    words: reader.batch.voice.spell(["aa iy", "iy"]),
    depth: 2,
    speed: 300,
  })

  ticket = reader.ticket(41)
  heard = reader.batch.preview(ticket) else panic("it was just submitted")
  expect heard.samples.size == 1920
  expect heard.words == [Span { start: 0, end: 1280 }, Span { start: 1280, end: 1920 }]
  expect reader.batch.has(ticket) and reader.batch.is_ready(ticket)
  expect reader.batch.held_samples() == 1920 and reader.batch.is_idle()
  expect reader.batch.preview(ticket) == heard
  expect reader.batch.collect(ticket) == heard
  expect reader.batch.held_samples() == 0 and reader.batch.preview(ticket) is none
}

test "a previewed token goes ahead of those that are waiting" {
  var reader = forty_after(0)
  expect reader.preview(39) == 640
  expect reader.ready() == up_to(15) + [39] and reader.batch.held_samples() == 10_240
  expect up_to(40).all(position => reader.batch.has(reader.ticket(position)))
}

test "a previewed token waits for a free lane, and spoils no other" {
  var reader = forty_after(5)
  expect reader.preview(39) == 640
  expect reader.ready() == up_to(31) + [39] and reader.batch.held_samples() == 20_480
  for position in 0..40 { expect reader.collect(position) == 640 }
}

test "previewing a ready token does no work" {
  var reader = forty_after(25)
  expect reader.ready() == up_to(16) and reader.batch.held_samples() == 20_480
  heard = reader.batch.preview(reader.ticket(3)) else panic("it's ready")
  for _ in 1..1000 { expect reader.batch.preview(reader.ticket(3)) == heard }
  expect reader.batch.held_samples() == 20_480
  reader.batch.work(14)
  expect reader.ready() == up_to(16)
  reader.batch.work(1)
  expect reader.ready() == up_to(32)
}

test "a previewed token shares its speech with its twins, even once it's canceled" {
  var reader = Reader {}
  for position in [1, 2, 3] { reader.submit(position, iy()) }
  expect reader.preview(2) == 640
  expect reader.ready() == [1, 2, 3] and reader.batch.held_samples() == 640
  reader.batch.cancel(reader.ticket(2))
  expect reader.preview(2) is none and reader.preview(1) == 640
  expect reader.collect(1) == 640 and reader.collect(3) == 640
  expect reader.batch.held_samples() == 0
}

test "an empty token has an empty preview, and its old ticket doesn't start another" {
  var reader = Reader {}
  reader.submit(0, Token { words: [] })
  ticket = reader.ticket(0)
  heard = reader.batch.preview(ticket) else panic("it was just submitted")
  expect heard.samples.is_empty() and heard.words.is_empty()
  expect reader.batch.has(ticket) and reader.batch.is_ready(ticket)
  reader.batch.cancel_all()
  reader.submit(0, aa(0))
  expect reader.batch.preview(ticket) is none
  expect reader.ready().is_empty() and reader.batch.held_samples() == 0
}
