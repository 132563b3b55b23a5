import ../tests/helpers/short_sounds { ShortToken, small_voice }
import ../tests/plain { Speaker }

fn id(number: Size) -> RecordingId { RecordingId.from_number(u64(number)) }

test "any lane speaks as the plain version does" (short: ShortToken, lane: Lane) {
  voice = small_voice()
  expected = Speaker.new(voice).speak(short.token())
  var lanes = Lanes.new()
  lanes.start(lane, id(0), Score.new(voice, short.token()), voice)
  expect lanes.run(1000, voice) * frame_size == expected.samples.size
  expect lanes.take_finished(lane) == (id(0), expected)
  expect lanes.token_in(lane) is none
}

test "a run stops at its limit, or when the first token is done" {
  voice = small_voice()
  var lanes = Lanes.new()
  lanes.start(0, id(0), Score.new(voice, score.Token { words: voice.spell(["a"]) }), voice)
  lanes.start(1, id(1), Score.new(voice, score.Token { words: voice.spell(["s"]) }), voice)
  expect lanes.run(6, voice) == 6 and lanes.take_finished(1) is none
  expect lanes.run(6, voice) == 1
  expect lanes.take_finished(0) is none and lanes.take_finished(1) is not none
}

test "an evicted token stops ringing at once, and its neighbor carries on" {
  voice = small_voice()
  var lanes = Lanes.new()
  for lane in 0..2 {
    lanes.start(lane, id(lane), Score.new(voice, score.Token { words: [[0]] }), voice)
  }

  _ = lanes.run(each(0..10), voice)
  lanes.evict(id(0))
  _ = lanes.run(1, voice)
  expect lanes.frames[0].all(sample => sample == 0) and lanes.frames[1].any(sample => sample != 0)
}
