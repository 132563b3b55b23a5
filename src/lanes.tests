import ../tests/plain { Speaker }
import ../tests/samples { SampleToken, small_voice }

test "any lane speaks as the plain version does" (sample: SampleToken, lane: Lane) {
  voice = small_voice()
  expected = Speaker.new(voice).speak(sample.token())
  var lanes = Lanes.new()
  lanes.start(lane, (0, 0), Score.new(voice, sample.token()), voice)
  expect lanes.run(1000, voice) * frame_size == expected.samples.size
  expect lanes.take_finished(lane) == ((0, 0), expected)
  expect lanes.token_in(lane) is none
}

test "a run stops at its limit, or when the first token is done" {
  voice = small_voice()
  var lanes = Lanes.new()
  lanes.start(0, (0, 0), Score.new(voice, score.Token { words: voice.spell(["a"]) }), voice)
  lanes.start(1, (0, 1), Score.new(voice, score.Token { words: voice.spell(["s"]) }), voice)
  expect lanes.run(6, voice) == 6 and lanes.take_finished(1) is none
  expect lanes.run(6, voice) == 1
  expect lanes.take_finished(0) is none and lanes.take_finished(1) is not none
}
