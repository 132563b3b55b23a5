import ../tests/helpers/short_sounds
import ./sounds { Sound }
import ./timing { Length }

test "each word starts where the one before ends" {
  voice = short_sounds.small_voice()
  score = Score.new(voice, Token { words: voice.spell(["s a", "", "a _"]), depth: 2 })
  expect score.notes.map(note => (note.row, note.frames)) == [(1, 7), (0, 10), (0, 10), (2, 3)]
  expect score.words.map(word => (word.start, word.end)) == [(0, 544), (544, 544), (544, 960)]
  expect score.sample_count == 960 and score.pitch == 124
}

test "each sound stops shrinking at its own minimum" {
  voice = short_sounds.small_voice()
  score = Score.new(voice, Token { words: voice.spell(["s a _"]), speed: 5000 })
  expect score.notes.map(note => note.frames) == [2, 3, 1]
}

test "a row outside the table is refused" {
  row = each(-1, 3, Int.max_value())
  expect Score.new(short_sounds.small_voice(), Token { words: [[0], [1, row]] }) fails :at_row(_)
}

test "a token is measured at the length that it's laid out to" (short: short_sounds.ShortToken) {
  voice = short_sounds.small_voice()
  expect short.token().sample_count(voice) == Score.new(voice, short.token()).sample_count
}

test "measuring a token of over 2^56 samples doesn't overflow" {
  hour = Sound { ..short_sounds.vowel(), length: Length { usual: 1h, minimum: 0s } }
  token = Token { words: [List.filled(1_050_000, 0)], speed: 1 }
  expect token.sample_count(Voice.new([hour], 192_000)) == too_long
}
