import ../tests/samples

test "words are spelled as rows of the table" {
  voice = samples.small_voice()
  expect voice.spell(["s a", " a  _ s "]) == [[1, 0], [0, 2, 1]]
  expect voice.spell(["s a", "zz"]) fails :named("zz")
}

test "a table can't use a name twice" {
  expect Voice.new([samples.vowel(), samples.hiss(), samples.vowel()]) fails :duplicate_name("a")
}

test "a table has to suit its sample rate" {
  expect Voice.new([samples.vowel(), samples.hiss()], 13_600) fails :resonance_too_high("s")
  expect Voice.new([samples.vowel(), samples.hiss()], 13_602) succeeds
}
