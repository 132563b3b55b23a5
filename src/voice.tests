import ../tests/samples

test "words are spelled as rows of the table" {
  voice = samples.small_voice()
  expect voice.spell(["s a", " a  _ s "]) == [[1, 0], [0, 2, 1]]
  expect voice.spell(["s a", "zz"]) fails :named("zz")
}

test "a table can't use a name twice" {
  expect Voice.new([samples.vowel(), samples.hiss(), samples.vowel()]) fails :duplicate_name("a")
}

test "a table has to suit its sample rate" {
  expect Voice.new([samples.vowel(), samples.hiss()], 13_600) fails :resonance_too_high("s")
  expect Voice.new([samples.vowel(), samples.hiss()], 13_602) succeeds
}

test "at an odd rate, the last whole frequency below half of it is allowed" {
  highest = Sound { ..samples.vowel(), resonances: samples.resonances([5512; 5], 5512) }
  expect Voice.new([highest], 11_025) succeeds
  expect Voice.new([highest], 11_024) fails :resonance_too_high("a")
}
