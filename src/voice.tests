import ../tests/helpers/short_sounds

test "words are spelled as rows of the table" {
  voice = short_sounds.small_voice()
  expect voice.spell(["s a", " a  _ s "]) == [[1, 0], [0, 2, 1]]
  expect voice.spell(["s a", "zz"]) fails :named("zz")
}

test "a table can't use a name twice" {
  expect Voice.new([
    short_sounds.vowel(),
    short_sounds.hiss(),
    short_sounds.vowel(),
  ]) fails :duplicate_name("a")
}

test "a table has to suit its sample rate" {
  expect Voice.new([short_sounds.vowel(), short_sounds.hiss()], 15_111) fails :resonance_too_high(
    "s"
  )
  expect Voice.new([short_sounds.vowel(), short_sounds.hiss()], 15_112) succeeds
}

fn with_resonance(at: Size, frequency: Int, bandwidth: Int) -> List<Sound> {
  var sound = short_sounds.vowel()
  sound.resonances[at] = Resonance { frequency, bandwidth }
  [Sound { ..short_sounds.vowel(), name: "fine" }, sound]
}

test "at an odd rate, the last whole numbers within the limits are allowed" {
  expect Voice.new(with_resonance(0, each(50, 4961), each(20, 5512)), 11_025) succeeds
  expect Voice.new(with_resonance(0, 4961, 100), 11_024) fails :resonance_too_high("a")
  expect Voice.new(with_resonance(0, 500, 5512), 11_024) fails :resonance_too_wide("a")
}

test "a refusal names the sound and the limit that it broke" {
  (frequency, bandwidth, message) = each(
    (49, 100, "a has a frequency below 50 Hz"),
    (7201, 100, "a has a frequency above 45% of the sample rate"),
    (Int.max_value(), 100, "a has a frequency above 45% of the sample rate"),
    (500, 19, "a has a bandwidth below 20 Hz"),
    (500, 8000, "a has a bandwidth that isn't below half the sample rate"),
    (500, Int.max_value(), "a has a bandwidth that isn't below half the sample rate"),
  )

  expect Voice.new(with_resonance(each(0..5), frequency, bandwidth), 16_000) fails error
    and "{error}" == message
}
