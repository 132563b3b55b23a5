// Which tables a voice accepts, how its words are spelled, and how a table at the limits sounds.
import patter { Batch, Length, Resonance, Sound, Span, Token, Voice }
import ../demo/english
import ./helpers/listening { peak }
import ./helpers/short_sounds
import ./helpers/speaking { peak_of_pairs, speak_each_row }
import ./helpers/two_vowels { two_vowels }

test "words are spelled as rows of the table" {
  voice = short_sounds.small_voice()
  expect voice.spell(["s a", " a  _ s "]) == [[1, 0], [0, 2, 1]]
  expect voice.spell(["s a", "zz"]) fails :named("zz")
}

test "a name with a space has a row, but can't be spelled" {
  aa = two_vowels().sounds[0]
  voice = Voice.new([aa, Sound { ..aa, name: "long a" }], 16_000)
  expect voice.row_of("long a") == 1
  expect voice.spell(["long a"]) fails error and "{error}" == "the table has no sound named long"
}

test "a token can't name a row that the table lacks" {
  var batch = Batch.new(two_vowels())
  expect batch.submit(Token { words: [[0, 2]] }, 0) fails error
    and "{error}" == "the table has no row 2"
}

test "an empty table speaks only empty words" {
  var batch = Batch.new(Voice.new([], 16_000))
  expect batch.submit(Token { words: [[0]] }, 0) fails :at_row(0)
  ticket = batch.submit(Token { words: [[], []], speed: 300 }, 0)
  heard = batch.collect(ticket) else panic("it was just submitted")
  expect heard.samples.is_empty() and heard.words == List.filled(2, Span { start: 0, end: 0 })
  expect batch.is_idle()
}

test "a table can't use a name twice" {
  expect Voice.new([
    short_sounds.vowel(),
    short_sounds.hiss(),
    short_sounds.vowel(),
  ]) fails :duplicate_name("a")
}

test "a table has to suit its sample rate" {
  expect Voice.new([short_sounds.vowel(), short_sounds.hiss()], 15_111) fails :resonance_too_high(
    "s"
  )
  expect Voice.new([short_sounds.vowel(), short_sounds.hiss()], 15_112) succeeds
}

fn with_resonance(at: Size, frequency: Int, bandwidth: Int) -> List<Sound> {
  var sound = short_sounds.vowel()
  sound.resonances[at] = Resonance { frequency, bandwidth }
  [Sound { ..short_sounds.vowel(), name: "fine" }, sound]
}

test "at an odd rate, the last whole numbers within the limits are allowed" {
  expect Voice.new(with_resonance(0, each(50, 4961), each(20, 5512)), 11_025) succeeds
  expect Voice.new(with_resonance(0, 4961, 100), 11_024) fails :resonance_too_high("a")
  expect Voice.new(with_resonance(0, 500, 5512), 11_024) fails :resonance_too_wide("a")
}

test "a refusal names the sound and the limit that it broke" {
  (frequency, bandwidth, message) = each(
    (49, 100, "a has a frequency below 50 Hz"),
    (7201, 100, "a has a frequency above 45% of the sample rate"),
    (Int.max_value(), 100, "a has a frequency above 45% of the sample rate"),
    (500, 19, "a has a bandwidth below 20 Hz"),
    (500, 8000, "a has a bandwidth that isn't below half the sample rate"),
    (500, Int.max_value(), "a has a bandwidth that isn't below half the sample rate"),
  )

  expect Voice.new(with_resonance(each(0..5), frequency, bandwidth), 16_000) fails error
    and "{error}" == message
}

// The sound, with these frequencies and bandwidths in place of its first resonances.
fn starting_with(take sound: Sound, resonances: [(Int, Int)]) -> Sound {
  for at, (frequency, bandwidth) in resonances {
    sound.resonances[at] = Resonance { frequency, bandwidth }
  }

  sound
}

test "a table with several faults is refused for the first" {
  [aa, iy] = two_vowels().sounds else panic("it has two sounds")
  expect Voice.new([starting_with(aa, [(49, 19)])], 16_000) fails :resonance_too_low("aa")
  expect Voice.new([starting_with(aa, [(720, 19), (49, 100)])], 16_000) fails :resonance_too_narrow(
    "aa"
  )
  expect Voice.new([aa, starting_with(aa, [(49, 80)])], 16_000) fails :duplicate_name("aa")
  expect Voice.new([starting_with(iy, [(290, 8000)]), aa, aa], 16_000) fails :resonance_too_wide(
    "iy"
  )
}

fn english_capped_at(highest: Int) -> List<Sound> {
  var sounds = english.sounds()
  for edit sound in sounds {
    for edit resonance in sound.resonances {
      resonance.frequency = min(resonance.frequency, highest)
    }
  }

  sounds
}

fn english_with_pause(frequency: Int, bandwidth: Int) -> List<Sound> {
  pause = Sound {
    name: "_",
    length: Length { usual: 80ms, minimum: 10ms },
    resonances: [Resonance { frequency, bandwidth }; 5],
  }

  english.sounds() + [pause]
}

test "the English table needs a rate at which its highest frequency is at most 45%" {
  expect Voice.new(english.sounds(), 16_000) succeeds
  expect Voice.new(english.sounds(), each(15_999, 14_401)) fails :resonance_too_high(_)
}

test "at a rate of 8,000, its frequencies have to be capped at 3,600" {
  expect Voice.new(english_capped_at(3600), 8000) succeeds
  expect Voice.new(english_capped_at(each(3999, 3601)), 8000) fails :resonance_too_high(_)
}

test "a pause's resonances have the same limits as any other's" {
  expect Voice.new(english_with_pause(50, 20)) succeeds
  expect Voice.new(english_with_pause(1, 1)) fails :resonance_too_low("_")
  expect Voice.new(english_with_pause(49, 100)) fails :resonance_too_low("_")
  expect Voice.new(english_with_pause(500, 19)) fails :resonance_too_narrow("_")
}

test "capped at 3,600, no pair clips at a rate of 8,000" {
  set_time_limit(120s)
  expect peak_of_pairs(Voice.new(english_capped_at(3600), 8000), 0, each(100, 300)) < 32_767
}

fn readme_pause() -> Sound {
  Sound {
    name: "_",
    length: Length { usual: 80ms, minimum: 10ms },
    resonances: [
      Resonance { frequency: 500, bandwidth: 200 },
      Resonance { frequency: 1500, bandwidth: 300 },
      Resonance { frequency: 2500, bandwidth: 300 },
      Resonance { frequency: 3300, bandwidth: 300 },
      Resonance { frequency: 3600, bandwidth: 300 },
    ],
  }
}

test "README.md's pause falls silent after any sound" {
  voice = Voice.new(english.sounds() + [readme_pause()])
  pause = voice.row_of("_")
  for speech in speak_each_row(voice, row => Token { words: [[row], [pause]] }) {
    expect peak(speech.samples) <= 15_000
    expect peak(speech.samples.last_items(441)) == 0
  }
}

test "neither that pause nor one at the lower limits cracks beside any sound" {
  voice = Voice.new(each(english.sounds() + [readme_pause()], english_with_pause(50, 20)))
  (uw, pause) = (voice.row_of("uw"), voice.row_of("_"))
  for speech in speak_each_row(voice, row => Token { words: [[uw, pause], [row], [pause]] }) {
    expect peak(speech.samples) <= 15_000
  }
}
