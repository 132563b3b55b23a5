import patter { Speech, Token }
import ../tests/helpers/listening { level, peak, quietest_level, strength }
import ../tests/helpers/speaking { peak_of_pairs, speak_alone }

test "stops and diphthongs take two rows each" {
  voice = Voice.new(sounds(), 16_000)
  expect pronounce(voice, ["g eh t", "n ey m"]) == voice.spell(["-g g eh -t t", "n eh ~y m"])
}

fn say(voice: Voice, words: [Str], depth: Size, speed: Int) -> Speech {
  speak_alone(voice, Token { words: voice.spell(words), depth, speed })
}

test "a hiss sounds the same at every depth" {
  voice = Voice.new(sounds())
  expect say(voice, ["sh"], 0, 100) == say(voice, ["sh"], 9, 100)
}

test "a word with a z is about as loud as its sounds are alone" {
  (word, rate, depth, speed, sample_count, least, most) = each(
    ("ih z", 16_000, 0, 400, 736, 6000, 12_500),
    ("ih z", 22_050, 0, 400, 1024, 6000, 12_500),
    ("s aa ~y z", 16_000, 2, 300, 2144, 6000, 15_000),
    ("y uw z er z", 16_000, 4, 800, 1760, 5000, 15_000),
    ("d z", 16_000, 0, 100, 1312, 2500, 12_500),
    ("z", 16_000, 0, 400, 320, 2500, 7000),
  )

  heard = say(Voice.new(sounds(), rate), [word], depth, speed).samples
  expect heard.size == sample_count
  expect least <= peak(heard) <= most
}

test "a burst doesn't amplify what's ringing from the sound before" {
  (word, rate, depth, speed) = each(("ao t", 192_000, 13, 200), ("z t", 131_569, 5, 98))
  table_rows = sounds().filter(sound => word.words().has(sound.name))
  expect peak(say(Voice.new(table_rows, rate), [word], depth, speed).samples) < 12_500
}

test "there's no hole in sort" {
  heard = say(Voice.new(sounds()), ["s ao r -t t"], 0, 100).samples
  expect heard.size == 8768
  expect level(heard[2450..2890]) >= 1.6
}

test "there's no hole at the start of switch or true" {
  (first, second, rate, sample_count, join, least) =
    each(("s", "w", 16_000, 2720, 1600, 1.6), ("t", "r", 22_050, 2464, 896, 1.55))

  speech = say(Voice.new(sounds(), rate), [first, second], 0, 100)
  expect speech.samples.size == sample_count and speech.words[1].start == join
  expect (try quietest_level(speech.samples[join..sample_count - 32], rate / 50)) >= least
}

test "one vowel glides evenly into another, for as long as its row says" {
  // This ~y lasts 800 ms, and glides for 90% of that. Its second resonance rises from 1,180 Hz to
  // 2,050, so it passes a harmonic of the pitch at each of these times.
  (ms, hertz) = each((100, 1300), (350, 1600), (600, 1900))
  speech = say(Voice.new(sounds(), 16_000), ["aa", "~y"], 0, 10)
  middle = speech.words[1].start + ms * 16
  heard = speech.samples[middle - 160..middle + 160]
  for beside in [hertz - 100, hertz + 100] {
    expect strength(heard, hertz, 16_000) > strength(heard, beside, 16_000)
  }
}

test "each sound settles at its listed loudness, after a vowel or a z" {
  voice = Voice.new(sounds(), 16_000)
  before = each("ao", "z")
  for sound in voice.sounds {
    // The sound is said twice, for 100 ms each, so that the glide is over by the second.
    speech = say(voice, [before, sound.name, sound.name], 0, sound.length.usual.ms())
    heard = level(speech.samples[speech.words[2].start..])
    listed = F64(sound.buzz).hypot(F64(sound.hiss))

    // Tuning takes the buzz for a smooth spectrum, which leaves a vowel up to 2 dB short.
    expect 0.75 * listed <= heard <= 1.15 * listed
  }
}

// A steady vowel peaks at about 10,000.
test "no change from one sound to another clicks" {
  set_time_limit(120s)
  expect peak_of_pairs(Voice.new(sounds()), 0, 300) < 12_000
}

test "nothing clips, even in deep code at top speed" {
  set_time_limit(120s)
  expect peak_of_pairs(Voice.new(sounds()), each(3, 14, 25), 1000) < 32_767
}
