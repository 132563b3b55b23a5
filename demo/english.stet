// A table of American English to start from, with typical formants for a low voice. It needs a
// sample rate of at least 16,000.
import patter { Length, Resonance, Sound, Voice }

pub fn sounds() -> List<Sound> { vowels() + sonorants() + fricatives() + stops() }

// Spells words that are written in ARPAbet, as in ["g eh t", "n ey m"].
pub fn pronounce(voice: Voice, words: [Str]) -> List<List<Int>> {
  words.flat_map(word => {
    names = word.words().map(parts).join(" ")
    voice.spell([names])
  })
}

// A stop is a closure and then a burst, and a diphthong is a vowel and then a glide.
fn parts(phoneme: Str) -> Text {
  match phoneme {
    "p" | "t" | "k" | "b" | "d" | "g" => "-{phoneme} {phoneme}"
    "ch" => "-t sh"
    "jh" => "-d zh"
    "ey" => "eh ~y"
    "ay" => "aa ~y"
    "oy" => "ao ~y"
    "ow" => "ao ~w"
    "aw" => "aa ~w"
    else => phoneme
  }
}

fn vowels() -> List<Sound> {
  [
    vowel("iy", 130ms, [290, 2200, 2950]),
    vowel("ih", 100ms, [400, 1850, 2570]),
    vowel("eh", 110ms, [530, 1750, 2500]),
    vowel("ae", 160ms, [660, 1680, 2430]),
    vowel("aa", 140ms, [720, 1180, 2500]),
    vowel("ao", 130ms, [570, 900, 2500]),
    vowel("ah", 110ms, [630, 1210, 2500]),
    vowel("ax", 70ms, [500, 1450, 2500]),
    vowel("uh", 110ms, [450, 1060, 2300]),
    vowel("uw", 140ms, [320, 1000, 2220]),
    vowel("er", 140ms, [480, 1320, 1650]),
    Sound { ..vowel("~y", 80ms, [340, 2050, 2650]), glide: 90 },
    Sound { ..vowel("~w", 80ms, [380, 850, 2300]), glide: 90 },
  ]
}

fn sonorants() -> List<Sound> {
  [
    sonorant("w", 7, [290, 610, 2150]),
    sonorant("y", 7, [260, 2070, 3020]),
    sonorant("r", 7, [330, 1060, 1400]),
    sonorant("l", 7, [330, 1050, 2880]),
    nasal("m", [270, 1000, 2150]),
    nasal("n", [270, 1500, 2550]),
    nasal("ng", [270, 2000, 2700]),
  ]
}

const lips = [400, 1100, 2200, 4200, 6200]
const teeth = [500, 1600, 3000, 5200, 7000]
const ridge = [1800, 4000, 5000, 6000, 7200]
const palate = [1700, 2500, 3100, 4200, 5600]
const velum = [900, 1900, 2300, 3400, 4800]

fn fricatives() -> List<Sound> {
  [
    fricative("f", 0, 2, lips),
    fricative("v", 4, 1, lips),
    fricative("th", 0, 2, teeth),
    fricative("dh", 4, 1, teeth),
    fricative("s", 0, 4, ridge),
    fricative("z", 3, 3, [250, 4000, 5000, 6000, 7200]),
    fricative("sh", 0, 5, palate),
    fricative("zh", 3, 3, [250, 2500, 3100, 4200, 5600]),
    fricative("hh", 0, 2, [600, 1500, 2500, 3500, 4500]),
  ]
}

fn stops() -> List<Sound> {
  [
    closure("-p", 0, [250, 900, 2100]),
    closure("-b", 2, [200, 900, 2100]),
    closure("-t", 0, [250, 1700, 2650]),
    closure("-d", 2, [200, 1700, 2650]),
    closure("-k", 0, [250, 1950, 2400]),
    closure("-g", 2, [200, 1950, 2400]),
    burst("p", 35ms, lips),
    burst("b", 10ms, lips),
    burst("t", 40ms, ridge),
    burst("d", 12ms, ridge),
    burst("k", 45ms, velum),
    burst("g", 18ms, velum),
  ]
}

fn vowel(name: Str, usual: Duration, formants: [Int; 3]) -> Sound {
  [first, second, third] = formants
  Sound {
    name,
    length: Length { usual, minimum: 25ms },
    buzz: 10,
    resonances: resonances([first, second, third, 3500, 4500], [80, 100, 140, 200, 250]),
    glide: 35,
  }
}

fn sonorant(name: Str, buzz: Int, formants: [Int; 3]) -> Sound {
  Sound { ..vowel(name, 70ms, formants), length: Length { usual: 70ms, minimum: 18ms }, buzz }
}

fn nasal(name: Str, formants: [Int; 3]) -> Sound {
  var sound = Sound { ..sonorant(name, 6, formants), glide: 15 }
  for edit resonance in sound.resonances[1..] { resonance.bandwidth = 300 }
  sound
}

fn closure(name: Str, buzz: Int, formants: [Int; 3]) -> Sound {
  Sound { ..nasal(name, formants), length: Length { usual: 55ms, minimum: 12ms }, buzz, glide: 35 }
}

fn fricative(name: Str, buzz: Int, hiss: Int, place: [Int; 5]) -> Sound {
  Sound {
    name,
    length: Length { usual: if buzz > 0 { 70ms } else { 100ms }, minimum: 20ms },
    buzz,
    hiss,
    resonances: resonances(place, [if buzz > 0 { 100 } else { 1200 }, 500, 500, 700, 900]),
    glide: 20,
  }
}

fn burst(name: Str, usual: Duration, place: [Int; 5]) -> Sound {
  Sound { ..fricative(name, 0, 4, place), length: Length { usual, minimum: 6ms }, glide: 0 }
}

fn resonances(frequencies: [Int; 5], bandwidths: [Int; 5]) -> [Resonance; 5] {
  var chain = [Resonance { frequency: 1, bandwidth: 1 }; 5]
  for at in 0..5 {
    chain[at] = Resonance { frequency: frequencies[at], bandwidth: bandwidths[at] }
  }

  chain
}
