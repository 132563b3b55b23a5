// A few short sounds that the tests share.
import ../../src/score { Token }
import ../../src/sounds { Resonance, Sound }
import ../../src/timing { Length }
import ../../src/voice { Voice }

pub fn resonances(frequencies: [Int; 5], bandwidth: Int) -> [Resonance; 5] {
  var chain = [Resonance { frequency: 1, bandwidth }; 5]
  for at, frequency in frequencies { chain[at].frequency = frequency }
  chain
}

pub fn vowel() -> Sound {
  Sound {
    name: "a",
    length: Length { usual: 20ms, minimum: 5ms },
    buzz: 10,
    resonances: resonances([700, 1200, 2600, 3300, 4200], 90),
  }
}

pub fn hiss() -> Sound {
  Sound {
    name: "s",
    length: Length { usual: 13ms, minimum: 4ms },
    hiss: 5,
    resonances: resonances([1500, 3000, 4800, 5600, 6800], 900),
    glide: 0,
  }
}

pub fn pause() -> Sound {
  Sound { ..vowel(), name: "_", length: Length { usual: 6ms, minimum: 0s }, buzz: 0, glide: 100 }
}

// A frame is 2 ms at this rate.
pub fn small_voice() -> Voice { Voice.new([vowel(), hiss(), pause()], 16_000) }

type ShortRow = Int where 0 <= it < 3
type ShortWord = List<ShortRow> where it.size <= 3
type ShortWords = List<ShortWord> where it.size <= 2
type ShortSpeed = Int where 80 <= it <= 1000

// A token of the small voice, for tests to generate.
pub data ShortToken { words: ShortWords, depth: u8, speed: ShortSpeed }

pub fn ShortToken.token(self) -> Token {
  Token { words: @words.map(word => word.map(row => Int(row))), depth: @depth, speed: @speed }
}
