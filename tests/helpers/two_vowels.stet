// The voice of README.md's example, at a rate where each sound takes 640 samples at speed 300.
import patter { Length, Resonance, Sound, Token, Voice }

pub fn two_vowels() -> Voice {
  Voice.new([voiced("aa", 720, 1180), voiced("iy", 290, 2200)], 16_000)
}

pub fn aa(depth: Size) -> Token { Token { words: [[0]], depth, speed: 300 } }

pub fn iy() -> Token { Token { words: [[1]], speed: 300 } }

fn voiced(name: Str, first: Int, second: Int) -> Sound {
  Sound {
    name,
    length: Length { usual: 120ms, minimum: 25ms },
    buzz: 10,
    resonances: [
      Resonance { frequency: first, bandwidth: 80 },
      Resonance { frequency: second, bandwidth: 100 },
      Resonance { frequency: 2700, bandwidth: 140 },
      Resonance { frequency: 3500, bandwidth: 200 },
      Resonance { frequency: 4500, bandwidth: 250 },
    ],
  }
}
