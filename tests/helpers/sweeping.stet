// The rates, depths and speeds at which a program speaks every pair of English sounds.
import patter { SampleRate, Speed }
import random

pub data Setting { rate: SampleRate, depth: Size, speed: Speed }

pub const fastest = 750  // From here on, every sound is at its minimum.

// Each mix of these depths and speeds, at the usual rates and at the highest.
pub fn fixed_settings(depths: [Size], speeds: [Speed]) -> List<Setting> {
  var settings = List<Setting>()
  for rate in [16_000, 22_050, 44_100, 48_000, 192_000] {
    for depth in depths {
      for speed in speeds { settings.push(Setting { rate, depth, speed }) }
    }
  }

  settings
}

pub fn random_settings(count: Size, seed: u64, deepest: Size, slowest: Speed) -> List<Setting> {
  var rng = random.new(seed)
  List.filled_by(count, _ => Setting {
    rate: draw_by_octave(edit rng, 16_000, 192_000),
    depth: rng.between(0, deepest),
    speed: draw_by_octave(edit rng, slowest, fastest),
  })
}

// Each doubling is as likely as any other.
fn draw_by_octave(edit rng: random.Rng, low: Int, high: Int) -> Int {
  (F64(low) * (F64(high) / F64(low)).pow(rng.float())).to_int() else panic("it's at most high")
}
