// Speaks every pair of English sounds at many rates, depths and speeds, and exits with 1 if any
// cracks or loses its burst. It's a program so that it runs optimized.
import cli
import patter { Voice }
import random
import ../demo/english
import ./helpers/listening { level, peak }
import ./helpers/sweeping { Setting, draw_by_octave, fastest, speak_each_after }

// Listens to every pair of English sounds.
data Options {
  draws: Size = 500,  // how many random settings to try, after the fixed ones
  seed: u64 = 1,      // chooses the random settings
}

Options is cli.Cli

const full_scale = 32_767
const deepest = 25  // Deeper code has the same pitch.

fn main() -> u8 {
  options = cli.read<Options>("pairs") catch e { return cli.report(e) }
  var rng = random.new(options.seed), settings = fixed_settings(), failed = 0
  for _ in 0..options.draws { settings.push(draw_setting(edit rng)) }
  for setting in settings {
    fault = first_fault(setting) else continue
    Console.print("{setting}: {fault}")
    failed += 1
  }

  Console.print("{failed} of {settings.size} settings failed")
  if failed == 0 { 0 } else { 1 }
}

// The usual rates, and the ends of each range.
fn fixed_settings() -> List<Setting> {
  var settings = List<Setting>()
  for rate in [16_000, 22_050, 44_100, 48_000, 192_000] {
    for depth in [0, 13, deepest] {
      for speed in [50, 100, 200, 400, fastest] { settings.push(Setting { rate, depth, speed }) }
    }
  }

  settings
}

fn draw_setting(edit rng: random.Rng) -> Setting {
  Setting {
    rate: draw_by_octave(edit rng, 16_000, 192_000),
    depth: rng.between(0, deepest),
    speed: draw_by_octave(edit rng, 30, fastest),
  }
}

fn first_fault(setting: Setting) -> Text? {
  voice = Voice.new(english.sounds(), setting.rate)
  alone = speak_each_after([], voice, setting)
  loudest = alone.map(speech => peak(speech.samples)).max() else panic("the table has sounds")
  for before, first in voice.sounds {
    for row, speech in speak_each_after([before], voice, setting) {
      second = voice.sounds[row]
      greatest = peak(speech.samples)
      if greatest >= full_scale or greatest > 2 * loudest {
        return "{first.name} {second.name} peaks at {greatest}, and no sound alone above {loudest}"
      }

      is_burst = second.glide == 0
      ending = speech.samples[speech.words[1].start..]
      if is_burst and 3.0 * level(ending) <= level(alone[row].samples) {
        return "the burst of {second.name} is lost after {first.name}"
      }
    }
  }

  none
}
