// Speaks every pair of English sounds at many rates, depths and speeds, and exits with 1 if a glide
// leaves a hole. It's a program so that it runs optimized.
import cli
import patter { Sound, Speed, Token, Voice, frame_size }
import ../demo/english
import ./helpers/listening { level, quietest_level }
import ./helpers/speaking { speak_alone, speak_each_pair }
import ./helpers/sweeping { Setting, fastest, fixed_settings, random_settings }

// Finds the deepest dip in any glide between two English sounds.
data Options {
  draws: Size = 500,     // how many random settings to try, after the fixed ones
  seed: u64 = 1,         // chooses the random settings
  deepest: Size = 8,     // the greatest depth to try
  slowest: Speed = 100,  // the lowest speed to try
}

Options is cli.Cli

// How far the quietest 20 ms of a glide is below the quieter of its two sounds.
data Dip { decibels: F64, pair: Text, setting: Setting }

const allowed_decibels = 8.0

fn main() -> u8 {
  options = cli.read<Options>("holes") catch e { return cli.report(e) }
  dips = settings(options).map(deepest_dip)
  worst = dips.max_by(dip => dip.decibels) else panic("some settings are fixed")
  failed = dips.count(dip => dip.decibels > allowed_decibels)
  Console.print("{worst.setting}: {worst.pair} dips by {worst.decibels.to_fixed(1)} dB")
  Console.print("{failed} of {dips.size} settings failed")
  if failed == 0 { 0 } else { 1 }
}

// At each of these, an unlucky stretch of noise once canceled the buzz of a z or a zh.
const found: List<Setting> = [
  Setting { rate: 113_659, depth: 7, speed: 200 },
  Setting { rate: 98_691, depth: 5, speed: 116 },
  Setting { rate: 106_251, depth: 6, speed: 159 },
]

fn settings(options: Options) -> List<Setting> {
  Options { draws, seed, deepest, slowest } = options
  found
    + fixed_settings([0, deepest / 2, deepest], [slowest, 200, 400, fastest])
    + random_settings(draws, seed, deepest, slowest)
}

// Listens from 10 ms before each join up to the closing fade.
fn deepest_dip(setting: Setting) -> Dip {
  voice = Voice.new(english.sounds(), setting.rate)
  steady = List.filled_by(voice.sounds.size, row => steady_level(voice, row, setting.depth))
  var dips = List<Dip>()
  speak_each_pair(voice, setting.depth, setting.speed, (before, row, speech) => {
    (first, second) = (voice.sounds[before], voice.sounds[row])
    if is_pause(first) or is_pause(second) or second.glide == 0 { return }
    start = max(speech.words[1].start - setting.rate / 100, 0)
    heard = speech.samples[start..speech.samples.size - frame_size]
    quietest = quietest_level(heard, setting.rate / 50) else return
    decibels = 20.0 * (min(steady[before], steady[row]) / quietest).log10()
    dips.push(Dip { decibels, pair: "{first.name} {second.name}", setting })
  })

  dips.max_by(dip => dip.decibels) else panic("most pairs glide")
}

fn is_pause(sound: Sound) -> Bool { sound.buzz == 0 and sound.hiss == 0 }

// The sound is drawn out to about half a second, and has 100 ms to settle.
fn steady_level(voice: Voice, row: Size, depth: Size) -> F64 {
  speed = voice.sounds[row].length.usual.ms() / 5
  speech = speak_alone(voice, Token { words: [[row]], depth, speed })
  level(speech.samples[voice.sample_rate / 10..])
}
