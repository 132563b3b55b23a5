// Speaks every pair of English sounds at many rates, depths and speeds, and exits with 1 if any
// cracks or loses its burst. It's a program so that it runs optimized.
import cli
import patter { Token, Voice }
import ../demo/english
import ./helpers/listening { level, peak }
import ./helpers/speaking { speak_each_pair, speak_each_row }
import ./helpers/sweeping { Setting, fastest, fixed_settings, random_settings }

// Listens to every pair of English sounds.
data Options {
  draws: Size = 500,  // how many random settings to try, after the fixed ones
  seed: u64 = 1,      // chooses the random settings
}

Options is cli.Cli

const full_scale = 32_767
const deepest = 25  // Deeper code has the same pitch.

fn main() -> u8 {
  options = cli.read<Options>("pairs") catch e { return cli.report(e) }
  settings = fixed_settings([0, 13, deepest], [50, 100, 200, 400, fastest])
    + random_settings(options.draws, options.seed, deepest, slowest: 30)

  var failed = 0
  for setting in settings {
    fault = faults_at(setting).first() else continue
    Console.print("{setting}: {fault}")
    failed += 1
  }

  Console.print("{failed} of {settings.size} settings failed")
  if failed == 0 { 0 } else { 1 }
}

fn faults_at(setting: Setting) -> List<Text> {
  Setting { rate, depth, speed } = setting
  voice = Voice.new(english.sounds(), rate)
  alone = speak_each_row(voice, row => Token { words: [[row]], depth, speed })
  loudest = alone.map(speech => peak(speech.samples)).max() else panic("the table has sounds")
  var faults = List<Text>()
  speak_each_pair(voice, depth, speed, (before, row, speech) => {
    (first, second) = (voice.sounds[before], voice.sounds[row])
    greatest = peak(speech.samples)
    if greatest >= full_scale or greatest > 2 * loudest {
      faults.push("{first.name} {second.name} peaks at {greatest}, and none alone above {loudest}")
    }

    is_burst = second.glide == 0
    ending = speech.samples[speech.words[1].start..]
    if is_burst and 3.0 * level(ending) <= level(alone[row].samples) {
      faults.push("the burst of {second.name} is lost after {first.name}")
    }
  })

  faults
}
