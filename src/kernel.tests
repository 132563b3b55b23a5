import ../tests/helpers/listening { level, strength }
import ../tests/helpers/short_sounds
import ./sounds { Sound }
import ./tuning { tune }

const rate = 16_000

fn Kernel.play(edit self, lane: Lane, sound: Sound) {
  @restart(lane, 100, rate)
  @glide_to(lane, tune(sound, rate, 100), 0)
}

fn Kernel.listen(edit self, lane: Lane, frame_count: Int) -> List<i16> {
  var heard = List<i16>(), frames = [[i16(0); frame_size]; lane_count]
  for _ in 0..frame_count {
    @render(edit frames, (_, _) => {})
    heard.extend(frames[lane])
  }

  heard
}

fn steady(sound: Sound) -> List<i16> {
  var kernel = Kernel.new()
  kernel.play(3, sound)
  _ = kernel.listen(3, 20)
  kernel.listen(3, 100)
}

test "a sound is as loud as its row says" {
  expect 8.0 < level(steady(short_sounds.vowel())) < 12.0
  expect 4.5 < level(steady(short_sounds.hiss())) < 5.5
}

test "a vowel has a peak at each of its resonances" {
  heard = steady(short_sounds.vowel())
  for resonance in short_sounds.vowel().resonances {
    for offset in [-100, 100] {
      beside = strength(heard, resonance.frequency + offset, rate)
      expect strength(heard, resonance.frequency, rate) > beside
    }
  }
}

test "a lane that's silenced in the middle of a glide is as good as new" {
  lane = each(0..lane_count)
  var kernel = Kernel.new()
  kernel.play(lane, Sound { ..short_sounds.vowel(), hiss: 5 })
  _ = kernel.listen(lane, 2)
  kernel.glide_to(lane, tune(short_sounds.hiss(), rate, 100), 9)
  expect level(kernel.listen(lane, 4)) > 0.0
  kernel.silence(lane)

  // The noise of the other lanes runs on, unheard.
  noise = kernel.sources.noise
  expect noise[lane] == 0 and kernel == Kernel { sources: Sources { noise } }
  expect level(kernel.listen(lane, 4)) == 0.0
}

type Frequency = Int where 50 <= it <= 7200
type Bandwidth = Int where 20 <= it < 8000

fn chain_at(frequency: Frequency, bandwidth: Bandwidth) -> Tuning {
  resonances = short_sounds.resonances([frequency; 5], bandwidth)
  tune(Sound { ..short_sounds.vowel(), resonances }, rate, 100)
}

fn Kernel.radius(self) -> F32 { @now.pole_real[0][0].hypot(@now.pole_imaginary[0][0]) }

test "a gliding pole is never farther out than both of its ends, and arrives exactly" (
  from: (Frequency, Bandwidth),
  to: (Frequency, Bandwidth),
  frames: u8,
) {
  var kernel = Kernel.new()
  (first, second) = (chain_at(from.0, from.1), chain_at(to.0, to.1))
  farthest = max(first.filters[0].radius_squared, second.filters[0].radius_squared).sqrt()
  kernel.glide_to(0, first, 0)
  _ = kernel.glide()
  kernel.glide_to(0, second, frames)
  for _ in 0..=frames {
    _ = kernel.glide()
    expect kernel.radius() <= farthest + 1e-6
  }

  expect kernel.now == kernel.target
}

test "a resonance stays narrow while it glides a long way" {
  var kernel = Kernel.new()
  kernel.glide_to(0, chain_at(4000, 100), 0)
  _ = kernel.glide()
  steady = kernel.radius()
  kernel.glide_to(0, chain_at(600, 100), 12)
  for _ in 0..12 {
    _ = kernel.glide()
    expect 1.0 - kernel.radius() < 2.0 * (1.0 - steady)
  }
}

test "a glide moves on with every frame, however long it is" {
  // The last is the longest sound's.
  frames: Countdown = each(8, 1 << 24, 1 << 25, 2_160_000_000 - 1)
  var gliding = Kernel.new(), shorter = Kernel.new()
  gliding.glide_to(0, Tuning {}, frames)
  _ = gliding.listen(0, 8)
  shorter.glide_to(0, Tuning {}, frames - 8)
  expect gliding.glide_frames == shorter.glide_frames
}

test "a long pause is silent, and doesn't decay into subnormal floats" {
  var kernel = Kernel.new()
  kernel.play(0, short_sounds.vowel())
  _ = kernel.listen(0, 10)
  kernel.glide_to(0, tune(short_sounds.pause(), rate, 100), 3)
  _ = kernel.listen(0, 300)
  expect level(kernel.listen(0, 1)) == 0.0
  for stage in 0..resonance_count {
    expect kernel.real[stage][0].abs() > 1e-20 and kernel.imaginary[stage][0].abs() > 1e-20
  }
}

test "the buzz is rounded as in the plain version" (any_rate: SampleRate, pitch: Pitch, n: u8) {
  half_period = F32(any_rate) / F32(2 * pitch)
  near_jump = 1.0 - F32(n) / 128.0 / half_period
  for phase in [near_jump, -near_jump, F32(n) / 256.0] {
    edge = (phase.abs() - 1.0).mul_add(half_period, 1.0)
    expect buzz(phase, half_period)
      == if edge > 0.0 { phase * (-edge).mul_add(edge, 1.0) } else { phase }
  }
}
