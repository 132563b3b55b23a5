// The plain version, which speaks one token, one sample at a time. It shares only the tuning of
// each sound and the noise's seed with the package. Its floats are rounded at the same points, so
// that the two can be compared exactly.
import ../src/job { Speech }
import ../src/score { Span, Token }
import ../src/sounds { Sound }
import ../src/timing { SampleRate, Speed }
import ../src/tuning { Tuning, noise_seed, tune }
import ../src/voice { Voice }

pub type Speaker { pub readonly voice: Voice, tunings: List<Tuning> }

pub fn Speaker.new(take voice: Voice) -> Speaker {
  tunings = voice.sounds.map(sound => tune(sound, voice.sample_rate, voice.pitch.lowest))
  Speaker { voice, tunings }
}

pub fn Speaker.speak(self, token: Token) -> Speech {
  claim result.samples.size == token.samples_of(token.rows(), @voice)
  claim token.has_spans(result.words, @voice)

  (scale, rate) = (@voice.pitch, @voice.sample_rate)
  var throat = Throat { rate, pitch: min(scale.lowest + token.depth * scale.step, scale.highest) }
  var samples = List<i16>(), words = List<Span>()
  for at, word in token.words {
    invariant samples.size == token.samples_of(token.words[..at].flat_map(rows => rows), @voice)
    invariant words.size == at and every done, span in words {
      span.start == token.samples_of(token.words[..done].flat_map(rows => rows), @voice)
        and span.end == span.start + token.samples_of(token.words[done], @voice)
    }

    start = samples.size
    for done, row in word {
      invariant samples.size == start + token.samples_of(word[..done], @voice)

      sound = @voice.sounds[row]
      frames = count_frames(sound, token.speed, rate)
      glide = if samples.is_empty() { 0 } else { (frames - 1) * sound.glide / 100 }
      spec before = samples.size
      for frame in 0..frames {
        invariant samples.size == before + 32 * frame

        throat.move_toward(@tunings[row], max(glide - frame, 0))
        throat.add_frame(edit samples)
      }
    }

    words.push(Span { start, end: samples.size })
  }

  for at in max(samples.size - 32, 0)..samples.size {
    samples[at] = i16(Int(samples[at]) * (samples.size - 1 - at) / 32)
  }

  Speech { samples, words }
}

// Adds frames until the sound is long enough.
fn count_frames(sound: Sound, speed: Speed, rate: SampleRate) -> Int {
  claim result == sound.length.exact_frames(speed, rate)

  var frames = 0
  while frames * 32 * 1_000_000 < sound.length.minimum.micros() * rate
      or frames * 32 * 1_000_000 * speed < sound.length.usual.micros() * rate * 100 {
    frames += 1
  }

  frames
}

type Throat {
  rate: Int,
  pitch: Int,
  tuning: Tuning = Tuning {},
  phase: F32 = 0.0,
  noise: u32 = noise_seed,
  states: [(F32, F32); 5] = [(0.0, 0.0); 5],
}

fn Throat.move_toward(edit self, target: Tuning, frames_between: Int) {
  share = F32(frames_between) / F32(frames_between + 1)
  @tuning.buzz.power = blend(@tuning.buzz.power, target.buzz.power, share)
  @tuning.buzz.boost_root = blend(@tuning.buzz.boost_root, target.buzz.boost_root, share)
  @tuning.hiss.power = blend(@tuning.hiss.power, target.hiss.power, share)
  @tuning.hiss.boost_root = blend(@tuning.hiss.boost_root, target.hiss.boost_root, share)
  for stage, goal in target.filters {
    edit filter = @tuning.filters[stage]
    filter.gain_root = blend(filter.gain_root, goal.gain_root, share)

    // The pole steps straight toward its goal, and then back out to its radius.
    real = blend(filter.pole_real, goal.pole_real, share)
    imaginary = blend(filter.pole_imaginary, goal.pole_imaginary, share)
    filter.radius_squared = blend(filter.radius_squared, goal.radius_squared, share)
    shortfall = filter.radius_squared - real.mul_add(real, imaginary * imaginary)
    filter.pole_real = real * (1.0 + shortfall / 2.0)
    filter.pole_imaginary = imaginary * (1.0 + shortfall / 2.0)

    // What's still ringing mustn't come out louder than it did.
    reach = blend(filter.reach, goal.reach, share)
    if reach > filter.reach {
      (x, y) = @states[stage]
      @states[stage] = (x * (filter.reach / reach), y * (filter.reach / reach))
    }

    filter.reach = reach
  }
}

fn blend(value: F32, target: F32, share: F32) -> F32 { (value - target).mul_add(share, target) }

fn Throat.add_frame(edit self, edit samples: List<i16>) {
  claim samples.size == old samples.size + 32

  step = F32(2 * @pitch) / F32(@rate)
  half_period = F32(@rate) / F32(2 * @pitch)
  buzz_scale = @tuning.buzz.power.sqrt() * (@tuning.buzz.boost_root * @tuning.buzz.boost_root)
  hiss_scale = @tuning.hiss.power.sqrt() * (@tuning.hiss.boost_root * @tuning.hiss.boost_root)
  for _ in 0..32 {
    @phase += step
    if @phase >= 1.0 { @phase -= 2.0 }
    edge = (@phase.abs() - 1.0).mul_add(half_period, 1.0)
    buzz = if edge > 0.0 { @phase * (-edge).mul_add(edge, 1.0) } else { @phase }

    @noise = @noise *% 1_664_525 +% 1_013_904_223
    hiss = F32(i32.wrap(@noise)) / 2_147_483_648.0

    var signal = buzz.mul_add(buzz_scale, hiss.mul_add(hiss_scale, 1e-6))
    for stage, filter in @tuning.filters {
      (x, y) = @states[stage]
      gain = (filter.gain_root * filter.gain_root) * (filter.gain_root * filter.gain_root)
      real = filter.pole_real.mul_add(x, (-filter.pole_imaginary).mul_add(y, gain * signal))
      signal = filter.pole_imaginary.mul_add(x, filter.pole_real * y)
      @states[stage] = (real, signal)
    }

    samples.push(i16(signal.to_int_clamped(-32_767, 32_767)))
  }
}
