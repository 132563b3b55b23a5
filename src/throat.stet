// What one lane of the kernel does, told a sample at a time and with no other lane in sight. It's
// only for proofs, and shares no code with the kernel.

part proofs/throat

import ./sounds { resonance_count }
import ./timing { frame_size }
import ./tuning { Drive, Filter, Tuning, noise_seed }

// All that a lane remembers. With the defaults, it's silent.
pub spec data Throat {
  now: Tuning = Tuning {},
  target: Tuning = Tuning {},
  glide_frames: Size = 0,
  phase_step: F32 = 0.0,
  half_period: F32 = 0.0,
  wave: F32 = 0.0,
  noise: u32 = 0,
  phase: F32 = 0.0,
  real: [F32; resonance_count] = [0.0; resonance_count],
  imaginary: [F32; resonance_count] = [0.0; resonance_count],
}

// Where every token at this pitch starts from.
pub spec fn Throat.new(pitch: Int, rate: Int) -> Throat {
  (phase_step, half_period) = (F32(2 * pitch) / F32(rate), F32(rate) / F32(2 * pitch))
  Throat { phase_step, half_period, noise: noise_seed, phase: phase_step }.with_next_sources()
}

pub spec fn Throat.aimed_at(self, target: Tuning, frames: Size) -> Throat {
  Throat { ..self, target, glide_frames: frames }
}

// Whether its next frame stops short of the target.
pub spec fn Throat.is_gliding(self) -> Bool { @glide_frames > 0 }

// How much of the way to the target its next frame leaves.
pub spec fn Throat.share_left(self) -> F32 { F32(@glide_frames) / F32(@glide_frames + 1) }

// The samples of its next frame.
pub spec fn Throat.frame(self) -> [i16] {
  opaque

  claim result.size == frame_size

  range_list(0, frame_size).map(at => @glided().after_samples(at + 1).sample())
}

pub spec fn Throat.after_frame(self) -> Throat {
  opaque

  claim result.glide_frames == max(@glide_frames - 1, 0)

  @glided().after_samples(frame_size)
}

// A frame begins with a step toward the target, which damps any ringing that it would make louder.
pub spec fn Throat.glided(self) -> Throat {
  opaque

  claim result.glide_frames == max(@glide_frames - 1, 0)
  claim every stage in 0..resonance_count {
    filter = blended(@now.filters[stage], @target.filters[stage], @share_left())
    kept = ringing_kept(@now.filters[stage], filter)
    identical(result.now.filters[stage], filter)
      and identical(result.real[stage], @real[stage] * kept)
      and identical(result.imaginary[stage], @imaginary[stage] * kept)
  }

  share = @share_left()
  var next = self
  next.glide_frames = max(@glide_frames - 1, 0)
  next.now.buzz = blended_drive(@now.buzz, @target.buzz, share)
  next.now.hiss = blended_drive(@now.hiss, @target.hiss, share)
  for stage in 0..resonance_count {
    filter = blended(@now.filters[stage], @target.filters[stage], share)
    kept = ringing_kept(@now.filters[stage], filter)
    next.now.filters[stage] = filter
    next.real[stage] = @real[stage] * kept
    next.imaginary[stage] = @imaginary[stage] * kept
  }

  next
}

spec fn blended_drive(from: Drive, to: Drive, share: F32) -> Drive {
  Drive {
    power: blend(from.power, to.power, share),
    boost_root: blend(from.boost_root, to.boost_root, share),
  }
}

pub spec fn blended(from: Filter, to: Filter, share: F32) -> Filter {
  a = blend(from.pole_real, to.pole_real, share)
  b = blend(from.pole_imaginary, to.pole_imaginary, share)
  radius_squared = blend(from.radius_squared, to.radius_squared, share)
  stretch = (radius_squared - a.mul_add(a, b * b)).mul_add(0.5, 1.0)
  Filter {
    pole_real: a * stretch,
    pole_imaginary: b * stretch,
    radius_squared,
    gain_root: blend(from.gain_root, to.gain_root, share),
    reach: blend(from.reach, to.reach, share),
  }
}

pub spec fn ringing_kept(from: Filter, to: Filter) -> F32 {
  if to.reach > from.reach { from.reach / to.reach } else { 1.0 }
}

spec fn blend(value: F32, target: F32, share: F32) -> F32 {
  (value - target).mul_add(share, target)
}

pub spec fn Throat.after_samples(self, count: Int) -> Throat {
  claim result.glide_frames == @glide_frames

  if count <= 0 { self } else { @after_samples(count - 1).after_sample() }
}

pub spec fn Throat.after_sample(self) -> Throat {
  opaque

  claim identical(result, Throat {
    ..@with_next_sources(),
    real: result.real,
    imaginary: result.imaginary,
  })

  claim every stage in 0..resonance_count {
    identical((result.real[stage], result.imaginary[stage]), @ringing(stage))
  }

  var next = @with_next_sources()
  for stage in 0..resonance_count {
    (real, imaginary) = @ringing(stage)
    next.real[stage] = real
    next.imaginary[stage] = imaginary
  }

  next
}

// What goes into a filter at the coming sample, or comes out of the last.
pub spec fn Throat.signal_into(self, stage: Int) -> F32 {
  require 0 <= stage <= resonance_count
  decreases 2 * stage

  if stage > 0 { return @ringing(stage - 1).1 }
  buzz = @now.buzz.power.sqrt() * (@now.buzz.boost_root * @now.buzz.boost_root)
  hiss = @now.hiss.power.sqrt() * (@now.hiss.boost_root * @now.hiss.boost_root)
  @wave.mul_add(buzz, F32(i32.wrap(@noise)).mul_add(hiss / 2_147_483_648.0, 1e-6))
}

// A filter's state after the coming sample.
pub spec fn Throat.ringing(self, stage: Int) -> (F32, F32) {
  require 0 <= stage < resonance_count
  decreases 2 * stage + 1

  Filter { pole_real: a, pole_imaginary: b, gain_root: root, .. } = @now.filters[stage]
  (x, y) = (@real[stage], @imaginary[stage])
  input = (root * root) * (root * root) * @signal_into(stage)
  (a.mul_add(x, (-b).mul_add(y, input)), b.mul_add(x, a * y))
}

pub spec fn Throat.with_next_sources(self) -> Throat {
  nearness = @phase.abs().mul_add(@half_period, 1.0 - @half_period)
  edge = if nearness > 0.0 { nearness } else { 0.0 }
  climbed = @phase + @phase_step
  Throat {
    ..self,
    wave: @phase * (-edge).mul_add(edge, 1.0),
    noise: @noise *% 1_664_525 +% 1_013_904_223,
    phase: if climbed >= 1.0 { climbed - 2.0 } else { climbed },
  }
}

// The sample that has just left the last filter.
pub spec fn Throat.sample(self) -> i16 {
  i16(@imaginary[resonance_count - 1].to_int_clamped(-32_767, 32_767))
}

// It has no source, and nothing rings in it. Its noise may run on, unheard.
pub spec fn Throat.is_quiet(self) -> Bool {
  opaque

  @glide_frames == 0
    and @phase_step == 0.0
    and @half_period == 0.0
    and @wave == 0.0
    and @phase == 0.0
    and @now == Tuning {}
    and @target == Tuning {}
    and every stage in 0..resonance_count { @real[stage] == 0.0 and @imaginary[stage] == 0.0 }
}

pub proof fn quiet_stays_quiet(throat: Throat) {
  require throat.is_quiet()
  claim throat.after_frame().is_quiet()
  claim every sample in throat.frame() { sample == 0 }

  glide_is_quiet(throat)
  prove every count in 0..=frame_size { throat.glided().after_samples(count).is_quiet() } by {
    samples_are_quiet(throat.glided(), count)
  }

  prove every at in 0..frame_size { throat.frame()[at] == 0 } by {
    silent_sample(throat.glided().after_samples(at + 1))
  }
}
