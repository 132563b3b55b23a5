// The vector code. Every quantity is a row with an item for each lane, and no arithmetic mixes
// one lane with another.
//
// This file has the lanes' state, and `render`, which makes a frame in three steps. Each step is a
// part: it glides the tunings, runs the sources and filters, and packs the samples into frames.

part kernel/glide, kernel/filters, kernel/frames, proofs/kernel

import ./pitch { Pitch }
import ./sounds { resonance_count }
import ./throat { Throat, blended, ringing_kept }
import ./timing { SampleRate, frame_size }
import ./tuning { Drive, Filter, Tuning, noise_seed }

// One vector of AVX-512, or two of AVX2.
pub const lane_count = 16

// A frame is made in pairs of samples, and `render` records one lane's old frame before each pair.
// So whichever of `frame_size` and `lane_count` changes, there have to be as many pairs as lanes.
const pair_count = frame_size / 2

claim pair_count == lane_count

pub type Lane = Int where 0 <= it < lane_count
pub type Frame = [i16; frame_size]

type Row = [F32; lane_count]
type Stage = Int where 0 <= it < resonance_count
type Stages = [Row; resonance_count]
type PairCount = Int where 0 <= it <= pair_count

const zeros: Row = [0.0; lane_count]

pub type Kernel {
  now: Tunings = Tunings {},
  target: Tunings = Tunings {},
  // The frames that are still to come between `now` and `target`.
  glide_frames: [Countdown; lane_count] = [0; lane_count],
  phase_step: Row = zeros,
  half_period: Row = zeros,  // In samples, so it's 1 / phase_step.
  sources: Sources = Sources {},
  real: Stages = [zeros; resonance_count],
  imaginary: Stages = [zeros; resonance_count],
  // This never changes. With a constant, the loop in `render` would be unrolled, and its AVX2 code
  // would no longer fit in the instruction cache.
  pairs_per_frame: PairCount = pair_count,
}
  claim @pairs_per_frame == pair_count

// One lane's share of the state.
pub spec fn Kernel.throat(self, lane: Lane) -> Throat {
  opaque

  @throat_with(lane, @sources, @real, @imaginary)
}

spec fn Kernel.throat_with(
  self,
  lane: Lane,
  sources: Sources,
  real: Stages,
  imaginary: Stages,
) -> Throat {
  Throat {
    now: @now.get(lane),
    target: @target.get(lane),
    glide_frames: @glide_frames[lane],
    phase_step: @phase_step[lane],
    half_period: @half_period[lane],
    wave: sources.wave[lane],
    noise: sources.noise[lane],
    phase: sources.phase[lane],
    real: column(real, lane),
    imaginary: column(imaginary, lane),
  }
}

spec fn column(stages: Stages, lane: Lane) -> [F32; resonance_count] {
  [stages[0][lane], stages[1][lane], stages[2][lane], stages[3][lane], stages[4][lane]]
}

pub spec fn Kernel.differs_only_in(self, lane: Lane, before: Kernel) -> Bool {
  every other: Lane {
    other == lane or identical(@throat(other), before.throat(other))
  }
}

pub fn Kernel.new() -> Kernel {
  claim every lane: Lane { result.throat(lane).is_quiet() }

  Kernel {}
}

// Leaves no trace of what the lane was saying.
pub simd fn Kernel.silence(edit self, lane: Lane) {
  claim identical(@throat(lane), Throat {}) and @throat(lane).is_quiet()
  claim @differs_only_in(lane, old self)

  @now.set(lane, Tuning {})
  @target.set(lane, Tuning {})
  @glide_frames[lane] = 0
  @phase_step[lane] = 0.0
  @half_period[lane] = 0.0
  @sources.wave[lane] = 0.0
  @sources.noise[lane] = 0
  @sources.phase[lane] = 0.0
  for stage in 0..resonance_count {
    @real[stage][lane] = 0.0
    @imaginary[stage][lane] = 0.0
  }
}

// Every token starts from the same state, and that includes the noise, which runs in idle lanes
// too.
pub fn Kernel.restart(edit self, lane: Lane, pitch: Pitch, rate: SampleRate) {
  claim identical(@throat(lane), Throat.new(pitch, rate))
  claim @differs_only_in(lane, old self)

  @silence(lane)
  (step, half_period) = (F32(2 * pitch) / F32(rate), F32(rate) / F32(2 * pitch))
  @phase_step[lane] = step
  @half_period[lane] = half_period
  @sources.wave[lane] = buzz(step, half_period)
  @sources.noise[lane] = scramble(noise_seed)
  @sources.phase[lane] = climb(step, step)
}

// Replaces each lane's frame with its next. It first passes the old one to `record`, a lane at a
// time in between samples, where that work overlaps the arithmetic and its stores are spread out.
pub inline fn Kernel.render(edit self, edit frames: [Frame; lane_count], record: fn(Int, Frame)) {
  // What a lane says, and what it remembers, depend on nothing outside that lane.
  claim every lane: Lane { frames[lane] == (old self).throat(lane).frame() }
  claim every lane: Lane {
    identical(@throat(lane), (old self).throat(lane).after_frame())
  }

  kept = @glide()
  gain = @now.gain()

  // The state is copied to locals so that it stays in registers.
  var real = scaled(@real, kept), imaginary = scaled(@imaginary, kept), sources = @sources
  var pairs: Pairs = [[0; lane_count]; pair_count]
  for at in 0..@pairs_per_frame {
    invariant every lane: Lane {
      identical(
        @throat_with(lane, sources, real, imaginary),
        (old self).throat(lane).glided().after_samples(2 * at),
      )
    }

    invariant every lane: Lane {
      every done in 0..at {
        holds_pair(pairs[done][lane], (old self).throat(lane).glided(), done)
      }
    }

    // There are as many pairs as lanes, so this reaches each lane once.
    record(at, frames[at])
    (first, second) = @next_pair(gain, edit sources, edit real, edit imaginary)
    spec before = pairs
    for lane in 0..lane_count {
      // The earlier pairs are left alone.
      invariant every done in 0..at { pairs[done] == before[done] }
      invariant every done in 0..lane { pairs[at][done] == pack(first[done], second[done]) }

      pairs[at][lane] = pack(first[lane], second[lane])
    }

    prove every lane: Lane {
      holds_pair(pairs[at][lane], (old self).throat(lane).glided(), at)
    }
  }

  @real = real
  @imaginary = imaginary
  @sources = sources
  unpack(pairs, edit frames)

  // Needed by slow/release.sh: without this lemma, an importer may not find the proof. Each caller
  // proves this again for its own closure, so the long part has to stay out of line.
  prove every lane: Lane { frames[lane] == (old self).throat(lane).frame() } by {
    pairs_make_frame(pairs, lane, frames[lane], (old self).throat(lane))
  }
}
