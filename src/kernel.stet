// The vector code. Every quantity is a row with an item for each lane, and no arithmetic mixes
// one lane with another.

part proofs/kernel

import ./pitch { Pitch }
import ./sounds { resonance_count }
import ./throat { Throat, blended, ringing_kept }
import ./timing { SampleRate, frame_size }
import ./tuning { Drive, Filter, Tuning, noise_seed }

// One vector of AVX-512, or two of AVX2.
pub const lane_count = 16

pub type Lane = Int where 0 <= it < lane_count
pub type Frame = [i16; frame_size]

type Row = [F32; lane_count]
type Stage = Int where 0 <= it < resonance_count
type Stages = [Row; resonance_count]

// A frame of every lane, with two samples in each item. That halves the work of sorting it by lane.
type Pairs = [[u32; lane_count]; pair_count]
type Turns = Int where 0 <= it <= pair_count

// A count of frames. The longest sounds have more than an F32 can count by ones.
pub type Countdown = u32 where it < u32.max_value()

const pair_count = frame_size / 2
const zeros: Row = [0.0; lane_count]

// Far too small to reach a sample. It's added to the source so that in a pause the filters don't
// decay into subnormal floats, which would slow every lane down many times over.
const bias: F32 = 1e-6

// A Drive for each lane.
data Drives { power: Row = zeros, boost_root: Row = zeros }

spec fn Drives.get(self, lane: Lane) -> Drive {
  Drive { power: @power[lane], boost_root: @boost_root[lane] }
}

inline fn Drives.amplitude(self, lane: Lane) -> F32 {
  @power[lane].sqrt() * (@boost_root[lane] * @boost_root[lane])
}

// A Tuning for each lane.
data Tunings {
  buzz: Drives = Drives {},
  hiss: Drives = Drives {},
  pole_real: Stages = [zeros; resonance_count],
  pole_imaginary: Stages = [zeros; resonance_count],
  radius_squared: Stages = [zeros; resonance_count],
  gain_root: Stages = [zeros; resonance_count],
  reach: Stages = [zeros; resonance_count],
}

spec fn Tunings.get(self, lane: Lane) -> Tuning {
  filters = [
    @filter(0, lane),
    @filter(1, lane),
    @filter(2, lane),
    @filter(3, lane),
    @filter(4, lane),
  ]
  Tuning { buzz: @buzz.get(lane), hiss: @hiss.get(lane), filters }
}

spec fn Tunings.filter(self, stage: Stage, lane: Lane) -> Filter {
  Filter {
    pole_real: @pole_real[stage][lane],
    pole_imaginary: @pole_imaginary[stage][lane],
    radius_squared: @radius_squared[stage][lane],
    gain_root: @gain_root[stage][lane],
    reach: @reach[stage][lane],
  }
}

spec fn column(stages: Stages, lane: Lane) -> [F32; resonance_count] {
  [stages[0][lane], stages[1][lane], stages[2][lane], stages[3][lane], stages[4][lane]]
}

inline fn Tunings.set(edit self, lane: Lane, tuning: Tuning) {
  claim every at: Lane {
    identical(@get(at), if at == lane { tuning } else { (old self).get(at) })
  }

  put(edit @buzz.power, lane, tuning.buzz.power)
  put(edit @buzz.boost_root, lane, tuning.buzz.boost_root)
  put(edit @hiss.power, lane, tuning.hiss.power)
  put(edit @hiss.boost_root, lane, tuning.hiss.boost_root)
  for stage in 0..resonance_count {
    put(edit @pole_real[stage], lane, tuning.filters[stage].pole_real)
    put(edit @pole_imaginary[stage], lane, tuning.filters[stage].pole_imaginary)
    put(edit @radius_squared[stage], lane, tuning.filters[stage].radius_squared)
    put(edit @gain_root[stage], lane, tuning.filters[stage].gain_root)
    put(edit @reach[stage], lane, tuning.filters[stage].reach)
  }
}

// Rewrites the whole row, since a store of just one item would stall the row's next load.
inline fn put<T: Plain>(edit row: [T; lane_count], lane: Lane, value: T) {
  claim every at: Lane {
    identical(row[at], if at == lane { value } else { (old row)[at] })
  }

  for at in 0..lane_count {
    row[at] = if u32(at) == u32(lane) { value } else { row[at] }
  }
}

inline fn Tunings.gain(self) -> Stages {
  claim @has_gain(result)

  var gain = [zeros; resonance_count]
  for stage in 0..resonance_count {
    // The prover can find this for itself, but only by a long search.
    invariant every done in 0..stage {
      every lane: Lane {
        root = @gain_root[done][lane]
        identical(gain[done][lane], (root * root) * (root * root))
      }
    }

    for lane in 0..lane_count {
      root = @gain_root[stage][lane]
      gain[stage][lane] = (root * root) * (root * root)
    }
  }

  gain
}

// Each part is worked out a sample before it's needed, so that the filters don't wait for it.
data Sources {
  // The buzz and the hiss of the coming sample.
  wave: Row = zeros,
  noise: [u32; lane_count] = [0; lane_count],
  // The sawtooth at the sample after that. It climbs from -1 to 1 in each period.
  phase: Row = zeros,
}

pub type Kernel {
  now: Tunings = Tunings {},
  target: Tunings = Tunings {},
  // The frames that are still to come between `now` and `target`.
  glide_frames: [Countdown; lane_count] = [0; lane_count],
  phase_step: Row = zeros,
  half_period: Row = zeros,  // In samples, so it's 1 / phase_step.
  sources: Sources = Sources {},
  real: Stages = [zeros; resonance_count],
  imaginary: Stages = [zeros; resonance_count],
  // This never changes. With a constant, the loop in `render` would be unrolled, and its AVX2 code
  // would no longer fit in the instruction cache.
  turns: Turns = pair_count,
}
  claim @turns == pair_count

// One lane's share of the state.
pub spec fn Kernel.throat(self, lane: Lane) -> Throat {
  opaque

  @throat_with(lane, @sources, @real, @imaginary)
}

spec fn Kernel.throat_with(
  self,
  lane: Lane,
  sources: Sources,
  real: Stages,
  imaginary: Stages,
) -> Throat {
  Throat {
    now: @now.get(lane),
    target: @target.get(lane),
    glide_frames: @glide_frames[lane],
    phase_step: @phase_step[lane],
    half_period: @half_period[lane],
    wave: sources.wave[lane],
    noise: sources.noise[lane],
    phase: sources.phase[lane],
    real: column(real, lane),
    imaginary: column(imaginary, lane),
  }
}

pub spec fn Kernel.differs_only_in(self, lane: Lane, before: Kernel) -> Bool {
  every other: Lane {
    other == lane or identical(@throat(other), before.throat(other))
  }
}

pub fn Kernel.new() -> Kernel {
  claim every lane: Lane { result.throat(lane).is_quiet() }

  Kernel {}
}

// Leaves no trace of what the lane was saying.
pub simd fn Kernel.silence(edit self, lane: Lane) {
  claim identical(@throat(lane), Throat {}) and @throat(lane).is_quiet()
  claim @differs_only_in(lane, old self)

  @now.set(lane, Tuning {})
  @target.set(lane, Tuning {})
  @glide_frames[lane] = 0
  @phase_step[lane] = 0.0
  @half_period[lane] = 0.0
  @sources.wave[lane] = 0.0
  @sources.noise[lane] = 0
  @sources.phase[lane] = 0.0
  for stage in 0..resonance_count {
    @real[stage][lane] = 0.0
    @imaginary[stage][lane] = 0.0
  }
}

// Every token starts from the same state, and that includes the noise, which runs in idle lanes
// too.
pub fn Kernel.restart(edit self, lane: Lane, pitch: Pitch, rate: SampleRate) {
  claim identical(@throat(lane), Throat.new(pitch, rate))
  claim @differs_only_in(lane, old self)

  @silence(lane)
  (step, half_period) = (F32(2 * pitch) / F32(rate), F32(rate) / F32(2 * pitch))
  @phase_step[lane] = step
  @half_period[lane] = half_period
  @sources.wave[lane] = buzz(step, half_period)
  @sources.noise[lane] = scramble(noise_seed)
  @sources.phase[lane] = climb(step, step)
}

// Moves a lane to a new tuning in even steps, with this many frames in between.
pub simd fn Kernel.glide_to(edit self, lane: Lane, tuning: Tuning, frames: Countdown) {
  claim identical(@throat(lane), (old self).throat(lane).aimed_at(tuning, frames))
  claim @differs_only_in(lane, old self)

  @target.set(lane, tuning)
  put(edit @glide_frames, lane, frames)
}

// Replaces each lane's frame with its next. It first passes the old one to `record`, a lane at a
// time in between samples, where that work overlaps the arithmetic and its stores are spread out.
pub inline fn Kernel.render(edit self, edit frames: [Frame; lane_count], record: fn(Int, Frame)) {
  // What a lane says, and what it remembers, depend on nothing outside that lane.
  claim every lane: Lane { frames[lane] == (old self).throat(lane).frame() }
  claim every lane: Lane {
    identical(@throat(lane), (old self).throat(lane).after_frame())
  }

  kept = @glide()
  gain = @now.gain()

  // The state is copied to locals so that it stays in registers.
  var real = scaled(@real, kept), imaginary = scaled(@imaginary, kept), sources = @sources
  var pairs: Pairs = [[0; lane_count]; pair_count]
  for at in 0..@turns {
    invariant every lane: Lane {
      identical(
        @throat_with(lane, sources, real, imaginary),
        (old self).throat(lane).glided().after_samples(2 * at),
      )
    }

    invariant every lane: Lane {
      every done in 0..at {
        holds_pair(pairs[done][lane], (old self).throat(lane).glided(), done)
      }
    }

    // There happen to be as many pairs as lanes.
    record(at, frames[at])
    (first, second) = @next_pair(gain, edit sources, edit real, edit imaginary)
    spec before = pairs
    for lane in 0..lane_count {
      // The earlier pairs are left alone.
      invariant every done in 0..at { pairs[done] == before[done] }
      invariant every done in 0..lane { pairs[at][done] == pack(first[done], second[done]) }

      pairs[at][lane] = pack(first[lane], second[lane])
    }

    prove every lane: Lane {
      holds_pair(pairs[at][lane], (old self).throat(lane).glided(), at)
    }
  }

  @real = real
  @imaginary = imaginary
  @sources = sources
  unpack(pairs, edit frames)

  // Each caller proves this again for its own closure, so the long part is kept in a lemma.
  prove every lane: Lane { frames[lane] == (old self).throat(lane).frame() } by {
    pairs_make_frame(pairs, lane, frames[lane], (old self).throat(lane))
  }
}

// The next two samples. AVX2 has too few registers for all five filters, so there each filter takes
// both samples while it's loaded.
inline fn Kernel.next_pair(
  self,
  gain: Stages,
  edit sources: Sources,
  edit real: Stages,
  edit imaginary: Stages,
) -> (Row, Row) {
  proved require @now.has_gain(gain)
  claim same as Kernel.next_pair_in_turn
  claim every lane: Lane {
    before = @throat_with(lane, old sources, old real, old imaginary)
    is_pair_after(before, lane, sources, real, imaginary, result)
  }

  if has_avx512() {
    return @next_pair_in_turn(gain, edit sources, edit real, edit imaginary)
  }

  var first = @excite(edit sources), second = @excite(edit sources)
  for stage in 0..resonance_count {
    invariant every lane: Lane {
      before = @throat_with(lane, old sources, old real, old imaginary)
      between = before.after_sample()
      identical(first[lane], before.signal_into(stage))
        and identical(second[lane], between.signal_into(stage))
        and every at: Stage {
          identical(
            (real[at][lane], imaginary[at][lane]),
            if at < stage { between.ringing(at) } else { (before.real[at], before.imaginary[at]) },
          )
        }
    }

    @now.resonate(stage, gain[stage], edit first, edit real[stage], edit imaginary[stage])
    @now.resonate(stage, gain[stage], edit second, edit real[stage], edit imaginary[stage])
  }

  (first, second)
}

inline fn Kernel.next_pair_in_turn(
  self,
  gain: Stages,
  edit sources: Sources,
  edit real: Stages,
  edit imaginary: Stages,
) -> (Row, Row) {
  proved require @now.has_gain(gain)
  claim every lane: Lane {
    before = @throat_with(lane, old sources, old real, old imaginary)
    is_pair_after(before, lane, sources, real, imaginary, result)
  }

  first = @next_sample(gain, edit sources, edit real, edit imaginary)
  (first, @next_sample(gain, edit sources, edit real, edit imaginary))
}

inline fn Kernel.next_sample(
  self,
  gain: Stages,
  edit sources: Sources,
  edit real: Stages,
  edit imaginary: Stages,
) -> Row {
  proved require @now.has_gain(gain)
  claim every lane: Lane {
    identical(
      @throat_with(lane, sources, real, imaginary),
      @throat_with(lane, old sources, old real, old imaginary).after_sample(),
    )
  }

  claim every lane: Lane {
    identical(result[lane], imaginary[resonance_count - 1][lane])
  }

  var row = @excite(edit sources)
  for stage in 0..resonance_count {
    invariant every lane: Lane {
      before = @throat_with(lane, old sources, old real, old imaginary)
      identical(row[lane], before.signal_into(stage)) and every at: Stage {
        identical(
          (real[at][lane], imaginary[at][lane]),
          if at < stage { before.ringing(at) } else { (before.real[at], before.imaginary[at]) },
        )
      }
    }

    @now.resonate(stage, gain[stage], edit row, edit real[stage], edit imaginary[stage])
  }

  row
}

// The next sample of buzz and hiss.
inline fn Kernel.excite(self, edit sources: Sources) -> Row {
  claim every lane: Lane { @has_excited(lane, old sources, sources, result) }

  var row = zeros
  for lane in 0..lane_count {
    noise = F32(i32.wrap(sources.noise[lane]))
    hiss = noise.mul_add(@now.hiss.amplitude(lane) / 2_147_483_648.0, bias)
    row[lane] = sources.wave[lane].mul_add(@now.buzz.amplitude(lane), hiss)
    sources.wave[lane] = buzz(sources.phase[lane], @half_period[lane])
    sources.phase[lane] = climb(sources.phase[lane], @phase_step[lane])
    sources.noise[lane] = scramble(sources.noise[lane])
  }

  row
}

inline fn climb(phase: F32, step: F32) -> F32 {
  climbed = phase + step
  if climbed >= 1.0 { climbed - 2.0 } else { climbed }
}

inline fn scramble(noise: u32) -> u32 { noise *% 1_664_525 +% 1_013_904_223 }

// Rounds off the sawtooth within a sample of its jump (a polyBLEP). A sharp jump would alias, and
// make some pitches sound rough. The plain version subtracts 1 from the phase and not from the half
// period, but near a jump both differences are exact, so the results are the same.
inline fn buzz(phase: F32, half_period: F32) -> F32 {
  nearness = phase.abs().mul_add(half_period, 1.0 - half_period)
  edge = if nearness > 0.0 { nearness } else { 0.0 }
  phase * (-edge).mul_add(edge, 1.0)
}

// Passes one sample through one filter.
inline fn Tunings.resonate(
  self,
  stage: Stage,
  gain: Row,
  edit row: Row,
  edit real: Row,
  edit imaginary: Row,
) {
  claim every lane: Lane {
    (a, b) = (@pole_real[stage][lane], @pole_imaginary[stage][lane])
    (x, y) = ((old real)[lane], (old imaginary)[lane])
    identical(real[lane], a.mul_add(x, (-b).mul_add(y, gain[lane] * (old row)[lane])))
      and identical(imaginary[lane], b.mul_add(x, a * y))
      and identical(row[lane], imaginary[lane])
  }

  for lane in 0..lane_count {
    (a, b) = (@pole_real[stage][lane], @pole_imaginary[stage][lane])
    (x, y) = (real[lane], imaginary[lane])
    real[lane] = a.mul_add(x, (-b).mul_add(y, gain[lane] * row[lane]))
    imaginary[lane] = b.mul_add(x, a * y)
    row[lane] = imaginary[lane]
  }
}

// A table that's too loud clips, as it would in any audio output.
inline fn pack(first: F32, second: F32) -> u32 {
  claim i16.wrap(result) == first.to_int_clamped(-32_767, 32_767)
  claim i16.wrap(result >> 16) == second.to_int_clamped(-32_767, 32_767)

  // Without this, an importing program's release may not find the proof.
  proof halves_read_back(
    first.to_int_clamped(-32_767, 32_767),
    second.to_int_clamped(-32_767, 32_767),
  )

  low = u32.wrap(first.to_int_clamped(-32_767, 32_767))
  high = u32.wrap(second.to_int_clamped(-32_767, 32_767))
  (low & 0xffff) | (high <<% 16)
}

inline fn unpack(pairs: Pairs, edit frames: [Frame; lane_count]) {
  claim every lane: Lane {
    every at in 0..pair_count { is_split(pairs[at][lane], frames[lane], at) }
  }

  var by_lane = [[u32(0); pair_count]; lane_count]
  for lane in 0..lane_count {
    invariant every done in 0..lane {
      every at in 0..pair_count { by_lane[done][at] == pairs[at][done] }
    }

    for at in 0..pair_count { by_lane[lane][at] = pairs[at][lane] }
  }

  for lane in 0..lane_count {
    invariant every done in 0..lane {
      every at in 0..pair_count { is_split(pairs[at][done], frames[done], at) }
    }

    for at in 0..pair_count {
      invariant every done in 0..at { is_split(pairs[done][lane], frames[lane], done) }

      frames[lane][2 * at] = i16.wrap(by_lane[lane][at])
      frames[lane][2 * at + 1] = i16.wrap(by_lane[lane][at] >> 16)
    }
  }
}

// Moves the tunings on by a frame, and returns how much of each filter's ringing to keep.
inline fn Kernel.glide(edit self) -> Stages {
  claim every lane: Lane {
    identical(
      @throat_with(lane, @sources, scaled(@real, result), scaled(@imaginary, result)),
      (old self).throat(lane).glided(),
    )
  }

  var remaining = zeros, kept = [zeros; resonance_count]
  for lane in 0..lane_count {
    invariant identical(self, Kernel { ..old self, glide_frames: @glide_frames })
    invariant every at: Lane {
      frames = (old @glide_frames)[at]
      if at < lane {
        identical(remaining[at], F32(frames) / F32(frames + 1))
          and @glide_frames[at] == max(frames, 1) - 1
      } else {
        @glide_frames[at] == frames
      }
    }

    frames = @glide_frames[lane]
    remaining[lane] = F32(frames) / F32(frames + 1)
    @glide_frames[lane] = max(frames, 1) - 1
  }

  approach(edit @now.buzz.power, @target.buzz.power, remaining)
  approach(edit @now.buzz.boost_root, @target.buzz.boost_root, remaining)
  approach(edit @now.hiss.power, @target.hiss.power, remaining)
  approach(edit @now.hiss.boost_root, @target.hiss.boost_root, remaining)
  spec before = self
  for stage in 0..resonance_count {
    invariant identical(self, Kernel { ..before, now: @now })
    invariant identical(@now.buzz, before.now.buzz) and identical(@now.hiss, before.now.hiss)
    invariant every lane: Lane {
      every at: Stage {
        from = (old @now).filter(at, lane)
        next = blended(from, @target.filter(at, lane), remaining[lane])
        if at < stage {
          identical(@now.filter(at, lane), next)
            and identical(kept[at][lane], ringing_kept(from, next))
        } else {
          identical(@now.filter(at, lane), from)
        }
      }
    }

    approach(edit @now.pole_real[stage], @target.pole_real[stage], remaining)
    approach(edit @now.pole_imaginary[stage], @target.pole_imaginary[stage], remaining)
    approach(edit @now.radius_squared[stage], @target.radius_squared[stage], remaining)
    hold_out(
      edit @now.pole_real[stage],
      edit @now.pole_imaginary[stage],
      @now.radius_squared[stage],
    )
    approach(edit @now.gain_root[stage], @target.gain_root[stage], remaining)
    reach_before = @now.reach[stage]
    approach(edit @now.reach[stage], @target.reach[stage], remaining)
    kept[stage] = damping(reach_before, @now.reach[stage])
  }

  prove every lane: Lane {
    throat = (old self).throat(lane)
    every at: Stage {
      identical(@now.filter(at, lane), throat.glided().now.filters[at])
        and identical(scaled(@real, kept)[at][lane], throat.glided().real[at])
        and identical(scaled(@imaginary, kept)[at][lane], throat.glided().imaginary[at])
    }
  }

  kept
}

// Moves each pole out toward its radius. This falls a little short and never goes beyond, so the
// filter stays stable, and it needs no division or square root.
inline fn hold_out(edit real: Row, edit imaginary: Row, radius_squared: Row) {
  claim every lane: Lane {
    (a, b) = ((old real)[lane], (old imaginary)[lane])
    stretch = (radius_squared[lane] - a.mul_add(a, b * b)).mul_add(0.5, 1.0)
    identical(real[lane], a * stretch) and identical(imaginary[lane], b * stretch)
  }

  for lane in 0..lane_count {
    (a, b) = (real[lane], imaginary[lane])
    stretch = (radius_squared[lane] - a.mul_add(a, b * b)).mul_add(0.5, 1.0)
    real[lane] = a * stretch
    imaginary[lane] = b * stretch
  }
}

// A filter still rings with what it was given before. Where the new tuning would make that ringing
// louder, this turns it down by as much.
inline fn damping(reach_before: Row, reach_after: Row) -> Row {
  claim every lane: Lane {
    (before, after) = (reach_before[lane], reach_after[lane])
    identical(result[lane], if after > before { before / after } else { 1.0 })
  }

  var kept = zeros
  for lane in 0..lane_count {
    (before, after) = (reach_before[lane], reach_after[lane])
    kept[lane] = if after > before { before / after } else { 1.0 }
  }

  kept
}

inline fn scaled(stages: Stages, factors: Stages) -> Stages {
  claim every stage: Stage {
    every lane: Lane {
      identical(result[stage][lane], stages[stage][lane] * factors[stage][lane])
    }
  }

  var products = stages
  for stage in 0..resonance_count {
    for lane in 0..lane_count {
      products[stage][lane] = stages[stage][lane] * factors[stage][lane]
    }
  }

  products
}

// Leaves the `remaining` share of the distance to the target.
inline fn approach(edit row: Row, target: Row, remaining: Row) {
  claim every lane: Lane {
    identical(row[lane], ((old row)[lane] - target[lane]).mul_add(remaining[lane], target[lane]))
  }

  for lane in 0..lane_count {
    row[lane] = (row[lane] - target[lane]).mul_add(remaining[lane], target[lane])
  }
}
