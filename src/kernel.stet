// The vector code. Every quantity is a row with an item for each lane, and no arithmetic mixes
// one lane with another.
import ./pitch { Pitch }
import ./sounds { Tuning, resonance_count }
import ./timing { SampleRate, frame_size }

// One vector of AVX-512, or two of AVX2.
pub const lane_count = 16

pub type Lane = Int where 0 <= it < lane_count
pub type Frame = [i16; frame_size]

type Row = [F32; lane_count]
type Stage = Int where 0 <= it < resonance_count
type Stages = [Row; resonance_count]

// A frame of every lane, with two samples in each item. That halves the work of sorting it by lane.
type Pairs = [[u32; lane_count]; pair_count]
type Turns = Int where 0 <= it <= pair_count

const pair_count = frame_size / 2
const zeros: Row = [0.0; lane_count]

// Far too small to reach a sample. It's added to the source so that in a pause the filters don't
// decay into subnormal floats, which would slow every lane down many times over.
const bias: F32 = 1e-6

// A Tuning for each lane.
data Tunings {
  buzz: Row = zeros,
  hiss: Row = zeros,
  pole_real: Stages = [zeros; resonance_count],
  pole_imaginary: Stages = [zeros; resonance_count],
  gain_root: Stages = [zeros; resonance_count],
  reach: Stages = [zeros; resonance_count],
}

inline fn Tunings.set(edit self, lane: Lane, tuning: Tuning) {
  put(edit @buzz, lane, tuning.buzz)
  put(edit @hiss, lane, tuning.hiss)
  for stage in 0..resonance_count {
    put(edit @pole_real[stage], lane, tuning.filters[stage].pole_real)
    put(edit @pole_imaginary[stage], lane, tuning.filters[stage].pole_imaginary)
    put(edit @gain_root[stage], lane, tuning.filters[stage].gain_root)
    put(edit @reach[stage], lane, tuning.filters[stage].reach)
  }
}

// Rewrites the whole row, since a store of just one item would stall the row's next load.
inline fn put(edit row: Row, lane: Lane, value: F32) {
  for at in 0..lane_count {
    row[at] = if u32(at) == u32(lane) { value } else { row[at] }
  }
}

inline fn Tunings.gain(self) -> Stages {
  var gain = [zeros; resonance_count]
  for stage in 0..resonance_count {
    for lane in 0..lane_count {
      root = @gain_root[stage][lane]
      gain[stage][lane] = (root * root) * (root * root)
    }
  }

  gain
}

// Each part is worked out a sample before it's needed, so that the filters don't wait for it.
data Sources {
  // The buzz and the hiss of the coming sample.
  wave: Row = zeros,
  noise: [u32; lane_count] = [0; lane_count],
  // The sawtooth at the sample after that. It climbs from -1 to 1 in each period.
  phase: Row = zeros,
}

pub type Kernel {
  now: Tunings = Tunings {},
  target: Tunings = Tunings {},
  glide_frames: Row = zeros,  // The frames that are still to come between `now` and `target`.
  phase_step: Row = zeros,
  half_period: Row = zeros,  // In samples, so it's 1 / phase_step.
  sources: Sources = Sources {},
  real: Stages = [zeros; resonance_count],
  imaginary: Stages = [zeros; resonance_count],
  // This never changes. With a constant, the loop in `render` would be unrolled, and its AVX2 code
  // would no longer fit in the instruction cache.
  turns: Turns = pair_count,
}

pub fn Kernel.new() -> Kernel { Kernel {} }

// Leaves no trace of what the lane was saying.
pub simd fn Kernel.silence(edit self, lane: Lane) {
  @now.set(lane, Tuning {})
  @target.set(lane, Tuning {})
  @glide_frames[lane] = 0.0
  @phase_step[lane] = 0.0
  @half_period[lane] = 0.0
  @sources.wave[lane] = 0.0
  @sources.noise[lane] = 0
  @sources.phase[lane] = 0.0
  for stage in 0..resonance_count {
    @real[stage][lane] = 0.0
    @imaginary[stage][lane] = 0.0
  }
}

// Every token starts from the same state, and that includes the noise, which runs in idle lanes
// too.
pub fn Kernel.restart(edit self, lane: Lane, pitch: Pitch, rate: SampleRate) {
  @silence(lane)
  (step, half_period) = (F32(2 * pitch) / F32(rate), F32(rate) / F32(2 * pitch))
  @phase_step[lane] = step
  @half_period[lane] = half_period
  @sources.wave[lane] = buzz(step, half_period)
  @sources.noise[lane] = scramble(0)
  @sources.phase[lane] = climb(step, step)
}

// Moves a lane to a new tuning in even steps, with this many frames in between.
pub simd fn Kernel.glide_to(edit self, lane: Lane, tuning: Tuning, frames: Size) {
  @target.set(lane, tuning)
  put(edit @glide_frames, lane, F32(frames))
}

// Replaces each lane's frame with its next. It first passes the old one to `record`, a lane at a
// time in between samples, where that work overlaps the arithmetic and its stores are spread out.
pub inline fn Kernel.render(edit self, edit frames: [Frame; lane_count], record: fn(Lane, Frame)) {
  kept = @glide()
  gain = @now.gain()

  // The state is copied to locals so that it stays in registers.
  var real = scaled(@real, kept), imaginary = scaled(@imaginary, kept), sources = @sources
  var pairs: Pairs = [[0; lane_count]; pair_count]
  for at in 0..@turns {
    // There happen to be as many pairs as lanes.
    record(at, frames[at])
    (first, second) = @next_pair(gain, edit sources, edit real, edit imaginary)
    for lane in 0..lane_count { pairs[at][lane] = pack(first[lane], second[lane]) }
  }

  @real = real
  @imaginary = imaginary
  @sources = sources
  unpack(pairs, edit frames)
}

// The next two samples. AVX2 has too few registers for all five filters, so there each filter takes
// both samples while it's loaded.
inline fn Kernel.next_pair(
  self,
  gain: Stages,
  edit sources: Sources,
  edit real: Stages,
  edit imaginary: Stages,
) -> (Row, Row) {
  claim same as Kernel.next_pair_in_turn

  if has_avx512() {
    return @next_pair_in_turn(gain, edit sources, edit real, edit imaginary)
  }

  var first = @excite(edit sources), second = @excite(edit sources)
  for stage in 0..resonance_count {
    @now.resonate(stage, gain[stage], edit first, edit real[stage], edit imaginary[stage])
    @now.resonate(stage, gain[stage], edit second, edit real[stage], edit imaginary[stage])
  }

  (first, second)
}

inline fn Kernel.next_pair_in_turn(
  self,
  gain: Stages,
  edit sources: Sources,
  edit real: Stages,
  edit imaginary: Stages,
) -> (Row, Row) {
  first = @next_sample(gain, edit sources, edit real, edit imaginary)
  (first, @next_sample(gain, edit sources, edit real, edit imaginary))
}

inline fn Kernel.next_sample(
  self,
  gain: Stages,
  edit sources: Sources,
  edit real: Stages,
  edit imaginary: Stages,
) -> Row {
  var row = @excite(edit sources)
  for stage in 0..resonance_count {
    @now.resonate(stage, gain[stage], edit row, edit real[stage], edit imaginary[stage])
  }

  row
}

// The next sample of buzz and hiss.
inline fn Kernel.excite(self, edit sources: Sources) -> Row {
  var row = zeros
  for lane in 0..lane_count {
    hiss = F32(i32.wrap(sources.noise[lane])).mul_add(@now.hiss[lane] / 2_147_483_648.0, bias)
    row[lane] = sources.wave[lane].mul_add(@now.buzz[lane], hiss)
    sources.wave[lane] = buzz(sources.phase[lane], @half_period[lane])
    sources.phase[lane] = climb(sources.phase[lane], @phase_step[lane])
    sources.noise[lane] = scramble(sources.noise[lane])
  }

  row
}

inline fn climb(phase: F32, step: F32) -> F32 {
  climbed = phase + step
  if climbed >= 1.0 { climbed - 2.0 } else { climbed }
}

inline fn scramble(noise: u32) -> u32 { noise *% 1_664_525 +% 1_013_904_223 }

// Rounds off the sawtooth within a sample of its jump (a polyBLEP). A sharp jump would alias, and
// make some pitches sound rough. The plain version subtracts 1 from the phase and not from the half
// period, but near a jump both differences are exact, so the results are the same.
inline fn buzz(phase: F32, half_period: F32) -> F32 {
  nearness = phase.abs().mul_add(half_period, 1.0 - half_period)
  edge = if nearness > 0.0 { nearness } else { 0.0 }
  phase * (-edge).mul_add(edge, 1.0)
}

// Passes one sample through one filter.
inline fn Tunings.resonate(
  self,
  stage: Stage,
  gain: Row,
  edit row: Row,
  edit real: Row,
  edit imaginary: Row,
) {
  for lane in 0..lane_count {
    (a, b) = (@pole_real[stage][lane], @pole_imaginary[stage][lane])
    (x, y) = (real[lane], imaginary[lane])
    real[lane] = a.mul_add(x, (-b).mul_add(y, gain[lane] * row[lane]))
    imaginary[lane] = b.mul_add(x, a * y)
    row[lane] = imaginary[lane]
  }
}

// A table that's too loud clips, as it would in any audio output.
inline fn pack(first: F32, second: F32) -> u32 {
  low = u32.wrap(first.to_int_clamped(-32_767, 32_767))
  high = u32.wrap(second.to_int_clamped(-32_767, 32_767))
  (low & 0xffff) | (high <<% 16)
}

inline fn unpack(pairs: Pairs, edit frames: [Frame; lane_count]) {
  var by_lane = [[u32(0); pair_count]; lane_count]
  for lane in 0..lane_count {
    for at in 0..pair_count { by_lane[lane][at] = pairs[at][lane] }
  }

  for lane in 0..lane_count {
    for at in 0..pair_count {
      frames[lane][2 * at] = i16.wrap(by_lane[lane][at])
      frames[lane][2 * at + 1] = i16.wrap(by_lane[lane][at] >> 16)
    }
  }
}

// Moves the tunings on by a frame, and returns how much of each filter's ringing to keep.
inline fn Kernel.glide(edit self) -> Stages {
  var remaining = zeros, kept = [zeros; resonance_count]
  for lane in 0..lane_count {
    frames = @glide_frames[lane]
    remaining[lane] = frames / (frames + 1.0)
    @glide_frames[lane] = if frames > 0.0 { frames - 1.0 } else { 0.0 }
  }

  approach(edit @now.buzz, @target.buzz, remaining)
  approach(edit @now.hiss, @target.hiss, remaining)
  for stage in 0..resonance_count {
    approach(edit @now.pole_real[stage], @target.pole_real[stage], remaining)
    approach(edit @now.pole_imaginary[stage], @target.pole_imaginary[stage], remaining)
    approach(edit @now.gain_root[stage], @target.gain_root[stage], remaining)
    reach_before = @now.reach[stage]
    approach(edit @now.reach[stage], @target.reach[stage], remaining)
    kept[stage] = damping(reach_before, @now.reach[stage])
  }

  kept
}

// A filter still rings with what it was given before. Where the new tuning would make that ringing
// louder, this turns it down by as much.
inline fn damping(reach_before: Row, reach_after: Row) -> Row {
  var kept = zeros
  for lane in 0..lane_count {
    (before, after) = (reach_before[lane], reach_after[lane])
    kept[lane] = if after > before { before / after } else { 1.0 }
  }

  kept
}

inline fn scaled(stages: Stages, factors: Stages) -> Stages {
  var products = stages
  for stage in 0..resonance_count {
    for lane in 0..lane_count {
      products[stage][lane] = stages[stage][lane] * factors[stage][lane]
    }
  }

  products
}

// Leaves the `remaining` share of the distance to the target.
inline fn approach(edit row: Row, target: Row, remaining: Row) {
  for lane in 0..lane_count {
    row[lane] = (row[lane] - target[lane]).mul_add(remaining[lane], target[lane])
  }
}
