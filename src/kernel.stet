// The vector code. Every quantity is a row with an item for each lane, and no arithmetic mixes
// one lane with another.
import ./pitch { Pitch }
import ./sounds { Tuning, resonance_count }
import ./timing { SampleRate, frame_size }

// One vector of AVX-512, or two of AVX2.
pub const lane_count = 16

pub type Lane = Int where 0 <= it < lane_count
pub type Frame = [i16; frame_size]

type Row = [F32; lane_count]
type Stages = [Row; resonance_count]

const zeros: Row = [0.0; lane_count]

// Far too small to reach a sample. It's added to the source so that in a pause the filters don't
// decay into subnormal floats, which would slow every lane down many times over.
const bias: F32 = 1e-6

// A Tuning for each lane.
data Tunings {
  buzz: Row = zeros,
  hiss: Row = zeros,
  pole_real: Stages = [zeros; resonance_count],
  pole_imaginary: Stages = [zeros; resonance_count],
  gain_root: Stages = [zeros; resonance_count],
  reach: Stages = [zeros; resonance_count],
}

fn Tunings.set(edit self, lane: Lane, tuning: Tuning) {
  @buzz[lane] = tuning.buzz
  @hiss[lane] = tuning.hiss
  for stage, filter in tuning.filters {
    @pole_real[stage][lane] = filter.pole_real
    @pole_imaginary[stage][lane] = filter.pole_imaginary
    @gain_root[stage][lane] = filter.gain_root
    @reach[stage][lane] = filter.reach
  }
}

inline fn Tunings.gain(self) -> Stages {
  var gain = [zeros; resonance_count]
  for stage in 0..resonance_count {
    for lane in 0..lane_count {
      root = @gain_root[stage][lane]
      gain[stage][lane] = (root * root) * (root * root)
    }
  }

  gain
}

pub type Kernel {
  now: Tunings = Tunings {},
  target: Tunings = Tunings {},
  glide_frames: Row = zeros,  // The frames that are still to come between `now` and `target`.
  phase: Row = zeros,         // The sawtooth, which climbs from -1 to 1 in each period.
  phase_step: Row = zeros,
  half_period: Row = zeros,  // In samples, so it's 1 / phase_step.
  noise: [u32; lane_count] = [0; lane_count],
  real: Stages = [zeros; resonance_count],
  imaginary: Stages = [zeros; resonance_count],
}

pub fn Kernel.new() -> Kernel { Kernel {} }

// Leaves no trace of what the lane was saying.
pub fn Kernel.silence(edit self, lane: Lane) {
  @now.set(lane, Tuning {})
  @target.set(lane, Tuning {})
  @glide_frames[lane] = 0.0
  @phase[lane] = 0.0
  @phase_step[lane] = 0.0
  @half_period[lane] = 0.0
  @noise[lane] = 0
  for stage in 0..resonance_count {
    @real[stage][lane] = 0.0
    @imaginary[stage][lane] = 0.0
  }
}

// Every token starts from the same state, and that includes the noise, which runs in idle lanes
// too.
pub fn Kernel.restart(edit self, lane: Lane, pitch: Pitch, rate: SampleRate) {
  @silence(lane)
  @phase_step[lane] = F32(2 * pitch) / F32(rate)
  @half_period[lane] = F32(rate) / F32(2 * pitch)
}

// Moves a lane to a new tuning in even steps, with this many frames in between.
pub fn Kernel.glide_to(edit self, lane: Lane, tuning: Tuning, frames: Size) {
  @target.set(lane, tuning)
  @glide_frames[lane] = F32(frames)
}

// Makes the next frame of every lane.
pub simd fn Kernel.render(edit self, edit frames: [Frame; lane_count]) {
  claim never allocates

  @glide()
  var signal = [zeros; frame_size], samples = [[i16(0); lane_count]; frame_size]

  // The state of all five filters wouldn't fit in AVX2's registers, so they take two passes. The
  // sources mostly wait on their own last step, so they cost little beside the first.
  gain = @now.gain()
  for at in 0..frame_size { signal[at] = @resonate(@excite(), gain, 0, 2) }
  for at in 0..frame_size { signal[at] = @resonate(signal[at], gain, 2, resonance_count) }

  // A table that's too loud clips, as it would in any audio output.
  for at in 0..frame_size {
    for lane in 0..lane_count {
      samples[at][lane] = i16(signal[at][lane].to_int_clamped(-32_767, 32_767))
    }
  }

  for lane in 0..lane_count {
    for at in 0..frame_size { frames[lane][at] = samples[at][lane] }
  }
}

// The next sample of buzz and hiss.
inline fn Kernel.excite(edit self) -> Row {
  var row = zeros
  for lane in 0..lane_count {
    climbed = @phase[lane] + @phase_step[lane]
    @phase[lane] = if climbed >= 1.0 { climbed - 2.0 } else { climbed }
    @noise[lane] = @noise[lane] *% 1_664_525 +% 1_013_904_223
    hiss = F32(i32.wrap(@noise[lane])).mul_add(@now.hiss[lane] / 2_147_483_648.0, bias)
    row[lane] = buzz(@phase[lane], @half_period[lane]).mul_add(@now.buzz[lane], hiss)
  }

  row
}

// Passes one sample through the filters from `first` up to `end`.
inline fn Kernel.resonate(edit self, input: Row, gain: Stages, first: Size, end: Size) -> Row {
  require first < end <= resonance_count

  var row = input
  for stage in first..end {
    for lane in 0..lane_count {
      (a, b) = (@now.pole_real[stage][lane], @now.pole_imaginary[stage][lane])
      (x, y) = (@real[stage][lane], @imaginary[stage][lane])
      @real[stage][lane] = a.mul_add(x, (-b).mul_add(y, gain[stage][lane] * row[lane]))
      @imaginary[stage][lane] = b.mul_add(x, a * y)
      row[lane] = @imaginary[stage][lane]
    }
  }

  row
}

// Rounds off the sawtooth within a sample of its jump (a polyBLEP). A sharp jump would alias, and
// make some pitches sound rough.
inline fn buzz(phase: F32, half_period: F32) -> F32 {
  nearness = (phase.abs() - 1.0).mul_add(half_period, 1.0)
  edge = if nearness > 0.0 { nearness } else { 0.0 }
  phase * (-edge).mul_add(edge, 1.0)
}

inline fn Kernel.glide(edit self) {
  var remaining = zeros
  for lane in 0..lane_count {
    frames = @glide_frames[lane]
    remaining[lane] = frames / (frames + 1.0)
    @glide_frames[lane] = if frames > 0.0 { frames - 1.0 } else { 0.0 }
  }

  approach(edit @now.buzz, @target.buzz, remaining)
  approach(edit @now.hiss, @target.hiss, remaining)
  for stage in 0..resonance_count {
    approach(edit @now.pole_real[stage], @target.pole_real[stage], remaining)
    approach(edit @now.pole_imaginary[stage], @target.pole_imaginary[stage], remaining)
    approach(edit @now.gain_root[stage], @target.gain_root[stage], remaining)
    reach_before = @now.reach[stage]
    approach(edit @now.reach[stage], @target.reach[stage], remaining)
    @damp(stage, reach_before)
  }
}

// A filter still rings with what it was given before. Where the new tuning would make that ringing
// louder, this turns it down by as much.
inline fn Kernel.damp(edit self, stage: Size, reach_before: Row) {
  require stage < resonance_count

  for lane in 0..lane_count {
    (before, after) = (reach_before[lane], @now.reach[stage][lane])
    kept: F32 = if after > before { before / after } else { 1.0 }
    @real[stage][lane] *= kept
    @imaginary[stage][lane] *= kept
  }
}

// Leaves the `remaining` share of the distance to the target.
inline fn approach(edit row: Row, target: Row, remaining: Row) {
  for lane in 0..lane_count {
    row[lane] = (row[lane] - target[lane]).mul_add(remaining[lane], target[lane])
  }
}
