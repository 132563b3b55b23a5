// How long a sound lasts at a given speed.

// Every sound lasts a whole number of frames, so all lanes can run for a frame without a branch.
// The kernel needs this to be twice its `lane_count`.
pub const frame_size = 32

// Samples in a second, from a telephone's to a studio's.
pub type SampleRate = Int where 8000 <= it <= 192_000

// A percentage of the listed pace, so 400 is four times as fast.
pub type Speed = Int where it >= 1

// A sound's length at a speed of 100, and the least that it may be at any speed. The upper limit
// keeps the arithmetic on samples within an Int.
pub data Length { usual: Duration, minimum: Duration }
  where 0s < usual <= 1h and 0s <= minimum <= usual

const micros_per_second = 1_000_000

// The fewest frames that cover both the usual length at this speed, and the minimum.
pub fn Length.frames(self, speed: Speed, rate: SampleRate) -> Size {
  claim @is_covered_by(result, speed, rate) and not @is_covered_by(result - 1, speed, rate)
  claim result == @exact_frames(speed, rate)

  // However fast the speech is, no sound is cut below its minimum or left out.
  claim lasts_at_least(result * frame_size, rate, @minimum) and result >= 1

  divisor = micros_per_second * frame_size
  scaled = (@usual.micros() * rate * 100).ceil_div(divisor).ceil_div(speed)
  max(scaled, (@minimum.micros() * rate).ceil_div(divisor))
}

// The same count, for claims that add up many of them.
pub spec fn Length.exact_frames(self, speed: Speed, rate: SampleRate) -> Int {
  opaque

  claim lasts_at_least(result * frame_size, rate, @minimum) and 1 <= result < 1 << 32

  usual = (@usual.micros() * rate * 100).ceil_div(1_000_000 * frame_size).ceil_div(speed)
  max(usual, (@minimum.micros() * rate).ceil_div(1_000_000 * frame_size))
}

pub spec fn lasts_at_least(samples: Int, rate: Int, duration: Duration) -> Bool {
  samples * 1_000_000 >= duration.micros() * rate
}

spec fn Length.is_covered_by(self, frames: Int, speed: Int, rate: Int) -> Bool {
  lasts_at_least(frames * frame_size, rate, @minimum)
    and lasts_at_least(frames * frame_size * speed, rate * 100, @usual)
}

pub proof fn faster_is_never_longer(length: Length, slow: Speed, fast: Speed, rate: SampleRate) {
  require slow <= fast
  claim length.frames(fast, rate) <= length.frames(slow, rate)
}
