// Measures samples as a listener would, knowing nothing of how they were made.
import math { tau }

// The RMS level, as a percentage of full scale.
pub fn level(samples: [i16]) -> F64 {
  (samples.sum(sample => F64(sample) * F64(sample)) / F64(samples.size)).sqrt() / 327.67
}

// The lowest level of any run of `count` samples, or none if there aren't that many.
pub fn quietest_level(samples: [i16], count: Size) -> F64? {
  if samples.size < count { return none }
  var energy = samples[..count].sum(square), least = energy
  for at in count..samples.size {
    energy += square(samples[at]) - square(samples[at - count])
    least = min(least, energy)
  }

  (F64(least) / F64(count)).sqrt() / 327.67
}

fn square(sample: i16) -> Int { Int(sample) * Int(sample) }

// The strength of one frequency.
pub fn strength(samples: [i16], frequency: Int, rate: Int) -> F64 {
  var real = 0.0, imaginary = 0.0
  for at, sample in samples {
    angle = tau * F64(frequency * at) / F64(rate)
    real += F64(sample) * angle.cos()
    imaginary += F64(sample) * angle.sin()
  }

  real.hypot(imaginary) / F64(samples.size)
}

pub fn peak(samples: [i16]) -> Int { samples.map(sample => Int(sample).abs()).max() else 0 }
