// Works out the filter settings that produce a sound.
import math { pi, tau }
import ./sounds { Hertz, Percent, Resonance, Sound, broken_limit, resonance_count }
import ./timing { SampleRate }

// Where every token's noise starts. Most of a z's hiss goes through its lowest resonance, where an
// unlucky stretch can cancel the buzz and leave a hole. This seed was picked from many for having
// none early in a token. To try another, run test/holes.sh with tens of thousands of draws.
pub const noise_seed: u32 = 1_090_162

// A resonator whose state is a complex number. Each sample multiplies the state by the pole and
// adds the scaled input, and the imaginary part is the output. Unlike the usual direct form, it
// stays stable however the pole moves.
pub data Filter {
  pole_real: F32 = 0.0,
  pole_imaginary: F32 = 0.0,
  // The pole's distance from 0 sets the bandwidth. A glide holds the pole out at that radius, since
  // a straight line between two poles cuts inside them, where the filter would hardly ring.
  radius_squared: F32 = 0.0,
  // The fourth root of the input's gain, so that a glide's even steps change the gain by nearly
  // even ratios. The five gains multiply, so even steps in the gains themselves would swell midway.
  gain_root: F32 = 0.0,
  // How loudly this filter's ringing comes out of the end of the chain. Only its ratio to another
  // sound's, in the same voice, has a meaning.
  reach: F32 = 0.0,
}

// How hard the buzz or the hiss drives the filters. It swings between -1 and 1, and is scaled by
// the square root of `power`, times a boost. Each field takes even steps in a glide.
pub data Drive {
  // What's to be heard of it. The powers of buzz and hiss add up, so their total doesn't sag while
  // one gives way to the other.
  power: F32 = 0.0,
  // The boost makes up for what the filters take from it, even if this sound doesn't use it. Those
  // of an `s` pass little buzz, which would hold back the next vowel for most of its glide. This is
  // the boost's square root, since even steps in the boost itself would swell midway.
  boost_root: F32 = 0.0,
}

// What a lane is set to.
pub data Tuning {
  buzz: Drive = Drive {},
  hiss: Drive = Drive {},
  filters: [Filter; resonance_count] = [Filter {}; resonance_count],
}

data Complex { real: F64, imaginary: F64 }

fn polar(radius: F64, angle: F64) -> Complex {
  Complex { real: radius * angle.cos(), imaginary: radius * angle.sin() }
}

// A narrow band of frequencies, with its center on the unit circle and its share of each source's
// power.
data Band { center: Complex, buzz: F64, hiss: F64 }

const band_hertz = 20

// The buzz is a sawtooth, whose power falls with the square of frequency. The hiss is white.
fn source_spectrum(rate: SampleRate, pitch: Hertz) -> List<Band> {
  count = rate / 2 / band_hertz
  List.filled_by(count, at => {
    (low, high) = (at * band_hertz, (at + 1) * band_hertz)
    Band {
      center: polar(1.0, pi * F64(low + high) / F64(rate)),
      buzz: F64(pitch) / F64(max(low, pitch)) - F64(pitch) / F64(max(high, pitch)),
      hiss: 1.0 / F64(count),
    }
  })
}

// The chain's resonances, by their rank from the lowest. A steady sound is the same in any order,
// but a change of sound jolts each filter, and the later ones amplify the jolt. The lowest cuts the
// treble by as much as the others raise it, so it goes in the middle, with a high one on each side.
const chain_order = [2, 4, 0, 1, 3]

// The pole of each filter in the chain.
fn poles_of(sound: Sound, rate: SampleRate) -> List<Complex> {
  rising = sound.resonances.sorted_by(resonance => (resonance.frequency, resonance.bandwidth))
  chain_order.map(rank => {
    Resonance { frequency, bandwidth } = rising[rank]
    polar((-pi * F64(bandwidth) / F64(rate)).exp(), tau * F64(frequency) / F64(rate))
  })
}

// Each filter's gain is the most that amplifies neither source, even one that this sound doesn't
// use. Otherwise what's left of the sound before would be amplified into a click.
pub fn tune(sound: Sound, rate: SampleRate, pitch: Hertz) -> Tuning {
  require broken_limit(sound, rate) is none

  poles = poles_of(sound, rate)
  var bands = source_spectrum(rate, pitch), filters = [Filter {}; resonance_count]
  for stage, pole in poles {
    amplify(edit bands, at => power_response(pole, at))
    power = max(bands.sum(band => band.buzz), bands.sum(band => band.hiss))
    amplify(edit bands, _ => 1.0 / power)
    (real, imaginary) = (F32(pole.real), F32(pole.imaginary))
    filters[stage] = Filter {
      pole_real: real,
      pole_imaginary: imaginary,
      // It's rounded as a lane would round it, so that the pole of a steady sound is left alone.
      radius_squared: real.mul_add(real, imaginary * imaginary),
      gain_root: F32((1.0 / power.sqrt()).pow(0.25)),
    }
  }

  measure_reaches(edit filters, poles, bands)
  Tuning {
    buzz: drive(sound.buzz, bands.sum(band => band.buzz)),
    hiss: drive(sound.hiss, bands.sum(band => band.hiss)),
    filters,
  }
}

// Follows each filter's ringing through those after it. Adding up the bands' amplitudes, and not
// their powers, measures how high it can peak.
fn measure_reaches(edit filters: [Filter], poles: [Complex], bands: [Band]) {
  require filters.size == poles.size

  for band in bands {
    var onward = 1.0  // What the later filters multiply this band's power by.
    for stage, pole in reverse poles {
      edit filter = filters[stage]
      filter.reach += F32((ringing_power(pole, band.center) * onward).sqrt())
      onward *= F64(filter.gain_root).powi(8) * power_response(pole, band.center)
    }
  }
}

fn amplify(edit bands: [Band], factor_at: fn(Complex) -> F64) {
  for edit band in bands {
    factor = factor_at(band.center)
    band.buzz *= factor
    band.hiss *= factor
  }
}

// What a Filter with this pole and a gain of 1 multiplies the power at the frequency `at` by.
fn power_response(pole: Complex, at: Complex) -> F64 {
  (to_pole, to_conjugate) = squared_distances(pole, at)
  pole.imaginary.powi(2) / (to_pole * to_conjugate)
}

// The power at the frequency `at` of a Filter that's left to ring, taken over every phase that it
// could be in.
fn ringing_power(pole: Complex, at: Complex) -> F64 {
  (to_pole, to_conjugate) = squared_distances(pole, at)
  1.0 / to_pole + 1.0 / to_conjugate
}

// From `at` to the pole, and to its conjugate.
fn squared_distances(pole: Complex, at: Complex) -> (F64, F64) {
  across = (at.real - pole.real).powi(2)
  to_pole = across + (at.imaginary - pole.imaginary).powi(2)
  to_conjugate = across + (at.imaginary + pole.imaginary).powi(2)
  (to_pole, to_conjugate)
}

// Speech needs up to about this much. Filters that all but block a source would ask for thousands,
// and that would crack as soon as a glide began to open them.
const greatest_boost = 6.0

// Both sources are spread evenly from -1 to 1, so each has a power of a third.
fn drive(level: Percent, power_gain: F64) -> Drive {
  amplitude = 32_767.0 * F64(level) / 100.0 * (3.0 / power_gain).sqrt()
  boost = min(1.0 / power_gain.sqrt(), greatest_boost)
  Drive { power: F32((amplitude / boost).powi(2)), boost_root: F32(boost.sqrt()) }
}
