// A table of sounds, checked and tuned once for all the tokens that use it.
import ./pitch { PitchScale }
import ./sounds { Resonance, Sound, Tuning, tune }
import ./timing { SampleRate }

pub type Voice {
  pub readonly sounds: List<Sound>,
  pub readonly sample_rate: SampleRate,
  pub readonly pitch: PitchScale,
  tunings: List<Tuning>,
  rows: Map<Text, Size>,
} where tunings.size == sounds.size

// Each case has the name of the sound.
pub type TableError =
  | duplicate_name(Text)
  | resonance_too_low(Text)
  | resonance_too_high(Text)
  | resonance_too_narrow(Text)
  | resonance_too_wide(Text)

TableError is Shown {
  fn text(self) -> Text {
    match self {
      :duplicate_name(name) => "the table has two sounds named {name}"
      :resonance_too_low(name) => "{name} has a frequency below 50 Hz"
      :resonance_too_high(name) => "{name} has a frequency above 45% of the sample rate"
      :resonance_too_narrow(name) => "{name} has a bandwidth below 20 Hz"
      :resonance_too_wide(name) => "{name} has a bandwidth that isn't below half the sample rate"
    }
  }
}

pub type UnknownSound = named(Text) | at_row(Int)

UnknownSound is Shown {
  fn text(self) -> Text {
    match self {
      :named(name) => "the table has no sound named {name}"
      :at_row(row) => "the table has no row {row}"
    }
  }
}

// No two sounds have one name. Every resonance, even a pause's, has a frequency from 50 Hz to 45%
// of the rate, and a bandwidth of at least 20 Hz and below half the rate.
spec fn is_good_table(sounds: [Sound], rate: Int) -> Bool {
  every row, sound in sounds {
    (every earlier in 0..row { sounds[earlier].name != sound.name })
      and every resonance in sound.resonances {
        50 <= resonance.frequency
          and 100 * resonance.frequency <= 45 * rate
          and 20 <= resonance.bandwidth
          and 2 * resonance.bandwidth < rate
      }
  }
}

pub fn Voice.new(
  take sounds: List<Sound>,
  sample_rate: SampleRate = 22_050,
  pitch: PitchScale = PitchScale {},
) -> Voice fails TableError {
  claim if succeeds {
    result.sounds == old sounds and result.sample_rate == sample_rate and result.pitch == pitch
  }

  claim succeeds == is_good_table(old sounds, sample_rate)

  var rows = Map<Text, Size>()
  for row, sound in sounds {
    invariant is_good_table(sounds[..row], sample_rate)
    invariant every name: Text {
      rows.has(name) == any earlier in 0..row { sounds[earlier].name == name }
    }

    if rows.put(sound.name, row) is not none { fail :duplicate_name(sound.name) }
    check_resonances(sound, sample_rate)
  }

  tunings = sounds.map(sound => tune(sound, sample_rate, pitch.lowest))
  Voice { sounds, sample_rate, pitch, tunings, rows }
}

// Beyond these limits, a sound that's fine alone can crack at full scale beside another.
fn check_resonances(sound: Sound, rate: SampleRate) fails TableError {
  for Resonance { frequency, bandwidth } in sound.resonances {
    if frequency < 50 { fail :resonance_too_low(sound.name) }
    if frequency > rate * 45 / 100 { fail :resonance_too_high(sound.name) }
    if bandwidth < 20 { fail :resonance_too_narrow(sound.name) }
    if bandwidth >= rate.ceil_div(2) { fail :resonance_too_wide(sound.name) }
  }
}

// Looks up words that are written as the names of their sounds, as in ["g eh t", "s eh t"].
pub fn Voice.spell(self, words: [Str]) -> List<List<Int>> fails UnknownSound {
  words.map(word => word.words().map(name => @row_of(name)))
}

pub fn Voice.row_of(self, name: Str) -> Int fails UnknownSound {
  @rows.get(name) else fail :named(name)
}

internal fn Voice.tuning(self, row: Size) -> read Tuning {
  require row < @sounds.size

  @tunings[row]
}
