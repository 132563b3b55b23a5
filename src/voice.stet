// A table of sounds, checked and tuned once for all the tokens that use it.
import ./pitch { PitchScale }
import ./sounds { Sound, TableError, broken_limit }
import ./timing { SampleRate }
import ./tuning { Tuning, tune }

pub type Voice {
  pub readonly sounds: List<Sound>,
  pub readonly sample_rate: SampleRate,
  pub readonly pitch: PitchScale,
  tunings: List<Tuning>,
  rows: Map<Text, Size>,
} where tunings.size == sounds.size

pub type UnknownSound = named(Text) | at_row(Int)

UnknownSound is Shown {
  fn text(self) -> Text {
    match self {
      :named(name) => "the table has no sound named {name}"
      :at_row(row) => "the table has no row {row}"
    }
  }
}

// No two sounds have one name. Every resonance, even a pause's, has a frequency from 50 Hz to 45%
// of the rate, and a bandwidth of at least 20 Hz and below half the rate. The numbers are written
// out again, so that a slip in the code's limits fails the proof.
spec fn is_good_table(sounds: [Sound], rate: Int) -> Bool {
  every row, sound in sounds {
    (every earlier in 0..row { sounds[earlier].name != sound.name })
      and every resonance in sound.resonances {
        50 <= resonance.frequency
          and 100 * resonance.frequency <= 45 * rate
          and 20 <= resonance.bandwidth
          and 2 * resonance.bandwidth < rate
      }
  }
}

pub fn Voice.new(
  take sounds: List<Sound>,
  sample_rate: SampleRate = 22_050,
  pitch: PitchScale = PitchScale {},
) -> Voice fails TableError {
  claim if succeeds {
    result.sounds == old sounds and result.sample_rate == sample_rate and result.pitch == pitch
  }

  claim succeeds == is_good_table(old sounds, sample_rate)

  var rows = Map<Text, Size>()
  for row, sound in sounds {
    invariant is_good_table(sounds[..row], sample_rate)
    invariant every name: Text {
      rows.has(name) == any earlier in 0..row { sounds[earlier].name == name }
    }

    if rows.put(sound.name, row) is not none { fail :duplicate_name(sound.name) }
    if broken_limit(sound, sample_rate) is some(error) { fail error }
  }

  tunings = sounds.map(sound => tune(sound, sample_rate, pitch.lowest))
  Voice { sounds, sample_rate, pitch, tunings, rows }
}

// Looks up words that are written as the names of their sounds, as in ["g eh t", "s eh t"].
pub fn Voice.spell(self, words: [Str]) -> List<List<Int>> fails UnknownSound {
  words.map(word => word.words().map(name => @row_of(name)))
}

pub fn Voice.row_of(self, name: Str) -> Int fails UnknownSound {
  @rows.get(name) else fail :named(name)
}

internal fn Voice.tuning(self, row: Size) -> read Tuning {
  require row < @sounds.size

  @tunings[row]
}
