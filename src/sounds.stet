// The columns of the caller's table, and the limits that each row has to keep to.
import ./timing { Length, SampleRate }

// The number of resonances in a sound, and so of filters in a lane's chain.
pub const resonance_count = 5

pub type Hertz = Int where it >= 1
pub type Percent = Int where 0 <= it <= 100

pub data Sound {
  name: Text,      // No two sounds in a table have the same one.
  length: Length,  // How long it lasts at a speed of 100, and the least that it may at any speed.
  // About how loud the buzz and the hiss are after the filters, as an RMS percentage of full scale.
  // A vowel's buzz is about 10, and a sound with neither is a pause.
  buzz: Percent = 0,
  hiss: Percent = 0,
  resonances: [Resonance; resonance_count],  // In any order.
  // How much of its length it takes to glide from the sound before. A burst has 0, and the second
  // half of a diphthong has close to 100.
  glide: Percent = 30,
}

// A peak in a sound's spectrum, also called a formant.
pub data Resonance { frequency: Hertz, bandwidth: Hertz }

// Every resonance, even a pause's, has to keep to these limits, and have a bandwidth below half the
// sample rate. Beyond them, a sound that's fine alone can crack at full scale beside another.
const lowest_frequency: Hertz = 50
const highest_frequency_share: Percent = 45  // Of the sample rate.
const narrowest_bandwidth: Hertz = 20

// The first limit that one of the sound's resonances breaks.
pub fn broken_limit(sound: Sound, rate: SampleRate) -> TableError? {
  for Resonance { frequency, bandwidth } in sound.resonances {
    if frequency < lowest_frequency { return :resonance_too_low(sound.name) }
    if frequency > rate * highest_frequency_share / 100 { return :resonance_too_high(sound.name) }
    if bandwidth < narrowest_bandwidth { return :resonance_too_narrow(sound.name) }
    if bandwidth >= rate.ceil_div(2) { return :resonance_too_wide(sound.name) }
  }

  none
}

// Each case has the name of the sound.
pub type TableError =
  | duplicate_name(Text)
  | resonance_too_low(Text)
  | resonance_too_high(Text)
  | resonance_too_narrow(Text)
  | resonance_too_wide(Text)

TableError is Shown {
  fn text(self) -> Text {
    match self {
      :duplicate_name(name) => "the table has two sounds named {name}"
      :resonance_too_low(name) => "{name} has a frequency below {lowest_frequency} Hz"
      :resonance_too_high(name) => {
        "{name} has a frequency above {highest_frequency_share}% of the sample rate"
      }
      :resonance_too_narrow(name) => "{name} has a bandwidth below {narrowest_bandwidth} Hz"
      :resonance_too_wide(name) => "{name} has a bandwidth that isn't below half the sample rate"
    }
  }
}
