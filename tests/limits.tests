// Tables at and just beyond the limits on a resonance.
import patter { Length, Resonance, Sound, Voice }
import ../demo/english

fn english_capped_at(highest: Int) -> List<Sound> {
  var sounds = english.sounds()
  for edit sound in sounds {
    for edit resonance in sound.resonances {
      resonance.frequency = min(resonance.frequency, highest)
    }
  }

  sounds
}

fn english_with_pause(frequency: Int, bandwidth: Int) -> List<Sound> {
  pause = Sound {
    name: "_",
    length: Length { usual: 80ms, minimum: 10ms },
    resonances: [Resonance { frequency, bandwidth }; 5],
  }

  english.sounds() + [pause]
}

test "the English table needs a rate at which its highest frequency is at most 45%" {
  expect Voice.new(english.sounds(), 16_000) succeeds
  expect Voice.new(english.sounds(), each(15_999, 14_401)) fails _
}

test "at a rate of 8,000, its frequencies have to be capped at 3,600" {
  expect Voice.new(english_capped_at(3600), 8000) succeeds
  expect Voice.new(english_capped_at(each(3999, 3601)), 8000) fails _
}

test "a pause's resonances have the same limits as any other's" {
  expect Voice.new(english_with_pause(50, 20)) succeeds
  (frequency, bandwidth) = each((1, 1), (49, 100), (500, 19))
  expect Voice.new(english_with_pause(frequency, bandwidth)) fails _
}
