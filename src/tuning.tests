import ../tests/helpers/short_sounds

test "a pause has no source" {
  tuning = tune(short_sounds.pause(), 16_000, 100)
  expect tuning.buzz.power == 0.0 and tuning.hiss.power == 0.0
}

test "it doesn't matter in what order a sound lists its resonances" {
  var shuffled = short_sounds.vowel()
  shuffled.resonances.swap(each(0..resonance_count), each(0..resonance_count))
  expect tune(shuffled, 16_000, 100) == tune(short_sounds.vowel(), 16_000, 100)
}

test "the most extreme resonances give stable filters and finite levels" {
  rate = each(8000, 191_999, 192_000)
  resonances = short_sounds.resonances([each(50, rate * 45 / 100); 5], each(20, (rate - 1) / 2))
  level = each(1, 100)
  sound = Sound { ..short_sounds.vowel(), buzz: level, hiss: level, resonances }
  tuning = tune(sound, rate, each(1, 1000))
  expect [tuning.buzz, tuning.hiss].all(
    each => each.power.is_finite() and each.boost_root.is_finite()
  )
  for filter in tuning.filters {
    expect filter.pole_real.hypot(filter.pole_imaginary) < 1.0 and filter.gain_root.is_finite()
    expect filter.reach > 0.0 and filter.reach.is_finite()
  }
}
