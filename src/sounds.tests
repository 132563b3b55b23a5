import ../tests/samples

test "a pause has no source" {
  tuning = tune(samples.pause(), 16_000, 100)
  expect tuning.buzz == 0.0 and tuning.hiss == 0.0
}

test "it doesn't matter in what order a sound lists its resonances" {
  var shuffled = samples.vowel()
  shuffled.resonances.swap(each(0..resonance_count), each(0..resonance_count))
  expect tune(shuffled, 16_000, 100) == tune(samples.vowel(), 16_000, 100)
}

test "the most extreme resonances give stable filters and finite levels" {
  rate = each(8000, 191_999, 192_000)
  highest = (rate - 1) / 2
  resonances = samples.resonances([each(1, highest); 5], each(1, highest))
  tuning = tune(Sound { ..samples.vowel(), hiss: each(1, 100), resonances }, rate, each(1, 1000))
  expect tuning.buzz.is_finite() and tuning.hiss.is_finite()
  for filter in tuning.filters {
    expect filter.pole_real.hypot(filter.pole_imaginary) < 1.0 and filter.gain_root.is_finite()
    expect filter.reach > 0.0 and filter.reach.is_finite()
  }
}
