// Why a quiet throat stays quiet.

part of throat

proof fn silent_sample(throat: Throat) {
  require throat.is_quiet()
  claim throat.sample() == 0
}

proof fn glide_is_quiet(throat: Throat) {
  require throat.is_quiet()
  claim throat.glided().is_quiet()

  share = throat.share_left()
  zeros_stay_zero(throat.now.buzz.power, throat.target.buzz.power, share, 1.0)
  zeros_stay_zero(throat.now.buzz.boost_root, throat.target.buzz.boost_root, share, 1.0)
  zeros_stay_zero(throat.now.hiss.power, throat.target.hiss.power, share, 1.0)
  zeros_stay_zero(throat.now.hiss.boost_root, throat.target.hiss.boost_root, share, 1.0)
  prove every stage in 0..resonance_count {
    next = throat.glided()
    next.now.filters[stage] == Filter {}
      and next.real[stage] == 0.0
      and next.imaginary[stage] == 0.0
  } by {
    (from, to) = (throat.now.filters[stage], throat.target.filters[stage])
    filter_is_quiet(from, to, share)
    zeros_stay_zero(throat.real[stage], 0.0, 0.0, ringing_kept(from, blended(from, to, share)))
    zeros_stay_zero(throat.imaginary[stage], 0.0, 0.0, ringing_kept(from, blended(from, to, share)))
  }
}

proof fn zeros_stay_zero(value: F32, target: F32, share: F32, kept: F32) {
  require value == 0.0, target == 0.0, share == 0.0, kept == 1.0
  claim blend(value, target, share) == 0.0 and value * kept == 0.0
}

proof fn filter_is_quiet(from: Filter, to: Filter, share: F32) {
  require from == Filter {}, to == Filter {}, share == 0.0
  claim blended(from, to, share) == Filter {}
    and ringing_kept(from, blended(from, to, share)) == 1.0
}

proof fn samples_are_quiet(throat: Throat, count: Int) {
  require throat.is_quiet()
  claim throat.after_samples(count).is_quiet()

  if count > 0 {
    samples_are_quiet(throat, count - 1)
    sample_is_quiet(throat.after_samples(count - 1))
  }
}

proof fn sample_is_quiet(throat: Throat) {
  require throat.is_quiet()
  claim throat.after_sample().is_quiet()

  prove every stage in 0..resonance_count {
    throat.signal_into(stage).abs() <= 1.0 and throat.ringing(stage) == (0.0, 0.0)
  }
}
