// Terms for what each stage of a frame has done to one lane.

part of kernel

spec fn Tunings.has_gain(self, gain: Stages) -> Bool {
  every stage: Stage {
    every lane: Lane {
      root = @gain_root[stage][lane]
      identical(gain[stage][lane], (root * root) * (root * root))
    }
  }
}

spec fn Sources.at(self, lane: Lane) -> (F32, u32, F32) {
  (@wave[lane], @noise[lane], @phase[lane])
}

spec fn Kernel.has_excited(self, lane: Lane, before: Sources, after: Sources, row: Row) -> Bool {
  throat = @throat_with(lane, before, @real, @imaginary)
  next = throat.with_next_sources()
  identical(row[lane], throat.signal_into(0))
    and identical(after.at(lane), (next.wave, next.noise, next.phase))
}

// The lane has moved on by two samples from `before`, and `pair` has them.
spec fn is_pair_after(
  before: Throat,
  lane: Lane,
  sources: Sources,
  real: Stages,
  imaginary: Stages,
  pair: (Row, Row),
) -> Bool {
  between = before.after_sample()
  after = between.after_sample()
  identical(pair.0[lane], between.imaginary[resonance_count - 1])
    and identical(pair.1[lane], after.imaginary[resonance_count - 1])
    and identical(sources.at(lane), (after.wave, after.noise, after.phase))
    and every stage: Stage {
      identical(real[stage][lane], after.real[stage])
        and identical(imaginary[stage][lane], after.imaginary[stage])
    }
}

spec fn holds_pair(pair: u32, throat: Throat, at: Int) -> Bool {
  i16.wrap(pair) == throat.after_samples(2 * at + 1).sample()
    and i16.wrap(pair >> 16) == throat.after_samples(2 * at + 2).sample()
}

spec fn is_split(pair: u32, frame: Frame, at: Int) -> Bool {
  0 <= at < pair_count
    and frame[2 * at] == i16.wrap(pair)
    and frame[2 * at + 1] == i16.wrap(pair >> 16)
}

proof fn pairs_make_frame(pairs: Pairs, lane: Lane, frame: Frame, throat: Throat) {
  require every at in 0..pair_count { holds_pair(pairs[at][lane], throat.glided(), at) }
  require every at in 0..pair_count { is_split(pairs[at][lane], frame, at) }
  claim frame == throat.frame()

  // Each sample is one half of a pair.
  prove every at in 0..frame_size {
    is_split(pairs[at / 2][lane], frame, at / 2)
      and holds_pair(pairs[at / 2][lane], throat.glided(), at / 2)
  }

  prove every at in 0..frame_size { frame[at] == throat.glided().after_samples(at + 1).sample() }
}

proof fn halves_read_back(low: Int, high: Int) {
  require -32_767 <= low <= 32_767, -32_767 <= high <= 32_767

  spec pair = (u32.wrap(low) & 0xffff) | (u32.wrap(high) <<% 16)
  claim i16.wrap(pair) == low and i16.wrap(pair >> 16) == high by bits
}
