// Makes each lane's buzz and hiss, and passes them through its chain of filters.

part of kernel

// Far too small to reach a sample. It's added to the source so that in a pause the filters don't
// decay into subnormal floats, which would slow every lane down many times over.
const bias: F32 = 1e-6

// Each part is worked out a sample before it's needed, so that the filters don't wait for it.
data Sources {
  // The buzz and the hiss of the coming sample.
  wave: Row = zeros,
  noise: [u32; lane_count] = [0; lane_count],
  // The sawtooth at the sample after that. It climbs from -1 to 1 in each period.
  phase: Row = zeros,
}

inline fn Tunings.gain(self) -> Stages {
  claim @has_gain(result)

  var gain = [zeros; resonance_count]
  for stage in 0..resonance_count {
    // Needed by slow/release.sh: without this invariant, an importer may not find the proof.
    invariant every done in 0..stage {
      every lane: Lane {
        root = @gain_root[done][lane]
        identical(gain[done][lane], (root * root) * (root * root))
      }
    }

    for lane in 0..lane_count {
      root = @gain_root[stage][lane]
      gain[stage][lane] = (root * root) * (root * root)
    }
  }

  gain
}

// The next two samples. AVX2 has too few registers for all five filters, so there each filter takes
// both samples while it's loaded.
inline fn Kernel.next_pair(
  self,
  gain: Stages,
  edit sources: Sources,
  edit real: Stages,
  edit imaginary: Stages,
) -> (Row, Row) {
  proved require @now.has_gain(gain)
  claim same as Kernel.next_pair_in_turn
  claim every lane: Lane {
    before = @throat_with(lane, old sources, old real, old imaginary)
    is_pair_after(before, lane, sources, real, imaginary, result)
  }

  if has_avx512() {
    return @next_pair_in_turn(gain, edit sources, edit real, edit imaginary)
  }

  var first = @excite(edit sources), second = @excite(edit sources)
  for stage in 0..resonance_count {
    invariant every lane: Lane {
      before = @throat_with(lane, old sources, old real, old imaginary)
      between = before.after_sample()
      identical(first[lane], before.signal_into(stage))
        and identical(second[lane], between.signal_into(stage))
        and every at: Stage {
          identical(
            (real[at][lane], imaginary[at][lane]),
            if at < stage { between.ringing(at) } else { (before.real[at], before.imaginary[at]) },
          )
        }
    }

    @now.resonate(stage, gain[stage], edit first, edit real[stage], edit imaginary[stage])
    @now.resonate(stage, gain[stage], edit second, edit real[stage], edit imaginary[stage])
  }

  (first, second)
}

inline fn Kernel.next_pair_in_turn(
  self,
  gain: Stages,
  edit sources: Sources,
  edit real: Stages,
  edit imaginary: Stages,
) -> (Row, Row) {
  proved require @now.has_gain(gain)
  claim every lane: Lane {
    before = @throat_with(lane, old sources, old real, old imaginary)
    is_pair_after(before, lane, sources, real, imaginary, result)
  }

  first = @next_sample(gain, edit sources, edit real, edit imaginary)
  (first, @next_sample(gain, edit sources, edit real, edit imaginary))
}

inline fn Kernel.next_sample(
  self,
  gain: Stages,
  edit sources: Sources,
  edit real: Stages,
  edit imaginary: Stages,
) -> Row {
  proved require @now.has_gain(gain)
  claim every lane: Lane {
    identical(
      @throat_with(lane, sources, real, imaginary),
      @throat_with(lane, old sources, old real, old imaginary).after_sample(),
    )
  }

  claim every lane: Lane {
    identical(result[lane], imaginary[resonance_count - 1][lane])
  }

  var row = @excite(edit sources)
  for stage in 0..resonance_count {
    invariant every lane: Lane {
      before = @throat_with(lane, old sources, old real, old imaginary)
      identical(row[lane], before.signal_into(stage)) and every at: Stage {
        identical(
          (real[at][lane], imaginary[at][lane]),
          if at < stage { before.ringing(at) } else { (before.real[at], before.imaginary[at]) },
        )
      }
    }

    @now.resonate(stage, gain[stage], edit row, edit real[stage], edit imaginary[stage])
  }

  row
}

// The next sample of buzz and hiss.
inline fn Kernel.excite(self, edit sources: Sources) -> Row {
  claim every lane: Lane { @has_excited(lane, old sources, sources, result) }

  var row = zeros
  for lane in 0..lane_count {
    noise = F32(i32.wrap(sources.noise[lane]))
    hiss = noise.mul_add(@now.hiss.amplitude(lane) / 2_147_483_648.0, bias)
    row[lane] = sources.wave[lane].mul_add(@now.buzz.amplitude(lane), hiss)
    sources.wave[lane] = buzz(sources.phase[lane], @half_period[lane])
    sources.phase[lane] = climb(sources.phase[lane], @phase_step[lane])
    sources.noise[lane] = scramble(sources.noise[lane])
  }

  row
}

inline fn climb(phase: F32, step: F32) -> F32 {
  climbed = phase + step
  if climbed >= 1.0 { climbed - 2.0 } else { climbed }
}

inline fn scramble(noise: u32) -> u32 { noise *% 1_664_525 +% 1_013_904_223 }

// Rounds off the sawtooth within a sample of its jump (a polyBLEP). A sharp jump would alias, and
// make some pitches sound rough. The plain version subtracts 1 from the phase and not from the half
// period, but near a jump both differences are exact, so the results are the same.
inline fn buzz(phase: F32, half_period: F32) -> F32 {
  nearness = phase.abs().mul_add(half_period, 1.0 - half_period)
  edge = if nearness > 0.0 { nearness } else { 0.0 }
  phase * (-edge).mul_add(edge, 1.0)
}

// Passes one sample through one filter.
inline fn Tunings.resonate(
  self,
  stage: Stage,
  gain: Row,
  edit row: Row,
  edit real: Row,
  edit imaginary: Row,
) {
  claim every lane: Lane {
    (a, b) = (@pole_real[stage][lane], @pole_imaginary[stage][lane])
    (x, y) = ((old real)[lane], (old imaginary)[lane])
    identical(real[lane], a.mul_add(x, (-b).mul_add(y, gain[lane] * (old row)[lane])))
      and identical(imaginary[lane], b.mul_add(x, a * y))
      and identical(row[lane], imaginary[lane])
  }

  for lane in 0..lane_count {
    (a, b) = (@pole_real[stage][lane], @pole_imaginary[stage][lane])
    (x, y) = (real[lane], imaginary[lane])
    real[lane] = a.mul_add(x, (-b).mul_add(y, gain[lane] * row[lane]))
    imaginary[lane] = b.mul_add(x, a * y)
    row[lane] = imaginary[lane]
  }
}
