// The pitch that marks each depth of nesting.

// In hertz. The upper limit leaves a few harmonics even at the lowest sample rate.
pub type Pitch = Int where 1 <= it <= 1000

// Code at depth 0 is spoken at the lowest pitch, and each level adds a step, up to the highest.
pub data PitchScale { lowest: Pitch = 100, step: Pitch = 12, highest: Pitch = 400 }
  where lowest <= highest

pub fn PitchScale.at_depth(self, depth: Size) -> Pitch {
  claim result == min(@lowest + depth * @step, @highest)

  if depth > (@highest - @lowest) / @step { @highest } else { @lowest + depth * @step }
}

// Two depths only sound alike if the scale has run out.
pub proof fn deeper_is_higher(scale: PitchScale, outer: Size, inner: Size) {
  require outer < inner
  claim scale.at_depth(outer) < scale.at_depth(inner)
    or (scale.at_depth(outer) == scale.highest and scale.at_depth(inner) == scale.highest)
}
