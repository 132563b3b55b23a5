// What a token sounds like when it's spoken alone. It's only for proofs, which show that every
// token is delivered like this, whatever shared its batch or had its lane before.
import ./score { Token }
import ./throat { Throat }
import ./timing { frame_size }
import ./voice { Voice }

// A throat, and all that it has said.
pub spec data Solo { throat: Throat, samples: List<i16> }

// All of the token's sounds, with a fade over the last frame.
pub spec fn samples_alone(token: Token, voice: Voice) -> [i16] {
  opaque

  claim result.size == token.samples_of(token.rows(), voice)

  said = after_sounds(token, voice, token.rows().size).samples
  range_list(0, said.size).map(at => faded(said[at], said.size - 1 - at))
}

pub spec fn faded(sample: i16, from_end: Int) -> i16 {
  if 0 <= from_end < frame_size { i16(Int(sample) * from_end / frame_size) } else { sample }
}

// The token's first few sounds, each held for its own length.
pub spec fn after_sounds(token: Token, voice: Voice, count: Int) -> Solo {
  opaque

  claim if 0 <= count <= token.rows().size {
    result.samples.size == token.samples_of(token.rows()[..count], voice)
  }

  row = token.rows().get(count - 1) else return Solo {
    throat: Throat.new(voice.pitch.at_depth(token.depth), voice.sample_rate),
    samples: [],
  }

  after_sounds(token, voice, count - 1)
    .turned_to(token, voice, count - 1)
    .after_frames(token.frames_of(row, voice))
}

// Aims at one of the token's sounds. The first has nothing to glide from.
pub spec fn Solo.turned_to(self, token: Token, voice: Voice, at: Int) -> Solo {
  row = token.rows().get(at) else return self
  sound = voice.sounds.get(row) else return self
  glide_frames = if at == 0 { 0 } else { (token.frames_of(row, voice) - 1) * sound.glide / 100 }
  Solo { ..self, throat: @throat.aimed_at(voice.tuning(row), glide_frames) }
}

pub spec fn Solo.after_frames(self, count: Int) -> Solo {
  claim result.samples.size == @samples.size + max(count, 0) * frame_size
  claim result.throat.glide_frames == max(@throat.glide_frames - max(count, 0), 0)

  if count <= 0 { return self }
  Solo { throat, samples } = @after_frames(count - 1)
  Solo { throat: throat.after_frame(), samples: samples + throat.frame() }
}

// Every sound is reached, however long it lasts. When its last frame begins, its glide is over.
pub proof fn glide_ends_in_time(solo: Solo, token: Token, voice: Voice, at: Size) {
  require at < token.rows().size, 0 <= token.rows()[at] < voice.sounds.size

  spec frames = token.frames_of(token.rows()[at], voice)
  claim not solo.turned_to(token, voice, at).after_frames(frames - 1).throat.is_gliding()
}
