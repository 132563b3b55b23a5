// Code says the same few things over and over, so equal tokens share a recording. It's made once,
// and kept for as long as any of them is owed.
import idmap { Id, NamedIdMap }
import ./job { Speech }
import ./packing { Packed, packed_alike }
import ./score { Token }
import ./voice { UnknownSound, Voice }

pub type RecordingId = Id<Recording>

pub type Recording {
  token: ProofOnly<Token>,
  speech: Speech? = none,
  held: Size = 0,     // Its full length in samples, while it's made or half made.
  owed: Size = 0,     // The tokens that share it.
  started: Size = 0,  // Those of them that are no longer waiting.
}

fn Recording.new(token: Token) -> Recording { Recording { token: proof_only(token) } }

pub type Recordings {
  by_token: NamedIdMap<Packed, Recording>,
  packed: Packed,               // Scratch space, so that a repeated token allocates nothing.
  pub readonly held: i128 = 0,  // The samples of all speech that's made or half made.
}
  // Each recording is filed under its own token.
  claim every id: RecordingId {
    if @by_token.get(id) is some(recording) {
      @by_token.name_of(id).holds(recording.token) and @by_token.find(@by_token.name_of(id)) == id
    }
  }
  // None is kept for nobody.
  claim every id: RecordingId { @by_token.get(id)?.owed != 0 }

// The token that a recording is of, if it's still kept.
pub spec fn Recordings.token_of(self, id: RecordingId) -> Token? { @by_token.get(id)?.token }

pub spec fn Recordings.speech_of(self, id: RecordingId) -> Speech? { try @by_token.get(id)?.speech }

pub spec fn Recordings.owed(self, id: RecordingId) -> Int { @by_token.get(id)?.owed else 0 }

pub spec fn Recordings.started(self, id: RecordingId) -> Int { @by_token.get(id)?.started else 0 }

// Since `before`, this recording's counts have changed by these amounts, which may have added or
// dropped it. Nothing else has changed.
pub spec fn Recordings.is_recounted(
  self,
  before: Recordings,
  id: RecordingId,
  owed: Int,
  started: Int,
) -> Bool {
  @differs_only_in(id, before)
    and @owed(id) == before.owed(id) + owed
    and (not @has(id) or @started(id) == before.started(id) + started)
    and (not @has(id) or @speech_of(id) == before.speech_of(id))
    and (not @has(id) or not before.has(id) or @token_of(id) == before.token_of(id))
}

pub spec fn Recordings.differs_only_in(self, id: RecordingId, before: Recordings) -> Bool {
  every other: RecordingId {
    other == id or identical(@by_token.get(other), before.by_token.get(other))
  }
}

pub fn Recordings.new() -> Recordings {
  claim every id: RecordingId { not result.has(id) }

  Recordings { by_token: NamedIdMap.new(), packed: Packed.new() }
}

pub fn Recordings.has(self, id: RecordingId) -> Bool { @by_token.has(id) }

// Finds or adds the recording for a token that has just been submitted.
pub fn Recordings.share(edit self, token: Token, voice: Voice) -> RecordingId fails UnknownSound {
  claim succeeds == token.fits(voice)
  claim if succeeds {
    @token_of(result) == token and @is_recounted(old self, result, 1, 0)
  }

  claim if fails {
    every id: RecordingId { @is_recounted(old self, id, 0, 0) }
  }

  // A token gets a new recording only if it has no twin.
  claim every id: RecordingId {
    if succeeds and (old self).token_of(id) == token { result == id }
  }

  @packed.pack(token, voice)
  prove every twin: RecordingId {
    if @token_of(twin) is some(other) { (@by_token.name_of(twin) == @packed) == (other == token) }
  } by {
    if @token_of(twin) is some(other) {
      packed_alike(@by_token.name_of(twin), other, @packed, token)
    }
  }

  id = @by_token.find_or_add_by(@packed, _ => Recording.new(token))
  @by_token.at(id).owed += 1
  id
}

pub fn Recordings.token(self, id: RecordingId) -> Token {
  require @has(id)
  claim result == @token_of(id)

  @by_token.name_of(id).unpack(@by_token.at(id).token)
}

pub fn Recordings.is_made(self, id: RecordingId) -> Bool { @by_token.at(id).speech is not none }

// Whether the next of its tokens to start would need a lane for it.
pub fn Recordings.needs_lane(self, id: RecordingId) -> Bool {
  @by_token.at(id).started == 0 and not @is_made(id)
}

// Whether it holds samples that only waiting tokens share.
pub fn Recordings.is_spare(self, id: RecordingId) -> Bool {
  @by_token.get(id) is some(recording) and recording.started == 0 and recording.held > 0
}

// Notes that one of its tokens has stopped waiting. Returns whether that needs a lane.
pub fn Recordings.start(edit self, id: RecordingId) -> Bool {
  claim @is_recounted(old self, id, 0, 1) and result == (old self).needs_lane(id)

  needs_lane = @needs_lane(id)
  @by_token.at(id).started += 1
  needs_lane
}

// Counts the room that a lane has reserved for it.
pub fn Recordings.hold(edit self, id: RecordingId, samples: Size) {
  @held += samples - replace(edit @by_token.at(id).held, samples)
}

// Undoes `start`. Returns whether that leaves a lane speaking for nobody.
pub fn Recordings.stop(edit self, id: RecordingId) -> Bool {
  claim @is_recounted(old self, id, 0, -1) and result == @needs_lane(id)

  @by_token.at(id).started -= 1
  needs_lane = @needs_lane(id)
  if needs_lane { @hold(id, 0) }
  needs_lane
}

pub fn Recordings.finish(edit self, id: RecordingId, take speech: Speech) {
  proved require @has(id)
  claim @speech_of(id) == speech and @token_of(id) == (old self).token_of(id)
  claim @owed(id) == (old self).owed(id) and @started(id) == (old self).started(id)
  claim @differs_only_in(id, old self)

  @by_token.at(id).speech = speech
}

// Undoes `share`.
pub fn Recordings.release(edit self, id: RecordingId) {
  claim @is_recounted(old self, id, -1, 0)

  edit recording = @by_token.at(id)
  recording.owed -= 1
  if recording.owed == 0 {
    @held -= recording.held
    _ = @by_token.remove(id)
  }
}

// Undoes `start` and `share`, and returns the speech. The last token is given it with no copy.
pub fn Recordings.deliver(edit self, id: RecordingId) -> Speech {
  claim @is_recounted(old self, id, -1, -1) and result == (old self).speech_of(id)

  edit recording = @by_token.at(id)
  recording.started -= 1
  var speech = if recording.owed == 1 { recording.speech.take() } else { copy recording.speech }
  @release(id)
  speech.take() else panic("only what's made is delivered")
}

// Gives up speech that no started token shares.
pub fn Recordings.drop(edit self, id: RecordingId) -> Speech? {
  @hold(id, 0)
  @by_token.at(id).speech.take()
}
