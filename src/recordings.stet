// Code says the same few things over and over, so tokens that would sound alike share a recording.
// It's made once, and kept for as long as any of them is owed.
import idmap { Id, NamedIdMap }
import leb128
import ./job { Speech }
import ./score { Score, Token }
import ./voice { UnknownSound, Voice }

pub type RecordingId = Id<Recording>

pub type Recording {
  content: Content,
  owed: Size = 0,     // The tokens that share it.
  started: Size = 0,  // Those of them that are no longer waiting.
}

type Content = unmade(Score) | made(Speech)

pub type Recordings {
  by_key: NamedIdMap<List<u8>, Recording>,
  key: List<u8>,  // Scratch space, so that a repeated token allocates nothing.
}

pub fn Recordings.new() -> Recordings { Recordings { by_key: NamedIdMap.new(), key: [] } }

// Finds or adds the recording for a token that has just been submitted.
pub fn Recordings.share(edit self, token: Token, voice: Voice) -> RecordingId fails UnknownSound {
  tested claim succeeds == token.fits(voice)

  write_key(edit @key, token, voice)
  id = @by_key.find_or_add_by(@key, _ => Recording { content: :unmade(Score.new(voice, token)) })
  @by_key.at(id).owed += 1
  id
}

// Spells out all that a token's speech depends on. A 0 ends each word.
fn write_key(edit key: List<u8>, token: Token, voice: Voice) fails UnknownSound {
  key.clear()
  leb128.put(edit key, u64(token.speed))
  leb128.put(edit key, u64(voice.pitch.at_depth(token.depth)))
  for word in token.words {
    for row in word {
      if not 0 <= row < voice.sounds.size { fail :at_row(row) }
      leb128.put(edit key, u64(row + 1))
    }

    key.push(0)
  }
}

pub fn Recordings.is_made(self, id: RecordingId) -> Bool { @by_key.at(id).content is :made(_) }

// Whether a token that shares the recording would need a lane for it.
pub fn Recordings.needs_lane(self, id: RecordingId) -> Bool {
  @by_key.at(id).started == 0 and not @is_made(id)
}

// Notes that one of its tokens has stopped waiting. Returns the score if that needs a lane.
pub fn Recordings.start(edit self, id: RecordingId) -> Score? {
  edit recording = @by_key.at(id)
  recording.started += 1
  if recording.started == 1 and recording.content is :unmade(score) { score } else { none }
}

// Undoes `start`. Returns whether that leaves a lane speaking for nobody.
pub fn Recordings.stop(edit self, id: RecordingId) -> Bool {
  @by_key.at(id).started -= 1
  @needs_lane(id)
}

pub fn Recordings.finish(edit self, id: RecordingId, take speech: Speech) {
  @by_key.at(id).content = :made(speech)
}

// Undoes `share`.
pub fn Recordings.release(edit self, id: RecordingId) { _ = @leave(id) }

// Undoes `start` and `share`, and returns the speech. The last token is given it with no copy.
pub fn Recordings.deliver(edit self, id: RecordingId) -> Speech {
  @by_key.at(id).started -= 1
  if take @leave(id) is some(last) { return last.content.into_speech() }
  (copy @by_key.at(id).content).into_speech()
}

fn Content.into_speech(take self) -> Speech {
  :made(speech) = take self else panic("only what's made is delivered")
  speech
}

// Returns the recording if no token is left to share it.
fn Recordings.leave(edit self, id: RecordingId) -> Recording? {
  edit recording = @by_key.at(id)
  recording.owed -= 1
  if recording.owed == 0 { @by_key.remove(id) } else { none }
}
