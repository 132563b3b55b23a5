// Code says the same few things over and over, so equal tokens share a recording. It's made once,
// and kept for as long as any of them is owed.
import idmap { Id, NamedIdMap }
import ./job { Speech }
import ./packing { Packed, packed_alike }
import ./score { Token }
import ./voice { UnknownSound, Voice }

pub type RecordingId = Id<Recording>

pub type Recording {
  token: ProofOnly<Token>,
  speech: Speech? = none,
  held: Size = 0,     // Its full length in samples, while it's made or half made.
  owed: Size = 0,     // The tokens that share it.
  started: Size = 0,  // Those of them that are no longer waiting.
}

fn Recording.new(token: Token) -> Recording { Recording { token: proof_only(token) } }

pub type Recordings {
  by_token: NamedIdMap<Packed, Recording>,
  packed: Packed,               // Scratch space, so that a repeated token allocates nothing.
  pub readonly held: i128 = 0,  // The samples of all speech that's made or half made.
  pub readonly ids: ProofOnly<List<RecordingId>> = proof_only([]),
}
  // `ids` lists each recording once, and `held` is their total.
  claim every id: RecordingId { @ids.count_of(id) == Int(@by_token.has(id)) }
  claim @ids.size == @by_token.by_id.values.size
  claim @held == total_held(@ids, @by_token)
  claim 0 <= @held <= 1 << 104 by { total_fits(@ids, @by_token) }
  // Each recording is filed under its own token.
  claim every id: RecordingId {
    if @by_token.get(id) is some(recording) {
      @by_token.name_of(id).encodes(recording.token) and @by_token.find(@by_token.name_of(id)) == id
    }
  }
  // None is kept for nobody.
  claim every id: RecordingId { @by_token.get(id)?.owed != 0 }

// The token that a recording is of, if it's still kept.
pub spec fn Recordings.token_of(self, id: RecordingId) -> Token? { @by_token.get(id)?.token }

pub spec fn Recordings.speech_of(self, id: RecordingId) -> Speech? { try @by_token.get(id)?.speech }

pub spec fn Recordings.held_by(self, id: RecordingId) -> Int { @by_token.get(id)?.held else 0 }

// How many samples its speech has, whether or not it's held.
pub spec fn Recordings.length(self, id: RecordingId, voice: Voice) -> Int {
  claim result >= 0

  token = @token_of(id) else return 0
  token.samples_of(token.rows(), voice)
}

pub spec fn Recordings.owed(self, id: RecordingId) -> Int { @by_token.get(id)?.owed else 0 }

pub spec fn Recordings.started(self, id: RecordingId) -> Int { @by_token.get(id)?.started else 0 }

// Since `before`, this recording's counts have changed by these amounts, which may have added or
// dropped it. Nothing else has changed.
pub spec fn Recordings.is_recounted(
  self,
  before: Recordings,
  id: RecordingId,
  owed: Int,
  started: Int,
) -> Bool {
  @differs_only_in(id, before)
    and @owed(id) == before.owed(id) + owed
    and (not @has(id) or @started(id) == before.started(id) + started)
    and (not @has(id) or @speech_of(id) == before.speech_of(id))
    and (not @has(id) or not before.has(id) or @token_of(id) == before.token_of(id))
}

// It has the same recordings as `before`. This one holds that many samples, and the total has
// changed by as much as it has.
pub spec fn Recordings.now_holds(self, id: RecordingId, samples: Int, before: Recordings) -> Bool {
  @ids == before.ids
    and @held_by(id) == samples
    and @held == before.held - before.held_by(id) + samples
}

pub spec fn Recordings.differs_only_in(self, id: RecordingId, before: Recordings) -> Bool {
  every other: RecordingId {
    other == id or identical(@by_token.get(other), before.by_token.get(other))
  }
}

spec fn total_held(ids: [RecordingId], by_token: NamedIdMap<Packed, Recording>) -> Int {
  ids.sum(id => by_token.get(id)?.held else 0)
}

pub proof fn held_is_a_sum(recordings: Recordings) {
  claim recordings.held == recordings.ids.sum(id => recordings.held_by(id))
}

pub proof fn each_is_in_the_total(recordings: Recordings, id: RecordingId) {
  claim recordings.held_by(id) <= recordings.held
}

proof fn total_fits(ids: [RecordingId], by_token: NamedIdMap<Packed, Recording>) {
  claim 0 <= total_held(ids, by_token) <= ids.size * (1 << 56)

  if ids.size > 0 { total_fits(ids[..ids.size - 1], by_token) }
}

// A change to one recording changes the total by as much.
proof fn total_follows(
  ids: [RecordingId],
  id: RecordingId,
  now: NamedIdMap<Packed, Recording>,
  before: NamedIdMap<Packed, Recording>,
) {
  require ids.count_of(id) <= 1
  require every other in ids {
    other == id or now.get(other)?.held == before.get(other)?.held
  }

  claim total_held(ids, now) - total_held(ids, before)
    == if ids.has(id) { (now.get(id)?.held else 0) - (before.get(id)?.held else 0) } else { 0 }

  sums_differ_once(
    ids,
    id,
    each => now.get(each)?.held else 0,
    each => before.get(each)?.held else 0,
  )
}

proof fn sums_differ_once(
  ids: [RecordingId],
  id: RecordingId,
  f: fn(RecordingId) -> Int,
  g: fn(RecordingId) -> Int,
) {
  require ids.count_of(id) <= 1, every other in ids { other == id or f(other) == g(other) }
  claim ids.sum(f) - ids.sum(g) == if ids.has(id) { f(id) - g(id) } else { 0 }

  if ids.size > 0 { sums_differ_once(ids[..ids.size - 1], id, f, g) }
}

pub fn Recordings.new() -> Recordings {
  claim every id: RecordingId { not result.has(id) }
  claim result.held == 0

  Recordings { by_token: NamedIdMap.new(), packed: Packed.new() }
}

pub fn Recordings.has(self, id: RecordingId) -> Bool { @by_token.has(id) }

// Finds or adds the recording for a token that has just been submitted.
pub fn Recordings.share(edit self, token: Token, voice: Voice) -> RecordingId fails UnknownSound {
  proved require every id: RecordingId { @owed(id) <= 1 << 48 }
  claim never panics
  claim succeeds == token.fits(voice)
  claim if succeeds {
    @token_of(result) == token and @is_recounted(old self, result, 1, 0)
  }

  claim @held == old @held and every id: RecordingId { @held_by(id) == (old self).held_by(id) }
  claim if fails {
    every id: RecordingId { @is_recounted(old self, id, 0, 0) }
  }

  // A token gets a new recording only if it has no twin.
  claim every id: RecordingId {
    if succeeds and (old self).token_of(id) == token { result == id }
  }

  @packed.pack(token, voice)
  prove every twin: RecordingId {
    if @token_of(twin) is some(other) { (@by_token.name_of(twin) == @packed) == (other == token) }
  } by {
    if @token_of(twin) is some(other) {
      packed_alike(@by_token.name_of(twin), other, @packed, token)
    }
  }

  id = find_or_add(edit @by_token, @packed, token)
  prove @by_token.at(id).owed == (old self).owed(id)
  @by_token.at(id).owed += 1
  proof total_follows(@ids, id, @by_token, old @by_token)
  @ids = proof_only(if (old self).has(id) { @ids } else { @ids + [id] })
  id
}

pub fn Recordings.token(self, id: RecordingId) -> Token {
  require @has(id)
  claim result == @token_of(id)

  @by_token.name_of(id).unpack(@by_token.at(id).token)
}

pub fn Recordings.is_made(self, id: RecordingId) -> Bool { @by_token.at(id).speech is not none }

pub fn Recordings.copy_speech(self, id: RecordingId) -> Speech? { @by_token.at(id).speech }

// Whether the next of its tokens to start would need a lane for it.
pub fn Recordings.needs_lane(self, id: RecordingId) -> Bool {
  @by_token.at(id).started == 0 and not @is_made(id)
}

// Whether it holds samples that only waiting tokens share.
pub fn Recordings.is_spare(self, id: RecordingId) -> Bool {
  @by_token.get(id) is some(recording) and recording.started == 0 and recording.held > 0
}

// Notes that one of its tokens has stopped waiting. Returns whether that needs a lane.
pub fn Recordings.start(edit self, id: RecordingId) -> Bool {
  claim @is_recounted(old self, id, 0, 1) and result == (old self).needs_lane(id)
  claim @now_holds(id, (old self).held_by(id), old self)

  needs_lane = @needs_lane(id)
  @by_token.at(id).started += 1
  needs_lane
}

// Counts the room that a lane has reserved for it.
pub fn Recordings.hold(edit self, id: RecordingId, samples: Size) {
  proved require @has(id)
  claim @is_recounted(old self, id, 0, 0) and @now_holds(id, samples, old self)

  @held += samples - replace(edit @by_token.at(id).held, samples)
  proof total_follows(@ids, id, @by_token, old @by_token)
  proof total_fits(@ids, @by_token)
}

// Undoes `start`. Returns whether that leaves a lane speaking for nobody.
pub fn Recordings.stop(edit self, id: RecordingId) -> Bool {
  proved require @started(id) > 0
  claim never panics
  claim @is_recounted(old self, id, 0, -1) and result == @needs_lane(id)
  claim @now_holds(id, if result { 0 } else { (old self).held_by(id) }, old self)

  @by_token.at(id).started -= 1
  needs_lane = @needs_lane(id)
  if needs_lane { @hold(id, 0) }
  needs_lane
}

pub fn Recordings.finish(edit self, id: RecordingId, take speech: Speech) {
  proved require @has(id)
  claim @speech_of(id) == speech and @token_of(id) == (old self).token_of(id)
  claim @owed(id) == (old self).owed(id) and @started(id) == (old self).started(id)
  claim @differs_only_in(id, old self) and @now_holds(id, (old self).held_by(id), old self)

  @by_token.at(id).speech = speech
}

// Undoes `share`.
pub fn Recordings.release(edit self, id: RecordingId) {
  proved require @has(id)
  claim never panics
  claim @is_recounted(old self, id, -1, 0)
  claim @held <= old @held and (not @has(id) or @held_by(id) == (old self).held_by(id))

  edit recording = @by_token.at(id)
  recording.owed -= 1
  if recording.owed == 0 {
    @held -= recording.held
    remove(edit @by_token, id)
  }

  proof total_follows(@ids, id, @by_token, old @by_token)
  @ids = proof_only(if @by_token.has(id) { @ids } else { @ids.without(@ids.find(id) else 0) })
}

// Undoes `start` and `share`, and returns the speech. The last token is given it with no copy.
pub fn Recordings.deliver(edit self, id: RecordingId) -> Speech {
  proved require @has(id)
  claim @is_recounted(old self, id, -1, -1) and result == (old self).speech_of(id)
  claim @held <= old @held and (not @has(id) or @held_by(id) == (old self).held_by(id))

  edit recording = @by_token.at(id)
  recording.started -= 1
  var speech = if recording.owed == 1 { recording.speech.take() } else { copy recording.speech }

  // Taking the speech leaves the total as it was, which `release` relies on.
  proof total_follows(@ids, id, @by_token, old @by_token)
  @release(id)
  speech.take() else panic("only what's made is delivered")
}

// Gives up speech that no started token shares.
pub fn Recordings.drop(edit self, id: RecordingId) -> Speech? {
  proved require @has(id)
  claim result == (old self).speech_of(id) and @speech_of(id) is none
  claim @token_of(id) == (old self).token_of(id)
  claim @owed(id) == (old self).owed(id) and @started(id) == (old self).started(id)
  claim @differs_only_in(id, old self) and @now_holds(id, 0, old self)

  speech = @by_token.at(id).speech.take()
  @hold(id, 0)
  speech
}

// Needed by slow/release.sh: without this function and its claim, an importer may not find the
// proof of `share`. A NamedIdMap claims nothing about its size, which is only worked out in code
// this small.
fn find_or_add(
  edit by_token: NamedIdMap<Packed, Recording>,
  packed: Packed,
  token: Token,
) -> RecordingId {
  claim by_token.by_id.values.size
    == old by_token.by_id.values.size + Int(not (old by_token).has(result))

  by_token.find_or_add_by(packed, _ => Recording.new(token))
}

// Needed by slow/release.sh: without this function and its claim, an importer may not find the
// proof of `release`, for the same reason.
fn remove(edit by_token: NamedIdMap<Packed, Recording>, id: RecordingId) {
  claim by_token.by_id.values.size == old by_token.by_id.values.size - Int((old by_token).has(id))

  _ = by_token.remove(id)
}
