// What a budget needs to know: the room that each token takes, and what could be dropped to make
// it. Only a batch with a budget keeps this, so that one without doesn't pay for it.
import ./orders { Orders, TokenId }
import ./recordings { RecordingId, Recordings }
import ./token_set { TokenSet, is_nearer }
import ./voice { Voice }

pub type Holdings {
  pub readonly started: TokenSet,
  pub readonly spares: Set<RecordingId>,        // Speech that only waiting tokens share.
  pub readonly lengths: Map<RecordingId, Int>,  // In samples.
}

pub type Holding = spare(RecordingId) | token(TokenId)

pub fn Holdings.new() -> Holdings {
  Holdings { started: TokenSet.new(), spares: Set(), lengths: Map() }
}

pub fn Holdings.of(orders: Orders, recordings: Recordings, voice: Voice) -> Holdings {
  var holdings = Holdings.new()
  for slot in 0..orders.slot_count() {
    order = orders.in_slot(slot) else continue
    if not order.is_waiting { holdings.started.add(order.id) }
    if recordings.is_spare(order.recording) { holdings.spares.add(order.recording) }
    holdings.measure(order.recording, recordings, voice)
  }

  holdings
}

// Notes a recording's length, unless a twin already has.
pub fn Holdings.measure(edit self, recording: RecordingId, recordings: Recordings, voice: Voice) {
  if not @lengths.has(recording) {
    @lengths[recording] = recordings.token(recording).sample_count(voice)
  }
}

// Notes that a token has been started, which keeps its speech from being spare.
pub fn Holdings.add(edit self, id: TokenId, recording: RecordingId) {
  @started.add(id)
  @spares.swap_remove(recording)
}

// Notes that a token is gone or has been dropped, once `recordings` knows.
pub fn Holdings.remove(edit self, id: TokenId, recording: RecordingId, recordings: Recordings) {
  @started.remove(id)
  @recheck(recording, recordings)
  if not recordings.has(recording) { _ = @lengths.swap_remove(recording) }
}

// Notes whether a recording is spare now.
pub fn Holdings.recheck(edit self, recording: RecordingId, recordings: Recordings) {
  if recordings.is_spare(recording) {
    @spares.add(recording)
  } else {
    @spares.swap_remove(recording)
  }
}

// Spare speech goes first. After that, all that's held is for started tokens, so if it's too much
// then the farthest of them is outside the window.
pub fn Holdings.next_to_drop(self, cursor: Size) -> Holding? {
  if not @spares.is_empty() { return :spare(@spares.key_at(0)) }
  :token(try @started.farthest(cursor))
}

// Whether there's anything to drop that doesn't go before this token.
pub fn Holdings.can_yield_to(self, id: TokenId, cursor: Size) -> Bool {
  next = @next_to_drop(cursor) else return false
  match next {
    :spare(_) => true
    :token(farthest) => is_nearer(id, farthest, cursor)
  }
}
