// What a budget needs to know: the room that each token takes, and what could be dropped to make
// it. A batch with no budget leaves this empty, so that it doesn't pay for it.
import ./orders { Orders, TokenId, counts_are_of_tokens, serials_differ }
import ./recordings { RecordingId, Recordings }
import ./score { too_long }
import ./token_set { TokenSet, is_nearer }
import ./voice { Voice }

pub type Holdings {
  pub readonly started: TokenSet,
  pub readonly spares: Set<RecordingId>,        // Speech that only waiting tokens share.
  pub readonly lengths: Map<RecordingId, Int>,  // In samples.
}

pub type Holding = spare(RecordingId) | token(TokenId)

// It has just the started tokens and the spare speech, and the length of each recording.
pub spec fn Holdings.are_of(self, orders: Orders, recordings: Recordings, voice: Voice) -> Bool {
  (every id: TokenId { @started.has(id) == orders.is_started(id) })
    and (every id: RecordingId { @spares.has(id) == recordings.is_spare(id) })
    and every id: RecordingId { @lengths.get(id) == length_of(id, recordings, voice) }
}

spec fn length_of(id: RecordingId, recordings: Recordings, voice: Voice) -> Int? {
  if recordings.has(id) { min(recordings.length(id, voice), too_long) } else { none }
}

pub fn Holdings.new() -> Holdings {
  claim every id: TokenId { not result.started.has(id) }
  claim result.spares.is_empty() and result.lengths.is_empty()

  Holdings { started: TokenSet.new(), spares: Set(), lengths: Map() }
}

pub fn Holdings.of(orders: Orders, recordings: Recordings, voice: Voice) -> Holdings {
  proved require every id: TokenId {
    if orders.get(id) is some(order) { recordings.has(order.recording) }
  }

  proved require every id: RecordingId {
    if recordings.token_of(id) is some(token) { token.fits(voice) and orders.owed(id) > 0 }
  }

  claim result.are_of(orders, recordings, voice)

  proof serials_differ(orders)
  var holdings = Holdings.new()
  for slot in 0..orders.slot_count() {
    invariant every id: TokenId {
      holdings.started.has(id) == (orders.is_started(id) and id.slot < slot)
    }

    invariant every id: RecordingId {
      holdings.spares.has(id) == (recordings.is_spare(id) and holdings.lengths.has(id))
    }

    invariant every id: RecordingId {
      if holdings.lengths.has(id) { holdings.lengths.get(id) == length_of(id, recordings, voice) }
    }

    invariant every id: TokenId {
      if orders.get(id) is some(order) and id.slot < slot { holdings.lengths.has(order.recording) }
    }

    order = orders.in_slot(slot) else continue
    if not order.is_waiting { holdings.started.add(order.id) }
    if recordings.is_spare(order.recording) { holdings.spares.add(order.recording) }
    holdings.measure(order.recording, recordings, voice)
  }

  prove every id: RecordingId {
    if recordings.has(id) { holdings.lengths.has(id) }
  } by {
    counts_are_of_tokens(orders, id)
  }

  holdings
}

// Notes a recording's length, unless a twin already has.
pub fn Holdings.measure(edit self, recording: RecordingId, recordings: Recordings, voice: Voice) {
  proved require recordings.token_of(recording) is some(token) and token.fits(voice)
  claim identical(@started, old @started) and identical(@spares, old @spares)
  claim every id: RecordingId {
    @lengths.get(id)
      == if id == recording and not (old @lengths).has(id) {
        length_of(id, recordings, voice)
      } else {
        (old @lengths).get(id)
      }
  }

  if not @lengths.has(recording) {
    @lengths[recording] = recordings.token(recording).sample_count(voice)
  }
}

// Notes that a token has been started, which keeps its speech from being spare.
pub fn Holdings.add(edit self, id: TokenId, recording: RecordingId) {
  proved require every other: TokenId {
    if @started.has(other) { other.serial != id.serial }
  }

  // Needed by slow/release.sh: without these two claims, an importer may not find the proofs of
  // this function's callers.
  claim every other: TokenId {
    @started.has(other) == (other == id or (old @started).has(other))
  }

  claim every other: RecordingId {
    @spares.has(other) == (other != recording and (old @spares).has(other))
  }

  @started.add(id)
  @spares.swap_remove(recording)
}

// Notes that a token is gone or has been dropped, once `recordings` knows.
pub fn Holdings.remove(edit self, id: TokenId, recording: RecordingId, recordings: Recordings) {
  claim every other: TokenId {
    @started.has(other) == (other != id and (old @started).has(other))
  }

  claim every other: RecordingId {
    @spares.has(other)
      == if other == recording { recordings.is_spare(other) } else { (old @spares).has(other) }
  }

  claim every other: RecordingId {
    @lengths.get(other)
      == if other == recording and not recordings.has(other) {
        none
      } else {
        (old @lengths).get(other)
      }
  }

  @started.remove(id)
  @recheck(recording, recordings)
  if not recordings.has(recording) { _ = @lengths.swap_remove(recording) }
}

// Notes whether a recording is spare now.
pub fn Holdings.recheck(edit self, recording: RecordingId, recordings: Recordings) {
  if recordings.is_spare(recording) {
    @spares.add(recording)
  } else {
    @spares.swap_remove(recording)
  }
}

// Spare speech goes first. After that, all that's held is for started tokens, so if it's too much
// then the farthest of them is outside the window.
pub fn Holdings.next_to_drop(self, cursor: Size) -> Holding? {
  if not @spares.is_empty() { return :spare(@spares.key_at(0)) }
  :token(try @started.farthest(cursor))
}

// Whether there's anything to drop that doesn't go before this token.
pub fn Holdings.can_yield_to(self, id: TokenId, cursor: Size) -> Bool {
  next = @next_to_drop(cursor) else return false
  match next {
    :spare(_) => true
    :token(farthest) => is_nearer(id, farthest, cursor)
  }
}
