// The terms that a Batch's claims are written in.

part of patter

spec fn are_in_step(recordings: Recordings, lanes: Lanes, voice: Voice) -> Bool {
  lanes.are_on_track(voice)
    and lanes.are_distinct()
    and have_whats_needed(lanes, recordings)
    and are_true_to_their_tokens(recordings, voice)
    and are_held_in_full(recordings, voice)
}

// Speech is held at its full length while it's made or in a lane, and otherwise not at all.
spec fn are_held_in_full(recordings: Recordings, voice: Voice) -> Bool {
  every id: RecordingId {
    is_held = recordings.started(id) > 0 or recordings.speech_of(id) is not none
    recordings.held_by(id) == if is_held { recordings.length(id, voice) } else { 0 }
  }
}

// The lanes have just the recordings that a started token is waiting for, each with its own token.
spec fn have_whats_needed(lanes: Lanes, recordings: Recordings) -> Bool {
  (every id: RecordingId {
    lanes.has(id) == (recordings.started(id) > 0 and recordings.speech_of(id) is none)
  })
    and every lane: Lane {
      if lanes.task(lane) is some((id, token)) { recordings.token_of(id) == token }
    }
}

spec fn are_true_to_their_tokens(recordings: Recordings, voice: Voice) -> Bool {
  every id: RecordingId {
    if recordings.token_of(id) is some(token) {
      token.fits(voice) and recordings.speech_of(id)?.says(token, voice) != false
    }
  }
}

spec fn Batch.is_owed(self, id: TokenId) -> Bool { @orders.has(id) }

spec fn Batch.owes(self, id: TokenId) -> Token? {
  @recordings.token_of(try @orders.get(id)?.recording)
}

// The token is in the queue, or its recording is in a lane.
spec fn Batch.is_unfinished(self, id: TokenId) -> Bool {
  @waiting.has(id) or (@orders.get(id) is some(order) and @lanes.has(order.recording))
}

// The token has been started, and its speech is made.
spec fn Batch.is_made(self, id: TokenId) -> Bool {
  @orders.get(id) is some(order)
    and not order.is_waiting
    and @recordings.speech_of(order.recording) is not none
}

// It owes the same tokens as `before`, from the same recordings, so its window is the same.
spec fn Batch.owes_as(self, before: Batch) -> Bool {
  (every id: TokenId {
    @orders.get(id)?.recording == before.orders.get(id)?.recording
  })
    and (every id: RecordingId { @recordings.token_of(id) == before.recordings.token_of(id) })
    and @cursor == before.cursor
    and @budget == before.budget
    and every id: TokenId { @samples_through(id) == before.samples_through(id) }
}

// Each token that has left the queue since `before` was nearer than all that are still in it, apart
// from one that was asked for.
spec fn Batch.started_nearest(self, before: Batch, asked_for: TokenId?) -> Bool {
  @cursor == before.cursor and every behind: TokenId {
    if @waiting.has(behind) {
      every id: TokenId {
        if before.waiting.has(id) and not @waiting.has(id) and id != asked_for {
          goes_first(id, behind, @cursor)
        }
      }
    }
  }
}

// No token has been dropped since `before`.
spec fn Batch.dropped_none(self, before: Batch) -> Bool {
  (every id: TokenId { before.waiting.has(id) or not @waiting.has(id) }) and every id: RecordingId {
    before.recordings.speech_of(id) is none or @recordings.speech_of(id) is not none
  }
}

// It has taken an action since `before`, or else its lanes have less to do.
spec fn Batch.is_ahead_of(self, before: Batch) -> Bool {
  @has_acted_since(before)
    or (@left_to_start() == before.left_to_start()
      and @left_to_drop() == before.left_to_drop()
      and @lanes.total_load() < before.lanes.total_load())
}

// It has started the nearest waiting token, or else has dropped something to make room for it.
spec fn Batch.has_acted_since(self, before: Batch) -> Bool {
  @left_to_start() < before.left_to_start()
    or (@left_to_start() == before.left_to_start() and @left_to_drop() < before.left_to_drop())
}

// This shrinks as the nearest waiting token gets farther away, and a drop leaves it alone.
spec fn Batch.left_to_start(self) -> Int {
  id = @waiting.nearest(@cursor) else return 0
  place = 2 * (id.position - @cursor).abs() + Int(id.position < @cursor)
  (1 << 116) - place * (1 << 57) - id.serial
}

// This shrinks when a token goes back to waiting, or spare speech is freed.
spec fn Batch.left_to_drop(self) -> Int { @recordings.held + (1 << 48) - @orders.waiting_count() }

// Once a token is collected or canceled, nothing is left of it but what a twin is still owed.
pub proof fn nothing_is_left_over(batch: Batch, recording: RecordingId, lane: Lane) {
  claim if batch.recordings.has(recording) {
    any id: TokenId { batch.orders.get(id)?.recording == recording }
  }

  claim if batch.lanes.token_in(lane) == recording {
    any id: TokenId {
      batch.orders.get(id)?.recording == recording and not batch.waiting.has(id)
    }
  }

  claim if batch.lanes.token_in(lane) is none { batch.lanes.is_quiet(lane) }

  // A recording and its lane are kept by counts, and each count is of tokens that are owed.
  counts_are_of_tokens(batch.orders, recording)
}

// Since `before`, some speech that was in a lane may have been finished. Nothing else has changed.
spec fn has_only_finished(recordings: Recordings, before: Recordings) -> Bool {
  recordings.ids == before.ids and recordings.held == before.held and every id: RecordingId {
    recordings.token_of(id) == before.token_of(id)
      and recordings.owed(id) == before.owed(id)
      and recordings.started(id) == before.started(id)
      and recordings.held_by(id) == before.held_by(id)
      and (before.speech_of(id) is none or recordings.speech_of(id) is not none)
  }
}

// The token is waiting, and there's room for it, and a lane if it needs one.
spec fn Batch.can_start(self, id: TokenId) -> Bool {
  @orders.get(id) is some(order)
    and order.is_waiting
    and @held_with(order.recording) <= (@budget else @held_with(order.recording))
    and (not @recordings.needs_lane(order.recording) or @lanes.first_free() is not none)
}

// Since `before`, it has started this token and no other, and dropped none.
spec fn Batch.has_started(self, started: TokenId, before: Batch) -> Bool {
  @owes_as(before) and @dropped_none(before) and every id: TokenId {
    @waiting.has(id) == (id != started and before.waiting.has(id))
  }
}
