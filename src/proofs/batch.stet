// The terms that a Batch's claims are written in.

part of patter

spec fn are_in_step(recordings: Recordings, lanes: Lanes, voice: Voice) -> Bool {
  lanes.are_on_track(voice)
    and lanes.are_distinct()
    and have_whats_needed(lanes, recordings)
    and are_true_to_their_tokens(recordings, voice)
}

// The lanes have just the recordings that a started token is waiting for, each with its own token.
spec fn have_whats_needed(lanes: Lanes, recordings: Recordings) -> Bool {
  (every id: RecordingId {
    lanes.has(id) == (recordings.started(id) > 0 and recordings.speech_of(id) is none)
  })
    and every lane: Lane {
      if lanes.task(lane) is some((id, token)) { recordings.token_of(id) == token }
    }
}

spec fn are_true_to_their_tokens(recordings: Recordings, voice: Voice) -> Bool {
  every id: RecordingId {
    if recordings.token_of(id) is some(token) {
      token.fits(voice) and recordings.speech_of(id)?.says(token, voice) != false
    }
  }
}

spec fn Batch.owes(self, id: TokenId) -> Token? {
  @recordings.token_of(try @orders.get(id)?.recording)
}

// The token is in the queue, or its recording is in a lane.
spec fn Batch.is_unfinished(self, id: TokenId) -> Bool {
  @waiting.has(id) or (@orders.get(id) is some(order) and @lanes.has(order.recording))
}

// It owes the same tokens as `before`, from the same recordings.
spec fn Batch.owes_as(self, before: Batch) -> Bool {
  (every id: TokenId {
    @orders.get(id)?.recording == before.orders.get(id)?.recording
  }) and every id: RecordingId { @recordings.token_of(id) == before.recordings.token_of(id) }
}

// Each token that has left the queue since `before` was nearer than all that are still in it, apart
// from one that was asked for.
spec fn Batch.started_nearest(self, before: Batch, asked_for: TokenId?) -> Bool {
  @cursor == before.cursor and every behind: TokenId {
    if @waiting.has(behind) {
      before.waiting.has(behind) and every id: TokenId {
        if before.waiting.has(id) and not @waiting.has(id) and id != asked_for {
          goes_first(id, behind, @cursor)
        }
      }
    }
  }
}

// It has started a token since `before`, or else its lanes have less to do.
spec fn Batch.is_ahead_of(self, before: Batch) -> Bool {
  @orders.waiting_count() < before.orders.waiting_count()
    or (@orders.waiting_count() == before.orders.waiting_count()
      and @lanes.total_load() < before.lanes.total_load())
}

// Once a token is collected or canceled, nothing is left of it but what a twin is still owed.
pub proof fn nothing_is_left_over(batch: Batch, recording: RecordingId, lane: Lane) {
  claim if batch.recordings.has(recording) {
    any id: TokenId { batch.orders.get(id)?.recording == recording }
  }

  claim if batch.lanes.token_in(lane) == recording {
    any id: TokenId {
      batch.orders.get(id)?.recording == recording and not batch.waiting.has(id)
    }
  }

  claim if batch.lanes.token_in(lane) is none { batch.lanes.is_quiet(lane) }

  // A recording and its lane are kept by counts, and each count is of tokens that are owed.
  counts_are_of_tokens(batch.orders, recording)
}
