// Gets a token made while the caller waits to collect or preview it.

part of patter

// A token is kept, and so is ready, unless there's no room for it. Its speech is then handed over.
type Made = kept | over_budget(Speech)

// Gets a token made ahead of all that are waiting, unless it's ready already. It drops nothing.
fn Batch.make_now(edit self, order: Order) -> Made {
  proved require @orders.get(order.id) == order
  claim terminates
  claim @owes_as(old self) and @dropped_none(old self)
  claim @started_nearest(old self, order.id) and @kept_to_window(old self, @budget, order.id)
  claim (result is :kept) == (not order.is_waiting or (old self).has_room_for(order.recording))
  claim match result {
    :kept => @is_made(order.id)
    :over_budget(speech) =>
      @waiting.has(order.id) and @owes(order.id) is some(token) and speech.says(token, @voice)
  }

  claim if (old @recordings).is_made(order.recording) { identical(@lanes, old @lanes) }
  claim if (old self).is_made(order.id) { identical(self, old self) }

  if order.is_waiting {
    @wait_for_lane(order.recording)
    if not @has_room_for(order.recording) {
      return :over_budget(@make_over_budget(order.recording))
    }

    @start_token(asked_for: order.id)
  }

  @wait_for_speech(order.recording)
  :kept
}

// Runs the lanes until one is free, if the recording needs one.
fn Batch.wait_for_lane(edit self, recording: RecordingId) {
  proved require @recordings.has(recording)
  claim terminates
  claim not @recordings.needs_lane(recording) or @lanes.first_free() is not none
  claim identical(@waiting, old @waiting) and @owes_as(old self) and @dropped_none(old self)
  claim if (old @recordings).is_made(recording) { identical(self, old self) }
  claim @held_with(recording) == (old self).held_with(recording)

  while @recordings.needs_lane(recording) and @lanes.first_free() is none {
    decreases (@left_to_start(), @left_to_drop(), @lanes.total_load())

    _ = @advance(no_limit, may_drop: false)
  }
}

// Runs the lanes until a started token's recording is made.
inline fn Batch.wait_for_speech(edit self, recording: RecordingId) {
  proved require @recordings.started(recording) > 0
  claim terminates
  claim @recordings.is_made(recording) and @owes_as(old self) and @dropped_none(old self)
  claim @started_nearest(old self, none) and @kept_to_window(old self, @budget, none)
  claim if (old @recordings).is_made(recording) { identical(self, old self) }

  while not @recordings.is_made(recording) {
    invariant @owes_as(old self) and @dropped_none(old self)
    invariant @started_nearest(old self, none) and @kept_to_window(old self, @budget, none)
    invariant if (old @recordings).is_made(recording) { identical(self, old self) }
    decreases (@left_to_start(), @left_to_drop(), @lanes.total_load())

    prove @lanes.has(recording) by {
      counts_are_of_tokens(old @orders, recording)
      counts_are_of_tokens(@orders, recording)
    }

    _ = @advance(no_limit, may_drop: false)
  }
}

// Makes speech that there's no room for, and hands it over without keeping it. Nothing else is
// started meanwhile, and its tokens are left waiting.
fn Batch.make_over_budget(edit self, recording: RecordingId) -> Speech {
  proved require @recordings.has(recording) and @recordings.needs_lane(recording)
  proved require @lanes.first_free() is not none
  claim @recordings.token_of(recording) is some(token) and result.says(token, @voice)

  // It's over its budget by no more than this one token.
  claim before run(_, recordings, _, _) {
    recordings.held == old @recordings.held + (old self).length(recording)
  }

  claim identical(@waiting, old @waiting) and @owes_as(old self) and @dropped_none(old self)

  start(recording, edit @recordings, edit @lanes, @voice)
  spec started = @recordings
  while not @recordings.is_made(recording) {
    invariant @recordings.held == old @recordings.held + (old self).length(recording)
    invariant are_in_step(@recordings, @lanes, @voice) and @lanes.can_run()
    invariant has_only_finished(@recordings, started)
    decreases @lanes.total_load()

    _ = run(no_limit, edit @recordings, edit @lanes, @voice)
  }

  _ = @recordings.stop(recording)
  speech = @recordings.drop(recording) else panic("it has just been made")
  proof window_stays(old self, @orders, @recordings)
  speech
}

fn Batch.deliver(edit self, done: TokenId, recording: RecordingId) -> Speech {
  proved require @orders.get(done)?.recording == recording and not @waiting.has(done)
  proved require @recordings.is_made(recording)
  claim (old self).owes(done) is some(token) and result.says(token, @voice)
  claim every id: TokenId {
    @owes(id) == if id == done { none } else { (old self).owes(id) }
  }

  claim every id: TokenId { @is_made(id) == (id != done and (old self).is_made(id)) }

  _ = @orders.remove(done)
  proof counts_are_of_tokens(@orders, recording)
  speech = @recordings.deliver(recording)
  if @budget is not none { @holdings.remove(done, recording, @recordings) }
  speech
}
