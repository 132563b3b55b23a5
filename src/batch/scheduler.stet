// Decides which token a batch starts next, and runs the lanes.

part of patter

// A token that shares a recording needs no lane, but still takes a little time to start or drop.
// This many take only microseconds, so a long run of them doesn't hold up the caller.
const actions_per_frame = 64

// What working ahead does next, besides running the lanes.
type Action = start | drop | rest

// Fills the lanes, and runs them until one is done or for `limit` frames. Returns how many they
// ran.
fn Batch.advance(edit self, limit: Size, may_drop: Bool) -> Size {
  proved require limit > 0 and (may_drop or not @lanes.is_empty())
  claim result <= limit and (result > 0 or @is_idle())
  claim start.calls.size + Batch.drop_next.calls.size <= actions_per_frame
  claim ((old self).is_idle() and (old @lanes).is_empty()) or @is_ahead_of(old self)
  claim may_drop or @dropped_none(old self)
  claim may_drop or (old @lanes).first_free() is not none or identical(@waiting, old @waiting)
  claim @started_nearest(old self, none) and @kept_to_window(old self, @budget, none)
  claim @owes_as(old self)

  // A lane isn't left free while a token could start, except for a frame after a long run of
  // repeats.
  claim before run(at_most, _, _, _) { at_most == 1 or last Batch.fill_lanes returned true }

  is_filled = @fill_lanes(may_drop)
  if @is_idle() { return 0 }
  spec filled = self
  frames = run(if is_filled { limit } else { 1 }, edit @recordings, edit @lanes, @voice)
  proof window_stays(filled, @orders, @recordings)
  frames
}

// Starts the nearest tokens while there's a free lane and room for them. Returns false if it
// stopped short.
fn Batch.fill_lanes(edit self, may_drop: Bool) -> Bool {
  claim @has_acted_since(old self) or (result and identical(self, old self))
  claim may_drop or @dropped_none(old self)
  claim may_drop or (old @lanes).first_free() is not none or identical(self, old self)
  claim @started_nearest(old self, none) and @kept_to_window(old self, @budget, none)
  claim if result {
    match @next_action() {
      :start => @lanes.first_free() is none
      :drop => not may_drop
      :rest => true
    }
  }

  claim result or start.calls.size + Batch.drop_next.calls.size == actions_per_frame
  claim start.calls.size + Batch.drop_next.calls.size <= actions_per_frame
  claim @owes_as(old self)

  for taken in 0..actions_per_frame {
    invariant start.calls.size + Batch.drop_next.calls.size == taken
    invariant if taken == 0 { identical(self, old self) } else { @has_acted_since(old self) }
    invariant may_drop or @dropped_none(old self)
    invariant may_drop or (old @lanes).first_free() is not none or taken == 0
    invariant @started_nearest(old self, none) and @kept_to_window(old self, @budget, none)
    invariant @owes_as(old self)

    proof action_is_right(self)
    match @next_action() {
      :start if @lanes.first_free() is not none => @start_token(asked_for: none)
      :drop if may_drop => @drop_next(proof_only(@budget else 0))
      else => return true
    }
  }

  false
}

// The window is never worked out. If the nearest waiting token fits beside all that's held, it's in
// the window. If it doesn't, whatever is held for farther tokens gives way until it does.
inline fn Batch.next_action(self) -> Action {
  if @waiting.is_empty() { return :rest }
  if @budget is none { return :start }
  id = @waiting.nearest(@cursor) else panic("some token is waiting")
  order = @orders.get(id) else panic("a waiting token is owed")
  if @has_room_for(order.recording) { return :start }
  if @holdings.can_yield_to(id, @cursor) { :drop } else { :rest }
}

// Starts the token that's asked for, ahead of its turn, or else the nearest.
inline fn Batch.start_token(edit self, asked_for: TokenId?) {
  proved require (asked_for else @waiting.nearest(@cursor)) is some(id) and @can_start(id)
  claim (asked_for else (old @waiting).nearest(@cursor)) is some(id) and @has_started(id, old self)
  claim asked_for is not none or @left_to_start() < (old self).left_to_start()
  claim start.calls.size == 1
  claim if asked_for is some(id)
      and (old @orders).get(id) is some(order)
      and (old @recordings).is_made(order.recording) {
    identical(@lanes, old @lanes)
  }

  proof serials_differ(@orders)
  if asked_for is some(wanted) { @waiting.remove(wanted) }
  id = asked_for else @waiting.take_nearest(@cursor) else panic("some token is waiting")
  recording = @orders.start(id)
  proof counts_are_of_tokens(old @orders, recording)
  start(recording, edit @recordings, edit @lanes, @voice)
  if @budget is not none { @holdings.add(id, recording) }
  proof window_stays(old self, @orders, @recordings)
}

// Starts a token that has just left the queue, given its recording.
fn start(recording: RecordingId, edit recordings: Recordings, edit lanes: Lanes, voice: Voice) {
  proved require are_in_step(recordings, lanes, voice) and recordings.has(recording)
  proved require recordings.started(recording) <= 1 << 48
  proved require not recordings.needs_lane(recording) or lanes.first_free() is not none
  proved require lanes.can_run()
  claim are_in_step(recordings, lanes, voice) and lanes.can_run()
  claim recordings.differs_only_in(recording, old recordings)
  claim recordings.token_of(recording) == (old recordings).token_of(recording)
  claim recordings.owed(recording) == (old recordings).owed(recording)
  claim recordings.started(recording) == (old recordings).started(recording) + 1
  claim (old recordings).needs_lane(recording)
    or recordings.speech_of(recording) == (old recordings).speech_of(recording)
  claim (old recordings).needs_lane(recording) or identical(lanes, old lanes)
  claim recordings.now_holds(recording, recordings.length(recording, voice), old recordings)

  if not recordings.start(recording) { return }
  score = Score.new(voice, recordings.token(recording)) catch _ { panic("submit checked its rows") }

  lane = lanes.first_free() else panic("a token that needs a lane waits until one is free")
  recordings.hold(recording, score.sample_count)
  lanes.start(lane, recording, score, voice)

  // A token with no sounds is done already, and the lanes can't run while one of them is done.
  gather(lane, edit recordings, edit lanes)
}

// Runs the lanes until one is done or for `limit` frames, and keeps the speech that's finished.
// Returns how many they ran.
fn run(limit: Size, edit recordings: Recordings, edit lanes: Lanes, voice: Voice) -> Size {
  proved require are_in_step(recordings, lanes, voice) and lanes.can_run() and limit > 0
  claim are_in_step(recordings, lanes, voice) and lanes.can_run()
  claim has_only_finished(recordings, old recordings) and 0 < result <= limit
  claim (old lanes).is_empty() or lanes.total_load() < (old lanes).total_load()

  frames = lanes.run(limit, voice)
  spec ran = lanes
  for lane in 0..lane_count {
    invariant are_in_step(recordings, lanes, voice)
      and has_only_finished(recordings, old recordings)
    invariant every at: Lane {
      lanes.load(at) == if at < lane and ran.load(at) == 1 { 0 } else { ran.load(at) }
    }

    gather(lane, edit recordings, edit lanes)
  }

  proof if not (old lanes).is_empty() { less_in_total(lanes, old lanes) }
  frames
}

// If the lane's token is done, frees the lane and keeps the speech.
inline fn gather(lane: Lane, edit recordings: Recordings, edit lanes: Lanes) {
  proved require have_whats_needed(lanes, recordings)

  (recording, speech) = lanes.take_finished(lane) else return
  recordings.finish(recording, speech)
}
