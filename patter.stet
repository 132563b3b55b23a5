// Synthesizes many short spoken tokens at once, one in each SIMD lane, nearest first.
//
// Submit the tokens around the listener, call `work` whenever there's time, and `collect` each one
// when it's wanted, or `preview` it to hear it without using it up. A token's samples depend only
// on the token and the voice. To keep only the nearest speech in memory, give the batch a budget.

pub module

part src/proofs/batch, src/proofs/window

import ./src/holdings { Holding, Holdings }
import ./src/job
import ./src/kernel
import ./src/lanes { Lanes, busy_lane_has_samples, less_in_total }
import ./src/orders { Order, Orders, TokenId, counts_are_of_tokens, serials_differ }
import ./src/pitch
import ./src/recordings { RecordingId, Recordings, each_is_in_the_total, held_is_a_sum }
import ./src/score { Score }
import ./src/sounds
import ./src/timing
import ./src/voice as voices
import ./src/token_set { TokenSet, goes_first }

pub type Lane = kernel.Lane

pub type Recording = recordings.Recording

// The caller's table.
pub type Sound = sounds.Sound
pub type Length = timing.Length
pub type Resonance = sounds.Resonance
pub type Hertz = sounds.Hertz
pub type Percent = sounds.Percent

// A voice that's made from it.
pub type Voice = voices.Voice
pub type SampleRate = timing.SampleRate
pub type PitchScale = pitch.PitchScale
pub type Pitch = pitch.Pitch
pub type TableError = sounds.TableError

// What goes into a batch, and what comes out.
pub type Token = score.Token
pub type Speed = timing.Speed
pub type UnknownSound = voices.UnknownSound
pub type Speech = job.Speech
pub type Span = score.Span

// The number of tokens that are made at once.
pub const lane_count = kernel.lane_count

// The number of samples in a frame, which is the unit of `work`.
pub const frame_size = timing.frame_size

const no_limit = 1 << 56  // The largest Size.

// A token that shares a recording needs no lane, but still takes a little time to start or drop.
// This many take only microseconds, so a long run of them doesn't hold up the caller.
const actions_per_frame = 64

// What working ahead does next, besides running the lanes.
type Action = start | drop | rest

// Stands for a submitted token. Use it only with the batch that it came from.
pub type Ticket { id: TokenId }

pub Ticket is Equal

// A token waits for its turn, and is then started. That gives its recording a lane, unless another
// token has already done so. It's ready once the recording is made. A budget can drop it, and then
// it waits again.
pub unique type Batch {
  pub readonly voice: Voice,
  pub readonly budget: Size? = none,
  cursor: Size,
  orders: Orders,
  waiting: TokenSet,
  recordings: Recordings,
  lanes: Lanes,
  holdings: Holdings? = none,  // Kept while there's a budget.
}
  // The queue has just the tokens that are owed and haven't been started.
  claim every id: TokenId { @waiting.has(id) == @orders.is_waiting(id) }
  // A recording is kept for just as long as a token is owed it.
  claim every recording: RecordingId {
    @recordings.owed(recording) == @orders.owed(recording)
      and @recordings.started(recording) == @orders.started(recording)
  }
  claim every id: TokenId {
    if @orders.get(id) is some(order) { @recordings.has(order.recording) }
  }
  // A started token's recording is made or in a lane, and either way is of that token.
  claim are_in_step(@recordings, @lanes, @voice)
  // Speech leaves its lane as soon as it's done, so the lanes can always run.
  claim @lanes.can_run()
  // It never holds more than its budget.
  claim if @budget is some(samples) { @recordings.held <= samples and @holdings is not none }
  claim if @holdings is some(holdings) { holdings.are_of(@orders, @recordings, @voice) }
  claim every pub method except [move_cursor] { @cursor == old @cursor }
  claim every pub method except [set_budget] { @budget == old @budget }

// The token that was submitted for a ticket, if it's still to be delivered.
pub spec fn Batch.token_for(self, ticket: Ticket) -> Token? { @owes(ticket.id) }

// The token is owed, and its speech fits the budget along with that of all nearer tokens.
pub spec fn Batch.is_in_window(self, ticket: Ticket) -> Bool {
  @is_owed(ticket.id) and @is_within(ticket.id, @budget)
}

pub fn Batch.new(take voice: Voice) -> Batch {
  claim every id: TokenId { not result.is_owed(id) }
  claim result.budget is none

  Batch {
    voice,
    cursor: 0,
    orders: Orders.new(),
    waiting: TokenSet.new(),
    recordings: Recordings.new(),
    lanes: Lanes.new(),
  }
}

// Queues a token. Its position can be in any unit that the cursor is, such as lines.
pub fn Batch.submit(edit self, token: Token, position: Size) -> Ticket fails UnknownSound {
  claim never panics except [orders.run_out_of_serials]
  claim succeeds == token.fits(@voice)
  claim if succeeds { @has_issued(result) and not (old self).has_issued(result) }
  claim if succeeds { result.id.position == position and @waiting.has(result.id) }
  claim every id: TokenId {
    @owes(id) == if succeeds and id == result.id { token } else { (old self).owes(id) }
  }

  // It makes and drops nothing.
  claim @recordings.held == old @recordings.held
  claim every id: TokenId { @is_made(id) == (old self).is_made(id) }

  prove every twin: RecordingId { @recordings.owed(twin) <= 1 << 48 } by {
    counts_are_of_tokens(@orders, twin)
  }

  recording = @recordings.share(token, @voice)
  id = @orders.add(position, recording)
  @waiting.add(id)
  if edit @holdings is some(holdings) { holdings.measure(recording, @recordings, @voice) }
  Ticket { id }
}

// Says where the listener is, which is 0 at first. It makes and drops nothing.
pub fn Batch.move_cursor(edit self, position: Size) {
  claim @cursor == position
  claim @recordings.held == old @recordings.held
  claim every id: TokenId { @is_made(id) == (old self).is_made(id) }

  @cursor = position
}

// Limits how many samples the batch holds, or with none, removes the limit. If it holds more now,
// it drops speech at once, farthest first.
//
// The window is the longest run of the nearest tokens whose speech fits the budget. `work` makes
// those tokens and drops the others, which are made again when they're needed.
pub fn Batch.set_budget(edit self, samples: Size?) {
  claim terminates
  claim never panics
  claim @budget == samples and @kept_to_window(old self, samples, none)
  claim every id: TokenId { @owes(id) == (old self).owes(id) }

  // It drops only while it's over.
  claim if old @recordings.held <= (samples else old @recordings.held) {
    identical(@orders, old @orders) and identical(@recordings, old @recordings)
  }

  if samples is some(limit) {
    if @holdings is none { @holdings = Holdings.of(@orders, @recordings, @voice) }
    spec listed = self
    while @recordings.held > limit {
      invariant @owes_as(listed) and @kept_to_window(listed, limit, none)
      invariant if listed.recordings.held <= limit { identical(self, listed) }
      decreases @left_to_drop()

      proof next_is_excess(self, limit)
      @drop_next(proof_only(limit))
    }
  } else {
    @holdings = none
  }

  @budget = samples
}

// Whether the token is still to be delivered.
pub fn Batch.has(self, ticket: Ticket) -> Bool {
  claim result == (@token_for(ticket) is not none)

  @is_owed(ticket.id)
}

// Whether the token has been made, so that `collect` would deliver it with no more work.
pub fn Batch.is_ready(self, ticket: Ticket) -> Bool {
  claim result == (@has(ticket) and not @is_unfinished(ticket.id))
  claim result == @is_made(ticket.id)

  order = @orders.get(ticket.id) else return false
  not order.is_waiting and @recordings.is_made(order.recording)
}

// Whether `work` has nothing to do. With a budget, tokens outside the window may still be waiting.
pub fn Batch.is_idle(self) -> Bool {
  // No token is left behind, and there's no work for one that's gone.
  claim result
    == (@holds_only_its_window()
      and every ticket: Ticket { @is_ready(ticket) == @is_in_window(ticket) })

  proof if @lanes.is_empty() and @next_action() == :rest { idle_is_settled(self) }
  proof if @is_settled() { settled_is_idle(self) }
  @lanes.is_empty() and @next_action() == :rest
}

// The samples of all speech that's made or half made, at its full length. Speech that equal tokens
// share counts once.
pub fn Batch.held_samples(self) -> Size {
  claim if @budget is some(samples) { result <= samples }
  claim result == @recordings.ids.sum(id => {
    if @lanes.has(id) or @recordings.speech_of(id) is not none { @length(id) } else { 0 }
  })

  Size(@recordings.held)
}

pub spec fn Batch.has_issued(self, ticket: Ticket) -> Bool { ticket.id.serial < @orders.submitted }

fn Batch.is_owed(self, id: TokenId) -> Bool { @orders.has(id) }

// Makes speech ahead of time, until the batch is idle or the lanes have run for `max_frames`.
pub fn Batch.work(edit self, max_frames: Size = no_limit) {
  claim terminates
  claim never panics except [score.run_out_of_samples]
  claim max_frames == 0 or (old self).is_idle() or @is_ahead_of(old self)
  claim max_frames < no_limit or @is_idle()
  claim @started_nearest(old self, none) and @kept_to_window(old self, @budget, none)
  claim @owes_as(old self)

  // Whatever is waiting, a few frames of work only start or drop a few tokens.
  claim max_frames == no_limit
    or start.calls.size + Batch.drop_next.calls.size <= max_frames * actions_per_frame

  var frames_left = max_frames
  while frames_left > 0 and not @is_idle() {
    invariant if max_frames == no_limit {
      frames_left == no_limit
    } else {
      start.calls.size + Batch.drop_next.calls.size
        <= (max_frames - frames_left + Int(frames_left > 0 and @is_idle())) * actions_per_frame
    }

    invariant @owes_as(old self)
    invariant (frames_left == max_frames and identical(self, old self)) or @is_ahead_of(old self)
    decreases (@left_to_start(), @left_to_drop(), @lanes.total_load())

    frames = @advance(frames_left, may_drop: true)
    if max_frames != no_limit { frames_left -= frames }
  }
}

// Delivers a token, or returns none if it's gone. One that isn't ready is finished first, and goes
// ahead of all that are waiting. Other tokens may become ready along the way, and none is dropped.
pub fn Batch.collect(edit self, ticket: Ticket) -> Speech? {
  claim terminates
  claim never panics except [score.run_out_of_samples]
  claim (result is not none) == (old self).has(ticket)
  claim if result is some(speech) {
    (old self).token_for(ticket) is some(token) and speech.says(token, @voice)
  }

  claim @started_nearest(old self, ticket.id) and @kept_to_window(old self, @budget, ticket.id)
  claim every id: TokenId {
    id == ticket.id or not (old self).is_made(id) or @is_made(id)
  }

  claim every id: TokenId {
    @owes(id) == if id == ticket.id { none } else { (old self).owes(id) }
  }

  // There's no wait for speech that's already made, even if the token's turn hasn't come.
  claim if (old @orders).get(ticket.id) is some(order)
      and (old @recordings).speech_of(order.recording) is not none {
    identical(@lanes, old @lanes)
  }

  Order { recording, is_waiting, .. } = try @orders.get(ticket.id)
  if is_waiting {
    @wait_for_lane(recording)
    if not @has_room_for(recording) {
      speech = @make_over_budget(recording)
      @cancel(ticket)
      return speech
    }

    @start_now(ticket.id)
  }

  @wait_for_speech(recording)
  @deliver(ticket.id, recording)
}

fn Batch.deliver(edit self, done: TokenId, recording: RecordingId) -> Speech {
  proved require @orders.get(done)?.recording == recording and not @waiting.has(done)
  proved require @recordings.is_made(recording)
  claim (old self).owes(done) is some(token) and result.says(token, @voice)
  claim every id: TokenId {
    @owes(id) == if id == done { none } else { (old self).owes(id) }
  }

  claim every id: TokenId { @is_made(id) == (id != done and (old self).is_made(id)) }

  _ = @orders.remove(done)
  proof counts_are_of_tokens(@orders, recording)
  speech = @recordings.deliver(recording)
  if edit @holdings is some(holdings) { holdings.remove(done, recording, @recordings) }
  speech
}

// Gives the speech that `collect` would, or none if the token is gone, and leaves it owed. One that
// isn't ready is finished as `collect` would finish it, and is then ready. A budget drops the
// farthest speech to make room for it, unless it's longer than the whole budget and can't be kept.
pub fn Batch.preview(edit self, ticket: Ticket) -> Speech? {
  claim terminates
  claim never panics except [score.run_out_of_samples]
  claim (result is not none) == (old self).has(ticket)
  claim if result is some(speech) {
    (old self).token_for(ticket) is some(token) and speech.says(token, @voice)
  }

  claim @owes_as(old self)
  claim if (old self).is_ready(ticket) or not (old self).has(ticket) { identical(self, old self) }
  claim @is_ready(ticket) == ((old self).has(ticket) and (old self).can_keep(ticket.id))
  claim @started_nearest(old self, ticket.id)
  claim @kept_to_window_beside(old self, ticket.id)

  // It drops speech only to make room, and not for a token that it can't keep.
  claim if (old @orders).get(ticket.id) is some(order)
      and ((old self).has_room_for(order.recording) or not (old self).can_keep(ticket.id)) {
    @dropped_none(old self)
  }

  Order { recording, is_waiting, .. } = try @orders.get(ticket.id)
  if is_waiting {
    @make_room_for(recording, proof_only(ticket.id))
    @wait_for_lane(recording)
    if not @has_room_for(recording) { return @make_over_budget(recording) }
    @start_now(ticket.id)
  }

  @wait_for_speech(recording)
  proof each_is_in_the_total(@recordings, recording)
  prove @can_keep(ticket.id)
  @recordings.copy_speech(recording)
}

// Drops speech in work's order until the recording fits, or drops none if it never could.
fn Batch.make_room_for(edit self, recording: RecordingId, wanted: ProofOnly<TokenId>) {
  proved require @orders.get(wanted)?.recording == recording and @waiting.has(wanted)
  claim terminates
  claim @owes_as(old self) and @has_room_for(recording) == (old self).can_keep(wanted)
  claim every id: TokenId { @waiting.has(id) or not (old @waiting).has(id) }
  claim @kept_to_window(old self, (old self).budget_beside(wanted), none)
  claim if (old self).has_room_for(recording) or not (old self).can_keep(wanted) {
    identical(self, old self)
  }

  budget = @budget else return
  holdings = @holdings else panic("a budget has holdings")
  if holdings.lengths[recording] > budget { return }
  spec kept = @budget_beside(wanted) else 0
  while not @has_room_for(recording) {
    invariant @owes_as(old self) and @kept_to_window(old self, kept, none)
    invariant every id: TokenId { @waiting.has(id) or not (old @waiting).has(id) }
    invariant if (old self).has_room_for(recording) { identical(self, old self) }
    decreases @left_to_drop()

    proof next_gives_way(self, wanted, budget)
    @drop_next(proof_only(kept))
  }
}

// Runs the lanes until one is free, if the recording needs one.
fn Batch.wait_for_lane(edit self, recording: RecordingId) {
  proved require @recordings.has(recording)
  claim terminates
  claim not @recordings.needs_lane(recording) or @lanes.first_free() is not none
  claim identical(@waiting, old @waiting) and @owes_as(old self) and @dropped_none(old self)
  claim if (old @recordings).is_made(recording) { identical(self, old self) }
  claim @held_with(recording) == (old self).held_with(recording)

  while @recordings.needs_lane(recording) and @lanes.first_free() is none {
    decreases (@left_to_start(), @left_to_drop(), @lanes.total_load())

    _ = @advance(no_limit, may_drop: false)
  }
}

// Runs the lanes until a started token's recording is made.
inline fn Batch.wait_for_speech(edit self, recording: RecordingId) {
  proved require @recordings.started(recording) > 0
  claim terminates
  claim @recordings.is_made(recording) and @owes_as(old self) and @dropped_none(old self)
  claim @started_nearest(old self, none) and @kept_to_window(old self, @budget, none)
  claim if (old @recordings).is_made(recording) { identical(self, old self) }

  while not @recordings.is_made(recording) {
    invariant @owes_as(old self) and @dropped_none(old self)
    invariant @started_nearest(old self, none) and @kept_to_window(old self, @budget, none)
    invariant if (old @recordings).is_made(recording) { identical(self, old self) }
    decreases (@left_to_start(), @left_to_drop(), @lanes.total_load())

    prove @lanes.has(recording) by {
      counts_are_of_tokens(old @orders, recording)
      counts_are_of_tokens(@orders, recording)
    }

    _ = @advance(no_limit, may_drop: false)
  }
}

// Starts a token ahead of its turn.
fn Batch.start_now(edit self, wanted: TokenId) {
  proved require @can_start(wanted)
  claim @has_started(wanted, old self)
  claim if (old @orders).get(wanted) is some(order) and (old @recordings).is_made(order.recording) {
    identical(@lanes, old @lanes)
  }

  proof serials_differ(@orders)
  @waiting.remove(wanted)
  recording = @orders.start(wanted)
  proof counts_are_of_tokens(old @orders, recording)
  start(recording, edit @recordings, edit @lanes, @voice)
  if edit @holdings is some(holdings) { holdings.add(wanted, recording) }
  proof window_stays(old self, @orders, @recordings)
}

// Makes speech that there's no room for, and hands it over without keeping it. Nothing else is
// started meanwhile, and its tokens are left waiting.
fn Batch.make_over_budget(edit self, recording: RecordingId) -> Speech {
  proved require @recordings.has(recording) and @recordings.needs_lane(recording)
  proved require @lanes.first_free() is not none
  claim @recordings.token_of(recording) is some(token) and result.says(token, @voice)

  // It's over its budget by no more than this one token.
  claim before run(_, recordings, _, _) {
    recordings.held == old @recordings.held + (old self).length(recording)
  }

  claim identical(@waiting, old @waiting) and @owes_as(old self) and @dropped_none(old self)

  start(recording, edit @recordings, edit @lanes, @voice)
  spec started = @recordings
  while not @recordings.is_made(recording) {
    invariant @recordings.held == old @recordings.held + (old self).length(recording)
    invariant are_in_step(@recordings, @lanes, @voice) and @lanes.can_run()
    invariant has_only_finished(@recordings, started)
    decreases @lanes.total_load()

    _ = run(no_limit, edit @recordings, edit @lanes, @voice)
  }

  _ = @recordings.stop(recording)
  speech = @recordings.drop(recording) else panic("it has just been made")
  proof window_stays(old self, @orders, @recordings)
  speech
}

// Makes sure that a token is never delivered, whether it's waiting, half made or ready.
pub fn Batch.cancel(edit self, ticket: Ticket) {
  claim never panics
  claim every id: TokenId {
    @owes(id) == if id == ticket.id { none } else { (old self).owes(id) }
  }

  claim every id: TokenId { @is_made(id) == (id != ticket.id and (old self).is_made(id)) }
  claim every id: TokenId {
    @waiting.has(id) == (id != ticket.id and (old @waiting).has(id))
  }

  Order { recording, is_waiting, .. } = @orders.remove(ticket.id) else return
  proof counts_are_of_tokens(@orders, recording)
  if is_waiting {
    @waiting.remove(ticket.id)
  } else if @recordings.stop(recording) {
    @lanes.evict(recording)
  }

  @recordings.release(recording)
  if edit @holdings is some(holdings) { holdings.remove(ticket.id, recording, @recordings) }
}

// Cancels every token, as when the listener opens another file or changes speed. The budget stays.
pub fn Batch.cancel_all(edit self) {
  claim never panics
  claim every id: TokenId { not @is_owed(id) }

  @orders.clear()
  @waiting = TokenSet.new()
  @recordings = Recordings.new()
  @lanes = Lanes.new()
  if @holdings is not none { @holdings = Holdings.new() }
}

// Fills the lanes, and runs them until one is done or for `limit` frames. Returns how many they
// ran.
fn Batch.advance(edit self, limit: Size, may_drop: Bool) -> Size {
  proved require limit > 0 and (may_drop or not @lanes.is_empty())
  claim result <= limit and (result > 0 or @is_idle())
  claim start.calls.size + Batch.drop_next.calls.size <= actions_per_frame
  claim ((old self).is_idle() and (old @lanes).is_empty()) or @is_ahead_of(old self)
  claim may_drop or @dropped_none(old self)
  claim may_drop or (old @lanes).first_free() is not none or identical(@waiting, old @waiting)
  claim @started_nearest(old self, none) and @kept_to_window(old self, @budget, none)
  claim @owes_as(old self)

  // A lane isn't left free while a token could start, except for a frame after a long run of
  // repeats.
  claim before run(at_most, _, _, _) { at_most == 1 or last Batch.fill_lanes returned true }

  is_filled = @fill_lanes(may_drop)
  if @is_idle() { return 0 }
  spec filled = self
  frames = run(if is_filled { limit } else { 1 }, edit @recordings, edit @lanes, @voice)
  proof window_stays(filled, @orders, @recordings)
  frames
}

// Starts the nearest tokens while there's a free lane and room for them. Returns false if it
// stopped short.
fn Batch.fill_lanes(edit self, may_drop: Bool) -> Bool {
  claim @has_acted_since(old self) or (result and identical(self, old self))
  claim may_drop or @dropped_none(old self)
  claim may_drop or (old @lanes).first_free() is not none or identical(self, old self)
  claim @started_nearest(old self, none) and @kept_to_window(old self, @budget, none)
  claim if result {
    match @next_action() {
      :start => @lanes.first_free() is none
      :drop => not may_drop
      :rest => true
    }
  }

  claim result or start.calls.size + Batch.drop_next.calls.size == actions_per_frame
  claim start.calls.size + Batch.drop_next.calls.size <= actions_per_frame
  claim @owes_as(old self)

  for taken in 0..actions_per_frame {
    invariant start.calls.size + Batch.drop_next.calls.size == taken
    invariant if taken == 0 { identical(self, old self) } else { @has_acted_since(old self) }
    invariant may_drop or @dropped_none(old self)
    invariant may_drop or (old @lanes).first_free() is not none or taken == 0
    invariant @started_nearest(old self, none) and @kept_to_window(old self, @budget, none)
    invariant @owes_as(old self)

    proof action_is_right(self)
    match @next_action() {
      :start if @lanes.first_free() is not none => @start_nearest()
      :drop if may_drop => @drop_next(proof_only(@budget else 0))
      else => return true
    }
  }

  false
}

// The window is never worked out. If the nearest waiting token fits beside all that's held, it's in
// the window. If it doesn't, whatever is held for farther tokens gives way until it does.
inline fn Batch.next_action(self) -> Action {
  if @waiting.is_empty() { return :rest }
  holdings = @holdings else return :start
  id = @waiting.nearest(@cursor) else panic("some token is waiting")
  order = @orders.get(id) else panic("a waiting token is owed")
  if @has_room_for(order.recording) { return :start }
  if holdings.can_yield_to(id, @cursor) { :drop } else { :rest }
}

fn Batch.has_room_for(self, recording: RecordingId) -> Bool {
  proved require @recordings.has(recording)
  claim result == (@held_with(recording) <= (@budget else @held_with(recording)))

  budget = @budget else return true
  holdings = @holdings else panic("a budget has holdings")
  not @recordings.needs_lane(recording) or @recordings.held + holdings.lengths[recording] <= budget
}

inline fn Batch.start_nearest(edit self) {
  proved require @waiting.nearest(@cursor) is some(id) and @can_start(id)
  claim (old @waiting).nearest(@cursor) is some(id) and @has_started(id, old self)
  claim @left_to_start() < (old self).left_to_start()
  claim start.calls.size == 1

  proof serials_differ(@orders)
  id = @waiting.take_nearest(@cursor) else panic("some token is waiting")
  recording = @orders.start(id)
  proof counts_are_of_tokens(old @orders, recording)
  start(recording, edit @recordings, edit @lanes, @voice)
  if edit @holdings is some(holdings) { holdings.add(id, recording) }
  proof window_stays(old self, @orders, @recordings)
}

// Frees some spare speech, or else sends the farthest started token back to wait.
fn Batch.drop_next(edit self, budget: ProofOnly<Size>) {
  proved require @can_drop(budget)
  claim @owes_as(old self) and @kept_to_window(old self, budget, none)
  claim @left_to_drop() < (old self).left_to_drop()
  claim every id: TokenId {
    @waiting.has(id) == ((old @waiting).has(id) or (old self).next_to_drop() == :token(id))
  }

  holdings = @holdings else panic("only a budget drops speech")
  next = holdings.next_to_drop(@cursor) else panic("all that's held is listed")
  match next {
    :spare(recording) => @drop_spare(recording)
    :token(id) => @drop_token(id)
  }
}

fn Batch.drop_spare(edit self, spare: RecordingId) {
  proved require @recordings.is_spare(spare)
  claim @owes_as(old self) and @recordings.held < old @recordings.held
  claim identical(@waiting, old @waiting) and identical(@orders, old @orders)
  claim every id: TokenId { @is_made(id) == (old self).is_made(id) }

  proof counts_are_of_tokens(@orders, spare)
  _ = @recordings.drop(spare)
  if edit @holdings is some(holdings) { holdings.recheck(spare, @recordings) }
  proof window_stays(old self, @orders, @recordings)
}

fn Batch.drop_token(edit self, dropped: TokenId) {
  proved require @orders.is_started(dropped)
  claim @owes_as(old self) and @left_to_drop() < (old self).left_to_drop()
  claim every id: TokenId {
    @waiting.has(id) == (id == dropped or (old @waiting).has(id))
  }

  claim every id: TokenId { @is_made(id) == (id != dropped and (old self).is_made(id)) }

  proof serials_differ(@orders)
  recording = @orders.stop(dropped)
  proof counts_are_of_tokens(old @orders, recording)
  proof counts_are_of_tokens(@orders, recording)
  @waiting.add(dropped)
  stop(recording, edit @recordings, edit @lanes, proof_only(@voice))
  if edit @holdings is some(holdings) { holdings.remove(dropped, recording, @recordings) }
  proof window_stays(old self, @orders, @recordings)
}

// Starts a token that has just left the queue, given its recording.
fn start(recording: RecordingId, edit recordings: Recordings, edit lanes: Lanes, voice: Voice) {
  proved require are_in_step(recordings, lanes, voice) and recordings.has(recording)
  proved require recordings.started(recording) <= 1 << 48
  proved require not recordings.needs_lane(recording) or lanes.first_free() is not none
  proved require lanes.can_run()
  claim are_in_step(recordings, lanes, voice) and lanes.can_run()
  claim recordings.differs_only_in(recording, old recordings)
  claim recordings.token_of(recording) == (old recordings).token_of(recording)
  claim recordings.owed(recording) == (old recordings).owed(recording)
  claim recordings.started(recording) == (old recordings).started(recording) + 1
  claim (old recordings).needs_lane(recording)
    or recordings.speech_of(recording) == (old recordings).speech_of(recording)
  claim (old recordings).needs_lane(recording) or identical(lanes, old lanes)
  claim recordings.now_holds(recording, recordings.length(recording, voice), old recordings)

  if not recordings.start(recording) { return }
  score = Score.new(voice, recordings.token(recording)) catch _ { panic("submit checked its rows") }

  lane = lanes.first_free() else panic("a token that needs a lane waits until one is free")
  recordings.hold(recording, score.sample_count)
  lanes.start(lane, recording, score, voice)

  // A token with no sounds is done already, and the lanes can't run while one of them is done.
  gather(lane, edit recordings, edit lanes)
}

// Undoes `start`. The speech is freed, whether it's made or half made, unless a started token still
// shares it.
fn stop(
  recording: RecordingId,
  edit recordings: Recordings,
  edit lanes: Lanes,
  voice: ProofOnly<Voice>,
) {
  proved require are_in_step(recordings, lanes, voice) and lanes.can_run()
  proved require recordings.started(recording) > 0
  claim are_in_step(recordings, lanes, voice) and lanes.can_run()
  claim recordings.differs_only_in(recording, old recordings)
  claim recordings.token_of(recording) == (old recordings).token_of(recording)
  claim recordings.owed(recording) == (old recordings).owed(recording)
  claim recordings.started(recording) == (old recordings).started(recording) - 1
  claim recordings.ids == old recordings.ids and recordings.held <= old recordings.held
  claim if recordings.started(recording) > 0 {
    recordings.speech_of(recording) == (old recordings).speech_of(recording)
  } else {
    recordings.held_by(recording) == 0
  }

  if recordings.stop(recording) {
    lanes.evict(recording)
  } else if recordings.is_spare(recording) {
    _ = recordings.drop(recording)
  }
}

// Runs the lanes until one is done or for `limit` frames, and keeps the speech that's finished.
// Returns how many they ran.
fn run(limit: Size, edit recordings: Recordings, edit lanes: Lanes, voice: Voice) -> Size {
  proved require are_in_step(recordings, lanes, voice) and lanes.can_run() and limit > 0
  claim are_in_step(recordings, lanes, voice) and lanes.can_run()
  claim has_only_finished(recordings, old recordings) and 0 < result <= limit
  claim (old lanes).is_empty() or lanes.total_load() < (old lanes).total_load()

  frames = lanes.run(limit, voice)
  spec ran = lanes
  for lane in 0..lane_count {
    invariant are_in_step(recordings, lanes, voice)
      and has_only_finished(recordings, old recordings)
    invariant every at: Lane {
      lanes.load(at) == if at < lane and ran.load(at) == 1 { 0 } else { ran.load(at) }
    }

    gather(lane, edit recordings, edit lanes)
  }

  proof if not (old lanes).is_empty() { less_in_total(lanes, old lanes) }
  frames
}

// If the lane's token is done, frees the lane and keeps the speech.
inline fn gather(lane: Lane, edit recordings: Recordings, edit lanes: Lanes) {
  proved require have_whats_needed(lanes, recordings)

  (recording, speech) = lanes.take_finished(lane) else return
  recordings.finish(recording, speech)
}
