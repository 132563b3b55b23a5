// Synthesizes many short spoken tokens at once, one in each SIMD lane, nearest first.
//
// Submit the tokens around the listener, call `work` whenever there's time, and `collect` each one
// when it's wanted, or `preview` it to hear it without using it up. A token's samples depend only
// on the token and the voice. To keep only the nearest speech in memory, give the batch a budget.
//
// This file has the public calls. The private steps that they take are in src/batch/.

pub module

part src/batch/scheduler, src/batch/delivery, src/batch/budget
part src/proofs/batch, src/proofs/window

import ./src/holdings { Holding, Holdings }
import ./src/job
import ./src/kernel
import ./src/lanes { Lanes, busy_lane_has_samples, less_in_total }
import ./src/orders { Order, Orders, TokenId, counts_are_of_tokens, serials_differ }
import ./src/pitch
import ./src/recordings { RecordingId, Recordings, each_is_in_the_total, held_is_a_sum }
import ./src/score { Score }
import ./src/sounds
import ./src/timing
import ./src/voice as voices
import ./src/token_set { TokenSet, goes_first }

// The caller's table.
pub type Sound = sounds.Sound
pub type Length = timing.Length
pub type Resonance = sounds.Resonance
pub type Hertz = sounds.Hertz
pub type Percent = sounds.Percent

// A voice that's made from it.
pub type Voice = voices.Voice
pub type SampleRate = timing.SampleRate
pub type PitchScale = pitch.PitchScale
pub type Pitch = pitch.Pitch
pub type TableError = sounds.TableError

// What goes into a batch, and what comes out.
pub type Token = score.Token
pub type Speed = timing.Speed
pub type UnknownSound = voices.UnknownSound
pub type Speech = job.Speech
pub type Span = score.Span

// A caller has no use for these two. They're public because the public proof `nothing_is_left_over`
// mentions them.
pub type Lane = kernel.Lane
pub type Recording = recordings.Recording

// The number of tokens that are made at once.
pub const lane_count = kernel.lane_count

// The number of samples in a frame, which is the unit of `work`.
pub const frame_size = timing.frame_size

const no_limit = 1 << 56  // The largest Size.

// Stands for a submitted token. Use it only with the batch that it came from.
pub type Ticket { id: TokenId }

pub Ticket is Equal

// A token waits for its turn, and is then started. That gives its recording a lane, unless another
// token has already done so. It's ready once the recording is made. A budget can drop it, and then
// it waits again.
pub unique type Batch {
  pub readonly voice: Voice,
  pub readonly budget: Size? = none,
  cursor: Size,
  orders: Orders,
  waiting: TokenSet,
  recordings: Recordings,
  lanes: Lanes,
  holdings: Holdings,  // Left empty while there's no budget.
}
  // The queue has just the tokens that are owed and haven't been started.
  claim every id: TokenId { @waiting.has(id) == @orders.is_waiting(id) }
  // A recording is kept for just as long as a token is owed it.
  claim every recording: RecordingId {
    @recordings.owed(recording) == @orders.owed(recording)
      and @recordings.started(recording) == @orders.started(recording)
  }
  claim every id: TokenId {
    if @orders.get(id) is some(order) { @recordings.has(order.recording) }
  }
  // A started token's recording is made or in a lane, and either way is of that token.
  claim are_in_step(@recordings, @lanes, @voice)
  // Speech leaves its lane as soon as it's done, so the lanes can always run.
  claim @lanes.can_run()
  // It never holds more than its budget.
  claim if @budget is some(samples) { @recordings.held <= samples }
  claim if @budget is not none { @holdings.are_of(@orders, @recordings, @voice) }
  claim every pub method except [move_cursor] { @cursor == old @cursor }
  claim every pub method except [set_budget] { @budget == old @budget }

// The token that was submitted for a ticket, if it's still to be delivered.
pub spec fn Batch.token_for(self, ticket: Ticket) -> Token? { @owes(ticket.id) }

// The ticket came from this batch.
pub spec fn Batch.has_issued(self, ticket: Ticket) -> Bool { ticket.id.serial < @orders.submitted }

// The token is owed, and its speech fits the budget along with that of all nearer tokens.
pub spec fn Batch.is_in_window(self, ticket: Ticket) -> Bool {
  @is_owed(ticket.id) and @is_within(ticket.id, @budget)
}

pub fn Batch.new(take voice: Voice) -> Batch {
  claim every id: TokenId { not result.is_owed(id) }
  claim result.budget is none

  Batch {
    voice,
    cursor: 0,
    orders: Orders.new(),
    waiting: TokenSet.new(),
    recordings: Recordings.new(),
    lanes: Lanes.new(),
    holdings: Holdings.new(),
  }
}

// Queues a token. Its position can be in any unit that the cursor is, such as lines.
pub fn Batch.submit(edit self, token: Token, position: Size) -> Ticket fails UnknownSound {
  claim never panics except [orders.run_out_of_serials]
  claim succeeds == token.fits(@voice)
  claim if succeeds { @has_issued(result) and not (old self).has_issued(result) }
  claim if succeeds { result.id.position == position and @waiting.has(result.id) }
  claim every id: TokenId {
    @owes(id) == if succeeds and id == result.id { token } else { (old self).owes(id) }
  }

  // It makes and drops nothing.
  claim @recordings.held == old @recordings.held
  claim every id: TokenId { @is_made(id) == (old self).is_made(id) }

  prove every twin: RecordingId { @recordings.owed(twin) <= 1 << 48 } by {
    counts_are_of_tokens(@orders, twin)
  }

  recording = @recordings.share(token, @voice)
  id = @orders.add(position, recording)
  @waiting.add(id)
  if @budget is not none { @holdings.measure(recording, @recordings, @voice) }
  Ticket { id }
}

// Says where the listener is, which is 0 at first. It makes and drops nothing.
pub fn Batch.move_cursor(edit self, position: Size) {
  claim @cursor == position
  claim @recordings.held == old @recordings.held
  claim every id: TokenId { @is_made(id) == (old self).is_made(id) }

  @cursor = position
}

// Limits how many samples the batch holds, or with none, removes the limit. If it holds more now,
// it drops speech at once, farthest first.
//
// The window is the longest run of the nearest tokens whose speech fits the budget. `work` makes
// those tokens and drops the others, which are made again when they're needed.
pub fn Batch.set_budget(edit self, samples: Size?) {
  claim terminates
  claim never panics
  claim @budget == samples and @kept_to_window(old self, samples, none)
  claim every id: TokenId { @owes(id) == (old self).owes(id) }

  // It drops only while it's over.
  claim if old @recordings.held <= (samples else old @recordings.held) {
    identical(@orders, old @orders) and identical(@recordings, old @recordings)
  }

  if samples is some(limit) {
    if @budget is none { @holdings = Holdings.of(@orders, @recordings, @voice) }
    spec listed = self
    while @recordings.held > limit {
      invariant @knows_its_holdings()
      invariant @owes_as(listed) and @kept_to_window(listed, limit, none)
      invariant if listed.recordings.held <= limit { identical(self, listed) }
      decreases @left_to_drop()

      proof next_is_excess(self, limit)
      @drop_next(proof_only(limit))
    }
  } else {
    @holdings = Holdings.new()
  }

  @budget = samples
}

// Makes speech ahead of time, until the batch is idle or the lanes have run for `max_frames`.
pub fn Batch.work(edit self, max_frames: Size = no_limit) {
  claim terminates
  claim never panics except [score.run_out_of_samples]
  claim max_frames == 0 or (old self).is_idle() or @is_ahead_of(old self)
  claim max_frames < no_limit or @is_idle()
  claim @started_nearest(old self, none) and @kept_to_window(old self, @budget, none)
  claim @owes_as(old self)

  // Whatever is waiting, a few frames of work only start or drop a few tokens.
  claim max_frames == no_limit
    or start.calls.size + Batch.drop_next.calls.size <= max_frames * actions_per_frame

  var frames_left = max_frames
  while frames_left > 0 and not @is_idle() {
    invariant if max_frames == no_limit {
      frames_left == no_limit
    } else {
      start.calls.size + Batch.drop_next.calls.size
        <= (max_frames - frames_left + Int(frames_left > 0 and @is_idle())) * actions_per_frame
    }

    invariant @owes_as(old self)
    invariant (frames_left == max_frames and identical(self, old self)) or @is_ahead_of(old self)
    decreases (@left_to_start(), @left_to_drop(), @lanes.total_load())

    frames = @advance(frames_left, may_drop: true)
    if max_frames != no_limit { frames_left -= frames }
  }
}

// Delivers a token, or returns none if it's gone. One that isn't ready is finished first, and goes
// ahead of all that are waiting. Other tokens may become ready along the way, and none is dropped.
pub fn Batch.collect(edit self, ticket: Ticket) -> Speech? {
  claim terminates
  claim never panics except [score.run_out_of_samples]
  claim (result is not none) == (old self).has(ticket)
  claim if result is some(speech) {
    (old self).token_for(ticket) is some(token) and speech.says(token, @voice)
  }

  claim @started_nearest(old self, ticket.id) and @kept_to_window(old self, @budget, ticket.id)
  claim every id: TokenId {
    id == ticket.id or not (old self).is_made(id) or @is_made(id)
  }

  claim every id: TokenId {
    @owes(id) == if id == ticket.id { none } else { (old self).owes(id) }
  }

  // There's no wait for speech that's already made, even if the token's turn hasn't come.
  claim if (old @orders).get(ticket.id) is some(order)
      and (old @recordings).speech_of(order.recording) is not none {
    identical(@lanes, old @lanes)
  }

  order = try @orders.get(ticket.id)
  match @make_now(order) {
    :kept => @deliver(order.id, order.recording)
    :over_budget(speech) => {
      @cancel(ticket)
      speech
    }
  }
}

// Gives the speech that `collect` would, or none if the token is gone, and leaves it owed. One that
// isn't ready is finished as `collect` would finish it, and is then ready. A budget drops the
// farthest speech to make room for it, unless it's longer than the whole budget and can't be kept.
pub fn Batch.preview(edit self, ticket: Ticket) -> Speech? {
  claim terminates
  claim never panics except [score.run_out_of_samples]
  claim (result is not none) == (old self).has(ticket)
  claim if result is some(speech) {
    (old self).token_for(ticket) is some(token) and speech.says(token, @voice)
  }

  claim @owes_as(old self)
  claim if (old self).is_ready(ticket) or not (old self).has(ticket) { identical(self, old self) }
  claim @is_ready(ticket) == ((old self).has(ticket) and (old self).can_keep(ticket.id))
  claim @started_nearest(old self, ticket.id)
  claim @kept_to_window_beside(old self, ticket.id)

  // It drops speech only to make room, and not for a token that it can't keep.
  claim if (old @orders).get(ticket.id) is some(order)
      and ((old self).has_room_for(order.recording) or not (old self).can_keep(ticket.id)) {
    @dropped_none(old self)
  }

  order = try @orders.get(ticket.id)
  if order.is_waiting { @make_room_for(order.recording, proof_only(order.id)) }
  match @make_now(order) {
    :kept => {
      proof each_is_in_the_total(@recordings, order.recording)
      prove @can_keep(ticket.id)
      @recordings.copy_speech(order.recording)
    }
    :over_budget(speech) => speech
  }
}

// Makes sure that a token is never delivered, whether it's waiting, half made or ready.
pub fn Batch.cancel(edit self, ticket: Ticket) {
  claim never panics
  claim every id: TokenId {
    @owes(id) == if id == ticket.id { none } else { (old self).owes(id) }
  }

  claim every id: TokenId { @is_made(id) == (id != ticket.id and (old self).is_made(id)) }
  claim every id: TokenId {
    @waiting.has(id) == (id != ticket.id and (old @waiting).has(id))
  }

  Order { recording, is_waiting, .. } = @orders.remove(ticket.id) else return
  proof counts_are_of_tokens(@orders, recording)
  if is_waiting {
    @waiting.remove(ticket.id)
  } else if @recordings.stop(recording) {
    @lanes.evict(recording)
  }

  @recordings.release(recording)
  if @budget is not none { @holdings.remove(ticket.id, recording, @recordings) }
}

// Cancels every token, as when the listener opens another file or changes speed. The budget stays.
pub fn Batch.cancel_all(edit self) {
  claim never panics
  claim every id: TokenId { not @is_owed(id) }

  @orders.clear()
  @waiting = TokenSet.new()
  @recordings = Recordings.new()
  @lanes = Lanes.new()
  @holdings = Holdings.new()
}

// Whether the token is still to be delivered.
pub fn Batch.has(self, ticket: Ticket) -> Bool {
  claim result == (@token_for(ticket) is not none)

  @orders.has(ticket.id)
}

// Whether the token has been made, so that `collect` would deliver it with no more work.
pub fn Batch.is_ready(self, ticket: Ticket) -> Bool {
  claim result == (@has(ticket) and not @is_unfinished(ticket.id))
  claim result == @is_made(ticket.id)

  order = @orders.get(ticket.id) else return false
  not order.is_waiting and @recordings.is_made(order.recording)
}

// Whether `work` has nothing to do. With a budget, tokens outside the window may still be waiting.
pub fn Batch.is_idle(self) -> Bool {
  // No token is left behind, and there's no work for one that's gone.
  claim result
    == (@holds_only_its_window()
      and every ticket: Ticket { @is_ready(ticket) == @is_in_window(ticket) })

  proof if @lanes.is_empty() and @next_action() == :rest { idle_is_settled(self) }
  proof if @is_settled() { settled_is_idle(self) }
  @lanes.is_empty() and @next_action() == :rest
}

// The samples of all speech that's made or half made, at its full length. Speech that equal tokens
// share counts once.
pub fn Batch.held_samples(self) -> Size {
  claim if @budget is some(samples) { result <= samples }
  claim result == @recordings.ids.sum(id => {
    if @lanes.has(id) or @recordings.speech_of(id) is not none { @length(id) } else { 0 }
  })

  Size(@recordings.held)
}
