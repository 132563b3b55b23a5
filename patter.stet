// Synthesizes many short spoken tokens at once, one in each SIMD lane, nearest first.
//
// Submit the tokens around the listener, call `work` whenever there's time, and `collect` each one
// when it's wanted. A token's samples depend only on the token and the voice.

pub module

import ./src/job
import ./src/kernel
import ./src/lanes { Lanes, TokenId }
import ./src/pitch
import ./src/score { Score }
import ./src/sounds
import ./src/timing
import ./src/voice as voices
import ./src/waiting { Waiting }

// The caller's table.
pub type Sound = sounds.Sound
pub type Length = timing.Length
pub type Resonance = sounds.Resonance
pub type Hertz = sounds.Hertz
pub type Percent = sounds.Percent

// A voice that's made from it.
pub type Voice = voices.Voice
pub type SampleRate = timing.SampleRate
pub type PitchScale = pitch.PitchScale
pub type Pitch = pitch.Pitch
pub type TableError = voices.TableError

// What goes into a batch, and what comes out.
pub type Token = score.Token
pub type Speed = timing.Speed
pub type UnknownSound = voices.UnknownSound
pub type Speech = job.Speech
pub type Span = score.Span

// The number of tokens that are made at once.
pub const lane_count = kernel.lane_count

// The number of samples in a frame, which is the unit of `work`.
pub const frame_size = timing.frame_size

const no_limit = 1 << 56  // The largest Size.

// Stands for a submitted token. Use it only with the batch that it came from.
pub type Ticket { id: TokenId }

pub Ticket is Equal

// A token moves from `waiting` to `lanes` to `ready`, and leaves when it's collected.
pub unique type Batch {
  pub readonly voice: Voice,
  cursor: Size,
  submitted: Size,
  waiting: Waiting,
  lanes: Lanes,
  ready: Map<TokenId, Speech>,
}

pub fn Batch.new(take voice: Voice) -> Batch {
  claim every id: TokenId { not result.holds(id) }

  Batch { voice, cursor: 0, submitted: 0, waiting: Waiting.new(), lanes: Lanes.new(), ready: Map() }
}

// Queues a token. Its position can be in any unit that the cursor is, such as lines.
pub fn Batch.submit(edit self, token: Token, position: Size) -> Ticket fails UnknownSound {
  claim succeeds == token.fits(@voice)
  claim if succeeds { @has_issued(result) and not (old self).has_issued(result) }
  claim every id: TokenId {
    @holds(id) == ((old self).holds(id) or (succeeds and id == result.id))
  }

  id: TokenId = (position, @submitted)
  @waiting.add(id, Score.new(@voice, token))
  @submitted += 1
  Ticket { id }
}

// Says where the listener is, which is 0 at first. Tokens that already have a lane keep it.
pub fn Batch.move_cursor(edit self, position: Size) { @cursor = position }

// Whether the token is still to be delivered.
pub fn Batch.has(self, ticket: Ticket) -> Bool { @holds(ticket.id) }

// Whether `collect` would deliver the token with no more work.
pub fn Batch.is_ready(self, ticket: Ticket) -> Bool { @ready.has(ticket.id) }

// Whether `work` has nothing to do.
pub fn Batch.is_idle(self) -> Bool { @waiting.is_empty() and @lanes.is_empty() }

pub spec fn Batch.has_issued(self, ticket: Ticket) -> Bool { ticket.id.1 < @submitted }

fn Batch.holds(self, id: TokenId) -> Bool { @is_unfinished(id) or @ready.has(id) }

fn Batch.is_unfinished(self, id: TokenId) -> Bool { @lanes.has(id) or @waiting.has(id) }

// Makes speech ahead of time, until all is made or the lanes have run for `max_frames`.
pub fn Batch.work(edit self, max_frames: Size = no_limit) {
  claim every id: TokenId { @holds(id) == (old self).holds(id) }

  var frames_left = max_frames
  while frames_left > 0 and not @is_idle() {
    @fill_lanes(none)
    frames_left -= @lanes.run(frames_left, @voice)
    @gather_finished()
  }
}

// Delivers a token, or returns none if it's gone. One that isn't ready is finished first, and goes
// ahead of all that are waiting. Other tokens may become ready along the way.
pub fn Batch.collect(edit self, ticket: Ticket) -> Speech? {
  claim (result is not none) == (old self).has(ticket)
  claim every id: TokenId { @holds(id) == (id != ticket.id and (old self).holds(id)) }

  while @is_unfinished(ticket.id) {
    invariant every id: TokenId { @holds(id) == (old self).holds(id) }

    @fill_lanes(ticket.id)
    _ = @lanes.run(no_limit, @voice)
    @gather_finished()
  }

  @ready.swap_remove(ticket.id)
}

// Makes sure that a token is never delivered, whether it's waiting, half made or ready.
pub fn Batch.cancel(edit self, ticket: Ticket) {
  claim every id: TokenId { @holds(id) == (id != ticket.id and (old self).holds(id)) }

  _ = @waiting.remove(ticket.id)
  @lanes.evict(ticket.id)
  _ = @ready.swap_remove(ticket.id)
}

// Cancels every token, as when the listener opens another file or changes speed.
pub fn Batch.cancel_all(edit self) {
  claim every id: TokenId { not @holds(id) }

  @waiting = Waiting.new()
  @lanes = Lanes.new()
  @ready = Map()
}

fn Batch.fill_lanes(edit self, urgent: TokenId?) {
  claim every id: TokenId { @holds(id) == (old self).holds(id) }

  for lane in 0..lane_count {
    if @lanes.token_in(lane) is not none { continue }
    id = @next_to_start(urgent) else return
    next = @waiting.remove(id) else panic("the next token to start is waiting")
    @lanes.start(lane, id, next, @voice)
  }
}

fn Batch.next_to_start(self, urgent: TokenId?) -> TokenId? {
  if urgent is some(id) and @waiting.has(id) { id } else { @waiting.nearest(@cursor) }
}

fn Batch.gather_finished(edit self) {
  claim every id: TokenId { @holds(id) == (old self).holds(id) }

  for lane in 0..lane_count {
    (id, speech) = @lanes.take_finished(lane) else continue
    @ready[id] = speech
  }
}
