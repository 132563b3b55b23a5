// Rules that span several calls. This file is only here for its proofs, and can't be imported.
import ./patter { Batch, Speech, Ticket, Token, UnknownSound, Voice }
import ./src/kernel { Frame, Kernel, lane_count }
import ./src/score { covers }
import ./tests/plain { Speaker }

// Everything that a caller can do to a batch.
pub type Call =
  | submit(Token, Size)
  | move_cursor(Size)
  | set_budget(Size?)
  | work(Size)
  | preview(Ticket)
  | collect(Ticket)
  | cancel(Ticket)
  | cancel_all

spec fn Call.ends(self, ticket: Ticket) -> Bool {
  match self {
    :collect(named) | :cancel(named) => named == ticket
    :cancel_all => true
    else => false
  }
}

// A call changes what's owed for a ticket only by ending it.
fn make(call: Call, edit batch: Batch, ticket: ProofOnly<Ticket>) {
  proved require batch.has_issued(ticket)
  claim batch.has_issued(ticket)
  claim batch.token_for(ticket)
    == if call.ends(ticket) { none } else { (old batch).token_for(ticket) }

  match call {
    :submit(token, position) => _ = batch.submit(token, position) catch _ { return }
    :move_cursor(position) => batch.move_cursor(position)
    :set_budget(samples) => batch.set_budget(samples)
    :work(frames) => batch.work(frames)
    :preview(named) => _ = batch.preview(named)
    :collect(named) => _ = batch.collect(named)
    :cancel(named) => batch.cancel(named)
    :cancel_all => batch.cancel_all()
  }
}

// Makes any calls at all, and then asks for a token that was submitted before them.
pub fn collect_after(edit batch: Batch, ticket: Ticket, calls: [Call]) -> Speech? {
  proved require batch.has_issued(ticket)
  spec is_ended = any call in calls { call.ends(ticket) }

  // A canceled token is never delivered, and no token is delivered twice.
  claim if is_ended { result is none }

  // No other token is lost.
  claim if (old batch).has(ticket) and not is_ended { result is not none }

  // What's delivered is the ticket's own token, as it sounds alone.
  claim if result is some(speech) {
    (old batch).token_for(ticket) is some(token) and speech.says(token, old batch.voice)
  }

  for at, call in calls {
    invariant if batch.has(ticket) { batch.token_for(ticket) == (old batch).token_for(ticket) }
    invariant batch.has(ticket)
      == ((old batch).has(ticket) and every made in calls[..at] { not made.ends(ticket) })

    make(call, edit batch, proof_only(ticket))
  }

  batch.collect(ticket)
}

// Submits a token to a batch in any state, makes any calls at all, and then asks for it.
pub fn hear(edit batch: Batch, token: Token, position: Size, calls: [Call]) -> (Ticket, Speech?)
    fails UnknownSound {
  claim succeeds == token.fits(old batch.voice)
  claim if succeeds {
    (result.1 is none) == any call in calls { call.ends(result.0) }
  }

  claim if succeeds and result.1 is some(speech) { speech.says(token, old batch.voice) }

  ticket = batch.submit(token, position)
  (ticket, collect_after(edit batch, ticket, calls))
}

// Previews a token, makes any calls at all, including more previews, and then asks for it.
pub fn preview_then_collect(
  edit batch: Batch,
  ticket: Ticket,
  calls: [Call],
) -> (Speech?, Speech?) {
  proved require batch.has(ticket)

  // It's still delivered unless one of the calls ends it, and it sounds just as its preview did.
  claim result.0 is not none
  claim result.1 == if any call in calls { call.ends(ticket) } { none } else { result.0 }

  heard = batch.preview(ticket)
  (heard, collect_after(edit batch, ticket, calls))
}

// Working with no limit ends, from any state, with just the window ready. It loses no token, and
// doesn't settle by moving the window.
pub fn settle(edit batch: Batch) {
  claim terminates
  claim every ticket: Ticket { batch.is_ready(ticket) == (old batch).is_in_window(ticket) }
  claim every ticket: Ticket { batch.has(ticket) == (old batch).has(ticket) }

  batch.work()
}

// So a token sounds the same whichever tokens share its batch, or were canceled from it.
pub proof fn always_sounds_the_same(token: Token, voice: Voice, once: Speech, again: Speech) {
  require once.says(token, voice), again.says(token, voice)
  claim once == again
}

// It has as many samples as the plain version gives it, and the same word boundaries.
pub proof fn is_timed_as_plain(token: Token, speaker: Speaker, speech: Speech) {
  require speech.says(token, speaker.voice)
  claim if speaker.speak(token) returns plain {
    speech.samples.size == plain.samples.size and speech.words == plain.words
  }
}

// Its words fill it with no gap or overlap.
pub proof fn words_fill_it(token: Token, voice: Voice, speech: Speech) {
  require speech.says(token, voice)
  claim speech.words.size == token.words.size and covers(speech.words, speech.samples.size)
}

// At any speed, each of its words lasts at least as long as its sounds' listed minimums together.
pub proof fn no_word_is_too_short(token: Token, voice: Voice, speech: Speech, at: Size) {
  require speech.says(token, voice), at < token.words.size

  claim (speech.words[at].end - speech.words[at].start) * 1_000_000
    >= least_micros(token.words[at], voice) * voice.sample_rate

  rows_keep_their_minimums(token, voice, token.words[at])
}

spec fn least_micros(rows: [Int], voice: Voice) -> Int {
  rows.sum(row => voice.sounds.get(row)?.length.minimum.micros() else 0)
}

proof fn rows_keep_their_minimums(token: Token, voice: Voice, rows: [Int]) {
  claim token.samples_of(rows, voice) * 1_000_000 >= least_micros(rows, voice) * voice.sample_rate

  if rows.last() is some(row) {
    earlier = rows[..rows.size - 1]
    rows_keep_their_minimums(token, voice, earlier)
  }
}

// Making a frame never allocates. Storing it is left out, since the check counts any growth of a
// list, even into the room that `Job.new` has reserved.
pub fn render_unrecorded(edit kernel: Kernel, edit frames: [Frame; lane_count]) {
  claim never allocates

  kernel.render(edit frames, (_, _) => {})
}
