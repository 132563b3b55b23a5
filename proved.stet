// Rules that span several calls. This file is only here for its proofs, and can't be imported.
import ./patter { Batch, Speech, Ticket, Token }
import ./src/kernel { Frame, Kernel, lane_count }

// Everything that a caller can do to a batch.
pub type Call =
  | submit(Token, Size)
  | move_cursor(Size)
  | work(Size)
  | collect(Ticket)
  | cancel(Ticket)
  | cancel_all

spec fn Call.ends(self, ticket: Ticket) -> Bool {
  match self {
    :collect(named) | :cancel(named) => named == ticket
    :cancel_all => true
    else => false
  }
}

// Makes any calls at all, and then asks for a token that was submitted before them.
pub fn collect_after(edit batch: Batch, ticket: Ticket, calls: [Call]) -> Speech? {
  proved require batch.has_issued(ticket)
  spec is_ended = any call in calls { call.ends(ticket) }

  // A canceled token is never delivered, and no token is delivered twice.
  claim if is_ended { result is none }

  // No other token is lost.
  claim if (old batch).has(ticket) and not is_ended { result is not none }

  for at, call in calls {
    invariant batch.has_issued(ticket)
    invariant batch.has(ticket)
      == ((old batch).has(ticket) and every made in calls[..at] { not made.ends(ticket) })

    match call {
      :submit(token, position) => _ = batch.submit(token, position) catch _ { continue }
      :move_cursor(position) => batch.move_cursor(position)
      :work(frames) => batch.work(frames)
      :collect(named) => _ = batch.collect(named)
      :cancel(named) => batch.cancel(named)
      :cancel_all => batch.cancel_all()
    }
  }

  batch.collect(ticket)
}

// Making a frame never allocates. Storing it is left out, since the check counts any growth of a
// list, even into the room that `Job.new` has reserved.
pub fn render_unrecorded(edit kernel: Kernel, edit frames: [Frame; lane_count]) {
  claim never allocates

  kernel.render(edit frames, (_, _) => {})
}
