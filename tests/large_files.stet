// Works and previews in the largest files, with a budget. It's a program so that it runs optimized,
// and it panics if a case fails.
import patter { Batch, Ticket, Token }
import unix { Process }
import ./helpers/two_vowels { aa, iy, two_vowels }

const minute = 960_000
const other_position = 2_000_000  // Far beyond the last repeat.

fn main() {
  // The peak only rises, so these go before the million repeats, which take more.
  work_through_long_file()
  check_peak_memory("working through a long file")
  preview_long_file()
  check_peak_memory("hearing it three times too")

  // Each run makes the same calls, so a call's best time leaves out the machine's interruptions.
  runs = List.filled_by(5, _ => work_past_repeats())
  best = List.filled_by(runs[0].size, call => runs.map(times => times[call]).min() else 0s)
  slowest = best.max() else panic("there were calls")
  Console.print("leaving a million repeats: {best.size} calls, of up to {slowest}")
  insist(slowest < 1ms, "no call takes a millisecond")
  Console.print("a preview that drops a million repeats: {preview_past_repeats()}")
}

fn insist(is_true: Bool, rule: Str) {
  if not is_true { panic("expected that {rule}") }
}

fn check_peak_memory(task: Str) {
  :ok(_, _, peak) = Process.resource_usage() else panic("can't measure memory")
  Console.print("{task}: {peak / 1_000_000} MB")
  insist(peak < 100_000_000, "the long file takes under 100 MB")
}

// No two of these tokens are equal, and a minute is 150 of them.
fn submit_long_file(edit batch: Batch) -> List<Ticket> {
  List.filled_by(100_000, position => {
    batch.submit(Token { ..aa(position), words: [List.filled(10, 0)] }, position)
  })
}

fn settle_at(edit batch: Batch, cursor: Size, tickets: [Ticket]) {
  batch.move_cursor(cursor)
  batch.work()
  insist(batch.is_idle() and batch.held_samples() == minute, "a minute is held at {cursor}")
  first = (cursor - 74).clamp(0, tickets.size - 150)
  for position, ticket in tickets {
    is_right = batch.is_ready(ticket) == (first <= position < first + 150)
    insist(is_right, "just the window is ready")
  }
}

fn work_through_long_file() {
  var batch = Batch.new(two_vowels())
  tickets = submit_long_file(edit batch)
  batch.set_budget(minute)
  settle_at(edit batch, 50_000, tickets)
  for cursor in 0..tickets.size by 100 { settle_at(edit batch, cursor, tickets) }
}

// With no work and no move of the cursor, only the previews keep the batch within its budget.
fn preview_long_file() {
  var batch = Batch.new(two_vowels())
  batch.set_budget(minute)
  tickets = submit_long_file(edit batch)
  for ticket in tickets {
    heard = batch.preview(ticket)
    insist(heard?.samples.size == 6400 and batch.is_ready(ticket), "a previewed token is ready")
    insist(batch.held_samples() <= minute, "the budget is kept")
    insist(batch.preview(ticket) == heard, "a second preview is the same")
  }

  settle_at(edit batch, 0, tickets)
  for ticket in tickets {
    insist(batch.collect(ticket) is not none, "every token is delivered")
  }

  insist(batch.held_samples() == 0, "nothing is left")
}

// Returns the tickets of a million equal tokens, and of one other.
fn submit_repeats(edit batch: Batch) -> (List<Ticket>, Ticket) {
  repeats = List.filled_by(1_000_000, position => batch.submit(iy(), position))
  (repeats, batch.submit(aa(other_position), other_position))
}

// Returns how long each frame took, along with the calls around it.
fn work_past_repeats() -> List<Duration> {
  var batch = Batch.new(two_vowels()), times = List<Duration>()
  (repeats, other) = submit_repeats(edit batch)
  batch.set_budget(640)
  batch.work()
  insist(repeats.all(ticket => batch.is_ready(ticket)), "every repeat is ready")
  insist(batch.is_idle() and not batch.is_ready(other), "the other token waits")

  var start = Clock.monotonic()
  batch.move_cursor(other_position)
  while not batch.is_idle() {
    batch.work(1)
    insist(batch.held_samples() <= 640, "the budget is kept")
    times.push(Clock.monotonic() - start)
    start = Clock.monotonic()
  }

  insist(not repeats.any(ticket => batch.is_ready(ticket)), "every repeat is dropped")
  insist(batch.is_ready(other), "the other token is ready")
  times
}

fn preview_past_repeats() -> Duration {
  var batch = Batch.new(two_vowels())
  batch.set_budget(640)
  (repeats, other) = submit_repeats(edit batch)
  batch.work()

  start = Clock.monotonic()
  heard = batch.preview(other)
  elapsed = Clock.monotonic() - start
  insist(heard?.samples.size == 640 and batch.is_ready(other), "the other token is ready")
  insist(not repeats.any(ticket => batch.is_ready(ticket)), "every repeat is dropped")
  batch.work()
  insist(repeats.all(ticket => batch.is_ready(ticket)), "work brings the repeats back")
  elapsed
}
