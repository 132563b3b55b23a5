// The owner's two largest cases for a budget. It's a program so that it runs optimized, and it
// panics if a case fails.
import patter { Batch, Ticket, Token }
import unix { Process }
import ./helpers/two_vowels { aa, iy, two_vowels }

const minute = 960_000

fn main() {
  read_long_file()
  :ok(_, _, peak) = Process.resource_usage() else panic("can't measure memory")
  Console.print("a long file: {peak / 1_000_000} MB")
  insist(peak < 100_000_000, "the long file takes under 100 MB")

  // Each run makes the same calls, so a call's best time leaves out the machine's interruptions.
  runs = List.filled_by(5, _ => leave_repeats())
  best = List.filled_by(runs[0].size, call => runs.map(times => times[call]).min() else 0s)
  slowest = best.max() else panic("there were calls")
  Console.print("leaving a million repeats: {best.size} calls, of up to {slowest}")
  insist(slowest < 1ms, "no call takes a millisecond")
}

fn insist(is_true: Bool, rule: Str) {
  if not is_true { panic("expected that {rule}") }
}

// A minute is 150 of these tokens.
fn read_long_file() {
  var batch = Batch.new(two_vowels())
  tickets = List.filled_by(100_000, position => {
    batch.submit(Token { ..aa(position), words: [List.filled(10, 0)] }, position)
  })

  batch.set_budget(minute)
  settle_at(edit batch, 50_000, tickets)
  for cursor in 0..tickets.size by 100 { settle_at(edit batch, cursor, tickets) }
}

fn settle_at(edit batch: Batch, cursor: Size, tickets: [Ticket]) {
  batch.move_cursor(cursor)
  batch.work()
  insist(batch.is_idle() and batch.held_samples() == minute, "a minute is held at {cursor}")
  first = (cursor - 74).clamp(0, tickets.size - 150)
  for position, ticket in tickets {
    is_right = batch.is_ready(ticket) == (first <= position < first + 150)
    insist(is_right, "just the window is ready")
  }
}

// Returns how long each frame took, along with the calls around it.
fn leave_repeats() -> List<Duration> {
  var batch = Batch.new(two_vowels()), times = List<Duration>()
  repeats = List.filled_by(1_000_000, position => batch.submit(iy(), position))
  other = batch.submit(aa(2_000_000), 2_000_000)
  batch.set_budget(640)
  batch.work()
  insist(repeats.all(ticket => batch.is_ready(ticket)), "every repeat is ready")
  insist(batch.is_idle() and not batch.is_ready(other), "the other token waits")

  var start = Clock.monotonic()
  batch.move_cursor(2_000_000)
  while not batch.is_idle() {
    batch.work(1)
    insist(batch.held_samples() <= 640, "the budget is kept")
    times.push(Clock.monotonic() - start)
    start = Clock.monotonic()
  }

  insist(not repeats.any(ticket => batch.is_ready(ticket)), "every repeat is dropped")
  insist(batch.is_ready(other), "the other token is ready")
  times
}
