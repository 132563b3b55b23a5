// Previews in large files, with a budget. It's a program so that it runs optimized, and it panics
// if a case fails.
import patter { Batch, Token }
import unix { Process }
import ./helpers/two_vowels { aa, iy, two_vowels }

const minute = 960_000

fn main() {
  hear_long_file()
  :ok(_, _, peak) = Process.resource_usage() else panic("can't measure memory")
  Console.print("hearing a long file three times: {peak / 1_000_000} MB")
  insist(peak < 100_000_000, "the long file takes under 100 MB")
  Console.print("a preview that drops a million repeats: {preview_past_repeats()}")
}

fn insist(is_true: Bool, rule: Str) {
  if not is_true { panic("expected that {rule}") }
}

// With no work and no move of the cursor, only the previews keep the batch within its budget.
fn hear_long_file() {
  var batch = Batch.new(two_vowels())
  batch.set_budget(minute)
  tickets = List.filled_by(100_000, position => {
    batch.submit(Token { ..aa(position), words: [List.filled(10, 0)] }, position)
  })

  for ticket in tickets {
    heard = batch.preview(ticket)
    insist(heard?.samples.size == 6400 and batch.is_ready(ticket), "a previewed token is ready")
    insist(batch.held_samples() <= minute, "the budget is kept")
    insist(batch.preview(ticket) == heard, "a second preview is the same")
  }

  batch.work()
  for position, ticket in tickets {
    insist(batch.is_ready(ticket) == (position < 150), "just the window is ready")
  }

  for ticket in tickets {
    insist(batch.collect(ticket) is not none, "every token is delivered")
  }

  insist(batch.held_samples() == 0, "nothing is left")
}

fn preview_past_repeats() -> Duration {
  var batch = Batch.new(two_vowels())
  batch.set_budget(640)
  repeats = List.filled_by(1_000_000, position => batch.submit(iy(), position))
  other = batch.submit(aa(2_000_000), 2_000_000)
  batch.work()

  start = Clock.monotonic()
  heard = batch.preview(other)
  elapsed = Clock.monotonic() - start
  insist(heard?.samples.size == 640 and batch.is_ready(other), "the other token is ready")
  insist(not repeats.any(ticket => batch.is_ready(ticket)), "every repeat is dropped")
  batch.work()
  insist(repeats.all(ticket => batch.is_ready(ticket)), "work brings the repeats back")
  elapsed
}
