// Times the package against the plain version, and panics if any sample differs.
import patter { Batch, Speech, Ticket, Token, Voice }
import ../demo/english
import ../demo/listing
import ../tests/plain { Speaker }

const token_count = 20_000  // A file of about 3,000 lines.
const queue_size = 1_000_000
const jump_count = 1000

fn main() {
  start = Clock.monotonic()
  voice = Voice.new(english.sounds())
  Console.print("tune a voice: {Clock.monotonic() - start}")

  entries = listing.entries()
  tokens = List.filled_by(token_count, n => {
    Token { ..entries[n % entries.size].token(voice, 250 + n % 101), depth: n % 7 }
  })

  compare(voice, tokens)
  time_plain(voice, tokens)
  time_batch(voice, tokens)
  time_jumps(voice, tokens)
}

fn submit_all(edit batch: Batch, tokens: [Token], count: Size) -> List<Ticket> {
  List.filled_by(count, position => batch.submit(tokens[position % tokens.size], position))
}

fn hear(edit batch: Batch, ticket: Ticket) -> Speech {
  batch.collect(ticket) else panic("each ticket is collected once")
}

fn compare(voice: Voice, tokens: [Token]) {
  speaker = Speaker.new(voice)
  var batch = Batch.new(voice)
  for n, ticket in submit_all(edit batch, tokens, tokens.size) {
    if hear(edit batch, ticket) != speaker.speak(tokens[n]) { panic("token {n} differs") }
  }
}

fn time_plain(voice: Voice, tokens: [Token]) {
  speaker = Speaker.new(voice)
  start = Clock.monotonic()
  samples = tokens.sum(token => speaker.speak(token).samples.size)
  report("plain", samples, Clock.monotonic() - start, voice)
}

fn time_batch(voice: Voice, tokens: [Token]) {
  var batch = Batch.new(voice)
  start = Clock.monotonic()
  tickets = submit_all(edit batch, tokens, tokens.size)
  samples = tickets.sum(ticket => hear(edit batch, ticket).samples.size)
  report("batch", samples, Clock.monotonic() - start, voice)
}

fn report(name: Str, samples: Int, elapsed: Duration, voice: Voice) {
  per_second = F64(samples) / elapsed.float_seconds()
  times = per_second / F64(voice.sample_rate)
  Console.print("{name}: {(1e9 / per_second).to_fixed(2)} ns a sample, {times.round()}x real time")
}

// How long the listener waits after jumping to a token that nobody has started, in a huge file.
fn time_jumps(voice: Voice, tokens: [Token]) {
  var batch = Batch.new(voice)
  start = Clock.monotonic()
  tickets = submit_all(edit batch, tokens, queue_size)
  queued = Clock.monotonic()
  for jump in 0..jump_count {
    position = jump * 618_033 % queue_size
    batch.move_cursor(position)
    _ = hear(edit batch, tickets[position])
  }

  wait = (Clock.monotonic() - queued) / jump_count
  Console.print("queue {queue_size} tokens: {queued - start}")
  Console.print("first token after a jump: {wait}")
}
