// Submitting, working, collecting and canceling, in a batch with no budget.
//
// The other subjects each have a file in tests/: table.tests, budget.tests and preview.tests.
// Beside them, model.tests, schedule.tests and window.tests check generated calls against slow
// models, and the programs that test/ runs try what's too large for these. A private module's tests
// are in src/.
import sim
import ./tests/helpers/listening { strength }
import ./tests/helpers/short_sounds { small_voice }
import ./tests/helpers/speaking { speak_alone }
import ./tests/helpers/two_vowels { aa, two_vowels }
import ./tests/plain { Speaker }

const vowel = Token { words: [[0]] }  // 10 frames.

// The first 200 of these take 10 frames each, and no two share a recording.
fn nth_vowel(n: Size) -> Token { Token { ..vowel, depth: n % 20, speed: 100 + n / 20 } }

// A different vowel at each position from 0.
fn submit_vowels(edit batch: Batch, count: Size) -> List<Ticket> {
  List.filled_by(count, position => batch.submit(nth_vowel(position), position))
}

fn ready_positions(batch: Batch, tickets: [Ticket]) -> List<Size> {
  tickets.filter(ticket => batch.is_ready(ticket)).map(ticket => ticket.id.position)
}

test "a token is delivered once" {
  var batch = Batch.new(small_voice())
  ticket = batch.submit(vowel, 0)
  batch.work(9)
  expect not batch.is_ready(ticket) and not batch.is_idle()
  batch.work(1)
  expect batch.is_ready(ticket) and batch.is_idle()
  expect batch.collect(ticket)?.samples.size == 320
  expect batch.collect(ticket) is none
}

test "a token with no sounds is delivered empty" {
  expect speak_alone(small_voice(), Token { words: [] }) == Speech { samples: [], words: [] }
}

test "an empty word has an empty span, and adds no samples" {
  heard = speak_alone(two_vowels(), Token { words: [[], [0], []], speed: 300 })
  expect heard.words.map(word => (word.start, word.end)) == [(0, 0), (0, 640), (640, 640)]
  expect heard.samples == speak_alone(two_vowels(), aa(0)).samples
}

test "a token that's refused leaves nothing to do" {
  var batch = Batch.new(small_voice())
  expect batch.submit(Token { words: [[0, 3]] }, 0) fails :at_row(3)
  expect batch.is_idle()
}

test "the tokens nearest the cursor are made first, wherever it moves" {
  var batch = Batch.new(small_voice())
  tickets = submit_vowels(edit batch, 100)
  batch.move_cursor(50)
  batch.work(10)
  around_50 = List.filled_by(16, at => 43 + at)
  expect ready_positions(batch, tickets) == around_50
  batch.move_cursor(1000)
  batch.work(10)
  expect ready_positions(batch, tickets) == around_50 + List.filled_by(16, at => 84 + at)
}

test "a lane takes another token as soon as it finishes" {
  var batch = Batch.new(small_voice())
  for depth in 1..lane_count { _ = batch.submit(Token { ..vowel, depth, speed: 10 }, 0) }
  tickets = submit_vowels(edit batch, 4)
  batch.work(30)
  expect ready_positions(batch, tickets) == [0, 1, 2]
}

test "a token that's asked for takes the first free lane" {
  var batch = Batch.new(small_voice())
  tickets = submit_vowels(edit batch, 100)
  batch.work(1)
  expect batch.collect(tickets[99]) is not none
  expect ready_positions(batch, tickets) == List.filled_by(31, at => at)
}

test "work allocates nothing while each lane is in the middle of a token" {
  var batch = Batch.new(small_voice())
  for depth in 0..lane_count { _ = batch.submit(Token { words: [[0, 1], [0]], depth }, 0) }
  batch.work(1)

  // Each token takes 27 frames.
  allocated = sim.bytes_allocated(() => batch.work(25))
  expect allocated == 0 and not batch.is_idle()
  batch.work(1)
  expect batch.is_idle()
}

test "a token sounds the same in a crowd as it does alone" {
  voice = small_voice()
  tokens = List.filled_by(50, n => {
    Token { words: [[n % 3], [n / 3 % 3, n / 9 % 3]], depth: n % 7, speed: 100 + n * 37 % 400 }
  })

  var batch = Batch.new(voice)
  tickets = tokens.map(token => batch.submit(token, token.depth))
  batch.work()
  for n, token in tokens {
    expect batch.collect(tickets[n]) == speak_alone(voice, token)
  }
}

test "a sound that overloads its filters spoils neither its neighbors nor its lane" {
  wild = Sound {
    ..short_sounds.vowel(),
    name: "!",
    buzz: 99,
    hiss: 100,
    glide: 0,
    resonances: short_sounds.resonances([50; 5], 20),
  }

  voice = Voice.new([short_sounds.vowel(), wild], 16_000)
  var batch = Batch.new(voice)
  for depth in 0..lane_count - 1 { _ = batch.submit(Token { words: [[0, 1, 0, 1]], depth }, 0) }
  speaker = Speaker.new(voice)
  for n, ticket in submit_vowels(edit batch, 20) {
    expect batch.collect(ticket) == speaker.speak(nth_vowel(n))
  }
}

test "the pitch that's heard marks the depth" {
  (depth, hertz) = each((0, 100), (1, 112), (5, 160), (25, 400), (1000, 400))
  heard = speak_alone(small_voice(), Token { ..vowel, depth, speed: 5 }).samples
  for other in [hertz / 2, hertz - 6, hertz + 6] {
    expect strength(heard, hertz, 16_000) > 5.0 * strength(heard, other, 16_000)
  }
}

test "a token starts and ends at rest" {
  heard = speak_alone(small_voice(), Token { words: [[each(0, 1)]] }).samples
  expect heard.first() == 0 and heard.last() == 0
}

test "a token that's canceled at any stage is gone, and the next in its lane is clean" {
  voice = small_voice()
  var batch = Batch.new(voice)
  canceled = batch.submit(Token { words: [[1, 0]], depth: 9 }, 0)
  batch.work(each(0..=17))
  if each(true, false) { batch.cancel(canceled) } else { batch.cancel_all() }
  expect batch.is_idle()

  next = batch.submit(vowel, 0)
  expect batch.collect(canceled) is none
  expect batch.collect(next) == Speaker.new(voice).speak(vowel)
}

test "a repeated token takes no lane, but waits for its turn" {
  var batch = Batch.new(small_voice())
  near = List.filled_by(40, _ => batch.submit(nth_vowel(0), 0))
  far = batch.submit(nth_vowel(0), 99)
  tickets = submit_vowels(edit batch, 20)
  batch.work(10)
  expect near.all(ticket => batch.is_ready(ticket)) and not batch.is_ready(far)
  expect ready_positions(batch, tickets) == List.filled_by(16, at => at)
  batch.work(1)
  expect batch.is_ready(far)
}

test "tokens that sound alike but aren't equal don't share their speech" {
  var batch = Batch.new(two_vowels())
  (first, second) = (batch.submit(aa(25), 0), batch.submit(aa(26), 0))
  batch.work()
  expect batch.held_samples() == 1280
  heard = batch.collect(first) else panic("it was submitted")
  expect batch.collect(second) == heard
}

test "a long run of repeats is spread over many frames" {
  var batch = Batch.new(small_voice())
  tickets = List.filled_by(20 * actions_per_frame, position => batch.submit(vowel, position))
  batch.work(12)
  expect tickets.count(ticket => batch.is_ready(ticket)) == 12 * actions_per_frame
  batch.work(8)
  expect batch.is_idle()
}

test "tokens with no sounds don't let a frame start more than its share" {
  var batch = Batch.new(small_voice())
  _ = batch.submit(vowel, 0)
  batch.work()

  // The rest are repeats of that vowel, so every token is ready as soon as it's started.
  spacing = each(40, 1)
  tickets = List.filled_by(10 * actions_per_frame, at => {
    batch.submit(if at % spacing == 0 { Token { words: [], depth: at } } else { vowel }, at)
  })

  batch.work(1)
  expect tickets.count(ticket => batch.is_ready(ticket)) == actions_per_frame
}

test "canceling a token at any stage leaves its twin whole" {
  voice = small_voice()
  var batch = Batch.new(voice)
  first = batch.submit(vowel, 0)
  batch.work(each(0..=11))
  second = batch.submit(vowel, 0)
  batch.work(each(0, 1))
  (canceled, kept) = if each(true, false) { (first, second) } else { (second, first) }
  batch.cancel(canceled)
  expect batch.collect(canceled) is none
  expect batch.collect(kept) == Speaker.new(voice).speak(vowel)
  expect batch.is_idle()
}

test "a canceled token doesn't keep its lane for a twin that's still waiting" {
  var batch = Batch.new(small_voice())
  canceled = batch.submit(vowel, 0)
  batch.work(5)
  _ = batch.submit(vowel, 99)
  batch.cancel(canceled)
  expect batch.lanes.is_empty()
}

test "shared speech is kept until its last token is collected or canceled, and no longer" {
  var batch = Batch.new(small_voice())
  tickets = [batch.submit(vowel, 0), batch.submit(vowel, 1)]
  recording = batch.orders.get(tickets[0].id)?.recording else panic("it was just submitted")
  batch.work(each(0, 5, 10))
  for ticket in tickets {
    expect batch.recordings.has(recording)
    if each(true, false) { batch.cancel(ticket) } else { _ = batch.collect(ticket) }
  }

  expect not batch.recordings.has(recording)
}

test "canceling everything keeps no speech" {
  var batch = Batch.new(small_voice())
  ticket = batch.submit(vowel, 0)
  recording = batch.orders.get(ticket.id)?.recording else panic("it was just submitted")
  batch.work(each(0, 5, 10))
  batch.cancel_all()
  expect not batch.recordings.has(recording)
}

test "a waiting repeat of a token that's made is collected at once, though every lane is busy" {
  var batch = Batch.new(small_voice())
  twin = batch.submit(nth_vowel(99), 0)
  batch.work()
  repeat = batch.submit(nth_vowel(99), 99)
  tickets = submit_vowels(edit batch, lane_count)
  batch.work(1)
  expect batch.is_ready(twin) and not batch.is_ready(repeat)
  expect batch.collect(repeat) is not none

  // The lanes still have 9 of their 10 frames to go.
  batch.work(8)
  expect ready_positions(batch, tickets).is_empty()
}

test "the extremes of rate and pitch sound as the plain version does" {
  sound = Sound {
    ..short_sounds.vowel(),
    hiss: 3,
    resonances: short_sounds.resonances([900; 5], 200),
  }

  pitch = each(1, 333, 1000)
  voice = Voice.new([sound], each(8000, 192_000), PitchScale { lowest: pitch, highest: pitch })
  expect speak_alone(voice, vowel) == Speaker.new(voice).speak(vowel)
}
