// Checks when each token becomes ready, against NOTES.md's rules applied a frame at a time. What
// the tokens sound like is left to model.tests, and a budget that's too small to window.tests.
import patter { Batch, Ticket, Token }
import ./helpers/short_sounds { small_voice }

data Owed { ticket: Ticket, token: Token, position: Size, is_waiting: Bool = true }

type Schedule {
  owed: List<Owed> = [],              // In the order that they were submitted.
  speaking: Map<Token, Int> = Map(),  // The frames that each has left.
  made: Set<Token> = Set(),
  cursor: Size = 0,
}

// Tokens are made of the small voice's pause, which lasts this long.
const frames_per_word = 3

fn length(token: Token) -> Int { token.words.size * frames_per_word * 32 }

fn Schedule.is_idle(self) -> Bool {
  @speaking.is_empty() and @owed.all(owed => not owed.is_waiting)
}

fn Schedule.held(self) -> Int {
  (@made.keys() + @speaking.keys()).sum(token => length(token))
}

fn Schedule.needs_lane(self, token: Token) -> Bool {
  not @made.has(token) and not @speaking.has(token)
}

fn Schedule.start(edit self, at: Size) {
  @owed[at].is_waiting = false
  token = @owed[at].token
  if token.words.is_empty() { @made.add(token) }
  if @needs_lane(token) { @speaking[token] = token.words.size * frames_per_word }
}

fn Schedule.nearest(self) -> Size? {
  at = try @owed.find_min_by(owed => {
    (not owed.is_waiting, (owed.position - @cursor).abs(), -owed.position)
  })

  if @owed[at].is_waiting { at } else { none }
}

// One frame of work.
fn Schedule.tick(edit self) {
  for _ in 0..64 {
    if @speaking.size < 16 and @nearest() is some(at) { @start(at) } else { break }
  }

  for token in @speaking.keys() {
    @speaking[token] -= 1
    if @speaking[token] == 0 { @made.add(token) }
  }

  @speaking.retain((_, left) => left > 0)
}

fn Schedule.work(edit self, frames: Int) {
  for _ in 0..frames { @tick() }
}

fn Schedule.preview(edit self, at: Size) {
  token = @owed[at].token
  while @needs_lane(token) and @speaking.size == 16 { @tick() }
  @start(at)
  while not @made.has(token) { @tick() }
}

fn Schedule.collect(edit self, at: Size) {
  @preview(at)
  @forget(at)
}

fn Schedule.forget(edit self, at: Size) {
  token = @owed.remove(at).token
  twins = @owed.filter(owed => owed.token == token)
  if twins.all(twin => twin.is_waiting) { _ = @speaking.swap_remove(token) }
  if twins.is_empty() { _ = @made.swap_remove(token) }
}

type Line = Int where 0 <= it < 6
type Few = Int where 1 <= it <= 24
type WordCount = Int where 0 <= it <= 3

// A step submits a token at each of the first few depths, so that they both repeat and outnumber
// the lanes. A u8 picks one of the tokens that are owed.
type Step =
  | submit(WordCount, Line, Few)
  | move_cursor(Line)
  | set_ample_budget(Bool)
  | work(Few)
  | preview(u8)
  | collect(u8)
  | cancel(u8)
  | cancel_all

type Steps = List<Step> where it.size <= 24

fn follow(steps: [Step], first_position: Size) {
  var batch = Batch.new(small_voice()), model = Schedule {}
  for step in steps {
    match step {
      :submit(word_count, line, count) => for depth in 0..count {
        token = Token { words: List.filled(word_count, [2]), depth }
        position = first_position + line
        model.owed.push(Owed { ticket: batch.submit(token, position), token, position })
      }
      :move_cursor(line) => {
        model.cursor = first_position + line
        batch.move_cursor(model.cursor)
      }
      :set_ample_budget(is_set) => batch.set_budget(if is_set { 1 << 56 } else { none })
      :work(frames) => {
        batch.work(frames)
        model.work(frames)
      }
      :preview(pick) => if not model.owed.is_empty() {
        at = Int(pick) % model.owed.size
        expect batch.preview(model.owed[at].ticket) is not none
        model.preview(at)
      }
      :collect(pick) => if not model.owed.is_empty() {
        at = Int(pick) % model.owed.size
        expect batch.collect(model.owed[at].ticket) is not none
        model.collect(at)
      }
      :cancel(pick) => if not model.owed.is_empty() {
        at = Int(pick) % model.owed.size
        batch.cancel(model.owed[at].ticket)
        model.forget(at)
      }
      :cancel_all => {
        batch.cancel_all()
        model = Schedule { cursor: model.cursor }
      }
    }

    expect batch.is_idle() == model.is_idle()
    expect batch.held_samples() == model.held()
    for owed in model.owed {
      expect batch.is_ready(owed.ticket) == (not owed.is_waiting and model.made.has(owed.token))
    }
  }

  batch.work()
  expect model.owed.all(owed => batch.is_ready(owed.ticket))
}

test "tokens become ready just when the rules say" (steps: Steps, is_far: Bool) {
  set_time_limit(120s)
  follow(steps, if is_far { (1 << 56) - 5 } else { 0 })
}

test "the rules hold when there are more repeats than can start in a frame" {
  repeats = List.filled(10, Step.submit(1, each(0, 3), 15))
  follow(repeats + [:work(1), :collect(149), :submit(2, 5, 24), :work(2), :work(2), :work(2)], 0)
}
