// Checks a budget's rules after each of a caller's calls, with the window worked out the slow way.
import patter { Batch, Ticket, Token }
import ./helpers/short_sounds { small_voice }

// `was_offered` says that it has been previewed, or in the window during work, since the batch was
// last idle, so that it may have been started.
data Owed { ticket: Ticket, token: Token, position: Size, was_offered: Bool = false }

type Caller {
  batch: Batch = Batch.new(small_voice()),
  owed: List<Owed> = [],  // In the order that they were submitted.
  cursor: Size = 0,
  budget: Size? = none,
}

// Tokens are made of the small voice's pause, which lasts this long.
const samples_per_word = 96

fn length(tokens: Set<Token>) -> Int { tokens.keys().sum(t => t.words.size * samples_per_word) }

fn Caller.in_order(self) -> List<Owed> {
  @owed.sorted_by(owed => ((owed.position - @cursor).abs(), -owed.position))
}

// The nearest tokens that fit the budget, once any that are `beside` them have taken their room.
fn Caller.window(self, beside: [Token] = []) -> List<Owed> {
  var window = List<Owed>(), speech = Set.of(beside)
  for owed in @in_order() {
    speech.add(owed.token)
    if @budget is some(budget) and length(speech) > budget { break }
    window.push(owed)
  }

  window
}

fn Caller.can_keep(self, token: Token) -> Bool {
  if @budget is some(budget) { length(Set.of([token])) <= budget } else { true }
}

// The tokens that a step mustn't drop.
fn Caller.safe_from(self, step: Step) -> List<Owed> {
  :preview(pick) = step else return @window()
  if @owed.is_empty() { return [] }
  token = @owed[Int(pick) % @owed.size].token
  if @can_keep(token) { @window(beside: [token]) } else { @owed }
}

// The tokens that are ready, nearest first.
fn Caller.ready(self) -> List<Owed> { @in_order().filter(owed => @batch.is_ready(owed.ticket)) }

fn tickets(tokens: [Owed]) -> List<Ticket> { tokens.map(owed => owed.ticket) }

fn Caller.offer_window(edit self) {
  window = tickets(@window())
  for edit owed in @owed {
    owed.was_offered = owed.was_offered or window.has(owed.ticket)
  }
}

type Line = Int where 0 <= it < 6
type Few = Int where 1 <= it <= 20
type WordCount = Int where 0 <= it <= 3
type HalfWords = Int where 0 <= it <= 100

// A step submits a token at each of the first few depths, so that they both repeat and outnumber
// the lanes. A u8 picks one of the tokens that are owed.
type Step =
  | submit(WordCount, Line, Few)
  | move_cursor(Line)
  | set_budget(HalfWords?)
  | work(Few)
  | settle
  | preview(u8)
  | collect(u8)
  | cancel(u8)
  | cancel_all

type Steps = List<Step> where it.size <= 24

fn Caller.take_step(edit self, step: Step) {
  match step {
    :submit(word_count, position, count) => for depth in 0..count {
      token = Token { words: List.filled(word_count, [2]), depth }
      @owed.push(Owed { ticket: @batch.submit(token, position), token, position })
    }
    :move_cursor(line) => {
      @cursor = line
      @batch.move_cursor(line)
    }
    :set_budget(halves) => {
      @budget = halves.map(count => Size(count * samples_per_word / 2))
      @batch.set_budget(@budget)
    }
    :work(frames) => {
      @offer_window()
      @batch.work(frames)
    }
    :settle => {
      @offer_window()
      @batch.work()
      expect @batch.is_idle()
    }
    :preview(pick) => if not @owed.is_empty() {
      @offer_window()
      at = Int(pick) % @owed.size
      @owed[at].was_offered = true
      Owed { ticket, token, .. } = @owed[at]
      expect @batch.preview(ticket)?.samples.size == token.words.size * samples_per_word
      expect @batch.is_ready(ticket) == @can_keep(token)
    }
    :collect(pick) => if not @owed.is_empty() {
      @offer_window()
      Owed { ticket, token, .. } = @owed.remove(Int(pick) % @owed.size)
      expect @batch.collect(ticket)?.samples.size == token.words.size * samples_per_word
    }
    :cancel(pick) => if not @owed.is_empty() {
      @batch.cancel(@owed.remove(Int(pick) % @owed.size).ticket)
    }
    :cancel_all => {
      @batch.cancel_all()
      @owed.clear()
    }
  }
}

fn Caller.check_step(edit self, step: Step) {
  (was_ready, was_held) = (tickets(@ready()), @batch.held_samples())
  @take_step(step)
  (window, ready, held) = (@window(), @ready(), @batch.held_samples())

  expect @owed.all(owed => @batch.has(owed.ticket))
  expect length(Set.of(ready.map(owed => owed.token))) <= held <= (@budget else held)
  is_settled = ready == window and held == length(Set.of(window.map(owed => owed.token)))
  expect @batch.is_idle() == is_settled

  // Only the window's tokens are started, and only others are dropped, farthest first.
  expect ready.all(owed => owed.was_offered)
  still_owed = tickets(@in_order()).filter(ticket => was_ready.has(ticket))
  kept = still_owed.count(ticket => @batch.is_ready(ticket))
  safe = tickets(@safe_from(step))
  expect still_owed[kept..].all(ticket => not @batch.is_ready(ticket) and not safe.has(ticket))

  match step {
    :work(_) | :settle | :preview(_) => {}
    :collect(_) | :cancel(_) | :cancel_all => expect kept == still_owed.size
    :submit(..) | :move_cursor(_) | :set_budget(_) => if was_held <= (@budget else was_held) {
      expect held == was_held and kept == still_owed.size and kept == ready.size
    }
  }

  if is_settled {
    for edit owed in @owed { owed.was_offered = @batch.is_ready(owed.ticket) }
  }
}

fn follow(steps: [Step]) {
  var caller = Caller {}
  for step in steps { caller.check_step(step) }
  caller.check_step(:settle)
}

test "a batch keeps to its window, whatever calls are made" (budget: HalfWords, steps: Steps) {
  set_time_limit(120s)
  follow([Step.set_budget(budget)] + steps)
}

test "the rules hold when there are more tokens to drop than a frame can" {
  repeats = List.filled(10, Step.submit(1, 0, 15))
  jump = [Step.submit(2, 5, 3), :set_budget(30), :settle, :move_cursor(5)]
  follow(repeats + jump + [:work(1), each(:collect(149), :collect(150), :set_budget(7)), :work(1)])
}

test "the rules hold when a preview has to drop many repeats to free their speech" {
  repeats = List.filled(10, Step.submit(1, 0, 15))
  crowded = repeats + [:submit(2, 5, 3), :set_budget(30), :settle, :move_cursor(each(0, 5))]
  follow(crowded + [:preview(152), :preview(each(0, 149, 150)), :work(1)])
}

test "speech with no samples doesn't keep a batch busy when only a waiting token shares it" {
  follow([
    :submit(0, 0, 1),
    :submit(1, 1, 1),
    :submit(0, 2, 1),
    :set_budget(0),
    :settle,
    :cancel(0),
  ])
}
