// Drives a batch of the two vowels, naming each token by its position.
import patter { Batch, Speech, Ticket, Token }
import ./speaking { speak_alone }
import ./two_vowels { aa, two_vowels }

// A batch, and its tokens by their positions.
pub data Reader {
  batch: Batch = Batch.new(two_vowels()),
  tokens: Map<Size, (Ticket, Token)> = Map(),
}

pub fn Reader.submit(edit self, position: Size, token: Token) {
  @tokens[position] = (@batch.submit(token, position), token)
}

// No two of these tokens are equal.
pub fn Reader.submit_different(edit self, positions: [Size]) {
  for position in positions { @submit(position, aa(position)) }
}

pub fn Reader.ticket(self, position: Size) -> Ticket { @tokens[position].0 }

pub fn Reader.ready(self) -> List<Size> {
  @tokens.keys().filter(position => @batch.is_ready(@ticket(position))).sorted()
}

// Works with no limit, and returns the positions that are then ready.
pub fn Reader.settle(edit self) -> List<Size> {
  @batch.work()
  if not @batch.is_idle() { panic("the batch isn't idle after working with no limit") }
  @ready()
}

pub fn Reader.collect(edit self, position: Size) -> Size? {
  speech = try @batch.collect(@ticket(position))
  @checked_length(position, speech)
}

pub fn Reader.preview(edit self, position: Size) -> Size? {
  speech = try @batch.preview(@ticket(position))
  @checked_length(position, speech)
}

// Returns how many samples were heard, which have to be those of the token in a new batch.
fn Reader.checked_length(self, position: Size, speech: Speech) -> Size {
  alone = speak_alone(@batch.voice, @tokens[position].1)
  if speech != alone { panic("the token at {position} has changed") }
  speech.samples.size
}

pub fn up_to(count: Size) -> List<Size> { List.filled_by(count, position => position) }
