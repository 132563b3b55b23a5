// Speaks tokens in a new batch, for tests that only care how they sound.
import patter { Batch, Speech, Speed, Token, Voice }
import ./listening { peak }

pub fn speak_all(voice: Voice, tokens: [Token]) -> List<Speech> {
  var batch = Batch.new(voice)
  tickets = tokens.map(token => batch.submit(token, 0))
  tickets.map(ticket => batch.collect(ticket) else panic("it was just submitted"))
}

pub fn speak_alone(voice: Voice, token: Token) -> Speech {
  var speeches = speak_all(voice, [token])
  speeches.remove(0)
}

// Speaks a token for each row of the table.
pub fn speak_each_row(voice: Voice, token_for: fn(Int) -> Token) -> List<Speech> {
  speak_all(voice, List.filled_by(voice.sounds.size, row => token_for(row)))
}

// Speaks each row after each row, as a token of two words, and passes the rows and their speech to
// `listen`.
pub fn speak_each_pair(voice: Voice, depth: Size, speed: Speed, listen: fn(Int, Int, Speech)) {
  for first in 0..voice.sounds.size {
    speeches = speak_each_row(voice, second => Token { words: [[first], [second]], depth, speed })
    for second, speech in speeches { listen(first, second, speech) }
  }
}

// The greatest sample in any pair of sounds.
pub fn peak_of_pairs(voice: Voice, depth: Size, speed: Speed) -> Int {
  var greatest = 0
  speak_each_pair(voice, depth, speed, (_, _, speech) => {
    greatest = max(greatest, peak(speech.samples))
  })

  greatest
}
