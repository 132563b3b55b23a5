// For programs that speak every pair of English sounds at many settings.
import patter { Batch, SampleRate, Speech, Speed, Token, Voice }
import random

pub data Setting { rate: SampleRate, depth: Size, speed: Speed }

pub const fastest = 750  // From here on, every sound is at its minimum.

// Each doubling is as likely as any other.
pub fn draw_by_octave(edit rng: random.Rng, low: Int, high: Int) -> Int {
  (F64(low) * (F64(high) / F64(low)).pow(rng.float())).to_int() else panic("it's at most high")
}

// Speaks a token for each row of the table, with `opening` as its first word and the row as its
// second.
pub fn speak_each_after(opening: [Int], voice: Voice, setting: Setting) -> List<Speech> {
  var batch = Batch.new(voice)
  tickets = List.filled_by(voice.sounds.size, row => {
    words: List<List<Int>> = [copy opening, [row]]
    batch.submit(Token { words, depth: setting.depth, speed: setting.speed }, 0)
  })

  tickets.map(ticket => batch.collect(ticket) else panic("it was submitted"))
}
