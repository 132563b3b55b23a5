// Lays a token out in time, so that its length and word boundaries are settled before any lane
// sees it.
import ./pitch { Pitch }
import ./timing { Speed, frame_size, lasts_at_least }
import ./voice { UnknownSound, Voice }

// Each word is a list of rows in the voice's table. `get_name` is one token of two words.
pub data Token { words: List<List<Int>>, depth: Size = 0, speed: Speed = 100 }

// The samples from `start` up to, but not including, `end`.
pub data Span { start: Size, end: Size }

// One sound of a token.
pub data Note { row: Size, frames: Size } where frames >= 1

pub type Score {
  pub readonly notes: List<Note>,
  pub readonly words: List<Span>,
  pub readonly sample_count: Size,
  pub readonly pitch: Pitch,
}
  claim @sample_count == samples_in(@notes)

// The voice's table has every row that the token names.
pub spec fn Token.fits(self, voice: Voice) -> Bool {
  every word in @words {
    every row in word { 0 <= row < voice.sounds.size }
  }
}

pub spec fn samples_in(notes: [Note]) -> Int { notes.sum(note => note.frames) * frame_size }

spec fn Note.keeps_minimum(self, voice: Voice) -> Bool {
  @row < voice.sounds.size
    and lasts_at_least(@frames * frame_size, voice.sample_rate, voice.sounds[@row].length.minimum)
}

// The spans run from the first sample to the last, with no gap or overlap.
pub spec fn covers(spans: [Span], sample_count: Int) -> Bool {
  sample_count == (spans.last()?.end else 0) and every at, span in spans {
    span.start <= span.end and span.start == if at == 0 { 0 } else { spans[at - 1].end }
  }
}

pub fn Score.new(voice: Voice, token: Token) -> Score fails UnknownSound {
  claim succeeds == token.fits(voice)
  claim if succeeds { result.pitch == voice.pitch.at_depth(token.depth) }
  claim if succeeds {
    result.notes.map(note => note.row) == token.words.flat_map(word => word)
  }

  claim if succeeds {
    every note in result.notes { note.keeps_minimum(voice) }
  }

  claim if succeeds {
    result.words.size == token.words.size and covers(result.words, result.sample_count)
  }

  var notes = List<Note>(), words = List<Span>(), end: Size = 0
  for at, word in token.words {
    // The notes so far are the sounds of the words so far.
    invariant notes.map(note => note.row) == token.words[..at].flat_map(rows => rows)

    spec earlier = notes.map(note => note.row)
    start = end
    for done, row in word {
      invariant notes.map(note => note.row) == earlier + word[..done]

      note = Note.new(voice, row, token.speed)
      notes.push(note)
      end += note.frames * frame_size
    }

    words.push(Span { start, end })
  }

  Score { notes, words, sample_count: end, pitch: voice.pitch.at_depth(token.depth) }
}

fn Note.new(voice: Voice, row: Int, speed: Speed) -> Note fails UnknownSound {
  sound = voice.sounds.get(row) else fail :at_row(row)
  Note { row, frames: sound.length.frames(speed, voice.sample_rate) }
}
