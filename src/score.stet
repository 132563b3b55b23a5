// Lays a token out in time, so that its length and word boundaries are settled before any lane
// sees it.
import ./pitch { Pitch }
import ./timing { Speed, frame_size, lasts_at_least }
import ./voice { UnknownSound, Voice }

// Each word is a list of rows in the voice's table. `get_name` is one token of two words.
pub data Token { words: List<List<Int>>, depth: Size = 0, speed: Speed = 100 }

// The samples from `start` up to, but not including, `end`.
pub data Span { start: Size, end: Size }

// One sound of a token.
pub data Note { row: Size, frames: Size } where 1 <= frames < 1 << 32

pub type Score {
  pub readonly notes: List<Note>,
  pub readonly words: List<Span>,
  pub readonly sample_count: Size,
  pub readonly pitch: Pitch,
  pub readonly token: ProofOnly<Token>,
}
  claim @sample_count == samples_in(@notes)

// The voice's table has every row that the token names.
pub spec fn Token.fits(self, voice: Voice) -> Bool {
  every word in @words {
    every row in word { 0 <= row < voice.sounds.size }
  }
}

// The rows of all its sounds, in order.
pub spec fn Token.rows(self) -> [Int] { @words.flat_map(word => word) }

// How long the sound in this row lasts in the token.
pub spec fn Token.frames_of(self, row: Int, voice: Voice) -> Int {
  voice.sounds.get(row)?.length.exact_frames(@speed, voice.sample_rate) else 0
}

// How many samples these sounds take in the token.
pub spec fn Token.samples_of(self, rows: [Int], voice: Voice) -> Int {
  rows.sum(row => @frames_of(row, voice)) * frame_size
}

// Each word's span starts after the sounds of the words before it, and is as long as its own.
pub spec fn Token.has_spans(self, spans: [Span], voice: Voice) -> Bool {
  spans.size == @words.size and every at, span in spans {
    span.start == @samples_of(@words[..at].flat_map(word => word), voice)
      and span.end == span.start + @samples_of(@words[at], voice)
  }
}

// It has a note of the right length for each of its token's sounds, and the right spans and pitch.
pub spec fn Score.is_for(self, voice: Voice) -> Bool {
  opaque

  @token.fits(voice)
    and @pitch == voice.pitch.at_depth(@token.depth)
    and @token.has_spans(@words, voice)
    and @sample_count == @token.samples_of(@token.rows(), voice)
    and @notes.map(note => note.row) == @token.rows()
    and every note in @notes {
      note.row < voice.sounds.size and note.frames == @token.frames_of(note.row, voice)
    }
}

pub spec fn samples_in(notes: [Note]) -> Int { notes.sum(note => note.frames) * frame_size }

spec fn Note.keeps_minimum(self, voice: Voice) -> Bool {
  @row < voice.sounds.size
    and lasts_at_least(@frames * frame_size, voice.sample_rate, voice.sounds[@row].length.minimum)
}

// The spans run from the first sample to the last, with no gap or overlap.
pub spec fn covers(spans: [Span], sample_count: Int) -> Bool {
  sample_count == (spans.last()?.end else 0) and every at, span in spans {
    span.start <= span.end and span.start == if at == 0 { 0 } else { spans[at - 1].end }
  }
}

// Longer than any budget, and than any token that can be made. Such a token can still be submitted
// and canceled, so measuring it mustn't overflow.
pub const too_long = (1 << 56) + 1

// How many samples the token's speech has, without laying it out.
pub fn Token.sample_count(self, voice: Voice) -> Int {
  proved require @fits(voice)
  claim result == min(@samples_of(@rows(), voice), too_long) and result >= 0

  var count = 0
  for at, word in @words {
    invariant count == min(@samples_of(@words[..at].flat_map(rows => rows), voice), too_long)

    spec earlier = @samples_of(@words[..at].flat_map(rows => rows), voice)
    for done, row in word {
      invariant count == min(earlier + @samples_of(word[..done], voice), too_long) and count >= 0

      frames = voice.sounds[row].length.frames(@speed, voice.sample_rate)
      count = min(count + frames * frame_size, too_long)
    }
  }

  count
}

pub fn Score.new(voice: Voice, token: Token) -> Score fails UnknownSound {
  claim succeeds == token.fits(voice)
  claim if succeeds { result.token == token and result.is_for(voice) }
  claim if succeeds {
    every note in result.notes { note.keeps_minimum(voice) }
  }

  claim if succeeds {
    result.words.size == token.words.size and covers(result.words, result.sample_count)
  }

  var notes = List<Note>(), words = List<Span>(), end: Size = 0
  for at, word in token.words {
    // The notes so far are the sounds of the words so far.
    invariant notes.map(note => note.row) == token.words[..at].flat_map(rows => rows)
    invariant end == token.samples_of(token.words[..at].flat_map(rows => rows), voice)
    invariant every note in notes {
      note.row < voice.sounds.size and note.frames == token.frames_of(note.row, voice)
    }

    invariant words.size == at and every done, span in words {
      span.start == token.samples_of(token.words[..done].flat_map(rows => rows), voice)
        and span.end == span.start + token.samples_of(token.words[done], voice)
    }

    spec earlier = notes.map(note => note.row)
    start = end
    for done, row in word {
      invariant notes.map(note => note.row) == earlier + word[..done]
      invariant end == start + token.samples_of(word[..done], voice)

      note = Note.new(voice, row, token.speed)
      notes.push(note)
      end = Size.of(end + note.frames * frame_size) else run_out_of_samples()
    }

    words.push(Span { start, end })
  }

  Score {
    notes,
    words,
    sample_count: end,
    pitch: voice.pitch.at_depth(token.depth),
    token: proof_only(token),
  }
}

fn run_out_of_samples() -> never { panic("a token has 2^56 samples") }

fn Note.new(voice: Voice, row: Int, speed: Speed) -> Note fails UnknownSound {
  sound = voice.sounds.get(row) else fail :at_row(row)
  Note { row, frames: sound.length.frames(speed, voice.sample_rate) }
}
