// A token that's being spoken, and how far it has got.
import ./kernel { Frame }
import ./score { Note, Score, Span, Token, samples_in }
import ./solo { faded, samples_alone }
import ./timing { frame_size }
import ./voice { Voice }

// Mono samples at the voice's rate, and the span of each of the token's words.
pub data Speech { samples: List<i16>, words: List<Span> }

// It's the token as it sounds alone, with each word's span around that word's sounds.
pub spec fn Speech.says(self, token: Token, voice: Voice) -> Bool {
  opaque

  @samples == samples_alone(token, voice) and token.has_spans(@words, voice)
}

pub type Job {
  pub readonly score: Score,
  pub readonly samples: List<i16>,
  pub readonly notes_begun: Size = 0,
}

const prefetch_distance = 4 * frame_size

pub fn Job.new(take score: Score) -> Job {
  claim identical(result.score, score) and result.samples.is_empty() and result.notes_begun == 0

  // All the room is reserved now, so that `add` never has to allocate.
  var samples = List<i16>()
  samples.reserve_exact(score.sample_count)
  Job { score, samples }
}

pub fn Job.next_note(edit self) -> Note? {
  note = try @score.notes.get(@notes_begun)
  @notes_begun += 1
  note
}

pub inline fn Job.add(edit self, frame: Frame) {
  require not @is_done()

  @samples.extend(frame)
  @samples.prefetch(@samples.size + prefetch_distance)
}

pub fn Job.is_done(self) -> Bool { @samples.size == @score.sample_count }

// The last frame fades out, since a wave that's cut off would click.
pub fn Job.finish(take self) -> Speech {
  require @is_done()
  claim result.samples.size == samples_in(old @score.notes) and result.words == old @score.words
  claim every at, sample in old @samples {
    result.samples[at] == faded(sample, old @samples.size - 1 - at)
  }

  Job { score, samples, .. } = take self
  var heard = samples
  for from_end in 0..min(frame_size, heard.size) {
    at = heard.size - 1 - from_end
    heard[at] = i16(Int(heard[at]) * from_end / frame_size)
  }

  Speech { samples: heard, words: score.words }
}
