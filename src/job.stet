// A token that's being spoken, and how far it has got.
import ./kernel { Frame }
import ./score { Note, Score, Span, samples_in }
import ./timing { frame_size }

// Mono samples at the voice's rate, and the span of each of the token's words.
pub data Speech { samples: List<i16>, words: List<Span> }

pub type Job {
  pub readonly score: Score,
  pub readonly samples: List<i16>,
  pub readonly notes_begun: Size = 0,
}

const prefetch_distance = 4 * frame_size

pub fn Job.new(take score: Score) -> Job {
  var samples = List<i16>()
  samples.reserve_exact(score.sample_count)
  Job { score, samples }
}

pub fn Job.next_note(edit self) -> Note? {
  note = try @score.notes.get(@notes_begun)
  @notes_begun += 1
  note
}

pub inline fn Job.add(edit self, frame: Frame) {
  require not @is_done()

  @samples.extend(frame)
  @samples.prefetch(@samples.size + prefetch_distance)
}

pub fn Job.is_done(self) -> Bool { @samples.size == @score.sample_count }

// The last frame fades out, since a wave that's cut off would click.
pub fn Job.finish(take self) -> Speech {
  require @is_done()
  claim result.samples.size == samples_in(old @score.notes) and result.words == old @score.words

  Job { score, samples, .. } = take self
  var faded = samples
  for from_end in 0..min(frame_size, faded.size) {
    at = faded.size - 1 - from_end
    faded[at] = i16(Int(faded[at]) * from_end / frame_size)
  }

  Speech { samples: faded, words: score.words }
}
