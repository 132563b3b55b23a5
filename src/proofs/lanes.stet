// Why each lane keeps in step with its token's solo.

part of lanes

spec fn Lanes.unrecorded(self, lane: Lane, has_frames: Bool) -> [i16] {
  if has_frames { @frames[lane] } else { [] }
}

// Its token has this many more frames than it had `before`, counting the samples given.
spec fn Lanes.has_made(self, lane: Lane, unrecorded: [i16], before: Lanes, frames: Int) -> Bool {
  was = before.tenants[lane]?.job else return @tenants[lane] is none
  @tenants[lane]?.job is some(job)
    and job.score.sample_count == was.score.sample_count
    and job.samples.size + unrecorded.size == was.samples.size + frames * frame_size
}

spec fn Lanes.has_room(self, lane: Lane) -> Bool { @tenants[lane]?.job.is_done() != true }

// The lane is free, or is in the middle of a note.
spec fn Lanes.has_frames_left(self, lane: Lane) -> Bool {
  job = @tenants[lane]?.job else return true
  not job.score.notes.is_empty() and @frames_left[lane] > 0
}

spec fn Lanes.is_at_last_frame(self, lane: Lane) -> Bool {
  @tenants[lane]?.job is some(job)
    and job.notes_begun >= job.score.notes.size
    and @frames_left[lane] == 1
}

// The slot is as it was, except that its token has the frame too if `is_added`.
spec fn has_grown(slot: Tenant?, before: Tenant?, is_added: Bool, frame: Frame) -> Bool {
  was = before else return slot is none
  slot is some(now)
    and now.id == was.id
    and identical(now.job.score, was.job.score)
    and now.job.notes_begun == was.job.notes_begun
    and now.job.samples == if is_added { was.job.samples + frame } else { was.job.samples }
}

// The lane is a frame further into the same note.
spec fn Lanes.is_counted_off(self, lane: Lane, before: Lanes) -> Bool {
  identical(@tenants[lane], before.tenants[lane])
    and identical(@kernel.throat(lane), before.kernel.throat(lane))
    and @frames_left[lane] == max(before.frames_left[lane], 1) - 1
}

// The same, unless that ended its note and it has begun the next.
spec fn Lanes.is_steered(self, lane: Lane, before: Lanes, voice: Voice) -> Bool {
  was = before.tenants[lane] else return @is_counted_off(lane, before)
  note = was.job.score.notes.get(was.job.notes_begun) else return @is_counted_off(lane, before)
  if before.frames_left[lane] != 1 { return @is_counted_off(lane, before) }
  @tenants[lane] is some(now)
    and now.id == was.id
    and identical(now.job.score, was.job.score)
    and now.job.samples == was.job.samples
    and now.job.notes_begun == was.job.notes_begun + 1
    and @frames_left[lane] == note.frames
    and identical(@kernel.throat(lane), gliding_to(before.kernel.throat(lane), note, voice))
}

spec fn gliding_to(throat: Throat, note: Note, voice: Voice) -> Throat {
  sound = voice.sounds.get(note.row) else return throat
  throat.aimed_at(voice.tuning(note.row), (note.frames - 1) * sound.glide / 100)
}

proof fn first_note_follows(score: Score, voice: Voice) {
  spec throat = Throat.new(score.pitch, voice.sample_rate)
  claim if score.is_for(voice) and score.notes.first() is some(note) {
    note.row < voice.sounds.size
      and follows(score, 1, note.frames, throat.aimed_at(voice.tuning(note.row), 0), [], voice)
  }
}

proof fn next_frame_follows(
  score: Score,
  begun: Int,
  left: Int,
  throat: Throat,
  samples: [i16],
  voice: Voice,
) {
  require follows(score, begun, left, throat, samples, voice), not score.notes.is_empty(), left > 0
  claim if left == 1 and score.notes.get(begun) is some(note) {
    follows(
      score,
      begun + 1,
      note.frames,
      gliding_to(throat.after_frame(), note, voice),
      samples + throat.frame(),
      voice,
    )
  } else {
    follows(score, begun, left - 1, throat.after_frame(), samples + throat.frame(), voice)
  }
}

// A job has all its samples just when its last note has ended.
proof fn done_at_last_frame(lanes: Lanes, lane: Lane, unrecorded: [i16], voice: Voice) {
  require lanes.is_on_track(lane, unrecorded, voice)
  claim if lanes.tenants[lane]?.job is some(job) {
    job.samples.size + unrecorded.size <= job.score.sample_count
      and lanes.has_frames_left(lane)
        == (job.samples.size + unrecorded.size < job.score.sample_count)
  }
}

proof fn finished_job_says(job: Job, left: Int, throat: Throat, speech: Speech, voice: Voice) {
  require follows(job.score, job.notes_begun, left, throat, job.samples, voice), job.is_done()
  require speech.words == job.score.words, speech.samples.size == job.samples.size
  require every at, sample in job.samples {
    speech.samples[at] == faded(sample, job.samples.size - 1 - at)
  }

  claim speech.says(job.score.token, voice)
}
