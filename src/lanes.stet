// Keeps track of which token each lane is speaking, and steers the kernel through its notes. A
// token is known here by its recording, which its repeats share.

part proofs/lanes

import masks
import ./job { Job, Speech }
import ./kernel { Countdown, Frame, Kernel, Lane, lane_count }
import ./recordings { RecordingId }
import ./score { Note, Score, Token, samples_in }
import ./solo { after_sounds, faded, samples_alone }
import ./throat { Throat, quiet_stays_quiet }
import ./timing { frame_size }
import ./voice { Voice }

pub type Lanes {
  kernel: Kernel = Kernel.new(),
  tenants: [Tenant?; lane_count] = [none; lane_count],
  frames: [Frame; lane_count] = [[0; frame_size]; lane_count],  // The latest of each lane.
  frames_left: [u32; lane_count] = [0; lane_count],             // In each lane's note.
}

data Tenant { id: RecordingId, job: Job }

// The recording that a lane is making, and the token that it was given for that.
pub spec fn Lanes.task(self, lane: Lane) -> (RecordingId, Token)? {
  tenant = try @tenants[lane]
  (tenant.id, tenant.job.score.token)
}

// The samples that a lane has still to make, and one more until it's freed.
pub spec fn Lanes.load(self, lane: Lane) -> Int {
  job = @tenants[lane]?.job else return 0
  1 + max(job.score.sample_count - job.samples.size, 0)
}

// No lane has a token that's done, which would stop `run` before its first frame.
pub spec fn Lanes.can_run(self) -> Bool {
  every lane: Lane { @load(lane) != 1 }
}

pub spec fn Lanes.total_load(self) -> Int {
  opaque

  claim result >= 0

  range_list(0, lane_count).sum(lane => @load(lane))
}

pub proof fn less_in_total(lanes: Lanes, before: Lanes) {
  require every lane: Lane { lanes.load(lane) <= before.load(lane) }
  require any lane: Lane { lanes.load(lane) < before.load(lane) }
  claim lanes.total_load() < before.total_load()
}

// A token with no sounds never stays in a lane.
pub proof fn busy_lane_has_samples(lanes: Lanes, lane: Lane, voice: Voice) {
  require lanes.are_on_track(voice), lanes.can_run()
  claim if lanes.task(lane) is some((_, token)) { token.samples_of(token.rows(), voice) > 0 }
}

pub spec fn Lanes.is_quiet(self, lane: Lane) -> Bool { @kernel.throat(lane).is_quiet() }

// No recording has two lanes.
pub spec fn Lanes.are_distinct(self) -> Bool {
  every a: Lane {
    every b: Lane { a == b or @task(a) is none or @task(a)?.0 != @task(b)?.0 }
  }
}

// Each token is just where it would be by now if it were spoken alone, and each free lane is
// quiet.
pub spec fn Lanes.are_on_track(self, voice: Voice) -> Bool {
  opaque

  every lane: Lane { @is_on_track(lane, [], voice) }
}

// The same of one lane, which has also made some samples that its job doesn't have yet.
spec fn Lanes.is_on_track(self, lane: Lane, unrecorded: [i16], voice: Voice) -> Bool {
  job = @tenants[lane]?.job else return @is_quiet(lane)
  follows(
    job.score,
    job.notes_begun,
    @frames_left[lane],
    @kernel.throat(lane),
    job.samples + unrecorded,
    voice,
  )
}

// The throat and the samples are the solo's, this many frames before the last note begun ends.
spec fn follows(
  score: Score,
  notes_begun: Int,
  frames_left: Int,
  throat: Throat,
  samples: [i16],
  voice: Voice,
) -> Bool {
  opaque

  if not score.is_for(voice) { return false }
  if score.notes.is_empty() { return samples.is_empty() }
  at = notes_begun - 1
  note = score.notes.get(at) else return false
  solo = after_sounds(score.token, voice, at)
    .turned_to(score.token, voice, at)
    .after_frames(note.frames - frames_left)
  0 <= frames_left <= note.frames
    and (frames_left > 0 or notes_begun == score.notes.size)
    and samples.size + frames_left * frame_size == samples_in(score.notes[..notes_begun])
    and identical(throat, solo.throat)
    and samples == solo.samples
}

pub fn Lanes.new() -> Lanes {
  claim every id: RecordingId { not result.has(id) }
  claim every voice: Voice { result.are_on_track(voice) }

  Lanes {}
}

pub fn Lanes.token_in(self, lane: Lane) -> RecordingId? { @tenants[lane]?.id }

pub fn Lanes.has(self, id: RecordingId) -> Bool { @tenants.any(tenant => tenant?.id == id) }

pub fn Lanes.first_free(self) -> Lane? { @tenants.find_where(tenant => tenant is none) }

pub fn Lanes.is_empty(self) -> Bool { @tenants.all(tenant => tenant is none) }

pub fn Lanes.start(edit self, lane: Lane, id: RecordingId, take score: Score, voice: Voice) {
  require @token_in(lane) is none
  claim every other: RecordingId { @has(other) == (other == id or (old self).has(other)) }
  claim every at: Lane {
    @task(at) == if at == lane { (id, score.token) } else { (old self).task(at) }
  }

  claim every at: Lane { at == lane or @load(at) == (old self).load(at) }
  claim if (old self).are_on_track(voice) and score.is_for(voice) { @are_on_track(voice) }

  @kernel.restart(lane, score.pitch, voice.sample_rate)
  var job = Job.new(score)

  // The first sound has nothing to glide from.
  if job.next_note() is some(note) {
    @kernel.glide_to(lane, voice.tuning(note.row), 0)
    @frames_left[lane] = u32(note.frames)
  }

  proof first_note_follows(job.score, voice)
  @tenants[lane] = Tenant { id, job }
}

// Runs all lanes until a token is done, or for `limit` frames. Returns how many frames it ran.
pub fn Lanes.run(edit self, limit: Size, voice: Voice) -> Size {
  proved require @are_on_track(voice)
  claim @are_on_track(voice)
  claim every id: RecordingId { @has(id) == (old self).has(id) }
  claim every lane: Lane { @task(lane) == (old self).task(lane) }
  claim result <= limit
  claim every lane: Lane {
    @load(lane) == (old self).load(lane) - if @task(lane) is none { 0 } else { result * frame_size }
  }

  claim result > 0 or limit == 0 or any lane: Lane { @load(lane) == 1 }

  if limit == 0 or @tenants.any(slot => slot is some(tenant) and tenant.job.is_done()) { return 0 }
  var count: Size = 0
  loop {
    // Recording lags a frame behind, so a lane's latest frame counts toward its token's samples.
    invariant every lane: Lane { @is_on_track(lane, @unrecorded(lane, count > 0), voice) }
    invariant every lane: Lane { @task(lane) == (old self).task(lane) }
    invariant every lane: Lane {
      @has_made(lane, @unrecorded(lane, count > 0), old self, count)
    }

    decreases limit - count

    is_any_over = @step(voice, has_frames: count > 0)
    count += 1
    if is_any_over or count == limit { break }
  }

  prove every lane: Lane { @has_room(lane) }

  spec before = self
  for lane in 0..lane_count {
    invariant every at: Lane {
      has_grown(@tenants[at], before.tenants[at], at < lane, @frames[at])
    }

    record(edit @tenants[lane], @frames[lane])
  }

  prove every lane: Lane {
    @has_made(lane, [], old self, count)
      and if @tenants[lane]?.job is some(job) {
        job.samples.size <= job.score.sample_count
      } else {
        true
      }
  } by {
    done_at_last_frame(self, lane, [], voice)
  }

  count
}

// Runs all lanes for a frame. Returns whether any token is then over.
inline fn Lanes.step(edit self, voice: Voice, has_frames: Bool) -> Bool {
  proved require every lane: Lane { @has_frames_left(lane) }
  proved require every lane: Lane { @is_on_track(lane, @unrecorded(lane, has_frames), voice) }
  claim every lane: Lane { @task(lane) == (old self).task(lane) }
  claim every lane: Lane { @is_on_track(lane, @frames[lane], voice) }
  claim result or every lane: Lane { @has_frames_left(lane) }
  claim every lane: Lane { @has_made(lane, [], old self, Int(has_frames)) }

  @render(has_frames)
  is_any_over = @steer(voice)
  prove every lane: Lane {
    @is_on_track(lane, @frames[lane], voice) and (is_any_over or @has_frames_left(lane))
  } by {
    if (old @tenants)[lane] is some(Tenant { job, .. }) {
      next_frame_follows(
        job.score,
        job.notes_begun,
        (old @frames_left)[lane],
        (old @kernel).throat(lane),
        job.samples + (old self).unrecorded(lane, has_frames),
        voice,
      )
    } else {
      quiet_stays_quiet((old @kernel).throat(lane))
    }
  }

  is_any_over
}

// Makes the next frames, and records the ones before them if there are any.
simd fn Lanes.render(edit self, has_frames: Bool) {
  proved require if has_frames {
    every lane: Lane { @has_room(lane) }
  }

  claim every lane: Lane {
    before = (old @kernel).throat(lane)
    identical(@kernel.throat(lane), before.after_frame()) and @frames[lane] == before.frame()
  }

  claim every lane: Lane {
    has_grown(@tenants[lane], (old @tenants)[lane], has_frames, (old @frames)[lane])
  }

  claim @frames_left == old @frames_left

  @kernel.render(edit @frames, (lane, frame) => {
    // The lanes before this one have recorded their frames.
    invariant every at: Lane {
      has_grown(@tenants[at], (old @tenants)[at], has_frames and at < lane, (old @frames)[at])
    }

    if has_frames { record(edit @tenants[lane], frame) }
  })
}

inline fn record(edit slot: Tenant?, frame: Frame) {
  if edit slot is some(tenant) { tenant.job.add(frame) }
}

// Counts off a frame, and moves each lane whose note has ended to its next. Returns whether any had
// no more.
inline fn Lanes.steer(edit self, voice: Voice) -> Bool {
  proved require every lane: Lane {
    if @tenants[lane] is some(tenant) { tenant.job.score.is_for(voice) }
  }

  claim @frames == old @frames
  claim every lane: Lane { @is_steered(lane, old self, voice) }
  claim result or every lane: Lane { not (old self).is_at_last_frame(lane) }

  var ended = u64(masks.bitmask_x16(lane => @frames_left[lane] == 1)), is_any_over = false
  for lane in 0..lane_count { @frames_left[lane] = max(@frames_left[lane], 1) - 1 }
  while ended != 0 {
    invariant every k in 0..64 {
      if has_bit(ended, k) { k < lane_count and (old @frames_left)[k] == 1 }
    }

    invariant every lane: Lane {
      if has_bit(ended, lane) {
        @is_counted_off(lane, old self)
      } else {
        @is_steered(lane, old self, voice)
          and (is_any_over or not (old self).is_at_last_frame(lane))
      }
    }

    decreases ended

    lane = masks.first_set_bit(ended)
    ended = masks.clear_first_set_bit(ended)
    edit tenant = @tenants[lane] else continue
    if tenant.job.next_note() is some(note) {
      glide_frames = Countdown((note.frames - 1) * voice.sounds[note.row].glide / 100)
      @kernel.glide_to(lane, voice.tuning(note.row), glide_frames)
      @frames_left[lane] = u32(note.frames)
    } else {
      is_any_over = true
    }
  }

  is_any_over
}

// If the lane's token is done, frees the lane and returns the token's speech.
pub fn Lanes.take_finished(edit self, lane: Lane) -> (RecordingId, Speech)? {
  claim if result is some((id, _)) { (old self).has(id) }
  claim every id: RecordingId { result?.0 == id or @has(id) == (old self).has(id) }
  claim every at: Lane {
    @task(at) == if at == lane and result is not none { none } else { (old self).task(at) }
  }

  claim if result is some((id, _)) { (old self).task(lane)?.0 == id }
  claim every at: Lane {
    @load(at) == if at == lane and result is not none { 0 } else { (old self).load(at) }
  }

  claim every voice: Voice {
    if (old self).are_on_track(voice) { (result is not none) == ((old self).load(lane) == 1) }
  }

  claim every voice: Voice {
    if (old self).are_on_track(voice) { @are_on_track(voice) }
  }

  claim every voice: Voice {
    if (old self).are_on_track(voice) and result is some((_, speech)) {
      (old self).task(lane) is some((_, token)) and speech.says(token, voice)
    }
  }

  prove every voice: Voice {
    if @is_on_track(lane, [], voice) and @tenants[lane]?.job is some(job) {
      job.samples.size <= job.score.sample_count
    }
  }

  if not (try @tenants[lane]).job.is_done() { return none }
  Tenant { id, job } = try @tenants[lane].take()
  @kernel.silence(lane)
  spec done = job
  speech = job.finish()
  prove every voice: Voice {
    if (old self).is_on_track(lane, [], voice) { speech.says(done.score.token, voice) }
  } by {
    finished_job_says(done, (old @frames_left)[lane], (old @kernel).throat(lane), speech, voice)
  }

  (id, speech)
}

// Drops the token, along with what it has said so far, if it has a lane.
pub fn Lanes.evict(edit self, id: RecordingId) {
  claim every other: RecordingId { @has(other) == (other != id and (old self).has(other)) }
  claim every lane: Lane {
    @task(lane) == if (old self).token_in(lane) == id { none } else { (old self).task(lane) }
  }

  claim every voice: Voice {
    if (old self).are_on_track(voice) { @are_on_track(voice) }
  }

  claim if (old self).can_run() { @can_run() }

  // It leaves nothing ringing in its lane.
  claim every lane: Lane {
    if (old self).token_in(lane) == id { identical(@kernel.throat(lane), Throat {}) }
  }

  for lane in 0..lane_count {
    if @token_in(lane) == id {
      @tenants[lane] = none
      @kernel.silence(lane)
    }
  }
}
