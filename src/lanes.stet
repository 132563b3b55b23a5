// Keeps track of which token each lane is speaking, and steers the kernel through its notes. A
// token is known here by its recording, which its repeats share.
import masks
import ./job { Job, Speech }
import ./kernel { Frame, Kernel, Lane, lane_count }
import ./recordings { RecordingId }
import ./score { Score }
import ./timing { frame_size }
import ./voice { Voice }

pub type Lanes {
  kernel: Kernel = Kernel.new(),
  tenants: [Tenant?; lane_count] = [none; lane_count],
  frames: [Frame; lane_count] = [[0; frame_size]; lane_count],  // The latest of each lane.
  frames_left: [u32; lane_count] = [0; lane_count],             // In each lane's note.
}

data Tenant { id: RecordingId, job: Job }

pub fn Lanes.new() -> Lanes {
  claim every id: RecordingId { not result.has(id) }

  Lanes {}
}

pub fn Lanes.token_in(self, lane: Lane) -> RecordingId? { @tenants[lane]?.id }

pub fn Lanes.has(self, id: RecordingId) -> Bool { @tenants.any(tenant => tenant?.id == id) }

pub fn Lanes.first_free(self) -> Lane? { @tenants.find_where(tenant => tenant is none) }

pub fn Lanes.is_empty(self) -> Bool { @tenants.all(tenant => tenant is none) }

pub fn Lanes.start(edit self, lane: Lane, id: RecordingId, take score: Score, voice: Voice) {
  require @token_in(lane) is none
  claim every other: RecordingId { @has(other) == (other == id or (old self).has(other)) }

  @kernel.restart(lane, score.pitch, voice.sample_rate)
  var job = Job.new(score)

  // The first sound has nothing to glide from.
  if job.next_note() is some(note) {
    @kernel.glide_to(lane, voice.tuning(note.row), 0)
    @frames_left[lane] = u32(note.frames)
  }

  @tenants[lane] = Tenant { id, job }
}

// Runs all lanes until a token is done, or for `limit` frames. Returns how many frames it ran.
pub fn Lanes.run(edit self, limit: Size, voice: Voice) -> Size {
  claim every id: RecordingId { @has(id) == (old self).has(id) }

  if limit == 0 or @tenants.any(slot => slot is some(tenant) and tenant.job.is_done()) { return 0 }
  var count: Size = 0
  loop {
    @render(has_frames: count > 0)
    count += 1
    is_any_over = @steer(voice)
    if is_any_over or count == limit { break }
  }

  for lane in 0..lane_count { record(edit @tenants[lane], @frames[lane]) }
  count
}

// Makes the next frames, and records the ones before them if there are any.
simd fn Lanes.render(edit self, has_frames: Bool) {
  claim every lane: Lane {
    before = (old @kernel).throat(lane)
    identical(@kernel.throat(lane), before.after_frame()) and @frames[lane] == before.frame()
  }

  claim every lane: Lane {
    has_grown(@tenants[lane], (old @tenants)[lane], has_frames, (old @frames)[lane])
  }

  claim @frames_left == old @frames_left

  @kernel.render(edit @frames, (lane, frame) => {
    invariant every at: Lane {
      has_grown(@tenants[at], (old @tenants)[at], has_frames and at < lane, (old @frames)[at])
    }

    if has_frames { record(edit @tenants[lane], frame) }
  })
}

// The slot is as it was, except that its token has the frame too if `is_added`.
spec fn has_grown(slot: Tenant?, before: Tenant?, is_added: Bool, frame: Frame) -> Bool {
  was = before else return slot is none
  slot is some(now)
    and now.id == was.id
    and identical(now.job.score, was.job.score)
    and now.job.notes_begun == was.job.notes_begun
    and now.job.samples == if is_added { was.job.samples + frame } else { was.job.samples }
}

inline fn record(edit slot: Tenant?, frame: Frame) {
  if edit slot is some(tenant) { tenant.job.add(frame) }
}

// Counts off a frame, and moves each lane whose note has ended to its next. Returns whether any had
// no more.
inline fn Lanes.steer(edit self, voice: Voice) -> Bool {
  var ended = u64(masks.bitmask_x16(lane => @frames_left[lane] == 1)), is_any_over = false
  for lane in 0..lane_count { @frames_left[lane] = max(@frames_left[lane], 1) - 1 }
  while ended != 0 {
    lane = masks.first_set_bit(ended)
    ended = masks.clear_first_set_bit(ended)
    edit tenant = @tenants[lane] else continue
    if tenant.job.next_note() is some(note) {
      glide_frames = (note.frames - 1) * voice.sounds[note.row].glide / 100
      @kernel.glide_to(lane, voice.tuning(note.row), glide_frames)
      @frames_left[lane] = u32(note.frames)
    } else {
      is_any_over = true
    }
  }

  is_any_over
}

// If the lane's token is done, frees the lane and returns the token's speech.
pub fn Lanes.take_finished(edit self, lane: Lane) -> (RecordingId, Speech)? {
  claim if result is some((id, _)) { (old self).has(id) }
  claim every id: RecordingId { result?.0 == id or @has(id) == (old self).has(id) }

  if not (try @tenants[lane]).job.is_done() { return none }
  Tenant { id, job } = try @tenants[lane].take()
  @kernel.silence(lane)
  (id, job.finish())
}

// Drops the token, along with what it has said so far, if it has a lane.
pub fn Lanes.evict(edit self, id: RecordingId) {
  claim every other: RecordingId { @has(other) == (other != id and (old self).has(other)) }

  for lane in 0..lane_count {
    if @token_in(lane) == id {
      @tenants[lane] = none
      @kernel.silence(lane)
    }
  }
}
