// Keeps track of which token each lane is speaking, and steers the kernel through its notes.
import ./job { Job, Speech }
import ./kernel { Frame, Kernel, Lane, lane_count }
import ./recordings { RecordingId }
import ./score { Score }
import ./timing { frame_size }
import ./voice { Voice }

pub type Lanes { kernel: Kernel, tenants: [Tenant?; lane_count], frames: [Frame; lane_count] }

data Tenant { id: RecordingId, job: Job }

pub fn Lanes.new() -> Lanes {
  claim every id: RecordingId { not result.has(id) }

  Lanes { kernel: Kernel.new(), tenants: [none; lane_count], frames: [[0; frame_size]; lane_count] }
}

pub fn Lanes.token_in(self, lane: Lane) -> RecordingId? { @tenants[lane]?.id }

pub fn Lanes.has(self, id: RecordingId) -> Bool { @tenants.any(tenant => tenant?.id == id) }

pub fn Lanes.first_free(self) -> Lane? { @tenants.find_where(tenant => tenant is none) }

pub fn Lanes.is_empty(self) -> Bool { @tenants.all(tenant => tenant is none) }

pub fn Lanes.start(edit self, lane: Lane, id: RecordingId, take score: Score, voice: Voice) {
  require @token_in(lane) is none
  claim every other: RecordingId { @has(other) == (other == id or (old self).has(other)) }

  @kernel.restart(lane, score.pitch, voice.sample_rate)
  var job = Job.new(score)

  // The first sound has nothing to glide from.
  if job.next_note() is some(note) { @kernel.glide_to(lane, voice.tuning(note.row), 0) }
  @tenants[lane] = Tenant { id, job }
}

// Runs all lanes until a token is done, or for `limit` frames. Returns how many frames it ran.
pub fn Lanes.run(edit self, limit: Size, voice: Voice) -> Size {
  claim every id: RecordingId { @has(id) == (old self).has(id) }

  var count: Size = 0
  var is_any_done = @tenants.any(slot => slot is some(tenant) and tenant.job.is_done())
  while count < limit and not is_any_done {
    @kernel.render(edit @frames)
    count += 1
    for lane in 0..lane_count {
      edit tenant = @tenants[lane] else continue
      tenant.job.add(@frames[lane])
      if tenant.job.next_note() is some(note) {
        glide_frames = (note.frames - 1) * voice.sounds[note.row].glide / 100
        @kernel.glide_to(lane, voice.tuning(note.row), glide_frames)
      } else if tenant.job.is_done() {
        is_any_done = true
      }
    }
  }

  count
}

// If the lane's token is done, frees the lane and returns the token's speech.
pub fn Lanes.take_finished(edit self, lane: Lane) -> (RecordingId, Speech)? {
  claim if result is some((id, _)) { (old self).has(id) }
  claim every id: RecordingId { result?.0 == id or @has(id) == (old self).has(id) }

  if not (try @tenants[lane]).job.is_done() { return none }
  Tenant { id, job } = try @tenants[lane].take()
  @kernel.silence(lane)
  (id, job.finish())
}

// Drops the token, along with what it has said so far, if it has a lane.
pub fn Lanes.evict(edit self, id: RecordingId) {
  claim every other: RecordingId { @has(other) == (other != id and (old self).has(other)) }

  for lane in 0..lane_count {
    if @token_in(lane) == id {
      @tenants[lane] = none
      @kernel.silence(lane)
    }
  }
}
