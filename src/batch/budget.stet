// Keeps a batch within its budget, by dropping speech to make room.

part of patter

fn Batch.has_room_for(self, recording: RecordingId) -> Bool {
  proved require @recordings.has(recording)
  claim result == (@held_with(recording) <= (@budget else @held_with(recording)))

  budget = @budget else return true
  not @recordings.needs_lane(recording) or @recordings.held + @holdings.lengths[recording] <= budget
}

// Drops speech in work's order until the recording fits, or drops none if it never could.
fn Batch.make_room_for(edit self, recording: RecordingId, wanted: ProofOnly<TokenId>) {
  proved require @orders.get(wanted)?.recording == recording and @waiting.has(wanted)
  claim terminates
  claim @owes_as(old self) and @has_room_for(recording) == (old self).can_keep(wanted)
  claim every id: TokenId { @waiting.has(id) or not (old @waiting).has(id) }
  claim @kept_to_window(old self, (old self).budget_beside(wanted), none)
  claim if (old self).has_room_for(recording) or not (old self).can_keep(wanted) {
    identical(self, old self)
  }

  budget = @budget else return
  if @holdings.lengths[recording] > budget { return }
  spec kept = @budget_beside(wanted) else 0
  while not @has_room_for(recording) {
    invariant @owes_as(old self) and @kept_to_window(old self, kept, none)
    invariant every id: TokenId { @waiting.has(id) or not (old @waiting).has(id) }
    invariant if (old self).has_room_for(recording) { identical(self, old self) }
    decreases @left_to_drop()

    proof next_gives_way(self, wanted, budget)
    @drop_next(proof_only(kept))
  }
}

// Frees some spare speech, or else sends the farthest started token back to wait.
fn Batch.drop_next(edit self, budget: ProofOnly<Size>) {
  proved require @knows_its_holdings() and @can_drop(budget)
  claim @knows_its_holdings()
  claim @owes_as(old self) and @kept_to_window(old self, budget, none)
  claim @left_to_drop() < (old self).left_to_drop()
  claim every id: TokenId {
    @waiting.has(id) == ((old @waiting).has(id) or (old self).next_to_drop() == :token(id))
  }

  next = @holdings.next_to_drop(@cursor) else panic("all that's held is listed")
  match next {
    :spare(recording) => @drop_spare(recording)
    :token(id) => @drop_token(id)
  }
}

fn Batch.drop_spare(edit self, spare: RecordingId) {
  proved require @knows_its_holdings() and @recordings.is_spare(spare)
  claim @knows_its_holdings()
  claim @owes_as(old self) and @recordings.held < old @recordings.held
  claim identical(@waiting, old @waiting) and identical(@orders, old @orders)
  claim every id: TokenId { @is_made(id) == (old self).is_made(id) }

  proof counts_are_of_tokens(@orders, spare)
  _ = @recordings.drop(spare)
  @holdings.recheck(spare, @recordings)
  proof window_stays(old self, @orders, @recordings)
}

fn Batch.drop_token(edit self, dropped: TokenId) {
  proved require @knows_its_holdings() and @orders.is_started(dropped)
  claim @knows_its_holdings()
  claim @owes_as(old self) and @left_to_drop() < (old self).left_to_drop()
  claim every id: TokenId {
    @waiting.has(id) == (id == dropped or (old @waiting).has(id))
  }

  claim every id: TokenId { @is_made(id) == (id != dropped and (old self).is_made(id)) }

  proof serials_differ(@orders)
  recording = @orders.stop(dropped)
  proof counts_are_of_tokens(old @orders, recording)
  proof counts_are_of_tokens(@orders, recording)
  @waiting.add(dropped)
  stop(recording, edit @recordings, edit @lanes, proof_only(@voice))
  @holdings.remove(dropped, recording, @recordings)
  proof window_stays(old self, @orders, @recordings)
}

// Undoes `start`. The speech is freed, whether it's made or half made, unless a started token still
// shares it.
fn stop(
  recording: RecordingId,
  edit recordings: Recordings,
  edit lanes: Lanes,
  voice: ProofOnly<Voice>,
) {
  proved require are_in_step(recordings, lanes, voice) and lanes.can_run()
  proved require recordings.started(recording) > 0
  claim are_in_step(recordings, lanes, voice) and lanes.can_run()
  claim recordings.differs_only_in(recording, old recordings)
  claim recordings.token_of(recording) == (old recordings).token_of(recording)
  claim recordings.owed(recording) == (old recordings).owed(recording)
  claim recordings.started(recording) == (old recordings).started(recording) - 1
  claim recordings.ids == old recordings.ids and recordings.held <= old recordings.held
  claim if recordings.started(recording) > 0 {
    recordings.speech_of(recording) == (old recordings).speech_of(recording)
  } else {
    recordings.held_by(recording) == 0
  }

  if recordings.stop(recording) {
    lanes.evict(recording)
  } else if recordings.is_spare(recording) {
    _ = recordings.drop(recording)
  }
}
