// What a budget's window is, and why a batch can keep to it without working it out.

part of patter

// The samples of the speech of `last` and all that go before it, with equal tokens counted once.
spec fn Batch.samples_through(self, last: TokenId) -> Int {
  needed_through(last, @cursor, @orders, @recordings, @voice)
}

spec fn needed_through(
  last: TokenId,
  cursor: Size,
  orders: Orders,
  recordings: Recordings,
  voice: Voice,
) -> Int {
  opaque

  recordings.ids.sum(recording => {
    if is_needed(recording, last, cursor, orders) { recordings.length(recording, voice) } else { 0 }
  })
}

spec fn is_needed(recording: RecordingId, last: TokenId, cursor: Size, orders: Orders) -> Bool {
  any id: TokenId {
    orders.get(id)?.recording == recording and (id == last or goes_first(id, last, cursor))
  }
}

spec fn Batch.is_within(self, id: TokenId, budget: Size?) -> Bool {
  if budget is some(samples) { @samples_through(id) <= samples } else { true }
}

// All the samples that it holds are for tokens in the window.
spec fn Batch.holds_only_its_window(self) -> Bool {
  every recording: RecordingId {
    if @recordings.held_by(recording) > 0 {
      any id: TokenId {
        @orders.get(id)?.recording == recording and @is_within(id, @budget)
      }
    }
  }
}

// Since `before`, it has started only tokens in the window, apart from one that was asked for. It
// has dropped only tokens outside the window, and farther than any that it kept.
spec fn Batch.kept_to_window(self, before: Batch, budget: Size?, asked_for: TokenId?) -> Bool {
  (every id: TokenId {
    if id == asked_for or not before.is_owed(id) {
      true
    } else if before.is_within(id, budget) {
      (before.waiting.has(id) or not @waiting.has(id)) and (not before.is_made(id) or @is_made(id))
    } else {
      not before.waiting.has(id) or @waiting.has(id)
    }
  }) and @dropped_farthest(before)
}

// The same, for a preview, which may drop the window's farthest tokens to keep one that's outside
// it.
spec fn Batch.kept_to_window_beside(self, before: Batch, previewed: TokenId) -> Bool {
  (every id: TokenId {
    id == previewed
      or not before.waiting.has(id)
      or @waiting.has(id)
      or before.is_within(id, @budget)
  })
    and (every id: TokenId {
      if before.is_made(id) and before.is_within(id, before.budget_beside(previewed)) {
        @is_made(id)
      }
    })
    and @dropped_farthest(before)
}

spec fn Batch.dropped_farthest(self, before: Batch) -> Bool {
  every dropped: TokenId {
    every kept: TokenId {
      if before.orders.is_started(dropped)
          and @waiting.has(dropped)
          and before.orders.is_started(kept)
          and @orders.is_started(kept) {
        goes_first(kept, dropped, @cursor)
      }
    }
  }
}

// The window is a run from the start of the order, so it stops at the first token that doesn't fit.
pub proof fn window_has_no_gap(batch: Batch, near: Ticket, far: Ticket) {
  require batch.has(near), goes_first(near.id, far.id, batch.cursor), batch.is_in_window(far)
  claim batch.is_in_window(near)

  prove batch.samples_through(near.id) <= batch.samples_through(far.id)
}

// Starting, making and dropping tokens doesn't move the window.
proof fn window_stays(before: Batch, orders: Orders, recordings: Recordings) {
  require recordings.ids == before.recordings.ids
  require every id: TokenId {
    orders.get(id)?.recording == before.orders.get(id)?.recording
  }

  require every id: RecordingId { recordings.token_of(id) == before.recordings.token_of(id) }
  claim every last: TokenId {
    needed_through(last, before.cursor, orders, recordings, before.voice)
      == before.samples_through(last)
  }
}

// What would be held if a token of this recording were started.
spec fn Batch.held_with(self, recording: RecordingId) -> Int {
  @recordings.held + @length(recording) - @recordings.held_by(recording)
}

spec fn Batch.length(self, recording: RecordingId) -> Int { @recordings.length(recording, @voice) }

proof fn held_with_is_a_sum(batch: Batch, added: RecordingId) {
  require batch.recordings.has(added)
  claim batch.held_with(added) == batch.recordings.ids.sum(id => {
    if id == added { batch.length(id) } else { batch.recordings.held_by(id) }
  })
}

// All that goes before the nearest waiting token has been started, and so is held.
proof fn held_covers_nearest(batch: Batch, next: Order) {
  require batch.orders.get(next.id) == next
  require every id: TokenId {
    if batch.waiting.has(id) { not goes_first(id, next.id, batch.cursor) }
  }

  claim batch.samples_through(next.id) <= batch.held_with(next.recording)

  // Any other speech that's needed by then has a started token.
  prove every recording: RecordingId {
    if is_needed(recording, next.id, batch.cursor, batch.orders) and recording != next.recording {
      batch.recordings.held_by(recording) == batch.length(recording)
    }
  }

  held_with_is_a_sum(batch, next.recording)
  sum_le(
    batch.recordings.ids,
    id => if is_needed(id, next.id, batch.cursor, batch.orders) { batch.length(id) } else { 0 },
    id => if id == next.recording { batch.length(id) } else { batch.recordings.held_by(id) },
  )
}

// With no spare speech, all that's held is needed by the farthest started token's turn.
proof fn farthest_needs_all(batch: Batch, last: TokenId, added: Order) {
  require batch.orders.get(added.id) == added
  require added.id == last or goes_first(added.id, last, batch.cursor)
  require every recording: RecordingId { not batch.recordings.is_spare(recording) }
  require every id: TokenId {
    if batch.orders.is_started(id) { id == last or goes_first(id, last, batch.cursor) }
  }

  claim batch.samples_through(last) >= batch.held_with(added.recording) >= batch.recordings.held

  prove every recording: RecordingId {
    if batch.recordings.held_by(recording) > 0 {
      is_needed(recording, last, batch.cursor, batch.orders)
    }
  } by {
    counts_are_of_tokens(batch.orders, recording)
  }

  held_with_is_a_sum(batch, added.recording)
}

// That's so whenever there's a budget, and while `set_budget` drops speech to fit the first one.
spec fn Batch.knows_its_holdings(self) -> Bool { @holdings.are_of(@orders, @recordings, @voice) }

spec fn Batch.next_to_drop(self) -> Holding? { @holdings.next_to_drop(@cursor) }

// There's something to drop, and it isn't a token in this budget's window.
spec fn Batch.can_drop(self, budget: Size) -> Bool {
  match @next_to_drop() {
    some(:spare(_)) => true
    some(:token(id)) => not @is_within(id, budget)
    none => false
  }
}

// So there is whenever too much is held.
proof fn next_is_excess(batch: Batch, budget: Size) {
  require batch.knows_its_holdings(), batch.recordings.held > budget
  claim batch.can_drop(budget)

  if batch.next_to_drop() is some(:token(id)) and batch.orders.get(id) is some(order) {
    farthest_needs_all(batch, id, order)
  } else if batch.next_to_drop() is none {
    prove every id: RecordingId { batch.recordings.held_by(id) == 0 } by {
      counts_are_of_tokens(batch.orders, id)
    }

    held_is_a_sum(batch.recordings)
  }
}

// The token's speech is no longer than the whole budget.
spec fn Batch.can_keep(self, id: TokenId) -> Bool {
  @orders.get(id) is some(order)
    and @length(order.recording) <= (@budget else @length(order.recording))
}

// The budget whose window a preview of this token leaves alone. For a token outside the window,
// that's what's left once it has taken its room.
spec fn Batch.budget_beside(self, id: TokenId) -> Size? {
  samples = try @budget
  order = @orders.get(id) else return samples
  if @is_within(id, samples) { return samples }
  Size.of(samples - @length(order.recording)) else samples
}

// While there's no room for a token that could be kept, there's something to drop for it.
proof fn next_gives_way(batch: Batch, wanted: TokenId, budget: Size) {
  require batch.budget == budget, batch.can_keep(wanted)
  require batch.orders.get(wanted) is some(order) and batch.held_with(order.recording) > budget
  claim batch.budget_beside(wanted) is some(kept) and batch.can_drop(kept)

  if batch.orders.get(wanted) is some(order) {
    next_is_excess(batch, budget - batch.length(order.recording))
    if batch.next_to_drop() is some(:token(far)) {
      farthest_needs_all(
        batch,
        if goes_first(wanted, far, batch.cursor) { far } else { wanted },
        order,
      )
    }
  }
}

// An action starts a token in the window, or drops something that's outside it. There's none to
// take just when the started tokens are the window's, and no speech is spare.
proof fn action_is_right(batch: Batch) {
  spec nearest = batch.waiting.nearest(batch.cursor)
  claim if batch.next_action() == :start {
    nearest is some(id)
      and batch.is_within(id, batch.budget)
      and (batch.lanes.first_free() is none or batch.can_start(id))
  }

  claim if batch.next_action() == :drop {
    batch.budget is some(samples) and batch.can_drop(samples)
  }

  claim if batch.next_action() == :drop and batch.next_to_drop() is some(:token(far)) {
    nearest is some(id) and goes_first(id, far, batch.cursor)
  }

  claim if batch.next_action() == :drop and batch.next_to_drop() is some(:spare(recording)) {
    batch.recordings.is_spare(recording)
  }

  serials_differ(batch.orders)
  if nearest is some(id) and batch.orders.get(id) is some(next) {
    held_covers_nearest(batch, next)
    if batch.next_action() == :drop and batch.next_to_drop() is some(:token(far)) {
      farthest_needs_all(batch, far, next)
    }
  }
}

// When there's no action to take, the started tokens are just the window's, and no speech is spare.
proof fn rests_at_window(batch: Batch) {
  require batch.next_action() == :rest
  claim every id: TokenId {
    if batch.is_owed(id) { batch.waiting.has(id) != batch.is_within(id, batch.budget) }
  } by {
    serials_differ(batch.orders)
    if batch.orders.get(id) is some(order) {
      if not order.is_waiting {
        held_covers_nearest(batch, order)
        counts_are_of_tokens(batch.orders, order.recording)
      } else if batch.waiting.nearest(batch.cursor) is some(first)
          and batch.orders.get(first) is some(next) {
        farthest_needs_all(batch, id, next)
      }
    }
  }

  claim every id: RecordingId { not batch.recordings.is_spare(id) } by {
    counts_are_of_tokens(batch.orders, id)
  }
}

// Just the window's tokens are ready, and it holds nothing else.
spec fn Batch.is_settled(self) -> Bool {
  @holds_only_its_window()
    and every id: TokenId { @is_made(id) == (@is_owed(id) and @is_within(id, @budget)) }
}

proof fn idle_is_settled(batch: Batch) {
  require batch.lanes.is_empty(), batch.next_action() == :rest
  claim batch.is_settled()

  rests_at_window(batch)
  prove every recording: RecordingId {
    if batch.recordings.held_by(recording) > 0 {
      any id: TokenId {
        batch.orders.get(id)?.recording == recording and not batch.waiting.has(id)
      }
    }
  } by {
    counts_are_of_tokens(batch.orders, recording)
  }
}

proof fn settled_is_idle(batch: Batch) {
  require batch.is_settled()
  claim batch.lanes.is_empty() and batch.next_action() == :rest

  // Whatever is held is for a token that's ready, so none of it is spare or in a lane.
  prove every recording: RecordingId {
    if batch.recordings.held_by(recording) > 0 {
      not batch.recordings.is_spare(recording) and not batch.lanes.has(recording)
    }
  }

  prove every lane: Lane { batch.lanes.token_in(lane) is none } by {
    if batch.lanes.token_in(lane) is some(recording) {
      busy_lane_has_samples(batch.lanes, lane, batch.voice)
    }
  }

  action_is_right(batch)
  if batch.next_action() == :drop and batch.next_to_drop() is some(:token(far)) {
    if batch.orders.get(far) is some(order) { counts_are_of_tokens(batch.orders, order.recording) }
    prove batch.is_made(far)
  }
}
