// The tokens that are still to be delivered. Each id names its own slot, so nothing is searched
// for.
import ./recordings { RecordingId }

// The serial number tells a token from others at the same position, and from its slot's other
// users.
pub data TokenId { position: Size, serial: Size, slot: Size }

pub data Order { id: TokenId, recording: RecordingId, is_waiting: Bool = true }

// The vacant slots form a chain, which ends just past the last slot.
type Slot = taken(Order) | vacant(Size)

pub type Orders {
  slots: List<Slot> = [],
  first_vacant: Size = 0,
  pub readonly submitted: Size = 0,
  chain: ProofOnly<List<Size>> = proof_only([]),
}
  claim every at, slot in @slots {
    if slot is :taken(order) { order.id.slot == at and order.id.serial < @submitted }
  }
  // No two tokens have one serial number, so none tie for nearest.
  claim every at, slot in @slots {
    every other_at, other in @slots {
      if slot is :taken(a) and other is :taken(b) and a.id.serial == b.id.serial { at == other_at }
    }
  }
  // `chain` lists the vacant slots that can be reached, with the first one last.
  claim @first_vacant == (@chain.last() else @slots.size)
  claim every at, slot in @chain {
    @slots.get(slot) is some(:vacant(next))
      and next == if at == 0 { @slots.size } else { @chain[at - 1] }
  }
  claim every later in 0..@chain.size {
    every earlier in 0..later { @chain[earlier] != @chain[later] }
  }

pub fn Orders.new() -> Orders {
  claim every id: TokenId { not result.has(id) }
  claim every recording: RecordingId {
    result.owed(recording) == 0 and result.started(recording) == 0
  }

  Orders {}
}

pub fn Orders.get(self, id: TokenId) -> Order? {
  :taken(order) = try @slots.get(id.slot) else return none
  if order.id == id { order } else { none }
}

pub fn Orders.has(self, id: TokenId) -> Bool { @get(id) is not none }

pub fn Orders.slot_count(self) -> Size { @slots.size }

pub fn Orders.in_slot(self, slot: Size) -> Order? {
  if @slots.get(slot) is some(:taken(order)) { order } else { none }
}

pub spec fn Orders.is_waiting(self, id: TokenId) -> Bool {
  @get(id) is some(order) and order.is_waiting
}

pub spec fn Orders.is_started(self, id: TokenId) -> Bool {
  @get(id) is some(order) and not order.is_waiting
}

pub spec fn Orders.waiting_count(self) -> Int {
  claim 0 <= result <= 1 << 48

  @slots.count(slot => slot is :taken(order) and order.is_waiting)
}

// How many of the tokens share a recording.
pub spec fn Orders.owed(self, recording: RecordingId) -> Int {
  @slots.count(slot => slot is :taken(order) and order.recording == recording)
}

// How many of those are no longer waiting.
pub spec fn Orders.started(self, recording: RecordingId) -> Int {
  @slots.count(
    slot => slot is :taken(order) and order.recording == recording and not order.is_waiting
  )
}

// The counts are of tokens that can be found by their ids.
pub proof fn counts_are_of_tokens(orders: Orders, recording: RecordingId) {
  claim orders.started(recording) <= orders.owed(recording) <= 1 << 48
  claim (orders.owed(recording) > 0) == any id: TokenId { orders.get(id)?.recording == recording }
  claim (orders.started(recording) > 0) == any id: TokenId {
    orders.get(id)?.recording == recording and not orders.is_waiting(id)
  }

  prove every slot in orders.slots {
    if slot is :taken(order) { orders.get(order.id) == order }
  }
}

pub proof fn serials_differ(orders: Orders) {
  claim every a: TokenId {
    every b: TokenId {
      if orders.has(a) and orders.has(b) and a.serial == b.serial { a == b }
    }
  }
}

pub fn Orders.add(edit self, position: Size, recording: RecordingId) -> TokenId {
  claim result.position == position and result.serial == old @submitted
  claim @submitted == old @submitted + 1
  claim @get(result) == Order { id: result, recording }
  claim every id: TokenId { id == result or @get(id) == (old self).get(id) }
  claim every other: RecordingId {
    @owed(other) == (old self).owed(other) + Int(other == recording)
      and @started(other) == (old self).started(other)
  }

  id = TokenId { position, serial: @submitted, slot: @first_vacant }
  if id.slot == @slots.size { @slots.push(:vacant(id.slot + 1)) }
  :vacant(next) = @slots[id.slot] else panic("the chain has only vacant slots")
  @slots[id.slot] = :taken(Order { id, recording })
  @first_vacant = next
  @chain = proof_only(@chain[..max(@chain.size - 1, 0)])
  @submitted = Size.of(@submitted + 1) else run_out_of_serials()
  id
}

fn run_out_of_serials() -> never { panic("a batch has had 2^56 tokens") }

// Notes that a token has stopped waiting, and returns its recording.
pub fn Orders.start(edit self, id: TokenId) -> RecordingId {
  proved require @has(id)
  claim @waiting_count() == (old self).waiting_count() - Int((old self).is_waiting(id))
  claim (old self).get(id) is some(order)
    and result == order.recording
    and @get(id) == Order { ..order, is_waiting: false }
  claim every other: TokenId { other == id or @get(other) == (old self).get(other) }
  claim every other: RecordingId {
    @owed(other) == (old self).owed(other)
      and @started(other)
        == (old self).started(other) + Int(other == result and (old self).is_waiting(id))
  }

  order = @get(id) else panic("only a token that's owed is started")
  @slots[id.slot] = :taken(Order { ..order, is_waiting: false })
  order.recording
}

// Undoes `start`.
pub fn Orders.stop(edit self, id: TokenId) -> RecordingId {
  proved require @has(id) and not @is_waiting(id)
  claim @waiting_count() == (old self).waiting_count() + 1
  claim (old self).get(id) is some(order)
    and result == order.recording
    and @get(id) == Order { ..order, is_waiting: true }
  claim every other: TokenId { other == id or @get(other) == (old self).get(other) }
  claim every other: RecordingId {
    @owed(other) == (old self).owed(other)
      and @started(other) == (old self).started(other) - Int(other == result)
  }

  order = @get(id) else panic("only a token that's owed is dropped")
  @slots[id.slot] = :taken(Order { ..order, is_waiting: true })
  order.recording
}

pub fn Orders.remove(edit self, id: TokenId) -> Order? {
  claim result == (old self).get(id) and not @has(id)
  claim every other: TokenId { other == id or @get(other) == (old self).get(other) }
  claim every other: RecordingId {
    is_its = result?.recording == other
    @owed(other) == (old self).owed(other) - Int(is_its)
      and @started(other)
        == (old self).started(other) - Int(is_its and not (old self).is_waiting(id))
  }

  order = try @get(id)
  @slots[id.slot] = :vacant(@first_vacant)
  @first_vacant = id.slot
  @chain = proof_only(@chain + [id.slot])
  order
}

// Serial numbers carry on, so the old ids never match again.
pub fn Orders.clear(edit self) {
  claim every id: TokenId { not @has(id) }
  claim every recording: RecordingId { @owed(recording) == 0 and @started(recording) == 0 }

  @slots = []
  @first_vacant = 0
  @chain = proof_only([])
}
