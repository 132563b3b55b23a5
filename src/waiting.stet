// The tokens that have no lane yet. They're kept in order of position and not of distance, so
// moving the cursor costs nothing.
import sorted { SortedMap }
import ./orders { TokenId }

pub type Waiting { ids: SortedMap<TokenId, ()> }
  claim @ids.is_valid()

pub fn Waiting.new() -> Waiting {
  claim every id: TokenId { not result.has(id) }

  Waiting { ids: SortedMap.new() }
}

pub fn Waiting.has(self, id: TokenId) -> Bool { @ids.has(id) }

pub fn Waiting.is_empty(self) -> Bool { @ids.is_empty() }

pub fn Waiting.add(edit self, id: TokenId) {
  claim every other: TokenId { @has(other) == (other == id or (old self).has(other)) }

  _ = @ids.put(id, ())
}

pub fn Waiting.remove(edit self, id: TokenId) -> Bool {
  claim result == (old self).has(id)
  claim every other: TokenId { @has(other) == (other != id and (old self).has(other)) }

  @ids.remove(id) is not none
}

// Of two positions that are equally near, the later wins, since code is mostly read forward.
// Tokens at one position go in the order that they were submitted.
pub fn Waiting.nearest(self, cursor: Size) -> TokenId? {
  claim if result is some(id) { @has(id) }
  claim every other: TokenId {
    if @has(other) {
      result is some(id) and (id.position - cursor).abs() <= (other.position - cursor).abs()
    }
  }

  ahead = @first_from(cursor)
  behind = @last_position_before(cursor) else return ahead
  if ahead is some(id) and id.position - cursor <= cursor - behind {
    ahead
  } else {
    @first_from(behind)
  }
}

fn Waiting.first_from(self, position: Size) -> TokenId? {
  @ids.iter().at_least(TokenId { position, serial: 0, slot: 0 }).first()?.key
}

fn Waiting.last_position_before(self, position: Size) -> Size? {
  @ids.iter().less_than(TokenId { position, serial: 0, slot: 0 }).descending().first()?.key.position
}
