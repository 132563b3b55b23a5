// The tokens that have no lane yet. They're kept in order of position and not of distance, so
// moving the cursor costs nothing.
import sorted { SortedMap }

// A token's position, and a serial number that tells it from others at the same position.
pub type TokenId = (Int, Int)

pub type Waiting { ids: SortedMap<TokenId, ()> }
  claim @ids.is_valid()

pub fn Waiting.new() -> Waiting {
  claim every id: TokenId { not result.has(id) }

  Waiting { ids: SortedMap.new() }
}

pub fn Waiting.has(self, id: TokenId) -> Bool { @ids.has(id) }

pub fn Waiting.is_empty(self) -> Bool { @ids.is_empty() }

pub fn Waiting.add(edit self, id: TokenId) {
  claim every other: TokenId { @has(other) == (other == id or (old self).has(other)) }

  _ = @ids.put(id, ())
}

pub fn Waiting.remove(edit self, id: TokenId) -> Bool {
  claim result == (old self).has(id)
  claim every other: TokenId { @has(other) == (other != id and (old self).has(other)) }

  @ids.remove(id) is not none
}

// Of two positions that are equally near, the later wins, since code is mostly read forward.
// Tokens at one position go in the order that they were submitted.
pub fn Waiting.nearest(self, cursor: Int) -> TokenId? {
  claim if result is some(id) { @has(id) }
  claim every other: TokenId {
    if @has(other) {
      result is some(id) and (id.0 - cursor).abs() <= (other.0 - cursor).abs()
    }
  }

  ahead = @first_from(cursor)
  behind = @last_position_before(cursor) else return ahead
  if ahead is some(id) and id.0 - cursor <= cursor - behind { ahead } else { @first_from(behind) }
}

fn Waiting.first_from(self, position: Int) -> TokenId? {
  @ids.iter().at_least((position, Int.min_value())).first()?.key
}

fn Waiting.last_position_before(self, position: Int) -> Int? {
  @ids.iter().less_than((position, Int.min_value())).descending().first()?.key.0
}
