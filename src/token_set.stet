// Some tokens, such as those that haven't been started. They're kept in order of position and not
// of distance, so moving the cursor costs nothing.
import ./orders { TokenId }

// A sorted list that's cut into pages, so that a change moves only a few ids.
// Tokens mostly come in order and leave from one place, and then this is several times as fast as a
// SortedMap.
pub type TokenSet { pages: List<List<TokenId>> = [] }
  claim every page in @pages { not page.is_empty() and is_in_order(page) }
  claim every i in 0..@pages.size {
    every j in i + 1..@pages.size {
      every a in @pages[i] {
        every b in @pages[j] { precedes(a, b) }
      }
    }
  }

spec fn is_in_order(ids: [TokenId]) -> Bool {
  every i in 0..ids.size {
    every j in i + 1..ids.size { precedes(ids[i], ids[j]) }
  }
}

spec fn precedes(a: TokenId, b: TokenId) -> Bool {
  a.position < b.position or (a.position == b.position and a.serial < b.serial)
}

// Whether `a` is to be started before `b`. Of two positions that are equally near, the later wins,
// since code is mostly read forward. Tokens at one position go in the order that they were
// submitted.
pub spec fn goes_first(a: TokenId, b: TokenId, cursor: Int) -> Bool {
  (to_a, to_b) = ((a.position - cursor).abs(), (b.position - cursor).abs())
  if to_a != to_b { return to_a < to_b }
  if a.position != b.position { a.position > b.position } else { a.serial < b.serial }
}

pub fn is_nearer(a: TokenId, b: TokenId, cursor: Size) -> Bool {
  claim result == goes_first(a, b, cursor)

  ((a.position - cursor).abs(), b.position, a.serial)
    < ((b.position - cursor).abs(), a.position, b.serial)
}

pub spec fn TokenSet.has(self, id: TokenId) -> Bool {
  any page in @pages { page.has(id) }
}

const page_size = 128

// An id's place in the list. Past the last id, it's the start of a page that doesn't exist.
data Place { page: Size, at: Size }

pub fn TokenSet.new() -> TokenSet {
  claim every id: TokenId { not result.has(id) }

  TokenSet {}
}

pub fn TokenSet.is_empty(self) -> Bool {
  claim result == every id: TokenId { not @has(id) }

  prove if not @pages.is_empty() { @has(@pages[0][0]) }
  @pages.is_empty()
}

spec fn TokenSet.lacks_serial(self, id: TokenId) -> Bool {
  every other: TokenId {
    if @has(other) { other.serial != id.serial }
  }
}

pub fn TokenSet.add(edit self, id: TokenId) {
  proved require @lacks_serial(id)
  claim every other: TokenId { @has(other) == (other == id or (old self).has(other)) }

  // With `@pages.last()?.last()` here, every build would report that this is less optimized.
  if @pages.last() is some(ids) and not is_before(ids[ids.size - 1], id.position, id.serial) {
    @insert(id)
  } else if edit @pages.last() is some(page) and page.size < page_size {
    page.push(id)
  } else {
    var page = List<TokenId>()
    page.reserve_exact(page_size)
    page.push(id)
    @pages.push(page)
  }
}

fn TokenSet.insert(edit self, id: TokenId) {
  proved require @lacks_serial(id)
  proved require @pages.last()?.last() is some(last) and not is_before(last, id.position, id.serial)
  claim every other: TokenId { @has(other) == (other == id or (old self).has(other)) }

  place = @find(id.position, id.serial)
  @insert_at(place, id)
  if @pages[place.page].size > page_size { @split(place.page) }
}

fn TokenSet.insert_at(edit self, place: Place, id: TokenId) {
  proved require place.page < @pages.size and place.at < @pages[place.page].size
  proved require @lacks_serial(id) and @divides(place, id.position, id.serial)
  claim @pages.size == old @pages.size
  claim every other: TokenId { @has(other) == (other == id or (old self).has(other)) }

  prove every i, page in @pages {
    every at, other in page {
      if i < place.page or (i == place.page and at < place.at) {
        precedes(other, id)
      } else {
        precedes(id, other)
      }
    }
  }

  @pages[place.page].insert(place.at, id)
}

fn TokenSet.split(edit self, page: Size) {
  require page < @pages.size, @pages[page].size > page_size
  claim every id: TokenId { @has(id) == (old self).has(id) }

  @pages.insert(page + 1, @pages[page].split_off(page_size / 2))
}

// The ids before the place are just those that come before this position and serial number.
spec fn TokenSet.divides(self, place: Place, position: Size, serial: Size) -> Bool {
  every i, page in @pages {
    every at, id in page {
      is_before(id, position, serial) == (i < place.page or (i == place.page and at < place.at))
    }
  }
}

pub fn TokenSet.remove(edit self, id: TokenId) {
  claim every other: TokenId { @has(other) == (other != id and (old self).has(other)) }

  place = @find(id.position, id.serial)
  if @id_at(place) == id { _ = @remove_at(place) }
}

fn TokenSet.remove_at(edit self, place: Place) -> TokenId {
  claim (old self).id_at(place) == result
  claim every other: TokenId { @has(other) == (other != result and (old self).has(other)) }

  id = @pages[place.page].remove(place.at)
  if @pages[place.page].is_empty() { _ = @pages.remove(place.page) }
  id
}

// The token that goes first.
pub fn TokenSet.nearest(self, cursor: Size) -> TokenId? {
  claim (result is none) == @is_empty()
  claim if result is some(id) { @has(id) }
  claim every other: TokenId {
    if @has(other) {
      result is some(id) and (id == other or goes_first(id, other, cursor))
    }
  }

  @id_at(@find_nearest(cursor))
}

// Removes that token.
pub fn TokenSet.take_nearest(edit self, cursor: Size) -> TokenId? {
  claim (result is none) == (old self).is_empty()
  claim if result is some(id) { (old self).has(id) }
  claim every other: TokenId { @has(other) == (result != other and (old self).has(other)) }
  claim every other: TokenId {
    if @has(other) { result is some(id) and goes_first(id, other, cursor) }
  }

  if @is_empty() { return none }
  @remove_at(@find_nearest(cursor))
}

inline fn TokenSet.find_nearest(self, cursor: Size) -> Place {
  ahead = @find(cursor, 0)
  behind = @id_before(ahead) else return ahead
  if @id_at(ahead) is some(id) and id.position - cursor <= cursor - behind.position {
    ahead
  } else {
    @find(behind.position, 0)
  }
}

// The token that goes last. It's the newest at either the lowest position or the highest.
pub fn TokenSet.farthest(self, cursor: Size) -> TokenId? {
  claim (result is none) == @is_empty()
  claim if result is some(id) { @has(id) }
  claim every other: TokenId {
    if @has(other) {
      result is some(id) and (id == other or goes_first(other, id, cursor))
    }
  }

  first = try @pages.first()?.first()
  last = try @pages.last()?.last()
  if first.position == last.position or last.position - cursor > cursor - first.position {
    return last
  }

  @id_before(@find(first.position + 1, 0))
}

// The place of the first id that isn't before this position and serial number.
fn TokenSet.find(self, position: Size, serial: Size) -> Place {
  claim @divides(result, position, serial)
  claim @id_at(result) is not none or result == Place { page: @pages.size, at: 0 }

  page = @pages.partition_point(ids => is_before(ids[ids.size - 1], position, serial))
  at = @pages.get(page)?.partition_point(id => is_before(id, position, serial)) else 0
  Place { page, at }
}

fn is_before(id: TokenId, position: Size, serial: Size) -> Bool {
  (id.position, id.serial) < (position, serial)
}

fn TokenSet.id_at(self, place: Place) -> TokenId? { @pages.get(place.page)?.get(place.at) }

fn TokenSet.id_before(self, place: Place) -> TokenId? {
  if place.at > 0 { @pages[place.page][place.at - 1] } else { @pages.get(place.page - 1)?.last() }
}
