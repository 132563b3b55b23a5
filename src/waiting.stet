// The tokens that haven't been started. They're kept in order of position and not of distance, so
// moving the cursor costs nothing.
import ./orders { TokenId }

// A sorted list that's cut into pages, so that a change moves only a few ids.
// Tokens mostly come in order and leave from one place, and then this is several times as fast as a
// SortedMap.
pub type Waiting { pages: List<List<TokenId>> = [] }
  claim every page in @pages { not page.is_empty() and is_in_order(page) }
  claim every i in 0..@pages.size {
    every j in i + 1..@pages.size {
      every a in @pages[i] {
        every b in @pages[j] { a.position <= b.position }
      }
    }
  }

spec fn is_in_order(ids: [TokenId]) -> Bool {
  every i in 0..ids.size {
    every j in i..ids.size { ids[i].position <= ids[j].position }
  }
}

spec fn Waiting.has(self, id: TokenId) -> Bool {
  any page in @pages { page.has(id) }
}

const page_size = 128

// An id's place in the list. Past the last id, it's the start of a page that doesn't exist.
data Place { page: Size, at: Size }

pub fn Waiting.new() -> Waiting { Waiting {} }

pub fn Waiting.is_empty(self) -> Bool { @pages.is_empty() }

pub fn Waiting.add(edit self, id: TokenId) {
  claim every other: TokenId { @has(other) == (other == id or (old self).has(other)) }

  if @pages.last()?.last() is some(last) and not is_before(last, id.position, id.serial) {
    @insert(id)
  } else if edit @pages.last() is some(page) and page.size < page_size {
    page.push(id)
  } else {
    var page = List<TokenId>()
    page.reserve_exact(page_size)
    page.push(id)
    @pages.push(page)
  }
}

fn Waiting.insert(edit self, id: TokenId) {
  proved require @pages.last()?.last() is some(last) and not is_before(last, id.position, id.serial)
  claim every other: TokenId { @has(other) == (other == id or (old self).has(other)) }

  place = @find(id.position, id.serial)
  @insert_at(place, id)
  if @pages[place.page].size > page_size { @split(place.page) }
}

fn Waiting.insert_at(edit self, place: Place, id: TokenId) {
  proved require place.page < @pages.size and place.at < @pages[place.page].size
  proved require @divides(place, id.position)
  claim @pages.size == old @pages.size
  claim every other: TokenId { @has(other) == (other == id or (old self).has(other)) }

  @pages[place.page].insert(place.at, id)
}

fn Waiting.split(edit self, page: Size) {
  require page < @pages.size, @pages[page].size > page_size
  claim every id: TokenId { @has(id) == (old self).has(id) }

  @pages.insert(page + 1, @pages[page].split_off(page_size / 2))
}

// No id before the place has a later position, and none from there on has an earlier one.
spec fn Waiting.divides(self, place: Place, position: Size) -> Bool {
  every i, page in @pages {
    every at, id in page {
      if i < place.page or (i == place.page and at < place.at) {
        id.position <= position
      } else {
        id.position >= position
      }
    }
  }
}

pub fn Waiting.remove(edit self, id: TokenId) {
  claim every other: TokenId { other == id or @has(other) == (old self).has(other) }

  place = @find(id.position, id.serial)
  if @id_at(place) == id { _ = @remove_at(place) }
}

fn Waiting.remove_at(edit self, place: Place) -> TokenId {
  id = @pages[place.page].remove(place.at)
  if @pages[place.page].is_empty() { _ = @pages.remove(place.page) }
  id
}

// Of two positions that are equally near, the later wins, since code is mostly read forward.
// Tokens at one position go in the order that they were submitted.
pub fn Waiting.take_nearest(edit self, cursor: Size) -> TokenId? {
  claim if result is some(id) { (old self).has(id) }
  claim every other: TokenId { result == other or @has(other) == (old self).has(other) }
  claim every page in old @pages {
    every other in page {
      result is some(id) and (id.position - cursor).abs() <= (other.position - cursor).abs()
    }
  }

  if @is_empty() { return none }
  ahead = @find(cursor, 0)
  behind = @id_before(ahead) else return @remove_at(ahead)
  if @id_at(ahead) is some(id) and id.position - cursor <= cursor - behind.position {
    @remove_at(ahead)
  } else {
    @remove_at(@find(behind.position, 0))
  }
}

// The place of the first id that isn't before this position and serial number.
fn Waiting.find(self, position: Size, serial: Size) -> Place {
  claim @divides(result, position)

  page = @pages.partition_point(ids => is_before(ids[ids.size - 1], position, serial))
  at = @pages.get(page)?.partition_point(id => is_before(id, position, serial)) else 0
  Place { page, at }
}

fn is_before(id: TokenId, position: Size, serial: Size) -> Bool {
  (id.position, id.serial) < (position, serial)
}

fn Waiting.id_at(self, place: Place) -> TokenId? { @pages.get(place.page)?.get(place.at) }

fn Waiting.id_before(self, place: Place) -> TokenId? {
  if place.at > 0 { @pages[place.page][place.at - 1] } else { @pages.get(place.page - 1)?.last() }
}
