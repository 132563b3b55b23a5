// The tokens that haven't been started. They're kept in order of position and not of distance, so
// moving the cursor costs nothing.
import ./orders { TokenId }

// A sorted list that's cut into pages, so that a change moves only a few ids. No page is empty.
// Tokens mostly come in order and leave from one place, and then this is several times as fast as a
// SortedMap.
pub type Waiting { pages: List<List<TokenId>> = [] }

const page_size = 128

// An id's place in the list. Past the last id, it's the start of a page that doesn't exist.
data Place { page: Size, at: Size }

pub fn Waiting.new() -> Waiting { Waiting {} }

pub fn Waiting.is_empty(self) -> Bool { @pages.is_empty() }

pub fn Waiting.add(edit self, id: TokenId) {
  if @pages.last()?.last() is some(last) and not is_before(last, id.position, id.serial) {
    @insert(@find(id.position, id.serial), id)
  } else if edit @pages.last() is some(page) and page.size < page_size {
    page.push(id)
  } else {
    var page = List<TokenId>()
    page.reserve_exact(page_size)
    page.push(id)
    @pages.push(page)
  }
}

fn Waiting.insert(edit self, place: Place, id: TokenId) {
  edit page = @pages[place.page]
  page.insert(place.at, id)
  if page.size > page_size { @pages.insert(place.page + 1, page.split_off(page_size / 2)) }
}

pub fn Waiting.remove(edit self, id: TokenId) {
  place = @find(id.position, id.serial)
  if @id_at(place) == id { _ = @remove_at(place) }
}

fn Waiting.remove_at(edit self, place: Place) -> TokenId {
  id = @pages[place.page].remove(place.at)
  if @pages[place.page].is_empty() { _ = @pages.remove(place.page) }
  id
}

// Of two positions that are equally near, the later wins, since code is mostly read forward.
// Tokens at one position go in the order that they were submitted.
pub fn Waiting.take_nearest(edit self, cursor: Size) -> TokenId? {
  if @is_empty() { return none }
  ahead = @find(cursor, 0)
  behind = @id_before(ahead) else return @remove_at(ahead)
  if @id_at(ahead) is some(id) and id.position - cursor <= cursor - behind.position {
    @remove_at(ahead)
  } else {
    @remove_at(@find(behind.position, 0))
  }
}

// The place of the first id that isn't before this position and serial number.
fn Waiting.find(self, position: Size, serial: Size) -> Place {
  page = @pages.partition_point(ids => is_before(ids[ids.size - 1], position, serial))
  at = @pages.get(page)?.partition_point(id => is_before(id, position, serial)) else 0
  Place { page, at }
}

fn is_before(id: TokenId, position: Size, serial: Size) -> Bool {
  (id.position, id.serial) < (position, serial)
}

fn Waiting.id_at(self, place: Place) -> TokenId? { @pages.get(place.page)?.get(place.at) }

fn Waiting.id_before(self, place: Place) -> TokenId? {
  if place.at > 0 { @pages[place.page][place.at - 1] } else { @pages.get(place.page - 1)?.last() }
}
