// Sending a list a page at a time. The store would take a damaged cursor for the start of the list,
// so each one that's given out ends in a checksum of its route and its place in the list.
import codec
import crc
import error
import server/http { Request }
import server/store { Page }

pub type PageSize = Int where 1 <= it <= 200
pub data Paging is http.Query { cursor: Text = "", limit: PageSize = 50 }

// A Paging that has been checked. `place` is where the page before ended, or "" for the first page.
pub type Pager { route: Text, place: Text, limit: PageSize }

// Fails with 400 unless the cursor is empty, or is one that this route gave.
pub fn Pager.new(request: Request, paging: Paging) -> Pager {
  (place, _) = paging.cursor.cut_last('.')
  pager = Pager { route: request.route(), place, limit: paging.limit }
  if not paging.cursor.is_empty() and paging.cursor != pager.cursor_at(place) {
    fail error.with_field(error.bad_request("isn't one that this list gave"), "cursor")
  }

  pager
}

// The same pager, for a page of at most that many items.
pub fn Pager.at_most(self, items: Int) -> Pager { Pager { ..self, limit: min(@limit, items) } }

// `read_page` is given the place to start after and the limit. The `next` that it returns is a
// place too, which has to be fit for a URL, and this turns it into a cursor.
pub fn Pager.page<Item: Owned, E>(
  self,
  read_page: fn(Str, PageSize) -> Page<Item> fails E,
) -> Page<Item> {
  var found = read_page(@place, @limit)
  found.next = found.next.map(place => @cursor_at(place))
  found
}

fn Pager.cursor_at(self, place: Str) -> Text {
  "{place}.{codec.hex(crc.crc32(0, "{@route} {place}").be_bytes())}"
}
