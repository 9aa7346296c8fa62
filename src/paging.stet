// How a list is asked for a page at a time.
//
// A cursor holds a place in a list's order. Callers keep cursors across restarts and builds, so the
// JSON of a place mustn't change. A list that's a plain walk of a table has the store's cursors.
import codec
import json { Json }
import server/http

pub type PageSize = Int where 1 <= it <= 100

// `from` is the last page's `next`. Any text that isn't the list's own cursor gives the first page.
pub data PageWanted { from: Text = "", limit: PageSize = 20 }
pub PageWanted is http.Query

pub fn write_cursor<Place: Json>(place: Place) -> Text { codec.base64_url(json.encode(place)) }

// Anyone can write a cursor, so the caller still has to check that the place is in its own list.
pub fn read_cursor<Place: Json + Owned>(cursor: Str) -> Place? {
  encoded = try codec.from_base64_exact(cursor, codec.base64_url_safe)
  json.try_decode<Place>(try encoded.utf8())
}
