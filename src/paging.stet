// What every list's route takes and returns.
import error
import json { Json }
import server/http
import server/store { Iter, Order, Place, SavedKey }

pub type PageSize = Int where 1 <= it <= 200

// `from` is the previous page's `next`.
pub data Wanted is http.Query { from: Text = "", limit: PageSize = 50 }

pub data Page<T> { items: List<T>, next: Text? }
pub Page<T: Json> is Json { writes_null = true }

// `to_item` returns none to leave a row out.
pub fn Wanted.page<K: SavedKey, V: Copy + Owned, In: Place<V>, O: Order<K, V, In>, Item: Owned, E>(
  self,
  take rows: Iter<K, V, In, O>,
  to_item: fn(K, V) -> Item? fails E,
) -> Page<Item> {
  // The store doesn't report a cursor that it can't use, but starts from the beginning, in either
  // direction. A real cursor leads to the first row only if there's no row behind it.
  if not @from.is_empty() {
    ahead = rows.page(@from, 1, (key, _) => key).items
    behind = rows.reversed().page(@from, 1, (key, _) => key).items
    if ahead == rows.limit(1).keys() and not behind.is_empty() {
      fail error.with_field(error.bad_request("it has to be a `next` from this list"), "from")
    }
  }

  page = rows.page(@from, @limit, to_item)
  Page { items: page.items, next: page.next }
}
