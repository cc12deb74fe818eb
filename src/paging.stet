// How lists are asked for and sent. A preview has pages of its own.
import json { Json }
import server/http
import server/store

pub type PageSize = Int where 1 <= it <= 200

// `from` is the previous page's `next`.
pub data Wanted is http.Query { from: Text = "", limit: PageSize = 50 }

pub data Page<T> { items: List<T>, next: Text? }
pub Page<T: Json> is Json { writes_null = true }

pub fn of<T: Owned>(take page: store.Page<T>) -> Page<T> {
  Page { items: page.items, next: page.next }
}

// For a list whose items aren't a table's rows. `rest` begins where the previous page ended.
pub fn cut<T: Owned>(take rest: List<T>, limit: PageSize, cursor_after: fn(T) -> Text) -> Page<T> {
  next: Text? = if rest.size > limit { cursor_after(rest[limit - 1]) } else { none }
  rest.truncate(limit)
  Page { items: rest, next }
}
