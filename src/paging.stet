// Every list is sent a page at a time. A page's `next` is the `from` of the one after it.
import json { Json }
import server/http
import server/store

pub type PageSize = Int where 1 <= it <= 200
pub data Wanted is http.Query { from: Text = "", limit: PageSize = 50 }

pub data Page<T> { items: List<T>, next: Text? }
pub Page<T: Json> is Json { writes_null = true }

pub fn Page.map<T, U: Owned>(self, convert: fn(T) -> U) -> Page<U> {
  Page { items: @items.map(convert), next: @next }
}

pub fn page_of<K: store.SavedKey, V: Copy + Owned, O: store.Order<K, V, store.InMemory>>(
  take rows: store.Iter<K, V, store.InMemory, O>,
  wanted: Wanted,
) -> Page<(K, V)> {
  page = rows.page(wanted.from, wanted.limit, (key, row) => (key, row))
  Page { items: page.items, next: page.next }
}
