// A long list is sent a page at a time. A page's `next` is the following page's `from`.
import json { Json }
import server/http

type PageSize = Int where 1 <= it <= 200
pub data Paging is http.Query { from: Text = "", limit: PageSize = 50 }

pub data Page<T> { items: List<T>, next: Text? }
pub Page<T: Json> is Json { writes_null = true }
