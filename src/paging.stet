// How every list is asked for and sent.
import json { Json }
import server/http

pub type PageSize = Int where 1 <= it <= 200
pub data Paging { cursor: Text = "", limit: PageSize = 50 }
pub Paging is http.Query

// `next` is the cursor for the following page, if there is one.
pub data Page<T> { items: List<T>, next: Text? }
pub Page<T: Json> is Json { writes_null = true }
