// How a client asks for one page of a list.
import server/http

pub type PageSize = Int where 1 <= it <= 200

// `from` is the `next` of the page before.
pub data Cursor is http.Query { from: Text = "", limit: PageSize = 50 }

// A page ends with the item that takes it past this size, so that long items can still be sent.
pub const page_bytes = 16 << 20
