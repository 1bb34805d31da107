// What every list reads from its query.
import server/http

// A cursor is the previous page's `next`, or this.
pub const first_page = ""

pub type PageSize = Int where 1 <= it <= 200
pub const default_size = 50

// A list that also has filters names these two fields in its own record. Holding this one as a
// `format.Flat` would work, but the query would then be read twice, which is slower.
pub data PageQuery is http.Query { cursor: Text = first_page, limit: PageSize = default_size }
