// What every list reads from its query.
import server/http

pub type PageSize = Int where 1 <= it <= 200

// `cursor` is the previous page's `next`.
pub data Wanted is http.Query { cursor: Text = "", limit: PageSize = 50 }
