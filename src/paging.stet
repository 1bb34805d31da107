// What every list reads from its query. One that also has filters holds this as a `Flat` field.
import server/http

type PageSize = Int where 1 <= it <= 200

// `cursor` is the previous page's `next`.
pub data PageQuery is http.Query { cursor: Text = "", limit: PageSize = 50 }
