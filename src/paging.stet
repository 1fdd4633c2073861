// The families and the promotions are listed a page at a time.
import server/http

pub const page_size = 200

// `cursor` is the `next` of the page before, and is left out for the first.
pub data PageQuery is http.Query { cursor: Text = "" }
