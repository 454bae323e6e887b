// How lists are sent in pages.
import server/http

type PageSize = Int where 1 <= it <= 200

// `from` is the previous page's `next`.
pub data PageWanted { from: Text = "", limit: PageSize = 50 }
pub PageWanted is http.Query

type ShortPageSize = Int where 1 <= it <= 20

// For a list whose items each take a preview, which reruns all of a gauge's open quotes.
pub data ShortPageWanted { from: Text = "", limit: ShortPageSize = 20 }
pub ShortPageWanted is http.Query
