// How a caller asks for one page of a list. `from` is the last page's `next`.
import server/http

pub type PageSize = Int where 1 <= it <= 1_000
pub data Paging is http.Query { from: Text = "", limit: PageSize = 100 }

// A report's pages are shorter, since each failure takes a diagnosis. This isn't one generic type
// with the above, because a refusal would then no longer say what the limit is.
pub type ReportPageSize = Int where 1 <= it <= 100
pub data ReportPaging is http.Query { from: Text = "", limit: ReportPageSize = 100 }
