// The limits and the inputs that several routes share.
import server/http

// For any route that takes a condition or a plan, which may name every model one by one.
pub const max_body = 1 << 20

// For a route that goes through the whole list as it saves. A large edit to the largest list takes
// a second or two, and many changes to a line that differs in every model take longer.
pub const slow_write_limits = http.Options { max_body, cpu: 20s }

pub type Note = Text where it.size <= 2_000, "must be at most 2,000 bytes"

pub type PageSize = Int where 1 <= it <= 200
pub data PageWanted is http.Query { from: Text = "", limit: PageSize = 200 }
