// How much memory the broker may use. A tenant's backlog and its unread listings each get a part.
import runtime

// For a runtime that doesn't say how much there is, as in a test.
pub const assumed_limit = 4 << 30

pub fn limit() -> Size { runtime.read(:memory_limit) else assumed_limit }
