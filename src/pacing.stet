// Limits how fast lines are run, so that players can't flood a rival's outbox and get them
// disconnected.
import rate_limit
import ./crab { max_players }

pub const max_line_size = 1000
pub const line_rate: rate_limit.BucketLimit = rate_limit.BucketLimit { n: 10, per: 1s, burst: 30 }

// A client that falls further behind than this is disconnected. It's enough for a burst from every
// seat at once, and most of a second more.
pub const max_outbox_size: Int = max_players * (line_rate.burst + line_rate.n) * max_line_size
