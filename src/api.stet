// What the routes have in common.
import server/http
import server/owned

pub type Name = Text
  where 1 <= it.char_count() <= 200 and not it.is_blank(),
    "must have 1 to 200 characters, and can't be blank"

// Reads a list's `after` and `limit` from the query string.
pub type Paging = owned.Wanted<100>

// For a route that reads taps back. Its work grows with what's saved, and a caller can't always ask
// for less, so it's bounded by time and memory. It should still share its core during long steps.
pub fn long_read() -> http.Options { http.Options { time_limit: 5m, cpu: 60s } }
