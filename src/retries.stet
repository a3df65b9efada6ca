// When a call to either server is made again. Each call only reads, so that's always safe.
import web

// Any 5xx may pass, and so may a 408 or a 429. A call that gets no reply is repeated too.
pub fn policy() -> web.Retry {
  web.Retry { max_attempts: 3, statuses: List.filled_by(100, i => u16(500 + i)) + [408, 429] }
}
