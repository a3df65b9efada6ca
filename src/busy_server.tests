// The ways in which a fake server puts a call off, and how the program should respond.
import time
import server/scenarios { FakeResponse }

// Answers this many calls in any second, and the rest with a 429. `delays_ms` is how long the first
// answers take.
pub data RateLimit {
  per_second: Int,
  retry_after: Int? = none,
  delays_ms: List<Int> = [],
  answered: List<Moment> = [],
}

pub fn RateLimit.apply(edit self, response: FakeResponse, now: Moment) -> FakeResponse {
  @answered.retain(at => now - at < 1s)
  if @answered.size >= @per_second { return refusal(@retry_after.map(seconds => "{seconds}")) }
  @answered.push(now)
  FakeResponse { ..response, delay_ms: @delays_ms.pop() else 0 }
}

fn refusal(retry_after: Text?) -> FakeResponse {
  wait = retry_after else return FakeResponse { status: 429 }
  FakeResponse { status: 429, headers: [("Retry-After", wait)] }
}

pub type Seconds = Int where 0 <= it <= 40

// Those that are busy are a 429, with a Retry-After that's absent, unreadable, a number or a date.
pub type Hiccup = error | stall | busy | busy_until_soon | busy_for(Seconds) | busy_until(Seconds)

pub fn Hiccup.response(self, now: Moment) -> FakeResponse {
  match self {
    :error => FakeResponse { status: 500 }
    :stall => FakeResponse { delay_ms: 11_000 }
    :busy => refusal(none)
    :busy_until_soon => refusal("soon")
    :busy_for(seconds) => refusal("{seconds}")
    :busy_until(seconds) => refusal(time.format_http(now.round_down(1s) + 1s * seconds))
  }
}

// Returns the earliest time for the next try, or none if this isn't a 429.
fn Hiccup.free_at(self, now: Moment) -> Moment? {
  match self {
    :error | :stall => none
    :busy | :busy_until_soon => now + 1s
    :busy_for(seconds) => now + 1s * seconds
    :busy_until(seconds) => max(now, now.round_down(1s) + 1s * seconds)
  }
}

// Checks the times of one call's tries, the first of which met these hiccups. A try may be a little
// late, or up to a second after a date, which has no fraction.
pub fn check_tries(hiccups: [Hiccup], tries: [Moment]) {
  expect tries.size <= hiccups.size + 1
  var failures = 0
  for i, hiccup in hiccups.first_items(tries.size) {
    next = tries.get(i + 1)
    earliest = hiccup.free_at(tries[i]) else {
      failures += 1
      expect (next is none) == (failures == 3)
      continue
    }

    latest = earliest + if hiccup is :busy_until(_) { 1150ms } else { 150ms }
    if next is some(at) {
      expect earliest <= at <= latest and at - tries[0] <= 30s + 10ms
    } else {
      expect latest - tries[0] > 30s
    }
  }
}
