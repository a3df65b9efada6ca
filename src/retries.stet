// When a call to either server is made again. Each call only reads, so that's always safe.
import error
import json { Json }
import tasks
import web

// A 429 is only waited out if the next try would come this soon after the call's first.
const patience = 30s
const usual_wait = 1s

// Without it, "Retry-After: 0" would flood a server that's already busy.
const least_wait = 100ms

// Any 5xx may pass, and so may a 408. A call whose reply is lost or breaks off is repeated too.
fn policy() -> web.Retry {
  statuses: List<u16> = List.filled_by(100, i => u16(500 + i)) + [408]
  web.Retry { max_attempts: 3, statuses, retry_truncated: true }
}

pub type Client { name: Text, api: web.Client }

pub fn Client.new(take name: Text, take site: web.Site) -> Client {
  Client { name, api: web.Client { site } }
}

// Like web.Client's, except that a 429 doesn't use up a try.
pub fn Client.get_json<T: Json + Owned>(self, path: Url) -> T {
  // `truncate_body` keeps the Retry-After of a 429 whose body breaks off.
  call = web.Request {
    headers: [("accept", "application/json")],
    decompress: true,
    allow_close_delimited: true,
    truncate_body: true,
  }

  _ = hold_ended.wait_until(forever, () => not Holds.has(@name))
  first_try = Clock.monotonic()
  sent = web.with_retries(call, policy(), () => @send_when_free(path, call, first_try))
  response = sent.require_success(call)
  if response.truncated { fail error.other("the response was too large") }
  response.parse_json<T>()
}

// Only returns a 429 if it can't be waited out.
fn Client.send_when_free(
  self,
  path: Url,
  call: web.Request,
  first_try: MonotonicTime,
) -> web.SendResult {
  var hold: Hold? = none
  loop {
    sent = @api.send(path, call)
    if sent.status() != 429 { return sent }
    asked = if sent is :response(refusal) { refusal.retry_after(Clock.now()) } else { none }
    wait = max(asked else usual_wait, least_wait)
    delay = Clock.monotonic() + wait - first_try
    if delay > patience { return sent }
    if delay > hold_after and hold is none { hold = Holds.add(@name) }
    if tasks.sleep(wait) is not :woke { return :canceled(none) }
  }
}

// Several hours are fetched at once, and the others' calls could use up a server's allowance just
// before each of one call's tries. So a call that has been put off for this long holds back new
// calls to that server. It doesn't do so at once, in case the server refuses only that call.
const hold_after = 10s
const hold_ended = tasks.Notify.new()

unique type Hold { server: Text } cleanup Holds.release(server)

shared port Holds = HoldCounts { add, release, has }
default Holds = HoldCounts {}

type HoldCounts { by_server: Map<Text, Int> = Map() }

fn HoldCounts.add(edit self, server: Str) -> Hold {
  @by_server.increment(server)
  Hold { server }
}

fn HoldCounts.release(edit self, server: Str) {
  @by_server[server] -= 1
  hold_ended.wake_all()
}

fn HoldCounts.has(self, server: Str) -> Bool { (@by_server.get(server) else 0) > 0 }
