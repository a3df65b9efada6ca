// When a call is tried again, and when it's given up.
import random
import server/scenarios { Behavior, Peers, checkpoint, run_command, set_peer_behavior }
import ../busy_server { Hiccup, RateLimit }
import ../fake_forecast { FakeRun }
import ../main { with_servers }
import ../page_reader { row }
import ../roads { Closure }
import ../sight { Layer }
import ./scene {
  Servers, all_evening, e75, eight_to_eleven, eight_to_nine, march, on_every_grid, run_at,
  seven_to_ten, today_utc, two_runs,
}

with scenarios
with Peers = Servers {}

test "a grid from another run than the one that was asked for is refused" {
  with_servers(() => {
    body = `{"run": "2027-03-01T06:00:00Z", "hour": "2027-03-01T18:00:00Z", "layer": "low", "south": 0, "west": 0, "latitude_step": 90, "longitude_step": 90, "cover": [[0]]}`
    set_peer_behavior("forecast", Behavior { path: "/clouds", body })
    result = march().run(eight_to_eleven)
    expect result.exit_code == 3 and result.stdout == "" and result.stderr.contains("another grid")
  })
}

test "a forecast server that's failing isn't taken for one that hasn't published yet" {
  with_servers(() => {
    set_peer_behavior("forecast", Behavior {
      path: each("/runs", "/clouds"),
      response: :status(503),
    })

    result = march().run(eight_to_eleven)
    expect result.exit_code == 3 and result.stdout == ""
    expect result.stderr.contains("can't get the forecast")
  })
}

test "only a 404 says that a grid isn't published" {
  with_servers(() => {
    status = each(204, 301, 400, 401, 403, 410, 429, 500)
    set_peer_behavior("forecast", Behavior { path: "/clouds", response: :status(status) })
    result = march().run(eight_to_eleven)
    expect result.exit_code == 3 and result.stdout == ""
  })
}

test "one 500 among the grids doesn't cost the guide the plan" {
  var scene = march()
  with_servers(() => {
    usual = scene.run(eight_to_eleven)
    usual_calls = Peers.calls.size
    scene.hiccups["clouds"] = [:error]
    expect scene.run(eight_to_eleven) == usual and usual.exit_code == 0
    expect Peers.calls.size == 2 * usual_calls + 1
  })
}

test "short of a 429, a call is tried three times if its failure may pass, and otherwise once" {
  (peer, path) = each(("forecast", "/runs"), ("forecast", "/clouds"), ("roads", "/roads"))
  passing = List.filled_by(100, i => 500 + i) + [408]
  status = each(passing + [400, 401, 403, 410])
  with_servers(() => {
    set_peer_behavior(peer, Behavior { path, response: :status(status) })
    since = checkpoint()
    expect march().run(eight_to_nine).exit_code == 3
    expect since.outgoing_calls("GET {path}").size == if passing.has(status) { 3 } else { 1 }
  })
}

test "a call that gets no reply is tried three times" {
  (peer, path) = each(("forecast", "/runs"), ("forecast", "/clouds"), ("roads", "/roads"))
  with_servers(() => {
    set_peer_behavior(peer, Behavior { path, response: each(:drop, :stall) })
    since = checkpoint()
    expect march().run(eight_to_nine).exit_code == 3
    expect since.outgoing_calls("GET {path}").size == 3
  })
}

test "whatever fails on the way, the plan is the usual one or there's none" {
  closure = Closure { from: today_utc("18:00"), until: today_utc("18:10") }
  var scene = march().closing([e75], closure)
  unpublished: List<(Moment, Layer)> = [(today_utc("19:00"), :high)]
  scene.runs.push(FakeRun { ..run_at("06:00"), cover: [20, 0, 0], unpublished })
  with_servers(() => {
    usual = scene.run(eight_to_eleven)
    expect usual.exit_code == 0
    result = simulate(() => run_command("tour.json {eight_to_eleven}"))
    expect result.stdout == if result.exit_code == 0 { usual.stdout } else { "" }
  })
}

// ## Busy servers

test "a server that takes three calls a second gives the same page as one with no limit" {
  var scene = two_runs(20, older_by: 6h)
  with_servers(() => {
    usual = scene.run(seven_to_ten)
    scene.limit = RateLimit { per_second: 3 }
    expect scene.run(seven_to_ten) == usual and usual.exit_code == 0
  })
}

test "a server that always asks for four seconds is tried eight times" {
  scene = two_runs(20, older_by: 6h)
  with_servers(() => {
    headers: List<(Text, Text)> = [("Retry-After", "4")]
    set_peer_behavior("forecast", Behavior { response: :status(429), headers })
    since = checkpoint()
    expect scene.run(seven_to_ten).exit_code == 3
    calls = since.outgoing_calls("GET /runs")
    expect calls.map(call => (call.at - calls[0].at) / 1000) == [0, 4, 8, 12, 16, 20, 24, 28]
  })
}

type Hiccups = List<Hiccup> where it.size <= 12

// Runs a command in which one call meets these hiccups, and checks when it's tried and given up.
fn check_tries(path: Str, hiccups: [Hiccup]) {
  var scene = march()
  scene.hiccups[path] = copy hiccups
  result = scene.run(eight_to_nine)
  calls = Peers.calls.filter(call => call.route[1] == path)
  tries = calls.filter(call => call.query == calls[0].query).map(call => call.at)
  busy_server.check_tries(hiccups, tries)

  // This evening is too short for a route.
  expect result.exit_code == if tries.size > hiccups.size { 1 } else { 3 }
}

test "a call waits out each 429 for up to 30 seconds, and keeps its three tries" (
  hiccups: Hiccups,
) {
  with_servers(() => check_tries(each("runs", "clouds", "roads"), hiccups))
}

test "the three tries and the 30 seconds are counted across all of a call's failures" {
  hiccups: List<Hiccup> = each(
    List.filled(29, Hiccup.busy),
    List.filled(40, Hiccup.busy),
    List.filled(400, Hiccup.busy_for(0)),
    [:error, :busy, :busy, :error, :busy, :busy],
    [:error, :busy, :error, :busy, :error],
    [:busy_for(29), :stall, :stall],
    [:stall, :stall, :busy_for(9)],
    [:stall, :stall, :busy_for(11)],
    [:busy_for(20), :error, :busy_for(20)],
    [:busy_for(31)],
  )
  with_servers(() => check_tries(each("runs", "clouds", "roads"), hiccups))
}

test "no hour of a long night is crowded out of a busy server by the others" (seed: u64) {
  var rng = random.new(seed)
  var scene = two_runs(20, older_by: 6h)
  [newest, oldest] = scene.runs else panic("there are two")
  scene.runs = [newest, FakeRun { ..newest, issued: newest.issued - 3h }, oldest]
  night = "--date 2028-01-09 --leave 16:00 --back-by 08:00"
  with_servers(() => {
    usual = scene.run(night)
    scene.limit = RateLimit {
      per_second: 1 + rng.below(3),
      retry_after: if rng.below(2) == 0 { none } else { 1 + rng.below(2) },
      delays_ms: List.filled_by(20, _ => rng.below(if rng.below(4) == 0 { 900 } else { 10 })),
    }

    expect scene.run(night) == usual and usual.exit_code == 0
  })
}

test "an older run that's always refused holds up the plan just once, and is passed over" {
  var scene = two_runs(20, older_by: 6h)
  scene.runs[1].faults = on_every_grid(:status(429))
  with_servers(() => {
    start = Clock.now()
    expect row(scene.run(seven_to_ten), "Inari") == all_evening("80% L")
      and Clock.now() - start < 31s
  })
}

test "servers that never refuse aren't waited for" {
  scene = two_runs(20, older_by: 6h)
  with_servers(() => {
    start = Clock.now()
    expect scene.run(seven_to_ten).exit_code == 0 and Clock.now() - start < 50ms
  })
}
