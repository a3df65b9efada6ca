// The way home needs no clouds, so only the road server can keep the page from a guide who's away.
import random
import server/scenarios { Behavior, CommandResult, Peers, run_command, set_peer_behavior }
import ../fake_forecast { Fault }
import ../helpers { hours_of }
import ../main { with_servers }
import ../page_reader { ending, plans }
import ../random_night
import ../roads { Closure }
import ../route { Conditions, Start }
import ./scene { Servers, e75, january, monday, no_stops, no_way_back, old_road, out_at_inari }

with scenarios
with Peers = Servers {}

fn take_down(peer: Str) { set_peer_behavior(peer, Behavior { response: :status(503) }) }

test "with the forecast server down, a guide who's away still gets the way home" {
  with_servers(() => {
    take_down("forecast")
    from_base = january().run("--date 2028-01-10 --leave 00:40 --back-by 01:30")
    expect from_base.exit_code == 3 and from_base.stdout == ""
    expect from_base.stderr.starts_with("gap-in-the-clouds: can't get the forecast: ")
    expect january().run("--date 2028-01-10 --leave 00:40 --back-by 01:30 --from Ivalo")
      == from_base

    in_time = january().run("--date 2028-01-10 --leave 00:40 --back-by 01:30 {out_at_inari}")
    expect in_time.exit_code == 3 and in_time.stderr == from_base.stderr
    expect in_time.stdout == """
      From Inari, Mon 10 Jan 2028 00:40 EET, back at Ivalo by Mon 01:30 EET

      No forecast.

      No roads are closed.

      Way home
        00:40-00:50  Pack
        00:50-01:25  Drive to Ivalo by E75
        01:25        Back at Ivalo

      """

    late = january().run("--date 2028-01-10 --leave 00:46 --back-by 01:30 {out_at_inari}")
    expect late.exit_code == 4 and plans(late)[0].starts_with("Late way home: 1 min late\n")
    expect late.stderr == from_base.stderr + no_way_back("01:30: the earliest is 01:31")

    cut_off = january().closing([e75, old_road], Closure { from: monday("00:00") })
    stuck = cut_off.run("--date 2028-01-10 --leave 01:00 --back-by 01:30 --from Inari")
    expect stuck.exit_code == 4 and stuck.stderr == from_base.stderr + no_way_back("01:30")
    expect stuck.stdout.contains("\nNo forecast.\n\nClosed roads\n") and plans(stuck).is_empty()
  })
}

test "with the forecast server down, there's no page without the roads, or from a place on none" {
  with_servers(() => {
    take_down("forecast")
    lost = january().run("--date 2028-01-10 --leave 00:40 --back-by 01:30 --from Utsjoki")
    expect lost.exit_code == 2 and lost.stdout == "" and lost.stderr.contains("no road to Utsjoki")

    take_down("roads")
    result = january().run("--date 2028-01-10 --leave 00:40 --back-by 01:30 {out_at_inari}")
    expect result.exit_code == 3 and result.stdout == ""
    expect result.stderr.contains("can't get the roads")
  })
}

test "with both servers down, a guide who's away is only told about the roads" {
  with_servers(() => {
    take_down("forecast")
    take_down("roads")
    result = january().run("--date 2028-01-09 --leave 21:00 --back-by 01:30 --from Inari")
    expect result.exit_code == 3 and result.stdout == ""
    expect result.stderr.lines().size == 1 and result.stderr.contains("can't get the roads")
  })
}

// Returns the page with no line of skipped places, and no table.
fn without_forecast(usual: CommandResult) -> Text {
  "{usual.stdout.lines()[0]}\n\nNo forecast.\n\n{ending(usual)}\n"
}

test "whatever fails on the way, a guide who's away gets the usual page, or the way home if any" {
  options = "--date 2028-01-10 --leave 00:40 --back-by 01:30 {out_at_inari}"
  with_servers(() => {
    usual = january().run(options)
    home = without_forecast(january().run("{options} {no_stops}"))
    result = simulate(() => run_command("tour.json {options}"))
    if result.stderr.contains("can't get the forecast") {
      expect result.exit_code == 3 and result.stdout == home
    } else {
      expect result.stdout == if result.exit_code == 0 { usual.stdout } else { "" }
    }
  })
}

test "however the forecast fails, the page ends as it does when no photography fits" (seed: u64) {
  var rng = random.new(seed)
  var made_up = random_night.new(edit rng, is_brief: rng.below(2) == 0)
  Conditions { trip, skies, .. } = made_up.conditions
  (hours, faults) = (hours_of(skies).keys(), Fault.of_each_kind())
  hour = rng.choice(hours) else return
  start = Start { ..made_up.any_start(edit rng), skipped: [] }
  no_photography = Start { ..start, skipped: trip.stops.map(stop => stop.place) }
  with_servers(() => {
    usual = made_up.plan(no_photography)
    fault = faults[rng.below(faults.size)]
    made_up.runs[1].faults[(hour, :low)] = fault
    result = made_up.plan(start)

    // The HTTP client logs a line of its own when a call gets no reply.
    has_no_reply = fault is :too_slow | :status(0)
    messages =
      result.stderr.lines().filter(line => not (has_no_reply and line.starts_with("client: ")))
    expect messages[0].starts_with("gap-in-the-clouds: can't get the forecast: ")
    expect messages[1..] == if usual.exit_code == 4 { usual.stderr.lines() } else { [] }
    expect result.exit_code == if usual.exit_code == 4 { 4 } else { 3 }
    expect result.stdout == if start.place == "Ivalo" { "" } else { without_forecast(usual) }
  })
}
