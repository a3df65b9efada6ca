// The evening goes by the tour's clock, and one that's under way is never swapped for the next.
import random
import time
import zone
import server/scenarios { Behavior, PeerResponse, Peers, checkpoint, set_peer_behavior, wait }
import ../helpers { utc }
import ../main { with_servers }
import ../page_reader { plans, row, section }
import ../roads { Closure }
import ./scene { Scene, Servers, e75, january, march, monday, today_utc }

with scenarios
with Peers = Servers {}

test "every time that's given or printed is on the tour's clock" {
  // Each of these evenings is from 18:00 to 21:00 in UTC.
  (time_zone, label, times) = each(
    ("Europe/Helsinki", "EET", ["20:00", "20:10", "20:45", "23:00", "02:00"]),
    ("Europe/Stockholm", "CET", ["19:00", "19:10", "19:45", "22:00", "01:00"]),
    ("Europe/Oslo", "CET", ["19:00", "19:10", "19:45", "22:00", "01:00"]),
    ("Europe/Moscow", "MSK", ["21:00", "21:10", "21:45", "00:00", "03:00"]),
    ("Atlantic/Reykjavik", "GMT", ["18:00", "18:10", "18:45", "21:00", "00:00"]),
    ("America/St_Johns", "NST", ["14:30", "14:40", "15:15", "17:30", "20:30"]),
  )
  [leave, reopens, arrival, back_by, issued] = times
  closure = Closure { from: today_utc("17:00"), until: today_utc("18:10") }
  var scene = march().closing([e75], closure)
  scene.tour.time_zone = time_zone
  with_servers(() => {
    since = checkpoint()
    result = scene.run("--leave {leave} --back-by {back_by}")
    [call] = since.outgoing_calls("GET /roads") else panic("the roads are asked for once")
    expect call.contains("from=2027-03-01T18%3A00") and call.contains("until=2027-03-01T21%3A00")

    expect result.stdout.starts_with("From Ivalo, Mon 1 Mar 2027 {leave} {label}, back by ")
    expect result.stdout.contains(" {back_by} {label}\n")
    expect row(result, "Forecast run").ends_with(issued)
    expect result.stdout.contains("{leave}-{reopens}  E75, Ivalo to Inari")
    expect result.stdout.contains("{reopens}-{arrival}  Drive to Inari")
    expect result.stdout.contains("{back_by}        Back at Ivalo")
  })
}

test "today is the day on the tour's clock, even when it's another day in UTC" {
  (time_zone, now, back_by, expected) = each(
    ("Europe/Helsinki", "2027-03-01T22:30", "23:00", "Tue 2 Mar 2027 20:00 EET"),
    ("Europe/Helsinki", "2027-03-01T22:30", "02:00", "Tue 2 Mar 2027 00:31 EET"),
    ("Europe/Stockholm", "2027-03-01T22:30", "02:00", "Mon 1 Mar 2027 23:31 CET"),
    ("Europe/Stockholm", "2027-03-01T23:30", "23:00", "Tue 2 Mar 2027 20:00 CET"),
    ("Europe/Stockholm", "2027-03-01T23:30", "02:00", "Tue 2 Mar 2027 00:31 CET"),
    ("America/Nuuk", "2027-03-02T00:30", "23:00", "Mon 1 Mar 2027 22:31 -02"),
    ("America/Nuuk", "2027-03-02T00:30", "02:00", "Mon 1 Mar 2027 22:31 -02"),
  )
  var scene = march()
  scene.tour.time_zone = time_zone
  with_servers(() => {
    wait(utc(now) + 10s - Clock.now())
    result = scene.run("--leave 20:00 --back-by {back_by}")
    expect result.stdout.starts_with("From Ivalo, {expected}, back by")
  })
}

test "a --back-by that the clocks skip is the moment when they skip it" {
  back_by = each("03:00", "03:30")
  var scene = january()
  scene.runs[0].last_hour = utc("2028-03-27T00:00")
  with_servers(() => {
    [early, in_time, late] = ["01:30", "02:10", "02:26"].map(leave => {
      options = "--date 2028-03-26 --leave {leave} --from Inari"
      result = scene.run("{options} --back-by {back_by}")
      expect result == scene.run("{options} --back-by 04:00")
      result
    }) else panic("there are three")

    expect early.exit_code == 0 and plans(early)[0].contains("01:45 EET-02:15 EET   Photograph")
    expect early.stdout.lines()[0].ends_with("back at Ivalo by Sun 04:00 EEST")
    expect in_time.exit_code == 1
    expect section(in_time, "Way home")[2] == ["02:45 EET", "Back at Ivalo"]
    expect late.exit_code == 4 and plans(late)[0].starts_with("Late way home: 1 min late\n")
    expect section(late, "Late way home")[2] == ["04:01 EEST", "Back at Ivalo"]
  })
}

// ## With no --date

test "after midnight, the plan is for the rest of tonight" {
  (date, times) = each(
    ("", "00:30 EET, back by Mon 03:00 EET"),
    (" --date 2028-01-10", "19:00 EET, back by Tue 03:00 EET"),
  )
  with_servers(() => {
    wait(utc("2028-01-09T22:29") + 30s - Clock.now())
    result = january().run("--leave 19:00 --back-by 03:00{date}")
    expect result.stdout.starts_with("From Ivalo, Mon 10 Jan 2028 {times}\n")
  })
}

test "tonight lasts until --back-by, even with no whole minute left" {
  with_servers(() => {
    wait(utc("2028-01-10T00:59") + 30s - Clock.now())
    late = january().run("--leave 19:00 --back-by 03:00")
    expect late.exit_code == 2 and late.stderr.contains("no time is left")

    wait(utc("2028-01-10T01:00") - Clock.now())
    next = january().run("--leave 19:00 --back-by 03:00").stdout
    expect next.starts_with("From Ivalo, Mon 10 Jan 2028 19:00 EET, back by Tue 03:00 EET\n")
  })
}

test "with no date, the plan is for the evening that's under way, or else today's" (seed: u64) {
  var rng = random.new(seed)
  zones = [("Europe/Helsinki", 2h), ("Asia/Tokyo", 9h), ("America/Anchorage", -9h)]
  (time_zone, offset) = zones[rng.below(3)]

  // These are as the tour's clock shows them. Now is often near midnight or an end of the evening.
  midnight = utc("2028-01-01T00:00")
  leave = midnight + 1m * rng.below(1440)
  length = 1m * (1 + rng.below(1439))
  marks = [midnight, leave, leave + length, midnight + 1m * rng.below(1440)]
  now = marks[rng.below(4)] + 1m * (rng.below(5) - 2) + 1s * (1 + rng.below(58))

  starts = List.filled_by(5, i => leave + 24h * (i - 2))
  under_way = starts.first_where(start => start <= now < start + length)
  todays = starts.first_where(start => time.date(start) == time.date(now))
  start = (under_way else todays) else panic("every day has an evening")
  (from, until) = (max(start, now.round_up(1m)), start + length)

  var scene = Scene { ..march(), runs: [] }
  scene.tour.time_zone = time_zone
  scene.tour.stops[0].latitude = 85.0  // This far north, it's dark all day.
  with_servers(() => {
    wait(now - offset - Clock.now())
    times = "--leave {zone.format("%H:%M", leave)} --back-by {zone.format("%H:%M", until)}"
    result = scene.run("{times}")
    if from < until {
      expect result.stdout.starts_with(zone.format("From Ivalo, %a %-d %b %Y %H:%M ", from))
      expect result.stdout.contains(zone.format(", back by %a %H:%M ", until))
    } else {
      expect result.exit_code == 2 and result.stderr.contains("no time is left")
    }
  })
}

test "with --from, an evening that's still to come needs a --date" {
  now = each(
    utc("2028-01-09T23:30"),
    utc("2028-01-09T23:40"),
    utc("2028-01-10T16:59"),
    utc("2028-01-10T16:59") + 59s,
  )
  options = "--leave 19:00 --back-by 01:30 --from {each("Inari", "Ivalo")}"
  with_servers(() => {
    wait(now - Clock.now())
    result = january().run(options)
    expect result.exit_code == 2 and result.stdout == "" and result.stderr.contains("--date")
    expect january().run("{options} --date 2028-01-10").exit_code == 0
  })
}

test "with --from, a --leave that has only just passed needs no --date" {
  (leave, seconds) = each(("19:00", 0), ("19:00:20", 20))
  with_servers(() => {
    wait(utc("2028-01-10T17:00") + 1s * seconds - Clock.now())
    result = january().run("--leave {leave} --back-by 01:30 --from Inari")
    expect result.exit_code == 0 and result.stdout.starts_with("From Inari, Mon 10 Jan 2028 19:01")
  })
}

// ## Time that has passed

test "after midnight, a plan from the roadside starts at the next whole minute" {
  with_servers(() => {
    wait(utc("2028-01-09T22:29") + 30s - Clock.now())
    result = january().run("--leave 19:00 --back-by 01:30 --from Inari")
    expect result.stdout.lines()[0]
      == "From Inari, Mon 10 Jan 2028 00:30 EET, back at Ivalo by Mon 01:30 EET"
    expect plans(result)
      == ["Way home\n  00:30-01:05  Drive to Ivalo by E75\n  01:05        Back at Ivalo"]
  })
}

test "a route never leaves before the slow servers have answered" {
  with_servers(() => {
    wait(10h - 5s)  // It's now just before 21:00.
    set_peer_behavior("roads", Behavior { delay: 8s })
    result = march().run("--leave 20:00 --back-by 23:30")
    expect result.stdout.contains("21:01-21:36  Drive to Inari")
  })
}

test "if the evening runs out while a server is slow or failing, no time is left" {
  (peer, response) =
    each(("roads", PeerResponse.slow(8s)), ("forecast", :slow(8s)), ("forecast", :stall))
  with_servers(() => {
    wait(monday("01:29") - 5s - Clock.now())
    set_peer_behavior(peer, Behavior { response })
    result = january().run("--leave 21:00 --back-by 01:30 --from Inari")
    expect result.exit_code == 2 and result.stdout == ""
    expect result.stderr.ends_with("gap-in-the-clouds: no time is left before --back-by\n")
    expect not result.stderr.contains("can't get")
  })
}
