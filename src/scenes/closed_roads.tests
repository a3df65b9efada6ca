// The van is never on a closed road, under any of its entries, and the page lists the closures.
import server/scenarios { Behavior, CommandResult, Peers, checkpoint, set_peer_behavior }
import ../main { with_servers }
import ../page_reader { ending, plans, section }
import ../roads { Closure, Road }
import ./scene {
  Scene, Servers, e75, eight_to_eleven, january, march, nellim, road_969, sunday, today_utc,
}

with scenarios
with Peers = Servers {}

// Returns a reply that no Scene can give, in which the road to Inari ends with these fields.
fn written_reply(fields: Str) -> Behavior {
  to_inari = `{"name": "E75", "from": "Ivalo", "to": "Inari", ` + fields + `}`
  other = `{"name": "E75", "from": "Kiilopää", "to": "Ivalo", "minutes": 45, "closures": []}`
  Behavior { body: `{"roads": [` + "{to_inari}, {other}" + `]}` }
}

test "the evening's closures are asked for and listed, with the server's text made safe" {
  closures = [
    `{"from": "2027-03-01T06:00:00Z", "until": "2027-03-01T18:00:00Z", "reason": "over by then"}`,
    `{"from": "2027-02-01T00:00:00Z", "until": "2027-03-01T18:29:30Z", "reason": "snow\u001b"}`,
    `{"from": "2027-03-01T22:30:00+02:00"}`,
  ].join(",")
  with_servers(() => {
    set_peer_behavior("roads", written_reply(`"minutes": 35, "closures": [` + closures + `]`))
    since = checkpoint()
    expect march().run(eight_to_eleven).stdout.contains("""
      Closed roads
        20:00-20:30  E75, Ivalo to Inari  snow\u{fffd}
        from 22:30   E75, Ivalo to Inari
      """)
    [call] = since.outgoing_calls("GET /roads") else panic("the roads are asked for once")
    expect call.contains("from=2027-03-01T18") and call.contains("until=2027-03-01T21")
  })
}

test "roads are never taken to be open because the server's reply is missing or unsound" {
  backward = `{"from": "2027-03-02T00:00:00Z", "until": "2027-03-01T00:00:00Z"}`
  behavior = each(
    Behavior { response: :status(404) },
    Behavior { response: :status(503) },
    Behavior { body: "<html>" },
    written_reply(`"minutes": 35`),
    written_reply(`"minutes": 35, "closures": null`),
    written_reply(`"minutes": 0, "closures": []`),
    written_reply(`"minutes": 35, "closures": [` + backward + `]`),
  )
  with_servers(() => {
    set_peer_behavior("roads", behavior)
    result = march().run(eight_to_eleven)
    expect result.exit_code == 3 and result.stdout == ""
    expect result.stderr.contains("can't get the roads")
  })
}

test "the roads are asked about the whole of a long evening" {
  with_servers(() => {
    since = checkpoint()
    expect march().run("--date 2027-03-01 --leave 12:01 --back-by 11:59").exit_code == 0
    [call] = since.outgoing_calls("GET /roads") else panic("the roads are asked for once")
    expect call.contains("from=2027-03-01T10%3A01") and call.contains("until=2027-03-02T09%3A59")
  })
}

test "away from the base, the roads are asked about 12 more hours, as far as the year 9999" {
  (date, place, until) = each(
    ("2028-01-09", "Ivalo", "2028-01-09T21:50:00.000Z"),
    ("2028-01-09", "Inari", "2028-01-10T09:50:00.000Z"),
    ("9999-12-31", "Inari", "9999-12-31T23:59:59.999Z"),
  )
  with_servers(() => {
    result = january().run("--date {date} --leave 23:00 --back-by 23:50 --from {place}")
    expect result.exit_code == 1
    [call] = Peers.calls.filter(call => call.peer == "roads") else panic("there's one call")
    expect call.query["until"] == until
  })
}

test "the name of a place or a road can't put a control character on the page" {
  var scene = march()
  (base, stop, name) = ("\u{1b}Ivalo", "\u{1b}Inari", "E\u{1b}75")
  (scene.tour.base, scene.tour.stops[0].place) = (base, stop)
  scene.roads = [
    Road { ..e75, name, from: base, to: stop },
    Road { ..scene.roads[1], name, to: base },
  ]
  with_servers(() => {
    page = scene.run(eight_to_eleven).stdout
    expect page.contains("Fallback if \u{fffd}Inari") and not page.contains("\u{1b}")

    other = scene.run("{eight_to_eleven} --skip {stop}").stdout
    expect other.contains("Skipping \u{fffd}Inari") and not other.contains("\u{1b}")
  })
}

// ## A road that's listed twice

test "a road that's listed once each way is closed if either says so, and takes the longer time" {
  closure = Closure { from: today_utc("17:00"), until: today_utc("18:20") }
  back = Road { ..e75, from: "Inari", to: "Ivalo", minutes: 40, closures: [closure] }
  both_ways = if each(true, false) { [e75, back] } else { [back, e75] }
  scene = Scene { ..march(), roads: both_ways + [Road { ..e75, to: "Kiilopää", minutes: 90 }] }
  with_servers(() => {
    page = scene.run(eight_to_eleven).stdout
    expect page.contains("20:20-21:00  Drive to Inari")
    expect page.contains("22:20-23:00  Drive to Ivalo")
  })
}

test "a closure counts even if its entry has a stray space in the road's name" {
  var scene = march()
  closure = Closure { from: today_utc("17:00") }
  back = Road { ..e75, name: "E75 ", from: "Inari", to: "Ivalo", closures: [closure] }
  scene.roads.push(back)
  with_servers(() => {
    result = scene.run(eight_to_eleven)
    expect result.exit_code == 0 and not result.stdout.contains("Drive to Inari")
  })
}

// Plans an evening at Nellim, whose road is listed again from this end, and closed in that entry.
fn plan_with_closed_entry(name: Str, from: Str) -> CommandResult {
  var scene = january([nellim])
  closures: List<Closure> = [Closure { from: sunday("14:00") }]
  scene.roads.push(Road { ..road_969, name, from, to: "Ivalo", closures })
  scene.run("--date 2028-01-09 --leave 21:00 --back-by 01:30")
}

test "a closure counts even if its entry has an odd space or an invisible mark in the road's name" {
  name =
    each("road\u{a0}969", "road  969", "road969", "road 969\u{200e}", "ro\u{ad}ad 969", "road 968")
  with_servers(() => {
    result = plan_with_closed_entry(name, from: "Nellim")
    expect section(result, "Closed roads")[1..].map(line => line[0]) == ["from 21:00"]
    if name == "road 968" {
      expect result.exit_code == 0 and plans(result)[0].contains("22:00-00:35  Photograph")
    } else {
      expect result.exit_code == 1 and plans(result).is_empty()
    }
  })
}

test "entries whose ends differ in case share a closure, and each has its own line" {
  with_servers(() => {
    result = plan_with_closed_entry("road 969", from: "NELLIM")
    expect result.exit_code == 1 and ending(result) == """
      Closed roads
        from 21:00  road 969, Ivalo to Nellim
        from 21:00  road 969, NELLIM to Ivalo
      """
  })
}
