// These tests run the real main against fake servers, on a simulated network and clock. Each test
// begins on 2027-03-01 at 11:00 in Finland, which is two hours ahead of UTC.
import json
import random
import time
import zone
import server/scenarios {
  Behavior, CommandResult, FakeResponse, PeerRequest, Peers, checkpoint, peer_address, run_command,
  set_peer, set_peer_behavior, wait, write_file,
}
import ./busy_server { Hiccup, RateLimit }
import ./fake_forecast { FakeRun, Fault, Patch }
import ./helpers { at_base, utc }
import ./page_reader { Reader, ending, plans, row, section }
import ./random_night { Night }

with scenarios

fn today(time_of_day: Str) -> Moment { utc("2027-03-01T{time_of_day}") }

fn run_at(issued: Str) -> FakeRun { FakeRun { issued: today(issued), last_hour: today("23:00") } }

const road_list: Str = """
  \{"roads": [
    \{"name": "E75", "from": "Ivalo", "to": "Inari", "minutes": 35, "closures": [CLOSURES]\},
    \{"name": "E75", "from": "Kiilopää", "to": "Ivalo", "minutes": 45, "closures": []\}
  ]\}
  """

// `closures` is the JSON for those of the road to Inari. `hiccups` has the replies to the next
// calls for a path, such as "clouds". `limit` only applies to the forecast server. `network`
// replaces the usual roads, and is served with just the closures in the time that's asked about.
shared type Servers {
  runs: List<FakeRun>,
  closures: Text = "",
  network: List<Road>? = none,
  hiccups: Map<Text, List<Hiccup>> = Map(),
  limit: RateLimit? = none,
  calls: List<PeerRequest> = [],
}

Servers is Peers {
  fn respond(edit self, request: PeerRequest) -> FakeResponse {
    @calls.push(request)
    if edit @hiccups.get(request.route[1]) is some(next) and not next.is_empty() {
      return next.remove(0).response(request.at)
    }

    if request.peer == "forecast" {
      response = fake_forecast.respond(@runs, request)
      return if edit @limit is some(limit) { limit.apply(response, request.at) } else { response }
    }

    expect request.route == ["GET", "roads"]
    network = @network else return FakeResponse { body: road_list.replace("CLOSURES", @closures) }
    (from, until) = (asked_time(request, "from"), asked_time(request, "until"))
    known = network.map(road => Road {
      ..road,
      closures: road.closures.filter(closure => closure.overlaps(from, until)),
    })

    FakeResponse { body: roads_reply(known) }
  }
}

fn asked_time(request: PeerRequest, name: Str) -> Moment {
  time.parse(request.query[name]) else panic("not a time")
}

with Peers = Servers { runs: [run_at("00:00")] }

// Each of the variables is written as "NAME=value".
pub fn with_settings(variables: [Str], story: fn()) {
  scenarios.run(main, autostart: false, settings: variables, story)
}

pub fn with_servers(story: fn()) {
  with_settings(
    ["FORECAST_URL={peer_address("forecast")}", "ROADS_URL={peer_address("roads")}"],
    story,
  )
}

fn complaint(times: Str) -> Text { "gap-in-the-clouds: no way back to Ivalo by {times}\n" }

// Returns the page with no line of skipped places, and no table.
fn without_forecast(usual: CommandResult) -> Text {
  "{usual.stdout.lines()[0]}\n\nNo forecast.\n\n{ending(usual)}\n"
}

// ## The printed page, read back

fn roads_reply(network: [Road]) -> Text {
  listed = network.map(road => {
    closures = road.closures.map(closure => {
      json.object().put("from", closure.from).put("until", closure.until).finish()
    })

    ends = json.object().put("name", road.name).put("from", road.from).put("to", road.to)
    ends.put("minutes", road.minutes).raw_list("closures", closures).finish()
  })

  json.object().raw_list("roads", listed).finish()
}

fn Night.plan(self, options: Str = "") -> CommandResult {
  Conditions { trip, night, network, .. } = @conditions
  Peers.runs = @runs
  write_file("tour.json", json.encode(trip))
  Peers.network = network
  run_command("tour.json --leave {@clock(night.leave)} --back-by {@clock(night.back_by)}{options}")
}

fn Night.clock(self, at: Moment) -> Text { zone.format("%H:%M", at + @offset) }

test "a guide who follows the page follows the best checked route, or its fallback" (seed: u64) {
  var rng = random.new(seed)
  made_up = random_night.new(edit rng)
  with_servers(() => made_up.check_plans(at_base(made_up.conditions), made_up.plan()))
}

test "the page can be followed from wherever the van is, whatever is skipped" (seed: u64) {
  var rng = random.new(seed)
  made_up = random_night.new(edit rng)
  made_up.check_plans_from(made_up.any_start(edit rng))
}

test "with little time left, the page has a way home that's in time, or else a late one" (
  seed: u64,
) {
  var rng = random.new(seed)
  made_up = random_night.new(edit rng, is_brief: true)
  made_up.check_plans_from(made_up.any_start(edit rng))
}

test "a guide who knows of no closures but those on the page can find no sooner way home" (
  seed: u64,
) {
  var rng = random.new(seed)
  var made_up = random_night.new(edit rng, is_brief: true)
  night = made_up.conditions.night

  // Every road closes at about the promised minute, and may stay closed for too long.
  for edit road in made_up.conditions.network {
    from = night.back_by + 1s * (rng.below(1800) - 600)
    road.closures.push(roads.Closure { from, until: from + 1s * (1 + rng.below(20 * 3600)) })
  }

  start = Start { at: night.leave, place: "Saariselkä" }
  actual = made_up.conditions.until(night.back_by + 12h)
  with_servers(() => {
    result = made_up.plan(" --date 2027-03-01 --from {start.place}")
    network = Reader { conditions: actual, offset: made_up.offset }.roads(result)
    believed = Conditions { ..actual, network }
    expect planner.way_home(believed, start)?.end() == planner.way_home(actual, start)?.end()
    made_up.check_plans(start, result)
  })
}

test "however the forecast fails, the page ends as it does when no photography fits" (seed: u64) {
  var rng = random.new(seed)
  var made_up = random_night.new(edit rng, is_brief: rng.below(2) == 0)
  Conditions { trip, skies, .. } = made_up.conditions
  (hours, faults) = (skies.hours.keys(), Fault.of_each_kind())
  hour = rng.choice(hours) else return
  start = Start { ..made_up.any_start(edit rng), skipped: [] }
  no_photography = Start { ..start, skipped: trip.stops.map(stop => stop.place) }
  with_servers(() => {
    usual = made_up.plan(options_for(no_photography))
    fault = faults[rng.below(faults.size)]
    made_up.runs[1].faults[(hour, :low)] = fault
    result = made_up.plan(options_for(start))

    // The HTTP client logs a line of its own when a call gets no reply.
    has_no_reply = fault is :too_slow | :status(0)
    messages =
      result.stderr.lines().filter(line => not (has_no_reply and line.starts_with("client: ")))
    expect messages[0].starts_with("gap-in-the-clouds: can't get the forecast: ")
    expect messages[1..] == if usual.exit_code == 4 { usual.stderr.lines() } else { [] }
    expect result.exit_code == if usual.exit_code == 4 { 4 } else { 3 }
    expect result.stdout == if start.place == "Ivalo" { "" } else { without_forecast(usual) }
  })
}

fn options_for(start: Start) -> Text {
  var options = " --date 2027-03-01 --from {start.place}"
  if start.cameras_out { options.add(" --cameras-out") }
  for place in start.skipped { options.add(" --skip {place}") }
  options
}

fn Night.check_plans_from(self, start: Start) {
  with_servers(() => @check_plans(start, @plan(options_for(start))))
}

fn Night.check_plans(self, start: Start, result: CommandResult) {
  reader = Reader { conditions: @conditions, offset: @offset }
  best = planner.best_plan(@conditions, start) else {
    if start.place != "Ivalo" { return @check_late_way_home(start, result) }
    is_dark = not @conditions.skies.hours.is_empty()
    expect result.exit_code == 1
    expect if is_dark { plans(result).is_empty() } else { result.stdout == "" }
    return
  }

  @check_closures(result, @conditions.night.back_by)
  if best.visits().is_empty() {
    expect result.exit_code == 1 and plans(result).size == 1
    expect reader.steps(section(result, "Way home"), start) == best.steps
    return
  }

  expect result.exit_code == 0
  expect reader.steps(section(result, "Route: "), start) == best.steps

  var gains = Map<Text, Int>()
  for visit in best.visits() {
    gains.get_or_insert(@conditions.trip.stops[visit.stop].place, 0) += reader.gain(visit)
  }

  mainstay = gains.keys().first_where(place => gains.get(place) == gains.values().max())
    else panic("a route has a visit")
  done = best.steps.find_where(step => step.visit() is not none and step.to == mainstay)
    else panic("the route visits it")
  branch = Start {
    at: best.steps[done].start,
    place: mainstay,
    cameras_out: done == 0 and start.cameras_out,
    skipped: start.skipped + [mainstay],
  }

  fallback = section(result, "Fallback if {mainstay} is clouded over at {@clock(branch.at)}")
  second = planner.best_plan(@conditions, branch) else {
    expect mainstay == "Ivalo" and fallback.size == 2 and fallback[1][0].starts_with("None: ")
    return
  }

  expect reader.steps(fallback, branch) == second.steps
  expect not fallback.any(line => line.has("Set up at {mainstay}"))

  // The route as far as the fallback's minute, and then the fallback, make one sound journey.
  journey = best.steps[..done] + second.steps
  expect route.checked(Start { ..start, skipped: branch.skipped }, journey, @conditions) is not none
}

fn Night.check_late_way_home(self, start: Start, result: CommandResult) {
  promised = @conditions.night.back_by
  longer = @conditions.until(promised + 12h)
  expect result.exit_code == 4
  soonest = planner.way_home(longer, start) else {
    @check_closures(result, promised + 12h)
    expect plans(result).is_empty() and result.stderr == complaint(@clock(promised))
    return
  }

  lines = section(result, "Late way home")
  steps = Reader { conditions: @conditions, offset: @offset }.steps(lines, start)
  back = steps[steps.size - 1].end
  @check_closures(result, back)
  expect plans(result).size == 1 and steps == soonest.steps and back > promised
  expect lines[0] == ["Late way home: {(back - promised).seconds() / 60} min late"]
  expect result.stderr == complaint("{@clock(promised)}: the earliest is {@clock(back)}")
}

// Expects the page to list just the closures from the evening's start until `end`.
fn Night.check_closures(self, result: CommandResult, end: Moment) {
  Conditions { night, network, .. } = @conditions
  var closed = List<List<Text>>()
  for road in network {
    for closure in road.closures {
      until = closure.until else end
      if until <= night.leave or closure.from >= end { continue }
      from = @clock(max(closure.from, night.leave))
      when = if until < end { "{from}-{@clock(until + 59s)}" } else { "from {from}" }
      closed.push([when, "{road.name}, {road.from} to {road.to}"])
    }
  }

  if closed.is_empty() {
    expect result.stdout.contains("\nNo roads are closed.\n")
  } else {
    expect section(result, "Closed roads")[1..] == closed
  }
}

test "the page has each stop's own score and run for each hour, and every closure" (seed: u64) {
  var rng = random.new(seed)
  made_up = random_night.new(edit rng)
  Conditions { trip, night, skies, .. } = made_up.conditions
  hours = skies.hours.values()
  var scores: List<List<Text>> = [skies.hours.keys().map(hour => made_up.clock(hour))]
  for i, stop in trip.stops {
    scores.push(
      [stop.place] + hours.map(hour => match hour {
        some(known) if known.views[i] is some(view) => {
          if view.high == 0 { "100%" } else { "{100 - view.high}% H" }
        }
        else => "?"
      })
    )
  }

  scores.push(
    ["Forecast run"] + hours.map(hour => {
      if hour is some(known) { "Mon {made_up.clock(known.run)}" } else { "none" }
    })
  )

  with_servers(() => {
    result = made_up.plan()
    var printed = copy section(result, "Chance")[1..]
    for i, stop in trip.stops {
      edit name = printed[i + 1][0]
      expect page_reader.facing(name) == (stop.bearing, stop.elevation) and name.ends_with("° up)")
      name.truncate(name.cut_text(" (").0.size)
    }

    expect printed == scores
    made_up.check_closures(result, night.back_by)
  })
}
