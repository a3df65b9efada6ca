// Words the plan for the guide, in local time.
import printf
import unicode
import zone { Zone }
import ./clouds { View }
import ./ending { Ending }
import ./outlook { Hours }
import ./period { Period }
import ./route { Conditions, Route, Start }
import ./timetable { Entry }
import ./tour { Stop }

pub data Report { conditions: read Conditions, local: read Zone }

pub fn Report.page(self, start: Start, chosen: Ending) -> Text {
  proved require chosen.is_checked(@conditions)

  // The page has each of the ending's plans, in order, and nothing else.
  spec top = @overview(start)
  claim if chosen is :route(best, branch, fallback) {
    result == "{top}\n\n{@itinerary("Route", best)}\n\n{@fallback(branch, fallback)}"
  }

  claim if chosen is :stay_at_base { result == top }
  claim if chosen is :way_home(home) { result == "{top}\n\n{@timed_lines("Way home", home)}" }
  claim if chosen is :no_way_back(late) {
    late_top = @late_overview(start, late)
    if late is some(home) {
      result == "{late_top}\n\n{@late_way_home(home)}"
    } else {
      result == late_top
    }
  }

  match chosen {
    :route(best, branch, fallback) => {
      "{@overview(start)}\n\n{@itinerary("Route", best)}\n\n{@fallback(branch, fallback)}"
    }
    :stay_at_base => @overview(start)
    :way_home(home) => "{@overview(start)}\n\n{@timed_lines("Way home", home)}"
    :no_way_back(some(late)) => "{@late_overview(start, late)}\n\n{@late_way_home(late)}"
    :no_way_back(none) => @late_overview(start, none)
  }
}

fn Report.evening(self) -> Period {
  Period { local: @local, start: @conditions.night.leave, end: @conditions.night.back_by }
}

// With no way back in time, this goes on for as long as a closure could have delayed the van. That
// may be over a day, so its times can need a weekday.
fn Report.overtime(self, late: Route?) -> Period {
  end = late?.end() else @conditions.night.with_overtime().back_by
  Period { ..@evening(), end, shows_weekdays: true }
}

// Says what the plan is based on.
fn Report.overview(self, start: Start) -> Text { @heading_and_sky(start) + @closures(@evening()) }

fn Report.late_overview(self, start: Start, late: Route?) -> Text {
  @heading_and_sky(start) + @closures(@overtime(late))
}

fn Report.heading_and_sky(self, start: Start) -> Text {
  sky = match @conditions.skies {
    :hourly(hours) => @sky_table(hours) + "\n\n"
    :never_dark => ""
    :no_forecast(_) => "No forecast.\n\n"
  }

  @heading(start) + @skipping(start) + "\n\n" + sky
}

fn Report.heading(self, start: Start) -> Text {
  Conditions { trip, night, .. } = @conditions
  leave = @local.format("%a %-d %b %Y %H:%M %Z", start.at)
  back_by = @local.format("%a %H:%M %Z", night.back_by)
  back = if start.is_away(trip) { "back at {trip.base}" } else { "back" }
  printf.replace_control_chars("From {start.place}, {leave}, {back} by {back_by}")
}

fn Report.skipping(self, start: Start) -> Text {
  var places = List<Text>()
  for stop in @conditions.trip.stops {
    if start.skipped.has(stop.place) { places.push_unique(stop.place) }
  }

  if places.is_empty() { return "" }
  "\n" + printf.replace_control_chars("Skipping {places.join(", ")}")
}

// Has a row for each stop and a column for each dark hour.
fn Report.sky_table(self, forecast: Hours) -> Text {
  Conditions { trip, skies, .. } = @conditions
  hours = forecast.keys()
  var rows: List<List<Text>> = [[Text()] + hours.map(hour => @evening().time(hour))]
  for i, stop in trip.stops {
    rows.push(["{stop.place} ({direction(stop)})"] + hours.map(hour => score(skies.view(i, hour))))
  }

  runs = forecast.values().map(hour => hour.map(known => @issued(known.run)) else "none")
  rows.push(["Forecast run"] + runs)
  section("Chance of a clear sight line (L, M, H: the thickest layer; ?: cells missing)", rows)
}

// A weekday is enough for the day of leaving or the day before. An older run should stand out.
fn Report.issued(self, run: Moment) -> Text {
  day = @local.to_local(run).date
  today = @local.to_local(@conditions.night.leave).date
  is_recent = day == today or day.plus_days(1) == today
  @local.format(if is_recent { "%a %H:%M" } else { "%-d %b %Y %H:%M" }, run)
}

fn score(view: View?) -> Text {
  seen = view else return "?"
  thickest = max(seen.low, max(seen.middle, seen.high))
  if thickest == 0 { return "100%" }
  layer = if seen.low == thickest { "L" } else if seen.middle == thickest { "M" } else { "H" }
  "{seen.clear()}% {layer}"
}

const compass: [Str; 8] = ["N", "NE", "E", "SE", "S", "SW", "W", "NW"]

// Nothing is rounded, since a score says nothing of a line that's a few degrees off.
fn direction(stop: Stop) -> Text {
  eighths = (stop.bearing / 45.0).round().to_int(0, 8) else panic("a bearing is at most 360")
  degrees = if stop.bearing == 45.0 * F64(eighths) { "" } else { " {stop.bearing}°" }
  "{compass[eighths % 8]}{degrees}, {stop.elevation}° up"
}

fn Report.closures(self, period: Period) -> Text {
  var rows = List<List<Text>>()
  for road in @conditions.network {
    for closure in road.closures {
      if not closure.overlaps(period.start, period.end) { continue }
      from = max(closure.from, period.start)
      when = match closure.until {
        some(until) if until < period.end => period.span(from, until.round_up(1m))
        else => "from {period.time(from)}"
      }

      rows.push([when, "{road.name}, {road.from} to {road.to}", closure.reason else ""])
    }
  }

  if rows.is_empty() { "No roads are closed." } else { section("Closed roads", rows) }
}

fn Report.itinerary(self, title: Str, plan: Route) -> Text {
  proved require plan.is_checked(@conditions)

  total = plan.visits().sum(visit => visit.photo_minutes)
  clear = plan.visits().sum(visit => visit.total_chance(@conditions)) / 100
  @timed_lines("{title}: {total} min of photography, about {clear} of them clear", plan)
}

fn Report.fallback(self, branch: Start, plan: Route?) -> Text {
  proved require if plan is some(found) {
    found.start == branch
      and found.is_checked(@conditions)
      and route.makes_no_visit(found.steps, branch.place)
  }

  // The rest of the route's own drives would be a way home.
  require plan is not none or not branch.is_away(@conditions.trip)

  title = "Fallback if {branch.place} is clouded over at {@evening().time(branch.at)}"
  match plan {
    none => section(title, [["None: no other stop in reach is dark and clear for long enough."]])
    some(home) if home.visits().is_empty() => @timed_lines("{title}: go home", home)
    some(found) => @itinerary(title, found)
  }
}

pub fn Report.no_way_back(self, late: Route?) -> Text {
  Conditions { trip, night, .. } = @conditions

  // With no return to give, the message's one time is in the evening.
  period = if late is none { @evening() } else { @overtime(late) }
  earliest = late.map(home => ": the earliest is {period.time(home.end())}") else ""
  "no way back to {trip.base} by {period.time(night.back_by)}{earliest}"
}

fn Report.late_way_home(self, late: Route) -> Text {
  proved require late.is_checked_as_late(@conditions)

  title = "Late way home: {late.minutes_late(@conditions)} min late"
  @lines(title, timetable.of_late(late, @conditions), @overtime(late))
}

fn Report.timed_lines(self, title: Str, plan: Route) -> Text {
  proved require plan.is_checked(@conditions)

  @lines(title, timetable.of(plan, @conditions), @evening())
}

fn Report.lines(self, title: Str, entries: [Entry], period: Period) -> Text {
  last = entries[entries.size - 1]
  var rows: List<List<Text>> =
    entries.map(entry => [period.span(entry.start, entry.end), @task(entry)])
  rows.push([period.time(last.end), "Back at {last.to}"])
  section(title, rows)
}

fn Report.task(self, entry: Entry) -> Text {
  match entry.task {
    :wait => "Wait at {entry.from}"
    :drive(road) => "Drive to {entry.to} by {@conditions.network[road].name}"
    :set_up => "Set up at {entry.from}"
    :photograph(visit) => {
      facing = direction(@conditions.trip.stops[visit.stop])
      chance = visit.total_chance(@conditions) / visit.photo_minutes
      "Photograph ({facing}) for {visit.photo_minutes} min, {chance}% clear"
    }
    :pack => "Pack"
  }
}

// format_table makes the servers' text safe to print.
fn section(title: Str, rows: [List<Text>]) -> Text {
  lines = unicode.format_table(rows, []).lines().map(line => "\n  {line}")
  printf.replace_control_chars(title) + lines.join("")
}
