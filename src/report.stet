// Words the plan for the guide, in local time.
import printf
import unicode
import zone { Zone }
import ./clouds { View }
import ./outlook { Hours }
import ./route { Conditions, Route, Start }
import ./timetable { Entry }
import ./tour { Stop }

// A part of the page covers the evening, or goes on past the promised minute to `late_until`.
pub data Report { conditions: read Conditions, local: read Zone, late_until: Moment? = none }

fn Report.end(self) -> Moment { @late_until else @conditions.night.back_by }

// Says what the plan is based on.
pub fn Report.overview(self, start: Start) -> Text { @heading_and_sky(start) + @closures() }

// With no way back in time, the closed roads go on for as long as one could have delayed the van.
pub fn Report.late_overview(self, start: Start, late: Route?) -> Text {
  late_until = late?.end() else @conditions.night.with_overtime().back_by
  @heading_and_sky(start) + Report { ..self, late_until }.closures()
}

fn Report.heading_and_sky(self, start: Start) -> Text {
  sky = match @conditions.skies {
    :hourly(hours) => @sky_table(hours) + "\n\n"
    :never_dark => ""
    :no_forecast(_) => "No forecast.\n\n"
  }

  @heading(start) + @skipping(start) + "\n\n" + sky
}

fn Report.heading(self, start: Start) -> Text {
  Conditions { trip, night, .. } = @conditions
  leave = @local.format("%a %-d %b %Y %H:%M %Z", start.at)
  back_by = @local.format("%a %H:%M %Z", night.back_by)
  back = if start.is_away(trip) { "back at {trip.base}" } else { "back" }
  printf.replace_control_chars("From {start.place}, {leave}, {back} by {back_by}")
}

fn Report.skipping(self, start: Start) -> Text {
  var places = List<Text>()
  for stop in @conditions.trip.stops {
    if start.skipped.has(stop.place) { places.push_unique(stop.place) }
  }

  if places.is_empty() { return "" }
  "\n" + printf.replace_control_chars("Skipping {places.join(", ")}")
}

// Has a row for each stop and a column for each dark hour.
fn Report.sky_table(self, forecast: Hours) -> Text {
  Conditions { trip, skies, .. } = @conditions
  hours = forecast.keys()
  var rows: List<List<Text>> = [[Text()] + hours.map(hour => @time(hour))]
  for i, stop in trip.stops {
    rows.push(["{stop.place} ({direction(stop)})"] + hours.map(hour => score(skies.view(i, hour))))
  }

  runs = forecast.values().map(hour => hour.map(known => @issued(known.run)) else "none")
  rows.push(["Forecast run"] + runs)
  section("Chance of a clear sight line (L, M, H: the thickest layer; ?: cells missing)", rows)
}

// A weekday is enough for the day of leaving or the day before. An older run should stand out.
fn Report.issued(self, run: Moment) -> Text {
  day = @local.to_local(run).date
  today = @local.to_local(@conditions.night.leave).date
  is_recent = day == today or day.plus_days(1) == today
  @local.format(if is_recent { "%a %H:%M" } else { "%-d %b %Y %H:%M" }, run)
}

fn score(view: View?) -> Text {
  seen = view else return "?"
  thickest = max(seen.low, max(seen.middle, seen.high))
  if thickest == 0 { return "100%" }
  layer = if seen.low == thickest { "L" } else if seen.middle == thickest { "M" } else { "H" }
  "{seen.clear()}% {layer}"
}

const compass: [Str; 8] = ["N", "NE", "E", "SE", "S", "SW", "W", "NW"]

// Nothing is rounded, since a score says nothing of a line that's a few degrees off.
fn direction(stop: Stop) -> Text {
  eighths = (stop.bearing / 45.0).round().to_int(0, 8) else panic("a bearing is at most 360")
  degrees = if stop.bearing == 45.0 * F64(eighths) { "" } else { " {stop.bearing}°" }
  "{compass[eighths % 8]}{degrees}, {stop.elevation}° up"
}

fn Report.closures(self) -> Text {
  leave = @conditions.night.leave
  var rows = List<List<Text>>()
  for road in @conditions.network {
    for closure in road.closures {
      if not closure.overlaps(leave, @end()) { continue }
      from = max(closure.from, leave)
      when = match closure.until {
        some(until) if until < @end() => @span(from, until.round_up(1m))
        else => "from {@time(from)}"
      }

      rows.push([when, "{road.name}, {road.from} to {road.to}", closure.reason else ""])
    }
  }

  if rows.is_empty() { "No roads are closed." } else { section("Closed roads", rows) }
}

pub fn Report.itinerary(self, title: Str, plan: Route) -> Text {
  proved require plan.is_checked(@conditions)

  total = plan.visits().sum(visit => visit.photo_minutes)
  clear = plan.visits().sum(visit => visit.total_chance(@conditions)) / 100
  @timed_lines("{title}: {total} min of photography, about {clear} of them clear", plan)
}

pub fn Report.fallback(self, branch: Start, plan: Route?) -> Text {
  proved require if plan is some(found) {
    found.start == branch
      and found.is_checked(@conditions)
      and route.makes_no_visit(found.steps, branch.place)
  }

  // The rest of the route's own drives would be a way home.
  require plan is not none or not branch.is_away(@conditions.trip)

  title = "Fallback if {branch.place} is clouded over at {@time(branch.at)}"
  match plan {
    none => section(title, [["None: no other stop in reach is dark and clear for long enough."]])
    some(home) if home.visits().is_empty() => @timed_lines("{title}: go home", home)
    some(found) => @itinerary(title, found)
  }
}

pub fn Report.no_way_back(self) -> Text {
  "no way back to {@conditions.trip.base} by {@time(@conditions.night.back_by)}"
}

pub fn Report.earliest_return(self, late: Route) -> Text {
  // The times carry the zone if the clocks change before the van is back.
  longer = Report { ..self, late_until: late.end() }
  (promised, earliest) = (longer.time(@conditions.night.back_by), longer.time(late.end()))
  "no way back to {@conditions.trip.base} by {promised}: the earliest is {earliest}"
}

pub fn Report.late_way_home(self, late: Route) -> Text {
  proved require late.is_checked_as_late(@conditions)

  longer = Report {
    conditions: @conditions.until(late.end()),
    local: @local,
    late_until: late.end(),
  }

  longer.timed_lines("Late way home: {late.minutes_late(@conditions)} min late", late)
}

pub fn Report.timed_lines(self, title: Str, plan: Route) -> Text {
  proved require plan.is_checked(@conditions)

  entries = timetable.of(plan, @conditions)
  last = entries[entries.size - 1]
  var rows: List<List<Text>> = entries.map(entry => @row(entry))
  rows.push([@time(last.end), "Back at {last.to}"])
  section(title, rows)
}

fn Report.row(self, entry: Entry) -> List<Text> {
  words = match entry.task {
    :wait => "Wait at {entry.from}"
    :drive(road) => "Drive to {entry.to} by {@conditions.network[road].name}"
    :set_up => "Set up at {entry.from}"
    :photograph(visit) => {
      facing = direction(@conditions.trip.stops[visit.stop])
      chance = visit.total_chance(@conditions) / visit.photo_minutes
      "Photograph ({facing}) for {visit.photo_minutes} min, {chance}% clear"
    }
    :pack => "Pack"
  }

  [@span(entry.start, entry.end), words]
}

fn Report.span(self, start: Moment, end: Moment) -> Text { "{@time(start)}-{@time(end)}" }

fn Report.time(self, at: Moment) -> Text {
  leave = @conditions.night.leave
  (first, offset) = (@local.offset_at(leave), @local.offset_at(at))
  on_the_clock = at - leave + 1s * (offset.seconds - first.seconds)
  weekday = if @late_until is not none and on_the_clock >= 24h { "%a " } else { "" }
  label = if first != @local.offset_at(@end()) { " %Z" } else { "" }

  // The date is dropped, since a late return may be after the last one that `format` can show.
  time_of_week = Moment.epoch() + (at - at.round_down(24h * 7))
  offset.format("{weekday}%H:%M{label}", time_of_week)
}

// format_table makes the servers' text safe to print.
fn section(title: Str, rows: [List<Text>]) -> Text {
  lines = unicode.format_table(rows, []).lines().map(line => "\n  {line}")
  printf.replace_control_chars(title) + lines.join("")
}
