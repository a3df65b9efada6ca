// Words the plan for the guide, in local time.
import printf
import unicode
import zone { Zone }
import ./clouds { View }
import ./evening { Evening }
import ./outlook { Outlook }
import ./roads { Road }
import ./tour { Stop, Tour }

pub fn heading(trip: Tour, night: Evening, local: Zone) -> Text {
  leave = local.format("%a %-d %b %Y %H:%M %Z", night.leave)
  back_by = local.format("%a %H:%M %Z", night.back_by)
  printf.replace_control_chars("From {trip.base}, {leave}, back by {back_by}") + "\n"
}

// Has a row for each stop and a column for each dark hour.
pub fn sky_table(trip: Tour, skies: Outlook, local: Zone) -> Text {
  hours = skies.hours.keys()
  var rows: List<List<Text>> = [[Text()] + hours.map(hour => clock_time(local, hour))]
  for i, stop in trip.stops {
    rows.push(["{stop.place} {direction(stop)}"] + hours.map(hour => score(skies.view(i, hour))))
  }

  runs = skies.hours.values().map(hour => {
    if hour is some(known) { local.format("%a %H:%M", known.run) } else { "none" }
  })

  rows.push(["Forecast run"] + runs)
  "Chance of a clear sight line (L, M, H: the thickest layer; ?: cells missing)\n" + indented(rows)
}

fn score(view: View?) -> Text {
  seen = view else return "?"
  thickest = max(seen.low, max(seen.middle, seen.high))
  if thickest == 0 { return "100%" }
  layer = if seen.low == thickest { "L" } else if seen.middle == thickest { "M" } else { "H" }
  "{seen.clear()}% {layer}"
}

const compass: [Str; 8] = ["N", "NE", "E", "SE", "S", "SW", "W", "NW"]

fn direction(stop: Stop) -> Text {
  eighths = (stop.bearing / 45.0).round().to_int(0, 8) else panic("a bearing is at most 360")
  "({compass[eighths % 8]}, {stop.elevation.to_fixed(0)}° up)"
}

pub fn closures(network: [Road], night: Evening, local: Zone) -> Text {
  var rows = List<List<Text>>()
  for road in network {
    for closure in road.closures {
      if not closure.overlaps(night.leave, night.back_by) { continue }
      from = clock_time(local, max(closure.from, night.leave))
      span = match closure.until {
        some(until) if until < night.back_by => "{from}-{clock_time(local, until.round_up(1m))}"
        else => "from {from}"
      }

      rows.push([span, "{road.name}, {road.from} to {road.to}", closure.reason else ""])
    }
  }

  if rows.is_empty() { "No roads are closed.\n" } else { "Closed roads\n" + indented(rows) }
}

fn clock_time(local: Zone, at: Moment) -> Text { local.format("%H:%M", at) }

// format_table also makes the servers' text safe to print.
fn indented(rows: [List<Text>]) -> Text {
  unicode.format_table(rows, []).lines().map(line => "  {line}\n").join("")
}
