// Reads a printed plan back, as the guide would. It shares nothing with the code that prints it.
import time
import zone
import server/scenarios { CommandResult }
import ./roads { Closure, Road }
import ./route { Conditions, Start, Step, Visit }

// Cuts the page at its blank lines, into the heading, the sky, the closed roads and the plans.
fn parts(result: CommandResult) -> List<Text> {
  result.stdout.trim_end().split_text("\n\n").map(part => Text() + part)
}

// Returns each line of the part whose title starts like this, as a list of its cells.
pub fn section(result: CommandResult, title: Str) -> List<List<Text>> {
  all = parts(result)
  part = all.first_where(each => each.starts_with(title)) else return []
  part.lines().map(line => {
    line.split_text("  ").map(cell => Text() + cell.trim()).filter(cell => cell != "")
  })
}

// Returns the sky table's row whose name starts like this, with a bar between its cells.
pub fn row(result: CommandResult, name: Str) -> Text {
  rows = section(result, "Chance")
  cells = rows.first_where(line => line[0].starts_with(name))
    else panic("there's no row for {name}: {result.stderr}")
  cells[1..].join(" | ")
}

// Returns all that follows the heading and the sky, on a page that has both.
pub fn ending(result: CommandResult) -> Text { parts(result)[2..].join("\n\n") }

// Returns the parts that follow the closed roads.
pub fn plans(result: CommandResult) -> List<Text> {
  all = parts(result)
  roads_at = all.find_where(part => part.starts_with("Closed") or part.starts_with("No roads"))
    else panic("there's no page: {result.stderr}")
  copy all[roads_at + 1..]
}

const compass: [Str; 8] = ["N", "NE", "E", "SE", "S", "SW", "W", "NW"]

// Returns the bearing and the elevation that a guide would take from the brackets in a text.
pub fn facing(text: Str) -> (F64, F64) {
  (_, some(rest)) = text.cut('(') else panic("no direction")
  (across, some(up)) = rest.cut_text(", ") else panic("no elevation")
  (name, exact) = across.cut(' ')
  point = compass.find(name) else panic("not a point of the compass")
  (if exact is some(bearing) { degrees(bearing) } else { 45.0 * F64(point) }, degrees(up))
}

fn degrees(text: Str) -> F64 { text.cut_text("°").0.to_float() else panic("not an angle") }

// Returns the time that a guide would take a text such as "Sat 10:00" or "2 Jan 2027 10:00" for. A
// weekday by itself is the latest such day, up to today. Both times are as the clock shows them.
pub fn past_time(text: Str, now: Moment) -> Moment {
  (day, some(clock)) = text.cut_last(' ') else panic("no day")
  time_of_day = time.TimeOfDay.parse(clock) else panic("not a time")
  days_ago: List<Int> = List.filled_by(800, i => i) + List.filled_by(30, i => -1 - i)
  meant = days_ago.first_where(days => {
    ["%a", "%-d %b", "%-d %b %Y"].any(form => zone.format(form, now - 24h * days) == day)
  }) else panic("not a day")

  time.date(now - 24h * meant).at(time_of_day)
}

// Returns the first minute, from `start` on, that fits a text such as "17:20" or "Mon 17:20 EET".
pub fn coming_time(text: Str, start: Moment, local: zone.Zone) -> Moment {
  weekday = if text[0].is_letter() { "%a " } else { "" }
  label = if text[text.size - 1].is_letter() { " %Z" } else { "" }
  var at = start
  while local.format("{weekday}%H:%M{label}", at) != text {
    at += 1m
    expect at - start < 48h
  }

  at
}

// `offset` is how far the tour's clock is ahead of UTC. Each stop has to be the only one at its
// place that faces its way, and each road the only one with its name.
pub data Reader { conditions: read Conditions, offset: Duration }

// Returns the steps that an itinerary describes, and expects its own figures to be true of them.
pub fn Reader.steps(self, lines: [List<Text>], van: Start) -> List<Step> {
  var steps = List<Step>(), here = copy van.place, total = 0, clear = 0
  var free_at = @span(lines[1][0]).0, at = 1
  if here == @conditions.trip.base and not van.cameras_out {
    expect free_at >= van.at and not lines[1][1].starts_with("Wait")
  } else {
    expect free_at == van.at
  }

  while at < lines.size - 1 {
    (start, end) = @span(lines[at][0])
    words = lines[at][1]
    expect start == free_at
    if words.strip_prefix("Drive to ") is some(rest) {
      (to, name) = rest.cut_text(" by ")
      road = @conditions.network.find_where(each => each.name == name) else panic("no such road")
      steps.push(Step { start, end, from: here, to, activity: :drive(road) })
      (here, free_at, at) = (Text() + to, end, at + 1)
    } else if words == "Set up at {here}" or words.starts_with("Photograph") {
      sets_up = words.starts_with("Set up")
      (spell, ready) = if sets_up { (at + 1, end) } else { (at, start) }
      (visit, gain) = @visit(here, lines[spell])
      (packing, packed) = @span(lines[spell + 1][0])
      expect visit.photo_start == ready and lines[spell + 1][1] == "Pack"
      expect packing == ready + 1m * visit.photo_minutes
      activity: route.Activity = if sets_up { :visit(visit) } else { :carry_on(visit) }
      steps.push(Step { start, end: packed, from: here, to: here, activity })
      (total, clear) = (total + visit.photo_minutes, clear + gain)
      (free_at, at) = (packed, spell + 2)
    } else if words == "Pack" {
      steps.push(Step { start, end, from: here, to: here, activity: :pack })
      (free_at, at) = (end, at + 1)
    } else {
      expect words == "Wait at {here}" and start < end
      (free_at, at) = (end, at + 1)
    }
  }

  expect @time(lines[at][0]) == free_at and lines[at][1] == "Back at {here}"
  totals = ": {total} min of photography, about {clear / 100} of them clear"
  title = lines[0][0]
  expect if total > 0 {
    title.ends_with(totals)
  } else {
    title == "Way home" or title.starts_with("Late way home: ") or title.ends_with(": go home")
  }

  steps
}

// Returns the roads with just the closures that the page lists.
pub fn Reader.roads(self, result: CommandResult) -> List<Road> {
  @conditions.network.map(road => {
    name = "{road.name}, {road.from} to {road.to}"
    lines = section(result, "Closed roads").filter(line => line.has(name))
    Road { ..road, closures: lines.map(line => @closure(line[0])) }
  })
}

fn Reader.closure(self, when: Str) -> Closure {
  if when.strip_prefix("from ") is some(from) { return Closure { from: @time(from) } }
  (from, until) = @span(when)
  Closure { from, until }
}

// Also returns the sum of the chances over the visit's minutes.
fn Reader.visit(self, place: Str, line: [Text]) -> (Visit, Int) {
  (start, end) = @span(line[0])
  stop = @conditions.trip.stops.find_where(each => {
    each.place == place and (each.bearing, each.elevation) == facing(line[1])
  }) else panic("no stop here was scored in that direction")

  visit = Visit { stop, photo_start: start, photo_minutes: (end - start).seconds() / 60 }
  (minutes, gain) = (visit.photo_minutes, @gain(visit))
  expect line[1].cut('(').0 == "Photograph "
  expect line[1].cut_text("° up").1 == ") for {minutes} min, {gain / minutes}% clear"
  (visit, gain)
}

pub fn Reader.gain(self, visit: Visit) -> Int {
  :hourly(hours) = @conditions.skies else panic("there's no forecast")
  var total = 0
  for minute in 0..visit.photo_minutes {
    start = (visit.photo_start + 1m * minute).round_down(1h)
    hour = hours[start] else panic("no run has this hour")
    total += (hour.views[visit.stop] else panic("a cell is missing")).clear()
  }

  total
}

fn Reader.span(self, text: Str) -> (Moment, Moment) {
  (start, some(end)) = text.cut('-') else panic("not two times")
  (@time(start), @time(end))
}

// Returns the first time, from the evening's start, that the clock shows this.
fn Reader.time(self, text: Str) -> Moment {
  (hours, some(minutes)) = text.cut(':') else panic("not a time")
  (some(hour), some(minute)) = (hours.to_int(), minutes.to_int()) else panic("not a time")
  leave = @conditions.night.leave
  same_day = (leave + @offset).round_down(24h) + 1h * hour + 1m * minute - @offset
  if same_day < leave { same_day + 24h } else { same_day }
}
