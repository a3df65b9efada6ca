import time
import ./clouds { Percent, View }
import ./evening { Evening }
import ./outlook { Hour, Outlook }
import ./roads { Closure, Road }
import ./route { Conditions, Start }
import ./tour { Stop, Tour }

// Reads a time in UTC that's written as in "2027-03-01T18:00".
pub fn utc(text: Str) -> Moment { time.parse("{text}:00Z") else panic("not a time") }

// Returns a time at midwinter, when dark falls on `tour_of`'s stops just before 14:00.
pub fn tonight(time_of_day: Str) -> Moment { utc("2027-12-22T{time_of_day}") }

pub fn evening_of(leave: Str, back_by: Str) -> Evening {
  Evening { leave: tonight(leave), back_by: tonight(back_by) }
}

pub fn tour_of(places: [Str]) -> Tour {
  stops = places.map(place => Stop {
    place,
    latitude: 69.0,
    longitude: 30.0,
    bearing: 0.0,
    elevation: 20.0,
  })

  Tour { base: "Base", set_up_minutes: 15, pack_minutes: 10, stops }
}

// `chances` has a row for each hour from `first`, and in it each stop's chance of a clear view.
pub fn outlook_of(first: Str, chances: [List<Percent?>]) -> Outlook {
  var hours = Map<Moment, Hour?>()
  for i, row in chances {
    views = row.map(chance => chance.map(clear => View { low: 100 - clear, middle: 0, high: 0 }))
    hours[tonight(first) + 1h * i] = Hour { run: tonight("06:00"), views }
  }

  outlook_with(hours)
}

pub fn outlook_with(take hours: Map<Moment, Hour?>) -> Outlook {
  if hours.is_empty() { :never_dark } else { :hourly(hours) }
}

pub fn hours_of(skies: Outlook) -> Map<Moment, Hour?> {
  if skies is :hourly(hours) { hours } else { Map() }
}

pub fn road(from: Str, to: Str, minutes: Int, closures: [Closure] = []) -> Road {
  Road { name: "{from}-{to}", from, to, minutes, closures }
}

pub fn closed(from: Str, until: Str) -> Closure {
  Closure { from: tonight(from), until: tonight(until) }
}

pub fn at_base(conditions: Conditions, skipped: [Text] = []) -> Start {
  Start { at: conditions.night.leave, place: conditions.trip.base, skipped }
}
