// What the guide can expect to see from each stop, minute by minute.
import ./clouds { Percent, Sky, View }
import ./evening { Evening }
import ./sight
import ./sun
import ./tour { Stop, Tour }

// One run's forecast for one hour, with a view for each stop, in the tour's order.
pub data Hour { run: Moment, views: List<View?> }

pub fn Hour.of(sky: Sky, lines: [sight.Line]) -> Hour {
  claim result.run == sky.low.run and result.views.size == lines.size
  claim every i, line in lines { result.views[i] == sky.view(line) }

  Hour { run: sky.low.run, views: lines.map(line => sky.view(line)) }
}

pub fn Hour.unknown_views(self) -> Size { @views.count(view => view is none) }

pub fn Hour.has_a_score(self) -> Bool { @views.any(view => view is not none) }

// Each dark hour is listed by its start, in order. It's none if no run has all three layers.
pub type Hours = Map<Moment, Hour?> where not it.is_empty()

pub type Outlook =
  | hourly(Hours)
  | never_dark  // The forecast wasn't needed.
  | no_forecast(reason: LogLine)

pub fn Outlook.view(self, stop: Size, at: Moment) -> View? {
  :hourly(hours) = self else return none
  hour = try try hours.get(at.round_down(1h))
  hour.views[stop]
}

// Returns the chance of a clear view from a stop in the minute that begins at `at`, or none if that
// minute is no good for photography.
pub fn Outlook.chance(self, trip: Tour, stop: Size, at: Moment) -> Percent? {
  claim if result is some(percent) {
    sun.is_dark(trip.stops[stop].point(), at)
      and sun.is_dark(trip.stops[stop].point(), at + 1m)
      and @view(stop, at) is some(view)
      and view.clear() == percent
      and percent >= trip.min_clear_percent
  }

  percent = (try @view(stop, at)).clear()
  is_good = percent >= trip.min_clear_percent and is_dark_minute(trip.stops[stop], at)
  if is_good { percent } else { none }
}

fn is_dark_minute(stop: Stop, at: Moment) -> Bool {
  sun.is_dark(stop.point(), at) and sun.is_dark(stop.point(), at + 1m)
}

// Returns the start of each hour, in UTC, in which some stop is dark for some of the evening.
pub fn dark_hours(stops: [Stop], night: Evening) -> List<Moment> {
  var hours = List<Moment>()
  for minute in 0..night.minutes() {
    at = night.at(minute)
    if stops.any(stop => is_dark_minute(stop, at)) { hours.push_unique(at.round_down(1h)) }
  }

  hours
}
