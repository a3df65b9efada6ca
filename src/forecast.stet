// The forecast server, which publishes each new run gradually: an hour or a layer may not be there
// yet, and a grid that is there may have cells missing.
import error
import json { Json }
import settings
import tasks
import web
import ./clouds { Grid, Sky }
import ./outlook { Hour, Outlook }
import ./retries
import ./sight { Area, Layer }
import ./tour { Stop }

const hours_at_once = 4

// How much older than an hour's leading run its scores may be.
const max_lag = 12h

pub type Server { api: retries.Client }

pub fn from_settings() -> Server {
  url = settings.url("FORECAST_URL") else fail error.bad_request("FORECAST_URL isn't set")
  Server { api: retries.Client("forecast", web.site(url)) }
}

// `last_hour` is how far the run will reach once it's all published.
data Run { issued: Moment, last_hour: Moment }
data RunList { runs: List<Run> }
RunList is Json

// Returns what each stop will see in each of the dark hours.
pub fn Server.outlook(self, stops: [Stop], hours: [Moment]) -> Outlook {
  if hours.is_empty() { return :never_dark }
  lines = stops.map(stop => stop.sight_line())
  area = sight.area_around(lines)
  newest_first = @api.get_json<RunList>("/runs").runs.sorted_by(run => run.issued).reversed()
  found = tasks.map(hours, max_tasks: hours_at_once, hour => {
    (hour, @best_forecast(newest_first, hour, area, lines))
  })

  :hourly(Map.of_pairs(found))
}

// The hour's leading run is the newest that scores a stop. Of that and the runs shortly before it,
// this takes the whole hour from the one that has the fewest sight lines with a cell missing, and
// from the newest if several tie. Nothing is ever filled in from another run.
fn Server.best_forecast(
  self,
  newest_first: [Run],
  hour: Moment,
  area: Area,
  lines: [sight.Line],
) -> Hour? {
  proved require every i in 0..newest_first.size, j in 0..i {
    newest_first[j].issued >= newest_first[i].issued
  }

  // **One run for the hour.** Every stop's view comes from the same three grids.
  claim if succeeds and result is some(found) {
    any Server.sky(_, _, _, _) returned some(sky) {
      sky.low.hour == hour and found == Hour.of(sky, lines)
    }
  }

  // **No stale hour.** It's from at most 12 hours before any run that was seen to score a stop, and
  // every newer run that reaches the hour was tried.
  claim if succeeds and result is some(found) {
    not is_too_old(found.run, lines) and every run in newest_first {
      if run.issued > found.run and hour <= run.last_hour { was_tried(run.issued) }
    }
  }

  // No run that was fetched knows more of the sight lines.
  claim if succeeds {
    every Server.sky(_, _, _, _) returned answer {
      if answer is some(sky) {
        result is some(found) and found.unknown_views() <= Hour.of(sky, lines).unknown_views()
      }
    }
  }

  // Every run that reaches the hour is tried, unless it's too old or one has turned out to lack
  // nothing.
  claim if succeeds and not (result is some(found) and found.unknown_views() == 0) {
    every run in newest_first {
      hour > run.last_hour or was_tried(run.issued) or is_too_old(run.issued, lines)
    }
  }

  // A run that fails ends the search just when the leading run hasn't been found yet.
  claim if fails {
    Server.sky failed _
      and every Server.sky(_, _, _, _) returned answer { not scores_a_stop(answer, lines) }
  }

  claim if succeeds {
    every Server.sky(_, lost, _, _) failed _ {
      any Server.sky(_, issued, _, _) returned answer {
        scores_a_stop(answer, lines) and issued >= lost
      }
    }
  }

  // No run is fetched before the newer ones have shown that it isn't too old.
  claim before Server.sky(_, issued, _, _) {
    not is_too_old(issued, lines) and every run in newest_first {
      if run.issued > issued and hour <= run.last_hour { was_tried(run.issued) }
    }
  }

  var candidates = List<Hour>(), leading: Moment? = none
  for i, run in newest_first {
    invariant every Server.sky(_, _, _, _) returned answer {
      if answer is some(sky) { candidates.has(Hour.of(sky, lines)) }
    }

    invariant every earlier in newest_first[..i] {
      hour > earlier.last_hour or was_tried(earlier.issued) or is_too_old(earlier.issued, lines)
    }

    invariant every found in candidates {
      any Server.sky(_, _, _, _) returned some(sky) {
        sky.low.hour == hour and found == Hour.of(sky, lines)
      }
    }

    invariant every Server.sky(_, issued, _, _) returned answer {
      if scores_a_stop(answer, lines) { leading is some(newest) and issued <= newest }
    }

    invariant if leading is some(newest) {
      (any Server.sky(_, issued, _, _) returned answer {
        issued == newest and scores_a_stop(answer, lines)
      }) and every later in newest_first[i..] { later.issued <= newest }
    }

    invariant every found in candidates {
      (every later in newest_first[i..] { later.issued <= found.run })
        and if leading is some(newest) { newest - found.run <= 12h }
    }

    if hour > run.last_hour or (leading else run.issued) - run.issued > max_lag { continue }
    published = @sky(run.issued, hour, area) catch e {
      // Until there's a leading run, this might have been it, and an older one could be stale.
      if leading is none { fail e }
      continue
    }

    candidate = Hour.of(published else continue, lines)
    if candidate.unknown_views() == 0 { return candidate }
    if leading is none and candidate.has_a_score() { leading = run.issued }
    candidates.push(candidate)
  }

  candidates.min_by(candidate => candidate.unknown_views())
}

spec fn scores_a_stop(answer: Sky?, lines: [sight.Line]) -> Bool {
  answer is some(sky) and any line in lines { sky.view(line) is not none }
}

spec fn is_too_old(run: Moment, lines: [sight.Line]) -> Bool {
  any Server.sky(_, issued, _, _) returned answer {
    scores_a_stop(answer, lines) and issued - run > 12h
  }
}

spec fn was_tried(run: Moment) -> Bool {
  (any Server.sky(_, issued, _, _) returned _ { issued == run })
    or any Server.sky(_, issued, _, _) failed _ { issued == run }
}

// Returns none unless the run has published all three layers of the hour.
fn Server.sky(self, run: Moment, hour: Moment, area: Area) -> Sky? {
  claim if succeeds and result is some(sky) { sky.low.run == run and sky.low.hour == hour }

  // **Nothing is filled in.** Each layer is a grid just as it was read.
  claim if succeeds and result is some(sky) {
    (any Server.grid(_, _, _, _, _) returned some(grid) { identical(sky.low, grid) })
      and (any Server.grid(_, _, _, _, _) returned some(grid) { identical(sky.middle, grid) })
      and any Server.grid(_, _, _, _, _) returned some(grid) { identical(sky.high, grid) }
  }

  low = try @grid(run, hour, :low, area)
  middle = try @grid(run, hour, :middle, area)
  high = try @grid(run, hour, :high, area)
  Sky(low, middle, high)
}

// Returns none if the grid isn't published. A server or a cache might send its latest grid in place
// of the one that was asked for, so the grid's own labels have to agree.
fn Server.grid(self, run: Moment, hour: Moment, layer: Layer, area: Area) -> Grid? {
  claim if succeeds and result is some(grid) {
    grid.run == run and grid.hour == hour and grid.layer == layer
  }

  claim if succeeds and result is some(grid) {
    any web.Response.parse_json<Grid>(_) returned reply { identical(grid, reply) }
  }

  Area { south, north, west, east } = area
  grid = @api.get_json<Grid>(
    "/clouds?run={run}&hour={hour}&layer={layer.name}&south={south}&north={north}&west={west}&east={east}"
  ) catch e {
    // The client calls a 410 :missing too, but that's a grid that has been withdrawn.
    if e.cause is :missing and e.code == "404" { return none }
    fail e
  }

  if grid.run != run or grid.hour != hour or grid.layer != layer {
    fail error.other("it sent another grid in place of run {run}'s {layer.name} cloud for {hour}")
  }

  grid
}
