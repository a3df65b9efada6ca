// Makes up a tour, its roads and its weather, and says what the program should make of them.
import random
import zone
import server/scenarios { CommandResult }
import ./clouds { Percent, View }
import ./evening { Evening }
import ./fake_forecast { FakeRun, Patch }
import ./helpers { outlook_with, utc }
import ./outlook { Hour }
import ./roads { Closure, Road }
import ./route { Conditions, Start }
import ./scenes/scene { Scene }
import ./sun
import ./tour { Stop, Tour }

// `runs` is what the forecast server has. `offset` is how far the tour's clock is ahead of UTC.
pub data Night { conditions: Conditions, runs: List<FakeRun>, offset: Duration }

const places: [Str; 4] = ["Ivalo", "Inari", "Kiilopää", "Saariselkä"]

// Each stop's place, latitude and rough bearing, and the south edge of a band of high cloud that's
// on its sight line and no other's.
const views: [(Str, F64, F64, F64); 4] = [
  ("Inari", 69.05, 0.0, 69.5),
  ("Inari", 69.05, 180.0, 68.6),
  ("Kiilopää", 67.55, 0.0, 68.0),
  ("Ivalo", 67.45, 180.0, 67.0),
]

// The evening starts at about dusk, and often ends after midnight. A brief one is shorter than many
// a drive.
pub fn new(edit rng: random.Rng, is_brief: Bool = false) -> Night {
  leave = utc("2027-03-01T16:30") + 1m * rng.below(180)
  minutes = if is_brief { 1 + rng.below(40) } else { 120 + rng.below(180) }
  night = Evening { leave, back_by: leave + 1m * minutes }
  (time_zone, offset) = if rng.below(2) == 0 {
    ("Europe/Helsinki", 2h)
  } else {
    ("Europe/Oslo", 1h)
  }

  trip = Tour {
    time_zone,
    base: "Ivalo",
    set_up_minutes: rng.below(20),
    pack_minutes: rng.below(20),
    min_photo_minutes: 1 + rng.below(40),
    min_clear_percent: 1 + rng.below(60),
    stops: views[..3 + rng.below(2)].map(((place, latitude, roughly, _)) => {
      bearing = near(edit rng, roughly, 20.0).floor_mod(360.0)
      Stop { place, latitude, longitude: 27.05, bearing, elevation: near(edit rng, 10.0, 0.5) }
    }),
  }

  // Every place is on one of the first three roads.
  network = List.filled_by(6, i => Road {
    name: "road {i}",
    from: places[if i < 3 { i + 1 } else { rng.below(4) }],
    to: places[rng.below(if i < 3 { i + 1 } else { 4 })],
    minutes: 1 + rng.below(40),
    closures: List.filled_by(rng.below(3), _ => closure(edit rng, leave)),
  })

  var runs = List<FakeRun>(), hours = Map<Moment, Hour?>()
  for issued in ["00:00", "06:00"] {
    runs.push(FakeRun { issued: utc("2027-03-01T{issued}"), last_hour: night.back_by })
  }

  for minute in 0..night.minutes() {
    at = night.at(minute)
    is_dark = trip.stops.any(stop => {
      sun.is_dark(stop.point(), at) and sun.is_dark(stop.point(), at + 1m)
    })

    hour = at.round_down(1h)
    if is_dark and not hours.has(hour) {
      hours[hour] = publish(edit rng, edit runs, hour, trip.stops.size)
    }
  }

  Night {
    conditions: Conditions { trip, night, network, skies: outlook_with(hours) },
    runs,
    offset,
  }
}

// Puts the van anywhere at the evening's start, and skips some of the stops.
pub fn Night.any_start(self, edit rng: random.Rng) -> Start {
  Conditions { trip, night, .. } = @conditions
  place = places[rng.below(4)]
  cameras_out = trip.has_stop_at(place) and rng.below(2) == 0
  skipped = List.filled_by(rng.below(3), _ => trip.stops[rng.below(trip.stops.size)].place)
  Start { at: night.leave, place, cameras_out, skipped }
}

// Runs the command for the evening, from the base unless there's a start.
pub fn Night.plan(self, from: Start? = none) -> CommandResult {
  Conditions { trip, night, network, .. } = @conditions
  var options = "--leave {@clock(night.leave)} --back-by {@clock(night.back_by)}"
  if from is some(start) {
    options.add(" --date 2027-03-01 --from {start.place}")
    if start.cameras_out { options.add(" --cameras-out") }
    for place in start.skipped { options.add(" --skip {place}") }
  }

  Scene { tour: trip, roads: network, runs: @runs }.run(options)
}

pub fn Night.clock(self, at: Moment) -> Text { zone.format("%H:%M", at + @offset) }

// Half of the time, it's the angle itself.
fn near(edit rng: random.Rng, angle: F64, spread: F64) -> F64 {
  if rng.below(2) == 0 { angle } else { angle + spread * (2.0 * rng.float() - 1.0) }
}

// Its ends are seldom on a whole minute.
fn closure(edit rng: random.Rng, leave: Moment) -> Closure {
  from = leave - 1h + 1s * rng.below(6 * 3600)
  Closure { from, until: if rng.below(8) == 0 { none } else { from + 1s * (1 + rng.below(5400)) } }
}

// Adds an hour to each run, from the oldest, and returns the one that should be used.
fn publish(edit rng: random.Rng, edit runs: List<FakeRun>, hour: Moment, stops: Size) -> Hour? {
  var best: Hour? = none, fewest_missing = Int(stops)
  for edit run in runs {
    var seen = List<View?>(), missing = 0
    for (_, _, _, south) in views[..stops] {
      cover: Percent? = if rng.below(6) == 0 { none } else { rng.below(101) }
      run.patches.push(Patch { layer: :high, south, north: south + 0.1, cover, hour })
      seen.push(cover.map(high => View { low: 0, middle: 0, high }))
      if cover is none { missing += 1 }
    }

    if rng.below(5) == 0 {
      run.unpublished.push((hour, :high))
    } else if missing <= fewest_missing {
      (best, fewest_missing) = (some(Hour { run: run.issued, views: seen }), missing)
    }
  }

  best
}
