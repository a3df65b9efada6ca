import random
import zone
import ./helpers { at_base, closed, evening_of, outlook_of, road, tonight, tour_of }
import ./roads { Closure, Road }

// Setting up takes 15 minutes, and packing 10.
fn conditions_of(network: [Road], chances: [List<Percent?>]) -> Conditions {
  Conditions {
    trip: tour_of(["Fell", "Lake"]),
    night: evening_of("18:00", "22:00"),
    network,
    skies: outlook_of("18:00", chances),
  }
}

fn from_base(conditions: Conditions, skipped: [Text] = []) -> Route? {
  best_route(conditions, at_base(conditions, skipped))
}

fn summary(found: Route?) -> Text {
  (found else return "none").steps
    .map(step => {
      what = match step.activity {
        :drive(_) => "to"
        :visit(visit) => "{visit.photo_minutes} min at"
        :carry_on(visit) => "{visit.photo_minutes} min more of view {visit.stop} at"
        :pack => "pack at"
      }

      "{zone.format("%H:%M", step.start)} {what} {step.to}"
    })
    .join(", ")
}

test "a clearer stop is worth a longer drive, but not any drive" {
  sky: List<List<Percent?>> = List.filled(4, [60, 90])
  near = [road("Base", "Fell", 10), road("Base", "Lake", 30)]
  expect summary(from_base(conditions_of(near, sky)))
    == "18:00 to Lake, 18:30 155 min at Lake, 21:30 to Base"

  far = [road("Base", "Fell", 10), road("Base", "Lake", 60)]
  expect summary(from_base(conditions_of(far, sky)))
    == "18:00 to Fell, 18:10 195 min at Fell, 21:50 to Base"
}

test "the route follows a gap as it moves, leaving no earlier and returning no later than it must" {
  network = [road("Base", "Fell", 20), road("Fell", "Lake", 5), road("Lake", "Base", 20)]
  conditions = conditions_of(network, [[0, 0], [90, 0], [0, 80], [none, none]])
  expect summary(from_base(conditions))
    == "18:25 to Fell, 18:45 60 min at Fell, 20:10 to Lake, 20:15 30 min at Lake, 21:10 to Base"
}

test "a closure is waited out, driven round, or beaten home" {
  (closure, expected) = each(
    (closed("12:00", "18:10"), "18:10 to Fell, 18:30 165 min at Fell, 21:40 to Base"),
    (
      closed("12:00", "19:00"),
      "18:00 to Lake, 18:20 to Fell, 18:40 155 min at Fell, 21:40 to Base",
    ),
    (closed("21:55", "23:00"), "18:00 to Fell, 18:20 170 min at Fell, 21:35 to Base"),
  )
  network = [
    road("Base", "Fell", 20, [closure]),
    road("Base", "Lake", 20),
    road("Lake", "Fell", 20),
  ]
  expect summary(from_base(conditions_of(network, List.filled(4, [90, 0])))) == expected
}

test "there's no route to a clear stop that can't be left again, or reached in any time" {
  only_road = each(
    road("Base", "Fell", 20, [Closure { from: tonight("19:34") }]),
    road("Base", "Fell", Int.max_value()),
  )
  expect from_base(conditions_of([only_road], List.filled(4, [90, 90]))) is none
}

test "the base can be a stop" {
  var conditions = conditions_of([], List.filled(4, [90, 90]))
  conditions.trip.base = "Lake"
  expect summary(from_base(conditions)) == "18:00 215 min at Lake"
}

test "the fallback does without every view from the place that matters most" {
  network = [road("Base", "Fell", 10), road("Fell", "Lake", 10)]
  var conditions = conditions_of(network, [[0, 90, 0], [80, 40, 0], [0, 40, 80], [0, 0, 0]])
  conditions.trip.stops.push(conditions.trip.stops[0])
  best = from_base(conditions) else panic("there's a route")
  expect mainstay(best, conditions) == "Fell"
  expect summary(from_base(conditions, ["Fell"]))
    == "18:00 to Fell, 18:10 to Lake, 18:20 145 min at Lake, 21:10 to Fell, 21:20 to Base"
}

test "the place that matters most is judged by all of its visits together" {
  network = [road("Base", "Fell", 5), road("Fell", "Lake", 5), road("Lake", "Base", 5)]
  conditions = conditions_of(network, [[90, 0], [0, 100], [90, 0], [0, 0]])
  best = from_base(conditions) else panic("there's a route")
  [first, middle, last] = best.visits().map(visit => visit.total_chance(conditions))
    else panic("the route goes back to the fell")
  expect max(first, last) < middle < first + last
  expect mainstay(best, conditions) == "Fell"

  // Its fallback starts at the first of them.
  expect best.branch_at("Fell") == Start { at: tonight("18:05"), place: "Fell", skipped: ["Fell"] }
}

test "the way home has the earliest return, then the least driving, and then the later leaving" {
  (reopens, expected) = each(
    ("18:14", "18:14 to Base"),
    ("18:15", "18:15 to Base"),
    ("18:16", "18:00 to Lake, 18:25 to Base"),
  )
  network = [
    road("Fell", "Lake", 25),
    road("Lake", "Base", 25),
    road("Base", "Fell", 35, [closed("12:00", reopens)]),
  ]
  conditions = conditions_of(network, List.filled(4, [90, 90]))
  expect summary(way_home(conditions, Start { at: tonight("18:00"), place: "Fell" })) == expected
}

test "spare time on the way home is spent before leaving" {
  network = [road("Fell", "Lake", 25), road("Lake", "Base", 25, [closed("12:00", "19:00")])]
  start = Start { at: tonight("18:00"), place: "Fell" }
  expect summary(way_home(conditions_of(network, []), start)) == "18:35 to Lake, 19:00 to Base"
}

test "the late way home packs and waits, under however clear a sky, for up to 12 hours" {
  (reopens, expected) = each(
    (tonight("21:41"), "18:00 pack at Fell, 21:41 to Base"),
    (tonight("21:40") + 12h, "18:00 pack at Fell, 09:40 to Base"),
    (tonight("21:40") + 12h + 1s, "none"),
  )
  only_road = road("Base", "Fell", 20, [Closure { from: tonight("12:00"), until: reopens }])
  conditions = conditions_of([only_road], List.filled(4, [90, 90]))
  start = Start { at: tonight("18:00"), place: "Fell", cameras_out: true }
  expect summary(late_way_home(conditions, start)) == expected
}

test "cameras that are out can face any of the place's directions, for as little as a minute" {
  (views, expected) = each(
    ([50, 0, 60], "18:59 1 min more of view 2 at Fell, 19:10 to Base"),
    ([60, 0, 50], "18:59 1 min more of view 0 at Fell, 19:10 to Base"),
    ([29, 90, 29], "18:59 pack at Fell, 19:09 to Base"),
  )
  var conditions = conditions_of([road("Base", "Fell", 10)], [views.map(view => Percent.of(view))])
  conditions.trip.stops.push(conditions.trip.stops[0])
  start = Start { at: tonight("18:59"), place: "Fell", cameras_out: true }
  expect summary(best_plan(conditions, start)) == expected
}

test "a fallback only has the cameras out if the route began by photographing there" {
  start = Start { at: tonight("18:50"), place: "Fell", cameras_out: true }
  (now, branch) = each(
    (90, Start { ..start, skipped: ["Fell"] }),
    (0, Start { at: tonight("19:45"), place: "Fell", skipped: ["Fell"] }),
  )
  conditions = conditions_of([road("Base", "Fell", 10)], [[now, 0], [0, 0], [90, 0]])
  expect best_route(conditions, start)?.branch_at("Fell") == branch
}

// ## A model that tries every route, forward, in a small world
// The evening is 18:54 to 19:06, so that the sky changes halfway. Place 0 is the base.

const names: [Str; 4] = ["Base", "Fell", "Lake", "Junction"]
const length = 12

type PlaceNumber = Int where 0 <= it <= 3
type Brief = Int where 0 <= it <= 2
type Minute = Int where 0 <= it <= 12
type Weather = unknown | overcast | hazy | clear

// A closure begins at a minute, and lasts for 1 to 3.
data SmallRoad { from: PlaceNumber, to: PlaceNumber, extra: Brief, closure: (Minute, Brief)? }

data World {
  roads: List<SmallRoad>,
  weather: List<List<Weather>>,  // for each of the two hours, at each of the two stops
  set_up: Brief,
  pack: Brief,
  extra_photo: Brief,
  origin: PlaceNumber = 0,
  begins: Minute = 0,
  cameras_out: Bool = false,
  skipped: List<PlaceNumber> = [],
}

table chance_in(weather: Weather) -> Percent? {
  :unknown  => none
  :overcast => 20
  :hazy     => 50
  :clear    => 90
}

fn World.conditions(self) -> Conditions {
  night = evening_of("18:54", "19:06")
  network = @roads.map(small => {
    var closures = List<Closure>()
    if small.closure is some((from, extra)) {
      closures.push(Closure { from: night.at(from), until: night.at(from + 1 + extra) })
    }

    road(names[small.from], names[small.to], 1 + small.extra, closures)
  })

  var trip = tour_of(["Fell", "Lake"])
  trip.set_up_minutes = @set_up
  trip.pack_minutes = @pack
  trip.min_photo_minutes = 1 + @extra_photo
  skies = outlook_of("18:00", @weather.map(hour => hour.map(weather => chance_in(weather))))
  Conditions { trip, night, network, skies }
}

fn World.start(self) -> Start {
  skipped = @skipped.map(place => Text() + names[place])
  Start {
    at: tonight("18:54") + 1m * @begins,
    place: names[@origin],
    cameras_out: @cameras_out,
    skipped,
  }
}

fn World.gain(self, place: Int, minute: Int) -> Int {
  if @skipped.any(skipped => skipped == place) { return 0 }
  match @weather[if minute < 6 { 0 } else { 1 }][place - 1] {
    :unknown | :overcast => 0
    :hazy => 50
    :clear => 90
  }
}

// A route's (clear sky, -driving, -time of return, time of leaving).
type Score = (Int, Int, Int, Int)

const no_route: Score = (0, 0, 0, 0)

fn World.best(self) -> Score {
  @every_score().filter(score => score.0 > 0).max() else no_route
}

fn World.best_way_home(self) -> Score {
  ways = @every_score().filter(score => score.0 == 0)
  ways.max_by(((_, driving, home, left)) => (home, driving, left)) else no_route
}

fn World.every_score(self) -> List<Score> {
  // Each of these is a place, the clear sky and the driving so far, and the time of leaving.
  var reached = List.filled(2 * length, Set<(Int, Int, Int, Int)>()), scores = List<Score>()
  if @cameras_out {
    reached[@begins + @pack].add((@origin, 0, 0, @begins))
    var gained = 0
    for minute in @begins..length {
      if @origin is not 1 | 2 or @gain(@origin, minute) == 0 { break }
      gained += @gain(@origin, minute)
      reached[minute + 1 + @pack].add((@origin, gained, 0, @begins))
    }
  }

  for now in @begins..=length {
    if not @cameras_out { reached[now].add((@origin, 0, 0, now)) }
    for (place, clear, driving, left) in reached[now].keys() {
      if place == 0 { scores.push((clear, -driving, -now, left)) }
      reached[now + 1].add((place, clear, driving, left))
      for small in @roads {
        arrival = now + 1 + small.extra
        if small.closure is some((from, extra)) and now <= from + extra and arrival > from {
          continue
        }

        if place == small.from {
          reached[arrival].add((small.to, clear, driving + arrival - now, left))
        }

        if place == small.to {
          reached[arrival].add((small.from, clear, driving + arrival - now, left))
        }
      }

      if place is not 1 | 2 { continue }
      var gained = 0
      for minute in now + @set_up..length {
        if @gain(place, minute) == 0 { break }
        gained += @gain(place, minute)
        if minute - now - @set_up >= @extra_photo {
          reached[minute + 1 + @pack].add((place, clear + gained, driving, left))
        }
      }
    }
  }

  scores
}

fn World.score(self, found: Route?) -> Score {
  steps = (found else return no_route).steps
  var clear = 0, driving = 0, home = 0
  for step in steps {
    home = (step.end - tonight("18:54")).seconds() / 60
    match step.activity {
      :drive(_) => driving += (step.end - step.start).seconds() / 60
      :pack => {}
      :visit(visit) | :carry_on(visit) => {
        first = (visit.photo_start - tonight("18:54")).seconds() / 60
        for minute in first..first + visit.photo_minutes { clear += @gain(visit.stop + 1, minute) }
      }
    }
  }

  (clear, -driving, -home, (steps[0].start - tonight("18:54")).seconds() / 60)
}

test "no route has more clear sky, or wins a tie on driving, return or leaving" (seed: u64) {
  var rng = random.new(seed)
  for _ in 0..20 {
    world = random_world(edit rng)
    expect world.score(from_base(world.conditions())) == world.best()

    // Doing without the fell is the same as its being overcast.
    var worse = copy world
    for edit hour in worse.weather { hour[0] = :overcast }
    expect worse.score(from_base(world.conditions(), ["Fell"])) == worse.best()
  }
}

test "no route is better from any other place and minute, with any stops skipped" (seed: u64) {
  var rng = random.new(seed)
  for _ in 0..20 {
    world = world_under_way(edit rng)
    expect world.score(best_route(world.conditions(), world.start())) == world.best()
  }
}

test "no way home is back sooner, or wins a tie on driving or leaving" (seed: u64) {
  var rng = random.new(seed)
  for _ in 0..20 {
    world = World { ..world_under_way(edit rng), origin: 1 + rng.below(3) }
    expect world.score(way_home(world.conditions(), world.start())) == world.best_way_home()
  }
}

test "no late way home is back sooner, or wins a tie on driving or leaving" (seed: u64) {
  var rng = random.new(seed)
  for _ in 0..20 {
    world = World { ..world_under_way(edit rng), origin: 1 + rng.below(3) }
    (best, start) = (world.best_way_home(), world.start())

    promised = tonight("19:06") - 1m * rng.below(length - world.begins + 1)
    conditions = world.conditions().until(promised)
    is_in_time = best != no_route and tonight("18:54") - 1m * best.2 <= promised
    expect (way_home(conditions, start) is not none) == is_in_time
    if is_in_time { continue }

    // The model stops at 19:06.
    late = late_way_home(conditions, start)
    if best == no_route {
      expect (late?.end() else tonight("19:07")) > tonight("19:06")
    } else {
      expect world.score(late) == best
    }
  }
}

fn world_under_way(edit rng: random.Rng) -> World {
  var world = random_world(edit rng)
  world.origin = rng.below(4)
  world.begins = rng.below(if rng.below(2) == 0 { 4 } else { 13 })
  world.cameras_out = rng.below(2) == 0
  world.skipped = List.filled_by(rng.below(3), _ => rng.below(4))
  world
}

// Generated records lean toward zeros, and most such worlds would have no route at all.
fn random_world(edit rng: random.Rng) -> World {
  roads = List.filled_by(4, _ => SmallRoad {
    from: rng.below(4),
    to: rng.below(4),
    extra: rng.below(3),
    closure: if rng.below(2) == 0 { (rng.below(13), rng.below(3)) } else { none },
  })

  weather = List.filled_by(2, _ => List.filled_by(2, _ => Weather.all[rng.below(4)]))
  World { roads, weather, set_up: rng.below(3), pack: rng.below(3), extra_photo: rng.below(3) }
}
