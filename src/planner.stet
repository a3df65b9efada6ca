// Finds the best route. It works back from the end of the evening a minute at a time, and notes the
// most that the rest of the evening is worth from each place. That's exact, even where the best
// plan is to wait for a road to open, or to go round it.
import ./clouds { Percent }
import ./evening { Evening }
import ./route { Conditions, Route, Start, Step, Visit }

// Returns the best route. If there's none and the van is away from the base, it's the way home.
pub fn best_plan(conditions: Conditions, start: Start) -> Route? {
  claim if result is some(found) { found.start == start and found.is_checked(conditions) }

  if best_route(conditions, start) is some(best) { return best }
  if start.is_away(conditions.trip) { way_home(conditions, start) } else { none }
}

// Returns the route with the most clear sky to photograph, or none if no visit fits in the evening.
pub fn best_route(conditions: Conditions, start: Start) -> Route? {
  claim if result is some(found) { found.start == start and found.is_checked(conditions) }

  search = Search.run(conditions, start, :clear_sky)
  if (try search.worth()).clear == 0 { return none }
  route_or_panic(start, search.best_steps(), conditions)
}

// Returns the way back with the earliest return, or none if there's none in time.
pub fn way_home(conditions: Conditions, start: Start) -> Route? {
  require start.is_away(conditions.trip)
  claim if result is some(found) { found.start == start and found.is_checked(conditions) }

  search = Search.run(conditions, start, :early_return)
  if search.worth() is none { return none }
  route_or_panic(start, search.best_steps(), conditions)
}

// Returns the way back with the earliest return, or none if even that would be too late.
pub fn late_way_home(conditions: Conditions, start: Start) -> Route? {
  require start.is_away(conditions.trip)

  // **Only when there's no way back in time.**
  proved require way_home(conditions, start) is none
  claim if result is some(found) {
    found.start == start and found.is_checked_as_late(conditions)
  }

  soonest = try way_home(conditions.until(conditions.night.with_overtime().back_by), start)
  route.checked_as_late(start, soonest.steps, conditions)
    else panic("the planner made a late way home that breaks a rule")
}

fn route_or_panic(start: Start, steps: [Step], conditions: Conditions) -> Route {
  route.checked(start, steps, conditions) else panic("the planner made a route that breaks a rule")
}

// Returns the place that gives a route the most clear sky, and the first if several tie. The
// fallback does without it.
pub fn mainstay(plan: Route, conditions: Conditions) -> Text {
  var totals = Map<Text, Int>()
  for visit in plan.visits() {
    place = conditions.trip.stops[visit.stop].place
    totals.get_or_insert(place, 0) += visit.total_chance(conditions)
  }

  (totals.entry_list().min_by(entry => -entry.value) else panic("a best route has a visit")).key
}

// `clear` adds up the chance of a clear view over each minute of photography. `home` is the minute
// of return. There's one of these for each place and minute, so its fields are small.
data Worth { clear: i32 = 0, driving: u16 = 0, home: u16 }

// Only a search for clear sky makes any visits.
type Goal = clear_sky | early_return

fn Worth.beats(self, other: Worth, goal: Goal) -> Bool {
  if goal is :early_return and @home != other.home { return @home < other.home }
  if @clear != other.clear { return @clear > other.clear }
  if @driving != other.driving { return @driving < other.driving }
  @home < other.home
}

fn Worth.with_clear(self, more: Int) -> Worth { Worth { ..self, clear: i32(@clear + more) } }

// `road` is a position in the network, and `to` in the list of places.
data Exit { road: Size, to: Size }

data Place { name: Text, exits: List<Exit> = [], stops: List<Size> = [] }

// For each minute, `chances` has what photography would gain, and `first_gains` what the shortest
// visit's photography would if it began then. They're none where that isn't possible.
data Viewpoint { place: Size, chances: List<Percent?>, first_gains: List<Int?> }

type Move = go_home | wait | drive(Exit) | set_up(stop: Size) | carry_on(stop: Size) | pack

// `night` is what's left of the evening at the start, and minutes count from then. The base is the
// first of `places`, and the van starts at `origin`. `free[minute][place]` is the worth of being
// there with the cameras packed, and `shooting[minute][stop]` that of being there with them out,
// and free to stay or pack. They're none where there's no way home in time.
type Search {
  conditions: read Conditions,
  goal: Goal,
  night: Evening,
  places: List<Place>,
  origin: Size,
  cameras_out: Bool,
  viewpoints: List<Viewpoint>,
  free: List<List<Worth?>>,
  shooting: List<List<Worth?>>,
}

const base = 0

fn Search.run(conditions: Conditions, start: Start, goal: Goal) -> Search {
  var search = Search.new(conditions, start, goal)
  search.fill()
  search
}

fn Search.new(conditions: Conditions, start: Start, goal: Goal) -> Search {
  night = Evening { ..conditions.night, leave: start.at }
  var places = Map<Text, Place>()
  _ = place_index(edit places, conditions.trip.base)
  origin = place_index(edit places, start.place)
  for index, road in conditions.network {
    from = place_index(edit places, road.from)
    to = place_index(edit places, road.to)
    places[road.from].exits.push(Exit { road: index, to })
    places[road.to].exits.push(Exit { road: index, to: from })
  }

  var viewpoints = List<Viewpoint>()
  if goal is :clear_sky {
    for index, stop in conditions.trip.stops {
      viewpoints.push(viewpoint(conditions, night, index, place_index(edit places, stop.place)))
      if not start.skipped.has(stop.place) { places[stop.place].stops.push(index) }
    }
  }

  times = night.minutes() + 1
  no_way: Worth? = none
  free = List.filled(times, List.filled(places.size, no_way))
  shooting = List.filled(times, List.filled(viewpoints.size, no_way))
  Search {
    conditions,
    goal,
    night,
    places: places.values(),
    origin,
    cameras_out: start.cameras_out,
    viewpoints,
    free,
    shooting,
  }
}

fn place_index(edit places: Map<Text, Place>, name: Str) -> Size {
  places.position_or_insert(name, Place { name })
}

fn viewpoint(conditions: Conditions, night: Evening, stop: Size, place: Size) -> Viewpoint {
  Conditions { trip, skies, .. } = conditions
  chances = List.filled_by(night.minutes(), minute => skies.chance(trip, stop, night.at(minute)))
  first_gains = List.filled_by(night.minutes(), minute => {
    var gain = 0
    for later in minute..minute + trip.min_photo_minutes { gain += try try chances.get(later) }
    some(gain)
  })

  Viewpoint { place, chances, first_gains }
}

fn Search.fill(edit self) {
  for minute in reverse 0..@free.size {
    // Packing may take no time, so `shooting` can depend on `free` in the same minute.
    for place in 0..@places.size { @free[minute][place] = @best_move(minute, place)?.1 }
    for stop in 0..@viewpoints.size {
      @shooting[minute][stop] = if @should_stay(minute, stop) {
        @worth_of_staying(minute, stop)
      } else {
        @worth_of_packing(minute, stop)
      }
    }
  }
}

fn Search.worth(self) -> Worth? { @first_move()?.1 }

// Cameras that are out are used or packed at once, and using them wins a tie.
fn Search.first_move(self) -> (Move, Worth)? {
  if not @cameras_out { return @best_move(0, @origin) }
  var best: (Move, Worth)? = none
  for stop in @places[@origin].stops {
    @consider(edit best, :carry_on(stop), @worth_of_staying(0, stop))
  }

  @consider(edit best, :pack, @worth_if_free(@conditions.trip.pack_minutes, @origin))
  best
}

// Waiting wins a tie, so that the guests spend spare time at the base and not by the road.
fn Search.best_move(self, minute: Int, place: Size) -> (Move, Worth)? {
  var best: (Move, Worth)? = none
  if place == base { best = (:go_home, Worth { home: u16(minute) }) }
  @consider(edit best, :wait, @worth_if_free(minute + 1, place))
  for stop in @places[place].stops {
    @consider(edit best, :set_up(stop), @worth_of_setting_up(minute, stop))
  }

  for exit in @places[place].exits {
    @consider(edit best, :drive(exit), @worth_of_driving(minute, exit))
  }

  best
}

fn Search.consider(self, edit best: (Move, Worth)?, move: Move, outcome: Worth?) {
  worth = outcome else return
  if best is some((_, so_far)) and not worth.beats(so_far, @goal) { return }
  best = (move, worth)
}

fn Search.worth_if_free(self, minute: Int, place: Size) -> Worth? { (try @free.get(minute))[place] }

fn Search.worth_of_driving(self, minute: Int, exit: Exit) -> Worth? {
  road = @conditions.network[exit.road]
  arrival = try minute.checked_add(road.minutes)
  rest = try @worth_if_free(arrival, exit.to)
  if not road.is_open(@night.at(minute), @night.at(arrival)) { return none }
  Worth { ..rest, driving: u16(rest.driving + road.minutes) }
}

fn Search.worth_of_setting_up(self, minute: Int, stop: Size) -> Worth? {
  ready = minute + @conditions.trip.set_up_minutes
  gain = try try @viewpoints[stop].first_gains.get(ready)
  (try @shooting[ready + @conditions.trip.min_photo_minutes][stop]).with_clear(gain)
}

fn Search.worth_of_staying(self, minute: Int, stop: Size) -> Worth? {
  gain = try try @viewpoints[stop].chances.get(minute)
  (try @shooting[minute + 1][stop]).with_clear(gain)
}

fn Search.worth_of_packing(self, minute: Int, stop: Size) -> Worth? {
  @worth_if_free(minute + @conditions.trip.pack_minutes, @viewpoints[stop].place)
}

fn Search.should_stay(self, minute: Int, stop: Size) -> Bool {
  staying = @worth_of_staying(minute, stop) else return false
  packing = @worth_of_packing(minute, stop) else return true
  not packing.beats(staying, @goal)
}

// Follows the best moves from the start.
fn Search.best_steps(self) -> List<Step> {
  Conditions { trip, network, .. } = @conditions
  var steps = List<Step>(), minute = 0, place = @origin
  loop {
    is_first = minute == 0 and steps.is_empty()
    next = if is_first { @first_move() } else { @best_move(minute, place) }
    (move, _) = next else panic("every move that's chosen leads home")
    start = @night.at(minute)
    from = @places[place].name
    activity: route.Activity = match move {
      :go_home => return steps
      :wait => {
        minute += 1
        continue
      }
      :drive(exit) => {
        minute += network[exit.road].minutes
        place = exit.to
        :drive(exit.road)
      }
      :set_up(stop) => {
        ready = minute + trip.set_up_minutes
        visit = @visit(stop, ready, at_least: trip.min_photo_minutes)
        minute = ready + visit.photo_minutes + trip.pack_minutes
        :visit(visit)
      }
      :carry_on(stop) => {
        visit = @visit(stop, minute, at_least: 1)
        minute += visit.photo_minutes + trip.pack_minutes
        :carry_on(visit)
      }
      :pack => {
        minute += trip.pack_minutes
        :pack
      }
    }

    steps.push(Step { start, end: @night.at(minute), from, to: @places[place].name, activity })
  }
}

// Returns the spell of photography that begins at `ready`, and goes on while that's worthwhile.
fn Search.visit(self, stop: Size, ready: Int, at_least: Int) -> Visit {
  var done = ready + at_least
  while @should_stay(done, stop) { done += 1 }
  Visit { stop, photo_start: @night.at(ready), photo_minutes: done - ready }
}
