// A route, and the rules that every route has to pass before it can be printed. The check works
// from the servers' own times and names, and shares none of the planner's tables.
import ./evening { Evening }
import ./outlook { Outlook }
import ./roads { Road }
import ./tour { Tour }

// All that's known about an evening.
pub data Conditions { trip: Tour, night: Evening, network: List<Road>, skies: Outlook }

// Returns the same conditions, for a plan that has to be back by another time.
pub fn Conditions.until(self, back_by: Moment) -> Conditions {
  Conditions { ..self, night: Evening { ..@night, back_by } }
}

// Where the van is when a plan begins. `skipped` has the places that are ruled out for photography.
pub data Start { at: Moment, place: Text, cameras_out: Bool = false, skipped: List<Text> = [] }

pub fn Start.is_away(self, trip: Tour) -> Bool { @place != trip.base }

// Any time before a step is spent waiting.
pub data Step { start: Moment, end: Moment, from: Text, to: Text, activity: Activity }

// A plan that starts with the cameras out begins with one of the last two, and they come nowhere
// else.
pub type Activity =
  | drive(road: Size)  // `road` is a position in the network.
  | visit(Visit)       // Set up, photograph and pack.
  | carry_on(Visit)    // Photograph and pack.
  | pack

pub fn Step.visit(self) -> Visit? {
  match @activity {
    :visit(visit) | :carry_on(visit) => visit
    :drive(_) | :pack => none
  }
}

// A spell of photography. `stop` is a position in the tour.
pub data Visit { stop: Size, photo_start: Moment, photo_minutes: Size }

pub fn Visit.photo_end(self) -> Moment { @photo_start + 1m * @photo_minutes }

// Adds up the chance of a clear view, in percent, over each minute of photography.
pub fn Visit.total_chance(self, conditions: Conditions) -> Int {
  var total = 0
  for minute in 0..@photo_minutes {
    total += conditions.skies.chance(conditions.trip, @stop, @photo_start + 1m * minute)
      else panic("a route's visits have been checked")
  }

  total
}

// Only `checked` makes one.
pub type Route { pub readonly start: Start, pub readonly steps: List<Step> }

pub spec fn Route.is_checked(self, conditions: Conditions) -> Bool {
  checked(@start, @steps, conditions) is not none
}

// It keeps every rule but the promised minute, misses that by 12 hours at most, and spends none of
// its time on photography.
pub spec fn Route.is_checked_as_late(self, conditions: Conditions) -> Bool {
  @steps.size > 0
    and @end() == @end().round_down(1m)
    and 0s < @end() - conditions.night.back_by <= 12h
    and is_whole_minutes(@end() - conditions.night.back_by)
    and @is_checked(conditions.until(@end()))
    and every step in @steps { step.activity is :drive(_) | :pack }
}

// Returns when the van is back at the base.
pub fn Route.end(self) -> Moment { @steps[@steps.size - 1].end }

pub fn Route.minutes_late(self, conditions: Conditions) -> Int {
  proved require @is_checked_as_late(conditions)

  // **The minutes agree with the return,** with nothing rounded away.
  claim conditions.night.back_by + 1m * result == @end() and 1 <= result <= 720

  (@end() - conditions.night.back_by).seconds() / 60
}

pub fn Route.visits(self) -> List<Visit> { @steps.filter_map(step => step.visit()) }

// Returns the start of the fallback that replaces a place.
pub fn Route.branch_at(self, place: Str) -> Start {
  claim result.place == place and result.skipped == @start.skipped + [result.place]

  // It's the moment when the route's first visit there would have begun.
  claim any i, step in @steps {
    step.activity is :visit(_) | :carry_on(_)
      and step.from == place
      and result.at == step.start
      and result.cameras_out == (step.activity is :carry_on(_))
      and makes_no_visit(@steps[..i], place)
  }

  // **No gap before the fallback.**
  claim every conditions: Conditions {
    if @is_checked(conditions) { @leads_to(result) }
  }

  first = @steps.first_where(step => step.visit() is not none and step.from == place)
    else panic("a fallback replaces a place that the route visits")
  cameras_out = first.activity is :carry_on(_)
  Start { at: first.start, place, cameras_out, skipped: @start.skipped + [first.from] }
}

// A guide who has followed the route until then is between two steps, at that place, and has the
// cameras as it says.
spec fn Route.leads_to(self, branch: Start) -> Bool {
  any i, next in @steps {
    next.start == branch.at
      and if i == 0 {
        @start.place == branch.place
          and @start.at <= branch.at
          and @start.cameras_out == branch.cameras_out
      } else {
        @steps[i - 1].to == branch.place
          and @steps[i - 1].end <= branch.at
          and not branch.cameras_out
      }
  }
}

pub spec fn makes_no_visit(steps: [Step], place: Str) -> Bool {
  every step in steps { step.activity is :drive(_) | :pack or step.from != place }
}

// Returns the steps as a route, or none if they break a rule.
pub fn checked(start: Start, steps: [Step], conditions: Conditions) -> Route? {
  spec trip = conditions.trip
  claim if result is some(route) { route.start == start and route.steps == steps }

  // **Back by the promised minute.** The van goes from where it is to the base, is never in two
  // places at once, and does nothing before the start or outside the evening.
  claim if result is not none {
    steps.size > 0
      and steps[0].from == start.place
      and steps[steps.size - 1].to == trip.base
      and (every i in 1..steps.size {
        steps[i].from == steps[i - 1].to and steps[i].start >= steps[i - 1].end
      })
      and (every step in steps {
        conditions.night.leave <= start.at <= step.start <= step.end <= conditions.night.back_by
      })
  }

  // **No closed roads,** and each drive has its full time on a road that goes there.
  claim if result is not none {
    every step in steps {
      if step.activity is :drive(index) {
        index < conditions.network.size and is_safe_drive(step, conditions.network[index])
      }
    }
  }

  // **Time to set up and pack,** and photography only under a dark sky that's known to be clear
  // enough.
  claim if result is not none {
    every step in steps {
      match step.activity {
        :drive(_) => true
        :visit(visit) => {
          visit.photo_start - step.start >= 1m * trip.set_up_minutes
            and visit.photo_minutes >= trip.min_photo_minutes
            and is_worthwhile_visit(step, visit, conditions)
        }
        :carry_on(visit) => {
          visit.photo_start == step.start
            and visit.photo_minutes >= 1
            and is_worthwhile_visit(step, visit, conditions)
        }
        :pack => step.to == step.from and step.end - step.start >= 1m * trip.pack_minutes
      }
    }
  }

  // **Cameras that are out are used or packed at once,** and no other step counts on their being
  // out.
  claim if result is not none {
    (not start.cameras_out or steps[0].start == start.at) and every i, step in steps {
      (step.activity is :carry_on(_) | :pack) == (i == 0 and start.cameras_out)
    }
  }

  // **No photography at a skipped place.**
  claim if result is not none {
    every place in start.skipped { makes_no_visit(steps, place) }
  }

  // **No photography without a forecast.**
  claim if result is not none and conditions.skies is not :hourly(_) {
    every step in steps { step.activity is :drive(_) | :pack }
  }

  (some(first), some(last)) = (steps.first(), steps.last()) else return none
  if first.from != start.place or last.to != conditions.trip.base { return none }
  if first.needs_cameras_out() != start.cameras_out { return none }
  if start.cameras_out and first.start != start.at { return none }
  for i in 1..steps.size {
    if steps[i].needs_cameras_out() { return none }
    if steps[i].from != steps[i - 1].to or steps[i].start < steps[i - 1].end { return none }
  }

  if steps.all(step => step.is_allowed(start, conditions)) { Route { start, steps } } else { none }
}

// Returns the steps as a late way home, or none if they aren't late, or break any other rule.
pub fn checked_as_late(start: Start, steps: [Step], conditions: Conditions) -> Route? {
  claim if result is some(late) { late.start == start and late.is_checked_as_late(conditions) }

  night = conditions.night
  end = (try steps.last()).end
  if not night.back_by < end <= night.with_overtime().back_by { return none }
  if not is_whole_minutes(end - night.back_by) { return none }
  if steps.any(step => step.visit() is not none) { return none }
  checked(start, steps, conditions.until(end))
}

fn is_whole_minutes(span: Duration) -> Bool { span.micros() % 1m.micros() == 0 }

pub spec fn is_safe_drive(step: Step, road: Road) -> Bool {
  ((step.from, step.to) == (road.from, road.to) or (step.from, step.to) == (road.to, road.from))
    and step.end - step.start >= 1m * road.minutes
    and every at: Moment {
      if step.start <= at < step.end { not road.is_closed_at(at) }
    }
}

spec fn is_worthwhile_visit(step: Step, visit: Visit, conditions: Conditions) -> Bool {
  trip = conditions.trip
  visit.stop < trip.stops.size
    and step.from == trip.stops[visit.stop].place
    and step.to == step.from
    and step.end - (visit.photo_start + 1m * visit.photo_minutes) >= 1m * trip.pack_minutes
    and every minute in 0..visit.photo_minutes {
      conditions.skies.chance(trip, visit.stop, visit.photo_start + 1m * minute) is not none
    }
}

fn Step.needs_cameras_out(self) -> Bool { @activity is :carry_on(_) | :pack }

fn Step.is_allowed(self, start: Start, conditions: Conditions) -> Bool {
  Conditions { trip, night, network, skies } = conditions
  if not night.leave <= start.at <= @start <= @end <= night.back_by { return false }
  if @visit() is some(visit) {
    if start.skipped.has(@from) or not @can_photograph(visit, trip, skies) { return false }
  }

  match @activity {
    :drive(index) => network.get(index) is some(road) and @can_drive(road)
    :visit(visit) => {
      visit.photo_start - @start >= 1m * trip.set_up_minutes
        and visit.photo_minutes >= trip.min_photo_minutes
    }
    :carry_on(visit) => visit.photo_start == @start and visit.photo_minutes >= 1
    :pack => @to == @from and @end - @start >= 1m * trip.pack_minutes
  }
}

fn Step.can_drive(self, road: Road) -> Bool {
  joins = (@from == road.from and @to == road.to) or (@from == road.to and @to == road.from)
  joins and @end - @start >= 1m * road.minutes and road.is_open(@start, @end)
}

fn Step.can_photograph(self, visit: Visit, trip: Tour, skies: Outlook) -> Bool {
  stop = trip.stops.get(visit.stop) else return false
  if @from != stop.place or @to != stop.place { return false }
  if @end - visit.photo_end() < 1m * trip.pack_minutes { return false }
  for minute in 0..visit.photo_minutes {
    if skies.chance(trip, visit.stop, visit.photo_start + 1m * minute) is none { return false }
  }

  true
}
