// On made-up nights, the printed page is read back, and has to give exactly the checked plans.
import random
import server/scenarios { CommandResult, Peers }
import ../helpers { at_base, hours_of }
import ../main { with_servers }
import ../page_reader { Reader, plans, section }
import ../planner
import ../random_night { Night }
import ../roads { Closure }
import ../route { Conditions, Start }
import ./scene { Servers, no_way_back }

with scenarios
with Peers = Servers {}

test "a guide who follows the page follows the best checked route, or its fallback" (seed: u64) {
  var rng = random.new(seed)
  made_up = random_night.new(edit rng)
  with_servers(() => made_up.check_plans(at_base(made_up.conditions), made_up.plan()))
}

test "the page can be followed from wherever the van is, whatever is skipped" (seed: u64) {
  var rng = random.new(seed)
  made_up = random_night.new(edit rng)
  made_up.check_plans_from(made_up.any_start(edit rng))
}

test "with little time left, the page has a way home that's in time, or else a late one" (
  seed: u64,
) {
  var rng = random.new(seed)
  made_up = random_night.new(edit rng, is_brief: true)
  made_up.check_plans_from(made_up.any_start(edit rng))
}

test "a guide who knows of no closures but those on the page can find no sooner way home" (
  seed: u64,
) {
  var rng = random.new(seed)
  var made_up = random_night.new(edit rng, is_brief: true)
  night = made_up.conditions.night

  // Every road closes at about the promised minute, and may stay closed for too long.
  for edit road in made_up.conditions.network {
    from = night.back_by + 1s * (rng.below(1800) - 600)
    road.closures.push(Closure { from, until: from + 1s * (1 + rng.below(20 * 3600)) })
  }

  start = Start { at: night.leave, place: "Saariselkä" }
  actual = made_up.conditions.until(night.back_by + 12h)
  with_servers(() => {
    result = made_up.plan(start)
    network = Reader { conditions: actual, offset: made_up.offset }.roads(result)
    believed = Conditions { ..actual, network }
    expect planner.way_home(believed, start)?.end() == planner.way_home(actual, start)?.end()
    made_up.check_plans(start, result)
  })
}

test "the page has each stop's own score and run for each hour, and every closure" (seed: u64) {
  var rng = random.new(seed)
  made_up = random_night.new(edit rng)
  Conditions { trip, night, skies, .. } = made_up.conditions
  hours = hours_of(skies).values()
  var scores: List<List<Text>> = [hours_of(skies).keys().map(hour => made_up.clock(hour))]
  for i, stop in trip.stops {
    scores.push(
      [stop.place] + hours.map(hour => match hour {
        some(known) if known.views[i] is some(view) => {
          if view.high == 0 { "100%" } else { "{100 - view.high}% H" }
        }
        else => "?"
      })
    )
  }

  scores.push(
    ["Forecast run"] + hours.map(hour => {
      if hour is some(known) { "Mon {made_up.clock(known.run)}" } else { "none" }
    })
  )

  with_servers(() => {
    result = made_up.plan()
    var printed = copy section(result, "Chance")[1..]
    for i, stop in trip.stops {
      edit name = printed[i + 1][0]
      expect page_reader.facing(name) == (stop.bearing, stop.elevation) and name.ends_with("° up)")
      name.truncate(name.cut_text(" (").0.size)
    }

    expect printed == scores
    made_up.check_closures(result, night.back_by)
  })
}

fn Night.check_plans_from(self, start: Start) {
  with_servers(() => @check_plans(start, @plan(start)))
}

fn Night.check_plans(self, start: Start, result: CommandResult) {
  reader = Reader { conditions: @conditions, offset: @offset }
  best = planner.best_plan(@conditions, start) else {
    if start.place != "Ivalo" { return @check_late_way_home(start, result) }
    is_dark = @conditions.skies is not :never_dark
    expect result.exit_code == 1
    expect if is_dark { plans(result).is_empty() } else { result.stdout == "" }
    return
  }

  @check_closures(result, @conditions.night.back_by)
  if best.visits().is_empty() {
    expect result.exit_code == 1 and plans(result).size == 1
    expect reader.steps(section(result, "Way home"), start) == best.steps
    return
  }

  expect result.exit_code == 0
  expect reader.steps(section(result, "Route: "), start) == best.steps

  var gains = Map<Text, Int>()
  for visit in best.visits() {
    gains.get_or_insert(@conditions.trip.stops[visit.stop].place, 0) += reader.gain(visit)
  }

  mainstay = gains.keys().first_where(place => gains.get(place) == gains.values().max())
    else panic("a route has a visit")
  done = best.steps.find_where(step => step.visit() is not none and step.to == mainstay)
    else panic("the route visits it")
  branch = Start {
    at: best.steps[done].start,
    place: mainstay,
    cameras_out: done == 0 and start.cameras_out,
    skipped: start.skipped + [mainstay],
  }

  fallback = section(result, "Fallback if {mainstay} is clouded over at {@clock(branch.at)}")
  second = planner.best_plan(@conditions, branch) else {
    expect mainstay == "Ivalo" and fallback.size == 2 and fallback[1][0].starts_with("None: ")
    return
  }

  expect reader.steps(fallback, branch) == second.steps
  expect not fallback.any(line => line.has("Set up at {mainstay}"))

  // The route as far as the fallback's minute, and then the fallback, make one sound journey.
  journey = best.steps[..done] + second.steps
  expect route.checked(Start { ..start, skipped: branch.skipped }, journey, @conditions) is not none
}

fn Night.check_late_way_home(self, start: Start, result: CommandResult) {
  promised = @conditions.night.back_by
  longer = @conditions.until(promised + 12h)
  expect result.exit_code == 4
  soonest = planner.way_home(longer, start) else {
    @check_closures(result, promised + 12h)
    expect plans(result).is_empty() and result.stderr == no_way_back(@clock(promised))
    return
  }

  lines = section(result, "Late way home")
  steps = Reader { conditions: @conditions, offset: @offset }.steps(lines, start)
  back = steps[steps.size - 1].end
  @check_closures(result, back)
  expect plans(result).size == 1 and steps == soonest.steps and back > promised
  expect lines[0] == ["Late way home: {(back - promised).seconds() / 60} min late"]
  expect result.stderr == no_way_back("{@clock(promised)}: the earliest is {@clock(back)}")
}

// Expects the page to list just the closures from the evening's start until `end`.
fn Night.check_closures(self, result: CommandResult, end: Moment) {
  Conditions { night, network, .. } = @conditions
  var closed = List<List<Text>>()
  for road in network {
    for closure in road.closures {
      until = closure.until else end
      if until <= night.leave or closure.from >= end { continue }
      from = @clock(max(closure.from, night.leave))
      when = if until < end { "{from}-{@clock(until + 59s)}" } else { "from {from}" }
      closed.push([when, "{road.name}, {road.from} to {road.to}"])
    }
  }

  if closed.is_empty() {
    expect result.stdout.contains("\nNo roads are closed.\n")
  } else {
    expect section(result, "Closed roads")[1..] == closed
  }
}
