// gap-in-the-clouds TOUR --leave HH:MM --back-by HH:MM [--date YYYY-MM-DD]
//   [--from PLACE [--cameras-out]] [--skip PLACE]...
//
// Plans an aurora tour's evening. FORECAST_URL and ROADS_URL say where the two servers are.
import cli
import clock
import io
import settings
import system
import tasks
import time
import tzdata
import zone { Zone }
import ./ending { Ending }
import ./evening { Evening }
import ./forecast
import ./outlook { Outlook }
import ./report { Report }
import ./roads { Road }
import ./route { Conditions, Start }
import ./tour { Tour }

// Plans an evening of aurora photography around the clouds and the closed roads.
data Options {
  file: cli.File,
  leave: time.TimeOfDay,  // the earliest time to leave
  back_by: time.TimeOfDay,  // the promised time of return
  date: time.Date?,  // the day of leaving, if it isn't today's evening or one that's under way
  from: Text?,  // where the van is, if it isn't at the base
  cameras_out: Bool,  // the cameras are already set up at the --from place
  skip: List<Text>,  // a stop's place where there's to be no photography
}

Options is cli.Cli {
  file as "TOUR",
  leave as "--leave HH:MM",
  back_by as "--back-by HH:MM",
  date as "--date YYYY-MM-DD",
  from as "--from PLACE",
  skip as "--skip PLACE"
}

table Problem | exit_code: u8 {
  no_route    | 1
  bad_input   | 2
  no_answer   | 3
  no_way_back | 4
}

data Failure { problem: Problem, message: LogLine }

fn failure(problem: Problem, take message: LogLine) -> Failure { Failure { problem, message } }

// Says why there's no route under this sky.
fn no_route(skies: Outlook) -> Failure {
  match skies {
    :hourly(_) => failure(:no_route, "no route: no stop in reach is dark and clear for long enough")
    :never_dark => failure(:no_route, "no route: it isn't dark at any stop that evening")
    :no_forecast(reason) => failure(:no_answer, reason)
  }
}

// Returns what the guide has to be told after the page.
fn failures_of(chosen: Ending, words: Report) -> List<Failure> {
  spec shortfall = if words.conditions.skies is :no_forecast(_) {
    Problem.no_answer
  } else {
    Problem.no_route
  }

  // Only a route is a success, and a guide who can't be back in time is told so last.
  claim result.is_empty() == (chosen is :route(_, _, _))
  claim if chosen is :stay_at_base | :way_home(_) { result is [only] and only.problem == shortfall }
  claim if chosen is :no_way_back(late) {
    result.last() is some(Failure { problem: :no_way_back, message })
      and message == system.unquoted_line(words.no_way_back(late))
  }

  skies = words.conditions.skies
  match chosen {
    :route(_, _, _) => []
    :stay_at_base | :way_home(_) => [no_route(skies)]
    :no_way_back(late) => {
      cut_off = failure(:no_way_back, system.unquoted_line(words.no_way_back(late)))

      // The page only says "No forecast.", so the reason is given too.
      if skies is :no_forecast(_) { [no_route(skies), cut_off] } else { [cut_off] }
    }
  }
}

fn read_tour(file: cli.File) -> (Tour, Zone) {
  trip = settings.json_file<Tour>(file.path()) catch e { fail failure(:bad_input, "{e}") }
  local = tzdata.load(trip.time_zone)
    else fail failure(:bad_input, "no time zone is named {trip.time_zone}")
  (trip, local)
}

fn requested_evening(options: Options, local: Zone) -> Evening {
  Options { leave, back_by, date, from, .. } = options
  request = evening.Request { leave, back_by, date, is_out: from is not none }
  request.resolve(Clock.now(), local) catch e { fail failure(:bad_input, e.message) }
}

fn still_to_come(night: Evening) -> Evening {
  night.left_at(Clock.now()) else fail failure(:bad_input, "no time is left before --back-by")
}

fn check_options(options: Options, trip: Tour) {
  if options.cameras_out {
    place = options.from else fail failure(:bad_input, "--cameras-out needs --from")
    if not trip.has_stop_at(place) {
      fail failure(:bad_input, "--cameras-out: the tour has no stop at {place}")
    }
  }

  for place in options.skip {
    if not trip.has_stop_at(place) {
      fail failure(:bad_input, "--skip: the tour has no stop at {place}")
    }
  }
}

// A misspelled stop would otherwise just look unreachable, every evening.
fn check_places(from: Text, trip: Tour, network: [Road]) {
  for place in [from, trip.base] + trip.stops.map(stop => stop.place) {
    if not network.any(road => road.from == place or road.to == place) {
      fail failure(:bad_input, "the road server has no road to {place}")
    }
  }
}

data Servers { weather: forecast.Server, traffic: roads.Server }

fn Servers.from_settings() -> Servers {
  weather = forecast.from_settings() catch e { fail failure(:bad_input, "{e}") }
  traffic = roads.from_settings() catch e { fail failure(:bad_input, "{e}") }
  Servers { weather, traffic }
}

// At the base, there's nothing to plan without both the dark and a forecast.
fn Servers.ask_at_base(self, trip: Tour, night: Evening) -> (Outlook, List<Road>) {
  hours = outlook.dark_hours(trip.stops, night)
  if hours.is_empty() { fail no_route(:never_dark) }
  tasks.all(() => @skies(trip, hours), () => @network(night))
}

// The way home needs no forecast. It may be late, and the road server may leave out any closure
// that begins after the time it's asked about.
fn Servers.ask_when_away(self, trip: Tour, night: Evening) -> (Outlook, List<Road>) {
  hours = outlook.dark_hours(trip.stops, night)
  tasks.all(
    () => @skies(trip, hours) catch e { Outlook.no_forecast(e.message) },
    () => @network(night.with_overtime()),
  )
}

fn Servers.skies(self, trip: Tour, hours: [Moment]) -> Outlook {
  @weather.outlook(trip.stops, hours) catch e {
    fail failure(:no_answer, "can't get the forecast: {e}")
  }
}

fn Servers.network(self, period: Evening) -> List<Road> {
  @traffic.roads(period) catch e { fail failure(:no_answer, "can't get the roads: {e}") }
}

spec fn Options.has_just_passed_back_by(self) -> Bool {
  late_ms = @leave.ms_since_midnight() - @back_by.ms_since_midnight()
  0 <= late_ms < 4h.ms() or 0 <= late_ms + 24h.ms() < 4h.ms()
}

// Fails if there's no page. Otherwise it returns the failures that follow the page.
fn run(options: Options) -> List<Failure> {
  claim never uses Console except [print_plan]

  // The plan is for the guide's own tour, on its clock, and inside the evening that was asked for.
  claim before print_plan(conditions, _, local) {
    (any settings.json_file<Tour>(_, _) returned trip { identical(conditions.trip, trip) })
      and identical(tzdata.load(conditions.trip.time_zone), some(local))
      and any requested_evening(_, used) returned asked {
        identical(used, local) and conditions.night.is_end_of(asked)
      }
  }

  // A guide who's out, and under four hours late, is never given a plan for the next night.
  claim if options.from is not none and options.has_just_passed_back_by() {
    fails Failure { problem: :bad_input, .. }
      and print_plan never called
      and forecast.from_settings never called
      and roads.from_settings never called
  }

  // It starts as the guide said.
  claim before print_plan(conditions, start, _) {
    start.at == conditions.night.leave
      and start.place == (options.from else conditions.trip.base)
      and start.cameras_out == options.cameras_out
      and start.skipped == options.skip
  }

  // It's made from just what the servers said, and the roads were asked about all of its time.
  // Away from the base, that includes all that a late way home may take.
  claim before print_plan(conditions, start, _) {
    (any roads.Server.roads(_, asked) returned network {
      conditions.network == network
        and if start.place == conditions.trip.base {
          conditions.night.is_end_of(asked)
        } else {
          conditions.night.with_overtime().is_end_of(asked)
        }
    })
      and ((any forecast.Server.outlook(_, stops, _) returned skies {
        identical(conditions.skies, skies) and identical(stops, conditions.trip.stops[..])
      }) or (forecast.Server.outlook failed _ and conditions.skies is :no_forecast(_)))
  }

  // Only a guide who's away gets a page with no forecast.
  claim before print_plan(conditions, start, _) {
    if forecast.Server.outlook failed _ {
      conditions.skies is :no_forecast(_) and start.place != conditions.trip.base
    }
  }

  // **The way home needs no clouds.** Of the two servers, only the road server can keep the page
  // from a guide who's away.
  claim if fails Failure { problem: :no_answer, .. } and print_plan never called {
    roads.Server.roads failed _ or any settings.json_file<Tour>(_, _) returned trip {
      (options.from else trip.base) == trip.base
    }
  }

  (trip, local) = read_tour(options.file)
  check_options(options, trip)
  night = still_to_come(requested_evening(options, local))
  servers = Servers.from_settings()

  place = options.from else trip.base
  start = Start { at: night.leave, place, cameras_out: options.cameras_out, skipped: options.skip }
  (skies, network) = if start.is_away(trip) {
    servers.ask_when_away(trip, night)
  } else {
    servers.ask_at_base(trip, night)
  }

  check_places(start.place, trip, network)

  // The servers may have been slow, and a route that should have left already can't be followed.
  rest = still_to_come(night)
  print_plan(
    Conditions { trip, night: rest, network, skies },
    Start { ..start, at: rest.leave },
    local,
  )
}

fn print_plan(conditions: Conditions, start: Start, local: Zone) -> List<Failure> {
  // The page and the failures are made from the same ending.
  spec the_ending = ending.choose(conditions, start)
  spec the_words = Report { conditions, local }
  claim any Report.page(writer, from, shown) returned page {
    io.printed() == "{page}\n"
      and identical(writer, the_words)
      and from == start
      and shown == the_ending
  }

  claim result == failures_of(the_ending, the_words)

  chosen = ending.choose(conditions, start)
  words = Report { conditions, local }
  Console.print(words.page(start, chosen))
  failures_of(chosen, words)
}

// The failures are reported in order, and the last one gives the exit code.
fn main() -> u8 {
  options = cli.read<Options>("gap-in-the-clouds") catch e { return cli.report(e) }
  failures = run(options) catch e { [e] }
  var exit_code: u8 = 0
  for reported in failures {
    exit_code = io.report(reported.problem.exit_code, "gap-in-the-clouds: {reported.message}")
  }

  exit_code
}
