// The tests in this folder run the real main against fake servers, on a simulated network and
// clock. Each takes one of the two scenes below, changes what it's about, and calls `run` inside
// `with_servers`. The clock starts on Monday 2027-03-01 at 11:00 in Finland, which is 09:00 in UTC.
import json
import time
import server/scenarios { CommandResult, FakeResponse, PeerRequest, Peers, run_command, write_file }
import ../busy_server { Hiccup, RateLimit }
import ../clouds { Percent }
import ../fake_forecast { FakeRun, Fault, Patch }
import ../helpers { utc }
import ../roads { Closure, Road }
import ../sight { Layer }
import ../tour { Stop, Tour }

// The guide's tour, and what the two servers have. `hiccups` has the replies to the first calls for
// a path, such as "clouds". `limit` only applies to the forecast server.
pub data Scene {
  tour: Tour,
  roads: List<Road>,
  runs: List<FakeRun>,
  hiccups: Map<Text, List<Hiccup>> = Map(),
  limit: RateLimit? = none,
}

// Returns the scene with one more closure on each of these roads.
pub fn Scene.closing(self, roads: [Road], closure: Closure) -> Scene {
  var scene = copy self
  for road in roads {
    at = @roads.find_where(each => Road { ..each, closures: [] } == road)
      else panic("the scene has no such road")
    scene.roads[at].closures.push(closure)
  }

  scene
}

// Writes tour.json, and gives the servers their answers.
pub fn Scene.set(self) {
  write_file("tour.json", json.encode(@tour))
  Peers.scene = self
}

pub fn Scene.run(self, options: Str) -> CommandResult {
  @set()
  run_command("tour.json {options}")
}

fn tour_from_ivalo(take stops: List<Stop>) -> Tour {
  Tour { base: "Ivalo", set_up_minutes: 15, pack_minutes: 10, stops }
}

fn facing_north(place: Str, latitude: F64, longitude: F64, elevation: F64) -> Stop {
  Stop { place, latitude, longitude, bearing: 0.0, elevation }
}

fn open_road(name: Str, from: Str, to: Str, minutes: Int) -> Road {
  Road { name, from, to, minutes, closures: [] }
}

// ## March
// Today's evening under a clear sky, for tests that put a cloud on one sight line. The stops are a
// degree apart, and each line is in the high cloud from 0.3 to 0.6 degrees north of its stop.

pub fn march() -> Scene {
  Scene {
    tour: tour_from_ivalo([
      facing_north("Inari", 69.05, 27.05, elevation: 10.0),
      facing_north("Kiilopää", 68.05, 27.45, elevation: 10.0),
    ]),
    roads: [e75, open_road("E75", "Kiilopää", "Ivalo", 45)],
    runs: [run_at("00:00")],
  }
}

pub const eight_to_eleven: Str = "--leave 20:00 --back-by 23:00"

// This has one hour's column, and is too short for a route.
pub const eight_to_nine: Str = "--leave 20:00 --back-by 21:00"

// The forecast's times are in UTC, so 18:00 is the first hour of those evenings.
pub fn today_utc(time_of_day: Str) -> Moment { utc("2027-03-01T{time_of_day}") }

pub fn run_at(issued: Str) -> FakeRun {
  FakeRun { issued: today_utc(issued), last_hour: today_utc("23:00") }
}

pub fn north_of_inari(cover: Percent?) -> Patch {
  Patch { layer: :high, south: 69.5, north: 69.6, cover }
}

// ## January
// The night from Sunday 2028-01-09, with a choice of stops and roads. Inari scores 90%, Nellim 70%
// and Kaamanen, which lies beyond Inari, 60%.

pub const inari = facing_north("Inari", 68.906, 27.029, elevation: 15.0)
pub const nellim = facing_north("Nellim", 68.847, 28.312, elevation: 15.0)
pub const kaamanen = facing_north("Kaamanen", 69.093, 27.19, elevation: 15.0)

pub const e75 = open_road("E75", "Ivalo", "Inari", 35)
pub const old_road = open_road("the old road", "Ivalo", "Inari", 50)
pub const road_969 = open_road("road 969", "Ivalo", "Nellim", 45)

pub fn january(take stops: List<Stop> = [inari, nellim, kaamanen]) -> Scene {
  patches: List<Patch> = [
    Patch { layer: :low, south: 68.0, north: 70.0, west: 27.7, cover: 30 },
    Patch { layer: :low, south: 69.035, north: 70.0, cover: 40 },
  ]
  (issued, last_hour) = (utc("2028-01-09T12:00"), utc("2028-01-12T00:00"))
  Scene {
    tour: tour_from_ivalo(stops),
    roads: [e75, open_road("E75", "Inari", "Kaamanen", 25), old_road, road_969],
    runs: [FakeRun { issued, last_hour, cover: [10, 0, 0], patches }],
  }
}

// These two are on the clock in Finland.
pub fn sunday(time_of_day: Str) -> Moment { utc("2028-01-09T{time_of_day}") - 2h }

pub fn monday(time_of_day: Str) -> Moment { sunday(time_of_day) + 24h }

pub const out_at_inari: Str = "--from Inari --cameras-out"
pub const no_stops: Str = "--skip Inari --skip Nellim --skip Kaamanen"

// Returns the message for a guide who can't be back in time.
pub fn no_way_back(times: Str) -> Text { "gap-in-the-clouds: no way back to Ivalo by {times}\n" }

// A tour of Inari and Nellim. The newer run lacks low cells on Nellim's line, and has this much low
// cloud on Inari's. The older one is whole and clear.
pub fn two_runs(low_cloud: Percent?, older_by: Duration) -> Scene {
  scene = january([inari, nellim])
  clear = FakeRun { ..scene.runs[0], cover: [0, 0, 0], patches: [] }
  west = Patch { layer: :low, south: 68.8, north: 69.1, east: 27.7, cover: low_cloud }
  east = Patch { layer: :low, south: 68.8, north: 69.1, west: 27.7, cover: none }
  older = FakeRun { ..clear, issued: clear.issued - older_by }
  Scene { ..scene, runs: [FakeRun { ..clear, patches: [west, east] }, older] }
}

pub const seven_to_ten: Str = "--date 2028-01-09 --leave 19:00 --back-by 22:00"

// These two go by the three hours of `seven_to_ten`.
pub fn all_evening(cell: Str) -> Text { "{cell} | {cell} | {cell}" }

pub fn on_every_grid(fault: Fault) -> Map<(Moment, Layer), Fault> {
  hours = ["17:00", "18:00", "19:00"].map(time_of_day => utc("2028-01-09T{time_of_day}"))
  Map.of(hours.flat_map(hour => Layer.all.map(layer => (hour, layer))), grid => (grid, fault))
}

// ## The servers

pub shared data Servers { scene: Scene = march(), calls: List<PeerRequest> = [] }

with Peers = Servers {}

pub Servers is Peers {
  fn respond(edit self, request: PeerRequest) -> FakeResponse {
    @calls.push(request)
    if edit @scene.hiccups.get(request.route[1]) is some(next) and not next.is_empty() {
      return next.remove(0).response(request.at)
    }

    if request.peer == "roads" { return roads_response(@scene.roads, request) }
    response = fake_forecast.respond(@scene.runs, request)
    if edit @scene.limit is some(limit) { limit.apply(response, request.at) } else { response }
  }
}

// Leaves out the closures that are outside the time that's asked about, as a real server may.
fn roads_response(network: [Road], request: PeerRequest) -> FakeResponse {
  expect request.route == ["GET", "roads"]
  (from, until) = (asked_time(request, "from"), asked_time(request, "until"))
  listed = network.map(road => {
    closures = road.closures.filter(closure => closure.overlaps(from, until)).map(closure_json)
    ends = json.object().put("name", road.name).put("from", road.from).put("to", road.to)
    ends.put("minutes", road.minutes).raw_list("closures", closures).finish()
  })

  FakeResponse { body: json.object().raw_list("roads", listed).finish() }
}

fn closure_json(closure: Closure) -> Text {
  times = json.object().put("from", closure.from).put("until", closure.until)
  if closure.reason is some(reason) { times.put("reason", reason).finish() } else { times.finish() }
}

pub fn asked_time(request: PeerRequest, name: Str) -> Moment {
  time.parse(request.query[name]) else panic("not a time")
}
