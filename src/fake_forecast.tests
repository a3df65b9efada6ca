// A forecast server that's partway through publishing its newest run.
import json
import time
import server/scenarios { FakeResponse, PeerRequest }
import ./clouds { Grid, Percent }
import ./sight { Layer }

// `cover` is the same over the whole of a layer, apart from the patches.
pub data FakeRun {
  issued: Moment,
  last_hour: Moment,
  cover: [Percent; 3] = [0, 0, 0],
  patches: List<Patch> = [],
  unpublished: List<(Moment, Layer)> = [],
  faults: Map<(Moment, Layer), Fault> = Map(),
}

// What's sent every time in place of a grid. A status of 0 ends the call with no reply.
pub type Fault =
  | status(Int)
  | too_slow
  | not_json
  | out_of_range
  | wrong_run
  | wrong_hour
  | wrong_layer

pub fn Fault.of_each_kind() -> List<Fault> {
  [0, 204, 301, 400, 403, 408, 410, 429, 500, 503].map(status => Fault.status(status))
    + [:too_slow, :not_json, :out_of_range, :wrong_run, :wrong_hour, :wrong_layer]
}

// The cells whose centers are in a box, for one hour or for all of them.
pub data Patch {
  layer: Layer,
  south: F64,
  north: F64,
  west: F64 = -360.0,
  east: F64 = 360.0,
  cover: Percent?,
  hour: Moment? = none,
}

pub fn respond(runs: [FakeRun], request: PeerRequest) -> FakeResponse {
  match request.route {
    ["GET", "runs"] => {
      listed = runs.map(run => {
        json.object().put("issued", run.issued).put("last_hour", run.last_hour).finish()
      })

      FakeResponse { body: json.object().raw_list("runs", listed).finish() }
    }
    ["GET", "clouds"] => {
      grid = grid_for(runs, request.query) else return FakeResponse { status: 404 }
      run = runs.first_where(each => each.issued == grid.run) else panic("the grid is of a run")
      match run.faults.get((grid.hour, grid.layer)) {
        none => FakeResponse { body: json.encode(grid) }
        some(fault) => fault.in_place_of(grid)
      }
    }
    else => FakeResponse { status: 404 }
  }
}

fn Fault.in_place_of(self, grid: Grid) -> FakeResponse {
  match self {
    :status(status) => FakeResponse { status }
    :too_slow => FakeResponse { body: json.encode(grid), delay_ms: 11_000 }
    :not_json => FakeResponse { body: "<html>" }
    :out_of_range => FakeResponse { body: json.encode(grid).replace("]]", ",101]]") }
    :wrong_run => FakeResponse { body: json.encode(Grid { ..grid, run: grid.run + 1h }) }
    :wrong_hour => FakeResponse { body: json.encode(Grid { ..grid, hour: grid.hour + 1h }) }
    :wrong_layer => {
      layer = Layer.all[(Int(grid.layer) + 1) % 3]
      FakeResponse { body: json.encode(Grid { ..grid, layer }) }
    }
  }
}

// In Lapland, these cells are about 11 km by 10.
const latitude_step = 0.1
const longitude_step = 0.25

// Covers just the area that was asked for, in whole cells.
fn grid_for(runs: [FakeRun], query: Map<Text, Text>) -> Grid? {
  issued = try time.parse(query["run"])
  hour = try time.parse(query["hour"])
  layer = try Layer.from_name(query["layer"])
  run = try runs.first_where(each => each.issued == issued)
  expect hour <= run.last_hour
  if run.unpublished.has((hour, layer)) { return none }

  south = try query["south"].to_float()
  west = try query["west"].to_float()
  rows = try ((try query["north"].to_float() - south) / latitude_step).round().to_int(1, 1000)
  columns = try ((try query["east"].to_float() - west) / longitude_step).ceil().to_int(1, 1000)
  cover = List.filled_by(rows, row => {
    latitude = south + (F64(row) + 0.5) * latitude_step
    List.filled_by(columns, column => {
      run.cover_at(hour, layer, latitude, west + (F64(column) + 0.5) * longitude_step)
    })
  })

  Grid { run: issued, hour, layer, south, west, latitude_step, longitude_step, cover }
}

fn FakeRun.cover_at(self, hour: Moment, layer: Layer, latitude: F64, longitude: F64) -> Percent? {
  for patch in @patches {
    is_now = (patch.hour else hour) == hour
    is_here = patch.south < latitude < patch.north and patch.west < longitude < patch.east
    if is_now and is_here and patch.layer == layer { return patch.cover }
  }

  @cover[Int(layer)]
}
