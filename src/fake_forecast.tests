// A forecast server that's partway through publishing its newest run.
import json
import time
import server/scenarios { FakeResponse, PeerRequest }
import ./clouds { Grid, Percent }
import ./sight { Layer }

// `cover` is the same over the whole of a layer, apart from the patches.
pub data FakeRun {
  issued: Moment,
  last_hour: Moment,
  cover: [Percent; 3] = [0, 0, 0],
  patches: List<Patch> = [],
  unpublished: List<(Moment, Layer)> = [],
}

// A band of cells between two latitudes, for one hour or for all of them.
pub data Patch { layer: Layer, south: F64, north: F64, cover: Percent?, hour: Moment? = none }

pub fn respond(runs: [FakeRun], request: PeerRequest) -> FakeResponse {
  match request.route {
    ["GET", "runs"] => {
      listed = runs.map(run => {
        json.object().put("issued", run.issued).put("last_hour", run.last_hour).finish()
      })

      FakeResponse { body: json.object().raw_list("runs", listed).finish() }
    }
    ["GET", "clouds"] => {
      grid = grid_for(runs, request.query) else return FakeResponse { status: 404 }
      FakeResponse { body: json.encode(grid) }
    }
    else => FakeResponse { status: 404 }
  }
}

const step = 0.1

// Covers just the area that was asked for.
fn grid_for(runs: [FakeRun], query: Map<Text, Text>) -> Grid? {
  issued = try time.parse(query["run"])
  hour = try time.parse(query["hour"])
  layer = try Layer.from_name(query["layer"])
  run = try runs.first_where(each => each.issued == issued)
  expect hour <= run.last_hour
  if run.unpublished.has((hour, layer)) { return none }

  south = try query["south"].to_float()
  west = try query["west"].to_float()
  rows = try ((try query["north"].to_float() - south) / step).round().to_int(1, 1000)
  columns = try ((try query["east"].to_float() - west) / step).round().to_int(1, 1000)
  cover = List.filled_by(rows, row => {
    List.filled(columns, run.cover_at(hour, layer, south + (F64(row) + 0.5) * step))
  })

  Grid { run: issued, hour, layer, south, west, latitude_step: step, longitude_step: step, cover }
}

fn FakeRun.cover_at(self, hour: Moment, layer: Layer, latitude: F64) -> Percent? {
  for patch in @patches {
    is_now = (patch.hour else hour) == hour
    if is_now and patch.layer == layer and patch.south < latitude < patch.north {
      return patch.cover
    }
  }

  @cover[Int(layer)]
}
