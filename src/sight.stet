// Works out which ground a sight line passes over while it climbs through each layer of cloud.

import json { Json }

const earth_radius_km = 6371.0

// A line is followed in pieces that are short enough to be straight on a map.
const piece_km = 0.1

pub table Layer | bottom_km: F64 | top_km: F64 {
  low           | 0.0            | 2.0
  middle        | 2.0            | 6.0
  high          | 6.0            | 12.0
}

pub Layer is Json

// All four are in degrees. No sight line from these latitudes reaches a pole, where a grid of
// latitudes and longitudes stops making sense.
pub type Latitude = F64 where -85.0 <= it <= 85.0, "must be from -85 to 85"
pub type Longitude = F64 where -180.0 <= it <= 180.0, "must be from -180 to 180"
pub type Bearing = F64 where 0.0 <= it <= 360.0, "must be from 0 to 360"
pub type Elevation = F64 where 0.0 <= it <= 90.0, "must be from 0 to 90"

// Longitudes don't wrap, so a line that crosses the 180th meridian carries on to 181.
pub data Point { latitude: F64, longitude: F64 }

pub data Area { south: F64, north: F64, west: F64, east: F64 }

// Each layer has the points, in order, that lie under the part of the line that's inside it.
pub data Line { low: List<Point>, middle: List<Point>, high: List<Point> }

// The bearing is clockwise from true north, and the elevation is up from the horizon.
pub fn line(from: Point, bearing: Bearing, elevation: Elevation) -> Line {
  Line {
    low: track(from, bearing, elevation, :low),
    middle: track(from, bearing, elevation, :middle),
    high: track(from, bearing, elevation, :high),
  }
}

fn track(from: Point, bearing: Bearing, elevation: Elevation, layer: Layer) -> List<Point> {
  near = distance_km(elevation, layer.bottom_km)
  far = distance_km(elevation, layer.top_km)
  whole = ((far - near) / piece_km).to_int(0, 4_000) else panic("no line is 400 km long")
  pieces = whole + 1
  List.filled_by(pieces + 1, i => travel(from, bearing, near + (far - near) * F64(i) / F64(pieces)))
}

// Returns the distance along the ground at which a line reaches this height. The ground curves away
// beneath it, which matters for an aurora that's low on the horizon.
fn distance_km(elevation: Elevation, height_km: F64) -> F64 {
  if height_km == 0.0 { return 0.0 }
  angle = elevation.to_radians()
  steeper = (earth_radius_km * angle.cos() / (earth_radius_km + height_km)).acos()
  earth_radius_km * (steeper - angle).abs()
}

// Follows a great circle.
fn travel(from: Point, bearing: Bearing, km: F64) -> Point {
  arc = km / earth_radius_km
  start = from.latitude.to_radians()
  heading = bearing.to_radians()
  end = (start.sin() * arc.cos() + start.cos() * arc.sin() * heading.cos()).asin()
  turn = (heading.sin() * arc.sin() * start.cos()).atan2(arc.cos() - start.sin() * end.sin())
  Point { latitude: end.to_degrees(), longitude: from.longitude + turn.to_degrees() }
}

// Returns an area that holds every line with room to spare, in whole tenths of a degree.
pub fn area_around(lines: [Line]) -> Area {
  require not lines.is_empty()

  var south = F64.infinity(), north = -F64.infinity()
  var west = F64.infinity(), east = -F64.infinity()
  for point in lines.flat_map(each => each.low + each.middle + each.high) {
    south = min(south, point.latitude)
    north = max(north, point.latitude)
    west = min(west, point.longitude)
    east = max(east, point.longitude)
  }

  Area {
    south: tenth_below(south),
    north: tenth_above(north),
    west: tenth_below(west),
    east: tenth_above(east),
  }
}

fn tenth_below(degrees: F64) -> F64 { ((degrees * 10.0).floor() - 1.0) / 10.0 }
fn tenth_above(degrees: F64) -> F64 { ((degrees * 10.0).ceil() + 1.0) / 10.0 }
