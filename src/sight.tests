const inari = Point { latitude: 68.9, longitude: 27.0 }

test "a line at 45 degrees is about as far away as it is high" {
  expect distance_km(45.0, 2.0).is_near(2.0, 0.01)
}

test "a level line meets the highest cloud 391 km away, since the ground curves" {
  expect distance_km(0.0, 12.0).is_near(390.7, 0.1)
}

test "a line straight up stays over the stop" {
  for point in line(inari, 0.0, 90.0).high {
    expect point.latitude.is_near(68.9, 1e-9) and point.longitude.is_near(27.0, 1e-9)
  }
}

// ## A model in three dimensions, which shares no formula with the code

type Vector { x: F64, y: F64, z: F64 }

fn Vector.dot(self, other: Vector) -> F64 { @x * other.x + @y * other.y + @z * other.z }

fn position(point: Point, height_km: F64) -> Vector {
  (up, around) = (point.latitude.to_radians(), point.longitude.to_radians())
  radius = 6371.0 + height_km
  Vector {
    x: radius * up.cos() * around.cos(),
    y: radius * up.cos() * around.sin(),
    z: radius * up.sin(),
  }
}

// Returns how far east, north and up a cloud is from a viewer, as parts of its distance.
fn direction(viewer: Point, cloud: Vector) -> Vector {
  eye = position(viewer, 0.0)
  ray = Vector { x: cloud.x - eye.x, y: cloud.y - eye.y, z: cloud.z - eye.z }
  east = position(Point { latitude: 0.0, longitude: viewer.longitude + 90.0 }, 0.0)
  north = position(Point { ..viewer, latitude: viewer.latitude + 90.0 }, 0.0)
  scale = ray.dot(ray).sqrt() * 6371.0
  Vector { x: ray.dot(east) / scale, y: ray.dot(north) / scale, z: ray.dot(eye) / scale }
}

type WholeLatitude = Int where -85 <= it <= 85
type WholeLongitude = Int where -180 <= it <= 180
type WholeBearing = Int where 0 <= it <= 360
type WholeElevation = Int where 0 <= it <= 90

test "where a line enters and leaves each layer, the cloud is in the viewing direction" (
  latitude: WholeLatitude,
  longitude: WholeLongitude,
  bearing: WholeBearing,
  elevation: WholeElevation,
) {
  viewer = Point { latitude: F64(latitude), longitude: F64(longitude) }
  found = line(viewer, F64(bearing), F64(elevation))
  expect found.low[0].latitude.is_near(viewer.latitude, 1e-9)
  expect found.low[0].longitude.is_near(viewer.longitude, 1e-9)

  (around, up) = (F64(bearing).to_radians(), F64(elevation).to_radians())
  crossings = [
    position(found.low[found.low.size - 1], 2.0),
    position(found.middle[0], 2.0),
    position(found.middle[found.middle.size - 1], 6.0),
    position(found.high[0], 6.0),
    position(found.high[found.high.size - 1], 12.0),
  ]
  for cloud in crossings {
    seen = direction(viewer, cloud)
    expect seen.x.is_near(up.cos() * around.sin(), 1e-6)
    expect seen.y.is_near(up.cos() * around.cos(), 1e-6)
    expect seen.z.is_near(up.sin(), 1e-6)
  }
}

test "the area holds every line" {
  lines = [line(inari, 0.0, 10.0), line(Point { latitude: 68.0, longitude: 25.0 }, 270.0, 10.0)]
  expect area_around(lines) == Area { south: 67.8, north: 69.6, west: 23.3, east: 27.1 }
}

data Aim {
  latitude: WholeLatitude,
  longitude: WholeLongitude,
  bearing: WholeBearing,
  elevation: WholeElevation,
}

fn Aim.line(self) -> Line {
  line(
    Point { latitude: F64(@latitude), longitude: F64(@longitude) },
    F64(@bearing),
    F64(@elevation),
  )
}

test "the area holds every point of any two lines" (first: Aim, second: Aim) {
  lines = [first.line(), second.line()]
  area = area_around(lines)
  for found in lines {
    expect (found.low + found.middle + found.high).all(point => {
      area.south < point.latitude < area.north and area.west < point.longitude < area.east
    })
  }
}

test "a line's points are at most 100 m apart, so that it can't jump a cloud" (aim: Aim) {
  found = aim.line()
  points = (found.low + found.middle + found.high).map(point => position(point, 0.0))
  for i in 1..points.size {
    (from, to) = (points[i - 1], points[i])
    gap = Vector { x: to.x - from.x, y: to.y - from.y, z: to.z - from.z }
    expect gap.dot(gap).sqrt() <= 0.1
  }
}
