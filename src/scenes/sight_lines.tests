// A stop is judged by the clouds along its viewing direction.
import server/scenarios { Peers }
import ../fake_forecast { Patch }
import ../main { with_servers }
import ../page_reader { row }
import ../tour { Stop }
import ./scene { Servers, eight_to_eleven, eight_to_nine, march, north_of_inari }

with scenarios
with Peers = Servers {}

test "distant cloud on the sight line spoils a stop that's clear overhead" {
  var scene = march()
  scene.runs[0].patches = [north_of_inari(90)]
  with_servers(() => {
    result = scene.run(eight_to_eleven)
    expect row(result, "Inari") == "10% H | 10% H | 10% H"
    expect row(result, "Kiilopää") == "100% | 100% | 100%"
  })
}

// The last two columns say where the ground is 50 km from Inari, in degrees from the stop.
table Facing | label: Str | bearing: Int | north: F64 | east: F64 {
  n          | "N"        | 0            | 0.45       | 0.0
  ne         | "NE"       | 45           | 0.32       | 0.89
  e          | "E"        | 90           | 0.0        | 1.26
  se         | "SE"       | 135          | -0.32      | 0.89
  s          | "S"        | 180          | -0.45      | 0.0
  sw         | "SW"       | 225          | -0.32      | -0.89
  w          | "W"        | 270          | 0.0        | -1.26
  nw         | "NW"       | 315          | 0.32       | -0.89
}

test "a stop is scored in the direction that the guide is told to face, and in no other" {
  var scene = march()
  (facing, cloud) = (each(Facing.all), each(Facing.all))
  (latitude, longitude) = (69.05 + cloud.north, 27.05 + cloud.east)
  scene.runs[0].patches = [
    Patch {
      layer: :high,
      south: latitude - 0.1,
      north: latitude + 0.1,
      west: longitude - 0.25,
      east: longitude + 0.25,
      cover: 40,
    },
  ]
  scene.tour.stops[0].bearing = F64(facing.bearing)

  // With Kiilopää out of reach, the route goes to Inari whatever it scores.
  scene.roads[1].minutes = 90
  with_servers(() => {
    result = scene.run(eight_to_eleven)
    (score, chance) = if cloud == facing { ("60% H", 60) } else { ("100%", 100) }
    expect row(result, "Inari ({facing.label}, 10° up)") == "{score} | {score} | {score}"
    expect result.stdout.contains("Photograph ({facing.label}, 10° up) for 85 min, {chance}% clear")
  })
}

test "two views from one place that are both roughly north can be told apart" {
  var scene = march()
  scene.runs[0].patches = [Patch { ..north_of_inari(100), west: 27.05 }]
  stop = scene.tour.stops[0]
  scene.tour.stops = [Stop { ..stop, bearing: 340.0 }, Stop { ..stop, bearing: 20.0 }]
  with_servers(() => {
    result = scene.run(eight_to_eleven)
    expect result.stdout.contains("Photograph (N 340°, 10° up) for 85 min, 100% clear")
    expect row(result, "Inari (N 20°, 10° up)") == "0% H | 0% H | 0% H"
  })
}

test "a cloud only blocks the view at the elevations that pass through it" {
  var scene = march()
  scene.runs[0].patches = [north_of_inari(90)]
  (elevation, score) = each((0, "100%"), (2, "100%"), (8, "10% H"), (20, "100%"), (90, "100%"))
  for edit stop in scene.tour.stops { stop.elevation = F64(elevation) }
  with_servers(() => {
    expect row(scene.run(eight_to_eleven), "Inari (N, {elevation}° up)")
      == "{score} | {score} | {score}"
  })
}

test "the grids that are asked for reach the end of a level sight line, 390 km away" {
  var scene = march()
  bearing = F64(each(Facing.all).bearing)
  scene.tour.stops = scene.tour.stops.map(stop => Stop { ..stop, bearing, elevation: 0.0 })
  with_servers(() => {
    result = scene.run(eight_to_nine)
    expect row(result, "Inari") == "100%" and row(result, "Kiilopää") == "100%"
  })
}
