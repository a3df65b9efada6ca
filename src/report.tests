import ./helpers { tour_of }
import ./page_reader
import ./sight

fn facing(bearing: F64, elevation: F64) -> Text {
  direction(Stop { ..tour_of(["Fell"]).stops[0], bearing, elevation })
}

test "a bearing is named by the nearest point of the compass" {
  (first, last, name) = each(
    (0.0, 22.4, "N"),
    (22.6, 67.4, "NE"),
    (67.6, 112.4, "E"),
    (112.6, 157.4, "SE"),
    (157.6, 202.4, "S"),
    (202.6, 247.4, "SW"),
    (247.6, 292.4, "W"),
    (292.6, 337.4, "NW"),
    (337.6, 360.0, "N"),
  )
  expect facing(first, 14.6)
    == if first == 0.0 { "N, 14.6° up" } else { "{name} {first}°, 14.6° up" }
  expect facing(last, 90.0) == if last == 360.0 { "N, 90° up" } else { "{name} {last}°, 90° up" }
}

test "the direction that the guide reads is the one that was scored" (
  bearing: sight.Bearing,
  elevation: sight.Elevation,
) {
  (read_bearing, read_elevation) = page_reader.facing("({facing(bearing, elevation)})")
  expect read_bearing % 360.0 == bearing % 360.0 and read_elevation == elevation
}

test score {
  none                                   => "?"
  View { low: 0, middle: 0, high: 0 }    => "100%"
  View { low: 1, middle: 0, high: 0 }    => "99% L"
  View { low: 10, middle: 50, high: 20 } => "36% M"
  View { low: 20, middle: 10, high: 50 } => "36% H"
  View { low: 0, middle: 0, high: 100 }  => "0% H"
}
