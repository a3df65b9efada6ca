import ./helpers { tour_of }

fn facing(bearing: F64, elevation: F64) -> Text {
  direction(Stop { ..tour_of(["Fell"]).stops[0], bearing, elevation })
}

test "a bearing is named by the nearest point of the compass" {
  (first, last, name) = each(
    (0.0, 22.4, "N"),
    (22.6, 67.4, "NE"),
    (67.6, 112.4, "E"),
    (112.6, 157.4, "SE"),
    (157.6, 202.4, "S"),
    (202.6, 247.4, "SW"),
    (247.6, 292.4, "W"),
    (292.6, 337.4, "NW"),
    (337.6, 360.0, "N"),
  )
  expect facing(first, 14.6) == "{name}, 15° up" and facing(last, 90.0) == "{name}, 90° up"
}

test score {
  none                                   => "?"
  View { low: 0, middle: 0, high: 0 }    => "100%"
  View { low: 1, middle: 0, high: 0 }    => "99% L"
  View { low: 10, middle: 50, high: 20 } => "36% M"
  View { low: 20, middle: 10, high: 50 } => "36% H"
  View { low: 0, middle: 0, high: 100 }  => "0% H"
}
