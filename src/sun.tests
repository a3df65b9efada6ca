import ./helpers { utc }

// The sun is due south here at about 10:00 UTC.
const north = Point { latitude: 69.0, longitude: 30.0 }

test "at the solstices, the sun is the earth's tilt away from the equator" {
  expect altitude(north, utc("2027-12-22T10:00")).is_near(21.0 - 23.44, 0.02)
  expect altitude(north, utc("2027-12-22T22:00")).is_near(-21.0 - 23.44, 0.02)
  expect altitude(north, utc("2027-06-21T10:00")).is_near(21.0 + 23.44, 0.02)
  expect altitude(north, utc("2027-06-21T22:00")).is_near(-21.0 + 23.44, 0.02)
}

test "in early November, the sun is 16 minutes ahead of the clock" {
  // On the equator, it crosses the horizon six hours after its own noon.
  equator = Point { latitude: 0.0, longitude: 0.0 }
  expect altitude(equator, utc("2027-11-03T17:43")) > 0.0
  expect altitude(equator, utc("2027-11-03T17:44")) < 0.0
}

test "the polar night has twilight at noon, and summer has no dark at all" {
  expect not is_dark(north, utc("2027-12-22T10:00"))
  expect not is_dark(north, utc("2027-06-21T22:00"))
}

test "dark falls when the sun is 12 degrees down" {
  // By hand, from a declination of -23.44 degrees, that's 4 h 1 min after noon at 09:58.
  expect not is_dark(north, utc("2027-12-22T13:58"))
  expect is_dark(north, utc("2027-12-22T14:00"))
}

test "south of the equator, the seasons are the other way round" {
  south = Point { latitude: -69.0, longitude: 30.0 }
  expect altitude(south, utc("2027-12-22T10:00")).is_near(21.0 + 23.44, 0.02)
  expect is_dark(south, utc("2027-06-21T22:00")) and not is_dark(south, utc("2027-12-22T22:00"))
}
