const sample: Str = `{"base": "Ivalo", "set_up_minutes": 15, "pack_minutes": 10, "stops": [{"place": "Inari", "latitude": 68.9, "longitude": 27, "bearing": 0, "elevation": 20}]}`

test "a tour is read, with its defaults" {
  tour = json.decode_strict<Tour>(sample)
  expect tour.time_zone == "Europe/Helsinki"
  expect tour.min_photo_minutes == 30 and tour.min_clear_percent == 30
  expect tour.stops[0].point() == sight.Point { latitude: 68.9, longitude: 27.0 }
}

test "a number that's out of range is refused" {
  (good, bad) = each(
    ("68.9", "90"),
    ("27", "181"),
    (`"bearing": 0`, `"bearing": -1`),
    ("20", "91"),
    ("15", "-1"),
    ("10,", `10, "min_photo_minutes": 0,`),
    ("10,", `10, "min_clear_percent": 0,`),
  )
  expect json.decode_strict<Tour>(sample.replace(good, bad)) fails json.Error { .. }
}
