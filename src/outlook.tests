import ./helpers { evening_of, outlook_of, tonight, tour_of, utc }

test "only the hours with some dark in them need a forecast" {
  stops = tour_of(["Fell"]).stops
  afternoon = evening_of("11:00", "15:00")
  expect dark_hours(stops, afternoon) == [tonight("14:00")]
  further_east = Stop { ..stops[0], longitude: 31.0 }
  expect dark_hours(stops + [further_east], afternoon) == [tonight("13:00"), tonight("14:00")]
  expect dark_hours(stops, evening_of("18:59", "19:01")) == [tonight("18:00"), tonight("19:00")]

  midsummer = Evening { leave: utc("2027-06-21T12:00"), back_by: utc("2027-06-22T11:00") }
  expect dark_hours(stops, midsummer).is_empty()
}

test "a minute is good if it's dark, and its own hour's view is known and clear enough" {
  trip = tour_of(["Fell", "Lake"])
  expected = outlook_of("13:00", [[90, 90], [30, 29], [none, 80]])
  expect expected.chance(trip, 0, tonight("13:59")) is none
  expect expected.chance(trip, 0, tonight("14:00")) == 30
  expect expected.chance(trip, 0, tonight("14:59")) == 30
  expect expected.chance(trip, 1, tonight("14:59")) is none
  expect expected.chance(trip, 0, tonight("15:00")) is none
  expect expected.chance(trip, 1, tonight("15:00")) == 80
  expect expected.chance(trip, 1, tonight("16:00")) is none
}
