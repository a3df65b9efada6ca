import tzdata
import ./helpers { utc }

fn in_finland(date: Str, leave: Str, back_by: Str) -> Evening? {
  on(
    try time.Date.parse(date),
    try time.TimeOfDay.parse(leave),
    try time.TimeOfDay.parse(back_by),
    try tzdata.load("Europe/Helsinki"),
  )
}

fn between(leave: Str, back_by: Str) -> Evening {
  Evening { leave: utc(leave), back_by: utc(back_by) }
}

test "an evening ends before or after midnight" {
  expect in_finland("2027-01-09", "19:00", "23:30")
    == between("2027-01-09T17:00", "2027-01-09T21:30")
  expect in_finland("2027-01-09", "19:00", "02:00")
    == between("2027-01-09T17:00", "2027-01-10T00:00")
  expect in_finland("9999-12-31", "19:00", "02:00") is none
}

test "seconds never lengthen an evening" {
  expect in_finland("2027-01-09", "19:00:01", "23:30:59")
    == between("2027-01-09T17:01", "2027-01-09T21:30")
}

test "when the clocks change, the promise is kept on either reading" {
  expect in_finland("2027-10-30", "21:00", "03:30")?.back_by == utc("2027-10-31T00:30")
  expect in_finland("2027-10-31", "03:30", "06:00")?.leave == utc("2027-10-31T01:30")
}

test "a skipped --back-by is when the clocks jump, and a skipped --leave is its later reading" {
  expect in_finland("2027-03-27", "21:00", "03:30")?.back_by == utc("2027-03-28T01:00")
  expect in_finland("2027-03-28", "03:30", "06:00")?.leave == utc("2027-03-28T01:30")
}

fn day_in_finland(now: Moment, leave: Str, back_by: Str) -> Text? {
  (start, end) = (try time.TimeOfDay.parse(leave), try time.TimeOfDay.parse(back_by))
  "{day_of_leaving(now, start, end, try tzdata.load("Europe/Helsinki"))}"
}

test "yesterday's evening ends at the instant that the clock first reaches its end" {
  (back_by, end, yesterday, today) = each(
    ("03:00", "2028-01-10T01:00", "2028-01-09", "2028-01-10"),
    ("00:00", "2028-01-09T22:00", "2028-01-09", "2028-01-10"),
    ("03:30", "2027-03-28T01:00", "2027-03-27", "2027-03-28"),  // 03:00 becomes 04:00.
    ("05:00", "2027-03-28T02:00", "2027-03-27", "2027-03-28"),
    ("03:30", "2027-10-31T00:30", "2027-10-30", "2027-10-31"),  // 04:00 becomes 03:00.
    ("05:00", "2027-10-31T03:00", "2027-10-30", "2027-10-31"),
  )
  for minute in 0..180 {
    expect day_in_finland(utc(end) - 1ms - 1m * minute, "19:00", back_by) == yesterday
    expect day_in_finland(utc(end) + 1m * minute, "19:00", back_by) == today
  }
}

test "time that has passed isn't planned" {
  whole = between("2027-01-09T17:00", "2027-01-09T21:30")
  expect whole.minutes() == 270 and whole.at(270) == whole.back_by
  expect whole.left_at(utc("2027-01-09T12:00")) == whole
  expect whole.left_at(utc("2027-01-09T18:00") + 1s)?.leave == utc("2027-01-09T18:01")
  expect whole.left_at(utc("2027-01-09T21:30")) is none
}
