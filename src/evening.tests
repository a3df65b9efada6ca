import tzdata
import ./helpers { utc }

fn in_finland(date: Str, leave: Str, back_by: Str) -> Evening? {
  on(
    try time.Date.parse(date),
    try time.TimeOfDay.parse(leave),
    try time.TimeOfDay.parse(back_by),
    try tzdata.load("Europe/Helsinki"),
  )
}

fn between(leave: Str, back_by: Str) -> Evening {
  Evening { leave: utc(leave), back_by: utc(back_by) }
}

test "an evening ends before or after midnight" {
  expect in_finland("2027-01-09", "19:00", "23:30")
    == between("2027-01-09T17:00", "2027-01-09T21:30")
  expect in_finland("2027-01-09", "19:00", "02:00")
    == between("2027-01-09T17:00", "2027-01-10T00:00")
  expect in_finland("9999-12-31", "19:00", "02:00") is none
}

test "seconds never lengthen an evening" {
  expect in_finland("2027-01-09", "19:00:01", "23:30:59")
    == between("2027-01-09T17:01", "2027-01-09T21:30")
}

test "when the clocks change, the promise is kept on either reading" {
  expect in_finland("2027-10-30", "21:00", "03:30")?.back_by == utc("2027-10-31T00:30")
  expect in_finland("2027-10-31", "03:30", "06:00")?.leave == utc("2027-10-31T01:30")
}

test "a skipped --back-by is when the clocks jump, and a skipped --leave is its later reading" {
  expect in_finland("2027-03-27", "21:00", "03:30")?.back_by == utc("2027-03-28T01:00")
  expect in_finland("2027-03-28", "03:30", "06:00")?.leave == utc("2027-03-28T01:30")
}

// These clocks jump by an hour, by half of one or by two, and some do so at or just before
// midnight.
const zones: [Str; 5] = [
  "Europe/Helsinki", "Australia/Lord_Howe", "Antarctica/Troll", "America/Nuuk", "America/Havana",
]

test "an evening ends just when a guide who watches the clock sees it reach --back-by" {
  local = tzdata.load(each(zones)) else panic("it's a zone")
  change = local.next_change(utc(each("2028-01-01T00:00", "2028-07-01T00:00")))
    else panic("the clocks change twice a year")
  leave = change - 6h
  first = local.to_local(leave)

  var now = leave
  for minute in 1..600 {
    promised = first.plus(1m * minute) else panic("it's in 2028")
    while "{local.to_local(now)}" < "{promised}" { now += 1m }
    expect on(first.date, first.time, promised.time, local) == Evening { leave, back_by: now }
    expect day_of_leaving(now - 1ms, first.time, promised.time, local) == first.date
    expect day_of_leaving(now, first.time, promised.time, local) == local.to_local(now).date
  }
}

fn day_in_finland(now: Moment, leave: Str, back_by: Str) -> Text? {
  (start, end) = (try time.TimeOfDay.parse(leave), try time.TimeOfDay.parse(back_by))
  "{day_of_leaving(now, start, end, try tzdata.load("Europe/Helsinki"))}"
}

test "yesterday's evening ends at the instant that the clock first reaches its end" {
  (back_by, end, yesterday, today) = each(
    ("03:00", "2028-01-10T01:00", "2028-01-09", "2028-01-10"),
    ("00:00", "2028-01-09T22:00", "2028-01-09", "2028-01-10"),
    ("03:30", "2027-03-28T01:00", "2027-03-27", "2027-03-28"),  // 03:00 becomes 04:00.
    ("05:00", "2027-03-28T02:00", "2027-03-27", "2027-03-28"),
    ("03:30", "2027-10-31T00:30", "2027-10-30", "2027-10-31"),  // 04:00 becomes 03:00.
    ("05:00", "2027-10-31T03:00", "2027-10-30", "2027-10-31"),
  )
  for minute in 0..180 {
    expect day_in_finland(utc(end) - 1ms - 1m * minute, "19:00", back_by) == yesterday
    expect day_in_finland(utc(end) + 1m * minute, "19:00", back_by) == today
  }
}

test "time that has passed isn't planned" {
  whole = between("2027-01-09T17:00", "2027-01-09T21:30")
  expect whole.minutes() == 270 and whole.at(270) == whole.back_by
  expect whole.left_at(utc("2027-01-09T12:00")) == whole
  expect whole.left_at(utc("2027-01-09T18:00") + 1s)?.leave == utc("2027-01-09T18:01")
  expect whole.left_at(utc("2027-01-09T21:30")) is none
}
