// Each printed time says which clock it's on if the clocks change, and which day it's on if a late
// page goes on for more than one.
import random
import tzdata
import server/scenarios { Peers }
import ../helpers { utc }
import ../main { with_servers }
import ../page_reader { ending, plans, section }
import ../roads { Closure }
import ./scene { Servers, e75, january, march, monday, no_way_back, old_road, road_969, sunday }

with scenarios
with Peers = Servers {}

test "on a night when the clocks change, each time says which clock it's on" {
  var scene = march()
  scene.runs[0].last_hour = utc("2027-03-29T00:00")
  with_servers(() => {
    result = scene.run("--date 2027-03-27 --leave 23:00 --back-by 04:20")
    expect result.stdout.contains("23:00 EET-23:35 EET")
    expect result.stdout.contains("02:35 EET-02:45 EET   Pack")
    expect result.stdout.contains("02:45 EET-04:20 EEST  Drive to Ivalo")
    expect result.stdout.contains("Fallback if Inari is clouded over at 23:35 EET: ")
  })
}

test "in the hour that the autumn clocks repeat, the times aren't ambiguous" {
  var scene = march()
  scene.runs[0].last_hour = utc("2027-11-01T00:00")
  with_servers(() => {
    result = scene.run("--date 2027-10-30 --leave 23:00 --back-by 04:00")
    expect result.stdout.contains("03:15 EET-03:25 EET    Pack")
    expect result.stdout.contains("23:00 EEST-23:35 EEST  Drive to Inari")
  })
}

test "the closed roads carry the zone if the clocks change before the late return" {
  shut = Closure { from: utc("2028-03-26T00:55"), until: utc("2028-03-26T02:00") }
  snowed_in = january().closing([e75, old_road], shut)
  with_servers(() => {
    result = snowed_in.run("--date 2028-03-26 --leave 02:30 --back-by 02:50 --from Inari")
    expect ending(result).starts_with("""
      Closed roads
        02:55 EET-05:00 EEST  E75, Ivalo to Inari
        02:55 EET-05:00 EEST  the old road, Ivalo to Inari

      Late way home: 105 min late
      """)
  })
}

test "if the clocks change on the late way home, its lines and message carry the zone, but not the table" {
  with_servers(() => {
    result = january().run("--date 2028-03-26 --leave 02:20 --back-by 02:50 --from Kaamanen")
    expect result.exit_code == 4 and section(result, "Chance")[1] == ["02:00"]
    expect result.stderr == no_way_back("02:50 EET: the earliest is 04:20 EEST")
    expect plans(result).join("\n\n") == """
      Late way home: 30 min late
        02:20 EET-02:45 EET   Drive to Inari by E75
        02:45 EET-04:20 EEST  Drive to Ivalo by E75
        04:20 EEST            Back at Ivalo
      """
  })
}

test "the zone goes by the late return, and the minutes are those that really pass" {
  (date, leave, back_by, minutes, promised, earliest) = each(
    ("2028-03-26", "01:59", "02:50", 9, "02:50", "02:59"),
    ("2028-03-26", "02:00", "02:50", 10, "02:50 EET", "04:00 EEST"),
    ("2028-03-26", "02:50", "04:10", 40, "04:10 EEST", "04:50 EEST"),
    ("2028-03-26", "04:00", "04:10", 50, "04:10", "05:00"),
    ("2028-10-29", "02:59", "03:30", 29, "03:30", "03:59"),
    ("2028-10-29", "02:59:30", "03:30", 30, "03:30 EEST", "03:00 EET"),
    ("9999-12-31", "23:40", "23:50", 50, "23:50", "00:40"),
  )
  with_servers(() => {
    result = january().run("--date {date} --leave {leave} --back-by {back_by} --from Kaamanen")
    lines = section(result, "Late way home")
    expect lines[0] == ["Late way home: {minutes} min late"]
    expect lines[lines.size - 1] == [earliest, "Back at Ivalo"]
    expect result.stderr == no_way_back("{promised}: the earliest is {earliest}")
  })
}

// ## Weekdays

test "on a late page, a time that's a day or more after the start has its weekday" {
  snow = Closure { from: sunday("12:00") }
  scene = january().closing([old_road], snow)
  options = "--date 2028-01-09 --leave 17:00 --back-by 06:00 --from Inari"
  with_servers(() => {
    result = scene.closing([e75], Closure { ..snow, until: monday("17:20") }).run(options)
    expect result.exit_code == 4 and ending(result) == """
      Closed roads
        17:00-Mon 17:20  E75, Ivalo to Inari
        from 17:00       the old road, Ivalo to Inari

      Late way home: 715 min late
        17:00-Mon 17:20      Wait at Inari
        Mon 17:20-Mon 17:55  Drive to Ivalo by E75
        Mon 17:55            Back at Ivalo
      """
    expect result.stderr == no_way_back("06:00: the earliest is Mon 17:55")

    sooner = scene.closing([e75], Closure { ..snow, until: monday("16:25") }).run(options)
    expect sooner.stdout.contains("\n  16:25-Mon 17:00  Drive to Ivalo by E75\n")
  })
}

test "every time on a late page is read as the right minute, on whichever day it is" (seed: u64) {
  var rng = random.new(seed)
  finland = tzdata.load("Europe/Helsinki") else panic("it's a zone")

  // The clocks stay as they are, go forward or go back. The van is held for about a day.
  date = ["2028-02-05", "2028-03-25", "2028-10-28"][rng.below(3)]
  leave = utc("{date}T10:00") + 1m * rng.below(600)
  promised = leave + 16h + 1m * rng.below(180)
  reopens = leave + 22h + 5m * rng.below(48)
  drifts = reopens - 1m * (1 + rng.below(120))
  back = reopens + 35m
  snowed_in = january()
    .closing([e75], Closure { from: leave, until: reopens })
    .closing([old_road], Closure { from: leave })
    .closing([road_969], Closure { from: drifts })

  with_servers(() => {
    (start, end) = (finland.format("%H:%M", leave), finland.format("%H:%M", promised))
    result = snowed_in.run("--date {date} --leave {start} --back-by {end} --from Inari")
    lines = section(result, "Closed")[1..] + section(result, "Late way home")[1..]
    var times = lines.flat_map(line => line[0].trim_prefix("from ").split('-').list())
    times.extend(result.stderr.trim().split_text(" by ")[1].split_text(": the earliest is "))

    meant = [leave, reopens, leave, drifts, leave, reopens, reopens, back, back, promised, back]
    expect times.map(text => page_reader.coming_time(text, leave, finland)) == meant

    // A weekday is only given once the clock has come round to the start again.
    next_day = finland.to_local(leave).plus(24h) else panic("it's in 2028")
    for i, at in meant {
      expect times[i][0].is_letter() == ("{finland.to_local(at)}" >= "{next_day}")
    }
  })
}

test "a return after the year 9999 has its weekday too" {
  shut = Closure { from: utc("9999-12-30T00:00"), until: utc("9999-12-31T23:00") }
  snowed_in = january().closing([e75, old_road], shut)
  with_servers(() => {
    result = snowed_in.run("--date 9999-12-31 --leave 00:10 --back-by 20:00 --from Inari")
    expect result.stderr == no_way_back("20:00: the earliest is Sat 01:35")
  })
}
