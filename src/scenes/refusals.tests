// A mistake in the command line, the tour or the settings gets a message, exit code 2 and no page.
import json
import random
import time
import server/scenarios { CommandResult, Peers, peer_address, run_command, write_file }
import ../main { with_servers, with_settings }
import ./scene { Servers, eight_to_eleven, inari, january, march, nellim, out_at_inari }

with scenarios
with Peers = Servers {}

const same_time: Str = "--leave and --back-by are the same time"
const too_far: Str = "--date is too far ahead"
const no_time: Str = "no time is left before --back-by"
const too_long: Str = "--back-by is over 20 hours after --leave: if it has passed, give a new one"

const in_2030: Str = "--date 2030-01-09 --leave 21:00 --back-by 01:30"

fn refusal(message: Str) -> CommandResult {
  CommandResult { exit_code: 2, stderr: "gap-in-the-clouds: {message}\n" }
}

test "a mistake in the command line is named before the servers' settings are read" {
  (options, message) = each(
    ("--leave 20:00", "--back-by is needed (see --help)"),

    ("--leave 00:00 --back-by 00:00", same_time),
    ("--date 2030-01-10 --leave 01:30 --back-by 01:30 --from Inari", same_time),

    ("--date 9999-12-31 --leave 19:00 --back-by 03:00", too_far),
    ("--date 9999-12-31 --leave 23:50 --back-by 00:10 --from Inari", too_far),

    // These ended last night, a minute ago and last year, and the last is in the repeated hour.
    ("--date 2027-02-28 --leave 20:00 --back-by 23:00", no_time),
    ("--date 2027-03-01 --leave 01:00 --back-by 10:59 --from Nellim", no_time),
    ("--date 2026-12-31 --leave 21:00 --back-by 01:30 {out_at_inari} --skip Inari", no_time),
    ("--date 2030-10-27 --leave 03:05 --back-by 03:50 --from Inari", no_time),

    // The 20 hours come before the date. The last two pass them, by being just 20 or having
    // no --from.
    ("--leave 01:35 --back-by 01:30 --from Inari", too_long),
    ("--date 2030-01-10 --leave 01:35 --back-by 01:30 {out_at_inari}", too_long),
    ("--date 2030-01-10 --leave 00:10 --back-by 23:50 --from Nellim", too_long),
    ("--date 9999-12-31 --leave 05:29:59 --back-by 01:30 --from Inari", too_long),
    ("--date 2027-01-01 --leave 05:29 --back-by 01:30 --from Ivalo", too_long),
    ("--date 2027-01-01 --leave 05:30 --back-by 01:30 --from Inari", no_time),
    ("--date 2027-01-01 --leave 01:35 --back-by 01:30", no_time),

    ("{in_2030} --cameras-out", "--cameras-out needs --from"),
    ("{in_2030} --from Kaamanen --cameras-out", "--cameras-out: the tour has no stop at Kaamanen"),
    ("{in_2030} --from Ivalo --cameras-out", "--cameras-out: the tour has no stop at Ivalo"),

    // The last has two mistakes, and the place comes before the times.
    ("{in_2030} --skip Inari --skip nellim", "--skip: the tour has no stop at nellim"),
    ("{in_2030} --from Inari --skip Ivalo", "--skip: the tour has no stop at Ivalo"),
    ("{in_2030} {out_at_inari} --skip Utsjoki", "--skip: the tour has no stop at Utsjoki"),
    (
      "--date 2030-01-09 --leave 21:00 --back-by 21:00 --skip Utsjoki",
      "--skip: the tour has no stop at Utsjoki",
    ),
  )
  with_settings([], () => {
    expect january([inari, nellim]).run(options) == refusal(message)
  })
}

test "with --from, the limit is 20 hours on the clock, from any time on any day" (seed: u64) {
  var rng = random.new(seed)
  date = ["2028-01-09", "2028-03-25", "2028-10-28"][rng.below(3)]
  leave = time.TimeOfDay.from_ms_since_midnight(60_000 * rng.below(1440))
  length = each(1m * (120 + rng.below(1080)), 20h, 20h + 1s, 20h + 1m * (1 + rng.below(239)))
  options = "--date {date} --leave {leave} --back-by {leave.plus(length)}"
  with_settings([], () => {
    allowed = january().run(options)
    expect allowed.stderr.contains("FORECAST_URL")
    expect january().run("{options} --from Inari")
      == if length > 20h { refusal(too_long) } else { allowed }
  })
}

test "a mistake in the tour file is named before the servers' settings are read" {
  sound = json.encode(january([inari]).tour)
  (text, word) = each(
    (sound.replace("pack_minutes", "pak_minutes"), "pack_minutes"),
    (sound.replace(`"base"`, `"timezone": "Europe/Oslo", "base"`), "timezone"),
    (sound.replace("Europe/Helsinki", "Europe/Ivalo"), "Europe/Ivalo"),
    (sound.replace("68.906", "85.1"), "latitude"),
    (sound.cut_text(`"stops"`).0 + `"stops": []}`, "least"),
  )
  with_settings([], () => {
    write_file("tour.json", text)
    result = run_command("tour.json {in_2030}")
    expect result.exit_code == 2 and result.stdout == "" and result.stderr.contains(word)
  })
}

test "a tour file that isn't there is named" {
  with_settings([], () => {
    result = run_command("absent.json {in_2030}")
    expect result.exit_code == 2 and result.stdout == "" and result.stderr.contains("absent.json")
  })
}

test "a server's address that's missing or isn't a URL is named" {
  (unsound, sound) = each(("FORECAST_URL", "ROADS_URL"), ("ROADS_URL", "FORECAST_URL"))
  with_settings(["{sound}={peer_address("other")}", each("UNRELATED=1", "{unsound}=ivalo")], () => {
    result = march().run(eight_to_eleven)
    expect result.exit_code == 2 and result.stderr.contains(unsound)
  })
}

test "a base or a stop that's on no road is named" {
  var scene = march()
  if each(true, false) { scene.tour.base = "Enare" } else { scene.tour.stops[0].place = "Enare" }
  with_servers(() => {
    expect scene.run(eight_to_eleven) == refusal("the road server has no road to Enare")
  })
}

test "a start that's on no road is named, whether or not it's dark" {
  (date, place) = (each("2028-01-09", "2028-06-21"), each("Utsjoki", "inari"))
  with_servers(() => {
    result = january().run("--date {date} --leave 23:00 --back-by 01:30 --from {place}")
    expect result == refusal("the road server has no road to {place}")
  })
}
