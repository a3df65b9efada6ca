// No hour comes from a run that's over 12 hours older than its leading run, and only a failure
// before that run is found costs the forecast.
import random
import server/scenarios { Peers, checkpoint }
import ../fake_forecast { Fault }
import ../helpers { utc }
import ../main { with_servers }
import ../page_reader { row }
import ../random_runs
import ../sight { Layer }
import ./scene {
  Scene, Servers, all_evening, asked_time, march, on_every_grid, seven_to_ten, today_utc, two_runs,
}

with scenarios
with Peers = Servers {}

test "last week's clear sky doesn't hide today's overcast one" {
  scene = two_runs(100, older_by: each(24h * 7, 12h + 1s))
  with_servers(() => {
    since = checkpoint()
    result = scene.run(seven_to_ten)
    expect row(result, "Inari") == all_evening("0% L") and row(result, "Nellim") == all_evening("?")
    expect row(result, "Forecast run") == all_evening("Sun 14:00") and result.exit_code == 1
    expect since.outgoing_calls("GET /clouds").all(call => call.contains("run=2028-01-09T12"))
  })
}

test "a whole run that's just 12 hours older is still used" {
  scene = two_runs(100, older_by: 12h)
  with_servers(() => {
    result = scene.run(seven_to_ten)
    expect ["Inari", "Nellim"].all(stop => row(result, stop) == all_evening("100%"))
    expect row(result, "Forecast run") == all_evening("Sun 02:00")
    expect result.stdout.contains("Set up at Inari\n  19:50-21:15  Photograph")
  })
}

test "a new run that scores no stop doesn't rule out last week's" {
  scene = two_runs(none, older_by: 24h * 7)
  with_servers(() => {
    result = scene.run(seven_to_ten)
    expect ["Inari", "Nellim"].all(stop => row(result, stop) == all_evening("100%"))
    expect row(result, "Forecast run") == all_evening("2 Jan 2028 14:00")
  })
}

test "an older run that fails doesn't cost the guide the plan" {
  var scene = two_runs(20, older_by: 6h)
  scene.runs[1].faults = on_every_grid(each(Fault.status(410), :status(500), :wrong_hour))
  with_servers(() => {
    result = scene.run(seven_to_ten)
    expect result.exit_code == 0
    expect row(result, "Inari") == all_evening("80% L")
      and row(result, "Nellim") == all_evening("?")
    expect result.stdout.contains("Route: 85 min of photography, about 68 of them clear")
    expect result.stdout.contains("Set up at Inari\n  19:50-21:15  Photograph")
    expect result.stdout.contains("Fallback if Inari is clouded over at 19:35: go home\n")
  })
}

test "however a grid fails after the leading run, it's as if it weren't published" {
  grid = (utc("2028-01-09T18:00"), each(Layer.all))
  var scene = two_runs(20, older_by: 6h)
  scene.runs[1].unpublished = [grid]
  with_servers(() => {
    expected = scene.run(seven_to_ten).stdout
    scene.runs[1].unpublished = []
    scene.runs[1].faults[grid] = each(Fault.of_each_kind())
    result = scene.run(seven_to_ten)
    expect result.exit_code == 0 and result.stdout == expected
    expect row(result, "Forecast run") == "Sun 08:00 | Sun 14:00 | Sun 08:00"
  })
}

test "a run that fails before a leading run is found costs the forecast" {
  var scene = two_runs(20, older_by: 6h)
  scene.runs[0].faults = on_every_grid(:status(410))
  with_servers(() => {
    result = scene.run(seven_to_ten)
    expect result.exit_code == 3 and result.stdout == ""
    expect result.stderr.contains("can't get the forecast")
  })
}

test "each hour comes from the best run that's within 12 hours of its leading run" (seed: u64) {
  var rng = random.new(seed)
  hours = List.filled_by(6, i => today_utc("18:00") + 1h * i)
  history = random_runs.new(edit rng, hours)
  scene = Scene { ..march(), tour: random_runs.three_stops(), runs: history.runs }
  with_servers(() => {
    result = scene.run("--leave 20:00 --back-by 02:00")
    if hours.any(hour => history.costs_the_forecast(hour)) {
      expect result.exit_code == 3 and result.stdout == ""
      return
    }

    expect result.exit_code is 0 | 1
    for column, hour in hours {
      best = history.best(hour)
      printed = row(result, "Forecast run").split_text(" | ")[column]
      shown = if printed == "none" { none } else { page_reader.past_time(printed, hour) - 2h }
      expect shown == best.map(offer => offer.issued.round_down(1m))
      for i, place in random_runs.places {
        cover = if best?.covers is some(covers) { covers[i] } else { none }
        score = cover.map(low => "{100 - low}% L") else "?"
        expect row(result, place).split_text(" | ")[column] == score
      }
    }

    for call in Peers.calls.filter(call => call.route == ["GET", "clouds"]) {
      expect not history.is_too_old(asked_time(call, "run"), asked_time(call, "hour"))
    }
  })
}
