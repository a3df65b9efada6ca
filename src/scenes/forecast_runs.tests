// Each hour comes whole from one forecast run, and a missing cell never counts as clear.
import server/scenarios { Peers }
import ../fake_forecast { FakeRun, Patch }
import ../helpers { utc }
import ../main { with_servers }
import ../page_reader { row }
import ../sight { Layer }
import ./scene { Servers, eight_to_eleven, eight_to_nine, march, north_of_inari, run_at, today_utc }

with scenarios
with Peers = Servers {}

test "an hour that the newest run has only partly published comes wholly from the run before" {
  var scene = march()

  // Any mix of the two runs' layers gives some other chance than these two.
  older = FakeRun { ..run_at("00:00"), cover: [10, 20, 30] }
  unpublished = [(today_utc("19:00"), each(Layer.all))]
  newer = FakeRun { ..run_at("06:00"), cover: [50, 0, 10], unpublished }
  scene.runs = if each(true, false) { [older, newer] } else { [newer, older] }
  with_servers(() => {
    result = scene.run(eight_to_eleven)
    expect row(result, "Inari") == "45% L | 50% H | 45% L"
    expect row(result, "Forecast run") == "Mon 08:00 | Mon 02:00 | Mon 08:00"
  })
}

test "a newer run with a cell missing on a sight line gives way to a whole one" {
  var scene = march()
  hole = Patch { ..north_of_inari(none), hour: today_utc("18:00") }
  hole_off_the_lines = Patch { ..north_of_inari(none), layer: :low }
  scene.runs.push(FakeRun { ..run_at("06:00"), patches: [hole, hole_off_the_lines] })
  with_servers(() => {
    expect row(scene.run(eight_to_eleven), "Forecast run") == "Mon 02:00 | Mon 08:00 | Mon 08:00"
  })
}

test "a cell that every run lacks is unknown, and the newest run is used for the rest" {
  var scene = march()
  patches = [north_of_inari(none)]
  scene.runs = [FakeRun { ..run_at("00:00"), patches }, FakeRun { ..run_at("06:00"), patches }]
  with_servers(() => {
    result = scene.run(eight_to_eleven)
    expect row(result, "Inari") == "? | ? | ?" and row(result, "Kiilopää") == "100% | 100% | 100%"
    expect row(result, "Forecast run") == "Mon 08:00 | Mon 08:00 | Mon 08:00"
  })
}

// What a run lacks: nothing, a cell on one sight line or on both, or a whole layer.
table Lack | lines: Int? {
  nothing  | 0
  inari    | 1
  kiilopaa | 1
  both     | 2
  layer    | none
}

test "an hour comes from the run with the fewest broken sight lines, and then the newest" {
  var scene = march()
  lacks = [each(Lack.all), each(Lack.all), each(Lack.all)]
  scene.runs = List.filled_by(3, i => {
    var run = FakeRun { ..run_at("0{i}:00"), cover: [10 + i, 0, 0] }
    if lacks[i] is :inari | :both { run.patches.push(north_of_inari(none)) }
    if lacks[i] is :kiilopaa | :both {
      run.patches.push(Patch { layer: :low, south: 68.0, north: 68.1, cover: none })
    }

    if lacks[i] is :layer { run.unpublished = [(today_utc("18:00"), :middle)] }
    run
  })

  fewest = lacks.filter_map(lack => lack.lines).min()
  with_servers(() => {
    result = scene.run(eight_to_nine)
    if fewest is not none and lacks.find_last_where(lack => lack.lines == fewest) is some(i) {
      score = "{90 - i}% L"
      expect row(result, "Forecast run") == "Mon 0{2 + i}:00"
      expect row(result, "Inari") == if lacks[i] is :inari | :both { "?" } else { score }
      expect row(result, "Kiilopää") == if lacks[i] is :kiilopaa | :both { "?" } else { score }
    } else {
      expect row(result, "Forecast run") == "none"
      expect row(result, "Inari") == "?" and row(result, "Kiilopää") == "?"
    }
  })
}

test "the newest whole run is found among many, in any order, however far each one reaches" {
  var scene = march()
  newest_whole = each(0..8)
  scene.runs = [3, 7, 0, 5, 1, 6, 2, 4].map(i => {
    var run = FakeRun { ..run_at("0{i}:00"), last_hour: today_utc("23:00") + 1h * (8 - i) }
    if i > newest_whole { run.patches.push(north_of_inari(none)) }
    run
  })

  with_servers(() => {
    issued = "Mon 0{2 + newest_whole}:00"
    expect row(scene.run(eight_to_eleven), "Forecast run") == "{issued} | {issued} | {issued}"
  })
}

test "an hour is unknown if no one run has all of its layers, or reaches it" {
  var scene = march()
  scene.runs =
    ["00:00", "06:00"].map(issued => FakeRun { ..run_at(issued), last_hour: today_utc("19:00") })
  scene.runs[0].unpublished = [(today_utc("18:00"), :low)]
  scene.runs[1].unpublished = [(today_utc("18:00"), :high)]
  with_servers(() => {
    result = scene.run(eight_to_eleven)
    expect row(result, "Inari") == "? | 100% | ?"
    expect row(result, "Forecast run") == "none | Mon 08:00 | none"
  })
}

// ## When a run was issued

test "a run that's a week old doesn't look like today's" {
  var scene = march()
  last_week = FakeRun { ..run_at("06:00"), issued: utc("2027-02-22T06:00") }
  scene.runs = [
    last_week,
    FakeRun { ..run_at("06:00"), unpublished: [(today_utc("19:00"), :high)] },
  ]
  with_servers(() => {
    expect row(scene.run(eight_to_eleven), "Forecast run")
      == "Mon 08:00 | 22 Feb 2027 08:00 | Mon 08:00"
  })
}

test "a guide can tell when a run was issued, however long ago that was" {
  var scene = march()
  days = each(List.filled_by(16, i => i) + [28, 365, 366, -1, -7])
  issued = today_utc(each("06:00", "21:59", "22:00")) - 24h * days  // 22:00 is midnight in Finland.
  scene.runs[0].issued = issued
  with_servers(() => {
    printed = row(scene.run(eight_to_nine), "Forecast run")
    expect page_reader.past_time(printed, today_utc("18:00") + 2h) == issued + 2h
  })
}
