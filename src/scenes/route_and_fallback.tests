// The route goes where the sky is clear, and its fallback branches off it.
import server/scenarios { Peers, checkpoint }
import ../fake_forecast { Patch }
import ../main { with_servers }
import ../page_reader { plans, row, section }
import ../roads { Closure }
import ../tour { Stop }
import ./scene {
  Servers, e75, eight_to_eleven, inari, january, kaamanen, march, nellim, north_of_inari, today_utc,
}

with scenarios
with Peers = Servers {}

test "the route follows the clear sky, and waits for a road to open" {
  var scene = march()
  scene.runs[0].cover = [0, 10, 0]
  for hour in ["20:00", "21:00", "22:00", "23:00"] {
    scene.runs[0].patches.push(Patch { ..north_of_inari(100), hour: today_utc(hour) })
  }

  for hour in ["18:00", "19:00", "20:00"] {
    fog = Patch { layer: :low, south: 68.0, north: 68.1, cover: 80, hour: today_utc(hour) }
    scene.runs[0].patches.push(fog)
  }

  ice = Closure { from: today_utc("19:30"), until: today_utc("20:20"), reason: "ice" }
  with_servers(() => {
    result = scene.closing([e75], ice).run("--leave 20:00 --back-by 02:00")
    expect result.exit_code == 0 and result.stderr == ""
    expect result.stdout == """
      From Ivalo, Mon 1 Mar 2027 20:00 EET, back by Tue 02:00 EET

      Chance of a clear sight line (L, M, H: the thickest layer; ?: cells missing)
                              20:00      21:00      22:00      23:00      00:00      01:00
        Inari (N, 10° up)     90% M      90% M      0% H       0% H       0% H       0% H
        Kiilopää (N, 10° up)  18% L      18% L      18% L      90% M      90% M      90% M
        Forecast run          Mon 02:00  Mon 02:00  Mon 02:00  Mon 02:00  Mon 02:00  Mon 02:00

      Closed roads
        21:30-22:20  E75, Ivalo to Inari  ice

      Route: 140 min of photography, about 126 of them clear
        20:00-20:35  Drive to Inari by E75
        20:35-20:50  Set up at Inari
        20:50-22:00  Photograph (N, 10° up) for 70 min, 90% clear
        22:00-22:10  Pack
        22:10-22:20  Wait at Inari
        22:20-22:55  Drive to Ivalo by E75
        22:55-23:40  Drive to Kiilopää by E75
        23:40-23:55  Set up at Kiilopää
        23:55-01:05  Photograph (N, 10° up) for 70 min, 90% clear
        01:05-01:15  Pack
        01:15-02:00  Drive to Ivalo by E75
        02:00        Back at Ivalo

      Fallback if Inari is clouded over at 20:35: 125 min of photography, about 112 of them clear
        20:35-20:55  Wait at Inari
        20:55-21:30  Drive to Ivalo by E75
        21:30-22:00  Wait at Ivalo
        22:00-22:45  Drive to Kiilopää by E75
        22:45-23:00  Set up at Kiilopää
        23:00-01:05  Photograph (N, 10° up) for 125 min, 90% clear
        01:05-01:15  Pack
        01:15-02:00  Drive to Ivalo by E75
        02:00        Back at Ivalo

      """
  })
}

test "a stop with a missing cell, or behind a closed road, is neither the route nor the fallback" {
  var scene = march()
  if each(true, false) {
    scene.runs[0].patches = [north_of_inari(none)]
  } else {
    scene = scene.closing([e75], Closure { from: today_utc("19:00") })
  }

  with_servers(() => {
    result = scene.run(eight_to_eleven)
    expect result.exit_code == 0 and not result.stdout.contains("Drive to Inari")
    expect result.stdout.contains("Fallback if Kiilopää is clouded over at 20:45: go home\n")
  })
}

test "with no known clear sky there's no route, and the guide is shown why" {
  var scene = march()
  scene.runs[0].patches = [
    Patch { layer: :middle, south: 60.0, north: 80.0, cover: each(none, 71) },
  ]
  with_servers(() => {
    result = scene.run(eight_to_eleven)
    expect result.exit_code == 1 and result.stderr.contains("no route")
    expect result.stdout.contains("Forecast run") and not result.stdout.contains("Drive")
  })
}

test "no server is called for an evening with no dark" {
  with_servers(() => {
    since = checkpoint()
    result = march().run("--leave 20:00 --back-by 03:00 --date 2027-06-21")
    expect result.exit_code == 1 and result.stderr.contains("isn't dark")
    expect since.outgoing_calls("GET").is_empty()
  })
}

// ## The fallback

test "the fallback branches off the route, where and when it would have set up" {
  with_servers(() => {
    result = january().run("--date 2028-01-09 --leave 19:00 --back-by 01:30")
    [best, fallback] = plans(result) else panic("there are two")
    expect result.exit_code == 0 and best.contains("Set up at Inari\n  19:50-00:45  Photograph")
    expect fallback == """
      Fallback if Inari is clouded over at 19:35: 245 min of photography, about 147 of them clear
        19:35-20:00  Drive to Kaamanen by E75
        20:00-20:15  Set up at Kaamanen
        20:15-00:20  Photograph (N, 15° up) for 245 min, 60% clear
        00:20-00:30  Pack
        00:30-00:55  Drive to Inari by E75
        00:55-01:30  Drive to Ivalo by E75
        01:30        Back at Ivalo
      """
  })
}

test "a fallback with no photography is the way home, unless it starts at the base" {
  with_servers(() => {
    away = january().run("--date 2028-01-09 --leave 23:20 --back-by 01:30")
    expect away.exit_code == 0 and plans(away)[1] == """
      Fallback if Inari is clouded over at 23:55: go home
        23:55-00:30  Drive to Ivalo by E75
        00:30        Back at Ivalo
      """

    var based_at_inari = january()
    based_at_inari.tour.base = "Inari"
    home = based_at_inari.run("--date 2028-01-10 --leave 00:30 --back-by 01:30")
    expect home.exit_code == 0 and plans(home)[1] == """
      Fallback if Inari is clouded over at 00:30
        None: no other stop in reach is dark and clear for long enough.
      """
  })
}

// ## Skipped places

test "a skipped place keeps its scores, and is only driven through" {
  with_servers(() => {
    usual = january().run("--date 2028-01-09 --leave 19:00 --back-by 01:30")
    usual_calls = Peers.calls.size
    result = january().run("--date 2028-01-09 --leave 19:00 --back-by 01:30 --skip Inari")
    expect result.exit_code == 0 and result.stdout.lines()[1] == "Skipping Inari"
    expect row(result, "Inari").starts_with("90% L") and Peers.calls.size == 2 * usual_calls
    expect section(result, "Chance") == section(usual, "Chance")

    [best, fallback] = plans(result) else panic("there are two")
    expect best.contains("Set up at Nellim\n  20:00-00:35  Photograph")
    expect fallback.starts_with("""
      Fallback if Nellim is clouded over at 19:45: 155 min of photography, about 93 of them clear
        19:45-20:30  Drive to Ivalo by road 969
        20:30-21:05  Drive to Inari by E75
        21:05-21:30  Drive to Kaamanen by E75
        21:30-21:45  Set up at Kaamanen
        21:45-00:20  Photograph
      """)
  })
}

test "each skipped place is listed once, in the tour's order" {
  two_views = january([inari, nellim, Stop { ..kaamanen, place: "Inari" }])
  with_servers(() => {
    skips = "--skip Nellim --skip Inari --skip Nellim"
    result = two_views.run("--date 2028-01-09 --leave 19:00 --back-by 01:30 {skips}")
    expect result.stdout.lines()[1..3] == ["Skipping Inari, Nellim", ""]
    expect result.exit_code == 1 and plans(result).is_empty()
  })
}
