// A plan starts where the van is, with the cameras as they are.
import server/scenarios { Peers }
import ../main { with_servers }
import ../page_reader { plans }
import ../roads { Closure }
import ./scene { Servers, e75, january, no_stops, no_way_back, out_at_inari, sunday }

with scenarios
with Peers = Servers {}

test "a plan from a stop can begin by setting up there" {
  with_servers(() => {
    result = january().run("--date 2028-01-09 --leave 21:00 --back-by 01:30 --from Inari")
    expect result.exit_code == 0
    expect result.stdout.lines()[..2]
      == ["From Inari, Sun 9 Jan 2028 21:00 EET, back at Ivalo by Mon 01:30 EET", ""]

    [best, fallback] = plans(result) else panic("there are two")
    expect best.contains("clear\n  21:00-21:15  Set up at Inari\n  21:15-00:45  Photograph")
    expect fallback.starts_with("Fallback if Inari is clouded over at 21:00: 160 min")
    expect fallback.contains("Set up at Kaamanen\n  21:40-00:20  Photograph")
  })
}

test "starting from the base is the same as not saying where" {
  with_servers(() => {
    evening =
      "--leave 19:00 --back-by 01:30 --date {each("2028-01-09", "2028-01-20", "2028-06-21")}"
    expect january().run("{evening} --from Ivalo") == january().run(evening)
  })
}

// ## The way home

test "the way home waits for a road only if that's no later than going round" {
  (reopens, lines) = each(
    ("22:15", "22:00-22:15  Wait at Inari\n  22:15-22:50  Drive to Ivalo by E75"),
    ("22:16", "22:00-22:50  Drive to Ivalo by the old road"),
  )
  scene = january().closing([e75], Closure { from: sunday("21:00"), until: sunday(reopens) })
  with_servers(() => {
    result = scene.run("--date 2028-01-09 --leave 22:00 --back-by 01:30 --from Inari {no_stops}")
    expect plans(result) == ["Way home\n  {lines}\n  22:50        Back at Ivalo"]
    expect result.exit_code == 1 and result.stderr.contains("no route: no stop in reach")
  })
}

test "with no dark there's still a way home, and only the road server is called" {
  with_servers(() => {
    result = january().run("--date 2028-06-21 --leave 23:00 --back-by 01:30 --from Nellim")
    expect result.exit_code == 1 and result.stderr.contains("isn't dark")
    expect result.stdout == """
      From Nellim, Wed 21 Jun 2028 23:00 EEST, back at Ivalo by Thu 01:30 EEST

      No roads are closed.

      Way home
        23:00-23:45  Drive to Ivalo by road 969
        23:45        Back at Ivalo

      """

    late = january().run("--date 2028-06-22 --leave 00:46 --back-by 01:30 --from Nellim")
    expect late.exit_code == 4
    expect late.stdout.contains("EEST\n\nNo roads are closed.\n\nLate way home: 1 min late\n")
    expect Peers.calls.all(call => call.peer != "forecast")
  })
}

// ## Cameras that are out

test "cameras that are out photograph from the first minute, or are packed to move on" {
  options = "--date 2028-01-09 --leave 21:00 --back-by 01:30 {out_at_inari}"
  with_servers(() => {
    [best, fallback] = plans(january().run(options)) else panic("there are two")
    expect best.starts_with("""
      Route: 225 min of photography, about 202 of them clear
        21:00-00:45  Photograph
      """)
    expect fallback.starts_with("""
      Fallback if Inari is clouded over at 21:00: 150 min of photography, about 90 of them clear
        21:00-21:10  Pack
        21:10-21:35  Drive to Kaamanen by E75
        21:35-21:50  Set up at Kaamanen
        21:50-00:20  Photograph
      """)

    var overcast = january()
    overcast.runs[0].cover = [80, 0, 0]
    for clouded in [january().run("{options} --skip Inari"), overcast.run(options)] {
      [moved, onward] = plans(clouded) else panic("there are two")
      expect moved.lines()[1..] == fallback.lines()[1..]
      expect onward.starts_with("Fallback if Kaamanen is clouded over at 21:35: ")
      expect onward.contains("Set up at Nellim\n  23:35-00:35  Photograph")
    }
  })
}

test "the last minutes with the cameras out are a route, then the way home, and then a late one" {
  with_servers(() => {
    short = january().run("--date 2028-01-10 --leave 00:40 --back-by 01:30 {out_at_inari}")
    expect short.exit_code == 0 and plans(short).join("\n\n") == """
      Route: 5 min of photography, about 4 of them clear
        00:40-00:45  Photograph (N, 15° up) for 5 min, 90% clear
        00:45-00:55  Pack
        00:55-01:30  Drive to Ivalo by E75
        01:30        Back at Ivalo

      Fallback if Inari is clouded over at 00:40: go home
        00:40-00:50  Pack
        00:50-01:25  Drive to Ivalo by E75
        01:25        Back at Ivalo
      """

    just = january().run("--date 2028-01-10 --leave 00:45 --back-by 01:30 {out_at_inari}")
    expect just.exit_code == 1 and plans(just).join("\n\n") == """
      Way home
        00:45-00:55  Pack
        00:55-01:30  Drive to Ivalo by E75
        01:30        Back at Ivalo
      """

    late = january().run("--date 2028-01-10 --leave 00:46 --back-by 01:30 {out_at_inari}")
    expect late.exit_code == 4 and late.stdout.ends_with("""
      No roads are closed.

      Late way home: 1 min late
        00:46-00:56  Pack
        00:56-01:31  Drive to Ivalo by E75
        01:31        Back at Ivalo

      """)
    expect late.stderr == no_way_back("01:30: the earliest is 01:31")
  })
}

test "at the base there's no way home to give, even with no time left to pack" {
  var based_at_inari = january()
  based_at_inari.tour.base = "Inari"
  leave = each("01:20", "01:25")
  with_servers(() => {
    result = based_at_inari.run("--date 2028-01-10 --leave {leave} --back-by 01:30 {out_at_inari}")
    expect result.exit_code == 1 and plans(result).is_empty()
  })
}
