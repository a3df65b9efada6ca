// With no way back in time, the page has the soonest way back, and each closure that could delay
// it.
import server/scenarios { Peers }
import ../main { with_servers }
import ../page_reader { ending, plans, section }
import ../roads { Closure }
import ./scene { Servers, e75, january, monday, no_stops, no_way_back, old_road, road_969, sunday }

with scenarios
with Peers = Servers {}

const at_inari_at_ten: Str = "--date 2028-01-09 --leave 22:00 --back-by 01:30 --from Inari"
const at_inari_at_one: Str = "--date 2028-01-10 --leave 01:00 --back-by 01:30 --from Inari"

test "the late way home waits for the quicker road only if that's no later" {
  (reopens, lines) = each(
    ("01:15", "22:00-01:15  Wait at Inari\n  01:15-01:50  Drive to Ivalo by E75"),
    ("01:16", "22:00-01:00  Wait at Inari\n  01:00-01:50  Drive to Ivalo by the old road"),
  )
  snowed_in = january()
    .closing([e75], Closure { from: sunday("21:00"), until: monday(reopens) })
    .closing([old_road], Closure { from: sunday("21:00"), until: monday("01:00") })
  with_servers(() => {
    result = snowed_in.run(at_inari_at_ten)
    expect plans(result) == ["Late way home: 20 min late\n  {lines}\n  01:50        Back at Ivalo"]
    expect result.exit_code == 4 and result.stderr == no_way_back("01:30: the earliest is 01:50")
  })
}

test "the late way home may be just 12 hours late, and leaves the heading and the table as they were" {
  snow = Closure { from: sunday("21:00") }
  scene = january().closing([old_road], snow)
  with_servers(() => {
    stuck = scene.closing([e75], Closure { ..snow, until: monday("12:56") }).run(at_inari_at_ten)
    expect stuck.exit_code == 4 and stuck.stderr == no_way_back("01:30") and plans(stuck).is_empty()
    expect stuck.stdout.lines()[0].ends_with("back at Ivalo by Mon 01:30 EET")
    expect section(stuck, "Chance")[1] == ["22:00", "23:00", "00:00", "01:00"]

    late = scene.closing([e75], Closure { ..snow, until: monday("12:55") }).run(at_inari_at_ten)
    expect late.exit_code == 4 and late.stderr == no_way_back("01:30: the earliest is 13:30")
    expect late.stdout == stuck.stdout.replace("22:00-12:56", "22:00-12:55") + """

      Late way home: 720 min late
        22:00-12:55  Wait at Inari
        12:55-13:30  Drive to Ivalo by E75
        13:30        Back at Ivalo

      """
  })
}

test "the late way home keeps off a road that only closes after the promised minute" {
  scene = january().closing([e75], Closure { from: monday("01:40") })
  with_servers(() => {
    result = scene.run("--date 2028-01-10 --leave 01:10 --back-by 01:30 --from Inari")
    expect plans(result).join("\n\n") == """
      Late way home: 30 min late
        01:10-02:00  Drive to Ivalo by the old road
        02:00        Back at Ivalo
      """
  })
}

test "with no dark there's still a late way home, and only the road server is called" {
  with_servers(() => {
    result = january().run("--date 2028-06-21 --leave 23:00 --back-by 23:30 --from Nellim")
    expect result.exit_code == 4 and result.stderr == no_way_back("23:30: the earliest is 23:45")
    expect Peers.calls.all(call => call.peer != "forecast")
    expect result.stdout == """
      From Nellim, Wed 21 Jun 2028 23:00 EEST, back at Ivalo by Wed 23:30 EEST

      No roads are closed.

      Late way home: 15 min late
        23:00-23:45  Drive to Ivalo by road 969
        23:45        Back at Ivalo

      """
  })
}

// ## The closed roads

test "with no way back in time, the closed roads are listed until the late return" {
  scene = january().closing([e75], Closure { from: monday("01:30"), until: monday("06:00") })
  with_servers(() => {
    round = scene.run(at_inari_at_one)
    expect round.exit_code == 4 and ending(round) == """
      Closed roads
        from 01:30  E75, Ivalo to Inari

      Late way home: 20 min late
        01:00-01:50  Drive to Ivalo by the old road
        01:50        Back at Ivalo
      """

    held = scene.closing([old_road], Closure { from: monday("01:30") }).run(at_inari_at_one)
    expect held.exit_code == 4 and ending(held) == """
      Closed roads
        01:30-06:00  E75, Ivalo to Inari
        from 01:30   the old road, Ivalo to Inari

      Late way home: 305 min late
        01:00-06:00  Wait at Inari
        06:00-06:35  Drive to Ivalo by E75
        06:35        Back at Ivalo
      """

    clear = january().closing([e75], Closure { from: monday("01:35") }).run(at_inari_at_one)
    expect clear.exit_code == 4 and ending(clear) == """
      No roads are closed.

      Late way home: 5 min late
        01:00-01:35  Drive to Ivalo by E75
        01:35        Back at Ivalo
      """
  })
}

test "with no way back, the page ends with the closed roads" {
  cut_off = january().closing([e75, old_road], Closure { from: sunday("21:00") })
  with_servers(() => {
    result = cut_off.run("{at_inari_at_ten} {each(no_stops, "")}")
    expect result.exit_code == 4
    expect result.stderr == "gap-in-the-clouds: no way back to Ivalo by 01:30\n"
    expect result.stdout.contains("Forecast run") and result.stdout.ends_with("""
      Closed roads
        from 22:00  E75, Ivalo to Inari
        from 22:00  the old road, Ivalo to Inari

      """)
  })
}

test "with no late way home, the closed roads are listed for 12 hours after the promised minute" {
  (closes, line) = each(("13:29", "\n  from 13:29  road 969, Ivalo to Nellim"), ("13:30", ""))
  cut_off = january()
    .closing([e75, old_road], Closure { from: monday("01:30") })
    .closing([road_969], Closure { from: monday(closes) })
  with_servers(() => {
    result = cut_off.run(at_inari_at_one)
    expect result.exit_code == 4 and ending(result) == """
      Closed roads
        from 01:30  E75, Ivalo to Inari
        from 01:30  the old road, Ivalo to Inari{line}
      """
  })
}
