#!/usr/bin/env python3
# Runs the built program over real sockets: on the demo, and then on a very large evening.
import datetime
import json
import os
import pathlib
import sys

demo = pathlib.Path(__file__).resolve().parent.parent / "demo"
sys.dont_write_bytecode = True
sys.path.insert(0, str(demo))
import servers

date = f"{datetime.date.today().year + 1}-01-09"


def plan(tour, leave, back_by, routes, options=(), exit_code=0):
    command = [os.environ["PROGRAM"], str(tour), "--date", date, "--leave", leave, "--back-by", back_by]
    result = servers.run(command + list(options), routes, capture_output=True, encoding="utf-8", timeout=300)
    assert result.returncode == exit_code and (result.stderr == "") == (exit_code == 0), result
    return result.stdout


def check_demo():
    output = plan(demo / "tour.json", "19:00", "01:30", servers.ROUTES)
    # README.md shows this output, apart from the lines that depend on the day.
    readme = (demo.parent / "README.md").read_text(encoding="utf-8")
    for part in output.split("\n\n")[2:]:
        assert part in readme, output


def check_large():
    # 4,900 junctions a minute apart, 9,660 roads that each close for a while, 100 stops and 24 hours.
    side = 70
    roads = []
    for x in range(side):
        for y in range(side):
            closure = {"from": f"{date}T{12 + (x * y) % 11}:00:00Z", "until": f"{date}T{12 + (x * y) % 11}:40:00Z"}
            for to in [(x + 1, y), (x, y + 1)]:
                if max(to) < side:
                    roads.append({"name": "a lane", "from": f"{x},{y}", "to": "%d,%d" % to, "minutes": 1, "closures": [closure]})
    stops = [
        {"place": f"{x},{y}", "latitude": 68 + y / 70, "longitude": 27 + x / 70, "bearing": 0, "elevation": 5}
        for x in range(3, side, 7) for y in range(3, side, 7)
    ]
    tour = pathlib.Path("large.json")
    tour.write_text(json.dumps({"base": "0,0", "set_up_minutes": 15, "pack_minutes": 10, "stops": stops}))

    routes = {**servers.ROUTES, "/roads": lambda _: {"roads": roads}}
    output = plan(tour, "12:00", "11:59", routes)
    assert "\nRoute: " in output and "\nFallback if " in output and output.count("Back at 0,0") == 2, output

    # With --from, an evening is 20 hours at most.
    # This takes the most searches: one for the route, one for the fallback, and one for its way home.
    skips = [f"--skip={stop['place']}" for stop in stops[1:]]
    output = plan(tour, "12:00", "08:00", routes, ["--from", "3,3", "--cameras-out", *skips])
    assert "\n  12:00-12:10  Pack\n" in output and ": go home\n" in output and output.count("Back at 0,0") == 2, output

    # The last two of these 138 lanes are closed from 14:00 to 14:40, whichever way the van comes.
    output = plan(tour, "12:00", "08:00", routes, ["--from", "69,69", "--skip", "3,3", *skips], exit_code=1)
    assert "\nWay home\n" in output and output.count("Drive to ") == 138 and "14:42        Back at 0,0" in output, output

    # This is the longest search, over 32 hours. The van is held at the far corner until the next evening.
    for road in roads:
        if road["to"] == "69,69":
            road["closures"] = [{"from": f"{date}T00:00:00Z", "until": f"{date[:-2]}10T15:42:00Z"}]
    output = plan(tour, "12:00", "08:00", routes, ["--from", "69,69"], exit_code=4)
    day = f"{datetime.date.fromisoformat(date) + datetime.timedelta(days=1):%a}"
    assert f"\nLate way home: 720 min late\n  12:00-{day} 17:42      Wait at 69,69\n" in output, output
    assert output.count("Drive to ") == 138 and output.endswith(f"{day} 20:00            Back at 0,0\n"), output

    # With only the road server, the page ends in the same way.
    blind = plan(tour, "12:00", "08:00", {"/roads": routes["/roads"]}, ["--from", "69,69"], exit_code=4)
    heading, _table, *rest = output.split("\n\n")
    assert blind.split("\n\n") == [heading, "No forecast.", *rest], blind


if __name__ == "__main__":
    check_demo()
    check_large()
