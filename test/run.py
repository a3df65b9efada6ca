#!/usr/bin/env python3
# Runs the built program over real sockets: on README.md's examples, and then on a very large evening.
import datetime
import json
import os
import pathlib
import re
import subprocess
import sys

project = pathlib.Path(__file__).resolve().parent.parent
sys.dont_write_bytecode = True
sys.path.insert(0, str(project / "demo"))
import servers

date = servers.NEWEST.date()
next_day = date + datetime.timedelta(days=1)


def check_examples():
    """Runs each command in README.md as it's shown, and compares all that it prints."""
    readme = (project / "README.md").read_text(encoding="utf-8")
    examples = re.findall(r"^```\n\$ (.*?[^\\])\n(.*?)^```", readme, re.MULTILINE | re.DOTALL)
    for (command, shown), exit_code in zip(examples, [0, 0, 4], strict=True):
        result = subprocess.run(
            command.replace("tmp/main", '"$PROGRAM"'), shell=True, cwd=project,
            stdout=subprocess.PIPE, stderr=subprocess.STDOUT, encoding="utf-8", timeout=300,
        )
        assert (result.returncode, result.stdout) == (exit_code, shown), result


# The large evening has 4,900 junctions a minute apart, 9,660 roads, 100 stops and 24 hours, or the 20 that --from allows.
SIDE = 70
STOPS = [
    {"place": f"{x},{y}", "latitude": 68 + y / 70, "longitude": 27 + x / 70, "bearing": 0, "elevation": 5}
    for x in range(3, SIDE, 7) for y in range(3, SIDE, 7)
]


def lanes():
    """Returns a new list of the roads, each of which closes for a while."""
    roads = []
    for x in range(SIDE):
        for y in range(SIDE):
            closure = {"from": f"{date}T{12 + (x * y) % 11}:00:00Z", "until": f"{date}T{12 + (x * y) % 11}:40:00Z"}
            for to in [(x + 1, y), (x, y + 1)]:
                if max(to) < SIDE:
                    roads.append({"name": "a lane", "from": f"{x},{y}", "to": "%d,%d" % to, "minutes": 1, "closures": [closure]})
    return roads


def lanes_with_the_far_corner_cut_off():
    """The van is held there until the next evening."""
    closure = {"from": f"{date}T00:00:00Z", "until": f"{next_day}T15:42:00Z"}
    return [{**road, "closures": [closure]} if road["to"] == "69,69" else road for road in lanes()]


def plan_large(roads, back_by, options=(), exit_code=0, has_forecast=True):
    tour = pathlib.Path("large.json")
    tour.write_text(json.dumps({"base": "0,0", "set_up_minutes": 15, "pack_minutes": 10, "stops": STOPS}))
    routes = {**(servers.ROUTES if has_forecast else {}), "/roads": lambda _: {"roads": roads}}
    command = [os.environ["PROGRAM"], str(tour), "--date", str(date), "--leave", "12:00", "--back-by", back_by, *options]
    result = servers.run(command, routes, capture_output=True, encoding="utf-8", timeout=300)
    assert result.returncode == exit_code and (result.stderr == "") == (exit_code == 0), result
    return result.stdout


def skipping(stops):
    return [f"--skip={stop['place']}" for stop in stops]


def check_large_route():
    output = plan_large(lanes(), "11:59")
    assert "\nRoute: " in output and "\nFallback if " in output and output.count("Back at 0,0") == 2, output


def check_large_fallback_that_goes_home():
    # This takes the most searches: one for the route, one for the fallback, and one for its way home.
    output = plan_large(lanes(), "08:00", ["--from", "3,3", "--cameras-out", *skipping(STOPS[1:])])
    assert "\n  12:00-12:10  Pack\n" in output and ": go home\n" in output and output.count("Back at 0,0") == 2, output


def check_large_way_home():
    # The last two of these 138 lanes are closed from 14:00 to 14:40, whichever way the van comes.
    output = plan_large(lanes(), "08:00", ["--from", "69,69", *skipping(STOPS)], exit_code=1)
    assert "\nWay home\n" in output and output.count("Drive to ") == 138 and "14:42        Back at 0,0" in output, output


def plan_large_and_late(has_forecast):
    return plan_large(lanes_with_the_far_corner_cut_off(), "08:00", ["--from", "69,69"], 4, has_forecast)


def check_large_late_way_home():
    # This is the longest search, over 32 hours.
    output = plan_large_and_late(has_forecast=True)
    assert f"\nLate way home: 720 min late\n  12:00-{next_day:%a} 17:42      Wait at 69,69\n" in output, output
    assert output.count("Drive to ") == 138 and output.endswith(f"{next_day:%a} 20:00            Back at 0,0\n"), output


def check_large_with_no_forecast():
    heading, _table, *rest = plan_large_and_late(has_forecast=True).split("\n\n")
    output = plan_large_and_late(has_forecast=False)
    assert output.split("\n\n") == [heading, "No forecast.", *rest], output


if __name__ == "__main__":
    check_examples()
    check_large_route()
    check_large_fallback_that_goes_home()
    check_large_way_home()
    check_large_late_way_home()
    check_large_with_no_forecast()
