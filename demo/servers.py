#!/usr/bin/env python3
"""Runs a command against a made-up forecast server and road server: servers.py COMMAND [ARGUMENT...]

Every night has the same weather. A bank of high cloud drifts in from the north-west, and the newest
run has only published its high layer as far as 21:00 UTC. The runs are dated for the evening in
README.md's examples, which is far ahead, so that those never depend on the clock.
"""
import http.server
import json
import math
import os
import subprocess
import sys
import threading
import urllib.parse
from datetime import datetime, timedelta, timezone

NEWEST = datetime(2099, 1, 9, 12, tzinfo=timezone.utc)
ROADS = [
    ("E75", "Ivalo", "Inari", 35),
    ("E75", "Inari", "Kaamanen", 25),
    ("E75", "Ivalo", "Saariselkä", 25),
    ("the fell road", "Saariselkä", "Kaunispää", 5),
    ("road 969", "Ivalo", "Nellim", 45),
]


def parse_time(text):
    return datetime.fromisoformat(text.replace("Z", "+00:00"))


def cover(layer, hour, latitude, longitude):
    if layer == "low":
        return 45 if longitude > 28 else 5
    if layer == "middle":
        return 25 if latitude < 68.7 else 0
    edge = 70.2 - 0.25 * ((hour.hour - 16) % 24) + 0.4 * (longitude - 27)
    return max(0, min(95, round((latitude - edge) * 400)))


def clouds(query, step=0.02):
    run, hour, layer = parse_time(query["run"]), parse_time(query["hour"]), query["layer"]
    if run == NEWEST and layer == "high" and not 12 <= hour.hour <= 21:
        return None
    south, north, west, east = (float(query[side]) for side in ("south", "north", "west", "east"))
    latitudes = [south + (i + 0.5) * step for i in range(math.ceil((north - south) / step))]
    longitudes = [west + (i + 0.5) * step for i in range(math.ceil((east - west) / step))]
    return {
        "run": query["run"], "hour": query["hour"], "layer": layer,
        "south": south, "west": west, "latitude_step": step, "longitude_step": step,
        "cover": [[cover(layer, hour, y, x) for x in longitudes] for y in latitudes],
    }


def runs(_query):
    issued = [NEWEST - timedelta(hours=6), NEWEST]
    return {"runs": [{"issued": at.isoformat(), "last_hour": "9999-01-01T00:00:00Z"} for at in issued]}


def roads(query):
    day = query["from"][:10]
    drift = {"from": f"{day}T15:00:00Z", "until": f"{day}T20:30:00Z", "reason": "drifting snow"}
    return {"roads": [
        {"name": name, "from": a, "to": b, "minutes": minutes, "closures": [drift] if b == "Kaunispää" else []}
        for name, a, b, minutes in ROADS
    ]}


def run(command, routes, **options):
    """Serves `routes` on the loopback address for as long as the command runs."""

    class Handler(http.server.BaseHTTPRequestHandler):
        def do_GET(self):
            path, _, query = self.path.partition("?")
            reply = routes[path](dict(urllib.parse.parse_qsl(query))) if path in routes else None
            body = json.dumps(reply).encode()
            self.send_response(404 if reply is None else 200)
            self.send_header("Content-Length", str(len(body)))
            self.end_headers()
            self.wfile.write(body)

        def log_message(self, *_):
            pass

    with http.server.ThreadingHTTPServer(("127.0.0.1", 0), Handler) as server:
        threading.Thread(target=server.serve_forever, daemon=True).start()
        url = f"http://127.0.0.1:{server.server_port}"
        result = subprocess.run(command, env={**os.environ, "FORECAST_URL": url, "ROADS_URL": url}, **options)
        server.shutdown()
        return result


ROUTES = {"/runs": runs, "/clouds": clouds, "/roads": roads}

if __name__ == "__main__":
    sys.exit(run(sys.argv[1:], ROUTES).returncode if sys.argv[1:] else __doc__)
