"""A stand-in ephemeris server with made-up asteroids.

Usage: python3 demo/server.py PORT [COMMAND...]

With a command, it runs that once it's listening, with EPHEMERIS_URL set, and exits as that does.
"""
import http.server
import json
import math
import os
import subprocess
import sys
import threading
import time
import urllib.parse
from datetime import datetime, timedelta

# Each asteroid circles the sky. At EPOCH it's at this RA and declination, in degrees, and heading
# east at this many degrees an hour.
EPOCH = datetime.fromisoformat("2027-01-08T03:00:00+00:00")
ASTEROIDS = {"Demo Slow": (0, 30, 0.05), "Demo Fast": (125, 35, 2.5), "Demo South": (100, -70, 0.1)}


def position(asteroid, at):
    ra, dec, speed = asteroid
    tilt = math.radians(dec)
    along = math.radians(speed * (at - EPOCH).total_seconds() / 3600)
    ra += math.degrees(math.atan2(math.sin(along), math.cos(along) * math.cos(tilt)))
    return ra % 360, math.degrees(math.asin(math.cos(along) * math.sin(tilt)))


class Server(http.server.HTTPServer):
    def __init__(self, port, asteroids=ASTEROIDS, max_requests=5, window_seconds=2):
        super().__init__(("127.0.0.1", port), Handler)
        self.asteroids = asteroids
        self.max_requests = max_requests
        self.window_seconds = window_seconds
        self.arrivals = []
        self.refusals = 0

    def admit(self):
        now = time.monotonic()
        self.arrivals.append(now)
        if sum(now - at <= self.window_seconds for at in self.arrivals) <= self.max_requests:
            return True
        self.refusals += 1
        return False


class Handler(http.server.BaseHTTPRequestHandler):
    def do_GET(self):
        if not self.server.admit():
            return self.send_error(429)
        query = dict(urllib.parse.parse_qsl(urllib.parse.urlsplit(self.path).query))
        asteroid = self.server.asteroids.get(query.get("target"))
        if asteroid is None:
            return self.send_error(404)

        start = datetime.fromisoformat(query["start"].replace("Z", "+00:00"))
        rows = []
        for i in range(int(query["count"])):
            at = start + timedelta(seconds=i * int(query["step"]))
            ra, dec = position(asteroid, at)
            rows.append({"time": at.isoformat(), "ra": ra, "dec": dec})

        body = json.dumps({"positions": rows}).encode()
        self.send_response(200)
        self.send_header("Content-Type", "application/json")
        self.send_header("Content-Length", str(len(body)))
        self.end_headers()
        self.wfile.write(body)

    def log_message(self, *_):
        pass


def run_beside(server, command):
    threading.Thread(target=server.serve_forever, daemon=True).start()
    url = f"http://127.0.0.1:{server.server_port}"
    return subprocess.run(command, env={**os.environ, "EPHEMERIS_URL": url}).returncode


if __name__ == "__main__":
    port, *command = sys.argv[1:]
    server = Server(int(port))
    if command:
        sys.exit(run_beside(server, command))
    server.serve_forever()
