#!/usr/bin/env python3
# Runs the built tool, $PROGRAM, over a real socket against a terabyte of logs that are made up as they're asked for.
import datetime
import http.server
import json
import os
import pathlib
import subprocess
import threading

WIDTH = 100  # bytes in a record
TIES = 5  # records with each timestamp
TICK_MS = 10
PER_STARTUP = 100_000_000  # records
STARTUP_MS = PER_STARTUP // TIES * TICK_MS
CYCLE_MS = STARTUP_MS + 7_000  # The robot is off for seven seconds at each restart.
STARTUPS = 100
LOG_SIZE = STARTUPS * PER_STARTUP * WIDTH
FILE_SIZE = 3_000_000_007  # This puts most rotations inside a record.
STOPS = {
    "middle": 40 * CYCLE_MS + 5_000_000,
    "overlapping": 40 * CYCLE_MS + 5_010_000,
    "rotation": FILE_SIZE // WIDTH // TIES * TICK_MS,
    "restart": 77 * CYCLE_MS,
    "late": 60 * CYCLE_MS + 5_999_995,  # Both edges fall on records that may be late.
}

late_ms = 0  # how late one record in a thousand is


def wall_clock(ms):
    return f"{datetime.datetime(2026, 1, 1) + datetime.timedelta(milliseconds=ms):%Y-%m-%dT%H:%M:%S.%fZ}"


def uptime_of(number):
    ms = number % PER_STARTUP // TIES * TICK_MS
    return ms - late_ms if number % 1000 == 3 and ms > 0 else ms


def record(number):
    ms = uptime_of(number)
    return f"[{ms // 1000:6}.{ms % 1000:03}] record {number}".ljust(WIDTH - 1) + "\n"


def records_around(stop, before_ms, after_ms):
    for tick in range(stop - before_ms - 1_000, stop + after_ms + 1_000, TICK_MS):
        startup, uptime = divmod(tick, CYCLE_MS)
        if uptime < STARTUP_MS:
            for tie in range(TIES):
                number = startup * PER_STARTUP + uptime // TICK_MS * TIES + tie
                ms = startup * CYCLE_MS + uptime_of(number)
                if -before_ms <= ms - stop <= after_ms:
                    yield ms, number


def manifest():
    files = [
        {"name": str(index), "version": f'"{index}"', "size": min(FILE_SIZE, LOG_SIZE - start)}
        for index, start in enumerate(range(0, LOG_SIZE, FILE_SIZE))
    ]
    restarts = []
    for startup in range(STARTUPS):
        index, offset = divmod(startup * PER_STARTUP * WIDTH, FILE_SIZE)
        restarts.append({"at": wall_clock(startup * CYCLE_MS), "file": str(index), "offset": offset})
    return {"files": files, "restarts": restarts}


downloads = []


class Site(http.server.BaseHTTPRequestHandler):
    protocol_version = "HTTP/1.1"
    disable_nagle_algorithm = True

    def do_GET(self):
        if self.path == "/incidents":
            incidents = [{"id": id, "robot": "r1", "stopped_at": wall_clock(ms)} for id, ms in STOPS.items()]
            self.reply(200, json.dumps({"incidents": incidents}))
        elif self.path == "/robots/r1/manifest":
            self.reply(200, json.dumps(manifest()))
        else:
            self.send_range(int(self.path.removeprefix("/robots/r1/files/")))

    def send_range(self, index):
        first, last = map(int, self.headers["Range"].removeprefix("bytes=").split("-"))
        size = last - first + 1
        number, skipped = divmod(index * FILE_SIZE + first, WIDTH)
        text = "".join(map(record, range(number, number + size // WIDTH + 2)))
        downloads.append(size)
        headers = [("ETag", f'"{index}"'), ("Content-Range", f"bytes {first}-{last}/*")]
        self.reply(206, text[skipped : skipped + size], headers)

    def reply(self, status, body, headers=()):
        self.send_response(status)
        for name, value in [*headers, ("Content-Length", len(body))]:
            self.send_header(name, value)
        self.end_headers()
        self.wfile.write(body.encode())

    def log_message(self, *_):
        pass


server = http.server.ThreadingHTTPServer(("127.0.0.1", int(os.environ["PORT"])), Site)
threading.Thread(target=server.serve_forever, daemon=True).start()

url = f"http://127.0.0.1:{server.server_port}"
settings = {**os.environ, "INCIDENTS_URL": url, "LOGS_URL": url}


def check_run(folder, *options, before_ms=30_000, after_ms=30_000):
    downloads.clear()
    subprocess.run([os.environ["PROGRAM"], "--out", folder, *options], env=settings, check=True, timeout=60)

    needed = set()
    for id, stop in STOPS.items():
        wanted = list(records_around(stop, before_ms, after_ms))
        expected = "".join(f"{wall_clock(ms)} {record(number)}" for ms, number in wanted)
        assert pathlib.Path(f"{folder}/{id}.log").read_text() == expected, f"the clip {folder}/{id} is wrong"
        needed.update(wanted)

    extra = sum(downloads) - len(needed) * WIDTH
    print(f"{len(downloads)} downloads: {len(needed) * WIDTH:,} bytes of records, and {extra:,} more")
    minutes = max((before_ms + after_ms) / 60_000, 1)
    assert extra < 50_000 * len(STOPS) and len(downloads) < (35 + 25 * minutes) * len(STOPS)


check_run("clips")
check_run("clips", "--before", "5m", "--after", "0s", before_ms=300_000, after_ms=0)  # This sets each clip aside.

late_ms = 5
check_run("disordered", "--max-disorder", "5ms")
check_run("disordered", "--max-disorder", "50ms")  # This searches for each clip again.

STOPS = {"restart": STOPS["restart"]}  # The longest window has 360 MB of records.
check_run("longest", "--before", "1h", "--after", "1h", "--max-disorder", "5ms", before_ms=3_600_000, after_ms=3_600_000)
