#!/usr/bin/env python3
# with_servers.py COMMAND...
#
# Runs a command with INCIDENTS_URL and LOGS_URL set to a made-up site, which lasts until the command ends.
import http.server
import json
import os
import subprocess
import sys
import threading


def records(uptimes, message):
    return "".join(f"[{uptime:5}.000] {message}\n" for uptime in uptimes)


# Robot r1 stalls five minutes after it starts up, and restarts ten seconds later.
FILES = {
    "robot.log.1": records(range(0, 300, 15), "driving") + "[  299.250] left wheel stalled\n  at drive()\n",
    "robot.log": records([0], "starting up") + records(range(15, 300, 15), "driving"),
}

ANSWERS = {
    "/incidents": {
        "incidents": [
            {"id": "INC-7", "robot": "r1", "stopped_at": "2027-03-01T08:05:00Z"},
            {"id": "INC-8", "robot": "r1", "stopped_at": "2027-03-01T08:09:50Z"},
        ]
    },
    "/robots/r1/manifest": {
        "files": [{"name": name, "version": '"v1"', "size": len(text)} for name, text in FILES.items()],
        "restarts": [
            {"at": "2027-03-01T08:00:00Z", "file": "robot.log.1", "offset": 0},
            {"at": "2027-03-01T08:05:10Z", "file": "robot.log", "offset": 0},
        ],
    },
}


class Site(http.server.BaseHTTPRequestHandler):
    def do_GET(self):
        if self.path in ANSWERS:
            self.reply(200, json.dumps(ANSWERS[self.path]))
        else:
            text = FILES[self.path.removeprefix("/robots/r1/files/")]
            first, last = map(int, self.headers["Range"].removeprefix("bytes=").split("-"))
            headers = [("ETag", '"v1"'), ("Content-Range", f"bytes {first}-{last}/{len(text)}")]
            self.reply(206, text[first : last + 1], headers)

    def reply(self, status, body, headers=()):
        self.send_response(status)
        for name, value in [*headers, ("Content-Length", len(body))]:
            self.send_header(name, value)
        self.end_headers()
        self.wfile.write(body.encode())

    def log_message(self, *_):
        pass


server = http.server.ThreadingHTTPServer(("127.0.0.1", 0), Site)
threading.Thread(target=server.serve_forever, daemon=True).start()

url = f"http://127.0.0.1:{server.server_port}"
sys.exit(subprocess.run(sys.argv[1:], env={**os.environ, "INCIDENTS_URL": url, "LOGS_URL": url}).returncode)
