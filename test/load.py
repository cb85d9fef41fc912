#!/usr/bin/env python3
"""Runs the built program as a worker, on a 100 km tunnel and 300 short ones, with a slow archive.

Severe findings have to go out while the archive is silent and the worker is busy.
"""
import http.server
import json
import os
import subprocess
import threading

from support import SEVERE, count_saved, line, wait_for

LONG, SHORT, CREWS = 100_000, 100, 300  # The tunnels' lengths are in metres.
archive_is_open = threading.Event()


def things(metres):
    """A joint every metre, a side pipe about every 20 m and a crack every 10 m."""
    for m in range(1, metres):
        yield m * 100, {"type": "joint"}
        if m % 10 == 5:
            yield m * 100 + 40, {"type": "crack", "grade": 2, "clock": 12}
        if m % 17 == 0 or m % 131 == 0:
            yield m * 100 + 70, {"type": "side_pipe", "clock": m % 12 + 1}
    yield metres * 100, {"type": "manhole"}


def upload(tunnel, metres):
    """Every crack has gone up a grade. The cable stretches, and slips every 700 m."""
    with open(f"in/{tunnel}.jsonl", "w") as file:
        for seq, (cm, sight) in enumerate(things(metres), 1):
            if sight["type"] == "crack":
                sight["grade"] += 1
            file.write(line(tunnel, sight, seq, cm + cm // 100 + 130 * (cm // 70_000)))


class Archive(http.server.BaseHTTPRequestHandler):
    def do_GET(self):
        archive_is_open.wait(200)
        tunnel = self.path.split("/")[2]
        metres = LONG if tunnel == "long" else SHORT
        known = list(things(metres))
        body = json.dumps({
            "tunnel": tunnel,
            "date": "2025-06-01",
            "length_cm": metres * 100,
            "joints": [cm for cm, it in known if it["type"] == "joint"],
            "side_pipes": [{"cm": cm, **it} for cm, it in known if it["type"] == "side_pipe"],
            "cracks": [{"id": f"c{cm}", "cm": cm, **it} for cm, it in known if it["type"] == "crack"],
        }).encode()
        self.send_response(200)
        self.send_header("content-length", str(len(body)))
        self.end_headers()
        self.wfile.write(body)

    def log_message(self, *_):
        pass


def send_severe(seq):
    with open("in/urgent.jsonl", "a") as file:
        file.write(line("urgent", SEVERE, seq, 50 * seq))
    wait_for(f"alert {seq}", 20, lambda: count_saved("out/alerts") == seq)


server = http.server.ThreadingHTTPServer(("127.0.0.1", int(os.environ["PORT"])), Archive)
threading.Thread(target=server.serve_forever, daemon=True).start()
os.mkdir("in")
command = [os.environ["PROGRAM"], "--inbox", "in", "--out", "out", "--archive", os.environ["URL"]]
worker = subprocess.Popen(command, stderr=open("log", "w"))
try:
    wait_for("the start", 20, lambda: os.path.isdir("out/reports"))
    upload("long", LONG)
    for crew in range(CREWS):
        upload(f"short{crew}", SHORT)

    send_severe(1)
    wait_for("the surveys", 100, lambda: count_saved("out/surveys") == CREWS + 2)
    send_severe(2)
    assert count_saved("out/reports") == 0

    archive_is_open.set()
    send_severe(3)
    wait_for("the reports", 100, lambda: count_saved("out/reports") == CREWS + 1)
finally:
    worker.kill()
    worker.wait()

for tunnel, metres in [("long", LONG)] + [(f"short{crew}", SHORT) for crew in range(CREWS)]:
    report = json.load(open(f"out/reports/{tunnel}.2027-01-07.a.upstream.json"))
    assert [finding["status"] for finding in report["findings"]] == ["worse"] * (metres // 10)
    assert report["covered"] == [{"from_cm": 0, "to_cm": metres * 100}]
