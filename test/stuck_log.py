#!/usr/bin/env python3
"""Runs the built worker with a log that nobody reads, and an archive that refuses connections."""
import json
import os
import subprocess
import time


def line(tunnel, sight):
    run = {"tunnel": tunnel, "date": "2027-01-07", "run": "a", "entry": "upstream"}
    return json.dumps({**run, "seq": 1, "cm": 100, **sight}) + "\n"


def upload(name, text):
    with open(f"in/{name}.jsonl", "w") as file:
        file.write(text)


def wait_for(what, seconds, is_true):
    start = time.monotonic()
    while not is_true():
        assert time.monotonic() - start < seconds, f"still waiting for {what}"
        time.sleep(0.01)
    print(f"{what}: {time.monotonic() - start:.2f} s")


def count(shelf):
    return sum(name.endswith(".json") for name in os.listdir(f"out/{shelf}"))


os.mkdir("in")
for crew in range(1000):
    upload(f"t{crew}", line(f"t{crew}", {"type": "manhole"}))

command = [os.environ["PROGRAM"], "--inbox", "in", "--out", "out", "--archive", os.environ["URL"]]
worker = subprocess.Popen(command, stderr=subprocess.PIPE)
try:
    time.sleep(8)
    upload("urgent", line("urgent", {"type": "crack", "grade": 5}))
    wait_for("the alert", 2, lambda: count("alerts") == 1)
finally:
    worker.kill()
    worker.wait()
