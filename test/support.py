"""What the scripts that run a worker have in common."""
import json
import os
import time

SEVERE = {"type": "crack", "grade": 5}


def line(tunnel, sight, seq=1, cm=100):
    run = {"tunnel": tunnel, "date": "2027-01-07", "run": "a", "entry": "upstream"}
    return json.dumps({**run, "seq": seq, "cm": cm, **sight}) + "\n"


def count_saved(folder):
    return sum(name.endswith(".json") for name in os.listdir(folder))


def wait_for(what, seconds, is_true):
    start = time.monotonic()
    while not is_true():
        assert time.monotonic() - start < seconds, f"still waiting for {what}"
        time.sleep(0.01)
    print(f"{what}: {time.monotonic() - start:.2f} s")
