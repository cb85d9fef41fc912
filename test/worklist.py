#!/usr/bin/env python3
"""Runs the built program's worklist on a night's 2,000 reports, and on a few huge ones."""
import collections
import csv
import hashlib
import io
import json
import os
import subprocess
import time


def save(out, tunnel, run, findings):
    """Saves a report, and the survey of 500 observations that it's of."""
    run_id = {"tunnel": tunnel, "date": "2027-01-07", "run": run, "entry": "upstream"}
    seen = [{"seq": seq, "cm": 100 * seq, "sight": {"type": "joint"}} for seq in range(1, 501)]
    survey = json.dumps({"id": run_id, "observations": seen}, separators=(",", ":"))
    report = json.dumps({
        "survey": run_id,
        "observations": len(seen),
        "compared_with": "2025-06-01",
        "measured_from": "upstream",
        "warnings": [],
        "covered": [{"from_cm": 0, "to_cm": 10**9}],
        "findings": findings,
        "survey_sha256": hashlib.sha256(survey.encode()).hexdigest(),
    })
    for shelf, text in [("surveys", survey), ("reports", report)]:
        os.makedirs(f"{out}/{shelf}", exist_ok=True)
        with open(f"{out}/{shelf}/{tunnel}.2027-01-07.{run}.upstream.json", "w") as file:
            file.write(text + "\n")


def old(status, number, cm):
    return {"status": status, "cm": cm, "clock": 6, "id": f"c{number}", "previous_grade": 2}


def new(seq, cm):
    return {"status": "new", "cm": cm, "clock": 12, "seq": seq, "grade": 1}


def half(run, cracks, spacing):
    """A run that finds every other old crack gone, and sees all the new ones."""
    olds = [old("gone" if i % 2 == run % 2 else "unseen", i, i * spacing) for i in range(cracks)]
    return [new(i + 1, i * spacing + run % 2 * 30) for i in range(cracks)] + olds


def worklist(out, *options):
    start = time.monotonic()
    command = [os.environ["PROGRAM"], "--worklist", "--out", out, *options]
    result = subprocess.run(command, capture_output=True, text=True, timeout=60)
    print(out, *options, f"took {time.monotonic() - start:.2f} s")
    assert (result.returncode, result.stderr) == (0, ""), result.stderr
    return list(csv.DictReader(io.StringIO(result.stdout)))


def check(out, rows_of_each):
    rows = worklist(out)
    counts = collections.Counter(row["status"] for row in rows)
    assert counts == {"new": rows_of_each, "gone": rows_of_each}, counts

    # With only new and gone cracks, the two orders are the same.
    assert worklist(out, "--by-grade") == rows


for number in range(2000):
    save("night", f"t{number // 2}", f"r{number}", half(number, 25, 1000))
    save("one-tunnel", "t", f"r{number}", half(number, 25, 1000))
check("night", 25_000)
check("one-tunnel", 25)

# In the crowded tunnel, every crack is in the same place.
for run in range(2):
    save("long", "t", f"r{run}", half(run, 100_000, 100))
    save("crowded", "t", f"r{run}", half(run, 100_000, 0))
check("long", 100_000)
check("crowded", 100_000)

# Here the order by grade moves most of the rows.
unchanged = [
    {**old("no_worse", i, i * 100), "seq": 100_001 + i, "grade": 1 + i % 2} for i in range(100_000)
]
mended = [old("gone", 100_000 + i, i * 100) for i in range(100_000)]
save("mixed", "t", "r", [new(i + 1, i * 100) for i in range(100_000)] + mended + unchanged)
rows = worklist("mixed")
assert len(rows) == 300_000
assert worklist("mixed", "--by-grade") == [
    row
    for kind in [("no_worse", "2"), ("new", "1"), ("no_worse", "1"), ("gone", "")]
    for row in rows
    if (row["status"], row["grade"]) == kind
]
