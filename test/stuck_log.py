#!/usr/bin/env python3
"""Runs the built worker with logs that are read slowly or not at all, and no archive."""
import concurrent.futures
import os
import pty
import re
import socket
import subprocess
import tempfile
import threading
import time

from support import SEVERE, count_saved, line, wait_for


class Worker:
    """A worker in a folder of its own, which is killed at the end of a `with`, or after 90 s."""

    def __init__(self, uploads, log, *options):
        self.top = tempfile.mkdtemp(dir=".")
        os.mkdir(f"{self.top}/in")
        os.makedirs(f"{self.top}/out/alerts")
        for name, text in uploads.items():
            self.upload(name, text)
        self.process = subprocess.Popen(
            [os.environ["PROGRAM"], "--inbox", f"{self.top}/in", "--out", f"{self.top}/out",
             "--archive", os.environ["URL"], *options], stderr=log)
        os.close(log)
        self.watchdog = threading.Timer(90, self.process.kill)
        self.watchdog.start()

    def __enter__(self):
        return self

    def __exit__(self, *_):
        self.watchdog.cancel()
        self.process.kill()
        self.process.wait()

    def upload(self, name, text):
        with open(f"{self.top}/in/{name}.jsonl", "w") as file:
            file.write(text)

    def alerts(self):
        return count_saved(f"{self.top}/out/alerts")

    def send_severe(self, tunnel, seconds):
        before = self.alerts()
        self.upload(tunnel, line(tunnel, SEVERE))
        wait_for(f"the alert for {tunnel}", seconds, lambda: self.alerts() == before + 1)


def socket_pair():
    return [end.detach() for end in socket.socketpair()]


def noisy_uploads(count):
    """Each of these is logged once, in a line of over 300 bytes."""
    return {f"{'x' * 240}{number}": "oops\n" for number in range(count)}


def many_runs_fill_a_pipe():
    runs = {f"t{crew}": line(f"t{crew}", {"type": "manhole"}) for crew in range(1000)}
    _, log = os.pipe()
    with Worker(runs, log) as worker:
        time.sleep(8)
        worker.send_severe("urgent", 2)


def a_log_is_full_from_the_start(make_ends):
    """So the first line would block, whether it's the worker's own or the HTTP client's."""
    _, log = make_ends()
    os.set_blocking(log, False)
    for size in [4096, 1]:
        try:
            while True:
                os.write(log, b"x" * size)
        except BlockingIOError:
            time.sleep(0.1)
    os.set_blocking(log, True)

    with Worker({"a": line("a", {"type": "manhole"}), "b": "oops\n"}, log) as worker:
        for number in range(3):
            time.sleep(1)
            worker.send_severe(f"urgent{number}", 5)


def a_stuck_log_says_what_it_dropped():
    reader, log = os.pipe()
    with Worker(noisy_uploads(5000), log) as worker, open(reader) as lines:
        time.sleep(20)
        for number in range(3):
            worker.send_severe(f"urgent{number}", 5)
        time.sleep(1)

        kept = 0
        while not (dropped := re.match(r"dropped (\d+) lines", next(lines))):
            kept += 1
        assert kept + int(dropped[1]) == 5003, (kept, dropped)

        worker.send_severe("later", 5)
        assert next(lines).startswith("SEVERE later.")


def a_slow_reader_loses_nothing():
    reader, log = os.pipe()
    with Worker(noisy_uploads(5000), log, "--once") as worker, open(reader) as lines:
        text = ""
        for _ in range(12):
            text += lines.read(10_000)
            time.sleep(1)
        assert (text + lines.read()).count("can't read 1 of its lines") == 5000
        assert worker.process.wait(10) == 0


def a_reader_that_has_left_stops_nothing():
    reader, log = os.pipe()
    os.close(reader)
    with Worker({}, log) as worker:
        for number in range(3):
            worker.send_severe(f"urgent{number}", 5)


def a_file_is_added_to(mode):
    """The same open file is written to before the worker and after it, as by a shell."""
    with tempfile.NamedTemporaryFile(mode, buffering=0, dir=".") as file:
        file.write(b"before\n")
        with Worker({"a": line("a", SEVERE)}, os.dup(file.fileno()), "--once") as worker:
            assert worker.process.wait(20) == 1
        file.write(b"after\n")
        text = open(file.name).read()
        assert text.startswith("before\nSEVERE") and text.endswith("refused\nafter\n"), text


many_runs_fill_a_pipe()
with concurrent.futures.ThreadPoolExecutor(8) as pool:
    for check in [
        pool.submit(a_log_is_full_from_the_start, os.pipe),
        pool.submit(a_log_is_full_from_the_start, socket_pair),
        pool.submit(a_log_is_full_from_the_start, pty.openpty),
        pool.submit(a_file_is_added_to, "wb"),
        pool.submit(a_file_is_added_to, "ab"),
        pool.submit(a_stuck_log_says_what_it_dropped),
        pool.submit(a_slow_reader_loses_nothing),
        pool.submit(a_reader_that_has_left_stops_nothing),
    ]:
        check.result()
