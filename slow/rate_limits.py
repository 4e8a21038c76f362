#!/usr/bin/env python3
# Runs the built program, $PROGRAM, against trackers with steady rate limits, in real time. Only
# here does the HTTP client have its budget of retries. It takes over a minute, so run it by hand:
#
#     stet build && PROGRAM=tmp/main slow/rate_limits.py
import concurrent.futures
import os
import pathlib
import sys
import tempfile
import time

sys.dont_write_bytecode = True
sys.path.insert(0, str(pathlib.Path(__file__).resolve().parent.parent / "demo"))
from trackers import Handler, Tracker, start_move

COMMON = {"title": "Title", "status": "open", "author": "ann"}


def limit(tracker, interval, burst=1, retry_after=None):
    """Has the tracker accept one request in each interval, and answer any other with 429."""
    paid_until = 0

    class Limited(Handler):
        def parse_request(self):
            nonlocal paid_until
            if not super().parse_request():
                return False
            now = time.monotonic()
            if now >= paid_until - interval * (burst - 1):
                paid_until = max(paid_until, now) + interval
                return True
            self.rfile.read(int(self.headers.get("Content-Length", 0)))
            self.send_response(429)
            if retry_after is not None:
                self.send_header("Retry-After", retry_after)
            self.send_header("Content-Length", "0")
            self.end_headers()
            return False

    tracker.RequestHandlerClass = Limited


def move(source, target):
    with tempfile.TemporaryDirectory() as folder:
        run = start_move(os.environ["PROGRAM"], folder, source, target)
        try:
            assert run.wait(timeout=300) == 0
        finally:
            run.kill()


def check_old_tracker():
    source, target = Tracker({**COMMON, "number": i + 1} for i in range(300)), Tracker()
    limit(source, 0.2, burst=5)
    move(source, target)
    assert len(target.tickets) == 300


def check_new_tracker(retry_after):
    comments = [{**COMMON, "number": 1, "body": "a"}, {**COMMON, "number": 2, "body": "b"}]
    source = Tracker([
        {**COMMON, "number": 11, "body": "see #12", "comments": comments},
        {**COMMON, "number": 12, "body": "see #11", "parent": 11},
    ])
    target = Tracker()
    limit(target, 1, retry_after=retry_after)
    move(source, target)
    assert [(t["body"], t.get("parent")) for t in target.tickets] == [("see #2", None), ("see #1", 1)]
    assert [comment["body"] for comment in target.tickets[0]["comments"]] == ["a", "b"]


with concurrent.futures.ThreadPoolExecutor(4) as pool:
    checks = [pool.submit(check_old_tracker)]
    checks += [pool.submit(check_new_tracker, retry_after) for retry_after in ("1", "0", None)]
    for check in checks:
        check.result()
