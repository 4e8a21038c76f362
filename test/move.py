#!/usr/bin/env python3
# Runs the built program, $PROGRAM, against stand-in trackers over real sockets.
import itertools
import os
import pathlib
import sys
import tempfile

sys.dont_write_bytecode = True
sys.path.insert(0, str(pathlib.Path(__file__).resolve().parent.parent / "demo"))
from trackers import Tracker, start_move

PROGRAM = os.environ["PROGRAM"]
COUNT = int(os.environ.get("TICKETS", 2000))
COMMON = {"title": "Title", "status": "open", "author": "ann"}


def ring(number_of):
    """Returns tickets that each mention the next, where ticket i has the number number_of(i)."""
    return [
        {
            **COMMON,
            "number": number_of(i),
            "body": f"See #{number_of((i + 1) % COUNT)}, not `#2`. " + "Some words. " * 80,
            "parent": number_of(COUNT - 1) if i % 10 == 1 and i < COUNT - 1 else None,
            "comments": [
                {"number": n + 1, "author": "bob", "body": f"Remark {n} on #{number_of(i)}"}
                for n in range(250 if i == 0 else 3)
            ],
        }
        for i in range(COUNT)
    ]


def essentials(tickets):
    return [
        (t["number"], t["body"], t.get("parent"), [comment["body"] for comment in t["comments"]])
        for t in tickets
    ]


def check_lost_replies_and_kills(folder):
    source, target = Tracker(ring(lambda i: 2 * i + 2)), Tracker()
    writes = itertools.count(1)

    def loses_reply():
        write = next(writes)
        if write in (COUNT // 2, COUNT + 100):  # one in each pass
            run.kill()
            return True
        return write % (COUNT // 4) == 7

    target.loses_reply = loses_reply
    for exit_code in (-9, -9, 0):
        run = start_move(PROGRAM, folder, source, target)
        assert run.wait() == exit_code

    assert essentials(target.tickets) == essentials(ring(lambda i: i + 1))
    rows = pathlib.Path(folder, "numbers.csv").read_text().split()
    assert rows == ["old,new"] + [f"{2 * i + 2},{i + 1}" for i in range(COUNT)]


def check_awkward_texts(folder):
    """Each of these would take minutes if reading Markdown took quadratic time."""
    size = 500_000
    bodies = [
        "- " * size + "x" + "\n" * size,
        "> " + "- " * size + "x" + "\n>" * size,
        "- " * size + "x" + " " * size,
        "\\`` " * size,
        "<code> " * size,
        "<b>\n" * size,
        "<pre>\n" * size + "</pre>",
        "<code>" * size + "</code>",
        "_" * size + "#" * size,
        "](" * size,
        "](<" * size,
        "](a (" * size,
        "<ab:" * size,
        "<a b='<a b=\"" + "' c='\" d=\"" * size,
        "[a]: b\n" * size,
        "a\n\n" * size,
        "|-|\n" + "|-|\n| ` |\n" * size,
    ]
    source = Tracker(
        {**COMMON, "number": 10 + i, "body": body + "\n\n#10"} for i, body in enumerate(bodies)
    )
    target = Tracker()
    run = start_move(PROGRAM, folder, source, target)
    try:
        assert run.wait(timeout=30) == 0
    finally:
        run.kill()
    assert [ticket["body"] for ticket in target.tickets] == [body + "\n\n#1" for body in bodies]


for check in (check_lost_replies_and_kills, check_awkward_texts):
    with tempfile.TemporaryDirectory(dir=".") as temporary:
        check(temporary)
