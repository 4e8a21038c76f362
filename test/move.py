#!/usr/bin/env python3
# Runs the built program, $PROGRAM, against stand-in trackers over real sockets.
import itertools
import os
import pathlib
import subprocess
import sys
import tempfile

sys.dont_write_bytecode = True
sys.path.insert(0, str(pathlib.Path(__file__).resolve().parent.parent / "demo"))
from trackers import Tracker, start_move

PROGRAM = os.environ["PROGRAM"]
COUNT = int(os.environ.get("TICKETS", 2000))
COMMON = {"title": "Title", "status": "open", "author": "ann"}
LINKS = {"site": "https://old.example/", "old": "t/", "new": "https://new.example/"}


def ring(number_of):
    """Returns tickets that each mention the next, where ticket i has the number number_of(i)."""
    return [
        {
            **COMMON,
            "number": number_of(i),
            "body": f"See #{number_of((i + 1) % COUNT)}, not `#2`. " + "Some words. " * 80,
            "parent": number_of(COUNT - 1) if i % 10 == 1 and i < COUNT - 1 else None,
            "comments": [
                {"number": n + 1, "author": "bob", "body": f"Remark {n} on #{number_of(i)}"}
                for n in range(250 if i == 0 else 3)
            ],
        }
        for i in range(COUNT)
    ]


def essentials(tickets):
    return [
        (t["number"], t["body"], t.get("parent"), [comment["body"] for comment in t["comments"]])
        for t in tickets
    ]


def check_lost_replies_and_kills(folder):
    source, target = Tracker(ring(lambda i: 2 * i + 2)), Tracker()
    writes = itertools.count(1)

    def loses_reply():
        write = next(writes)
        if write in (COUNT // 2, COUNT + 100):  # one in each pass
            run.kill()
            return True
        return write % (COUNT // 4) == 7

    target.loses_reply = loses_reply
    for exit_code in (-9, -9, 0):
        run = start_move(PROGRAM, folder, source, target)
        assert run.wait() == exit_code

    assert essentials(target.tickets) == essentials(ring(lambda i: i + 1))
    rows = pathlib.Path(folder, "numbers.csv").read_text().split()
    assert rows == ["old,new"] + [f"{2 * i + 2},{i + 1}" for i in range(COUNT)]


def check_awkward_texts(folder):
    """Each of these would take minutes if reading Markdown took quadratic time."""
    size = 500_000
    bodies = [
        "- " * size + "x" + "\n" * size,
        "> " + "- " * size + "x" + "\n>" * size,
        "- " * size + "x" + " " * size,
        "\\`` " * size,
        "<code> " * size,
        "<b>\n" * size,
        "<pre>\n" * size + "</pre>",
        "<code>" * size + "</code>",
        "_" * size + "#" * size,
        "](" * size,
        "](<" * size,
        "](a (" * size,
        "<ab:" * size,
        "<a b='<a b=\"" + "' c='\" d=\"" * size,
        "[a]: b\n" * size,
        "a\n\n" * size,
        "|-|\n" + "|-|\n| ` |\n" * size,
    ]
    source = Tracker(
        {**COMMON, "number": 10 + i, "body": body + "\n\n#10"} for i, body in enumerate(bodies)
    )
    target = Tracker()
    run = start_move(PROGRAM, folder, source, target)
    try:
        assert run.wait(timeout=30) == 0
    finally:
        run.kill()
    assert [ticket["body"] for ticket in target.tickets] == [body + "\n\n#1" for body in bodies]


def check_corrected_settings(folder):
    """A run with mistaken settings is killed halfway through its repairs."""
    def text(i, start, name):
        return f"See {start}{i % COUNT + 1}, @{name}. " + "Some words. " * 80

    numbers = range(1, COUNT + 1)
    originals = [text(i, "https://old.example/t/", "bob") for i in numbers]
    source = Tracker(
        {**COMMON, "number": i, "body": body, "comments": [{**COMMON, "number": 1, "body": body}]}
        for i, body in zip(numbers, originals)
    )
    target = Tracker()
    writes = itertools.count(1)
    half = COUNT // 2

    def loses_reply():
        is_last = next(writes) == COUNT + 2 * half + 1
        if is_last:
            run.kill()
        return is_last

    target.loses_reply = loses_reply
    for new, exit_code in (("https://wrong.example/", -9), (LINKS["new"], 0)):
        run = start_move(PROGRAM, folder, source, target, links={**LINKS, "new": new}, names=True)
        assert run.wait() == exit_code

    right = [text(i, LINKS["new"], "robert") for i in numbers]
    comments = [text(i, "https://wrong.example/", "robert") for i in numbers[:half]] + right[half:]
    assert essentials(target.tickets) == [
        (i, body, None, [comment]) for i, body, comment in zip(numbers, right, comments)
    ]
    assert pathlib.Path(folder, "unresolved.csv").read_text().splitlines()[1:] == [
        f"{i},{i},comment 1,https://old.example/t/{i + 1}" for i in numbers[:half]
    ]


def check_many_links_and_names(folder):
    size = 200_000
    pages = " ".join(f"https://old.example/t/{i + 100}" for i in range(size))
    names = " ".join(f"@u{i}" for i in range(size))
    moved = {
        "@bob " * size: "@robert " * size,
        "[a](http://old.example/t/10#c)" * size: "[a](https://new.example/1)" * size,
        "https://old.example/t/10" + "." * size: "https://new.example/1" + "." * size,
        "_" * size + "@bob" + "_" * size: "_" * size + "@robert" + "_" * size,
        "https://" * size: "https://" * size,
        "http://old.example/t/10#c，见" * size: "https://new.example/1，见" * size,
        "http://old.example/t/10#" + "c." * size + "见": "http://old.example/t/10#" + "c." * size + "见",
        "é_" * size + "@bob @" + "é." * size: "é_" * size + "@bob @ " + "é." * size,
        pages: pages,
        names: names.replace("@", "@ "),
    }
    source = Tracker({**COMMON, "number": 10 + i, "body": body} for i, body in enumerate(moved))
    target = Tracker()
    run = start_move(PROGRAM, folder, source, target, links=LINKS, names=True)
    try:
        assert run.wait(timeout=30) == 0
    finally:
        run.kill()
    assert [ticket["body"] for ticket in target.tickets] == list(moved.values())
    assert pathlib.Path(folder, "unresolved.csv").read_text().count("\n") == 3 + 2 * size


def check_new_folders(folder):
    """The copies of a project with half of the titles are taken over, but not with one fewer."""
    def project(changed):
        titles = ["#1 @bob " * 100_000] + [f"After #{i}, @bob" for i in range(1, COUNT)]
        return Tracker(
            {**COMMON, "number": i + 1, "title": "Other" if i >= COUNT - changed else title}
            for i, title in enumerate(titles)
        )

    target = Tracker()
    for changed, exit_code in ((0, 0), (COUNT // 2, 0), (COUNT // 2 + 1, 2)):
        own = pathlib.Path(folder, str(changed))
        own.mkdir()
        assert start_move(PROGRAM, own, project(changed), target, names=True).wait() == exit_code
        assert len(target.tickets) == COUNT


def finish(folder, source, target):
    """Returns the exit code and the lines of standard error."""
    run = start_move(PROGRAM, folder, source, target, stderr=subprocess.PIPE)
    lines = run.communicate()[1].decode().splitlines()
    return run.returncode, lines


def is_long_comment(request):
    return request.path.endswith("/comments") and int(request.headers["Content-Length"]) > 500


def skipped(number, status, reason):
    return (
        f"tracker-move: skipped: old ticket {number}, now {number}: comment 2: "
        f'the new tracker refused it with status {status}: "{reason}"'
    )


def threads(count, texts):
    comments = [{**COMMON, "number": n + 1, "body": text} for n, text in enumerate(texts)]
    return [{**COMMON, "number": i + 1, "body": "", "comments": comments} for i in range(count)]


def check_many_refusals(folder):
    def refuses(request):
        if is_long_comment(request):
            request.read_json()
            request.reply({}, 422)
            return True

    source, target = Tracker(threads(COUNT, ["a", "x" * 1000])), Tracker()
    target.refuses = refuses
    assert finish(folder, source, target) == (3, [skipped(i + 1, 422, "{}") for i in range(COUNT)])
    assert essentials(target.tickets) == essentials(threads(COUNT, ["a"]))

    target.refuses = lambda request: False
    assert finish(folder, source, target) == (0, [])
    assert essentials(target.tickets) == essentials(source.tickets)


def check_abrupt_refusals(folder):
    """The first huge comment is refused unread, and the reply to the second breaks off."""
    def refuses(request):
        if not is_long_comment(request):
            return False
        if request.path == "/tickets/1/comments":
            request.reply({}, 413)
        else:
            request.read_json()
            request.wfile.write(b"HTTP/1.1 413 Too Large\r\nContent-Length: 99\r\n\r\ntoo")
        request.close_connection = True
        return True

    source, target = Tracker(threads(2, ["a", "x" * 20_000_000, "c"])), Tracker()
    target.refuses = refuses
    assert finish(folder, source, target) == (3, [
        skipped(1, 413, "{}"),
        "client: a server responded with 413, but the connection was closed or broken before the "
        "body's end",
        skipped(2, 413, ""),
    ])
    assert essentials(target.tickets) == essentials(threads(2, ["a", "c"]))


for check in (
    check_lost_replies_and_kills,
    check_awkward_texts,
    check_corrected_settings,
    check_many_links_and_names,
    check_new_folders,
    check_many_refusals,
    check_abrupt_refusals,
):
    with tempfile.TemporaryDirectory(dir=".") as temporary:
        check(temporary)
