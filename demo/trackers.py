"""Two stand-in trackers, kept in memory, for the demo and the tests.

`python3 demo/trackers.py PROGRAM` moves three sample tickets between them, and prints the result.
"""
import http.server
import json
import os
import pathlib
import subprocess
import sys
import tempfile
import threading
import urllib.parse

PAGE_SIZE = 100


class Tracker(http.server.ThreadingHTTPServer):
    def __init__(self, tickets=()):
        super().__init__(("127.0.0.1", 0), Handler)
        self.tickets = list(tickets)
        self.by_number = {ticket["number"]: ticket for ticket in self.tickets}
        self.url = f"http://127.0.0.1:{self.server_port}"
        self.loses_reply = lambda: False  # asked after each write
        self.refuses = lambda request: False  # asked before a POST is read, and may answer it
        threading.Thread(target=self.serve_forever, daemon=True).start()


def without_comments(item):
    return {name: value for name, value in item.items() if name != "comments"}


class Handler(http.server.BaseHTTPRequestHandler):
    protocol_version = "HTTP/1.1"
    disable_nagle_algorithm = True

    def resource(self):
        match urllib.parse.urlsplit(self.path).path.split("/")[2:]:
            case []:
                return self.server.tickets
            case [number]:
                return self.server.by_number[int(number)]
            case [number, "comments"]:
                return self.server.by_number[int(number)].setdefault("comments", [])

    def do_GET(self):
        found = self.resource()
        if isinstance(found, dict):
            return self.reply(without_comments(found))
        query = dict(urllib.parse.parse_qsl(urllib.parse.urlsplit(self.path).query))
        if "external_id" in query:
            found = [item for item in found if item.get("external_id") == query["external_id"]]
        start = int(query.get("cursor", 0))
        end = start + PAGE_SIZE
        items = [without_comments(item) for item in found[start:end]]
        self.reply({"items": items, "next": str(end) if end < len(found) else None})

    def do_POST(self):
        if self.server.refuses(self):
            return
        items = self.resource()
        item = {**self.read_json(), "number": len(items) + 1}
        items.append(item)
        if items is self.server.tickets:
            self.server.by_number[item["number"]] = item
        self.reply_to_write(item)

    def do_PATCH(self):
        self.resource().update(self.read_json())
        self.reply_to_write({})

    def read_json(self):
        return json.loads(self.rfile.read(int(self.headers["Content-Length"])))

    def reply_to_write(self, value):
        if self.server.loses_reply():
            self.close_connection = True
        else:
            self.reply(value)

    def reply(self, value, status=200):
        body = json.dumps(value).encode()
        self.send_response(status)
        self.send_header("Content-Length", str(len(body)))
        self.end_headers()
        self.wfile.write(body)

    def log_message(self, *_):
        pass


def start_move(program, folder, source, target, stderr=None, **more_config):
    config = json.loads(pathlib.Path(__file__).with_name("move.json").read_text())
    pathlib.Path(folder, "move.json").write_text(json.dumps({**config, **more_config}))
    settings = {
        "SOURCE_URL": source.url,
        "SOURCE_TOKEN": "placeholder-token",
        "TARGET_URL": target.url,
        "TARGET_TOKEN": "placeholder-token",
    }
    return subprocess.Popen([program, folder], env={**os.environ, **settings}, stderr=stderr)


def demo(program):
    comments = [
        {"number": 1, "author": "bob", "body": "It logs `error #20`, just as #7 did."},
        {"number": 2, "author": "ann", "body": "Fixed by #30."},
    ]
    common = {"status": "open", "author": "ann"}
    source = Tracker([
        {**common, "number": 10, "title": "Login fails", "body": "Blocks #20.", "comments": comments},
        {**common, "number": 20, "title": "Release 2.0", "body": "Waits for #10."},
        {**common, "number": 30, "title": "Fix #10", "body": "", "status": "fixed", "parent": 20},
    ])
    target = Tracker()
    with tempfile.TemporaryDirectory() as folder:
        start_move(program, folder, source, target).wait()
        for name in ["numbers.csv", "unresolved.csv"]:
            print(f"\n{name}\n{pathlib.Path(folder, name).read_text()}", end="")
    print("\nThe new tracker now has:")
    for ticket in target.tickets:
        parent = f", parent #{ticket['parent']}" if "parent" in ticket else ""
        print(f"#{ticket['number']} {ticket['title']} ({ticket['status']}{parent})")
        for text in [ticket, *ticket.get("comments", [])]:
            if text["body"]:
                print(f"  {text['author']}: {text['body']}")


if __name__ == "__main__":
    demo(sys.argv[1])
