#!/usr/bin/env python3
# Moves random texts with the built program, $PROGRAM, and compares what it rewrites with what
# somebody else's CommonMark parser shows as prose. That's the one that comes with Go's sources.
#
# The texts leave out the cases where NOTES.md departs from CommonMark.
# Set SEED and TEXTS to try other texts, or more.
import html.parser
import itertools
import json
import os
import pathlib
import random
import re
import shutil
import subprocess
import sys
import tempfile

HERE = pathlib.Path(__file__).resolve().parent
sys.dont_write_bytecode = True
sys.path.insert(0, str(HERE.parent / "demo"))
from trackers import Tracker, start_move

COUNT = int(os.environ.get("TEXTS", 5000))
rng = random.Random(int(os.environ.get("SEED", 1)))

LINKS = {"site": "https://old.example/", "old": "", "new": "https://new.example/"}
LINK = re.compile(r"https://old\.example/1\?\d+")

# Each § becomes a # and a number of its own, which no ticket has, and then an @ and that number.
# Each ¶ becomes a link to ticket 1, with a tail of its own.
MARGINS = [" ", "  ", "   ", "    ", "\t", ">", "> ", "- ", "* ", "1. ", "1) ", "-\t", "-     "]
WORDS = [
    "§", "§", "§", "a (§)", "**§**", "_§_", "§,§", "word", "é", "`", "``", "```", "\\`", "\\\\",
    "`§`", "`` ` § ``", "<code>§</code>", "<CODE class=c>a §</CODE>", "a <b>§</b>", "a < b",
    "https://example.com/§", "(https://example.com/a_(b)/§)", "www.example.com/?at=§",
    "https://example.com/?ids[]=§", "<https://example.com/§>", "<mailto:ann?subject=§>",
    "[§](/page/§)", "[a]( § )", "[a](<a b/§>)", "[a](/a(b)\\)/§ 'see §')", "![§](/§ (see §))",
    "[a](\n/§)", "[a](§ b)", "[a\\](§)", "[a] (§)",
    'a <a href="/§" title="see §">§</a>', "a <img src=/§ alt='§'>", "a <b\nid='/§'>", "a <b §>",
    '[a](/b "` §")', "[a](/b (`` §))", "a <!-- ` § -->", "a <code>§</code >", "`<code>§</code>`",
    "<kbd>§</kbd>", "<SAMP>a §</SAMP>", "<tt>§</tt>", "a <style>a{color:§}</style>",
    "a <script>f(§)</script>",
    "¶", "(**¶**).", "<¶>", "[¶](¶)", "![a](<¶> 'see ¶')", 'a <a href="¶">a</a>', "a <img src='¶'>",
    "`¶`", "<code>¶</code>", "a <b id='¶'>",
]
CODE_TAGS = ("pre", "code", "script", "style", "kbd", "samp", "tt")
LINES = [
    "", "", "", "```", "```", "````", "~~~", "``` c §", "~~~ `§`", "---", "a\n===", "* * *", "# §",
    "[x]: /page/§", "[x]: §", "[x]: <a §> 'a'", "[x]:\n/§", "[x]: § a", "[x] : §", "<!-- § -->",
]
RAW_LINES = ["", "§", "```", "~~~", "    §", "` §", "- §", "> §"]


def some(choices, most):
    return rng.choices(choices, k=rng.randint(0, most))


def table():
    """Returns a table of one column, since this parser pairs backticks by cell and not by row."""
    words = [word for word in WORDS if "\n" not in word]
    rows = [f"| a {' '.join(some(words, 4))} |" for _ in range(rng.randint(1, 4))]
    return [*some(["a ` §"], 1), rows[0], rng.choice(["|-|", "| :--: |", "--:|"]), *rows[1:]]


def part():
    """Returns a few lines."""
    roll = rng.random()
    if roll < 0.06:
        lines = ["<pre>", *some(RAW_LINES, 3), rng.choice(["a</pre>", "§</pre> §"])]
    elif roll < 0.08:
        lines = ["<!--", *some(["", "§", "~~~", "    §"], 3), "-->"]
    elif roll > 0.92:
        margin = rng.choice(["", "> "])
        return ["", *(margin + line for line in table()), ""]
    else:
        line = rng.choice(LINES) if roll < 0.5 else " ".join(some(WORDS, 4))
        lines = ["".join(some(MARGINS, 2)) + each for each in line.split("\n")]
        # Straight after a paragraph in a quote or a list, this parser takes an empty item, or one
        # that isn't numbered 1, for more of the paragraph. Rust's parser doesn't, and nor do we.
        if roll < 0.12:
            return ["", "2) " + lines[0], *lines[1:]]
        return ["", *lines] if not line and lines[0].strip("> \t") else lines
    first, later = rng.choice([("", ""), ("> ", "> "), ("- ", "  ")])
    return [first + lines[0]] + [later + line for line in lines[1:]]


def random_text():
    lines = [line for _ in range(rng.randint(1, 8)) for line in part()]
    # When it looks for tables, this parser takes an indented `---` for the row under a header.
    if any("|" in line for line in lines):
        lines = [line.replace("---", "___") for line in lines]
    numbers = itertools.count(1_000_001)
    text = rng.choice(["", "", "\ufeff"]) + rng.choice(["\n", "\r\n"]).join(lines)
    text = re.sub("¶", lambda _: f"https://old.example/1?{next(numbers)}", text)
    return re.sub("§", lambda _: f"#{next(numbers)}", text)


class Prose(html.parser.HTMLParser):
    """Collects the text of a page, but for its code, and the addresses that link to themselves."""

    def __init__(self, page):
        super().__init__()
        self.parts, self.links, self.code_depth, self.address = [], [], 0, ""
        self.feed(page)
        self.close()

    def handle_starttag(self, tag, attributes):
        self.code_depth += tag in CODE_TAGS
        self.address = dict(attributes).get("href") or ""
        for name, value in attributes:
            if name in ("alt", "title"):
                self.handle_data(value)
            if name in ("href", "src") and self.code_depth == 0:
                self.links += LINK.findall(value)

    def handle_endtag(self, tag):
        self.code_depth = max(self.code_depth - (tag in CODE_TAGS), 0)
        self.address = ""

    def handle_data(self, text):
        if self.code_depth == 0:
            self.parts += [n for n in re.findall(r"#\d+", text) if not self.address.endswith(n)]
            self.links += LINK.findall(text)

    handle_comment = handle_data


def render(texts, folder):
    """Returns each text's HTML, or None if this machine lacks the parser."""
    if not shutil.which("go"):
        return None
    root = subprocess.check_output(["go", "env", "GOROOT"], text=True).strip()
    packages = pathlib.Path(root, "src/cmd/vendor")
    if not (packages / "rsc.io/markdown").is_dir():
        return None
    for name in ("rsc.io/markdown", "golang.org/x/text"):
        shutil.copytree(packages / name, folder / "src" / name)
    settings = {"GO111MODULE": "off", "GOPATH": str(folder), "GOCACHE": str(folder / "cache")}
    command = ["go", "run", HERE / "render.go"]
    pages = subprocess.check_output(
        command, input=json.dumps(texts), text=True, env={**os.environ, **settings}
    )
    return json.loads(pages)


def check(folder):
    texts = [random_text() for _ in range(COUNT)]
    pages = render([text.removeprefix("\ufeff") for text in texts], folder)
    if pages is None:
        return pathlib.Path(os.environ["SKIP_FILE"]).write_text("it needs Go's rsc.io/markdown")

    found = [Prose(page) for page in pages]
    marks = [{mention: f"old no. {mention[1:]}" for mention in prose.parts} for prose in found]
    compare(folder / "mentions", texts, marks)

    changes = [
        {f"@{mention[1:]}": f"@ {mention[1:]}" for mention in prose.parts}
        | {link: "https://new.example/1" for link in prose.links}
        for prose in found
    ]
    with_names = [re.sub(r"#(?=\d)", "@", text) for text in texts]
    compare(folder / "settings", with_names, changes, links=LINKS, names=True)


def compare(folder, texts, changes, **config):
    common = {"title": "Title", "status": "open", "author": "ann"}
    source = Tracker({**common, "number": at + 1, "body": text} for at, text in enumerate(texts))
    target = Tracker()
    folder.mkdir()
    assert start_move(os.environ["PROGRAM"], folder, source, target, **config).wait() == 0

    wrong = []
    for text, replacements, ticket in zip(texts, changes, target.tickets, strict=True):
        expected = text
        for before, after in replacements.items():
            expected = expected.replace(before, after)
        if ticket["body"] != expected:
            wrong.append(f"expected {expected!r}\n     got {ticket['body']!r}")
    assert not wrong, "\n".join([f"{len(wrong)} texts differ", *sorted(wrong, key=len)[:20]])


with tempfile.TemporaryDirectory(dir=".") as temporary:
    check(pathlib.Path(temporary).resolve())
