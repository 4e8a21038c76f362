// Plain moves of tickets, mentions, parents and comments.
import server/scenarios {
  Behavior, CommandResult, FakeResponse, Peers, peer_address, read_file, run_command,
  set_peer_behavior, write_file,
}
import ../main {
  after_move, bodies, expect_run_lists, expect_run_says, expect_sample_is_moved, numbered,
  unresolved_header, with_sample, with_settings, with_source,
}
import ../trackers { FakeComment, FakeTicket, Trackers }

with scenarios
with Peers = Trackers {}

// ## Reading the old tracker

test "every page is read, and a ticket that's listed twice counts once" {
  with_source(numbered([5, 1, 9, 1, 3, 4]), () => {
    stdout = """
      Tickets moved: 5, listed in numbers.csv
      Unresolved references: 0, listed in unresolved.csv

      """
    expect run_command("move") == CommandResult { stdout }
    expect read_file("move/numbers.csv") == "old,new\n1,1\n3,2\n4,3\n5,4\n9,5\n"
  })
}

test "a comment that's listed twice is copied once, where it's first listed" {
  comments = [7, 3, 3, 9, 7].map(number => FakeComment { number, body: "Remark {number}" })
  with_source([FakeTicket { number: 1, comments }], () => {
    expect run_command("move").exit_code == 0
    expect bodies(Peers.target[0]) == ["Remark 7", "Remark 3", "Remark 9"]
  })
}

test "all that move.json lacks is listed before anything is copied" {
  comments = [FakeComment { number: 1, author: "cy", body: "" }]
  tickets = [
    FakeTicket { number: 1, status: "won't fix", author: "dee", comments },
    FakeTicket { number: 2, author: "dee" },
  ]
  with_source(tickets, () => {
    expect_run_says(2, "no entry for:\n  status \"won't fix\"\n  author \"cy\"\n  author \"dee\"\n")
    expect Peers.writes == 0
  })
}

test "a mistake in move.json is refused" {
  with_source([], () => {
    lines = [`{`, `  "name": "acme",`, `  "statuses": {},`, `  "writers": {}`, `}`]
    write_file("move/move.json", lines.join("\n"))
    expect_run_says(2, `"move/move.json":4: the name at column 3`)
  })
}

test "an old tracker that can't be read stops the run" {
  with_source(numbered([1]), () => {
    set_peer_behavior(
      "source",
      each(
        Behavior { response: :status(401) },
        Behavior { response: :status(500) },
        Behavior { body: "<html>" },
        Behavior { body: `{"items": [], "next": "again"}` },
      ),
    )
    expect_run_says(1, "can't list the old tickets")
  })
}

test "pages that go round in a circle stop the run" {
  Peers.every_page = `{"items": [], "next": "again"}`
  with_source([], () => expect_run_says(1, "its pages go round in a circle"))
}

test "a tracker isn't moved into itself" {
  with_source(numbered([1]), () => {
    outcome = run_command("TARGET_URL={peer_address("source")}{each("", "/")} move")
    expect outcome.exit_code == 2 and outcome.stderr.contains("are the same")
  })
}

// ## Creating the tickets

test "a ticket is copied with its status and author translated" {
  ticket = FakeTicket { number: 7, title: "Crash", body: "Like #1", status: "fixed", author: "bob" }
  with_source([ticket], () => {
    expect run_command("move").exit_code == 0
    expect Peers.target == [
      FakeTicket {
        number: 1,
        external_id: "acme:7",
        title: "Crash",
        body: "Like old no. 1",
        status: "done",
        author: "robert",
      },
    ]
  })
}

test "the new tracker's own tickets, and those of another move, are left alone" {
  others = [
    FakeTicket { number: 1, title: "Ours" },
    FakeTicket { number: 2, external_id: "other:1" },
  ]
  Peers.target = copy others
  with_source(numbered([1]), () => {
    expect run_command("move").exit_code == 0
    expect read_file("move/numbers.csv") == "old,new\n1,3\n"
    expect Peers.target[..2] == others
  })
}

test "a refused ticket stops the run, and the next run carries on" {
  with_source(numbered([1, 2, 3]), () => {
    Peers.source[1].title = "REFUSED"
    expect_run_says(
      1,
      `can't copy old ticket 2: the new tracker refused it with status 422: "too rude"`,
    )
    expect Peers.target.size == 1

    Peers.source[1].title = "Accepted"
    expect run_command("move").exit_code == 0
    expect read_file("move/numbers.csv") == "old,new\n1,1\n2,2\n3,3\n"
  })
}

test "two copies of one ticket are reported" {
  Peers.target = [4, 6].map(number => FakeTicket { number, external_id: "acme:1" })
  with_source(numbered([1]), () => expect_run_says(1, "old ticket 1 has two copies, 4 and 6"))
}

// ## Mentions and parents

test "tickets that mention each other are repaired, and a second run writes nothing" {
  with_sample(() => {
    expect_sample_is_moved()
    writes = Peers.writes
    expect_sample_is_moved()
    expect Peers.writes == writes
  })
}

test "parents that go round in a circle are linked" {
  with_settings(FakeTicket { parent: 2 }, () => {
    Peers.source[1].parent = 1
    Peers.source.push(FakeTicket { number: 3, parent: 3 })
    expect_run_lists([])
    expect Peers.target.map(ticket => ticket.parent) == [some(102), some(101), some(103)]
  })
}

test "a ticket with no body has its title repaired" {
  with_source([FakeTicket { number: 7, title: "Is #7" }], () => {
    expect run_command("move").exit_code == 0
    expect (Peers.target[0].title, Peers.target[0].body) == ("Is #1", "")
  })
}

test "what starts a block of code in a body or a comment doesn't in a title" {
  start = each("    ", "~~~ ", "> ~~~ ")
  text = "{start}#7"
  comments = [FakeComment { number: 1, body: text }]
  with_source([FakeTicket { number: 7, title: text, body: text, comments }], () => {
    expect run_command("move").exit_code == 0
    moved = Peers.target[0]
    expect moved.title == "{start}#1" and moved.body == text and bodies(moved) == [text]
  })
}

test "code is left alone after a byte-order mark, in a table and in HTML's other code elements" {
  template = each(
    "\u{feff}```\n#2\n```\nsee §",
    "| key | ticket |\n|-|-|\n| ` | § |\n| `#2` | x |",
    "<style>a\{color:#333\}</style> <samp>#2</samp> §",
    "Run `cat log\n| grep #2\n| wc` for §",
  )
  after_move([FakeTicket { number: 2, body: template.replace("§", "#2") }], () => {
    expect Peers.target[0].body == template.replace("§", "#101")
    expect read_file("move/unresolved.csv") == unresolved_header
  })
}

test "a rerun leaves people's edits alone, and says so" {
  with_sample(() => {
    expect_sample_is_moved()
    Peers.target[0].title = "Was part of #2"
    Peers.target[0].parent = 7
    Peers.target[1].body = "Needs nothing"
    edited = copy Peers.target
    outcome = run_command("move")
    expect outcome.exit_code == 3 and Peers.target == edited
    expect outcome.stderr.lines() == [
      "tracker-move: left alone: old ticket 2, now 1: the title has changed, so check its mentions",
      "tracker-move: left alone: old ticket 2, now 1: it has been given another parent",
      "tracker-move: left alone: old ticket 3, now 2: the body has changed, so check its mentions",
    ]
  })
}

test "a refused repair stops the run with the tracker's reason" {
  with_sample(() => {
    Peers.replies = [
      FakeResponse { status: 0 },
      FakeResponse { status: 0 },
      FakeResponse { status: 409, body: "no such parent" },
    ]
    expect_run_says(1, `now 1: the new tracker refused it with status 409: "no such parent"`)
  })
}

// ## Comments

test "a forbidden comment holds back the later ones" {
  with_sample(() => {
    Peers.source[1].comments[1].body = "FORBIDDEN"
    expect_run_says(1, "can't finish old ticket 3, now 2: comment 5: ")
    expect bodies(Peers.target[1]) == ["+1"]

    Peers.target[1].comments.push(FakeComment { number: 2, body: "Hello from here" })
    Peers.source[1].comments[1].body = "Accepted"
    expect run_command("move").exit_code == 0
    expect bodies(Peers.target[1]) == ["+1", "Hello from here", "Accepted", "+1"]
  })
}

test "a comment is never sent out of order" {
  with_sample(() => {
    expect_sample_is_moved()
    Peers.source[1].comments.insert(1, FakeComment { number: 20, body: "Early" })
    Peers.source[1].comments.push(FakeComment { number: 21, body: "Late" })
    expect_run_says(3, "comment 20 is missing, and adding it would break the order")
    expect bodies(Peers.target[1]) == ["+1", "See #1 and old no. 40", "+1", "Late"]
  })
}

test "an edited comment is left alone, and is only reported if it has mentions" {
  with_sample(() => {
    expect_sample_is_moved()
    Peers.target[1].comments[0].body = "Edited"
    expect run_command("move").exit_code == 0
    Peers.target[1].comments[1].body = "Edited"
    expect_run_says(3, "comment 5 has changed, so check its mentions")
    expect bodies(Peers.target[1]) == ["Edited", "Edited", "+1"]
  })
}
