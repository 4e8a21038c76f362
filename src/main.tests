// These tests run the real main against two fake trackers, on a simulated machine.
import server/scenarios {
  Behavior, CommandResult, Peers, peer_address, read_file, run_command, set_peer, set_peer_behavior,
  write_file,
}
import ./trackers { FakeComment, FakeTicket, Trackers }

with scenarios
with Peers = Trackers {}

const move_json = """
  \{
    "name": "acme",
    "statuses": \{"open": "todo", "fixed": "done"\},
    "authors": \{"ann": "ann.lee", "bob": "robert"\}
  \}
  """

fn with_source(tickets: [FakeTicket], story: fn()) {
  Peers.source = copy tickets
  variables: [Str] = [
    "SOURCE_URL={peer_address("source")}",
    "SOURCE_TOKEN=source-token",
    "TARGET_URL={peer_address("target")}",
    "TARGET_TOKEN=target-token",
  ]
  scenarios.run(
    main,
    autostart: false,
    settings: variables,
    files: [("move/move.json", move_json)],
    story,
  )
}

fn numbered(numbers: [Int]) -> List<FakeTicket> { numbers.map(number => FakeTicket { number }) }

fn expect_failure(exit_code: Int, message: Str) {
  outcome = run_command("move")
  expect outcome.exit_code == exit_code
  expect outcome.stderr.contains(message)
}

// ## Reading the old tracker

test "every page is read, and a ticket that's listed twice counts once" {
  with_source(numbered([5, 1, 9, 1, 3, 4]), () => {
    expect run_command("move") == CommandResult { stdout: "Moved 5 tickets.\n" }
    expect read_file("move/numbers.csv") == "old,new\n1,1\n3,2\n4,3\n5,4\n9,5\n"
  })
}

test "all that the table lacks is listed before anything is copied" {
  comments = [FakeComment { author: "cy", body: "" }]
  tickets = [
    FakeTicket { number: 1, status: "won't fix", author: "dee", comments },
    FakeTicket { number: 2, author: "dee" },
  ]
  with_source(tickets, () => {
    expect_failure(2, "no entry for:\n  status \"won't fix\"\n  author \"cy\"\n  author \"dee\"\n")
    expect Peers.writes == 0
  })
}

test "a mistake in move.json is refused" {
  with_source([], () => {
    write_file("move/move.json", move_json.replace("authors", "writers"))
    expect_failure(2, `"move/move.json":4: the name at column 3`)
  })
}

test "an old tracker that can't be read stops the run" {
  with_source(numbered([1]), () => {
    set_peer_behavior(
      "source",
      each(
        Behavior { response: :status(401) },
        Behavior { response: :status(500) },
        Behavior { body: "<html>" },
        Behavior { body: `{"items": [], "next": "again"}` },
      ),
    )
    expect_failure(1, "can't list the old tickets")
  })
}

test "a tracker isn't moved into itself" {
  with_source(numbered([1]), () => {
    outcome = run_command("TARGET_URL={peer_address("source")} move")
    expect outcome.exit_code == 2 and outcome.stderr.contains("are the same")
  })
}

// ## Creating the tickets

test "a ticket is copied with its status and author translated" {
  ticket = FakeTicket { number: 7, title: "Crash", body: "Like #1", status: "fixed", author: "bob" }
  with_source([ticket], () => {
    expect run_command("move").exit_code == 0
    expect Peers.target == [
      FakeTicket {
        number: 1,
        external_id: "acme:7",
        title: "Crash",
        body: "Like old no. 1",
        status: "done",
        author: "robert",
      },
    ]
  })
}

test "the new tracker's own tickets, and those of another move, are left alone" {
  others = [FakeTicket { number: 1 }, FakeTicket { number: 2, external_id: "other:1" }]
  Peers.target = copy others
  with_source(numbered([1]), () => {
    expect run_command("move").exit_code == 0
    expect read_file("move/numbers.csv") == "old,new\n1,3\n"
    expect Peers.target[..2] == others
  })
}

test "a refused ticket stops the run, and the next run carries on" {
  with_source(numbered([1, 2, 3]), () => {
    Peers.source[1].title = "REFUSED"
    expect_failure(1, "can't copy old ticket 2")
    expect Peers.target.size == 1

    Peers.source[1].title = "Accepted"
    expect run_command("move").exit_code == 0
    expect read_file("move/numbers.csv") == "old,new\n1,1\n2,2\n3,3\n"
  })
}

test "two copies of one ticket are reported" {
  Peers.target = [4, 6].map(number => FakeTicket { number, external_id: "acme:1" })
  with_source(numbered([1]), () => expect_failure(1, "old ticket 1 has two copies, 4 and 6"))
}
