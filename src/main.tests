// These tests run the real main against two fake trackers, on a simulated machine.
import server/scenarios {
  Behavior, CommandResult, Peers, peer_address, run_command, set_peer, set_peer_behavior,
  write_file,
}
import ./trackers { FakeComment, FakeTicket, Trackers }

with scenarios
with Peers = Trackers {}

const move_json = """
  \{
    "statuses": \{"open": "todo", "fixed": "done"\},
    "authors": \{"ann": "ann.lee", "bob": "robert"\}
  \}
  """

fn with_source(tickets: [FakeTicket], story: fn()) {
  Peers.source = copy tickets
  variables: [Str] = ["SOURCE_URL={peer_address("source")}", "SOURCE_TOKEN=source-token"]
  scenarios.run(
    main,
    autostart: false,
    settings: variables,
    files: [("move/move.json", move_json)],
    story,
  )
}

fn numbered(numbers: [Int]) -> List<FakeTicket> { numbers.map(number => FakeTicket { number }) }

fn expect_failure(exit_code: Int, message: Str) {
  outcome = run_command("move")
  expect outcome.exit_code == exit_code
  expect outcome.stderr.contains(message)
}

// ## Reading the old tracker

test "every page is read, and a ticket that's listed twice counts once" {
  with_source(numbered([5, 1, 9, 1, 3, 4]), () => {
    expect run_command("move") == CommandResult { stdout: "Read 5 tickets.\n" }
  })
}

test "all that the table lacks is listed" {
  comments = [FakeComment { author: "cy", body: "" }]
  tickets = [
    FakeTicket { number: 1, status: "won't fix", author: "dee", comments },
    FakeTicket { number: 2, author: "dee" },
  ]
  with_source(tickets, () => {
    expect_failure(2, "no entry for:\n  status \"won't fix\"\n  author \"cy\"\n  author \"dee\"\n")
  })
}

test "a mistake in move.json is refused" {
  with_source([], () => {
    write_file("move/move.json", move_json.replace("authors", "writers"))
    expect_failure(2, `"move/move.json":3: the name at column 3`)
  })
}

test "an old tracker that can't be read stops the run" {
  with_source(numbered([1]), () => {
    set_peer_behavior(
      "source",
      each(
        Behavior { response: :status(401) },
        Behavior { response: :status(500) },
        Behavior { body: "<html>" },
        Behavior { body: `{"items": [], "next": "again"}` },
      ),
    )
    expect_failure(1, "can't list the old tickets")
  })
}
