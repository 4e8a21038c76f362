// Moves in which replies are lost, requests are late, or the run is cut off.
import tasks
import server/scenarios {
  FakeResponse, Peers, read_file, run_command, set_peer, set_peer_deadline, wait,
}
import ../main {
  MoveJson, configure, expect_run_says, expect_sample_is_moved, numbered, with_sample, with_source,
}
import ../trackers { FakeComment, FakeTicket, Trackers }

with scenarios
with Peers = Trackers {}

// ## Lost replies and other failures

test "a ticket whose reply is lost or useless is found, and isn't sent again" {
  reply = each(
    FakeResponse { status: 0 },
    FakeResponse { status: 408 },
    FakeResponse { status: 500 },
    FakeResponse { status: 503, headers: [("retry-after", "1")] },
    FakeResponse { status: 201, body: "<html>" },
    FakeResponse { status: 201, delay_ms: 600_000 },
  )
  with_source(numbered([7, 8]), () => {
    Peers.replies = [reply]
    expect run_command("move").exit_code == 0
    expect read_file("move/numbers.csv") == "old,new\n7,1\n8,2\n" and Peers.writes == 2
  })
}

test "a tracker that ignores the filter is searched for the right copy, on every page" {
  with_sample(() => {
    Peers.ignores_filter = true
    lost = FakeResponse { status: 0 }
    repaired = FakeResponse { status: 204 }
    Peers.replies = [lost, lost, repaired, repaired, lost, lost, lost]
    expect_sample_is_moved()
    expect Peers.writes == 7
  })
}

test "another ticket isn't taken for one that never arrived" {
  Peers.ignores_filter = true
  Peers.target = [
    FakeTicket { number: 1 },
    FakeTicket { number: 2, external_id: "acme:10" },
    FakeTicket { number: 3, external_id: "ACME:1" },
  ]
  with_source([FakeTicket { number: 1, title: "BROKEN" }], () => {
    expect_run_says(1, "can't copy old ticket 1: it failed 4 times")
  })
}

test "a copy is found whatever the old tracker is called" {
  name = each("a&b=c", "a b+c", "a:1", "a/b?#", "%41é")
  with_source(numbered([7]), () => {
    configure(MoveJson { name })
    Peers.replies = [FakeResponse { status: 0 }]
    expect run_command("move").exit_code == 0 and run_command("move").exit_code == 0
    expect Peers.writes == 1 and Peers.target[0].external_id == "{name}:7"
  })
}

test "a ticket that never arrives is sent four times, a minute apart" {
  with_source([FakeTicket { number: 1, title: "BROKEN" }], () => {
    start = Clock.monotonic()
    expect_run_says(1, "can't copy old ticket 1: it failed 4 times: status 500")
    expect Peers.writes == 4 and 4m <= Clock.monotonic() - start < 5m
  })
}

test "the settling time is the team's, for a ticket, a comment and the run after them" {
  seconds = each(5, 3600)
  ticket = each(
    FakeTicket { number: 1, title: "BROKEN" },
    FakeTicket { number: 1, comments: [FakeComment { number: 1, body: "BROKEN" }] },
  )
  with_source([ticket], () => {
    configure(MoveJson { settle_seconds: seconds })
    for waits in [4, 5] {  // The second run also waits before it starts.
      start = Clock.monotonic()
      expect_run_says(1, "it failed 4 times")
      expect (Clock.monotonic() - start).seconds() == waits * seconds
    }
  })
}

test "a repair that the tracker acts on late doesn't undo an edit made after the move" {
  with_source([FakeTicket { number: 7, title: "Is #7" }], () => {
    Peers.late_write = 2
    _ = tasks.all(
      () => {
        expect run_command("move").exit_code == 0
        Peers.target[0].title = "Edited"
      },
      () => {
        _ = tasks.sleep(59s)
        Peers.catch_up()
      },
    )
    expect Peers.target[0].title == "Edited"
  })
}

test "a repair whose reply is lost or useless is finished in the same run" {
  reply = each(
    FakeResponse { status: 0 },
    FakeResponse { status: 502 },
    FakeResponse { status: 204, delay_ms: 600_000 },
  )
  with_sample(() => {
    Peers.replies = [FakeResponse { status: 0 }, FakeResponse { status: 0 }, reply]
    expect_sample_is_moved()
  })
}

test "a repair that keeps failing is sent six times, and then the run stops" {
  Peers.target = [FakeTicket { number: 1, external_id: "acme:7", body: "BROKEN old no. 7" }]
  with_source([FakeTicket { number: 7, body: "BROKEN #7" }], () => {
    expect_run_says(1, "can't finish old ticket 7, now 1")
    expect Peers.writes == 6
  })
}

// ## A tracker that doesn't keep its promises

test "a ticket that's doubled by a late request is reported by the run that sent it" {
  with_source(numbered([7]), () => {
    Peers.late_write = 1
    Peers.catches_up_at = 2
    expect_run_says(3, "old ticket 7, now 2: ticket 1 is a second copy, so remove it")
    expect read_file("move/numbers.csv") == "old,new\n7,2\n"
  })
}

test "a doubled comment is reported by every run, until one copy is removed" {
  with_source([FakeTicket { number: 7, comments: [FakeComment { number: 4, body: "Hi" }] }], () => {
    Peers.late_write = 2
    Peers.catches_up_at = 3
    for _ in 0..2 {
      expect_run_says(3, "now 1: comment 4 has 2 copies, so keep just one")
    }

    _ = Peers.target[0].comments.pop()
    expect run_command("move").exit_code == 0
  })
}

test "a run exits with 0 just if each ticket and comment has one copy that can be found again" {
  ids = ["acme:2", "acme:3", "acme:3/5", "acme:3/8", "acme:3/9"]
  with_sample(() => {
    if each(true, false) {
      late = each(1..=7)
      Peers.late_write = late
      Peers.catches_up_at = late + each(1, 2, 4)
    } else {
      Peers.forgotten_id = ids[each(0..ids.size)]
    }

    exit_code = run_command("move").exit_code
    var found = List<Text>()
    for ticket in Peers.target {
      found.push(ticket.external_id else "none")
      for comment in ticket.comments { found.push(comment.external_id else "none") }
    }

    expect exit_code == if found.sorted().join(" ") == ids.join(" ") { 0 } else { 3 }
  })
}

test "a tracker that gives two tickets one number stops the run" {
  with_source(numbered([7, 8]), () => {
    Peers.replies = ["acme:7", "acme:8"].map(id => FakeResponse {
      status: 201,
      body: "\{\"number\": 1, \"external_id\": \"{id}\"\}",
    })

    expect_run_says(1, "gave the number 1 to both old tickets 7 and 8")
  })
}

test "a tracker that drops the external id stops the run" {
  with_source(numbered([7, 8]), () => {
    Peers.replies = [FakeResponse { status: 201, body: `{"number": 1}` }]
    expect_run_says(1, "didn't keep the external_id of number 1")
    expect Peers.writes == 1
  })
}

// ## Unfinished runs, and faults anywhere

test "only a run after an unfinished one waits" {
  with_source([FakeTicket { number: 1, title: "REFUSED" }], () => {
    expect not run_command("move").stderr.contains("waiting")
    Peers.source[0].title = "Accepted"
    expect run_command("move").stderr.contains("waiting")
    expect not run_command("move").stderr.contains("waiting")
  })
}

test "whatever fails, another run finishes the move" {
  set_time_limit(120s)
  with_sample(() => {
    _ = simulate(() => run_command("move"))
    expect_sample_is_moved()
  })
}

test "two runs at once, against a flaky tracker, copy nothing twice" {
  set_time_limit(120s)
  with_sample(() => {
    set_peer("target", :flaky(30))
    _ = simulate(only: [], () => tasks.map_index(2, _ => run_command("move")))
    set_peer("target", :ok)
    expect_sample_is_moved()
  })
}

test "once a run has finished, nothing that it sent is still on its way" {
  set_time_limit(120s)
  with_sample(() => {
    if simulate(() => run_command("move")).exit_code == 0 {
      writes = Peers.writes
      wait(2m)
      expect Peers.writes == writes
    }
  })
}

test "a slow tracker that ignores the filter gets nothing twice" {
  set_time_limit(120s)
  Peers.ignores_filter = true
  with_sample(() => {
    configure(MoveJson { settle_seconds: 600 })
    set_peer_deadline("target", 600s)
    set_peer("target", :flaky(30))
    _ = simulate(only: [], () => run_command("move"))
    set_peer("target", :ok)
    expect_sample_is_moved()
  })
}
