// Moves in which the new tracker refuses comments for what they hold.
import server/scenarios { FakeResponse, Peers, read_file, run_command, wait }
import ../main {
  Small, bodies, expect_run_lists, expect_run_says, expect_run_says_only, left_alone, long, remarks,
  run_from_new_folder, short_limit, with_copies_from_101, with_pair,
}
import ../trackers { FakeComment, FakeTicket, Trackers }

with scenarios
with Peers = Trackers {}

// The new tracker numbers from 101, and refuses a long comment.
fn with_comment_limit(tickets: [FakeTicket], story: fn()) {
  Peers.comment_limit = short_limit
  with_copies_from_101(tickets, story)
}

// Returns tickets from number 1 up, with these comments.
fn threads(comments: [List<Text>]) -> List<FakeTicket> {
  List.filled_by(comments.size, at => FakeTicket {
    number: at + 1,
    comments: remarks(comments[at].map(body => body[..])),
  })
}

fn skipped(ticket: Int, comment: Int, status: Int, quoted_reason: Str) -> Text {
  "tracker-move: skipped: old ticket {ticket}, now {100 + ticket}: comment {comment}: "
    + "the new tracker refused it with status {status}: {quoted_reason}\n"
}

fn too_long(ticket: Int, comment: Int) -> Text {
  skipped(ticket, comment, 422, `"{\"error\": \"too long\"}"`)
}

test "a refused comment is skipped and named, and the move is finished" {
  Peers.comment_limit = short_limit
  with_pair(() => {
    expect_run_says_only(3, too_long(1, 2))
    expect Peers.target.map(ticket => (ticket.body, ticket.parent))
      == [("see #102", none), ("see #101", some(101))]
    expect Peers.target.map(bodies) == [["a"], ["b #101"]]
    expect Peers.sent_comments == ["a", long, "b #101"]
    expect read_file("move/numbers.csv") == "old,new\n1,101\n2,102\n"
  })
}

test "each rerun tries a refused comment again, until it's accepted" {
  Peers.comment_limit = short_limit
  with_pair(() => {
    expect_run_says_only(3, too_long(1, 2))
    writes = Peers.writes
    start = Clock.monotonic()
    expect_run_says_only(3, too_long(1, 2))
    expect Clock.monotonic() - start < 1s
    expect Peers.writes == writes + 1 and Peers.sent_comments[3..] == [long]

    Peers.comment_limit = none
    for _ in 0..2 {
      expect_run_says_only(0, "")
      expect bodies(Peers.target[0]) == ["a", long] and Peers.writes == writes + 2
    }
  })
}

test "each refused comment is named with its own status" {
  with_comment_limit(threads([["a"], ["b"], ["c"], ["d"]]), () => {
    Peers.comment_refusals = [400, 413, 422]
    expect_run_says_only(
      3,
      skipped(1, 1, 400, `"{}"`) + skipped(2, 1, 413, `"{}"`) + skipped(3, 1, 422, `"{}"`),
    )
    expect Peers.target.map(bodies) == [[], [], [], ["d"]]
  })
}

test "a refused comment's references are listed, and a rerun rewrites it afresh" {
  with_comment_limit(threads([["#9 #2 {long}"], []]), () => {
    expect_run_lists(["comment 1,9"], exit_code: 3)
    Peers.source.push(FakeTicket { number: 9 })
    Peers.comment_limit = none
    expect_run_lists([])
    expect bodies(Peers.target[0]) == ["#103 #102 {long}"]
  })
}

test "a comment that's refused after a sending was in doubt isn't sent a third time" {
  with_comment_limit(threads([[long], ["b"]]), () => {
    Peers.comment_refusals = [500]
    start = Clock.monotonic()
    outcome = run_command("move")
    expect outcome.exit_code == 3 and Clock.monotonic() - start >= 1m
    expect outcome.stderr.lines().size == 2 and outcome.stderr.ends_with(too_long(1, 1))
    expect Peers.sent_comments == [long, long, "b"] and Peers.target.map(bodies) == [[], ["b"]]
  })
}

test "a comment that's refused with a status other than 400, 413 or 422 stops the run" {
  status = each(401, 403, 404, 409, 415)
  with_comment_limit(threads([["a", "b"], ["c"]]), () => {
    Peers.comment_refusals = [status]
    expect_run_says(1, "now 101: comment 1: the new tracker refused it with status {status}")
    expect Peers.sent_comments == ["a"]
  })
}

test "a ticket or a repair stops the run with a status that a comment is skipped for" {
  status = each(400, 413, 422)
  is_repair = each(false, true)
  with_comment_limit([FakeTicket { number: 1, body: "#1", comments: remarks(["a"]) }], () => {
    Peers.replies = [FakeResponse { status }]
    if is_repair { Peers.replies.insert(0, FakeResponse { status: 0 }) }
    task = if is_repair { "finish old ticket 1, now 101" } else { "copy old ticket 1" }
    expect_run_says(1, "can't {task}: the new tracker refused it with status {status}")
    expect Peers.sent_comments.is_empty()
  })
}

test "the comments after a refused one are copied, and then it's never sent out of order" {
  with_comment_limit(threads([["a", long, "c", "{long}!"]]), () => {
    expect_run_says_only(3, too_long(1, 2) + too_long(1, 4))
    expect bodies(Peers.target[0]) == ["a", "c"]

    Peers.comment_limit = none
    outcome = run_command("move")
    expect outcome.exit_code == 3 and bodies(Peers.target[0]) == ["a", "c", "{long}!"]
    expect left_alone(outcome)
      == ["old ticket 1, now 101: comment 2 is missing, and adding it would break the order"]
  })
}

test "a run that stops later has still named a refused comment" {
  with_comment_limit(threads([[long, "b", "FORBIDDEN"]]), () => expect_run_says(1, too_long(1, 1)))
}

test "a refusal is named on one line, whatever the tracker's reason" {
  reason = each("", "a\nb\r\n", "\u{1b}[2J\u{2028}", "é\n".repeat(5000))
  with_comment_limit(threads([[long]]), () => {
    created = FakeResponse { status: 201, body: `{"number": 101, "external_id": "acme:1"}` }
    Peers.replies = [created, FakeResponse { status: 400, body: reason }]
    outcome = run_command("move")
    expect outcome.exit_code == 3 and outcome.stderr.lines().size == 1
    expect outcome.stderr.starts_with(skipped(1, 1, 400, "").trim())
  })
}

test "a new folder copies a refused comment in its place, once the later copies are removed" {
  with_comment_limit(threads([["a", long, "c"]]), () => {
    expect_run_says_only(3, too_long(1, 2))
    Peers.comment_limit = none
    _ = Peers.target[0].comments.pop()
    expect run_from_new_folder("other").exit_code == 0
    expect bodies(Peers.target[0]) == ["a", long, "c"]
  })
}

test "whatever fails, a refused comment is named, and nothing is doubled or out of order" {
  set_time_limit(120s)
  with_comment_limit(threads([[long, "b", "{long}!"]]), () => {
    _ = simulate(() => run_command("move"))
    wait(2m)
    is_passed = Peers.target.any(ticket => not ticket.comments.is_empty())
    Peers.comment_limit = none
    if is_passed {
      expect_run_says(3, "comment 1 is missing")
      expect bodies(Peers.target[0]) == ["b", "{long}!"]
    } else {
      expect run_command("move").exit_code == 0
      expect bodies(Peers.target[0]) == [long, "b", "{long}!"]
    }
  })
}

// Before each run, the limit changes, and each of two tickets gets comments of these sizes.
type Day { limit: Small, first: Sizes, second: Sizes }
type Sizes = List<Small> where it.size <= 3
type Days = List<Day> where it.size <= 3

test "each comment is copied in order or named, as the limit on size changes" (days: Days) {
  set_time_limit(120s)
  with_comment_limit(threads([[], []]), () => {
    var copied: List<List<Int>> = [[], []]  // the old numbers of each ticket's copied comments
    for day in days {
      Peers.comment_limit = day.limit
      Peers.sent_comments = []
      var sent = List<Text>(), refusals = "", gaps = ""
      for at, sizes in [day.first, day.second] {
        for size in sizes {
          number = Peers.source[at].comments.size + 1
          Peers.source[at].comments.push(FakeComment { number, body: "{number}".repeat(size) })
        }

        for comment in Peers.source[at].comments {
          if copied[at].has(comment.number) { continue }
          if copied[at].any(other => other > comment.number) {
            gaps.add("tracker-move: left alone: old ticket {at + 1}, now {at + 101}: ")
            gaps.add("comment {comment.number} is missing, and adding it would break the order\n")
            continue
          }

          sent.push(comment.body)
          if comment.body.size <= day.limit {
            copied[at].push(comment.number)
          } else {
            refusals.add(too_long(at + 1, comment.number))
          }
        }
      }

      expect_run_says_only(if (refusals + gaps).is_empty() { 0 } else { 3 }, refusals + gaps)
      expect Peers.sent_comments == sent
      for at, ticket in Peers.source {
        expect bodies(Peers.target[at])
          == ticket.comments.filter(each => copied[at].has(each.number)).map(each => each.body)
      }
    }
  })
}
