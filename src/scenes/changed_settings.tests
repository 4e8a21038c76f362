// Reruns after `links`, `names` or `authors` has changed.
import server/scenarios {
  FakeResponse, Peers, read_file, remove_file, run_command, start_command, wait, wait_for,
}
import ../main {
  Links, MoveJson, as_body_and_comment, both_settings, chained_names, configure, expect_run_lists,
  expect_run_says, first_texts, no_settings, remarks, run_until_write, short_limit, usual_links,
  with_settings,
}
import ../trackers { FakeTicket, Trackers }

with scenarios
with Peers = Trackers {}

// ## Settings that are added

test "settings that are added repair a body once, and list what a comment has" {
  with_settings(as_body_and_comment("#2 https://old.example/tickets/2 @ann"), () => {
    configure(no_settings)
    expect_run_lists([])
    plain = "#102 https://old.example/tickets/2 @ann"
    expect first_texts() == ["Title", plain, plain] and read_file("move/journal.jsonl") is none

    configure(chained_names)
    writes = Peers.writes
    rows: [Str] = ["comment 1,https://old.example/tickets/2", "comment 1,@ann"]
    for _ in 0..2 {
      expect_run_lists(rows)
      expect first_texts() == ["Title", "#102 https://new.example/t/102 @bob", plain]
      expect Peers.writes == writes + 1
    }

    Peers.target[0].body = plain
    expect_run_says(3, "old ticket 1, now 101: the body has changed")
    expect Peers.writes == writes + 1
  })
}

test "a late ticket and a late entry are repaired in a body, and stay listed in a comment" {
  with_settings(as_body_and_comment("https://old.example/tickets/3 @zed"), () => {
    rows: [Str] = [
      "body,https://old.example/tickets/3",
      "body,@zed",
      "comment 1,https://old.example/tickets/3",
      "comment 1,@zed",
    ]
    expect_run_lists(rows)
    marked = "https://old.example/tickets/3 @ zed"
    expect first_texts() == ["Title", marked, marked]

    Peers.source.push(FakeTicket { number: 3 })
    configure(both_settings.with_author("zed", "z.k"))
    expect_run_lists(rows[2..])
    expect first_texts() == ["Title", "https://new.example/t/103 @z.k", marked]
  })
}

test "a link to a removed ticket leads to the number that it had" {
  with_settings(FakeTicket { body: "https://old.example/tickets/2" }, () => {
    configure(no_settings)
    expect_run_lists([])
    _ = Peers.target.pop()
    configure(both_settings)
    expect_run_lists([], exit_code: 3)
    expect Peers.target[0].body == "https://new.example/t/102"
  })
}

// ## People's edits

test "a name that somebody marked by hand isn't taken for a draft" {
  with_settings(FakeTicket { body: "@ann" }, () => {
    configure(no_settings)
    expect_run_lists([])
    Peers.target[0].body = "@ ann"
    configure(both_settings)
    expect_run_lists([], exit_code: 3)
    expect Peers.target[0].body == "@ ann"
  })
}

test "an edit isn't undone for having once been what move.json gave" {
  has_names = each(true, false)
  edited = if has_names { "@ann" } else { "@ann.lee" }
  with_settings(FakeTicket { body: "@ann" }, () => {
    configure(MoveJson { ..both_settings, names: has_names })
    expect_run_lists([])
    Peers.target[0].body = edited
    configure(MoveJson { ..both_settings, names: not has_names })
    expect_run_lists([])
    configure(MoveJson { names: true }.with_author("ann", "annie"))
    expect_run_lists([], exit_code: 3)
    expect Peers.target[0].body == edited
  })
}

test "an edit isn't undone for having been made before any run had finished" {
  with_settings(FakeTicket { body: "@ann" }, () => {
    configure(no_settings)
    expect run_until_write(2).exit_code == 1
    Peers.target[0].body = "@ann.lee"
    for has_names in [true, false] {
      configure(MoveJson { names: has_names })
      expect_run_lists([])
      expect Peers.target[0].body == "@ann.lee"
    }
  })
}

test "an edit isn't undone for doing what a repair was turned away from doing" {
  is_refused = each(true, false)
  entry = if is_refused { "REFUSED" } else { "robert" }
  with_settings(FakeTicket { body: "@bob" }, () => {
    configure(both_settings.with_author("bob", entry))
    outcome = if is_refused { run_command("move") } else { run_until_write(3) }
    expect outcome.exit_code == 1
    Peers.target[0].body = "@{entry}"
    configure(both_settings.with_author("bob", "rob"))
    expect_run_lists([], exit_code: 3)
    expect Peers.target[0].body == "@{entry}"
  })
}

// ## Mistakes that are corrected

fn with_two_mistakes(story: fn()) {
  text = "https://old.example/tickets/2 @bob"
  with_settings(FakeTicket { title: text, comments: remarks([text]) }, () => {
    links = Links { ..usual_links, new: "https://new.example/x/" }
    configure(MoveJson { ..both_settings, links }.with_author("bob", "robret"))
    story()
  })
}

const mistaken = "https://new.example/x/102 @robret"
const corrected = "https://new.example/t/102 @robert"
const mistaken_rows: [Str] = ["comment 1,https://old.example/tickets/2", "comment 1,@bob"]

test "mistakes that a killed run made are repaired in a title, and listed in a comment" {
  with_two_mistakes(() => {
    lost = FakeResponse { status: 0 }
    Peers.replies = [
      lost,
      lost,
      FakeResponse { status: 204 },
      FakeResponse { status: 201, delay_ms: 600_000 },
    ]
    first = start_command("move")
    wait_for(10s, () => Peers.writes == 4)
    first.signal(:kill)
    _ = first.wait_for_exit(1s)
    expect first_texts() == [mistaken, "", mistaken]

    configure(both_settings)
    expect_run_lists(mistaken_rows)
    expect first_texts() == [corrected, "", mistaken]
  })
}

test "a new folder takes over the texts that it finds up to date" {
  with_two_mistakes(() => {
    expect_run_lists([])
    for name in ["record.json", "numbers.csv", "journal.jsonl"] { remove_file("move/{name}") }
    expect_run_lists([])
    configure(both_settings)
    expect_run_lists(mistaken_rows)
    expect first_texts() == [corrected, "", mistaken]
  })
}

test "a comment that's accepted at last counts as sent with the settings of that run" {
  with_two_mistakes(() => {
    Peers.comment_limit = short_limit
    expect_run_lists([], exit_code: 3)
    Peers.comment_limit = none
    configure(both_settings)
    for _ in 0..2 {
      expect_run_lists([])
      expect first_texts() == [corrected, "", corrected]
    }
  })
}

test "whatever fails under mistaken settings, another run mends or lists the mistakes" {
  set_time_limit(120s)
  with_two_mistakes(() => {
    _ = simulate(() => run_command("move"))
    wait(2m)
    has_comment = Peers.target.any(ticket => not ticket.comments.is_empty())
    configure(both_settings)
    expect_run_lists(if has_comment { mistaken_rows } else { [] })
    expect first_texts() == [corrected, "", if has_comment { mistaken } else { corrected }]
  })
}

test "whatever fails while settings are corrected, they can then be taken out" {
  set_time_limit(120s)
  with_two_mistakes(() => {
    expect_run_lists([])
    configure(both_settings)
    _ = simulate(() => run_command("move"))
    configure(no_settings)
    expect_run_lists(mistaken_rows)
    expect first_texts() == [Peers.source[0].title, "", mistaken]
  })
}
