// Runs from a folder whose move has already finished.
import server/scenarios { Peers, read_file, remove_file, run_command, write_file }
import ../main {
  MoveJson, after_move, bodies, both_settings, configure, expect_run_is_refused, expect_run_lists,
  expect_run_says, expect_run_says_only, external_ids, first_texts, left_alone, numbered, remarks,
  run_from_new_folder, unresolved_header, with_settings,
}
import ../trackers { FakeComment, FakeTicket, Trackers }

with scenarios
with Peers = Trackers {}

const body_has_changed =
  "tracker-move: left alone: old ticket 1, now 101: the body has changed, so check its mentions\n"

// ## What people remove after a move

fn with_three_removals(story: fn()) {
  tickets = [
    FakeTicket { number: 1, body: "see #2", comments: remarks(["a #2", "the password is x"]) },
    FakeTicket { number: 2, title: "Spam" },
    FakeTicket { number: 3, parent: 1 },
  ]
  after_move(tickets, () => {
    _ = Peers.target[0].comments.pop()
    Peers.target[2].parent = none
    _ = Peers.target.remove(1)
    story()
  })
}

test "a removed ticket, comment and parent link stay removed, and every run names them" {
  with_three_removals(() => {
    writes = Peers.writes
    for _ in 0..2 {
      outcome = run_command("move")
      expect outcome.exit_code == 3 and Peers.writes == writes
      expect left_alone(outcome) == [
        "old ticket 1, now 101: comment 2 has been removed",
        "old ticket 2, now 102: it has been removed",
        "old ticket 3, now 103: its parent link has been removed",
      ]
      expect read_file("move/numbers.csv") == "old,new\n1,101\n2,102\n3,103\n"
    }
  })
}

test "what's new is copied around what was removed" {
  with_three_removals(() => {
    expect run_command("move").exit_code == 3
    Peers.source[0].comments.push(FakeComment { number: 3, body: "again #2" })
    Peers.source[1].comments = remarks(["More spam"])
    Peers.source.push(FakeTicket { number: 4, parent: 2 })
    writes = Peers.writes
    expect_run_says(3, "old ticket 4, now 104: it has no parent, since 102 has been removed")
    expect Peers.writes == writes + 2
    expect bodies(Peers.target[0]) == ["a #102", "again #102"]
    expect Peers.target.map(ticket => ticket.number) == [101, 103, 104]
    expect Peers.target[2].parent is none
  })
}

test "a tracker that has none of the moved tickets is refused, but a new folder can fill it" {
  after_move(numbered([1, 2]), () => {
    Peers.target = []
    expect_run_is_refused(["start over in a new folder"])
    expect run_from_new_folder("other").exit_code == 0 and Peers.target.size == 2
  })
}

test "a tracker isn't refused while it has a ticket that an unfinished run moved" {
  after_move(numbered([1]), () => {
    Peers.source.append([FakeTicket { number: 2 }, FakeTicket { number: 3, title: "REFUSED" }])
    expect_run_says(1, "can't copy old ticket 3")
    Peers.source[2].title = "Accepted"
    _ = Peers.target.remove(0)
    expect_run_says(3, "old ticket 1, now 101: it has been removed")
    expect Peers.target.map(ticket => ticket.number) == [102, 103]
  })
}

test "a tracker is refused if its copies are another folder's, and the next run doesn't wait" {
  after_move(numbered([1]), () => {
    Peers.target[0].number = 201
    expect_run_is_refused(["start over in a new folder"])
    Peers.target[0].number = 101
    outcome = run_command("move")
    expect outcome.exit_code == 0 and outcome.stderr == ""
  })
}

test "a removal is remembered while the old tracker lacks the original too" {
  with_three_removals(() => {
    originals = copy Peers.source
    Peers.source = []
    writes = Peers.writes
    expect left_alone(run_command("move")).size == 3
    Peers.source = originals
    expect left_alone(run_command("move")).size == 3 and Peers.writes == writes
  })
}

test "another copy takes a removed one's place, and a mention of the removed one is reported" {
  with_settings(FakeTicket { body: "#2" }, () => {
    expect_run_lists([])
    Peers.target[1].number = 107
    writes = Peers.writes
    expect_run_says_only(3, body_has_changed)
    expect Peers.writes == writes and Peers.target[0].body == "#102"
    expect read_file("move/numbers.csv") == "old,new\n1,101\n2,107\n"
  })
}

test "a damaged record stops the run" {
  with_three_removals(() => {
    write_file("move/record.json", each("", `{"tickets": 1}`))
    writes = Peers.writes
    expect_run_says(1, "record.json is damaged")
    expect Peers.writes == writes
  })
}

test "a folder with no record takes its tickets and links from numbers.csv" {
  with_three_removals(() => {
    remove_file("move/record.json")
    for _ in 0..2 {
      expect left_alone(run_command("move")) == [
        "old ticket 2, now 102: it has been removed",
        "old ticket 3, now 103: its parent link has been removed",
      ]
    }

    // The comment couldn't be told from a new one, but now it can.
    expect Peers.target[0].comments.pop()?.body == "the password is x"
    writes = Peers.writes
    expect left_alone(run_command("move")).size == 3 and Peers.writes == writes
  })
}

test "numbers.csv stands in for the record even with CR LF and a line of junk" {
  with_settings(FakeTicket {}, () => {
    expect_run_lists([])
    remove_file("move/record.json")
    _ = Peers.target.pop()
    write_file("move/numbers.csv", "old,new\r\n1,101\r\njunk\r\n2,102\r\n")
    writes = Peers.writes
    expect_run_says_only(
      3,
      "tracker-move: left alone: old ticket 2, now 102: it has been removed\n",
    )
    expect Peers.writes == writes
  })
}

test "a folder with no record carries on with what's new" {
  after_move([FakeTicket { number: 1, parent: 2 }], () => {
    remove_file("move/record.json")
    if each(true, false) { remove_file("move/numbers.csv") }
    Peers.source[0].comments = remarks(["Late"])
    Peers.source.push(FakeTicket { number: 2 })
    expect run_command("move").exit_code == 0 and external_ids() == "acme:1 acme:2"
    expect Peers.target[0].parent == 102 and bodies(Peers.target[0]) == ["Late"]
  })
}

test "a folder with no record refuses another name, and a wiped tracker" {
  after_move(numbered([1, 2]), () => {
    remove_file("move/record.json")
    configure(MoveJson { name: "Acme" })
    expect_run_is_refused([`"acme"`, `"Acme"`])
    configure(MoveJson { name: "acme" })
    moved = copy Peers.target
    Peers.target = []
    expect_run_is_refused(["start over in a new folder"])
    Peers.target = moved
    expect run_command("move").exit_code == 0
  })
}

test "whatever fails, no removal is forgotten" {
  set_time_limit(120s)
  with_three_removals(() => {
    writes = Peers.writes
    _ = simulate(() => run_command("move"))
    expect left_alone(run_command("move")).count(line => line.ends_with("has been removed")) == 3
    expect Peers.writes == writes
  })
}

// ## Tickets that turn up late

fn with_late_ticket(story: fn()) {
  tickets = [
    FakeTicket { number: 1, body: "#2 and #3", comments: remarks(["#3"]) },
    FakeTicket { number: 2, body: "#3" },
  ]
  after_move(tickets, () => {
    Peers.source.push(FakeTicket { number: 3 })
    story()
  })
}

test "a late ticket's mentions are repaired in a body, and stay listed in a comment" {
  with_late_ticket(() => {
    if each(false, true) { remove_file("move/record.json") }
    writes = Peers.writes
    for _ in 0..2 {
      outcome = run_command("move")
      expect outcome.exit_code == 0 and outcome.stderr == "" and Peers.writes == writes + 3
      expect outcome.stdout.contains("Unresolved references: 1,")
      expect Peers.target.map(ticket => ticket.body) == ["#102 and #103", "#103", ""]
      expect bodies(Peers.target[0]) == ["old no. 3"]
      expect read_file("move/unresolved.csv") == "{unresolved_header}1,101,comment 1,3\n"
    }
  })
}

test "an edited body isn't repaired for a late ticket until the edit is undone" {
  edited = each("#102 and old no. 3 too", "old no. 2 and old no. 3", "#102 and #3")
  with_late_ticket(() => {
    Peers.target[0].body = edited
    outcome = run_command("move")
    expect outcome.exit_code == 3 and Peers.target[0].body == edited
    expect left_alone(outcome)
      == ["old ticket 1, now 101: the body has changed, so check its mentions"]

    Peers.target[0].body = "#102 and old no. 3"
    expect run_command("move").exit_code == 0 and Peers.target[0].body == "#102 and #103"
  })
}

test "a title and a parent are repaired for a late ticket, though the body has been edited" {
  with_settings(FakeTicket { title: "#3 @ann", body: "#3 @ann", parent: 3 }, () => {
    expect_run_lists(["parent,3", "title,3", "body,3"])
    Peers.target[0].body = "mine"
    Peers.source.push(FakeTicket { number: 3 })
    Peers.sent_repairs = []
    expect_run_says_only(3, body_has_changed)
    expect Peers.target.map(ticket => ticket.number) == [101, 102, 103]
    expect Peers.sent_repairs == [`{"title":"#103 @ann.lee","parent":103}`]
    expect read_file("move/unresolved.csv") == unresolved_header
  })
}

// What a released version left after the first run below. Such a folder has to go on working.
const saved_files: List<(Text, Text)> = [
  (
    "journal.jsonl",
    `{"old_ticket":1,"place":"body","wordings":[{"numbers":[],"names":{}}]}` + "\n",
  ),
  ("numbers.csv", "old,new\n1,101\n2,102\n"),
  (
    "record.json",
    `{"name":"acme","tickets":[[1,{"number":101,"has_parent":false,"comments":[]}],`
      + `[2,{"number":102,"has_parent":false,"comments":[]}]],`
      + `"marks":[[[101,"title"],["3"]],[[101,"body"],["3"]]]}`,
  ),
]

test "a title that's known by its marks and a body that the journal follows get one repair" {
  with_settings(FakeTicket { title: "#2 #3", body: "#3 @zed" }, () => {
    expect_run_lists(["title,3", "body,3", "body,@zed"])
    expect first_texts() == ["#102 old no. 3", "old no. 3 @ zed"]
    for (name, contents) in saved_files { expect read_file("move/{name}") == contents }

    Peers.source.push(FakeTicket { number: 3 })
    configure(both_settings.with_author("zed", "z.k"))
    Peers.sent_repairs = []
    expect_run_lists([])
    expect Peers.sent_repairs == [`{"title":"#102 #103","body":"#103 @z.k"}`]
  })
}

// ## Changes in the old tracker

test "a deleted original's copy is neither repaired nor listed, and can still be mentioned" {
  with_settings(FakeTicket { body: "#9" }, () => {
    Peers.source[1].body = "#1"
    expect_run_lists(["body,9"])
    _ = Peers.source.remove(0)
    Peers.source[0].comments = remarks(["#1"])
    Peers.source.push(FakeTicket { number: 9 })
    expect_run_lists([])
    expect Peers.target.map(ticket => ticket.body) == ["old no. 9", "#101", ""]
    expect bodies(Peers.target[1]) == ["#101"]
    expect read_file("move/numbers.csv") == "old,new\n1,101\n2,102\n9,103\n"
  })
}

test "edits to originals with no references are neither copied nor reported" {
  with_settings(FakeTicket { title: "a", body: "b", comments: remarks(["c"]) }, () => {
    expect_run_lists([])
    Peers.source[0] = FakeTicket { number: 1, title: "d", body: "e", comments: remarks(["f"]) }
    writes = Peers.writes
    expect_run_says_only(0, "")
    expect Peers.writes == writes and first_texts() == ["a", "b", "c"]
  })
}
