// What the tests in scenes/ share. They run the real main against two fake trackers, on a simulated
// machine, and only this file can start it. A helper that one file uses is in that file.
import json { Json }
import server/scenarios { CommandResult, Peers, peer_address, read_file, run_command, write_file }
import ./trackers { FakeComment, FakeTicket, Trackers }

with scenarios
with Peers = Trackers {}

// ## Old tickets

pub fn numbered(numbers: [Int]) -> List<FakeTicket> { numbers.map(number => FakeTicket { number }) }

pub fn remarks(texts: [Str]) -> List<FakeComment> {
  List.filled_by(texts.size, at => FakeComment { number: at + 1, body: texts[at] })
}

pub fn as_body_and_comment(text: Str) -> FakeTicket {
  FakeTicket { body: text, comments: remarks([text]) }
}

// With so few numbers, tickets often mention each other, and old and new numbers overlap.
pub type Small = Int where 1 <= it <= 5

// ## move.json

// These aren't the program's own types, so that a slip in its JSON shows. A field that's none is
// left out.
pub data MoveJson is Json {
  name: Text = "acme",
  statuses: Map<Text, Text> = Map.of_pairs([("open", "todo"), ("fixed", "done")]),
  authors: Map<Text, Text> = Map.of_pairs([("ann", "ann.lee"), ("bob", "robert")]),
  settle_seconds: Int? = none,
  links: Links? = none,
  names: Bool? = none,
}

pub data Links { site: Text, old_path: Text?, new: Text? }

Links is Json { old_path as "old" }

pub const usual_links = Links {
  site: "https://old.example/",
  old_path: "tickets/",
  new: "https://new.example/t/",
}

pub const no_settings = MoveJson {}
pub const both_settings = MoveJson { links: usual_links, names: true }

// Here a name that's rewritten twice shows, since ann's entry is also somebody's old name.
pub const chained_names = both_settings.with_author("ann", "bob")

pub fn MoveJson.with_author(take self, name: Str, entry: Str) -> MoveJson {
  var changed = self
  changed.authors[name] = entry
  changed
}

pub fn configure(move_json: MoveJson, folder: Str = "move") {
  write_file("{folder}/move.json", json.encode(move_json))
}

// In `text`, §O and §N stand for the starts of old and new links.
pub fn spell_links(text: Str) -> Text {
  text.replace("§O", "https://old.example/tickets/").replace("§N", "https://new.example/t/")
}

// ## Setting the scene

// The old tracker has these tickets, and the folder `move` is new.
pub fn with_source(tickets: [FakeTicket], story: fn()) {
  Peers.source = copy tickets
  variables: [Str] = [
    "SOURCE_URL={peer_address("source")}",
    "SOURCE_TOKEN=source-token",
    "TARGET_URL={peer_address("target")}",
    "TARGET_TOKEN=target-token",
  ]
  scenarios.run(
    main,
    autostart: false,
    settings: variables,
    files: [("move/move.json", json.encode(no_settings))],
    story,
  )
}

// The same, but the new tracker numbers from 101, so that its numbers stand out from the old ones.
pub fn with_copies_from_101(tickets: [FakeTicket], story: fn()) {
  Peers.last_number = 100
  with_source(tickets, story)
}

// The new tracker numbers from 101, and the tickets have been moved once.
pub fn after_move(tickets: [FakeTicket], story: fn()) {
  with_copies_from_101(tickets, () => {
    expect run_command("move").exit_code == 0
    story()
  })
}

// The old tickets are `first` and number 2, and both settings are on.
pub fn with_settings(first: FakeTicket, story: fn()) {
  with_copies_from_101([FakeTicket { ..first, number: 1 }, FakeTicket { number: 2 }], () => {
    configure(both_settings)
    story()
  })
}

// ## Running the command once

// Standard error has the message somewhere in it.
pub fn expect_run_says(exit_code: Int, message: Str) {
  outcome = run_command("move")
  expect outcome.exit_code == exit_code
  expect outcome.stderr.contains(message)
}

// Standard error is exactly this.
pub fn expect_run_says_only(exit_code: Int, stderr: Str) {
  outcome = run_command("move")
  expect outcome.exit_code == exit_code and outcome.stderr == stderr
}

// unresolved.csv has just these rows, each a place and a reference in old ticket 1, now 101.
pub fn expect_run_lists(rows: [Str], exit_code: Int = 0) {
  outcome = run_command("move")
  expect outcome.exit_code == exit_code
  expect outcome.stdout.contains("Unresolved references: {rows.size},")
  expect read_file("move/unresolved.csv")
    == unresolved_header + rows.map(row => "1,101,{row}\n").join("")
}

// It exits with 2 and writes nothing, and standard error has each of the messages.
pub fn expect_run_is_refused(messages: [Str]) {
  writes = Peers.writes
  outcome = run_command("move")
  expect outcome.exit_code == 2 and Peers.writes == writes
  for message in messages { expect outcome.stderr.contains(message) }
}

// Stops a run at one of its writes, which isn't carried out.
pub fn run_until_write(write: Int) -> CommandResult {
  Peers.rate_limited_write = Peers.writes + write
  Peers.retry_after = 7200
  outcome = run_command("move")
  Peers.rate_limited_write = none
  outcome
}

pub fn run_from_new_folder(folder: Str, move_json: MoveJson = no_settings) -> CommandResult {
  configure(move_json, folder)
  run_command(folder)
}

// ## What it left

pub const unresolved_header = "old_ticket,new_ticket,place,reference\n"

// The lines of standard error, without the start that those of a finished run share.
pub fn left_alone(outcome: CommandResult) -> List<Text> {
  outcome.stderr.lines().map(line => "{line.trim_prefix("tracker-move: left alone: ")}")
}

pub fn bodies(ticket: FakeTicket) -> List<Text> { ticket.comments.map(comment => comment.body) }

// The title, the body and the comments of the first ticket's copy.
pub fn first_texts() -> List<Text> {
  [Peers.target[0].title, Peers.target[0].body] + bodies(Peers.target[0])
}

pub fn external_ids() -> Text {
  Peers.target.map(ticket => ticket.external_id else "none").join(" ")
}

// ## Sample moves

// Old tickets 2 and 3 become 1 and 2, so a mention that's rewritten twice ends up wrong.
pub fn with_sample(story: fn()) {
  comments = [
    FakeComment { number: 8, body: "+1" },
    FakeComment { number: 5, author: "bob", body: "See #2 and #40" },
    FakeComment { number: 9, body: "+1" },
  ]
  tickets = [
    FakeTicket { number: 2, title: "Part of #3", body: "Unlike `#3` and #1", parent: 3 },
    FakeTicket { number: 3, body: "Needs #2, and is #3", parent: 99, comments },
  ]
  with_source(tickets, story)
}

// The fakes check at each call that nothing is copied twice.
pub fn expect_sample_is_moved() {
  expect run_command("move").exit_code == 0
  expect Peers.target.map(ticket => (ticket.title, ticket.body, ticket.parent)) == [
    ("Part of #2", "Unlike `#3` and old no. 1", some(2)),
    ("Title", "Needs #1, and is #2", none),
  ]
  expect Peers.target[1].comments.map(comment => "{comment.author}: {comment.body}")
    == ["ann.lee: +1", "robert: See #1 and old no. 40", "ann.lee: +1"]
  expect read_file("move/numbers.csv") == "old,new\n2,1\n3,2\n"
  expect read_file("move/unresolved.csv")
    == "old_ticket,new_ticket,place,reference\n2,1,body,1\n3,2,parent,99\n3,2,comment 5,40\n"
}

// A comment that's too long for a tracker whose `comment_limit` is `short_limit`.
pub const long = "x".repeat(30)
pub const short_limit = 20

// Old tickets 1 and 2 mention each other, and become 101 and 102.
pub fn with_pair(story: fn()) {
  tickets = [
    FakeTicket { number: 1, body: "see #2", comments: remarks(["a", long]) },
    FakeTicket { number: 2, body: "see #1", parent: 1, comments: remarks(["b #1"]) },
  ]
  with_copies_from_101(tickets, story)
}
