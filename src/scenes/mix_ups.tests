// Runs that are refused, since the name or the new tracker can't be the one that was meant.
import server/scenarios {
  Behavior, FakeResponse, Peers, read_file, run_command, set_peer, set_peer_behavior, start_command,
  wait, wait_for,
}
import ../main {
  MoveJson, after_move, bodies, both_settings, configure, expect_run_is_refused, external_ids,
  no_settings, numbered, remarks, run_from_new_folder, spell_links, with_copies_from_101,
  with_source,
}
import ../trackers { FakeTicket, Trackers }

with scenarios
with Peers = Trackers {}

// ## Another name

test "another name is refused after a run that was killed" {
  with_copies_from_101(numbered([1, 2]), () => {
    Peers.replies = [FakeResponse { status: 201, delay_ms: 600_000 }]
    first = start_command("move")
    wait_for(10s, () => not Peers.target.is_empty())
    first.signal(:kill)
    _ = first.wait_for_exit(1s)

    configure(MoveJson { name: "Acme" })
    expect_run_is_refused([`"acme"`, `"Acme"`])
    configure(MoveJson { name: "acme" })
    expect run_command("move").exit_code == 0 and external_ids() == "acme:1 acme:2"
  })
}

test "another name is taken after a run that only stopped for a missing author" {
  with_source([FakeTicket { number: 1 }, FakeTicket { number: 2, author: "cy" }], () => {
    expect_run_is_refused([`author "cy"`])
    Peers.source[1].author = "ann"
    configure(MoveJson { name: "Acme" })
    expect run_command("move").exit_code == 0 and external_ids() == "Acme:1 Acme:2"
  })
}

test "however a run ends, no other name is taken once it has sent anything" {
  set_time_limit(120s)
  with_source(numbered([1, 2]), () => {
    _ = simulate(() => run_command("move"))
    wait(2m)
    configure(MoveJson { name: "Acme" })
    if Peers.writes > 0 { expect_run_is_refused([`"acme"`, `"Acme"`]) }
  })
}

test "a name is only held by a folder that has tried to move something" {
  name = each("Acme", "acme ", "acme:1", "other")
  with_source(numbered([1]), () => {
    is_held = each(true, false)
    match (is_held, each(0..3)) {
      (true, 0) => {}
      (true, 1) => Peers.source[0].title = "REFUSED"
      (true, _) => Peers.target = [FakeTicket { number: 1, external_id: "acme:1" }]
      (false, 0) => Peers.source = []
      (false, 1) => set_peer_behavior("source", Behavior { response: :status(401) })
      (false, _) => set_peer_behavior("target", Behavior { response: :status(401) })
    }

    _ = run_command("move")
    for peer in ["source", "target"] { set_peer(peer, :ok) }
    Peers.source = numbered([1])
    configure(MoveJson { name })
    if is_held { return expect_run_is_refused([`"acme"`, "\"{name}\""]) }
    expect run_command("move").exit_code == 0 and external_ids() == "{name}:1"
  })
}

// ## One tracker at both addresses

test "one tracker that answers at both addresses is refused" {
  Peers.is_one_tracker = true
  Peers.target = numbered([1, 2])
  with_source([], () => expect_run_is_refused(["SOURCE_URL", "TARGET_URL"]))
}

test "a new tracker that gives the copies their old numbers isn't taken for the old one" {
  with_source(numbered([1, 2]), () => {
    for _ in 0..2 {
      expect run_command("move").exit_code == 0
      expect read_file("move/numbers.csv") == "old,new\n1,1\n2,2\n"
    }
  })
}

// What the new tracker has under an old ticket's number.
type Twin = missing | other_title | own_copy | plain | copy_of_another | from_another_move
type Twins = List<Twin> where it.size <= 4

test "a tracker is refused just if it seems to have every original" (twins: Twins, has_more: Bool) {
  set_time_limit(120s)

  // A copy only has its original's title if that has no mention.
  originals = List.filled_by(twins.size, at => FakeTicket {
    number: at + 1,
    title: if twins[at] is :own_copy { "Is `#1`" } else { "Is `#1`, not #{at + 20}" },
  })

  for at, twin in twins {
    original = originals[at]
    Peers.target.push(match twin {
      :missing => continue
      :other_title => FakeTicket { ..original, title: "{original.title}!" }
      :own_copy => FakeTicket { ..original, external_id: "acme:{at + 1}" }
      :plain => original
      :copy_of_another => FakeTicket { ..original, external_id: "acme:{at + 10}" }
      :from_another_move => FakeTicket { ..original, external_id: "other:{at + 1}" }
    })
  }

  if has_more { Peers.target.push(FakeTicket { number: 9 }) }
  with_source(originals, () => {
    if twins.is_empty() or twins.any(twin => twin is :missing | :other_title | :own_copy) {
      expect run_command("move").exit_code == 0
      return
    }

    expect_run_is_refused(["SOURCE_URL", "TARGET_URL"])
    expect read_file("move/record.json") is none
  })
}

// ## Another project under the same name

fn titled(titles: [Str]) -> List<FakeTicket> {
  List.filled_by(titles.size, at => FakeTicket { number: at + 1, title: titles[at] })
}

test "a second project is refused under the first one's name, and moved under its own" {
  after_move(titled(["alpha", "beta"]), () => {
    Peers.source = titled(["gamma", "delta", "epsilon"])
    Peers.source[0].comments = remarks(["Hi"])
    writes = Peers.writes
    outcome = run_from_new_folder("web")
    expect outcome.exit_code == 2 and Peers.writes == writes
    for part in [`"gamma"`, `"alpha"`, "another name", "earlier folder"] {
      expect outcome.stderr.contains(part)
    }

    outcome_as_web = run_from_new_folder("web", MoveJson { name: "acme-web" })
    expect outcome_as_web.exit_code == 0 and outcome_as_web.stderr == ""
    expect read_file("web/numbers.csv") == "old,new\n1,103\n2,104\n3,105\n"
    expect Peers.target.map(bodies) == [[], [], ["Hi"], [], []]
  })
}

test "only a new folder is refused for titles, and only if over half of them differ" {
  after_move(titled(["a", "b", "after #1", "d"]), () => {
    writes = Peers.writes
    for at in [0, 1] { Peers.target[at].title = "Retitled" }
    expect run_from_new_folder("second").exit_code == 0
    Peers.target[3].title = "Retitled"
    expect run_from_new_folder("third").exit_code == 2
    expect run_command("move").exit_code == 0 and Peers.writes == writes
  })
}

const old_title = "#§1 §O§1 @ann, #9"

// What the new tracker may have under an old ticket's external id. §1 and §2 are its two numbers.
table Claimant | title: Str                          | is_ours: Bool {
  draft        | "old no. §1 §O§1 @ ann, old no. 9"  | true
  repaired     | "#§2 §N§2 @ann.lee, old no. 9"      | true
  no_settings  | "#§2 §O§1 @ann, old no. 9"          | true
  no_entry_yet | "#§2 §N§2 @ ann, old no. 9"         | true
  padded       | " #§2 §N§2 @ann.lee, old no. 9\r\n" | true
  unrelated    | "alpha"                             | false
  longer       | "#§2 §N§2 @ann.lee, old no. 9!"     | false
  shorter      | "#§2 §N§2 @ann.lee"                 | false
  other_ticket | "#§21 §N§2 @ann.lee, old no. 9"     | false
  other_link   | "#§2 §N1§2 @ann.lee, old no. 9"     | false
  other_person | "#§2 §N§2 @ann.leeds, old no. 9"    | false
}

type Claimants = List<Claimant?> where it.size <= 5

test "a new folder is refused just if most of its tickets' copies are somebody else's" (
  claimants: Claimants,
) {
  set_time_limit(120s)
  for at, claimant in claimants {
    title = spell_links((claimant else continue).title)
    Peers.target.push(FakeTicket {
      number: 101 + at,
      external_id: "acme:{at + 1}",
      title: title.replace("§1", "{at + 1}").replace("§2", "{101 + at}"),
    })
  }

  // These aren't copies of its tickets, so they don't count.
  Peers.target.push(FakeTicket { number: 201, external_id: "acme:7" })
  Peers.target.push(FakeTicket { number: 202, external_id: "other:1" })
  originals = List.filled_by(claimants.size, at => FakeTicket {
    number: at + 1,
    title: spell_links(old_title).replace("§1", "{at + 1}"),
    comments: remarks(["Hi"]),
  })

  with_source(originals, () => {
    configure(both_settings)
    found = claimants.filter_map(claimant => claimant)
    if found.count(each => not each.is_ours) <= found.count(each => each.is_ours) {
      // A title that the command could have written may still be out of date.
      is_reported = found.any(each => not each.is_ours or each is :draft | :no_entry_yet)
      expect run_command("move").exit_code == if is_reported { 3 } else { 0 }
      expect Peers.sent_comments.size == originals.size
      return
    }

    for _ in 0..2 { expect_run_is_refused(["another name"]) }
    for name in ["record.json", "journal.jsonl", "numbers.csv", "unfinished"] {
      expect read_file("move/{name}") is none
    }
  })
}

test "whatever fails, a second project is never mixed into the first" {
  set_time_limit(120s)
  Peers.target = [FakeTicket { number: 101, external_id: "acme:1", title: "alpha" }]
  with_source([FakeTicket { number: 1, title: "gamma", comments: remarks(["Hi"]) }], () => {
    _ = simulate(() => run_command("move"))
    expect_run_is_refused(["another name"])
    expect Peers.writes == 0
  })
}

test "a second project is refused even after a run that found nothing, or with a doubled copy" {
  with_source([], () => {
    is_doubled = each(false, true)
    if not is_doubled { expect run_command("move").exit_code == 0 }
    for number in 101..=if is_doubled { 102 } else { 101 } {
      Peers.target.push(FakeTicket { number, external_id: "acme:1", title: "alpha" })
    }

    Peers.source = titled(["gamma"])
    expect_run_is_refused(["another name"])
  })
}
