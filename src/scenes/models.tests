// Random moves and reruns, compared with simple models that share no code with the program.
import server/scenarios { Peers, read_file, run_command }
import ../main {
  Links, MoveJson, Small, after_move, bodies, configure, expect_run_is_refused, first_texts,
  left_alone, remarks, run_until_write, unresolved_header, with_settings, with_source,
}
import ../trackers { FakeComment, FakeTicket, Trackers }

with scenarios
with Peers = Trackers {}

// ## A model of the whole move

type Word = plain | mention(Small) | quoted(Small) | fenced(Small)
type Words = List<Word> where it.size <= 4
type Remarks = List<Words> where it.size <= 3
type Sketch { title: Small?, body: Words, parent: Small?, comments: Remarks }

fn Sketch.ticket(self, show: fn(Small) -> Text) -> FakeTicket {
  var comments = List<FakeComment>()
  for at, words in @comments {
    comments.push(FakeComment { number: at + 1, body: spell(words, show) })
  }

  title = if @title is some(number) { "`#{number}` {show(number)}" } else { "Title" }
  FakeTicket { title, body: spell(@body, show), comments }
}

fn spell(words: [Word], show: fn(Small) -> Text) -> Text {
  words
    .map(word => match word {
      :plain => "wörd"
      :mention(number) => show(number)
      :quoted(number) => "x `#{number}`"
      :fenced(number) => "\n```\n#{number}\n```\n"
    })
    .join(" ")
}

fn mentions_in(words: [Word]) -> List<Small> {
  words.filter_map(word => if word is :mention(number) { some(number) } else { none })
}

// Returns each place in the ticket, with the numbers that it refers to.
fn Sketch.references(self) -> List<(Text, List<Small>)> {
  var places = List<(Text, List<Small>)>()
  if @parent is some(number) { places.push(("parent", [number])) }
  if @title is some(number) { places.push(("title", [number])) }
  places.push(("body", mentions_in(@body)))
  for at, words in @comments { places.push(("comment {at + 1}", mentions_in(words))) }
  places
}

test "a move matches a simple model" (drawn: List<(Small, Sketch)>) {
  set_time_limit(120s)
  sketches = Map.of_pairs(drawn)
  olds = sketches.keys().sorted()
  news = Map.of(olds, number => (number, olds.count(other => other <= number)))

  var tickets = List<FakeTicket>()
  for number, sketch in sketches {
    tickets.push(FakeTicket { ..sketch.ticket(other => "#{other}"), number, parent: sketch.parent })
  }

  with_source(tickets, () => {
    expect run_command("move").exit_code == 0 and Peers.target.size == olds.size

    var unresolved = "{unresolved_header}"
    for number in olds {
      sketch = sketches[number]
      moved = Peers.target[news[number] - 1]
      expected =
        sketch.ticket(other => if news.has(other) { "#{news[other]}" } else { "old no. {other}" })
      expect (moved.title, moved.body, bodies(moved))
        == (expected.title, expected.body, bodies(expected))
      expect moved.parent == if sketch.parent is some(parent) { news.get(parent) } else { none }
      for (place, references) in sketch.references() {
        for at, other in references {
          if news.has(other) or references[..at].has(other) { continue }
          unresolved.add("{number},{news[number]},{place},{other}\n")
        }
      }
    }

    expect read_file("move/unresolved.csv") == unresolved
  })
}

// ## A model of removals

type Event =
  | arrives(Small, parent: Small?)
  | gets_comment(Small)
  | loses_ticket(Small)
  | loses_comment(Small, at: Small)
  | loses_parent(Small)

type Events = List<Event> where it.size <= 4
type Rounds = List<Events> where it.size <= 3

fn copy_at(old_number: Int) -> Size? {
  Peers.target.find_where(ticket => ticket.external_id == "acme:{old_number}")
}

// Returns a name for what the event removed.
fn happen(event: Event) -> Text? {
  match event {
    :arrives(number, parent) => if Peers.source.all(ticket => ticket.number != number) {
      Peers.source.push(FakeTicket { number, parent })
    }
    :gets_comment(number) => {
      at = try Peers.source.find_where(ticket => ticket.number == number)
      next = Peers.source[at].comments.size + 1
      Peers.source[at].comments.push(FakeComment { number: next, body: "{next}" })
    }
    :loses_ticket(number) => {
      _ = Peers.target.remove(try copy_at(number))
      return "{number}"
    }
    :loses_comment(number, place) => {
      at = try copy_at(number)
      if place <= Peers.target[at].comments.size {
        return "{number} comment {Peers.target[at].comments.remove(place - 1).body}"
      }
    }
    :loses_parent(number) => {
      at = try copy_at(number)
      if Peers.target[at].parent is not none {
        Peers.target[at].parent = none
        return "{number} parent"
      }
    }
  }

  none
}

test "the new tracker has all that the old one has, but for what people removed" (rounds: Rounds) {
  set_time_limit(120s)
  parents: [Int?] = [none, 1, 4]
  tickets = [1, 2, 3].map(number => FakeTicket {
    number,
    parent: parents[number - 1],
    comments: remarks(["1", "2"]),
  })

  after_move(tickets, () => {
    var removed = Set<Text>(), linked = Set.of([2]), news = Map.of([1, 2, 3], n => (n, 100 + n))
    for events in rounds {
      for event in events {
        if happen(event) is some(name) { removed.add(name) }
      }

      if Peers.target.is_empty() { return expect_run_is_refused(["new folder"]) }
      outcome = run_command("move")
      originals = Peers.source.sorted_by(ticket => ticket.number)
      for ticket in originals {
        next = 101 + news.size
        _ = news.get_or_insert(ticket.number, next)
      }

      var table = "old,new\n", reports = List<Text>()
      for ticket in originals {
        number = ticket.number
        subject = "old ticket {number}, now {news[number]}"
        table.add("{number},{news[number]}\n")
        expect (copy_at(number) is none) == removed.has("{number}")
        at = copy_at(number) else {
          reports.push("{subject}: it has been removed")
          continue
        }

        moved = Peers.target[at]
        var parent = if ticket.parent is some(old_parent) { news.get(old_parent) } else { none }
        if removed.has("{number} parent") {
          reports.push("{subject}: its parent link has been removed")
          parent = none
        } else if parent is some(wanted) and not linked.has(number) {
          if Peers.target.any(other => other.number == wanted) {
            linked.add(number)
          } else {
            reports.push("{subject}: it has no parent, since {wanted} has been removed")
            parent = none
          }
        }

        expect moved.parent == parent
        expect bodies(moved)
          == bodies(ticket).filter(body => not removed.has("{number} comment {body}"))
        for body in bodies(ticket) {
          if not bodies(moved).has(body) {
            reports.push("{subject}: comment {body} has been removed")
          }
        }
      }

      expect left_alone(outcome) == reports
      expect outcome.exit_code == if reports.is_empty() { 0 } else { 3 }
      expect read_file("move/numbers.csv") == table
    }
  })
}

// ## A model of late tickets and edits

// An edit adds a word, or marks the first mention that has a new number as old again.
type Edit = adds_word | marks_again
type Turn { arrivals: Arrivals, edit_at: Small?, edit_kind: Edit, is_cut_short: Bool }
type Arrivals = List<Small> where it.size <= 2
type Turns = List<Turn> where it.size <= 3

fn set_first_text(at: Int, text: Text) {
  match at {
    0 => Peers.target[0].title = text
    1 => Peers.target[0].body = text
    else => Peers.target[0].comments[at - 2].body = text
  }
}

fn shown_now(number: Small) -> Text {
  if copy_at(number) is some(at) { "#{Peers.target[at].number}" } else { "old no. {number}" }
}

test "each old mark is repaired, listed or reported, and no edit is lost" (
  words: Words,
  turns: Turns,
) {
  set_time_limit(120s)
  text = "#6 {spell(words, number => "#{number}")}"
  places = ["title", "body", "comment 1", "comment 2", "comment 3", "comment 4"]
  first = FakeTicket {
    number: 6,
    title: text.replace("\n", " "),
    body: text,
    comments: remarks([text]),
  }

  after_move([first], () => {
    var edited = Set<Int>()
    for turn in turns {
      if turn.edit_at is some(at) and at <= first_texts().size {
        was = first_texts()[at - 1]
        set_first_text(at - 1, match turn.edit_kind {
          :adds_word => "{was} too"
          :marks_again => was.replace("#101", "old no. 6")
        })

        edited.add(at - 1)
      }

      // A run that's cut short, after its repairs, has one ticket fewer than the next.
      comments = Peers.source[0].comments.size
      Peers.source[0].comments.push(FakeComment { number: comments + 1, body: text })
      earlier = first_texts()
      for at, number in turn.arrivals {
        _ = happen(:arrives(number, none))
        if turn.is_cut_short and at == 0 {
          Peers.source[0].comments[comments].body = "FORBIDDEN"
          expect run_command("move").exit_code == 1
          Peers.source[0].comments[comments].body = text
        }
      }

      outcome = run_command("move")
      wanted = "#101 {spell(words, shown_now)}"
      var reports = List<Text>(), unresolved = "{unresolved_header}"
      for at, now in first_texts() {
        is_kept = edited.has(at) or 2 <= at < earlier.size
        expect now
          == if is_kept {
            earlier[at]
          } else if at == 0 {
            wanted.replace("\n", " ")
          } else {
            wanted
          }

        if edited.has(at) {
          part = if at < 2 { "the {places[at]}" } else { places[at] }
          reports.push("old ticket 6, now 101: {part} has changed, so check its mentions")
        }

        for number in Set.of(mentions_in(words)) {
          is_listed = if edited.has(at) {
            copy_at(number) is none
          } else {
            now.contains("old no. {number}")
          }

          if is_listed { unresolved.add("6,101,{places[at]},{number}\n") }
        }
      }

      expect left_alone(outcome).filter(line => not line.contains("waiting")) == reports
      expect outcome.exit_code == if reports.is_empty() { 0 } else { 3 }
      expect read_file("move/unresolved.csv") == unresolved
    }
  })
}

// ## A model of changing settings

type Linking = off | right | wrong_new | wrong_site

type Naming = off | lacks_zed | right | wrong

// Old ticket 3 turns up late.
table Reference | original: Str      | listed: Str {
  mention       | "#3"               | "3"
  link          | "https://a.b/2#c"  | "https://a.b/2#c"
  late_link     | "https://a.b/3"    | "https://a.b/3"
  page          | "https://a.b/wiki" | "https://a.b/wiki"
  ann           | "@ann"             | "@ann"
  zed           | "@zed"             | "@zed"
}

type World { linking: Linking, naming: Naming, has_third: Bool }

fn World.move_json(self) -> MoveJson {
  right = Links { site: "https://a.b/", old_path: "", new: "https://right.b/" }
  links: Links? = match @linking {
    :off => none
    :right => right
    :wrong_new => Links { ..right, new: "https://wrong.b/" }
    :wrong_site => Links { ..right, site: "https://c.b/" }
  }

  author = if @naming is :lacks_zed { "cy" } else { "zed" }
  MoveJson { links, names: @naming is not :off }.with_author(author, @naming.name)
}

// Returns how the reference should read, and whether it's unresolved.
fn World.show(self, reference: Reference) -> (Text, Bool) {
  has_links = @linking is :right | :wrong_new
  new = if @linking is :right { "https://right.b/" } else { "https://wrong.b/" }
  match reference {
    :mention => if @has_third { ("#103", false) } else { ("old no. 3", true) }
    :link if has_links => ("{new}102", false)
    :late_link if has_links and @has_third => ("{new}103", false)
    :link | :late_link | :page => (reference.original, has_links)
    :ann | :zed if @naming is :off => (reference.original, false)
    :ann => ("@ann.lee", false)
    :zed => if @naming is :lacks_zed { ("@ zed", true) } else { ("@{@naming.name}", false) }
  }
}

fn World.text(self, references: [Reference]) -> Text {
  references.map(reference => @show(reference).0).join(" ")
}

// After the run, somebody may give one text the form that it would have in another world.
type Stage { world: World, stops_at: Small?, edited: (Small, World)? }
type Stages = List<Stage> where it.size <= 4
type References = List<Reference> where it.size <= 4

test "each link and name is repaired, listed or reported, and no edit is lost" (
  drawn: References,
  stages: Stages,
) {
  set_time_limit(120s)
  text = "#2 {drawn.map(reference => reference.original).join(" ")}"
  places = ["title", "body", "comment 1", "comment 2", "comment 3", "comment 4"]
  with_settings(FakeTicket { title: text, body: text }, () => {
    var sent = List<Text>(), worlds = List<World>()  // of the command's last write to each text
    for turn, stage in stages {
      if stage.world.has_third { _ = happen(:arrives(3, none)) }
      world = World { ..stage.world, has_third: Peers.source.size == 3 }
      configure(world.move_json())
      Peers.source[0].comments.push(FakeComment { number: turn + 1, body: text })

      earlier = if Peers.target.is_empty() { List<Text>() } else { first_texts() }
      outcome = if stage.stops_at is some(write) {
        run_until_write(write)
      } else {
        run_command("move")
      }

      if Peers.target.is_empty() { continue }
      for at, now in first_texts() {
        if at >= earlier.size {
          sent.push(now)
          worlds.push(world)
          expect at < 2 or now == "#102 {world.text(drawn)}"
        } else if now != earlier[at] {
          expect at < 2 and earlier[at] == sent[at] and now == "#102 {world.text(drawn)}"
          sent[at] = now
        }
      }

      if stage.stops_at is none or outcome.exit_code != 1 {
        var reports = List<Text>(), unresolved = "{unresolved_header}"
        for at, now in first_texts() {
          is_edited = now != sent[at]
          if now != "#102 {world.text(drawn)}" {
            expect is_edited or at >= 2
            part = if at < 2 { "the {places[at]}" } else { places[at] }
            if is_edited {
              reports.push("old ticket 1, now 101: {part} has changed, so check its mentions")
            }
          }

          for reference in Set.of(drawn) {
            (wanted, is_unresolved) = world.show(reference)
            is_stale = at >= 2 and not is_edited and worlds[at].show(reference).0 != wanted
            if is_unresolved or is_stale {
              unresolved.add("1,101,{places[at]},{reference.listed}\n")
            }
          }
        }

        expect left_alone(outcome).filter(line => not line.contains("waiting")) == reports
        expect outcome.exit_code == if reports.is_empty() { 0 } else { 3 }
        expect read_file("move/unresolved.csv") == unresolved
      }

      // Edits to mentions have a model of their own, above.
      if stage.edited is some((at, other))
          and at <= sent.size
          and sent[at - 1].starts_with("#102") {
        has_third = sent[at - 1].contains("103")
        set_first_text(at - 1, "#102 {World { ..other, has_third }.text(drawn)}")
      }
    }
  })
}
