// The file record.json, in which a folder remembers its earlier runs. The new tracker only shows
// what's there, so without this a removed copy would look like one that was never sent.
import io
import json { Json }
import ./external_id { ticket_id }
import ./failure { Failure }
import ./numbers { Number }
import ./plan
import ./target { Listed }

pub data Record {
  name: Text,  // of the old tracker, as it is in the copies' external ids
  tickets: Map<Number, Moved> = Map(),  // what was in place when any run finished, by old number
  marks: Marks = Map(),  // from the latest finished run that found each text unedited
}

pub Record is Json { is_saved = true }

// A ticket's copy, and what it had.
pub data Moved { number: Number, has_parent: Bool = false, comments: Set<Number> = Set() }

pub type Place = title | body | comment(Number)

// The digits of the mentions that are marked as old numbers, for each text that has any mentions,
// by its ticket's new number and its place there.
pub type Marks = Map<(Number, Place), Set<Text>>

fn file(folder: Path) -> Path { "{folder}/record.json" }

// Whether no run from this folder has tried to move anything. `loaded` is what `load` gave for it.
pub fn is_new(folder: Path, loaded: Record) -> Bool {
  loaded.tickets.is_empty() and not io.exists(file(folder))
}

// Fails if the folder has been used with another name. `tickets` only matter if it has no record.
pub fn load(folder: Path, name: Str, tickets: [plan.Ticket]) -> Record {
  claim if succeeds { result.name == name }

  saved = io.read(file(folder)) catch io.Error { reason: :missing, .. } {
    return Record { name, tickets: from_numbers_table(folder, tickets) }
  }

  record = json.decode_saved<Record>(saved) catch e {
    fail Failure.stopped("record.json is damaged: {e}")
  }

  if record.name != name {
    fail Failure.bad_setup(
      "move.json has the name {json.quote(name)}, but this folder has been used with "
        + "{json.quote(record.name)}, so change it back"
    )
  }

  record
}

// A version that kept no record left numbers.csv when it finished. By then each ticket there was
// linked to any parent that's there too. It doesn't show which comments were copied.
fn from_numbers_table(folder: Path, tickets: [plan.Ticket]) -> Map<Number, Moved> {
  csv = io.read("{folder}/numbers.csv") catch io.Error { reason: :missing, .. } { return Map() }
  var moved = Map.of_pairs(csv.utf8_lossy().lines().filter_map(line => parse_row(line)))
  for ticket in tickets {
    has_parent = ticket.old_parent is some(parent) and moved.has(parent)
    if edit moved.get(ticket.old_number) is some(entry) { entry.has_parent = has_parent }
  }

  moved
}

fn parse_row(line: Str) -> (Number, Moved)? {
  (old_cell, new_cell) = line.cut(',')
  number = try Number.of(try (try new_cell).to_int())
  (try Number.of(try old_cell.to_int()), Moved { number })
}

pub fn Record.save(self, folder: Path) { io.save(file(folder), json.encode(self)) }

pub fn Record.had_parent(self, ticket: Number) -> Bool {
  @tickets.get(ticket) is some(moved) and moved.has_parent
}

pub fn Record.had_comment(self, ticket: Number, comment: Number) -> Bool {
  @tickets.get(ticket) is some(moved) and moved.comments.has(comment)
}

// Returns the old number of each recorded ticket that no longer has a copy.
pub fn Record.removed(self, listed: [Listed]) -> Set<Number> {
  claim every old_number: Number {
    result.has(old_number)
      == (@tickets.has(old_number) and not any item in listed {
        item.external_id is some(id) and id.bytes == ticket_id(@name, old_number)
      })
  }

  present = Set.of(listed.filter_map(item => external_id.old_number(@name, try item.external_id)))
  Set.of(@tickets.keys()).difference(present)
}

// Returns the record with what a finished run found in place.
pub fn Record.updated(self, in_place: Map<Number, Moved>, marks: Marks) -> Record {
  // Nothing is forgotten, and nothing is made up.
  claim result.name == @name
  claim every ticket: Number {
    result.tickets.has(ticket) == (@tickets.has(ticket) or in_place.has(ticket))
  }

  claim every ticket: Number {
    result.had_parent(ticket)
      == (@had_parent(ticket) or in_place.get(ticket) is some(moved) and moved.has_parent)
  }

  claim every ticket: Number, comment: Number {
    result.had_comment(ticket, comment)
      == (@had_comment(ticket, comment)
        or in_place.get(ticket) is some(moved) and moved.comments.has(comment))
  }

  var tickets = copy @tickets
  for old_number, now in in_place {
    invariant every ticket: Number, comment: Number {
      (tickets.get(ticket) is some(moved) and moved.comments.has(comment))
        == (@had_comment(ticket, comment)
          or not _rest.has(ticket)
            and in_place.get(ticket) is some(found)
            and found.comments.has(comment))
    }

    edit moved = tickets.get_or_insert(old_number, now)
    moved.number = now.number
    moved.has_parent = moved.has_parent or now.has_parent
    moved.comments.add_all(now.comments)
  }

  var all_marks = copy @marks
  for place, marked in marks { all_marks[place] = marked }
  Record { name: @name, tickets, marks: all_marks }
}
