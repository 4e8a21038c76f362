// Refuses a new tracker that can't be the one that was meant, before anything is written to it.
import json
import ./config { Config }
import ./external_id
import ./failure { Failure }
import ./numbers { Number, Numbers }
import ./prose { Prose }
import ./record { Record }
import ./same_text { tidied }
import ./source { Thread }
import ./target { Listed, Target }
import ./wording { Wording }

// Fails if the new tracker seems to be the old one: for each old ticket, it has one with the same
// number and title that isn't its copy. `name` is the old tracker's.
pub fn refuse_look_alike(tracker: Target, listed: [Listed], threads: [Thread], name: Str) {
  originals = Set.of(listed.filter_map(item => {
    if item.external_id == external_id.of_ticket(name, item.number) {
      none
    } else {
      some(item.number)
    }
  }))

  // The titles cost a request each, so they come last.
  if threads.is_empty() or not threads.all(thread => originals.has(thread.ticket.number)) { return }
  for thread in threads {
    if read_title(tracker, thread.ticket.number) != thread.ticket.title { return }
  }

  fail Failure.bad_setup(
    "SOURCE_URL and TARGET_URL seem to be one tracker, since the new one has every old ticket's "
      + "number and title"
  )
}

fn read_title(tracker: Target, number: Number) -> Text {
  ticket = tracker.ticket(number) catch e {
    fail Failure.stopped("can't read new ticket {number}: {e}")
  }

  ticket.title
}

// Fails if another project seems to have been moved under this name: over half of the tickets'
// copies have a title that the command couldn't have given them.
pub fn refuse_other_project(tracker: Target, listed: [Listed], threads: [Thread], setup: Config) {
  titles = Map.of(threads, thread => (thread.ticket.number, thread.ticket.title))
  var known = Numbers.new(), copies = Map<Number, Number>()  // old numbers, by their new ones
  for item in listed {
    old_number = external_id.old_number(setup.name, item.external_id else continue) else continue
    if titles.has(old_number) { copies[item.number] = old_number }
    known.add(old_number, item.number) catch _ {}  // A run that goes on is stopped by the clash.
  }

  // An earlier run may have known fewer tickets and people, or had either setting off.
  wordings = [
    Wording {},
    Wording.draft(none, has_names: true),
    Wording { numbers: known, links: setup.links, names: setup.authors },
  ]

  var ours = 0, others = List<Text>()
  for number, old_number in copies {
    // The titles cost a request each, so it stops once the rest can't change the answer.
    if 2 * ours >= copies.size or 2 * others.size > copies.size { break }
    original = titles[old_number]
    title = read_title(tracker, number)
    if Prose.of_title(tidied(original)).could_read_as(tidied(title), wordings) {
      ours += 1
    } else {
      others.push(
        "old ticket {old_number} is {json.quote(original)}, but new ticket {number} is "
          + json.quote(title)
      )
    }
  }

  if 2 * others.size > copies.size {
    fail Failure.bad_setup(
      "another project seems to have been moved as {json.quote(setup.name)}, since most of the "
        + "copies have other titles ({others[0]}), so choose another name in move.json, or use the "
        + "earlier folder"
    )
  }
}

// Fails if tickets have been moved from this folder, and all of them are gone.
pub fn refuse_wiped(earlier: Record, listed: [Listed]) {
  if earlier.tickets.is_empty() or listed.any(item => is_moved(earlier, item)) { return }
  var message =
    "the new tracker has none of the tickets that were moved from this folder, so check "
  if listed.filter_map(item => other_name(earlier, item)).first() is some(name) {
    message.add("the name ({json.quote(earlier.name)} here, but {json.quote(name)} there) and ")
  }

  fail Failure.bad_setup("{message}TARGET_URL, or start over in a new folder")
}

// Returns the name in the item's external id, if that's all that differs from a recorded copy. A
// record that was made from numbers.csv has no other way to learn that the name has changed.
fn other_name(earlier: Record, item: Listed) -> Text? {
  (name, digits) = (try item.external_id).cut_last(':')
  moved = try earlier.tickets.get(try Number.of(try (try digits).to_int()))
  if moved.number == item.number { name } else { none }
}

// A copy that isn't in the record may be from a run that didn't finish.
fn is_moved(earlier: Record, item: Listed) -> Bool {
  id = item.external_id else return false
  old_number = external_id.old_number(earlier.name, id) else return false
  moved = earlier.tickets.get(old_number) else return true
  moved.number == item.number
}
