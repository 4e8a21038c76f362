// Refuses a new tracker that can't be the one that was meant, before anything is written to it.
import json
import ./external_id
import ./failure { Failure }
import ./numbers { Number }
import ./record { Record }
import ./source { Thread }
import ./target { Listed, Target }

// Fails if the new tracker seems to be the old one: for each old ticket, it has one with the same
// number and title that isn't its copy. `name` is the old tracker's.
pub fn refuse_look_alike(tracker: Target, listed: [Listed], threads: [Thread], name: Str) {
  originals = Set.of(listed.filter_map(item => {
    if item.external_id == external_id.of_ticket(name, item.number) {
      none
    } else {
      some(item.number)
    }
  }))

  // The titles cost a request each, so they come last.
  if threads.is_empty() or not threads.all(thread => originals.has(thread.ticket.number)) { return }
  for thread in threads {
    twin = tracker.ticket(thread.ticket.number) catch e {
      fail Failure.stopped("can't read new ticket {thread.ticket.number}: {e}")
    }

    if twin.title != thread.ticket.title { return }
  }

  fail Failure.bad_setup(
    "SOURCE_URL and TARGET_URL seem to be one tracker, since the new one has every old ticket's "
      + "number and title"
  )
}

// Fails if tickets have been moved from this folder, and all of them are gone.
pub fn refuse_wiped(earlier: Record, listed: [Listed]) {
  if earlier.tickets.is_empty() or listed.any(item => is_moved(earlier, item)) { return }
  var message =
    "the new tracker has none of the tickets that were moved from this folder, so check "
  if listed.filter_map(item => other_name(earlier, item)).first() is some(name) {
    message.add("the name ({json.quote(earlier.name)} here, but {json.quote(name)} there) and ")
  }

  fail Failure.bad_setup("{message}TARGET_URL, or start over in a new folder")
}

// Returns the name in the item's external id, if that's all that differs from a recorded copy. A
// record that was made from numbers.csv has no other way to learn that the name has changed.
fn other_name(earlier: Record, item: Listed) -> Text? {
  (name, digits) = (try item.external_id).cut_last(':')
  moved = try earlier.tickets.get(try Number.of(try (try digits).to_int()))
  if moved.number == item.number { name } else { none }
}

// A copy that isn't in the record may be from a run that didn't finish.
fn is_moved(earlier: Record, item: Listed) -> Bool {
  id = item.external_id else return false
  old_number = external_id.old_number(earlier.name, id) else return false
  moved = earlier.tickets.get(old_number) else return true
  moved.number == item.number
}
