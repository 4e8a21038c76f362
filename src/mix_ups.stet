// Refuses a new tracker that can't be the one that was meant, before anything is written to it.
import json
import ./external_id
import ./failure { Failure }
import ./numbers { Number }
import ./record { Record }
import ./target { Listed }

// Fails if tickets have been moved from this folder, and all of them are gone.
pub fn refuse_wiped(earlier: Record, listed: [Listed]) {
  if earlier.tickets.is_empty() or listed.any(item => is_moved(earlier, item)) { return }
  var message =
    "the new tracker has none of the tickets that were moved from this folder, so check "
  if listed.filter_map(item => other_name(earlier, item)).first() is some(name) {
    message.add("the name ({json.quote(earlier.name)} here, but {json.quote(name)} there) and ")
  }

  fail Failure.bad_setup("{message}TARGET_URL, or start over in a new folder")
}

// Returns the name in the item's external id, if that's all that differs from a recorded copy. A
// record that was made from numbers.csv has no other way to learn that the name has changed.
fn other_name(earlier: Record, item: Listed) -> Text? {
  (name, digits) = (try item.external_id).cut_last(':')
  moved = try earlier.tickets.get(try Number.of(try (try digits).to_int()))
  if moved.number == item.number { name } else { none }
}

// A copy that isn't in the record may be from a run that didn't finish.
fn is_moved(earlier: Record, item: Listed) -> Bool {
  id = item.external_id else return false
  old_number = external_id.old_number(earlier.name, id) else return false
  moved = earlier.tickets.get(old_number) else return true
  moved.number == item.number
}
