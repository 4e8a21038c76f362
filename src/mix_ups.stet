// Refuses a new tracker that can't be the one that was meant, before anything is written to it.
import ./external_id
import ./failure { Failure }
import ./record { Record }
import ./target { Listed }

// Fails if tickets have been moved from this folder, and all of them are gone.
pub fn refuse_wiped(earlier: Record, listed: [Listed]) {
  if earlier.tickets.is_empty() or listed.any(item => is_moved(earlier, item)) { return }
  fail Failure.bad_setup(
    "the new tracker has none of the tickets that were moved from this folder, so check "
      + "TARGET_URL, or start over in a new folder"
  )
}

// A copy that isn't in the record may be from a run that didn't finish.
fn is_moved(earlier: Record, item: Listed) -> Bool {
  id = item.external_id else return false
  old_number = external_id.old_number(earlier.name, id) else return false
  moved = earlier.tickets.get(old_number) else return true
  moved.number == item.number
}
