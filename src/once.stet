// Creates things exactly once in a tracker that can't recognize a repeated request.
//
// A request whose reply was lost may have been carried out, or may still be. The tracker is trusted
// to act within its settling time or never, so what's missing after that is safe to send again.
import error
import io
import tasks
import ./numbers { Number }
import ./target { Creation, Target }

const max_attempts = 4

// Returns the number of what was created. The caller has seen that it wasn't there before.
pub fn create(tracker: Target, creation: Creation, settle: Duration) -> Number {
  var attempt = 1
  loop {
    cause = match tracker.post(creation) {
      :created(number) => return number
      :in_doubt(cause) => cause
    }

    // Usually it's only the reply that was lost, and then there's no need to wait.
    if tracker.find(creation) is some(number) { return number }
    Log.line("{creation.external_id} wasn't confirmed ({cause}), so looking again in {settle}")
    if find_settled(tracker, creation, settle) is some(number) { return number }
    if attempt == max_attempts { fail error.other("it failed {attempt} times: {cause}") }
    attempt += 1
  }
}

fn find_settled(tracker: Target, creation: Creation, settle: Duration) -> Number? {
  wait_out(settle)
  tracker.find(creation)
}

fn wait_out(settle: Duration) {
  if tasks.sleep(settle) is not :woke { fail error.other("the wait was interrupted") }
}

// A run that stops early may leave a request on its way. So a run keeps this file in the folder
// while it's writing, and the next one waits if it's still there.
fn marker(folder: Path) -> Path { "{folder}/unfinished" }

// Call this before looking at what the new tracker has, with the folder locked.
pub fn begin_run(folder: Path, settle: Duration) {
  if io.exists(marker(folder)) {
    Log.line("the last run didn't finish, so waiting {settle} for its requests to settle")
    wait_out(settle)
  }

  io.save(marker(folder), "A run is under way, or stopped early. Leave this file here.\n")
}

pub fn end_run(folder: Path) { io.remove(marker(folder)) }
