// Writes things exactly once to a tracker that can't recognize a repeated request.
//
// A request whose reply was lost may have been carried out, or may still be. The tracker is trusted
// to act within its settling time or never, so what's missing after that is safe to send again.
import error
import io
import tasks
import ./numbers { Number }
import ./target { Changes, Creation, Refusal, Target, Update }

const max_sendings = 4  // of a creation that stays in doubt

// Returns the number of what was created. The caller has seen that it wasn't there before.
pub fn create(tracker: Target, creation: Creation, settle: Duration) -> Number {
  // It sends and looks for just what it was given.
  claim before Target.post(_, sent) { sent == creation }
  claim before Target.find(_, sought) { sought == creation }

  // Each sending is followed by a look after the settling time, and there's another sending only if
  // that look found nothing.
  claim before Target.post(_, _) { Target.post.calls.size == find_settled.calls.size }
  claim before find_settled(_, sought, waited) {
    Target.post.calls.size == find_settled.calls.size + 1
      and sought == creation
      and waited == settle
  }

  // Nothing is sent again once it's known to exist.
  claim before Target.post(_, _) {
    (every Target.post(_, _) returned outcome { outcome is :in_doubt(_) })
      and (every Target.find(_, _) returned found { found is none })
      and Target.find never failed
  }

  // Nor once it's refused, and it only fails with a refusal that the last sending got.
  claim before Target.post(_, _) { Target.post never failed }
  claim (fails Refusal(_)) == Target.post failed Refusal(_)
  claim if fails Refusal(refusal) {
    any Target.post(_, _) failed Refusal(given) { given == refusal }
  }

  // It only returns a number that the tracker gave.
  claim if succeeds {
    (last Target.post returned :created(number) and number == result)
      or (last Target.find returned some(number) and number == result)
  }

  var sendings = 1
  loop {
    cause = match tracker.post(creation) {
      :created(number) => return number
      :in_doubt(cause) => cause
    }

    // Usually it's only the reply that was lost, and then there's no need to wait.
    if tracker.find(creation) is some(number) { return number }
    Log.line("{creation.external_id()} wasn't confirmed ({cause}), so looking again in {settle}")
    if find_settled(tracker, creation, settle) is some(number) { return number }
    if sendings == max_sendings { fail error.other("it failed {sendings} times: {cause}") }
    sendings += 1
  }
}

fn find_settled(tracker: Target, creation: Creation, settle: Duration) -> Number? {
  claim before Target.find(_, _) { wait_out(settle) returned _ }
  claim if succeeds {
    any Target.find(_, sought) returned found { found == result and sought == creation }
  }

  wait_out(settle)
  tracker.find(creation)
}

// Sends the changes once. If they're in doubt, it waits until they can no longer take effect, so
// that they can't undo an edit that's made later.
pub fn update(tracker: Target, number: Number, changes: Changes, settle: Duration) -> Update {
  claim if succeeds {
    after Target.update(_, _, _) returned :in_doubt(_) { wait_out(settle) returned _ }
  }

  outcome = tracker.update(number, changes)
  if outcome is :in_doubt(_) {
    Log.line("the repair of new ticket {number} wasn't confirmed, so looking again in {settle}")
    wait_out(settle)
  }

  outcome
}

fn wait_out(settle: Duration) {
  claim if succeeds { Timer.sleep(settle) returned :woke }

  if Timer.sleep(settle) is not :woke { fail error.other("the wait was interrupted") }
}

// A run that stops early may leave a request on its way. So a run keeps this file in the folder
// while it's writing, and the next one waits if it's still there.
fn marker(folder: Path) -> Path { "{folder}/unfinished" }

// Call this before looking at what the new tracker has, with the folder locked.
pub fn await_last_run(folder: Path, settle: Duration) {
  claim if succeeds { io.exists returned false or wait_out(settle) returned _ }

  if io.exists(marker(folder)) {
    Log.line("the last run didn't finish, so waiting {settle} for its requests to settle")
    wait_out(settle)
  }
}

// Call this before writing to the new tracker.
pub fn begin_run(folder: Path) {
  claim if succeeds { io.save returned _ }

  io.save(marker(folder), "A run is under way, or stopped early. Leave this file here.\n")
}

pub fn end_run(folder: Path) { io.remove(marker(folder)) }
