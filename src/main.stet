// tracker-move FOLDER
//
// Moves tickets from the tracker at SOURCE_URL to the one at TARGET_URL, as FOLDER/move.json says.
import cli
import error
import io
import web
import ./api
import ./audit
import ./config { Config }
import ./failure { Failure }
import ./history { Histories }
import ./mix_ups
import ./mover { Mover }
import ./once
import ./plan
import ./record { Record }
import ./report
import ./source { Source }
import ./target { Target }

// Nothing is created except by once.create, and never before an earlier run's requests have
// settled.
claim never uses Target.post except [once.create]
claim before Target.tickets(_) { io.lock returned _ and once.await_last_run returned _ }
claim before once.create(_, _, _) { Target.tickets returned _ and once.begin_run returned _ }
claim before once.update(_, _, _, _) { once.begin_run returned _ }

// A run that's refused writes nothing, and doesn't keep the name.
claim before once.begin_run(_) { found_no_mix_up() }
claim before Record.save(_, _) { found_no_mix_up() }

spec fn found_no_mix_up() -> Bool {
  mix_ups.refuse_wiped returned _
    and mix_ups.refuse_look_alike returned _
    and (record.is_new returned false or mix_ups.refuse_other_project returned _)
}

// Nothing is created until its name is on record.
claim before Mover.create_tickets(move, tickets, _, _) {
  tickets.is_empty() or any Record.save(saved, _) returned _ { saved.name == move.setup.name }
}

// The claims in mover.stet and its parts cover all that's written to the new tracker.
claim never uses web.Http except [api.list, Target.ticket, Target.post, Target.update]
claim never uses once.create except [Mover.create_tickets, Mover.send_comments]
claim never uses Mover.send_comments except [Mover.copy_comments]
claim never uses Target.update except [once.update]
claim never uses once.update except [Mover.repair]
claim never uses Mover.repair except [Mover.finish_tickets]
claim never uses Mover.copy_comments except [Mover.finish_tickets]

// Every wait for a request to settle is as long as move.json says.
claim before once.wait_out(settle) {
  any config.load(_) returned setup { settle == setup.settle() }
}

// Each step works on all that the one before it gave.
claim before plan.translate(threads, setup) {
  (any Source.threads(_) returned found { found == threads })
    and (any config.load(_) returned loaded { identical(loaded, setup) })
}

claim before Histories.load(_, earlier, _) {
  any record.load(_, _, _) returned loaded { identical(loaded, earlier) }
}

claim before Mover.create_tickets(move, tickets, listed, _) {
  (any plan.translate(_, _) returned planned { planned == tickets })
    and (any Target.tickets(_) returned found { found == listed })
    and (any record.load(_, _, _) returned loaded { identical(loaded, move.earlier) })
    and (any config.load(_) returned loaded { identical(loaded, move.setup) })
    and identical(move.removed, move.earlier.removed(listed))
}

claim before Mover.finish_tickets(move, tickets, now, _) {
  any Mover.create_tickets(creator, created, _, _) returned numbers {
    identical(creator, move)
      and tickets == move.remaining(created)
      and identical(now, move.setup.wording(numbers))
  }
}

claim before report.unresolved(tickets, now, leftovers) {
  (any Mover.create_tickets(_, created, _, _) returned _ { created == tickets })
    and (any Mover.finish_tickets(_, _, wording, _) returned findings {
      identical(wording, now) and identical(findings.leftovers, leftovers)
    })
}

claim before audit.check(move, tickets, known, skipped) {
  any Mover.finish_tickets(finisher, finished, now, _) returned findings {
    identical(finisher, move)
      and finished == move.remaining(tickets)
      and identical(now.numbers, known)
      and identical(findings.skipped, skipped)
  }
}

// The next run only skips its wait if this one left no request in doubt.
claim before once.end_run(_) { Mover.finish_tickets returned _ }

// Moves tickets from one issue tracker to another.
data Options {
  folder: cli.File,  // holds move.json, and gets the tables of results
}

Options is cli.Cli { folder as "FOLDER" }

fn set_up(folder: Path) -> (Config, Source, Target) {
  setup = config.load(folder)
  old_tracker = Source.from_env()
  new_tracker = Target.from_env()
  if Env.get("SOURCE_URL") is some(from)
      and Env.get("TARGET_URL") is some(to)
      and api.is_same_address(from, to) {
    fail error.other("SOURCE_URL and TARGET_URL are the same")
  }

  (setup, old_tracker, new_tracker)
}

fn run(folder: Path) -> u8 {
  // It only reports a finished move after both passes and the audit, and a clean one just if they
  // found nothing.
  claim if succeeds {
    any Mover.finish_tickets(_, _, _, _) returned findings {
      any audit.check(_, _, _, _) returned checked {
        (result == 0)
          == (findings.conflicts.is_empty()
            and findings.skipped.is_empty()
            and checked.problems.is_empty())
      }
    }
  }

  // What the audit found in place is on record by then.
  claim if succeeds {
    any record.load(_, _, _) returned earlier {
      any audit.check(_, _, _, _) returned checked {
        checked.in_place.is_empty()
          or any Mover.finish_tickets(_, _, _, histories) returned _ {
            any Record.save(saved, _) returned _ {
              identical(saved, earlier.updated(checked.in_place, histories.new_marks))
            }
          }
      }
    }
  }

  (setup, old_tracker, new_tracker) = set_up(folder) catch e { fail Failure.bad_setup("{e}") }
  _lock = io.lock("{folder}/", 0s) catch io.Error { reason: :busy, .. } {
    fail Failure.stopped("another run is using this folder")
  }

  threads = old_tracker.threads()
  tickets = plan.translate(threads, setup)
  earlier = record.load(folder, setup.name, tickets)
  is_new_folder = record.is_new(folder, earlier)
  var histories = Histories.load(folder, earlier, is_new_folder)
  once.await_last_run(folder, setup.settle())
  listed = new_tracker.tickets() catch e { fail Failure.stopped("can't list the new tickets: {e}") }
  mix_ups.refuse_wiped(earlier, listed)
  mix_ups.refuse_look_alike(new_tracker, listed, threads, setup.name)
  if is_new_folder {
    mix_ups.refuse_other_project(new_tracker, listed, threads, setup)
  }

  move = Mover { new_tracker, setup, earlier, removed: earlier.removed(listed) }

  if not tickets.is_empty() { earlier.save(folder) }  // From here on, the folder keeps its name.
  once.begin_run(folder)
  known = move.create_tickets(tickets, listed, edit histories)
  now = setup.wording(known)
  findings = move.finish_tickets(move.remaining(tickets), now, edit histories)
  checked = audit.check(move, tickets, known, findings.skipped)
  left_alone = findings.conflicts + checked.problems

  unresolved = report.unresolved(tickets, now, findings.leftovers)
  if not checked.in_place.is_empty() {
    earlier.updated(checked.in_place, histories.new_marks).save(folder)
  }

  io.save("{folder}/numbers.csv", report.numbers_table(known))
  io.save("{folder}/unresolved.csv", report.unresolved_table(unresolved, known))
  once.end_run(folder)

  Console.print("Tickets moved: {tickets.size}, listed in numbers.csv")
  Console.print("Unresolved references: {unresolved.size}, listed in unresolved.csv")
  for message in left_alone { io.print_error("tracker-move: left alone: {message}") }
  if left_alone.is_empty() and findings.skipped.is_empty() { 0 } else { 3 }
}

fn main() -> u8 {
  options = cli.read<Options>("tracker-move") catch e { return cli.report(e) }
  run(options.folder.path()) catch reason {
    (exit_code, message) = match reason {
      Failure(:stopped(message)) => (u8(1), message)
      Failure(:bad_setup(message)) => (u8(2), message)
      io.Error(e) => (u8(1), "{e}")
      error.Error(e) => (u8(1), "{e}")
    }

    io.print_error("tracker-move: {message}")
    exit_code
  }
}
