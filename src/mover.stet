// The passes that write to the new tracker. Each does only what's still missing there, so a run
// carries on where the last one stopped.
import ./config { Config }
import ./external_id
import ./failure { Failure }
import ./numbers { Numbers }
import ./once
import ./plan
import ./target { Creation, NewTicket, Target }

pub data Mover { new_tracker: Target, setup: Config }

// Returns the number of every copy, including those that earlier runs made.
pub fn Mover.create_tickets(self, tickets: [plan.Ticket]) -> Numbers {
  var known = @earlier_copies() catch e { fail Failure.stopped("can't list the new tickets: {e}") }
  for ticket in tickets {
    if known.get(ticket.old_number) is not none { continue }
    creation = Creation.of_ticket(@draft(ticket))
    known.add(ticket.old_number, once.create(@new_tracker, creation, @setup.settle())) catch e {
      fail Failure.stopped("can't copy old ticket {ticket.old_number}: {e}")
    }
  }

  known
}

fn Mover.earlier_copies(self) -> Numbers {
  var known = Numbers.new()
  for listed in @new_tracker.tickets() {
    id = listed.external_id else continue
    old_number = external_id.old_number(@setup.name, id) else continue
    known.add(old_number, listed.number)
  }

  known
}

// A ticket is created with all of its mentions marked as old numbers. Left as they were, they would
// link to, and notify, whichever tickets have those numbers in the new tracker.
fn Mover.draft(self, ticket: plan.Ticket) -> NewTicket {
  NewTicket {
    external_id: external_id.of_ticket(@setup.name, ticket.old_number),
    title: ticket.title.rewritten(Numbers.new()),
    body: ticket.body.rewritten(Numbers.new()),
    status: ticket.status,
    author: ticket.author,
  }
}
