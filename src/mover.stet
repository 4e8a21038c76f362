// The passes that write to the new tracker. Each does only what's still missing there, so a run
// carries on where the last one stopped.
import error
import ./api
import ./config { Config }
import ./external_id { comment_id, ticket_id }
import ./failure { Failure }
import ./numbers { Number, Numbers }
import ./once
import ./plan
import ./repair
import ./target { Changes, Creation, Listed, NewComment, NewTicket, Target }

pub data Mover { new_tracker: Target, setup: Config }

// Returns the number of every copy, including those that earlier runs made.
pub fn Mover.create_tickets(self, tickets: [plan.Ticket]) -> Numbers {
  // No ticket is left out.
  claim if succeeds {
    every ticket in tickets { result.get(ticket.old_number) is not none }
  }

  // A ticket's number is that of its copy: one that was listed, or the one that was created for it.
  claim if succeeds {
    every old_number, number in result.new_by_old {
      (any Target.tickets(_) returned listed { @lists_copy(listed, old_number, number) })
        or (any once.create(_, creation, _) returned given {
          creation.external_id().bytes == ticket_id(@setup.name, old_number) and given == number
        })
    }
  }

  // What's sent is a ticket's draft.
  claim before once.create(_, creation, _) {
    creation is :ticket(new) and any ticket in tickets {
      new.external_id.bytes == ticket_id(@setup.name, ticket.old_number)
        and new.title == ticket.title.draft()
        and new.body == ticket.body.draft()
        and new.status == ticket.status
        and new.author == ticket.author
    }
  }

  // A ticket that has a copy, from an earlier run or from this one, is never created again.
  claim before once.create(_, creation, _) {
    any Target.tickets(_) returned listed {
      every item in listed { item.external_id != creation.external_id() }
    }
  }

  claim before once.create(_, creation, _) {
    once.create never failed and every once.create(_, earlier, _) returned _ {
      earlier.external_id() != creation.external_id()
    }
  }

  var known = @copies_in(@new_tracker.tickets()) catch e {
    fail Failure.stopped("can't list the new tickets: {e}")
  }

  spec listed_copies = known

  for ticket in tickets {
    invariant once.create never failed and every once.create(_, earlier, _) returned _ {
      every old_number: Number {
        if earlier.external_id().bytes == ticket_id(@setup.name, old_number) {
          known.get(old_number) is not none
        }
      }
    }

    invariant every old_number: Number {
      known.get(old_number) is not none or listed_copies.get(old_number) is none
    }

    if known.get(ticket.old_number) is not none { continue }
    prove every Target.tickets(_) returned listed {
      every item in listed { not @lists_copy(listed, ticket.old_number, item.number) }
    }

    prove every other: Number {
      if ticket_id(@setup.name, other) == ticket_id(@setup.name, ticket.old_number) {
        other == ticket.old_number
      }
    } by {
      external_id.ids_differ(@setup.name, other, ticket.old_number)
    }

    creation = Creation.ticket(@draft(ticket))
    known.add(ticket.old_number, once.create(@new_tracker, creation, @setup.settle())) catch e {
      fail Failure.stopped("can't copy old ticket {ticket.old_number}: {e}")
    }
  }

  known
}

spec fn Mover.lists_copy(self, listed: [Listed], old_number: Number, number: Number) -> Bool {
  any item in listed {
    item.external_id is some(id)
      and id.bytes == ticket_id(@setup.name, old_number)
      and item.number == number
  }
}

fn Mover.copies_in(self, tickets: [Listed]) -> Numbers {
  claim if succeeds {
    every old_number: Number, number: Number {
      (result.get(old_number) == number) == @lists_copy(tickets, old_number, number)
    }
  }

  var known = Numbers.new()
  for at, listed in tickets {
    invariant every old_number: Number, number: Number {
      (known.get(old_number) == number) == @lists_copy(tickets[..at], old_number, number)
    }

    id = listed.external_id else continue
    old_number = external_id.old_number(@setup.name, id) else continue
    known.add(old_number, listed.number)
  }

  known
}

fn Mover.draft(self, ticket: plan.Ticket) -> NewTicket {
  NewTicket {
    external_id: external_id.of_ticket(@setup.name, ticket.old_number),
    title: ticket.title.draft(),
    body: ticket.body.draft(),
    status: ticket.status,
    author: ticket.author,
  }
}

// Repairs each ticket's mentions, links it to its parent and copies its comments. Returns what had
// to be left alone.
pub fn Mover.finish_tickets(self, tickets: [plan.Ticket], known: Numbers) -> List<Text> {
  // Each ticket is finished once, on its own copy, and no failure is passed over.
  claim before Mover.repair(_, ticket, number, numbers) {
    tickets.get(Mover.repair.calls.size) == ticket
      and known.get(ticket.old_number) == number
      and identical(numbers, known)
  }

  claim before Mover.copy_comments(_, ticket, number, numbers) {
    tickets.get(Mover.copy_comments.calls.size) == ticket
      and known.get(ticket.old_number) == number
      and identical(numbers, known)
  }

  claim if succeeds {
    Mover.repair.calls.size == tickets.size
      and Mover.copy_comments.calls.size == tickets.size
      and Mover.repair never failed
      and Mover.copy_comments never failed
  }

  var conflicts = List<Text>()
  for ticket in tickets {
    number = known.get(ticket.old_number) else panic("every ticket has been created")
    parts = (@repair(ticket, number, known) + @copy_comments(ticket, number, known)) catch e {
      fail Failure.stopped("can't finish old ticket {ticket.old_number}, now {number}: {e}")
    }

    for part in parts {
      conflicts.push("old ticket {ticket.old_number}, now {number}: {part}")
    }
  }

  conflicts
}

fn Mover.repair(self, ticket: plan.Ticket, number: Number, known: Numbers) -> List<Text> {
  // What's sent is what `repair` chose for this copy, from a reading made for that attempt.
  claim before Target.update(_, to, changes) {
    to == number
      and Target.ticket.calls.size == Target.update.calls.size + 1
      and last Target.ticket(_, asked) returned current
      and asked == number
      and changes == repair.of_ticket(ticket, current, known).changes()
  }

  // Unless there's nothing to repair or link, what was chosen is confirmed, and what wasn't is
  // reported.
  claim if succeeds {
    not (ticket.title.has_mentions()
        or ticket.body.has_mentions()
        or ticket.new_parent(known) is not none)
      or (last Target.ticket(_, asked) returned current
        and asked == number
        and result == repair.of_ticket(ticket, current, known).conflicts()
        and (repair.of_ticket(ticket, current, known).changes() == Changes {}
          or last Target.update returned :done))
  }

  // No repair is left in doubt.
  claim if succeeds { once.update never failed }

  has_mentions = ticket.title.has_mentions() or ticket.body.has_mentions()
  if not has_mentions and ticket.new_parent(known) is none { return [] }

  // The copy is read afresh for each attempt, so that an edit during a wait isn't overwritten.
  var retries = api.retries()
  loop {
    needs = repair.of_ticket(ticket, @new_tracker.ticket(number), known)
    changes = needs.changes()
    if changes == Changes {} { return needs.conflicts() }
    e = once.update(@new_tracker, number, changes, @setup.settle()) else return needs.conflicts()
    if e.wait() > api.max_wait or not retries.wait(e.wait()) { fail e }
  }
}

spec fn Mover.has_copy(self, ticket: plan.Ticket, at: Int, copies: Map<Text, Text>) -> Bool {
  0 <= at < ticket.comments.size and any id, _ in copies {
    id.bytes == comment_id(@setup.name, ticket.old_number, ticket.comments[at].old_number)
  }
}

// Whether the comment at `first` is the one after the last that has a copy.
spec fn Mover.resumes_at(self, ticket: plan.Ticket, first: Int, copies: Map<Text, Text>) -> Bool {
  (first == 0 or @has_copy(ticket, first - 1, copies))
    and every at in first..ticket.comments.size { not @has_copy(ticket, at, copies) }
}

// Comments are sent once every number is known, so they never need repair. Each is confirmed before
// the next is sent, which keeps their order.
fn Mover.copy_comments(self, ticket: plan.Ticket, number: Number, known: Numbers) -> List<Text> {
  // Sending starts after the last comment that has a copy, and goes on one by one, in order. Each
  // is sent to its own ticket, rewritten once.
  claim before once.create(_, creation, _) {
    creation is :comment(to, new) and to == number and any at, comment in ticket.comments {
      new.external_id.bytes == comment_id(@setup.name, ticket.old_number, comment.old_number)
        and new.author == comment.author
        and new.body == comment.body.rewritten(known)
        and any Target.comment_bodies(_, asked) returned copies {
          asked == number and @resumes_at(ticket, at - once.create.calls.size, copies)
        }
    }
  }

  // None is sent while an earlier one is in doubt, and none of them is left out.
  claim before once.create(_, _, _) { once.create never failed }
  claim if succeeds {
    once.create never failed
      and (ticket.comments.is_empty()
        or any Target.comment_bodies(_, asked) returned copies {
          asked == number
            and @resumes_at(ticket, ticket.comments.size - once.create.calls.size, copies)
        })
  }

  if ticket.comments.is_empty() { return [] }
  copies = @new_tracker.comment_bodies(number)
  ids = ticket.comments.map(
    comment => external_id.of_comment(@setup.name, ticket.old_number, comment.old_number)
  )
  first = repair.first_to_send(ids.map(id => copies.has(id)))
  prove every at, id in ids { copies.has(id) == @has_copy(ticket, at, copies) }
  prove @resumes_at(ticket, first, copies)

  var conflicts = List<Text>()
  for at, comment in ticket.comments {
    invariant once.create never failed and once.create.calls.size == max(at - first, 0)

    body = comment.body.rewritten(known)
    if at >= first {
      new = NewComment { external_id: ids[at], author: comment.author, body }
      _ = once.create(@new_tracker, Creation.comment(number, new), @setup.settle()) catch e {
        fail error.other("comment {comment.old_number}: {e}")
      }
    } else if copies.get(ids[at]) is some(current) {
      if comment.body.has_mentions() and not repair.is_same_text(current, body) {
        conflicts.push("comment {comment.old_number} has changed, so check its mentions")
      }
    }
  }

  conflicts
}
