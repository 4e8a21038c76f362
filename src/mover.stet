// The passes that write to the new tracker. Each does only what's still missing there, so a run
// carries on where the last one stopped. What's missing because somebody removed it stays missing.
//
// The first pass is in mover/creating.stet. The second is here, and its steps are in the other
// parts.
part mover/creating, mover/repairing, mover/comments

import error
import io
import ./config { Config }
import ./external_id { comment_id, ticket_id }
import ./failure { Failure }
import ./history { Histories }
import ./numbers { Number, Numbers }
import ./once
import ./passage { Passage }
import ./patience { Patience }
import ./plan
import ./record { Record }
import ./repair
import ./target { Changes, Creation, Listed, NewComment, NewTicket, Refusal, Target, Update }
import ./wording { Wording }

pub data Mover {
  new_tracker: Target,
  setup: Config,
  earlier: Record,
  removed: Set<Number>,  // the old numbers of the tickets whose copies are gone
}

// Returns the tickets whose copies haven't been removed.
pub fn Mover.remaining(self, tickets: [plan.Ticket]) -> List<plan.Ticket> {
  claim every ticket in result { not @removed.has(ticket.old_number) }
  claim every ticket in tickets { @removed.has(ticket.old_number) or result.has(ticket) }

  tickets.filter(ticket => not @removed.has(ticket.old_number))
}

// What the second pass found, in all of the tickets.
pub data Findings {
  conflicts: List<Text> = [],  // what had to be left alone
  leftovers: Leftovers = Map(),
  skipped: Skipped = Set(),
}

// The old numbers of a ticket, and of a comment on it.
pub type CommentKey = (Number, Number)

// The references to list for each unedited comment that an earlier run sent.
pub type Leftovers = Map<CommentKey, List<Text>>

// The comments that were refused in this run.
pub type Skipped = Set<CommentKey>

// Repairs each ticket's references, links it to its parent and copies its comments.
pub fn Mover.finish_tickets(
  self,
  tickets: [plan.Ticket],
  now: Wording,
  edit histories: Histories,
) -> Findings {
  // Each ticket is finished once, on its own copy, and no failure is passed over.
  claim before Mover.repair(_, ticket, number, wording, _) {
    tickets.get(Mover.repair.calls.size) == ticket
      and now.numbers.get(ticket.old_number) == number
      and identical(wording, now)
  }

  claim before Mover.copy_comments(_, ticket, number, wording, _) {
    tickets.get(Mover.copy_comments.calls.size) == ticket
      and now.numbers.get(ticket.old_number) == number
      and identical(wording, now)
  }

  claim if succeeds {
    Mover.repair.calls.size == tickets.size
      and Mover.copy_comments.calls.size == tickets.size
      and Mover.repair never failed
      and Mover.copy_comments never failed
  }

  // Just the comments that were skipped count as skipped.
  claim if succeeds {
    every key: CommentKey {
      result.skipped.has(key)
        == any Mover.copy_comments(_, ticket, _, _, _) returned comments {
          key.0 == ticket.old_number and comments.skipped.has(key.1)
        }
    }
  }

  var findings = Findings {}
  for ticket in tickets {
    old_number = ticket.old_number
    number = now.numbers.get(old_number) else panic("every ticket has been created")
    (conflicts, comments) = (
      @repair(ticket, number, now, edit histories),
      @copy_comments(ticket, number, now, edit histories),
    ) catch e {
      fail Failure.stopped("can't finish old ticket {old_number}, now {number}: {e}")
    }

    for conflict in conflicts + comments.checked.conflicts {
      findings.conflicts.push("old ticket {old_number}, now {number}: {conflict}")
    }

    findings.add_comments(old_number, comments)
  }

  findings
}

fn Findings.add_comments(edit self, old_ticket: Number, comments: CopiedComments) {
  claim every key: CommentKey {
    @skipped.has(key)
      == ((old @skipped).has(key) or key.0 == old_ticket and comments.skipped.has(key.1))
  }

  for comment, references in comments.checked.leftovers {
    @leftovers[(old_ticket, comment)] = references
  }

  for comment in comments.skipped {
    invariant every key: CommentKey {
      @skipped.has(key)
        == ((old @skipped).has(key)
          or key.0 == old_ticket and comments.skipped.has(key.1) and not _rest.has(key.1))
    }

    @skipped.add((old_ticket, comment))
  }
}
