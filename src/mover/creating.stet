// The first pass, which creates each ticket as a draft, and so learns the new numbers.
part of mover

// Returns the number of every copy, including those that earlier runs made, and those that have
// been removed since. `listed` is what the new tracker has.
pub fn Mover.create_tickets(
  self,
  tickets: [plan.Ticket],
  listed: [Listed],
  edit histories: Histories,
) -> Numbers {
  // No ticket is left out.
  claim if succeeds {
    every ticket in tickets { result.get(ticket.old_number) is not none }
  }

  claim if succeeds {
    every old_number, _ in @earlier.tickets { result.get(old_number) is not none }
  }

  // A ticket's number is that of its copy: one that was listed or recorded, or the one that was
  // created for it.
  claim if succeeds {
    every old_number, number in result.new_by_old {
      @lists_copy(listed, old_number, number)
        or @earlier.tickets.get(old_number)?.number == number
        or (any once.create(_, creation, _) returned given {
          creation.external_id().bytes == ticket_id(@setup.name, old_number) and given == number
        })
    }
  }

  // What's sent is a ticket's draft.
  claim before once.create(_, creation, _) {
    creation is :ticket(new) and any ticket in tickets {
      new.external_id.bytes == ticket_id(@setup.name, ticket.old_number)
        and new.title == ticket.title.draft(@setup.names)
        and new.body == ticket.body.draft(@setup.names)
        and new.status == ticket.status
        and new.author == ticket.author
    }
  }

  // It's in the journal first.
  claim before once.create(_, creation, _) {
    last Mover.note_draft(_, noted, _) returned _
      and creation.external_id().bytes == ticket_id(@setup.name, noted.old_number)
  }

  // A ticket that has a copy, from an earlier run or from this one, is never created again.
  claim before once.create(_, creation, _) {
    every item in listed { item.external_id != creation.external_id() }
  }

  // Nor is one whose copy has been removed.
  claim before once.create(_, creation, _) {
    every old_number, _ in @earlier.tickets {
      creation.external_id().bytes != ticket_id(@setup.name, old_number)
    }
  }

  claim before once.create(_, creation, _) {
    once.create never failed and every once.create(_, earlier, _) returned _ {
      earlier.external_id() != creation.external_id()
    }
  }

  var known = @earlier_copies(listed) catch e {
    fail Failure.stopped("can't list the new tickets: {e}")
  }

  spec earlier_copies = known

  for ticket in tickets {
    invariant once.create never failed and every once.create(_, earlier, _) returned _ {
      every old_number: Number {
        if earlier.external_id().bytes == ticket_id(@setup.name, old_number) {
          known.get(old_number) is not none
        }
      }
    }

    invariant every old_number: Number {
      known.get(old_number) is not none or earlier_copies.get(old_number) is none
    }

    if known.get(ticket.old_number) is not none { continue }
    prove every item in listed { not @lists_copy(listed, ticket.old_number, item.number) }

    prove every other: Number {
      if ticket_id(@setup.name, other) == ticket_id(@setup.name, ticket.old_number) {
        other == ticket.old_number
      }
    } by {
      external_id.ids_differ(@setup.name, other, ticket.old_number)
    }

    @note_draft(ticket, edit histories)
    creation = Creation.ticket(@draft(ticket))
    known.add(ticket.old_number, once.create(@new_tracker, creation, @setup.settle())) catch e {
      fail Failure.stopped("can't copy old ticket {ticket.old_number}: {e}")
    }
  }

  known
}

spec fn Mover.lists_copy(self, listed: [Listed], old_number: Number, number: Number) -> Bool {
  any item in listed {
    item.external_id is some(id)
      and id.bytes == ticket_id(@setup.name, old_number)
      and item.number == number
  }
}

// A removed copy keeps its number.
fn Mover.earlier_copies(self, listed: [Listed]) -> Numbers {
  claim if succeeds {
    every old_number: Number, number: Number {
      if @lists_copy(listed, old_number, number) { result.get(old_number) == number }
    }
  }

  claim if succeeds {
    every old_number, number in result.new_by_old {
      @lists_copy(listed, old_number, number) or @earlier.tickets.get(old_number)?.number == number
    }
  }

  claim if succeeds {
    every old_number, _ in @earlier.tickets { result.get(old_number) is not none }
  }

  var known = @copies_in(listed)
  spec copies = known
  for old_number, moved in @earlier.tickets {
    invariant every other: Number {
      known.get(other)
        == if copies.get(other) is none and not _rest.has(other) {
          @earlier.tickets.get(other)?.number
        } else {
          copies.get(other)
        }
    }

    if known.get(old_number) is none { known.add(old_number, moved.number) }
  }

  known
}

fn Mover.copies_in(self, tickets: [Listed]) -> Numbers {
  claim if succeeds {
    every old_number: Number, number: Number {
      (result.get(old_number) == number) == @lists_copy(tickets, old_number, number)
    }
  }

  var known = Numbers.new()
  for at, listed in tickets {
    invariant every old_number: Number, number: Number {
      (known.get(old_number) == number) == @lists_copy(tickets[..at], old_number, number)
    }

    id = listed.external_id else continue
    old_number = external_id.old_number(@setup.name, id) else continue
    known.add(old_number, listed.number)
  }

  known
}

fn Mover.draft(self, ticket: plan.Ticket) -> NewTicket {
  NewTicket {
    external_id: external_id.of_ticket(@setup.name, ticket.old_number),
    title: ticket.title.draft(@setup.names),
    body: ticket.body.draft(@setup.names),
    status: ticket.status,
    author: ticket.author,
  }
}

fn Mover.note_draft(self, ticket: plan.Ticket, edit histories: Histories) {
  draft = Wording.draft(@setup.links, @setup.names)
  for passage in Passage.title_and_body(ticket) { histories.note(passage, draft) }
}
