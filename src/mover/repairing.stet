// Gives a ticket's copy its final title and body, and its parent. ../repair.stet decides what those
// are, and whether the copy may be overwritten.
part of mover

// Returns what had to be left alone.
fn Mover.repair(
  self,
  ticket: plan.Ticket,
  number: Number,
  now: Wording,
  edit histories: Histories,
) -> List<Text> {
  spec on_entry = @past(ticket, number, old histories)

  // What's sent is what `repair` chose for this copy, from a reading made for that attempt.
  claim before Target.update(_, to, changes) {
    to == number
      and Target.ticket.calls.size == Target.update.calls.size + 1
      and last Target.ticket(_, asked) returned current
      and asked == number
      and changes == repair.of_ticket(ticket, current, now, on_entry).changes()
  }

  // A parent link is never sent again once it has been in place, or sent to a removed parent.
  claim before Target.update(_, _, changes) {
    changes.parent is none
      or (not @earlier.had_parent(ticket.old_number)
        and ticket.old_parent is some(parent)
        and not @removed.has(parent))
  }

  // Unless there's nothing to repair or link, what was chosen is confirmed, and what wasn't is
  // reported.
  claim if succeeds {
    not (repair.has_references(ticket.title, now, on_entry.title)
        or repair.has_references(ticket.body, now, on_entry.body)
        or ticket.new_parent(now.numbers) is not none)
      or (last Target.ticket(_, asked) returned current
        and asked == number
        and result == repair.of_ticket(ticket, current, now, on_entry).conflicts()
        and (repair.of_ticket(ticket, current, now, on_entry).changes() == Changes {}
          or last Target.update returned :done))
  }

  // A repair is in the journal before it's sent.
  claim before once.update(_, _, changes, _) {
    last note_attempt(noted, chosen, used, _) returned _
      and noted == ticket
      and chosen.changes() == changes
      and identical(used, now)
  }

  // No repair is left in doubt, and no refusal is passed over.
  claim if succeeds {
    once.update never failed
      and every once.update(_, _, _, _) returned answer { answer is not :refused(_) }
  }

  past = @past(ticket, number, histories)
  has_references = repair.has_references(ticket.title, now, past.title)
    or repair.has_references(ticket.body, now, past.body)
  if not has_references and ticket.new_parent(now.numbers) is none { return [] }

  needs = @read_and_write(ticket, number, past, now, edit histories)
  for (passage, verdict) in needs.of_texts(ticket) {
    if verdict is not :conflict { histories.confirm(passage, number, now) }
  }

  needs.conflicts()
}

fn Mover.past(self, ticket: plan.Ticket, number: Number, histories: Histories) -> repair.Past {
  // Only a removal keeps a parent link off.
  claim result.may_link
    or @earlier.had_parent(ticket.old_number)
    or ticket.old_parent is some(parent) and @removed.has(parent)

  is_parent_removed = ticket.old_parent is some(parent) and @removed.has(parent)
  [title, body] = Passage.title_and_body(ticket)
  repair.Past {
    may_link: not is_parent_removed and not @earlier.had_parent(ticket.old_number),
    title: histories.get(title, number),
    body: histories.get(body, number),
  }
}

// Returns what the copy needed, once it has that. Each attempt reads the copy afresh and then
// writes it, so that an edit during a wait isn't overwritten.
fn Mover.read_and_write(
  self,
  ticket: plan.Ticket,
  number: Number,
  past: repair.Past,
  now: Wording,
  edit histories: Histories,
) -> repair.Needs {
  var patience = Patience.new()
  loop {
    invariant once.update never failed
      and every once.update(_, _, _, _) returned answer { answer is not :refused(_) }

    needs = repair.of_ticket(ticket, @new_tracker.ticket(number), now, past)
    if not needs.has_changes() { return needs }
    patience.make_room()
    match @write(ticket, number, needs, now, edit histories) {
      :done => return needs
      :refused(refusal) => fail refusal
      :rate_limited(e) => if not patience.wait_after_429(e.wait()) { fail e }
      :not_sent(e) | :in_doubt(e) => if not patience.wait_after_failure(e.wait()) { fail e }
    }
  }
}

// Sends a repair once, and keeps the histories true whatever becomes of it.
fn Mover.write(
  self,
  ticket: plan.Ticket,
  number: Number,
  needs: repair.Needs,
  now: Wording,
  edit histories: Histories,
) -> Update {
  note_attempt(ticket, needs, now, edit histories)
  outcome = once.update(@new_tracker, number, needs.changes(), @setup.settle())
  if outcome is not :done | :in_doubt(_) { note_not_done(ticket, needs, edit histories) }
  outcome
}

// Until a repair is confirmed, the copy may have the text from before it or the one from after.
fn note_attempt(ticket: plan.Ticket, needs: repair.Needs, now: Wording, edit histories: Histories) {
  for (passage, verdict) in needs.of_texts(ticket) {
    if verdict is :set(rewrite) { histories.note(passage, now, rewrite.replacing) }
  }
}

fn note_not_done(ticket: plan.Ticket, needs: repair.Needs, edit histories: Histories) {
  for (passage, verdict) in needs.of_texts(ticket) {
    if verdict is :set(rewrite) { histories.note(passage, rewrite.replacing) }
  }
}
