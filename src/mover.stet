// The passes that write to the new tracker. Each does only what's still missing there, so a run
// carries on where the last one stopped. What's missing because somebody removed it stays missing.
import error
import io
import ./api
import ./config { Config }
import ./external_id { comment_id, ticket_id }
import ./failure { Failure }
import ./journal { Journal }
import ./numbers { Number, Numbers }
import ./once
import ./plan
import ./prose { Prose }
import ./record { Marks, Place, Record }
import ./repair { History }
import ./target { Changes, Creation, Listed, NewComment, NewTicket, Refusal, Target }
import ./wording { Wording }

pub data Mover {
  new_tracker: Target,
  setup: Config,
  earlier: Record,
  removed: Set<Number>,  // the old numbers of the tickets whose copies are gone
  is_new_folder: Bool,
}

// Returns the number of every copy, including those that earlier runs made, and those that have
// been removed since. `listed` is what the new tracker has.
pub fn Mover.create_tickets(
  self,
  tickets: [plan.Ticket],
  listed: [Listed],
  edit journal: Journal,
) -> Numbers {
  // No ticket is left out.
  claim if succeeds {
    every ticket in tickets { result.get(ticket.old_number) is not none }
  }

  claim if succeeds {
    every old_number, _ in @earlier.tickets { result.get(old_number) is not none }
  }

  // A ticket's number is that of its copy: one that was listed or recorded, or the one that was
  // created for it.
  claim if succeeds {
    every old_number, number in result.new_by_old {
      @lists_copy(listed, old_number, number)
        or @earlier.tickets.get(old_number)?.number == number
        or (any once.create(_, creation, _) returned given {
          creation.external_id().bytes == ticket_id(@setup.name, old_number) and given == number
        })
    }
  }

  // What's sent is a ticket's draft.
  claim before once.create(_, creation, _) {
    creation is :ticket(new) and any ticket in tickets {
      new.external_id.bytes == ticket_id(@setup.name, ticket.old_number)
        and new.title == ticket.title.draft(@setup.names)
        and new.body == ticket.body.draft(@setup.names)
        and new.status == ticket.status
        and new.author == ticket.author
    }
  }

  // It's in the journal first.
  claim before once.create(_, creation, _) {
    last Mover.note_draft(_, noted, _) returned _
      and creation.external_id().bytes == ticket_id(@setup.name, noted.old_number)
  }

  // A ticket that has a copy, from an earlier run or from this one, is never created again.
  claim before once.create(_, creation, _) {
    every item in listed { item.external_id != creation.external_id() }
  }

  // Nor is one whose copy has been removed.
  claim before once.create(_, creation, _) {
    every old_number, _ in @earlier.tickets {
      creation.external_id().bytes != ticket_id(@setup.name, old_number)
    }
  }

  claim before once.create(_, creation, _) {
    once.create never failed and every once.create(_, earlier, _) returned _ {
      earlier.external_id() != creation.external_id()
    }
  }

  var known = @earlier_copies(listed) catch e {
    fail Failure.stopped("can't list the new tickets: {e}")
  }

  spec earlier_copies = known

  for ticket in tickets {
    invariant once.create never failed and every once.create(_, earlier, _) returned _ {
      every old_number: Number {
        if earlier.external_id().bytes == ticket_id(@setup.name, old_number) {
          known.get(old_number) is not none
        }
      }
    }

    invariant every old_number: Number {
      known.get(old_number) is not none or earlier_copies.get(old_number) is none
    }

    if known.get(ticket.old_number) is not none { continue }
    prove every item in listed { not @lists_copy(listed, ticket.old_number, item.number) }

    prove every other: Number {
      if ticket_id(@setup.name, other) == ticket_id(@setup.name, ticket.old_number) {
        other == ticket.old_number
      }
    } by {
      external_id.ids_differ(@setup.name, other, ticket.old_number)
    }

    @note_draft(ticket, edit journal)
    creation = Creation.ticket(@draft(ticket))
    known.add(ticket.old_number, once.create(@new_tracker, creation, @setup.settle())) catch e {
      fail Failure.stopped("can't copy old ticket {ticket.old_number}: {e}")
    }
  }

  known
}

spec fn Mover.lists_copy(self, listed: [Listed], old_number: Number, number: Number) -> Bool {
  any item in listed {
    item.external_id is some(id)
      and id.bytes == ticket_id(@setup.name, old_number)
      and item.number == number
  }
}

// A removed copy keeps its number.
fn Mover.earlier_copies(self, listed: [Listed]) -> Numbers {
  claim if succeeds {
    every old_number: Number, number: Number {
      if @lists_copy(listed, old_number, number) { result.get(old_number) == number }
    }
  }

  claim if succeeds {
    every old_number, number in result.new_by_old {
      @lists_copy(listed, old_number, number) or @earlier.tickets.get(old_number)?.number == number
    }
  }

  claim if succeeds {
    every old_number, _ in @earlier.tickets { result.get(old_number) is not none }
  }

  var known = @copies_in(listed)
  spec copies = known
  for old_number, moved in @earlier.tickets {
    invariant every other: Number {
      known.get(other)
        == if copies.get(other) is none and not _rest.has(other) {
          @earlier.tickets.get(other)?.number
        } else {
          copies.get(other)
        }
    }

    if known.get(old_number) is none { known.add(old_number, moved.number) }
  }

  known
}

fn Mover.copies_in(self, tickets: [Listed]) -> Numbers {
  claim if succeeds {
    every old_number: Number, number: Number {
      (result.get(old_number) == number) == @lists_copy(tickets, old_number, number)
    }
  }

  var known = Numbers.new()
  for at, listed in tickets {
    invariant every old_number: Number, number: Number {
      (known.get(old_number) == number) == @lists_copy(tickets[..at], old_number, number)
    }

    id = listed.external_id else continue
    old_number = external_id.old_number(@setup.name, id) else continue
    known.add(old_number, listed.number)
  }

  known
}

fn Mover.draft(self, ticket: plan.Ticket) -> NewTicket {
  NewTicket {
    external_id: external_id.of_ticket(@setup.name, ticket.old_number),
    title: ticket.title.draft(@setup.names),
    body: ticket.body.draft(@setup.names),
    status: ticket.status,
    author: ticket.author,
  }
}

fn Mover.note_draft(self, ticket: plan.Ticket, edit journal: Journal) {
  draft = Wording.draft(@setup.links, @setup.names)
  journal.note(ticket.old_number, :title, ticket.title, draft)
  journal.note(ticket.old_number, :body, ticket.body, draft)
}

pub data Findings {
  conflicts: List<Text> = [],  // what had to be left alone
  marks: Marks = Map(),        // in the texts that are unedited
  leftovers: Leftovers = Map(),
  skipped: Skipped = Set(),
}

// The comments that were refused in this run, each as its ticket's old number and its own.
pub type Skipped = Set<(Number, Number)>

// The references to list for each unedited comment, by its ticket's new number and its place there.
pub type Leftovers = Map<(Number, Place), List<Text>>

// Returns the tickets whose copies haven't been removed.
pub fn Mover.remaining(self, tickets: [plan.Ticket]) -> List<plan.Ticket> {
  claim every ticket in result { not @removed.has(ticket.old_number) }
  claim every ticket in tickets { @removed.has(ticket.old_number) or result.has(ticket) }

  tickets.filter(ticket => not @removed.has(ticket.old_number))
}

// Repairs each ticket's references, links it to its parent and copies its comments.
pub fn Mover.finish_tickets(
  self,
  tickets: [plan.Ticket],
  now: Wording,
  edit journal: Journal,
) -> Findings {
  // Each ticket is finished once, on its own copy, and no failure is passed over.
  claim before Mover.repair(_, ticket, number, wording, _) {
    tickets.get(Mover.repair.calls.size) == ticket
      and now.numbers.get(ticket.old_number) == number
      and identical(wording, now)
  }

  claim before Mover.copy_comments(_, ticket, number, wording, _) {
    tickets.get(Mover.copy_comments.calls.size) == ticket
      and now.numbers.get(ticket.old_number) == number
      and identical(wording, now)
  }

  claim if succeeds {
    Mover.repair.calls.size == tickets.size
      and Mover.copy_comments.calls.size == tickets.size
      and Mover.repair never failed
      and Mover.copy_comments never failed
  }

  // Just the comments that were skipped count as skipped.
  claim if succeeds {
    every pair: (Number, Number) {
      result.skipped.has(pair)
        == any Mover.copy_comments(_, _, _, _, _) returned part { part.skipped.has(pair) }
    }
  }

  var all = Findings {}
  for ticket in tickets {
    number = now.numbers.get(ticket.old_number) else panic("every ticket has been created")
    parts = [
      @repair(ticket, number, now, edit journal),
      @copy_comments(ticket, number, now, edit journal),
    ] catch e {
      fail Failure.stopped("can't finish old ticket {ticket.old_number}, now {number}: {e}")
    }

    for part in parts {
      for conflict in part.conflicts {
        all.conflicts.push("old ticket {ticket.old_number}, now {number}: {conflict}")
      }

      for place, marked in part.marks { all.marks[place] = marked }
      for comment, references in part.leftovers { all.leftovers[comment] = references }
      all.skipped.add_all(part.skipped)
    }
  }

  all
}

fn Mover.history(
  self,
  old_number: Number,
  number: Number,
  place: Place,
  journal: Journal,
) -> History {
  wordings =
    journal.wordings(old_number, place) else return :plain(@earlier.marks.get((number, place)))
  :noted(wordings)
}

fn Mover.past(self, ticket: plan.Ticket, number: Number, journal: Journal) -> repair.Past {
  // Only a removal keeps a parent link off.
  claim result.may_link
    or @earlier.had_parent(ticket.old_number)
    or ticket.old_parent is some(parent) and @removed.has(parent)

  is_parent_removed = ticket.old_parent is some(parent) and @removed.has(parent)
  repair.Past {
    may_link: not is_parent_removed and not @earlier.had_parent(ticket.old_number),
    title: @history(ticket.old_number, number, :title, journal),
    body: @history(ticket.old_number, number, :body, journal),
  }
}

// Returns how a copy stands, once it has been given what it needs.
fn repaired(ticket: plan.Ticket, number: Number, needs: repair.Needs, now: Wording) -> Findings {
  claim result.conflicts == needs.conflicts() and result.skipped.is_empty()

  var marks: Marks = Map()
  if ticket.title.has_mentions() and needs.title is not :conflict {
    marks[(number, :title)] = Set.of(ticket.title.unresolved(now.numbers))
  }

  if ticket.body.has_mentions() and needs.body is not :conflict {
    marks[(number, :body)] = Set.of(ticket.body.unresolved(now.numbers))
  }

  Findings { conflicts: needs.conflicts(), marks }
}

// Until a repair is confirmed, the copy may have the text from before it or the one from after.
fn note_attempt(ticket: plan.Ticket, needs: repair.Needs, now: Wording, edit journal: Journal) {
  if needs.title is :set(rewrite) {
    journal.note(ticket.old_number, :title, ticket.title, now, rewrite.replacing)
  }

  if needs.body is :set(rewrite) {
    journal.note(ticket.old_number, :body, ticket.body, now, rewrite.replacing)
  }
}

fn note_not_done(ticket: plan.Ticket, needs: repair.Needs, edit journal: Journal) {
  if needs.title is :set(rewrite) {
    journal.note(ticket.old_number, :title, ticket.title, rewrite.replacing)
  }

  if needs.body is :set(rewrite) {
    journal.note(ticket.old_number, :body, ticket.body, rewrite.replacing)
  }
}

fn Mover.note_repaired(
  self,
  ticket: plan.Ticket,
  needs: repair.Needs,
  now: Wording,
  edit journal: Journal,
) {
  if needs.title is not :conflict { @note_found(ticket, :title, ticket.title, now, edit journal) }
  if needs.body is not :conflict { @note_found(ticket, :body, ticket.body, now, edit journal) }
}

// Notes a copy's wording, unless it got that from somebody's edit, which a later change of settings
// mustn't undo. A new folder can't tell, and takes it that another folder sent it.
fn Mover.note_found(
  self,
  ticket: plan.Ticket,
  place: Place,
  text: Prose,
  found: Wording,
  edit journal: Journal,
) {
  was_sent = match journal.wordings(ticket.old_number, place) {
    some(wordings) => wordings.any(sent => text.rewritten(sent) == text.rewritten(found))
    none => @is_new_folder
  }

  if was_sent { journal.note(ticket.old_number, place, text, found) }
}

fn Mover.repair(
  self,
  ticket: plan.Ticket,
  number: Number,
  now: Wording,
  edit journal: Journal,
) -> Findings {
  spec on_entry = @past(ticket, number, old journal)

  // What's sent is what `repair` chose for this copy, from a reading made for that attempt.
  claim before Target.update(_, to, changes) {
    to == number
      and Target.ticket.calls.size == Target.update.calls.size + 1
      and last Target.ticket(_, asked) returned current
      and asked == number
      and changes == repair.of_ticket(ticket, current, now, on_entry).changes()
  }

  // A parent link is never sent again once it has been in place, or sent to a removed parent.
  claim before Target.update(_, _, changes) {
    changes.parent is none
      or (not @earlier.had_parent(ticket.old_number)
        and ticket.old_parent is some(parent)
        and not @removed.has(parent))
  }

  // Unless there's nothing to repair or link, what was chosen is confirmed, and what wasn't is
  // reported.
  claim if succeeds {
    not (repair.has_references(ticket.title, now, on_entry.title)
        or repair.has_references(ticket.body, now, on_entry.body)
        or ticket.new_parent(now.numbers) is not none)
      or (last Target.ticket(_, asked) returned current
        and asked == number
        and result.conflicts == repair.of_ticket(ticket, current, now, on_entry).conflicts()
        and (repair.of_ticket(ticket, current, now, on_entry).changes() == Changes {}
          or last Target.update returned :done))
  }

  claim if succeeds { result.skipped.is_empty() }

  // A repair is in the journal before it's sent.
  claim before once.update(_, _, changes, _) {
    last note_attempt(noted, chosen, used, _) returned _
      and noted == ticket
      and chosen.changes() == changes
      and identical(used, now)
  }

  // No repair is left in doubt, and no refusal is passed over.
  claim if succeeds {
    once.update never failed
      and every once.update(_, _, _, _) returned answer { answer is not :refused(_) }
  }

  past = @past(ticket, number, journal)
  has_references = repair.has_references(ticket.title, now, past.title)
    or repair.has_references(ticket.body, now, past.body)
  if not has_references and ticket.new_parent(now.numbers) is none { return Findings {} }

  // The copy is read afresh for each attempt, so that an edit during a wait isn't overwritten.
  var retries = api.retries(), limit = api.RateLimit.new()
  loop {
    invariant once.update never failed
      and every once.update(_, _, _, _) returned answer { answer is not :refused(_) }

    needs = repair.of_ticket(ticket, @new_tracker.ticket(number), now, past)

    // Without this step, the claim on what was confirmed takes the longer search.
    prove last Target.ticket(_, asked) returned current
      and asked == number
      and needs == repair.of_ticket(ticket, current, now, past)

    changes = needs.changes()
    if changes != Changes {} {
      limit.make_room()
      note_attempt(ticket, needs, now, edit journal)
      outcome = once.update(@new_tracker, number, changes, @setup.settle())
      if outcome is :refused(_) | :rate_limited(_) | :not_sent(_) {
        note_not_done(ticket, needs, edit journal)
      }

      if outcome is :refused(e) { fail e }
      if outcome is :rate_limited(e) {
        if not limit.wait(e.wait()) { fail e }
        continue
      }

      if outcome is :not_sent(e) | :in_doubt(e) {
        if e.wait() > api.max_wait or not retries.wait(e.wait()) { fail e }
        continue
      }
    }

    @note_repaired(ticket, needs, now, edit journal)
    return repaired(ticket, number, needs, now)
  }
}

spec fn Mover.has_copy(self, ticket: plan.Ticket, at: Int, copies: Map<Text, Text>) -> Bool {
  0 <= at < ticket.comments.size and any id, _ in copies {
    id.bytes == comment_id(@setup.name, ticket.old_number, ticket.comments[at].old_number)
  }
}

// Whether the comment at `first` is the one after the last that has a copy.
spec fn Mover.resumes_at(self, ticket: plan.Ticket, first: Int, copies: Map<Text, Text>) -> Bool {
  (first == 0 or @has_copy(ticket, first - 1, copies))
    and every at in first..ticket.comments.size { not @has_copy(ticket, at, copies) }
}

// Returns the ticket without the comments whose copies have been removed.
fn Mover.without_removed(self, ticket: plan.Ticket, copies: Map<Text, Text>) -> plan.Ticket {
  claim every comment in ticket.comments {
    @earlier.had_comment(ticket.old_number, comment.old_number) or result.comments.has(comment)
  }

  comments = ticket.comments.filter(comment => {
    not @earlier.had_comment(ticket.old_number, comment.old_number)
      or copies.has(external_id.of_comment(@setup.name, ticket.old_number, comment.old_number))
  })

  plan.Ticket { ..ticket, comments }
}

fn Mover.copy_comments(
  self,
  ticket: plan.Ticket,
  number: Number,
  now: Wording,
  edit journal: Journal,
) -> Findings {
  // It goes by what this copy has, and leaves out only what has been removed from it.
  claim before Mover.send_comments(_, kept, to, copies, wording, _) {
    to == number
      and identical(wording, now)
      and kept == @without_removed(ticket, copies)
      and any Target.comment_bodies(_, asked) returned listed {
        asked == number and identical(listed, copies)
      }
  }

  claim Mover.send_comments.calls.size <= 1
  claim if succeeds { ticket.comments.is_empty() or Mover.send_comments returned _ }

  // It passes on just what was skipped.
  claim if succeeds {
    if ticket.comments.is_empty() {
      result.skipped.is_empty()
    } else {
      last Mover.send_comments returned sent and identical(sent, result)
    }
  }

  // A comment that has been in place is never sent again.
  claim before once.create(_, creation, _) {
    any comment in ticket.comments {
      creation.external_id().bytes == comment_id(@setup.name, ticket.old_number, comment.old_number)
        and not @earlier.had_comment(ticket.old_number, comment.old_number)
    }
  }

  if ticket.comments.is_empty() { return Findings {} }
  copies = @new_tracker.comment_bodies(number)
  @send_comments(@without_removed(ticket, copies), number, copies, now, edit journal)
}

// Adds a comment whose copy has the wording `written`.
fn Findings.add_comment(
  edit self,
  number: Number,
  comment: plan.Comment,
  written: Wording,
  now: Wording,
) {
  place = (number, Place.comment(comment.old_number))
  if comment.body.has_mentions() {
    @marks[place] = Set.of(comment.body.unresolved(written.numbers))
  }

  references = comment.body.to_list(written, now)
  if not references.is_empty() { @leftovers[place] = references }
}

// This can't wait for the end of the run. If the run stopped after copying a later comment, no
// other would send this one, and the reason would never be seen.
fn name_skipped(old_ticket: Number, number: Number, comment: Number, refusal: Refusal) {
  io.print_error(
    "tracker-move: skipped: old ticket {old_ticket}, now {number}: comment {comment}: {refusal}"
  )
}

spec fn only_content_was_refused() -> Bool {
  every once.create(_, _, _) failed e {
    e is Refusal(refusal) and refusal.status is 400 | 413 | 422
  }
}

// Comments are sent once every number is known, since they can't be repaired. Each is confirmed or
// refused before the next is sent, which keeps their order. For the same reason, a rerun only tries
// a refused one again while no later one has a copy.
fn Mover.send_comments(
  self,
  ticket: plan.Ticket,
  number: Number,
  copies: Map<Text, Text>,
  now: Wording,
  edit journal: Journal,
) -> Findings {
  // Sending starts after the last comment that has a copy, and goes on one by one, in order. Each
  // is sent to its own ticket, rewritten once.
  claim before once.create(_, creation, _) {
    creation is :comment(to, new) and to == number and any at, comment in ticket.comments {
      new.external_id.bytes == comment_id(@setup.name, ticket.old_number, comment.old_number)
        and new.author == comment.author
        and new.body == comment.body.rewritten(now)
        and @resumes_at(ticket, at - once.create.calls.size, copies)
    }
  }

  // Each is in the journal first.
  claim before once.create(_, creation, _) {
    last Journal.note(_, _, _, text, used, _) returned _
      and creation is :comment(_, new)
      and new.body == text.rewritten(used)
  }

  // None is sent while an earlier one is in doubt, and none of them is left out.
  claim before once.create(_, _, _) { only_content_was_refused() }
  claim if succeeds {
    only_content_was_refused()
      and @resumes_at(ticket, ticket.comments.size - once.create.calls.size, copies)
  }

  // A 400, 413 or 422 is never what stops it.
  claim if fails { Journal.note failed _ or not only_content_was_refused() }

  // Each comment that's refused is named with its refusal, and counts as skipped. No other does.
  claim if succeeds {
    after once.create(_, creation, _) failed e {
      any name_skipped(old_ticket, to, comment, named) returned _ {
        creation.external_id().bytes == comment_id(@setup.name, old_ticket, comment)
          and old_ticket == ticket.old_number
          and to == number
          and (e is Refusal(refusal) and refusal == named)
          and result.skipped.has((old_ticket, comment))
      }
    }
  }

  claim if succeeds {
    every pair in result.skipped {
      any name_skipped(old_ticket, _, comment, _) returned _ { pair == (old_ticket, comment) }
    }
  }

  ids = ticket.comments.map(
    comment => external_id.of_comment(@setup.name, ticket.old_number, comment.old_number)
  )
  first = repair.first_to_send(ids.map(id => copies.has(id)))

  var findings = Findings {}
  for at, comment in ticket.comments {
    invariant only_content_was_refused() and once.create.calls.size == max(at - first, 0)

    if at >= first {
      journal.note(ticket.old_number, :comment(comment.old_number), comment.body, now)
      body = comment.body.rewritten(now)
      new = NewComment { external_id: ids[at], author: comment.author, body }
      _ = once.create(@new_tracker, Creation.comment(number, new), @setup.settle()) catch e {
        if e is Refusal(refusal) and target.blames_content(refusal.status) {
          name_skipped(ticket.old_number, number, comment.old_number, refusal)
          findings.skipped.add((ticket.old_number, comment.old_number))
          continue
        }

        fail error.other("comment {comment.old_number}: {e}")
      }

      findings.add_comment(number, comment, now, now)
    } else if copies.get(ids[at]) is some(current) {
      place = Place.comment(comment.old_number)
      history = @history(ticket.old_number, number, place, journal)
      if not repair.has_references(comment.body, now, history) { continue }
      if repair.comment_wording(comment.body, current, now, history) is some(written) {
        @note_found(ticket, place, comment.body, written, edit journal)
        findings.add_comment(number, comment, written, now)
      } else {
        findings.conflicts.push("comment {comment.old_number} has changed, so check its mentions")
      }
    }
  }

  findings
}
