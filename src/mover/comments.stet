// Copies a ticket's comments. They're sent once every number is known, since they can't be
// repaired.
part of mover

// What became of one ticket's comments. Here each goes by its old number alone.
type CopiedComments { checked: CheckedComments = CheckedComments {}, skipped: Set<Number> = Set() }

type CheckedComments { conflicts: List<Text> = [], leftovers: Map<Number, List<Text>> = Map() }

fn Mover.copy_comments(
  self,
  ticket: plan.Ticket,
  number: Number,
  now: Wording,
  edit histories: Histories,
) -> CopiedComments {
  // It goes by what this copy has, and leaves out only what has been removed from it.
  claim before Mover.send_comments(_, kept, to, copies, wording, _) {
    to == number
      and identical(wording, now)
      and kept == @without_removed(ticket, copies)
      and any Target.comment_bodies(_, asked) returned listed {
        asked == number and identical(listed, copies)
      }
  }

  claim Mover.send_comments.calls.size <= 1
  claim if succeeds { ticket.comments.is_empty() or Mover.send_comments returned _ }

  // It passes on just what was skipped.
  claim if succeeds {
    if ticket.comments.is_empty() {
      result.skipped.is_empty()
    } else {
      last Mover.send_comments returned sent and identical(sent, result.skipped)
    }
  }

  // Checking the earlier copies only stops it if the journal can't be written.
  claim if fails {
    Target.comment_bodies failed _ or Histories.note failed _ or Mover.send_comments failed _
  }

  // A comment that has been in place is never sent again.
  claim before once.create(_, creation, _) {
    any comment in ticket.comments {
      creation.external_id().bytes == comment_id(@setup.name, ticket.old_number, comment.old_number)
        and not @earlier.had_comment(ticket.old_number, comment.old_number)
    }
  }

  if ticket.comments.is_empty() { return CopiedComments {} }
  copies = @new_tracker.comment_bodies(number)
  checked = @check_comments(ticket, number, copies, now, edit histories)
  skipped = @send_comments(@without_removed(ticket, copies), number, copies, now, edit histories)
  CopiedComments { checked, skipped }
}

fn Mover.id_of(self, ticket: plan.Ticket, comment: plan.Comment) -> Text {
  external_id.of_comment(@setup.name, ticket.old_number, comment.old_number)
}

// ## Those that have copies

// A copy can't be brought up to date, so this only finds out what to list or report.
fn Mover.check_comments(
  self,
  ticket: plan.Ticket,
  number: Number,
  copies: Map<Text, Text>,
  now: Wording,
  edit histories: Histories,
) -> CheckedComments {
  var checked = CheckedComments {}
  for comment in ticket.comments {
    current = copies.get(@id_of(ticket, comment)) else continue
    passage = Passage.of_comment(ticket.old_number, comment)
    history = histories.get(passage, number)
    if not repair.has_references(comment.body, now, history) { continue }
    written = repair.comment_wording(comment.body, current, now, history) else {
      checked.conflicts.push("comment {comment.old_number} has changed, so check its mentions")
      continue
    }

    histories.confirm(passage, number, written)
    references = comment.body.to_list(written, now)
    if not references.is_empty() { checked.leftovers[comment.old_number] = references }
  }

  checked
}

// ## Those that are still to be sent

// Returns the ticket without the comments whose copies have been removed.
fn Mover.without_removed(self, ticket: plan.Ticket, copies: Map<Text, Text>) -> plan.Ticket {
  claim every comment in ticket.comments {
    @earlier.had_comment(ticket.old_number, comment.old_number) or result.comments.has(comment)
  }

  comments = ticket.comments.filter(comment => {
    not @earlier.had_comment(ticket.old_number, comment.old_number)
      or copies.has(@id_of(ticket, comment))
  })

  plan.Ticket { ..ticket, comments }
}

spec fn Mover.has_copy(self, ticket: plan.Ticket, at: Int, copies: Map<Text, Text>) -> Bool {
  0 <= at < ticket.comments.size and any id, _ in copies {
    id.bytes == comment_id(@setup.name, ticket.old_number, ticket.comments[at].old_number)
  }
}

// Whether the comment at `first` is the one after the last that has a copy.
spec fn Mover.resumes_at(self, ticket: plan.Ticket, first: Int, copies: Map<Text, Text>) -> Bool {
  (first == 0 or @has_copy(ticket, first - 1, copies))
    and every at in first..ticket.comments.size { not @has_copy(ticket, at, copies) }
}

spec fn only_content_was_refused() -> Bool {
  every once.create(_, _, _) failed e {
    e is Refusal(refusal) and refusal.status is 400 | 413 | 422
  }
}

// Returns the old numbers of those that were refused. Each is confirmed or refused before the next
// is sent, which keeps their order. For the same reason, a rerun only tries a refused one again
// while no later one has a copy.
fn Mover.send_comments(
  self,
  ticket: plan.Ticket,
  number: Number,
  copies: Map<Text, Text>,
  now: Wording,
  edit histories: Histories,
) -> Set<Number> {
  // Sending starts after the last comment that has a copy, and goes on one by one, in order. Each
  // is sent to its own ticket, rewritten once.
  claim before once.create(_, creation, _) {
    creation is :comment(to, new) and to == number and any at, comment in ticket.comments {
      new.external_id.bytes == comment_id(@setup.name, ticket.old_number, comment.old_number)
        and new.author == comment.author
        and new.body == comment.body.rewritten(now)
        and @resumes_at(ticket, at - once.create.calls.size, copies)
    }
  }

  // Each is in the journal first.
  claim before once.create(_, creation, _) {
    last Histories.note(_, noted, used, _) returned _
      and creation is :comment(_, new)
      and new.body == noted.text.rewritten(used)
  }

  // None is sent while an earlier one is in doubt, and none of them is left out.
  claim before once.create(_, _, _) { only_content_was_refused() }
  claim if succeeds {
    only_content_was_refused()
      and @resumes_at(ticket, ticket.comments.size - once.create.calls.size, copies)
  }

  // A 400, 413 or 422 is never what stops it.
  claim if fails { Histories.note failed _ or not only_content_was_refused() }

  // Each comment that's refused is named with its refusal, and counts as skipped. No other does.
  claim if succeeds {
    after once.create(_, creation, _) failed e {
      any name_skipped(old_ticket, to, comment, named) returned _ {
        creation.external_id().bytes == comment_id(@setup.name, old_ticket, comment)
          and old_ticket == ticket.old_number
          and to == number
          and (e is Refusal(refusal) and refusal == named)
          and result.has(comment)
      }
    }
  }

  claim if succeeds {
    every skipped in result {
      any name_skipped(old_ticket, _, comment, _) returned _ {
        old_ticket == ticket.old_number and comment == skipped
      }
    }
  }

  ids = ticket.comments.map(comment => @id_of(ticket, comment))
  first = repair.first_to_send(ids.map(id => copies.has(id)))

  var skipped = Set<Number>()
  for at in first..ticket.comments.size {
    invariant only_content_was_refused() and once.create.calls.size == at - first

    comment = ticket.comments[at]
    passage = Passage.of_comment(ticket.old_number, comment)
    histories.note(passage, now)
    body = comment.body.rewritten(now)
    new = NewComment { external_id: ids[at], author: comment.author, body }
    _ = once.create(@new_tracker, Creation.comment(number, new), @setup.settle()) catch e {
      if e is Refusal(refusal) and target.blames_content(refusal.status) {
        name_skipped(ticket.old_number, number, comment.old_number, refusal)
        skipped.add(comment.old_number)
        continue
      }

      fail error.other("comment {comment.old_number}: {e}")
    }

    histories.confirm_noted(passage, number, now)
  }

  skipped
}

// This can't wait for the end of the run. If the run stopped after copying a later comment, no
// other would send this one, and the reason would never be seen.
fn name_skipped(old_ticket: Number, number: Number, comment: Number, refusal: Refusal) {
  io.print_error(
    "tracker-move: skipped: old ticket {old_ticket}, now {number}: comment {comment}: {refusal}"
  )
}
