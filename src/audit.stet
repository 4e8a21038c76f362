// The last look at the new tracker. A run never sends anything twice to a tracker that keeps its
// promises, but one that acts late or loses an external id can only be caught afterward. This is
// also where removals are reported, and where the record learns what's in place.
import ./external_id
import ./failure { Failure }
import ./mover { Mover, Skipped }
import ./numbers { Number, Numbers }
import ./plan
import ./record { Moved }
import ./repair
import ./target { Listed }

const would_repeat = "isn't listed with its external id, so another run would copy it again"

pub data Audit { problems: List<Text> = [], in_place: Map<Number, Moved> = Map() }

// Describes each ticket and comment that doesn't have exactly one copy, and each parent link that
// a removal keeps off. That includes recorded ones that the old tracker no longer has. It leaves
// out the comments that this run `skipped`, which have been named already.
pub fn check(move: Mover, tickets: [plan.Ticket], known: Numbers, skipped: Skipped) -> Audit {
  copies = numbers_by_id(move.new_tracker.tickets()) catch e {
    fail Failure.stopped("can't check the new tickets: {e}")
  }

  places = Map.of_pairs(List.filled_by(tickets.size, at => (tickets[at].old_number, at)))
  var audit = Audit {}
  for old_number in known.new_by_old.keys().sorted() {
    number = known.new_by_old[old_number]
    subject = "old ticket {old_number}, now {number}"
    listed = copies.get(external_id.of_ticket(move.setup.name, old_number))?.keys() else []
    for other in listed {
      if other != number {
        audit.problems.push("{subject}: ticket {other} is a second copy, so remove it")
      }
    }

    if not listed.has(number) {
      problem = if move.earlier.tickets.has(old_number) { "has been removed" } else { would_repeat }
      audit.problems.push("{subject}: it {problem}")
      continue
    }

    var one = CopyAudit { move, old_number, found: Moved { number } }
    original = if places.get(old_number) is some(at) { tickets.get(at) } else { none }
    one.check_parent(original?.old_parent, known) catch e {
      fail Failure.stopped("can't check the parent of {subject}: {e}")
    }

    comments = original?.comments.map(comment => comment.old_number) else []
    one.check_comments(comments, skipped) catch e {
      fail Failure.stopped("can't check the comments on {subject}: {e}")
    }

    for problem in one.problems { audit.problems.push("{subject}: {problem}") }
    audit.in_place[old_number] = one.found
  }

  audit
}

// The audit of one ticket's copy.
type CopyAudit { move: read Mover, old_number: Number, found: Moved, problems: List<Text> = [] }

fn CopyAudit.check_parent(edit self, old_parent: Number?, known: Numbers) {
  wanted = if old_parent is some(parent) { known.get(parent) } else { none }
  had_parent = @move.earlier.had_parent(@old_number)
  if wanted is none and not had_parent { return }

  if @move.new_tracker.ticket(@found.number).parent is some(current) {
    @found.has_parent = current == wanted
  } else if had_parent {
    @problems.push("its parent link has been removed")
  } else if old_parent is some(parent) and @move.removed.has(parent) {
    @problems.push("it has no parent, since {known.new_by_old[parent]} has been removed")
  }
}

spec fn CopyAudit.accounts_for(self, comment: Number, skipped: Skipped) -> Bool {
  @found.comments.has(comment)
    or skipped.has((@old_number, comment))
    or any problem in @problems { problem.bytes.starts_with("comment {comment} ".bytes) }
}

// `originals` are the numbers of the ticket's comments in the old tracker.
fn CopyAudit.check_comments(edit self, originals: [Number], skipped: Skipped) {
  // Each comment was found to have a copy, was skipped or is named.
  claim if succeeds {
    every comment in originals { @accounts_for(comment, skipped) }
  }

  recorded = @move.earlier.tickets.get(@old_number)?.comments.keys() else []
  comments = Set.of(originals + recorded).keys()
  if comments.is_empty() { return }

  copies = numbers_by_id(@move.new_tracker.comments(@found.number))
  counts = comments.map(comment => {
    copies.get(external_id.of_comment(@move.setup.name, @old_number, comment))?.size else 0
  })

  first_to_send = repair.first_to_send(counts[..originals.size].map(count => count > 0))
  for at, comment in comments {
    invariant every done in comments[..at] { @accounts_for(done, skipped) }

    if counts[at] > 0 { @found.comments.add(comment) }
    problem = match counts[at] {
      1 => continue
      0 if skipped.has((@old_number, comment)) => continue
      0 if @move.earlier.had_comment(@old_number, comment) => "has been removed"
      0 if at < first_to_send => "is missing, and adding it would break the order"
      0 => "{would_repeat}"
      else => "has {counts[at]} copies, so keep just one"
    }

    @problems.push("comment {comment} {problem}")
  }
}

// Pages that shift while they're read can list one copy twice, so each number counts once.
fn numbers_by_id(listed: [Listed]) -> Map<Text, Set<Number>> {
  var numbers = Map<Text, Set<Number>>()
  for item in listed {
    if item.external_id is some(id) { _ = numbers.get_or_insert(id, Set()).add(item.number) }
  }

  numbers
}

test "a copy that's listed twice is one copy" {
  listed = [3, 5, 3].map(number => Listed { number, external_id: "acme:1" })
  expect numbers_by_id(listed)["acme:1"].keys() == [3, 5]
}
