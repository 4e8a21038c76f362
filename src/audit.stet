// The last look at the new tracker. A run never sends anything twice to a tracker that keeps its
// promises, but one that acts late or loses an external id can only be caught afterward.
import ./external_id
import ./failure { Failure }
import ./numbers { Number, Numbers }
import ./plan
import ./repair
import ./target { Listed, Target }

const would_repeat = "isn't listed with its external id, so another run would copy it again"

// Describes each ticket and comment that doesn't have exactly one copy. `name` is the old
// tracker's.
pub fn problems(tracker: Target, name: Str, tickets: [plan.Ticket], known: Numbers) -> List<Text> {
  copies = numbers_by_id(tracker.tickets()) catch e {
    fail Failure.stopped("can't check the new tickets: {e}")
  }

  var found = List<Text>()
  for ticket in tickets {
    number = known.get(ticket.old_number) else panic("every ticket has been created")
    subject = "old ticket {ticket.old_number}, now {number}"
    listed = copies.get(external_id.of_ticket(name, ticket.old_number))?.keys() else []
    for other in listed {
      if other != number {
        found.push("{subject}: ticket {other} is a second copy, so remove it")
      }
    }

    if not listed.has(number) {
      found.push("{subject}: it {would_repeat}")
      continue
    }

    parts = comment_problems(tracker, name, ticket, number) catch e {
      fail Failure.stopped("can't check the comments on {subject}: {e}")
    }

    for part in parts { found.push("{subject}: {part}") }
  }

  found
}

fn comment_problems(tracker: Target, name: Str, ticket: plan.Ticket, number: Number) -> List<Text> {
  if ticket.comments.is_empty() { return [] }
  copies = numbers_by_id(tracker.comments(number))
  counts = ticket.comments.map(comment => {
    copies.get(external_id.of_comment(name, ticket.old_number, comment.old_number))?.size else 0
  })

  first_to_send = repair.first_to_send(counts.map(count => count > 0))
  var found = List<Text>()
  for at, comment in ticket.comments {
    problem = match counts[at] {
      1 => continue
      0 if at < first_to_send => "is missing, and adding it would break the order"
      0 => "{would_repeat}"
      else => "has {counts[at]} copies, so keep just one"
    }

    found.push("comment {comment.old_number} {problem}")
  }

  found
}

// Pages that shift while they're read can list one copy twice, so each number counts once.
fn numbers_by_id(listed: [Listed]) -> Map<Text, Set<Number>> {
  var numbers = Map<Text, Set<Number>>()
  for item in listed {
    if item.external_id is some(id) { _ = numbers.get_or_insert(id, Set()).add(item.number) }
  }

  numbers
}

test "a copy that's listed twice is one copy" {
  listed = [3, 5, 3].map(number => Listed { number, external_id: "acme:1" })
  expect numbers_by_id(listed)["acme:1"].keys() == [3, 5]
}
