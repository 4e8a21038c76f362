// The tables that a finished move leaves in its folder, as CSV. No cell needs quoting, since each
// is a number or a word of our own.
import ./numbers { Number, Numbers }
import ./plan
import ./prose { Prose }

pub fn numbers_table(known: Numbers) -> Text {
  var csv = "old,new\n"
  for old_number in known.new_by_old.keys().sorted() {
    csv.add("{old_number},{known.new_by_old[old_number]}\n")
  }

  csv
}

// `reference` is the old number that `place`, in the ticket, refers to.
pub data Unresolved { old_ticket: Number, place: Text, reference: Text }

spec fn lists(rows: [Unresolved], old_ticket: Number, place: [u8], reference: [u8]) -> Bool {
  any row in rows {
    row.old_ticket == old_ticket and row.place.bytes == place and row.reference.bytes == reference
  }
}

// Lists a reference once for each place that makes it.
pub fn unresolved(tickets: [plan.Ticket], known: Numbers) -> List<Unresolved> {
  // No reference with an unknown target is left out.
  claim every ticket in tickets {
    (if ticket.old_parent is some(parent) and not known.new_by_old.has(parent) {
      lists(result, ticket.old_number, "parent", signed_decimal(parent))
    })
      and (every digits in ticket.title.unknown(known) {
        lists(result, ticket.old_number, "title", digits)
      })
      and (every digits in ticket.body.unknown(known) {
        lists(result, ticket.old_number, "body", digits)
      })
      and every comment in ticket.comments {
        every digits in comment.body.unknown(known) {
          lists(
            result,
            ticket.old_number,
            "comment ".bytes + signed_decimal(comment.old_number),
            digits,
          )
        }
      }
  }

  var rows = List<Unresolved>()
  for ticket in tickets {
    if ticket.old_parent is some(parent) and ticket.new_parent(known) is none {
      rows.push(Unresolved {
        old_ticket: ticket.old_number,
        place: "parent",
        reference: "{parent}",
      })
    }

    rows.append(unresolved_in(ticket.title, ticket.old_number, "title", known))
    rows.append(unresolved_in(ticket.body, ticket.old_number, "body", known))
    for comment in ticket.comments {
      place = "comment {comment.old_number}"
      rows.append(unresolved_in(comment.body, ticket.old_number, place, known))
    }
  }

  rows
}

fn unresolved_in(text: Prose, old_ticket: Number, place: Str, known: Numbers) -> List<Unresolved> {
  claim every digits in text.unknown(known) { lists(result, old_ticket, place, digits) }

  Set.of(text.unresolved(known))
    .keys()
    .map(reference => Unresolved { old_ticket, place, reference })
}

pub fn unresolved_table(rows: [Unresolved], known: Numbers) -> Text {
  var csv = "old_ticket,new_ticket,place,reference\n"
  for row in rows {
    csv.add("{row.old_ticket},{known.new_by_old[row.old_ticket]},{row.place},{row.reference}\n")
  }

  csv
}
