// The tables that a finished move leaves in its folder, as CSV. No cell needs quoting, since each
// is a number or a word of our own.
import ./numbers { Number, Numbers }
import ./plan
import ./record { Marks }

pub fn numbers_table(known: Numbers) -> Text {
  var csv = "old,new\n"
  for old_number in known.new_by_old.keys().sorted() {
    csv.add("{old_number},{known.new_by_old[old_number]}\n")
  }

  csv
}

// `reference` is the old number that `place`, in the ticket, refers to.
pub data Unresolved { old_ticket: Number, place: Text, reference: Text }

spec fn lists(rows: [Unresolved], old_ticket: Number, place: [u8], reference: [u8]) -> Bool {
  any row in rows {
    row.old_ticket == old_ticket and row.place.bytes == place and row.reference.bytes == reference
  }
}

// Lists a reference once for each place that makes it. A comment can't be edited, so what's marked
// in one stays unresolved even once it has a target.
pub fn unresolved(tickets: [plan.Ticket], known: Numbers, marks: Marks) -> List<Unresolved> {
  // No reference with an unknown target is left out.
  claim every ticket in tickets {
    (if ticket.old_parent is some(parent) and not known.new_by_old.has(parent) {
      lists(result, ticket.old_number, "parent", signed_decimal(parent))
    })
      and (every digits in ticket.title.unknown(known) {
        lists(result, ticket.old_number, "title", digits)
      })
      and (every digits in ticket.body.unknown(known) {
        lists(result, ticket.old_number, "body", digits)
      })
      and every comment in ticket.comments {
        every digits in comment.body.unknown(known) {
          lists(
            result,
            ticket.old_number,
            "comment ".bytes + signed_decimal(comment.old_number),
            digits,
          )
        }
      }
  }

  // Nor is a mark that was found in a comment.
  claim every ticket in tickets {
    every comment in ticket.comments {
      every digits in marked(ticket, comment, known, marks) {
        lists(
          result,
          ticket.old_number,
          "comment ".bytes + signed_decimal(comment.old_number),
          digits,
        )
      }
    }
  }

  var rows = List<Unresolved>()
  for ticket in tickets {
    if ticket.old_parent is some(parent) and ticket.new_parent(known) is none {
      rows.push(Unresolved {
        old_ticket: ticket.old_number,
        place: "parent",
        reference: "{parent}",
      })
    }

    rows.append(rows_for(ticket.title.unresolved(known), ticket.old_number, "title"))
    rows.append(rows_for(ticket.body.unresolved(known), ticket.old_number, "body"))
    for comment in ticket.comments {
      references = marked(ticket, comment, known, marks) + comment.body.unresolved(known)
      rows.append(rows_for(references, ticket.old_number, "comment {comment.old_number}"))
    }
  }

  rows
}

fn marked(ticket: plan.Ticket, comment: plan.Comment, known: Numbers, marks: Marks) -> List<Text> {
  number = known.get(ticket.old_number) else return []
  marks.get((number, :comment(comment.old_number)))?.keys() else []
}

fn rows_for(references: [Text], old_ticket: Number, place: Str) -> List<Unresolved> {
  claim every digits in references { lists(result, old_ticket, place, digits) }

  Set.of(references).keys().map(reference => Unresolved { old_ticket, place, reference })
}

pub fn unresolved_table(rows: [Unresolved], known: Numbers) -> Text {
  var csv = "old_ticket,new_ticket,place,reference\n"
  for row in rows {
    csv.add("{row.old_ticket},{known.new_by_old[row.old_ticket]},{row.place},{row.reference}\n")
  }

  csv
}
