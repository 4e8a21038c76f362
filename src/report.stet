// The tables that a finished move leaves in its folder, as CSV.
import csv { add_exact_row }
import ./mover { Leftovers }
import ./numbers { Number, Numbers }
import ./plan
import ./wording { Wording }

pub fn numbers_table(known: Numbers) -> Text {
  var csv = "old,new\n"
  for old_number in known.new_by_old.keys().sorted() {
    csv.add("{old_number},{known.new_by_old[old_number]}\n")
  }

  csv
}

// `reference` is the old number, address or @name that `place`, in the ticket, has.
pub data Unresolved { old_ticket: Number, place: Text, reference: Text }

spec fn lists(rows: [Unresolved], old_ticket: Number, place: [u8], reference: [u8]) -> Bool {
  any row in rows {
    row.old_ticket == old_ticket and row.place.bytes == place and row.reference.bytes == reference
  }
}

// Lists a reference once for each place that makes it. A comment can't be edited, so what's out of
// date in one stays unresolved even once it has a target.
pub fn unresolved(tickets: [plan.Ticket], now: Wording, leftovers: Leftovers) -> List<Unresolved> {
  // No reference with an unknown target is left out.
  claim every ticket in tickets {
    (if ticket.old_parent is some(parent) and not now.numbers.new_by_old.has(parent) {
      lists(result, ticket.old_number, "parent", signed_decimal(parent))
    })
      and (every reference in ticket.title.to_list(now, now) {
        lists(result, ticket.old_number, "title", reference)
      })
      and (every reference in ticket.body.to_list(now, now) {
        lists(result, ticket.old_number, "body", reference)
      })
      and every comment in ticket.comments {
        every reference in comment.body.to_list(now, now) {
          lists(
            result,
            ticket.old_number,
            "comment ".bytes + signed_decimal(comment.old_number),
            reference,
          )
        }
      }
  }

  // Nor is one that was found to be out of date in a comment.
  claim every ticket in tickets {
    every comment in ticket.comments {
      every reference in left_in(ticket, comment, now, leftovers) {
        lists(
          result,
          ticket.old_number,
          "comment ".bytes + signed_decimal(comment.old_number),
          reference,
        )
      }
    }
  }

  var rows = List<Unresolved>()
  for ticket in tickets {
    if ticket.old_parent is some(parent) and ticket.new_parent(now.numbers) is none {
      rows.push(Unresolved {
        old_ticket: ticket.old_number,
        place: "parent",
        reference: "{parent}",
      })
    }

    rows.append(rows_for(ticket.title.to_list(now, now), ticket.old_number, "title"))
    rows.append(rows_for(ticket.body.to_list(now, now), ticket.old_number, "body"))
    for comment in ticket.comments {
      references = left_in(ticket, comment, now, leftovers) + comment.body.to_list(now, now)
      rows.append(rows_for(references, ticket.old_number, "comment {comment.old_number}"))
    }
  }

  rows
}

fn left_in(
  ticket: plan.Ticket,
  comment: plan.Comment,
  now: Wording,
  leftovers: Leftovers,
) -> List<Text> {
  number = now.numbers.get(ticket.old_number) else return []
  leftovers.get((number, :comment(comment.old_number))) else []
}

fn rows_for(references: [Text], old_ticket: Number, place: Str) -> List<Unresolved> {
  claim every reference in references { lists(result, old_ticket, place, reference) }

  Set.of(references).keys().map(reference => Unresolved { old_ticket, place, reference })
}

pub fn unresolved_table(rows: [Unresolved], known: Numbers) -> Text {
  var csv = "old_ticket,new_ticket,place,reference\n"
  for row in rows {
    cells: List<Text> = [
      "{row.old_ticket}",
      "{known.new_by_old[row.old_ticket]}",
      row.place,
      row.reference,
    ]
    add_exact_row(edit csv, cells, ',', :lf)
  }

  csv
}
