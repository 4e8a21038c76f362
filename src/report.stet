// The tables that a finished move leaves in its folder, as CSV.
import csv { add_exact_row }
import ./mover { Leftovers }
import ./numbers { Number, Numbers }
import ./plan
import ./record { Place }
import ./wording { Wording }

pub fn numbers_table(known: Numbers) -> Text {
  var csv = "old,new\n"
  for old_number in known.new_by_old.keys().sorted() {
    csv.add("{old_number},{known.new_by_old[old_number]}\n")
  }

  csv
}

// What makes a reference in a ticket.
pub type Referrer = parent | text(Place)

fn Referrer.label(self) -> Text {
  claim result.bytes == match self {
    :parent => "parent".bytes
    :text(:title) => "title".bytes
    :text(:body) => "body".bytes
    :text(:comment(number)) => "comment ".bytes + signed_decimal(number)
  }

  match self {
    :parent => "parent"
    :text(:title) => "title"
    :text(:body) => "body"
    :text(:comment(number)) => "comment {number}"
  }
}

// `reference` is an old number, an address or an @name.
pub data Unresolved { old_ticket: Number, referrer: Referrer, reference: Text }

spec fn lists(rows: [Unresolved], old_ticket: Number, referrer: Referrer, reference: [u8]) -> Bool {
  any row in rows {
    row.old_ticket == old_ticket and row.referrer == referrer and row.reference.bytes == reference
  }
}

// Lists a reference once for each place that makes it. A comment can't be edited, so what's out of
// date in one stays unresolved even once it has a target.
pub fn unresolved(tickets: [plan.Ticket], now: Wording, leftovers: Leftovers) -> List<Unresolved> {
  // No reference with an unknown target is left out.
  claim every ticket in tickets {
    (if ticket.old_parent is some(parent) and not now.numbers.new_by_old.has(parent) {
      lists(result, ticket.old_number, :parent, signed_decimal(parent))
    })
      and (every reference in ticket.title.to_list(now, now) {
        lists(result, ticket.old_number, :text(:title), reference)
      })
      and (every reference in ticket.body.to_list(now, now) {
        lists(result, ticket.old_number, :text(:body), reference)
      })
      and every comment in ticket.comments {
        every reference in comment.body.to_list(now, now) {
          lists(result, ticket.old_number, :text(:comment(comment.old_number)), reference)
        }
      }
  }

  // Nor is one that was found to be out of date in a comment.
  claim every ticket in tickets {
    every comment in ticket.comments {
      every reference in left_in(ticket, comment, leftovers) {
        lists(result, ticket.old_number, :text(:comment(comment.old_number)), reference)
      }
    }
  }

  var rows = List<Unresolved>()
  for ticket in tickets {
    if ticket.old_parent is some(parent) and ticket.new_parent(now.numbers) is none {
      rows.push(Unresolved {
        old_ticket: ticket.old_number,
        referrer: :parent,
        reference: "{parent}",
      })
    }

    rows.append(rows_for(ticket.title.to_list(now, now), ticket.old_number, :title))
    rows.append(rows_for(ticket.body.to_list(now, now), ticket.old_number, :body))
    for comment in ticket.comments {
      references = left_in(ticket, comment, leftovers) + comment.body.to_list(now, now)
      rows.append(rows_for(references, ticket.old_number, :comment(comment.old_number)))
    }
  }

  rows
}

fn left_in(ticket: plan.Ticket, comment: plan.Comment, leftovers: Leftovers) -> List<Text> {
  leftovers.get((ticket.old_number, comment.old_number)) else []
}

fn rows_for(references: [Text], old_ticket: Number, place: Place) -> List<Unresolved> {
  claim every reference in references { lists(result, old_ticket, :text(place), reference) }

  referrer = Referrer.text(place)
  Set.of(references).keys().map(reference => Unresolved { old_ticket, referrer, reference })
}

pub fn unresolved_table(rows: [Unresolved], known: Numbers) -> Text {
  var csv = "old_ticket,new_ticket,place,reference\n"
  for row in rows {
    cells: List<Text> = [
      "{row.old_ticket}",
      "{known.new_by_old[row.old_ticket]}",
      row.referrer.label(),
      row.reference,
    ]
    add_exact_row(edit csv, cells, ',', :lf)
  }

  csv
}
