// The ids that tie each copy to its original, such as "acme:12" for ticket 12 of the tracker that
// the team calls acme.
import ./numbers { Number }

// The form that API.md gives. It can never change, since earlier runs' copies are known by it.
pub spec fn ticket_id(tracker: Str, number: Int) -> [u8] {
  tracker.bytes + [':'] + signed_decimal(number)
}

pub spec fn comment_id(tracker: Str, ticket: Int, comment: Int) -> [u8] {
  ticket_id(tracker, ticket) + ['/'] + signed_decimal(comment)
}

pub fn of_ticket(tracker: Str, number: Number) -> Text {
  claim result.bytes == ticket_id(tracker, number)

  "{tracker}:{number}"
}

pub fn of_comment(tracker: Str, ticket: Number, comment: Number) -> Text {
  claim result.bytes == comment_id(tracker, ticket, comment)

  "{of_ticket(tracker, ticket)}/{comment}"
}

// No two tickets share an id, and nor do two comments on a ticket.
pub proof fn ids_differ(tracker: Str, a: Number, b: Number) {
  claim if ticket_id(tracker, a) == ticket_id(tracker, b) { a == b }
  claim every ticket: Number {
    if comment_id(tracker, ticket, a) == comment_id(tracker, ticket, b) { a == b }
  }
}

// Returns the old number, if the id is that of one of this tracker's tickets.
pub fn old_number(tracker: Str, id: Str) -> Number? {
  // Every ticket's id is recognized, and nothing else is.
  claim every number: Number {
    (result == number) == (id.bytes == ticket_id(tracker, number))
  }

  number = try Number.of(try (try id.cut_last(':').1).to_int())
  if id == of_ticket(tracker, number) { number } else { none }
}

test "an id reads back, and only for its own tracker" (tracker: Text, other: Text, number: Number) {
  id = of_ticket(tracker, number)
  expect old_number(tracker, id) == number
  expect other == tracker or old_number(other, id) is none
}

test "an id that something else wrote isn't ours" {
  expect old_number("acme", each("", "acme", "acme:0", "acme:+1", "acme:01", "acme:1:2")) is none
}
