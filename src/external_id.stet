// The ids that tie each copy to its original, such as "acme:12" for ticket 12 of the tracker that
// the team calls acme.
import ./numbers { Number }

pub fn of_ticket(tracker: Str, number: Number) -> Text { "{tracker}:{number}" }

pub fn of_comment(tracker: Str, ticket: Number, comment: Number) -> Text {
  "{of_ticket(tracker, ticket)}/{comment}"
}

// Returns the old number, if the id is that of one of this tracker's tickets.
pub fn old_number(tracker: Str, id: Str) -> Number? {
  number = try Number.of(try (try id.cut_last(':').1).to_int())
  if id == of_ticket(tracker, number) { number } else { none }
}

test "an id reads back, and only for its own tracker" (tracker: Text, other: Text, number: Number) {
  id = of_ticket(tracker, number)
  expect old_number(tracker, id) == number
  expect other == tracker or old_number(other, id) is none
}

test "an id that something else wrote isn't ours" {
  expect old_number("acme", each("", "acme", "acme:0", "acme:+1", "acme:01", "acme:1:2")) is none
}
