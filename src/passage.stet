// One of the old tracker's texts, with where it is, so that code can treat all kinds alike.
import ./numbers { Number }
import ./plan
import ./prose { Prose }
import ./record { Place }

pub data Passage { old_ticket: Number, place: Place, text: read Prose }

pub fn Passage.title_and_body(ticket: plan.Ticket) -> [Passage; 2] {
  [
    Passage { old_ticket: ticket.old_number, place: :title, text: ticket.title },
    Passage { old_ticket: ticket.old_number, place: :body, text: ticket.body },
  ]
}

pub fn Passage.of_comment(old_ticket: Number, comment: plan.Comment) -> Passage {
  Passage { old_ticket, place: :comment(comment.old_number), text: comment.body }
}
