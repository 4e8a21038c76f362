// The old tracker, which is only ever read.
import json { Json }
import web
import ./api
import ./failure { Failure }
import ./numbers { Number }

pub type Source { client: web.Client }

pub fn Source.from_env() -> Source {
  Source { client: api.patient(web.from_env(url: "SOURCE_URL", bearer: "SOURCE_TOKEN")) }
}

pub data Ticket is Json {
  number: Number,
  title: Text,
  body: Text?,
  status: Text,
  author: Text,
  parent: Number?,
}

pub data Comment is Json { number: Number, author: Text, body: Text }
pub data Thread { ticket: Ticket, comments: List<Comment> }

// Returns every ticket with its comments, by rising number. Pages that shift while they're read can
// list an item twice, so repeats are dropped.
pub fn Source.threads(self) -> List<Thread> {
  // The old tracker is never changed.
  claim never uses web.Http except [api.list]

  var tickets = api.list<Ticket>(@client, "/tickets") catch e {
    fail Failure.stopped("can't list the old tickets: {e.operator_message()}")
  }

  tickets.sort_by(ticket => ticket.number)
  tickets.dedup_by(ticket => ticket.number)

  var threads = List<Thread>()
  for ticket in take tickets {
    comments = @comments(ticket.number)
    threads.push(Thread { ticket, comments })
  }

  threads
}

fn Source.comments(self, number: Number) -> List<Comment> {
  var comments = api.list<Comment>(@client, "/tickets/{number}/comments") catch e {
    fail Failure.stopped("can't list the comments on old ticket {number}: {e.operator_message()}")
  }

  var seen = Set<Number>()
  comments.retain(comment => seen.add(comment.number))
  comments
}
