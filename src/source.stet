// The old tracker, which is only ever read.
import json { Json }
import web
import ./api
import ./failure { Failure }
import ./numbers { Number }
import ./patience

pub type Source { client: web.Client }

pub fn Source.from_env() -> Source {
  client = web.from_env(url: "SOURCE_URL", bearer: "SOURCE_TOKEN")
  Source { client: patience.with_retries(client) }
}

pub data Ticket is Json {
  number: Number,
  title: Text,
  body: Text?,
  status: Text,
  author: Text,
  parent: Number?,
}

pub data Comment is Json { number: Number, author: Text, body: Text }
pub data Thread { ticket: Ticket, comments: List<Comment> }

// Returns every ticket with its comments, by rising number. Pages that shift while they're read can
// list an item twice, so repeats are dropped.
pub fn Source.threads(self) -> List<Thread> {
  // The old tracker is never changed.
  claim never uses web.Http except [api.list]

  // Each ticket that's listed is there once, as it was listed, with its own comments.
  claim if succeeds {
    every at in 1..result.size { result[at - 1].ticket.number < result[at].ticket.number }
  }

  claim if succeeds {
    any api.list<Ticket>(_, _) returned listed {
      (every ticket in listed {
        any thread in result { thread.ticket.number == ticket.number }
      }) and (every thread in result { listed.has(thread.ticket) })
    }
  }

  claim if succeeds {
    every thread in result {
      any Source.comments(_, number) returned comments {
        number == thread.ticket.number and comments == thread.comments
      }
    }
  }

  var tickets = api.list<Ticket>(@client, "/tickets") catch e {
    fail Failure.stopped("can't list the old tickets: {e.operator_message()}")
  }

  tickets.sort_by(ticket => ticket.number)
  tickets.dedup_by(ticket => ticket.number)

  var threads = List<Thread>()
  for ticket in take tickets {
    comments = @comments(ticket.number)
    threads.push(Thread { ticket, comments })
  }

  threads
}

fn Source.comments(self, number: Number) -> List<Comment> {
  claim if succeeds {
    any api.list<Comment>(_, _) returned listed { result == first_listings(listed) }
  }

  listed = api.list<Comment>(@client, "/tickets/{number}/comments") catch e {
    fail Failure.stopped("can't list the comments on old ticket {number}: {e.operator_message()}")
  }

  without_repeats(listed)
}

// Each comment, where it's first listed.
spec fn first_listings(listed: [Comment]) -> [Comment] {
  // None is there twice, and none is lost.
  claim every at, comment in result {
    every other in result[..at] { other.number != comment.number }
  }

  claim every number: Number {
    result.any(comment => comment.number == number)
      == listed.any(comment => comment.number == number)
  }

  last = listed.last() else return []
  earlier = listed[..listed.size - 1]
  is_repeat = earlier.any(comment => comment.number == last.number)
  if is_repeat { first_listings(earlier) } else { first_listings(earlier) + [last] }
}

fn without_repeats(take listed: List<Comment>) -> List<Comment> {
  claim result == first_listings(old listed)

  var comments = List<Comment>(), seen = Set<Number>()
  for at, comment in take listed {
    invariant comments == first_listings((old listed)[..at])
    invariant every number: Number {
      seen.has(number) == (old listed)[..at].any(each => each.number == number)
    }

    if seen.add(comment.number) { comments.push(comment) }
  }

  comments
}
