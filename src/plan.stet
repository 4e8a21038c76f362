// The old tickets in the new tracker's terms, apart from the numbers, which aren't known yet.
import json
import ./config { Config }
import ./failure { Failure }
import ./numbers { Number, Numbers }
import ./prose { Prose }
import ./source

pub data Ticket {
  old_number: Number,
  title: Prose,
  body: Prose,
  status: Text,
  author: Text,
  old_parent: Number?,
  comments: List<Comment>,
}

pub data Comment { old_number: Number, author: Text, body: Prose }

pub fn Ticket.new_parent(self, known: Numbers) -> Number? { known.get(try @old_parent) }

// Fails with all that the team's table lacks, so that it can be completed in one go.
pub fn translate(threads: [source.Thread], config: Config) -> List<Ticket> {
  gaps = missing_entries(threads, config)
  if not gaps.is_empty() {
    fail Failure.bad_setup("move.json has no entry for:\n  {gaps.join("\n  ")}")
  }

  threads.map(thread => translate_thread(thread, config))
}

fn missing_entries(threads: [source.Thread], config: Config) -> List<Text> {
  var statuses = Set<Text>(), authors = Set<Text>()
  for thread in threads {
    _ = statuses.add(thread.ticket.status)
    _ = authors.add(thread.ticket.author)
    for comment in thread.comments { _ = authors.add(comment.author) }
  }

  describe_missing("status", statuses, config.statuses)
    + describe_missing("author", authors, config.authors)
}

fn describe_missing(kind: Str, names: Set<Text>, entries: Map<Text, Text>) -> List<Text> {
  missing = names.keys().filter(name => not entries.has(name))
  missing.sorted().map(name => "{kind} {json.quote(name)}")
}

fn translate_thread(thread: source.Thread, config: Config) -> Ticket {
  claim config.statuses.get(thread.ticket.status) == result.status
  claim config.authors.get(thread.ticket.author) == result.author
  claim result.comments.size == thread.comments.size
  claim every at, comment in thread.comments {
    result.comments[at].old_number == comment.number
      and config.authors.get(comment.author) == result.comments[at].author
  }

  ticket = thread.ticket
  Ticket {
    old_number: ticket.number,
    title: Prose.of_title(ticket.title),
    body: Prose.of_body(ticket.body else ""),
    status: config.statuses[ticket.status],
    author: config.authors[ticket.author],
    old_parent: ticket.parent,
    comments: thread.comments.map(comment => Comment {
      old_number: comment.number,
      author: config.authors[comment.author],
      body: Prose.of_body(comment.body),
    }),
  }
}
