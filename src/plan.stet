// The old tickets in the new tracker's terms, apart from the numbers, which aren't known yet.
import json
import ./config { Config }
import ./failure { Failure }
import ./numbers { Number, Numbers }
import ./prose { Prose }
import ./source

pub data Ticket {
  old_number: Number,
  title: Prose,
  body: Prose,
  status: Text,
  author: Text,
  old_parent: Number?,
  comments: List<Comment>,
}

pub data Comment { old_number: Number, author: Text, body: Prose }

pub fn Ticket.new_parent(self, known: Numbers) -> Number? { known.get(try @old_parent) }

spec fn has_entries(thread: source.Thread, config: Config) -> Bool {
  config.statuses.has(thread.ticket.status)
    and config.authors.has(thread.ticket.author)
    and every comment in thread.comments { config.authors.has(comment.author) }
}

// Fails with all that the team's table lacks, so that it can be completed in one go.
pub fn translate(threads: [source.Thread], config: Config) -> List<Ticket> {
  // It fails just if an entry is missing.
  claim succeeds == every thread in threads { has_entries(thread, config) }

  // Each ticket and comment keeps its place, its number and its text, and each status and author is
  // the table's.
  claim if succeeds {
    result.size == threads.size and every at, thread in threads {
      ticket = result[at]
      ticket.old_number == thread.ticket.number
        and ticket.old_parent == thread.ticket.parent
        and ticket.title == Prose.of_title(thread.ticket.title)
        and ticket.body == Prose.of_body(thread.ticket.body else "")
        and ticket.status == config.statuses.get(thread.ticket.status)
        and ticket.author == config.authors.get(thread.ticket.author)
        and ticket.comments.size == thread.comments.size
        and every place, comment in thread.comments {
          ticket.comments[place].old_number == comment.number
            and ticket.comments[place].author == config.authors.get(comment.author)
            and ticket.comments[place].body == Prose.of_body(comment.body)
        }
    }
  }

  gaps = missing_entries(threads, config)
  if not gaps.is_empty() {
    fail Failure.bad_setup("move.json has no entry for:\n  {gaps.join("\n  ")}")
  }

  threads.map(thread => translate_thread(thread, config))
}

fn missing_entries(threads: [source.Thread], config: Config) -> List<Text> {
  claim result.is_empty() == every thread in threads { has_entries(thread, config) }

  var statuses = Set<Text>(), authors = Set<Text>()
  for at, thread in threads {
    invariant (has_all(config.statuses, statuses) and has_all(config.authors, authors))
      == every done in threads[..at] { has_entries(done, config) }

    _ = statuses.add(thread.ticket.status)
    _ = authors.add(thread.ticket.author)
    spec had_all = has_all(config.authors, authors)
    for place, comment in thread.comments {
      invariant has_all(config.authors, authors)
        == (had_all and every done in thread.comments[..place] { config.authors.has(done.author) })

      _ = authors.add(comment.author)
    }
  }

  describe_missing("status", statuses, config.statuses)
    + describe_missing("author", authors, config.authors)
}

spec fn has_all(entries: Map<Text, Text>, names: Set<Text>) -> Bool {
  every name in names { entries.has(name) }
}

fn describe_missing(kind: Str, names: Set<Text>, entries: Map<Text, Text>) -> List<Text> {
  claim result.is_empty() == has_all(entries, names)

  missing = names.keys().filter(name => not entries.has(name))
  missing.sorted().map(name => "{kind} {json.quote(name)}")
}

fn translate_thread(thread: source.Thread, config: Config) -> Ticket {
  ticket = thread.ticket
  Ticket {
    old_number: ticket.number,
    title: Prose.of_title(ticket.title),
    body: Prose.of_body(ticket.body else ""),
    status: config.statuses[ticket.status],
    author: config.authors[ticket.author],
    old_parent: ticket.parent,
    comments: thread.comments.map(comment => Comment {
      old_number: comment.number,
      author: config.authors[comment.author],
      body: Prose.of_body(comment.body),
    }),
  }
}
