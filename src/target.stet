// The new tracker. All that the move creates there has an external id, which says what it's a copy
// of. So the tracker itself shows how far the move has come.
import error
import json { Json }
import system
import web
import ./api
import ./numbers { Number }
import ./patience

pub type Target { client: web.Client }
  claim api.repeats_only_unsent(@client)

pub fn Target.from_env() -> Target {
  client = web.from_env(url: "TARGET_URL", bearer: "TARGET_TOKEN")
  Target { client: patience.with_retries(client) }
}

pub data NewTicket is Json {
  external_id: Text,
  title: Text,
  body: Text,
  status: Text,
  author: Text,
}

pub data NewComment is Json { external_id: Text, author: Text, body: Text }

// A ticket or a comment.
pub data Listed is Json { number: Number, external_id: Text? }

pub fn Target.tickets(self) -> List<Listed> { api.list<Listed>(@client, "/tickets") }

pub fn Target.comments(self, ticket: Number) -> List<Listed> {
  api.list<Listed>(@client, "/tickets/{ticket}/comments")
}

// A request to add something to one of the tracker's lists.
pub type Creation = ticket(NewTicket) | comment(ticket: Number, NewComment)

pub fn Creation.external_id(self) -> Str {
  match self {
    :ticket(new) => new.external_id
    :comment(_, new) => new.external_id
  }
}

fn Creation.list(self) -> Url {
  match self {
    :ticket(_) => "/tickets"
    :comment(ticket, _) => "/tickets/{ticket}/comments"
  }
}

fn Creation.body(self) -> Text {
  match self {
    :ticket(new) => json.encode(new)
    :comment(_, new) => json.encode(new)
  }
}

pub type Outcome = created(Number) | in_doubt(LogLine)

// Fails if the request was refused or couldn't be sent. Any 5xx leaves a doubt, even one that asks
// for a retry, since a gateway may send it after passing the request on.
pub fn Target.post(self, creation: Creation) -> Outcome {
  // Retries only follow a try that wasn't sent, or that got a 429.
  claim before web.Http.send(_, _, _) {
    every web.Http.send(_, _, _) returned answer {
      web.outcome_of(answer) is :not_sent(_) or web.outcome_of(answer).status() == 429
    }
  }

  call = web.Request { method: "POST", body: :json(creation.body()), max_body: system.no_limit }
  sent = api.send(@client, creation.list(), call)
  if sent.status() is some(status) and status >= 500 { return :in_doubt("status {status}") }

  // The client is in doubt if a refusal's reply breaks off, but API.md lets the status decide.
  was_refused = sent.shows_not_done()
    or creation is :comment(_, _) and sent.status() is some(status) and blames_content(status)
  if was_refused { report_refusal(sent) }
  created = sent.require_success(call).parse_json<Listed>() catch e {
    if was_refused { fail e }
    return :in_doubt("{e}")
  }

  if created.external_id != creation.external_id() {
    fail error.other("the new tracker didn't keep the external_id of number {created.number}")
  }

  :created(created.number)
}

// A 4xx. `reason` is the start of the tracker's own words, since they say what to mend.
pub data Refusal { status: u16, reason: Text }

pub Refusal is Shown {
  fn text(self) -> LogLine {
    "the new tracker refused it with status {@status}: {system.unquoted_line(json.quote(@reason))}"
  }
}

// Whether a refusal is about what was sent, so that other requests may still be accepted.
pub fn blames_content(status: u16) -> Bool { status is 400 | 413 | 422 }

// A reply that broke off has its status, but no reason.
fn report_refusal(sent: web.SendResult) {
  if sent.status() is some(status) and 400 <= status <= 499 {
    words = if sent is :response(response) { response.lossy_text() } else { "" }
    fail Refusal { status, reason: words.first_chars(300) }
  }
}

// Returns the number of what this request created, if it's there.
pub fn Target.find(self, creation: Creation) -> Number? {
  // The tracker may ignore the filter, so only the external id says which item it is.
  claim if succeeds {
    any api.list<Listed>(_, _) returned items {
      match result {
        some(number) => any item in items {
          item.number == number and item.external_id == creation.external_id()
        }
        none => every item in items { item.external_id != creation.external_id() }
      }
    }
  }

  found = api.list<Listed>(@client, "{creation.list()}?external_id={creation.external_id()}")
  found.first_where(listed => listed.external_id == creation.external_id())?.number
}

data Comment is Json { external_id: Text?, body: Text }

// Returns the bodies of a ticket's comments, by external id. People's own comments have none.
pub fn Target.comment_bodies(self, ticket: Number) -> Map<Text, Text> {
  // No copy that's listed is overlooked, and none is made up.
  claim if succeeds {
    any api.list<Comment>(_, _) returned listed {
      every id: Text {
        result.has(id) == any comment in listed { comment.external_id == id }
      }
    }
  }

  comments = api.list<Comment>(@client, "/tickets/{ticket}/comments")
  Map.of_pairs(comments.filter_map(comment => some((try comment.external_id, comment.body))))
}

pub data Ticket is Json { title: Text, body: Text?, parent: Number? }

pub fn Target.ticket(self, number: Number) -> Ticket {
  claim before web.Client.send(_, _, call) { call.method == "GET" }
  claim never uses web.Http except [web.Client.send]

  api.get<Ticket>(@client, "/tickets/{number}")
}

// A field that's none isn't sent, and stays as it is.
pub data Changes is Json { title: Text? = none, body: Text? = none, parent: Number? = none }

pub type Update =
  | done
  | refused(Refusal)
  | rate_limited(error.Error)
  | not_sent(error.Error)
  | in_doubt(error.Error)

// The client doesn't wait and repeat this, since somebody may edit the ticket during the wait.
pub fn Target.update(self, number: Number, changes: Changes) -> Update {
  // It's sent once, and can't be repeated on a new connection either.
  claim web.Http.send.calls.size <= 1
  claim before web.Client.send(_, _, call) { call.effect is :once }

  // It only asks for another try if this one wasn't sent, or got a 429.
  claim if succeeds and result is :rate_limited(_) | :not_sent(_) {
    every web.Http.send(_, _, _) returned answer {
      web.outcome_of(answer) is :not_sent(_) or web.outcome_of(answer).status() == 429
    }
  }

  // Neither a 5xx nor silence counts as a confirmation.
  claim if succeeds and result is :done {
    any web.Http.send(_, _, _) returned answer {
      web.outcome_of(answer).status() is some(status) and status < 500
    }
  }

  body = json.encode(changes)
  call = web.Request {
    method: "PATCH",
    body: :json(body),
    effect: :once,
    max_body: system.no_limit,
  }

  sent = @client.send("/tickets/{number}", call)
  match web.verdict(call, sent) {
    :done(_) => :done
    :retry(e) | :busy(e) | :outcome_unknown(e) => if sent.status() == 429 {
      :rate_limited(e)
    } else if sent is :not_sent(_) {
      :not_sent(e)
    } else {
      :in_doubt(e)
    }
    :give_up(e, _) => {
      report_refusal(sent) catch reason {
        if sent.shows_not_done() { return :refused(reason) }
        fail reason
      }

      fail e
    }
  }
}
