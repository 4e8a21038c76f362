// Fakes of the two trackers, as they behave on a good day. They have types of their own, so that a
// slip in the program's JSON shows.
import json { Json }
import server/scenarios { FakeResponse, PeerRequest, Peers }

pub data FakeComment is Json {
  number: Int = 0,
  external_id: Text? = none,
  author: Text = "ann",
  body: Text,
}

pub data FakeTicket {
  number: Int = 0,
  external_id: Text? = none,
  title: Text = "Title",
  body: Text = "",
  status: Text = "open",
  author: Text = "ann",
  parent: Int? = none,
  comments: List<FakeComment> = [],
}

pub FakeTicket is Json { skip comments }

data FakeChanges is Json { title: Text?, body: Text?, parent: Int? }

// What a 429's Retry-After says.
pub type Hint = time_left | seconds(Int) | nothing

pub type Limiter =
  | bucket    // The allowance comes back a request at a time.
  | window    // All of it comes back at once.
  | punitive  // It's a bucket, which a refused request empties.

// A steady rate limit, of one request in each interval, in bursts of up to `burst`.
pub data Limit {
  interval: Duration,
  burst: Int = 1,
  hint: Hint = :nothing,
  limiter: Limiter = :bucket,
  paid_until: Moment = Moment.epoch(),  // when a whole burst is next allowed
}

// Counts a request, or returns the 429 for it.
fn Limit.refusal(edit self, request: PeerRequest) -> FakeResponse? {
  period = @interval * @burst
  start = if @limiter is :window {
    Moment.from_ms(request.at.ms() - request.at.ms() % period.ms())
  } else {
    request.at
  }

  if @paid_until + @interval <= start + period {
    @paid_until = max(@paid_until, start) + @interval
    return none
  }

  if @limiter is :punitive { @paid_until = start + period }
  opens_at = if @limiter is :window { start + period } else { @paid_until + @interval - period }
  seconds = match @hint {
    :time_left => (opens_at - request.at).ms().ceil_div(1000)
    :seconds(seconds) => seconds
    :nothing => return FakeResponse { status: 429 }
  }

  FakeResponse { status: 429, headers: [("retry-after", "{seconds}")] }
}

pub shared type Trackers {
  pub source: List<FakeTicket> = [],
  pub target: List<FakeTicket> = [],
  pub ignores_filter: Bool = false,  // API.md lets a tracker ignore `?external_id=`.
  pub last_number: Int = 0,          // The new tracker never gives a number twice.
  pub is_one_tracker: Bool = false,  // The new tracker answers at the old one's address too.
  pub writes: Int = 0,
  pub rate_limited_write: Int? = none,
  pub requests: List<Text> = [],  // such as "target PATCH /tickets/1"
  pub rate_limited_request: Int? = none,
  pub retry_after: Int = 900,
  pub read_at: Moment = Moment.epoch(),  // of the latest read
  pub longest_gap: Duration = 0s,        // from a read to a repair that's carried out
  pub limits: Map<Text, Limit> = Map(),  // by peer
  pub every_page: Text? = none,          // sent in place of every read's own reply
  pub replies: List<FakeResponse> = [],  // sent in place of the next writes' own replies
  pub late_write: Int? = none,           // gets a 502, and is held until `catch_up`
  pub held: PeerRequest? = none,
  pub forgotten_id: Text? = none,        // is in the reply to its creation, but isn't stored
  pub catches_up_at: Int? = none,        // the write that the held one is done just before
  pub comment_limit: Int? = none,        // in bytes
  pub sent_comments: List<Text> = [],    // the body of each, whatever became of it
  pub comment_refusals: List<Int> = [],  // the statuses that the next comments get, to no effect
  pub sent_repairs: List<Text> = [],     // the JSON of each, whatever became of it
  pub repair_refusals: List<Int> = [],   // the statuses that the next repairs get, to no effect
}

pub fn Trackers.catch_up(edit self) {
  if @held.take() is some(request) { _ = @answer_write(request, may_double: true) }
}

fn Trackers.rate_limit(self) -> FakeResponse {
  FakeResponse { status: 429, headers: [("retry-after", "{@retry_after}")] }
}

pub Trackers is Peers {
  fn respond(edit self, request: PeerRequest) -> FakeResponse {
    if request.header("authorization") != "Bearer {request.peer}-token" {
      return FakeResponse { status: 401 }
    }

    @requests.push("{request.peer} {request.route[0]} /{request.route[1..].join("/")}")
    if @requests.size == @rate_limited_request { return @rate_limit() }
    if edit @limits.get(request.peer) is some(limit) {
      if limit.refusal(request) is some(reply) { return reply }
    }

    if request.route[0] == "GET" {
      @read_at = request.at
      if @every_page is some(body) { return FakeResponse { body } }
      filter = if @ignores_filter { none } else { request.query.get("external_id") }
      is_source = request.peer == "source" and not @is_one_tracker
      return answer_read(if is_source { @source } else { @target }, request, filter)
    }

    expect request.peer == "target"  // The old tracker is never changed.
    @writes += 1
    if @writes == @rate_limited_write { return @rate_limit() }

    if @writes == @catches_up_at { @catch_up() }
    if @writes == @late_write {
      @held = request
      return FakeResponse { status: 502 }
    }

    reply = @answer_write(request, may_double: @catches_up_at is not none)
    for edit ticket in @target {
      if ticket.external_id == @forgotten_id { ticket.external_id = none }
      for edit comment in ticket.comments {
        if comment.external_id == @forgotten_id { comment.external_id = none }
      }
    }

    if @replies.is_empty() { reply } else { @replies.remove(0) }
  }
}

// The new tracker doesn't recognize a repeated request. Nothing may be copied twice, unless a test
// has made it act later than it promised.
fn Trackers.answer_write(edit self, request: PeerRequest, may_double: Bool) -> FakeResponse {
  if request.body.contains("REFUSED") { return FakeResponse { status: 422, body: "too rude" } }
  if request.body.contains("FORBIDDEN") { return FakeResponse { status: 403 } }
  if request.body.contains("BUSY") { return FakeResponse { status: 429 } }
  if request.body.contains("BROKEN") { return FakeResponse { status: 500 } }
  match request.route {
    ["POST", "tickets"] => {
      sent = json.try_decode<FakeTicket>(request.body) else return FakeResponse { status: 400 }
      expect may_double or @target.all(each => each.external_id != sent.external_id)
      @last_number = max(@last_number, @target.last()?.number else 0) + 1
      ticket = FakeTicket { ..sent, number: @last_number }
      @target.push(ticket)
      FakeResponse { status: 201, body: json.encode(ticket) }
    }
    ["POST", "tickets", number, "comments"] => {
      sent = json.try_decode<FakeComment>(request.body) else return FakeResponse { status: 400 }
      edit ticket = @target.first_where(each => each.number == number.to_int())
        else return FakeResponse { status: 404 }
      expect may_double or ticket.comments.all(each => each.external_id != sent.external_id)
      @sent_comments.push(sent.body)
      if not @comment_refusals.is_empty() {
        return FakeResponse { status: @comment_refusals.remove(0) }
      }

      if @comment_limit is some(limit) and sent.body.size > limit {
        return FakeResponse { status: 422, body: `{"error": "too long"}` }
      }

      comment = FakeComment { ..sent, number: ticket.comments.size + 1 }
      ticket.comments.push(comment)
      FakeResponse { status: 201, body: json.encode(comment) }
    }
    ["PATCH", "tickets", number] => {
      sent = json.try_decode<FakeChanges>(request.body) else return FakeResponse { status: 400 }
      edit ticket = @target.first_where(each => each.number == number.to_int())
        else return FakeResponse { status: 404 }
      @sent_repairs.push(request.body)
      if not @repair_refusals.is_empty() {
        return FakeResponse { status: @repair_refusals.remove(0) }
      }

      @longest_gap = max(@longest_gap, request.at - @read_at)
      if sent.title is some(title) { ticket.title = title }
      if sent.body is some(body) { ticket.body = body }
      if sent.parent is some(parent) { ticket.parent = parent }
      FakeResponse { status: 204 }
    }
    else => FakeResponse { status: 404 }
  }
}

fn answer_read(tickets: [FakeTicket], request: PeerRequest, filter: Text?) -> FakeResponse {
  match request.route {
    ["GET", "tickets"] => {
      wanted = tickets.filter(ticket => filter is none or ticket.external_id == filter)
      page(wanted.map(shown), request)
    }
    ["GET", "tickets", number] => {
      ticket = tickets.first_where(each => each.number == number.to_int())
        else return FakeResponse { status: 404 }
      FakeResponse { body: shown(ticket) }
    }
    ["GET", "tickets", number, "comments"] => {
      ticket = tickets.first_where(each => each.number == number.to_int())
        else return FakeResponse { status: 404 }
      wanted = ticket.comments.filter(comment => filter is none or comment.external_id == filter)
      page(wanted.map(comment => json.encode(comment)), request)
    }
    else => FakeResponse { status: 404 }
  }
}

// API.md lets a ticket's body be null.
fn shown(ticket: FakeTicket) -> Text { json.encode(ticket).replace(`"body":""`, `"body":null`) }

// A page has two items, and its cursor needs escaping.
fn page(items: [Text], request: PeerRequest) -> FakeResponse {
  cursor = request.query.get("cursor") else "&0"
  start = cursor.trim_prefix("&").to_int() else return FakeResponse { status: 400 }
  next = if start + 2 < items.size { "\"&{start + 2}\"" } else { "null" }
  FakeResponse { body: "\{\"items\":[{items[start..].first_items(2).join(",")}],\"next\":{next}\}" }
}
