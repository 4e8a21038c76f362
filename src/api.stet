// What the two trackers' APIs have in common.
import backoff { Backoff }
import error
import json { Json }
import system
import tasks
import web

const max_attempts = 6
const first_delay = 500ms
const max_delay = 10s
const timeout = 30s
pub const max_wait = 1h  // A rate limit's Retry-After can ask for a long wait.
const time_limit = max_wait + (timeout + max_delay) * max_attempts  // It counts the attempts too.
const strictest_interval = 10s  // A steady limit has to allow one request in this time.

// The same delays as the client's, for a caller that repeats a request itself.
pub fn retries() -> Backoff { Backoff.new(max_attempts, first_delay, max_delay) }

// Adds the waits and retries. The client repeats a POST only if it certainly wasn't carried out.
// It leaves a 429 to `send`, since it would count that as a failure, and soon give up.
pub fn patient(take client: web.Client) -> web.Client {
  retry = web.Retry {
    max_attempts,
    statuses: [500, 502, 503, 504],
    first_delay,
    max_delay,
    time_limit,
  }

  web.Client { ..client, timeout, retry }
}

// The 429s that one request has had, and how long it has waited for them.
pub type RateLimit { refusals: Int = 0, waited: Duration = 0s }

pub fn RateLimit.new() -> RateLimit { RateLimit {} }

// Call this after a 429, with what its Retry-After asks for. Returns false if it's time to give up.
pub fn RateLimit.wait(edit self, asked: Duration) -> Bool {
  @refusals += 1
  delay = max(asked, backoff.delay_after(@refusals, first_delay, strictest_interval * 2))
  @waited += delay
  @waited <= time_limit and tasks.sleep(delay) is :woke
}

// Call this between a read and the write that rests on it. Under a strict limit, the read uses up
// the allowance each time, so the write only gets through after a pause. But an edit that's made in
// the pause is lost, so it starts short, and a lone 429 doesn't cause one.
pub fn RateLimit.make_room(edit self) {
  pause = match @refusals {
    0 | 1 => return
    2 => 1s
    3 => 4s
    else => strictest_interval + 1s
  }

  @waited += pause
  if tasks.sleep(pause) is not :woke { fail error.other("the wait was interrupted") }
}

// Whether the client only repeats a POST that never left.
pub spec fn repeats_only_unsent(client: web.Client) -> Bool {
  // An idempotency key would let it repeat others.
  client.headers.is_empty() and client.retry is some(retry) and not retry.statuses.has(429)
}

spec fn is_plain_post(client: web.Client, call: web.Request) -> Bool {
  repeats_only_unsent(client)
    and call.method == "POST"
    and call.effect is :by_method
    and call.headers.is_empty()
}

// Sends the request again for as long as it's turned away by a rate limit that may still let up.
pub fn send(client: web.Client, path: Url, call: web.Request) -> web.SendResult {
  claim before web.Client.send(_, _, sent) { identical(sent, call) }
  claim never uses web.Http except [web.Client.send]

  var limit = RateLimit.new()
  loop {
    invariant if is_plain_post(client, call) {
      every web.Http.send(_, _, _) returned answer {
        web.outcome_of(answer) is :not_sent(_) or web.outcome_of(answer).status() == 429
      }
    }

    sent = client.send(path, call)
    if sent.status() != 429 { return sent }
    (:busy(e) | :retry(e) | :outcome_unknown(e)) = web.verdict(call, sent) else return sent
    if not limit.wait(e.wait()) { return sent }
  }
}

pub fn get<T: Json + Owned>(client: web.Client, path: Url) -> T {
  claim before web.Client.send(_, _, call) { call.method == "GET" }
  claim never uses web.Http except [web.Client.send]

  call = web.Request { max_body: system.no_limit }
  send(client, path, call).require_success(call).parse_json<T>()
}

// Looks past the ways of spelling one URL. Two names for one host can't be told from two hosts.
pub fn is_same_address(a: Str, b: Str) -> Bool { normalized(a) == normalized(b) }

fn normalized(url: Str) -> Text {
  parts = Url.raw_parts(url) else return url
  scheme = (parts.scheme else "").lower_ascii()
  host = (parts.host else "").lower_ascii()
  port = parts.port else if scheme == "https" { 443 } else { 80 }
  "{scheme}://{host.trim_suffix(".")}:{port}/{parts.path.trim_chars("/")}?{parts.query else ""}"
}

test is_same_address {
  "https://a.example/api", "https://a.example/api/"              => true
  "https://a.example", "HTTPS://A.example.:443/"                 => true
  "http://localhost:80", "http://localhost"                      => true
  "https://a.example/old", "https://a.example/new"               => false
  "https://a.example/?project=1", "https://a.example/?project=2" => false
  "https://a.example", "https://a.example:8443"                  => false
  "https://a.example", "https://b.example"                       => false
}

data Page<T> { items: List<T>, next: Text? }
Page<T: Json> is Json

// Returns the items on every page of a list.
pub fn list<T: Json + Owned>(client: web.Client, path: Url) -> List<T> {
  claim before web.Client.send(_, _, call) { call.method == "GET" }
  claim never uses web.Http except [web.Client.send]

  var items = List<T>(), cursors = Set<Text>(), address: Url = path
  loop {
    Page { items: more, next } = get<Page<T>>(client, address)
    items.append(more)
    cursor = next else return items
    if cursors.has(cursor) { fail error.other("its pages go round in a circle") }
    address = if path.contains("?") { "{path}&cursor={cursor}" } else { "{path}?cursor={cursor}" }
    cursors.add(cursor)
  }
}
