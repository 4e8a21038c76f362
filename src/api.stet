// What the two trackers' APIs have in common.
import backoff { Backoff }
import error
import json { Json }
import system
import web

const max_attempts = 6
const first_delay = 500ms
const max_delay = 10s
const timeout = 30s
pub const max_wait = 1h  // A rate limit's Retry-After can ask for a long wait.

// The same delays as the client's, for a caller that repeats a request itself.
pub fn retries() -> Backoff { Backoff.new(max_attempts, first_delay, max_delay) }

// Adds the waits and retries. The client repeats a POST only if it certainly wasn't carried out.
pub fn patient(take client: web.Client) -> web.Client {
  retry = web.Retry {
    max_attempts,
    statuses: [429, 500, 502, 503, 504],
    first_delay,
    max_delay,
    time_limit: max_wait + (timeout + max_delay) * max_attempts,  // It counts the attempts too.
  }

  web.Client { ..client, timeout, retry }
}

// Looks past the ways of spelling one URL. Two names for one host can't be told from two hosts.
pub fn is_same_address(a: Str, b: Str) -> Bool { normalized(a) == normalized(b) }

fn normalized(url: Str) -> Text {
  parts = Url.raw_parts(url) else return url
  scheme = (parts.scheme else "").lower_ascii()
  host = (parts.host else "").lower_ascii()
  port = parts.port else if scheme == "https" { 443 } else { 80 }
  "{scheme}://{host.trim_suffix(".")}:{port}/{parts.path.trim_chars("/")}?{parts.query else ""}"
}

test is_same_address {
  "https://a.example/api", "https://a.example/api/"              => true
  "https://a.example", "HTTPS://A.example.:443/"                 => true
  "http://localhost:80", "http://localhost"                      => true
  "https://a.example/old", "https://a.example/new"               => false
  "https://a.example/?project=1", "https://a.example/?project=2" => false
  "https://a.example", "https://a.example:8443"                  => false
  "https://a.example", "https://b.example"                       => false
}

data Page<T> { items: List<T>, next: Text? }
Page<T: Json> is Json

// Returns the items on every page of a list.
pub fn list<T: Json + Owned>(client: web.Client, path: Url) -> List<T> {
  claim before web.Client.request(_, _, call) { call.method == "GET" }
  claim never uses web.Http except [web.Client.request]

  var items = List<T>(), cursors = Set<Text>(), address: Url = path
  loop {
    response = client.request(address, web.Request { max_body: system.no_limit })
    Page { items: more, next } = response.parse_json<Page<T>>()
    items.append(more)
    cursor = next else return items
    if cursors.has(cursor) { fail error.other("its pages go round in a circle") }
    address = if path.contains("?") { "{path}&cursor={cursor}" } else { "{path}?cursor={cursor}" }
    cursors.add(cursor)
  }
}
