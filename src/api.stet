// What the two trackers' APIs have in common.
import error
import json { Json }
import system
import web
import ./patience { Patience }

// Whether the client only repeats a POST that never left.
pub spec fn repeats_only_unsent(client: web.Client) -> Bool {
  // An idempotency key would let it repeat others.
  client.headers.is_empty() and client.retry is some(retry) and not retry.statuses.has(429)
}

spec fn is_plain_post(client: web.Client, call: web.Request) -> Bool {
  repeats_only_unsent(client)
    and call.method == "POST"
    and call.effect is :by_method
    and call.headers.is_empty()
}

// Sends the request again for as long as it's turned away by a rate limit that may still let up.
pub fn send(client: web.Client, path: Url, call: web.Request) -> web.SendResult {
  claim before web.Client.send(_, _, sent) { identical(sent, call) }
  claim never uses web.Http except [web.Client.send]

  var patience = Patience.new()
  loop {
    invariant if is_plain_post(client, call) {
      every web.Http.send(_, _, _) returned answer {
        web.outcome_of(answer) is :not_sent(_) or web.outcome_of(answer).status() == 429
      }
    }

    sent = client.send(path, call)
    if sent.status() != 429 { return sent }
    (:busy(e) | :retry(e) | :outcome_unknown(e)) = web.verdict(call, sent) else return sent
    if not patience.wait_after_429(e.wait()) { return sent }
  }
}

pub fn get<T: Json + Owned>(client: web.Client, path: Url) -> T {
  claim before web.Client.send(_, _, call) { call.method == "GET" }
  claim never uses web.Http except [web.Client.send]

  call = web.Request { max_body: system.no_limit }
  send(client, path, call).require_success(call).parse_json<T>()
}

// Looks past the ways of spelling one URL. Two names for one host can't be told from two hosts.
pub fn is_same_address(a: Str, b: Str) -> Bool { normalized(a) == normalized(b) }

fn normalized(url: Str) -> Text {
  parts = Url.raw_parts(url) else return url
  scheme = (parts.scheme else "").lower_ascii()
  host = (parts.host else "").lower_ascii()
  port = parts.port else if scheme == "https" { 443 } else { 80 }
  "{scheme}://{host.trim_suffix(".")}:{port}/{parts.path.trim_chars("/")}?{parts.query else ""}"
}

test is_same_address {
  "https://a.example/api", "https://a.example/api/"              => true
  "https://a.example", "HTTPS://A.example.:443/"                 => true
  "http://localhost:80", "http://localhost"                      => true
  "https://a.example/old", "https://a.example/new"               => false
  "https://a.example/?project=1", "https://a.example/?project=2" => false
  "https://a.example", "https://a.example:8443"                  => false
  "https://a.example", "https://b.example"                       => false
}

data Page<T> { items: List<T>, next: Text? }
Page<T: Json> is Json

// Returns the items on every page of a list.
pub fn list<T: Json + Owned>(client: web.Client, path: Url) -> List<T> {
  claim before web.Client.send(_, _, call) { call.method == "GET" }
  claim never uses web.Http except [web.Client.send]

  var items = List<T>(), cursors = Set<Text>(), address: Url = path
  loop {
    Page { items: more, next } = get<Page<T>>(client, address)
    items.append(more)
    cursor = next else return items
    if cursors.has(cursor) { fail error.other("its pages go round in a circle") }
    address = if path.contains("?") { "{path}&cursor={cursor}" } else { "{path}?cursor={cursor}" }
    cursors.add(cursor)
  }
}
