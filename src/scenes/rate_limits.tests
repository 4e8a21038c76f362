// Moves between trackers that answer with 429. slow/rate_limits.py tries some in real time.
import tasks
import server/scenarios { Peers, run_command }
import ../main {
  Small, bodies, expect_run_says, expect_run_says_only, expect_sample_is_moved, long, numbered,
  with_pair, with_sample, with_settings, with_source,
}
import ../trackers { FakeTicket, Hint, Limit, Limiter, Trackers }

with scenarios
with Peers = Trackers {}

// ## The requests that can be turned away

// What a move of the sample sends, in order. A list of over two items takes two requests.
const sample_requests: [Str] = [
  "source GET /tickets",
  "source GET /tickets/2/comments",
  "source GET /tickets/3/comments",
  "source GET /tickets/3/comments",
  "target GET /tickets",
  "target POST /tickets",
  "target POST /tickets",
  "target GET /tickets/1",
  "target PATCH /tickets/1",
  "target GET /tickets/2",
  "target PATCH /tickets/2",
  "target GET /tickets/2/comments",
  "target POST /tickets/2/comments",
  "target POST /tickets/2/comments",
  "target POST /tickets/2/comments",
  "target GET /tickets",
  "target GET /tickets/1",
  "target GET /tickets/2/comments",
  "target GET /tickets/2/comments",
]

const sample_writes = sample_requests.filter(request => not request.contains(" GET "))

fn is_repair(request: Str) -> Bool { request.contains(" PATCH ") }

// The write that repairs the first of two tickets comes after their creations.
const first_repair = 3

test "a move of the sample sends just the requests that it needs" {
  with_sample(() => {
    expect_sample_is_moved()
    expect Peers.requests.join("\n") == sample_requests.join("\n")
  })
}

// ## Occasional 429s

test "any write waits out a Retry-After of a quarter of an hour" {
  with_sample(() => {
    Peers.rate_limited_write = each(1..=sample_writes.size)
    start = Clock.monotonic()
    expect_sample_is_moved()
    expect Clock.monotonic() - start >= 15m
  })
}

test "a rate limit of exactly an hour is waited out" {
  with_source(numbered([7]), () => {
    Peers.rate_limited_write = 1
    Peers.retry_after = 3600
    expect run_command("move").exit_code == 0
  })
}

test "any request waits out a rate limit of up to an hour" {
  at = each(0..sample_requests.size)
  with_sample(() => {
    Peers.rate_limited_request = at + 1
    Peers.retry_after = each(1, 3600)
    start = Clock.monotonic()
    expect_sample_is_moved()
    expect (Clock.monotonic() - start).seconds() >= Peers.retry_after

    // A repair's copy is read again too.
    repeated = if is_repair(sample_requests[at]) { 2 } else { 1 }
    expect Peers.requests.size == sample_requests.size + repeated
  })
}

test "a rate limit of over an hour stops the run, and the next one carries on" {
  with_sample(() => {
    Peers.rate_limited_write = each(1..=sample_writes.size)
    Peers.retry_after = 7200
    start = Clock.monotonic()
    expect run_command("move").exit_code == 1 and Clock.monotonic() - start < 1m
    expect_sample_is_moved()
  })
}

test "an edit that's made while a repair waits for the rate limit is left alone" {
  with_sample(() => {
    Peers.rate_limited_write = first_repair
    _ = tasks.all(
      () => expect_run_says(3, "old ticket 2, now 1: the title has changed"),
      () => {
        _ = tasks.sleep(5m)
        Peers.target[0].title = "Edited"
      },
    )
    expect (Peers.target[0].title, Peers.target[0].parent) == ("Edited", some(2))
  })
}

test "an edit that's made during the wait for a lone 429 is kept and reported" {
  with_pair(() => {
    Peers.rate_limited_write = first_repair
    Peers.retry_after = 10
    _ = tasks.all(
      () => expect_run_says(3, "old ticket 1, now 101: the body has changed"),
      () => {
        _ = tasks.sleep(9s)
        Peers.target[0].body = "Edited"
      },
    )
    expect Peers.target[0].body == "Edited"
  })
}

test "a lone 429 adds nothing to the time between reading a copy and repairing it" {
  with_sample(() => {
    Peers.rate_limited_request = each(1..=sample_requests.size)
    Peers.retry_after = each(0, 1, 900)
    expect_sample_is_moved()
    expect Peers.longest_gap < 100ms
  })
}

test "each attempt at a repair follows a reading of its own, through 429s and failures" {
  with_settings(FakeTicket { body: "#1" }, () => {
    Peers.repair_refusals = [429, 500, 429, 500]
    expect run_command("move").exit_code == 0 and Peers.target[0].body == "#101"
    requests = Peers.requests.filter(request => request.ends_with("/101"))
    expect requests.map(request => "{request}\n").join("")
      == "target GET /tickets/101\ntarget PATCH /tickets/101\n".repeat(5)
  })
}

// ## Steady rate limits

test "a new tracker that takes one request a second is filled in one run" {
  hint = each(Hint.seconds(1), Hint.seconds(0), Hint.nothing)
  Peers.limits["target"] = Limit { interval: 1s, hint }
  with_pair(() => {
    expect_run_says_only(0, "")
    expect Peers.target.map(ticket => (ticket.body, ticket.parent))
      == [("see #102", none), ("see #101", some(101))]
    expect Peers.target.map(bodies) == [["a", long], ["b #101"]]
  })
}

test "an old tracker that takes five requests a second is read in one run" {
  set_time_limit(120s)
  Peers.limits["source"] = Limit { interval: 200ms, burst: 5 }
  with_source(numbered(List.filled_by(300, at => at + 1)), () => {
    expect_run_says_only(0, "")
    expect Peers.target.size == 300
  })
}

type Tenths = Int where 1 <= it <= 100

// An interval of up to 10 seconds.
type SteadyLimit { tenths: Tenths, burst: Small, limiter: Limiter, hint: Small }

const hints: List<Hint> = [:time_left, :nothing, :seconds(0), :seconds(1), :seconds(10)]

fn SteadyLimit.limit(self) -> Limit {
  Limit { interval: 100ms * @tenths, burst: @burst, limiter: @limiter, hint: hints[@hint - 1] }
}

test "steady rate limits only slow a move" (source: SteadyLimit?, target: SteadyLimit?) {
  set_time_limit(120s)
  if source is some(steady) { Peers.limits["source"] = steady.limit() }
  if target is some(steady) { Peers.limits["target"] = steady.limit() }
  with_sample(() => {
    expect_sample_is_moved()
    expect Peers.writes == sample_writes.size and Peers.longest_gap < 12s
  })
}

test "the strictest limits only slow a move, even if they only let up each minute or hour" {
  set_time_limit(120s)
  (limiter, burst) = each((Limiter.bucket, 1), (:punitive, 1), (:window, 1), (:window, 6))
  hint = hints[each(0..hints.size)]
  Peers.limits["source"] = Limit { interval: 10s, burst, limiter, hint }
  Peers.limits["target"] = Limit { interval: 10s, burst, limiter, hint }
  with_sample(() => {
    expect_sample_is_moved()
    paid_until = Moment.from_ms(Clock.now().ms().round_up(3_600_000))  // The hour's is used up.
    Peers.limits["source"] = Limit { interval: 10s, burst: 360, limiter: :window, hint, paid_until }
    expect_sample_is_moved()
    expect Peers.writes == sample_writes.size and Peers.longest_gap < 12s
  })
}

test "a steady limit doubles and reorders nothing, whatever else fails" {
  set_time_limit(120s)
  Peers.limits["target"] = Limit { interval: 1s }
  with_sample(() => {
    _ = simulate(() => run_command("move"))
    expect_sample_is_moved()
  })
}

// ## Limits that never let up

test "a rate limit that never lets up stops the run, after about an hour" {
  set_time_limit(120s)
  hint = each(Hint.nothing, Hint.seconds(0), Hint.seconds(600))
  with_sample(() => {
    // A tracker answers a burst of requests, and then turns away the next and all that follow.
    peer = each("source", "target")
    requests = sample_requests.filter(request => request.starts_with(peer))
    burst = each(1..requests.size)
    Peers.limits[peer] = Limit { interval: 24h, burst, hint }

    // A repair has its own wait, before the next reading of its copy waits for an hour.
    is_at_repair = is_repair(requests[burst])
    earlier_wait = if is_at_repair and hint is :seconds(seconds) { 1s * seconds } else { 0s }
    start = Clock.monotonic() + earlier_wait
    expect run_command("move").exit_code == 1 and 1h <= Clock.monotonic() - start < 70m
    Peers.limits = Map()
    expect_sample_is_moved()
  })
}

test "a repair that gets nothing but 429s stops the run, after about an hour" {
  set_time_limit(120s)
  Peers.target = [FakeTicket { number: 1, external_id: "acme:7", body: "BUSY old no. 7" }]
  with_source([FakeTicket { number: 7, body: "BUSY #7" }], () => {
    start = Clock.monotonic()
    expect_run_says(1, "can't finish old ticket 7, now 1: the peer is busy")
    expect 1h <= Clock.monotonic() - start < 70m
  })
}
