// How long a request is tried. It has two allowances: one for failures, and one for waiting out the
// 429s of a rate limit, which aren't failures.
//
// The HTTP client counts the failures of a read, or of a creation that never left. A repair counts
// its own, since its copy has to be read before each attempt. A creation that may have been carried
// out isn't simply repeated, so that's left to once.stet.
import backoff { Backoff }
import error
import tasks
import web

const max_failures = 6
const first_delay = 500ms
const max_delay = 10s
const timeout = 30s
const max_wait = 1h  // A rate limit's Retry-After can ask for a long wait.
const time_limit = max_wait + (timeout + max_delay) * max_failures  // It counts the attempts too.
const strictest_interval = 10s  // A steady limit has to allow one request in this time.

// Has the client retry failures. It repeats a POST only if that certainly wasn't carried out. It
// leaves a 429 to its caller, since it would count that as a failure, and soon give up.
pub fn with_retries(take client: web.Client) -> web.Client {
  retry = web.Retry {
    max_attempts: max_failures,
    statuses: [500, 502, 503, 504],
    first_delay,
    max_delay,
    time_limit,
  }

  web.Client { ..client, timeout, retry }
}

// How much of its allowances one request has used. Each wait takes what any Retry-After has `asked`
// for, and returns false if it's time to give up.
pub unique type Patience {
  failures: Backoff,
  times_limited: Int = 0,
  waited_for_limit: Duration = 0s,
}

pub fn Patience.new() -> Patience {
  Patience { failures: Backoff.new(max_failures, first_delay, max_delay) }
}

pub fn Patience.wait_after_failure(edit self, asked: Duration) -> Bool {
  asked <= max_wait and @failures.wait(asked)
}

pub fn Patience.wait_after_429(edit self, asked: Duration) -> Bool {
  @times_limited += 1
  delay = max(asked, backoff.delay_after(@times_limited, first_delay, strictest_interval * 2))
  @waited_for_limit += delay
  @waited_for_limit <= time_limit and tasks.sleep(delay) is :woke
}

// Call this between a read and the write that rests on it. Under a strict limit, the read uses up
// what the tracker allows each time, so the write only gets through after a pause. But an edit
// that's made in the pause is lost, so it starts short, and a lone 429 doesn't cause one.
pub fn Patience.make_room(edit self) {
  pause = match @times_limited {
    0 | 1 => return
    2 => 1s
    3 => 4s
    else => strictest_interval + 1s
  }

  @waited_for_limit += pause
  if tasks.sleep(pause) is not :woke { fail error.other("the wait was interrupted") }
}
