// One GET, and what came of it. Only the pacer may send one, as main.stet claims.
import time
import web
import ./history { wait_kept_for }
import ./tracks { Reason }

pub const timeout: Duration = 20s

// What came of a request. A reply that broke off has a Retry-After too, which `outcome` may lack.
pub data Exchange { outcome: web.SendResult, retry_after: Duration? }

// To keep the headers of a reply that breaks off, an error needs `truncate_body`, and a 2xx needs
// its body to be read apart from them.
pub fn send(site: web.Site, path: Url) -> Exchange {
  request = web.Request { headers: [("connection", "close")], timeout, truncate_body: true }
  var call = web.Client { site }.open(path, request, time_limit: timeout) catch outcome {
    asked = if outcome is :response(refusal) { retry_after(refusal) } else { none }
    return Exchange { outcome, retry_after: asked }
  }

  outcome = web.SendResult.response(read_whole(edit call)) catch failure { failure }
  Exchange { outcome, retry_after: retry_after(call.response) }
}

fn read_whole(edit call: web.Call) -> web.Response fails web.SendResult {
  var body = List<u8>(), piece = List<u8>()
  while call.next(edit piece) { body.extend(piece) }
  web.Response { ..call.response, body }
}

// A date in Retry-After is by the server's clock, which only the reply's Date shows.
fn retry_after(response: web.Response) -> Duration? {
  now = Clock.now()
  sent_at = if response.header("date") is some(date) { time.parse_http(date, now) } else { none }
  response.retry_after(sent_at else now, limit: wait_kept_for)
}

// A 5xx may come from a gateway that has yet to pass the request on.
pub fn Exchange.may_arrive_later(self) -> Bool {
  if @outcome.status() is some(status) { status >= 500 } else { not @outcome.shows_not_done() }
}

// Returns what went wrong, for an exchange that brought no usable reply.
pub fn Exchange.trouble(self) -> Reason {
  match @outcome {
    :response(response) => reason_for_status(response.status)
    :too_large(status, _) => reason_for_status(status)
    :truncated(status, _) => if status == 200 { :no_answer } else { reason_for_status(status) }
    :lost(_) | :timed_out | :canceled(_) => :no_answer
    :not_sent(_) => :unreachable
    :invalid(_) => :rejected
  }
}

table reason_for_status(status: u16) -> Reason {
  200..=299        => :bad_reply
  404              => :unknown_target
  429              => :throttled
  408 or 500..=599 => :no_answer
  else             => :rejected
}
