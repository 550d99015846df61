// Gets the reply to one request, and tells whether it's finished or worth another try.
import error
import json { Json }
import tasks
import web

// A 202 means that the work is still pending, and a 206 that this is just a part of the result.
fn is_unfinished(status: u16) -> Bool { status is 202 | 206 }

data Remarks is Json { error: json.RawJson? }

// The error's own words aren't passed on, since they may have the token.
pub fn refuse_unfinished(success: web.Response) {
  if is_unfinished(success.status) {
    fail error.other("the reply's status was {success.status}, so it isn't finished")
  }

  reported = success.parse_json<Remarks>().error else return
  if reported.text() is not "null" | "false" | `""` {
    fail error.other("the reply reported an error")
  }
}

// What came of one request. A refusal is a 4xx or a 5xx.
pub data Reply { outcome: web.SendResult, was_sent: Bool = true, refusal_broke_off: Bool = false }

// Posts this JSON, and reads the whole reply.
//
// `Client.open` hands the request to `Client.send`, which is why the claims count those calls. It
// returns once the headers of a success have come, and fails with any other outcome.
pub fn post_once(api: web.Client, path: Url, body: Str) -> Reply {
  claim web.Client.send.calls.size == 1 and web.Http.send.calls.size <= 1

  // A response has the server's status. Its body is exactly the pieces that were received, in
  // order, unless the client read it whole.
  claim if result.outcome is :response(response) {
    last web.Client.send returned :response(head)
      and head.status == response.status
      and (response.body == pieces_received()
        or any web.Client.open(_, _, _, _) failed outcome { identical(outcome, result.outcome) })
  }

  claim never uses web.Call.next except [next_piece]

  request = web.Request {
    method: "POST",
    body: :json(body),
    effect: :once,  // Every try may be charged for, so the client mustn't repeat one by itself.
    allow_close_delimited: true,  // An https server may close without close_notify.
    truncate_body: true,  // This keeps a refusal's Retry-After, however its body ends.
  }

  var call = api.open(path, request, time_limit: 10s) catch outcome {
    // With `truncate_body`, a refusal is `truncated` both if it was too large and if it broke off.
    // The only difference is that the client keeps the start of the first, and none of the second.
    return Reply {
      was_sent: outcome is not :not_sent(_) | :invalid(_),
      refusal_broke_off: outcome is :response(refusal)
        and refusal.truncated
        and refusal.body.is_empty(),
      outcome,
    }
  }

  Reply { outcome: read_body(edit call) }
}

// Whether this is a failure that another try may not meet.
pub fn Reply.may_pass(self) -> Bool {
  match @outcome {
    :response(response) =>
      @refusal_broke_off or response.status is 408 | 429 | 500 | 502 | 503 | 504
    :not_sent(reason) => not reason.is_lasting()
    :truncated(status, _) => not is_unfinished(status)
    :lost(_) | :timed_out => true
    :too_large(..) | :invalid(_) | :canceled(_) => false
  }
}

pub fn Reply.requested_pause(self) -> Duration {
  :response(response) = @outcome else return 0s
  response.retry_after(Clock.now()) else 0s
}

// Every piece that the HTTP client has handed over so far, in order.
spec fn pieces_received() -> [u8] {
  next_piece.calls.flat_map(call => (call.result else none) else [])
}

// With no stated end, only the JSON shows whether a body is whole. The HTTP client's `send` would
// throw away even a whole one if its connection is reset, so this reads the body itself.
fn read_body(edit call: web.Call) -> web.SendResult {
  claim if result is :response(response) { response.body == pieces_received() }

  // It reads to the end of the body, or until the connection has closed.
  claim if result is :response(_) {
    last next_piece returned none or next_piece failed :truncated(_, :ended_early)
  }

  ends_by_closing =
    call.response.content_length() is none and call.response.header("transfer-encoding") is none
  var reply = web.Response { status: call.response.status }
  loop {
    invariant reply.body == pieces_received()

    piece = next_piece(edit call) catch failure {
      match failure {
        :truncated(_, :ended_early) if ends_by_closing and is_whole_json(reply) => none

        // The client's words for :out_of_time name limits that this program doesn't have.
        :truncated(status, :out_of_time) => return :truncated(status, :timed_out)
        :response(_) => panic("a call has only one response")
        else => return failure
      }
    }

    reply.body.extend(piece else return :response(reply))
  }
}

// Returns none at the end of the body. The reply has been paid for, so what has already come of it
// is read even after Ctrl-C.
fn next_piece(edit call: web.Call) -> List<u8>? {
  claim web.Call.next.calls.size == 1
  claim if fails web.SendResult(failure) {
    any web.Call.next(_, _, _) failed given { identical(given, failure) }
  }

  claim if succeeds {
    any web.Call.next(_, given, _) returned has_more {
      if has_more { result == given } else { result is none }
    }
  }

  var piece = List<u8>()
  has_more = if tasks.is_canceled() {
    as_cleanup(() => call.next(edit piece, idle_timeout: 0s))
  } else {
    call.next(edit piece)
  }

  if has_more { piece } else { none }
}

fn is_whole_json(response: web.Response) -> Bool {
  _ = response.parse_json<json.RawJson>() catch _ { return false }
  true
}
