// Reads a reply that has a status of success, and tells whether it's finished.
import error
import json { Json }
import tasks
import web

// A 202 means that the work is still pending, and a 206 that this is just a part of the result.
pub fn is_unfinished(status: u16) -> Bool { status is 202 | 206 }

data Remarks is Json { error: json.RawJson? }

// The error's own words aren't passed on, since they may have the token.
pub fn refuse_unfinished(success: web.Response) {
  if is_unfinished(success.status) {
    fail error.other("the reply's status was {success.status}, so it isn't finished")
  }

  reported = success.parse_json<Remarks>().error else return
  if reported.text() is not "null" | "false" | `""` {
    fail error.other("the reply reported an error")
  }
}

// With no stated end, only the JSON shows whether a body is whole. The HTTP client's `send` would
// throw away even a whole one if its connection is reset, so this reads the body itself.
pub fn read_body(edit call: web.Call) -> web.SendResult {
  ends_by_closing =
    call.response.content_length() is none and call.response.header("transfer-encoding") is none
  var reply = web.Response { status: call.response.status }, piece = List<u8>()
  loop {
    has_more = next_piece(edit call, edit piece) catch failure {
      match failure {
        :truncated(_, :ended_early) if ends_by_closing and is_whole_json(reply) => false

        // The client's words for :out_of_time name limits that this program doesn't have.
        :truncated(status, :out_of_time) => return :truncated(status, :timed_out)
        :response(_) => panic("a call has only one response")
        else => return failure
      }
    }

    if not has_more { return :response(reply) }
    reply.body.extend(piece)
  }
}

// The reply has been paid for, so what has already come of it is read even after Ctrl-C.
fn next_piece(edit call: web.Call, edit piece: List<u8>) -> Bool {
  if not tasks.is_canceled() { return call.next(edit piece) }
  as_cleanup(() => call.next(edit piece, idle_timeout: 0s))
}

fn is_whole_json(response: web.Response) -> Bool {
  _ = response.parse_json<json.RawJson>() catch _ { return false }
  true
}
