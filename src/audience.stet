// The metered server that reports combined audiences, and the count of questions put to it.
import backoff
import json { Json }
import tasks
import web
import ./outlets { Name }
import ./planner { Answer }
import ./replies { Reply, refuse_unfinished }

pub type Count = Int where it >= 0, "can't be negative"

// `spent` counts every question that the server may have charged for, answered or not.
pub type Audience {
  api: web.Client,
  pub readonly allowance: Count,
  pub readonly spent: Count = 0,
  pub readonly answered: Count = 0,
}
  claim @spent <= @allowance

// The number of requests so far, apart from those that the HTTP client says it never sent. The code
// only calls `Client.open`, which sends by way of one `Client.send`, as `replies.post_once` claims.
pub spec fn questions_sent() -> Int {
  web.Client.send.calls.count(call => call.result is not some(:not_sent(_) | :invalid(_)))
}

pub type NoAnswer = allowance_spent | interrupted | server_failed(Text)

pub fn from_env(allowance: Count) -> Audience {
  Audience { api: web.from_env(url: "AUDIENCE_URL", bearer: "AUDIENCE_TOKEN"), allowance }
}

// The server knows the token, so any words of its own may have it. This is the only code that reads
// the token, and it does so just to take it out.
pub fn Audience.hide_token(self, words: Str) -> Text {
  auth = @api.auth else return words
  [(_, header)] = auth.any_secrets().headers else panic("a bearer token is one header")
  words.replace(header.trim_prefix("Bearer "), "***")
}

data Question { outlets: [Name] }
Question is Json

spec fn asks_about(request: web.Request, outlets: [Name]) -> Bool {
  request.body is :json(body) and json.spells(body, Question { outlets })
}

// A body may start with a byte-order mark.
spec fn says(response: web.Response, answer: Answer) -> Bool {
  json.means(response.body.strip_prefix("\u{feff}") else response.body, answer)
}

// Asks how many people these outlets reach, and tries again after a failure that may pass.
pub fn Audience.ask(edit self, outlets: [Name]) -> Answer {
  claim @spent == old @spent + questions_sent() and @allowance == old @allowance
  claim if fails NoAnswer(:allowance_spent) { @spent == @allowance }
  claim @answered == old @answered + if succeeds { 1 } else { 0 }

  // Each request has exactly these names, and none follows one that was answered.
  claim before web.Client.send(_, path, request) {
    path == "/reach" and request.method == "POST" and asks_about(request, outlets)
  }

  claim before web.Client.send(_, _, _) {
    every replies.post_once(_, _, _) returned reply {
      not (reply.outcome is :response(response) and response.ok())
    }
  }

  claim web.Client.send.calls.size <= 4

  // The answer is what the last reply says, and that wasn't pending or partial.
  claim if succeeds {
    last replies.post_once returned reply
      and reply.outcome is :response(response)
      and response.ok()
      and response.status is not 202 | 206
      and says(response, result)
  }

  var retries = backoff.Backoff.new(max_attempts: 4, first_delay: 500ms)
  loop {
    invariant @spent == old @spent + questions_sent()

    // Without this, the limit of four tries takes a minute to prove.
    invariant web.Client.send.calls.size + retries.retries_left <= 3

    reply = @send_once(outlets)
    if reply.outcome is :response(response) and response.ok() {
      answer = {
        refuse_unfinished(response)
        response.parse_json<Answer>()
      } catch e {
        fail NoAnswer.server_failed(e.operator_message())
      }

      @answered += 1
      return answer
    }

    if reply.may_pass() and @spent < @allowance and retries.retries_left > 0 {
      pause = reply.requested_pause()
      if pause > 0s {
        Log.line("who-else: the audience server asked for a wait of {pause}")
      }

      if retries.wait(pause) { continue }
    }

    if tasks.is_canceled() { fail NoAnswer.interrupted }
    fail NoAnswer.server_failed(reply.outcome.describe())
  }
}

fn Audience.send_once(edit self, outlets: [Name]) -> Reply {
  claim web.Client.send.calls.size <= 1 and web.Http.send.calls.size <= 1
  claim @spent == old @spent + questions_sent()

  if tasks.is_canceled() { fail NoAnswer.interrupted }
  if @spent >= @allowance { fail NoAnswer.allowance_spent }

  reply = replies.post_once(@api, "/reach", json.encode(Question { outlets }))
  if reply.was_sent { @spent += 1 }
  reply
}
