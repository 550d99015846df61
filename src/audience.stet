// The metered server that reports combined audiences, and the count of questions put to it.
import backoff
import json { Json }
import tasks
import web
import ./outlets { Name }
import ./planner { Answer }
import ./replies { is_unfinished, read_body, refuse_unfinished }

pub type Count = Int where it >= 0, "can't be negative"

// `spent` counts every question that the server may have charged for, answered or not.
pub type Audience {
  api: web.Client,
  pub readonly allowance: Count,
  pub readonly spent: Count = 0,
  pub readonly answered: Count = 0,
}
  claim @spent <= @allowance

// The number of requests so far, apart from those that the HTTP client says it never sent.
pub spec fn questions_sent() -> Int {
  web.Client.send.calls.count(call => call.result is not some(:not_sent(_) | :invalid(_)))
}

pub type NoAnswer = allowance_spent | interrupted | server_failed(Text)

pub fn from_env(allowance: Count) -> Audience {
  Audience { api: web.from_env(url: "AUDIENCE_URL", bearer: "AUDIENCE_TOKEN"), allowance }
}

// The server knows the token, so any words of its own may have it. This is the only code that reads
// the token, and it does so just to take it out.
pub fn Audience.hide_token(self, words: Str) -> Text {
  auth = @api.auth else return words
  [(_, header)] = auth.any_secrets().headers else panic("a bearer token is one header")
  words.replace(header.trim_prefix("Bearer "), "***")
}

data Question { outlets: [Name] }
Question is Json

spec fn asks_about(request: web.Request, outlets: [Name]) -> Bool {
  request.body is :json(body) and json.spells(body, Question { outlets })
}

// A body may start with a byte-order mark.
spec fn says(response: web.Response, answer: Answer) -> Bool {
  json.means(response.body.strip_prefix("\u{feff}") else response.body, answer)
}

// Asks how many people these outlets reach, and tries again after a failure that may pass.
pub fn Audience.ask(edit self, outlets: [Name]) -> Answer {
  claim @spent == old @spent + questions_sent() and @allowance == old @allowance
  claim if fails NoAnswer(:allowance_spent) { @spent == @allowance }
  claim @answered == old @answered + if succeeds { 1 } else { 0 }

  // Each request has exactly these names, and none follows one that was answered.
  claim before web.Client.send(_, path, request) {
    path == "/reach" and request.method == "POST" and asks_about(request, outlets)
  }

  claim before web.Client.send(_, _, _) {
    every Audience.send_once(_, _) returned reply {
      not (reply is :response(response) and response.ok())
    }
  }

  claim web.Client.send.calls.size <= 4

  // The answer is what the last reply says, and that wasn't pending or partial.
  claim if succeeds {
    last Audience.send_once returned :response(response)
      and response.ok()
      and response.status is not 202 | 206
      and says(response, result)
  }

  var retries = backoff.Backoff.new(max_attempts: 4, first_delay: 500ms)
  loop {
    invariant @spent == old @spent + questions_sent()

    reply = @send_once(outlets)
    if reply is :response(response) and response.ok() {
      answer = {
        refuse_unfinished(response)
        response.parse_json<Answer>()
      } catch e {
        fail NoAnswer.server_failed(e.operator_message())
      }

      @answered += 1
      return answer
    }

    if may_pass(reply) and @spent < @allowance and retries.retries_left > 0 {
      pause = requested_pause(reply)
      if pause > 0s {
        Log.line("who-else: the audience server asked for a wait of {pause}")
      }

      if retries.wait(pause) { continue }
    }

    if tasks.is_canceled() { fail NoAnswer.interrupted }
    fail NoAnswer.server_failed(reply.describe())
  }
}

// Every try may be charged for, so the client mustn't repeat one out of this count's sight. That's
// why the effect is `:once`, although a question changes nothing.
fn Audience.send_once(edit self, outlets: [Name]) -> web.SendResult {
  claim web.Http.send.calls.size <= 1
  claim @spent == old @spent + questions_sent()
  claim if succeeds and result is :response(response) {
    last web.Client.send returned :response(head) and head.status == response.status
  }

  if tasks.is_canceled() { fail NoAnswer.interrupted }
  if @spent >= @allowance { fail NoAnswer.allowance_spent }

  body = json.encode(Question { outlets })
  request = web.Request {
    method: "POST",
    body: :json(body),
    effect: :once,
    allow_close_delimited: true,
    truncate_body: true,  // This keeps a refusal's Retry-After, however its body ends.
  }

  var call = @api.open("/reach", request, time_limit: 10s) catch reply {
    if reply is not :not_sent(_) | :invalid(_) { @spent += 1 }
    return reply
  }

  @spent += 1
  read_body(edit call)
}

fn may_pass(reply: web.SendResult) -> Bool {
  match reply {
    // This is a refusal whose body broke off. One that was just too large keeps part of its body.
    :response(response) if response.truncated and response.body.is_empty() => true
    :response(response) => response.status is 408 | 429 | 500 | 502 | 503 | 504
    :not_sent(reason) => not reason.is_lasting()
    :truncated(status, _) => not is_unfinished(status)
    :lost(_) | :timed_out => true
    :too_large(..) | :invalid(_) | :canceled(_) => false
  }
}

fn requested_pause(reply: web.SendResult) -> Duration {
  :response(response) = reply else return 0s
  response.retry_after(Clock.now()) else 0s
}
