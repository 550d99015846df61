const good_answer = `{"edition":"spring","people":70}`

// What came of one `ask`, and how many requests the server was given.
data Outcome { people: Int?, failure: NoAnswer?, spent: Int, requests: Int }

fn ask_with(allowance: Count, replies: List<web.SendResult>) -> Outcome {
  var http = web.FakeHttp { replies }, failure: NoAnswer? = none
  var audience = Audience { api: web.Client { site: web.site("https://a.example") }, allowance }
  people: Int? = with Http = edit http {
    audience.ask(["a", "b \"2\""]).people catch e {
      failure = e
      none
    }
  }

  expect http.sent.all(request => request.body == `{"outlets":["a","b \"2\""]}`.bytes)
  Outcome { people, failure, spent: audience.spent, requests: http.sent.size }
}

test "an answer costs one question" {
  expect ask_with(1, [web.reply(200, good_answer)])
    == Outcome { people: 70, failure: none, spent: 1, requests: 1 }
}

test "nothing is sent without an allowance" {
  expect ask_with(0, [])
    == Outcome { people: none, failure: :allowance_spent, spent: 0, requests: 0 }
}

test "every try counts, since it may have been charged for" {
  expect ask_with(9, [:timed_out, web.reply(503), web.reply(429), web.reply(200, good_answer)])
    == Outcome { people: 70, failure: none, spent: 4, requests: 4 }
}

test "each failure that may pass is tried again, and counts" {
  failure: web.SendResult = each(
    web.reply(408),
    web.reply(429),
    web.reply(500),
    web.reply(502),
    web.reply(503),
    web.reply(504),
    :timed_out,
  )
  expect ask_with(9, [failure, web.reply(200, good_answer)])
    == Outcome { people: 70, failure: none, spent: 2, requests: 2 }
}

test "a try that never left this machine is free" {
  expect ask_with(1, [:not_sent(:timed_out), web.reply(200, good_answer)])
    == Outcome { people: 70, failure: none, spent: 1, requests: 2 }
}

test "tries stop at the allowance, or after four" {
  allowance = each(1..=6)
  outcome = ask_with(allowance, List.filled(9, web.reply(503)))
  expect outcome.failure is some(:server_failed(_))
  expect outcome.spent == min(allowance, 4) and outcome.requests == outcome.spent
}

test "a refusal or an unreadable answer isn't paid for twice" {
  reply = each(
    web.reply(401),
    web.reply(404),
    web.reply(501),
    web.reply(307, headers: [("location", "/reach")]),
    web.reply(200, "<html>"),
    web.reply(200, `{"people":70}`),
    web.reply(200, `{"edition":"","people":70}`),
    web.reply(200, `{"edition":"spring","people":-1}`),
  )
  outcome = ask_with(9, [reply, web.reply(200, good_answer)])
  expect outcome.failure is some(:server_failed(_)) and outcome.spent == 1
}

test "the next try waits as long as the server asks" {
  start = Clock.now()
  replies = [web.reply(429, headers: [("retry-after", "90")]), web.reply(200, good_answer)]
  expect ask_with(9, replies).people == 70
  expect Clock.now() - start >= 90s
}
