const good_answer = `{"edition":"spring","people":70}`

// What came of one `ask`, and how many requests the server was given.
data Outcome { people: Int?, failure: NoAnswer?, spent: Int, requests: Int }

fn ask_with(allowance: Count, replies: List<web.SendResult>) -> Outcome {
  var http = web.FakeHttp { replies }, failure: NoAnswer? = none
  var audience = Audience { api: web.Client { site: web.site("https://a.example") }, allowance }
  people: Int? = with Http = edit http {
    audience.ask(["a", "b \"2\""]).people catch e {
      failure = e
      none
    }
  }

  expect http.sent.all(request => request.body == `{"outlets":["a","b \"2\""]}`.bytes)
  Outcome { people, failure, spent: audience.spent, requests: http.sent.size }
}

test "an answer costs one question" {
  expect ask_with(1, [web.reply(200, good_answer)])
    == Outcome { people: 70, failure: none, spent: 1, requests: 1 }
}

test "nothing is sent without an allowance" {
  expect ask_with(0, [])
    == Outcome { people: none, failure: :allowance_spent, spent: 0, requests: 0 }
}

test "every try counts, since it may have been charged for" {
  expect ask_with(9, [:timed_out, web.reply(503), web.reply(429), web.reply(200, good_answer)])
    == Outcome { people: 70, failure: none, spent: 4, requests: 4 }
}

test "each failure that may pass is tried again, and counts" {
  failure: web.SendResult = each(
    web.reply(408),
    web.reply(429),
    web.reply(500),
    web.reply(502),
    web.reply(503),
    web.reply(504),
    :timed_out,
  )
  expect ask_with(9, [failure, web.reply(200, good_answer)])
    == Outcome { people: 70, failure: none, spent: 2, requests: 2 }
}

test "a try that never left this machine is free" {
  expect ask_with(1, [:not_sent(:timed_out), web.reply(200, good_answer)])
    == Outcome { people: 70, failure: none, spent: 1, requests: 2 }
}

test "tries stop at the allowance, or after four" {
  allowance = each(1..=6)
  outcome = ask_with(allowance, List.filled(9, web.reply(503)))
  expect outcome.failure is some(:server_failed(_))
  expect outcome.spent == min(allowance, 4) and outcome.requests == outcome.spent
}

test "a refusal or an unreadable answer isn't paid for twice" {
  reply = each(
    web.reply(401),
    web.reply(404),
    web.reply(501),
    web.reply(307, headers: [("location", "/reach")]),
    web.reply(200, "<html>"),
    web.reply(200, `{"people":70}`),
    web.reply(200, `{"edition":"","people":70}`),
    web.reply(200, `{"edition":"spring","people":-1}`),
  )
  expect_paid_once_for_nothing(reply)
}

fn expect_paid_once_for_nothing(reply: web.SendResult) {
  outcome = ask_with(9, [reply, web.reply(200, good_answer)])
  expect outcome.failure is some(:server_failed(_)) and outcome.spent == 1
}

test "a success is an answer just if it's finished and reports no error, and is paid for once" {
  harmless: [Str] = [
    "",
    `,"error":null`,
    `, "error" : false `,
    `,"error":""`,
    `,"errors":"x"`,
    `,"note":{"error":"x"}`,
  ]
  errors: [Str] = [`"try later"`, `" "`, `"null"`, `"false"`, "true", "0", "503", "[]", "\{}"]
  reports = errors.map(error => `,"error":` + error) + [`,"\u0065rror":1`, `,"error":1,"error":""`]

  for status in 200..300 {
    if status == 204 { continue }  // It has no body.
    for fields in harmless.map(Text) + reports {
      reply = web.reply(u16(status), good_answer.replace("}", "{fields}}"))
      if status is not 202 | 206 and harmless.has(fields) {
        expect ask_with(9, [reply]) == Outcome { people: 70, failure: none, spent: 1, requests: 1 }
      } else {
        expect_paid_once_for_nothing(reply)
      }
    }
  }
}

test "a pending or partial reply isn't paid for again even if its body breaks off" {
  expect_paid_once_for_nothing(:truncated(each(202, 206), each(:ended_early, :timed_out)))
}

test "a refusal that may pass is still tried again if it reports an error" {
  busy = web.reply(each(429, 503), `{"error":"try later"}`)
  expect ask_with(9, [busy, web.reply(200, good_answer)]).people == 70
}

test "the next try waits as long as the server asks" {
  start = Clock.now()
  replies = [web.reply(429, headers: [("retry-after", "90")]), web.reply(200, good_answer)]
  expect ask_with(9, replies).people == 70
  expect Clock.now() - start >= 90s
}
