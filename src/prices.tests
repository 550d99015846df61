fn quote_from(replies: List<web.SendResult>) -> List<Outlet> {
  api = web.Client { site: web.site("https://prices.example"), retry: web.Retry {} }
  with Http = web.FakeHttp { replies } { Prices { api }.quote() }
}

fn quote_of(entries: Str) -> List<Outlet> {
  quote_from([web.reply(200, "\{\"outlets\":[{entries}]}")])
}

test "prices are read to the cent" {
  expect quote_of(`{"name":"a","price":19.99},{"name":"b","price":0,"kind":"web"}`)
    == [Outlet { name: "a", price: 19.99 }, Outlet { name: "b", price: 0 }]
}

test "a list that can't be trusted is refused" {
  entries = each(
    `{"name":"a","price":-1}`,
    `{"name":"a","price":0.001}`,
    `{"name":"a","price":1e30}`,
    `{"name":"a"}`,
    `{"name":"","price":1}`,
    `{"name":"a","price":1},{"name":"a","price":2}`,
  )
  expect quote_of(entries) fails error.Error { .. }
}

test "a list that's pending, partial or an error is refused" {
  reply = each(
    web.reply(202, `{"outlets":[],"status":"pending"}`),
    web.reply(206, `{"outlets":[{"name":"a","price":1}]}`),
    web.reply(200, `{"outlets":[],"error":"try later"}`),
  )
  expect quote_from([reply, web.reply(200, `{"outlets":[]}`)]) fails error.Error { .. }
}

test "any other success gives the list" {
  reply = web.reply(each(200, 201, 203), `{"outlets":[{"name":"a","price":1}],"error":null}`)
  expect quote_from([reply]) == [Outlet { name: "a", price: 1 }]
}

test "a busy server is asked again" {
  expect quote_from([web.reply(503), web.reply(200, `{"outlets":[]}`)]).is_empty()
}
