// The server that quotes prices. Asking it is free, and needs no credential.
import error
import json { Json }
import settings
import web
import ./outlets { Name, Outlet, has_no_name_twice }
import ./replies { refuse_unfinished }

pub type Prices { api: web.Client }

pub fn from_env() -> Prices {
  url = settings.url("PRICES_URL") else fail error.other("PRICES_URL isn't set")
  Prices { api: web.Client { site: web.site(url), retry: web.Retry {} } }
}

data PriceList { outlets: List<Outlet> }
PriceList is Json

// Returns every outlet that's for sale. The audience server knows an outlet only by its name, so a
// list that has a name twice is refused.
pub fn Prices.quote(self) -> List<Outlet> {
  claim if succeeds { has_no_name_twice(result) }
  claim if succeeds {
    last web.Client.request returned response
      and response.status is not 202 | 206
      and last web.Response.parse_json<PriceList>(parsed) returned list
      and identical(parsed, response)
      and result == list.outlets
  }

  // It only reads, so it can't put a question behind the count's back.
  claim before web.Client.request(_, path, request) {
    path == "/prices" and request.method == "GET"
  }

  claim never uses network except [web.Client.request]

  // This is the request that `Client.get_json` makes, which wouldn't give the reply's status.
  reply = @api.request("/prices", web.Request {
    headers: [("accept", "application/json")],
    decompress: true,  // A long list may come as gzip.

    // An https server may end the list just by closing. If that cuts it short, it won't parse.
    allow_close_delimited: true,
  })

  refuse_unfinished(reply)
  list = reply.parse_json<PriceList>()
  var names = Set<Name>()
  for at, outlet in list.outlets {
    invariant every name: Name {
      list.outlets[..at].count(earlier => earlier.name == name)
        == if names.has(name) { 1 } else { 0 }
    }

    if names.has(outlet.name) { fail error.other("the list has {outlet.name} twice") }
    names.add(outlet.name)
  }

  list.outlets
}
