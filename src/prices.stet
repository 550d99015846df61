// The server that quotes prices. Asking it is free, and needs no credential.
import error
import json { Json }
import settings
import web
import ./outlets { Name, Outlet, has_no_name_twice }

pub type Prices { api: web.Client }

pub fn from_env() -> Prices {
  url = settings.url("PRICES_URL") else fail error.other("PRICES_URL isn't set")
  Prices { api: web.Client { site: web.site(url), retry: web.Retry {} } }
}

data PriceList { outlets: List<Outlet> }
PriceList is Json

// Returns every outlet that's for sale. The audience server knows an outlet only by its name, so a
// list that has a name twice is refused.
pub fn Prices.quote(self) -> List<Outlet> {
  claim if succeeds { has_no_name_twice(result) }
  claim if succeeds {
    last web.Client.get_json<PriceList> returned list and result == list.outlets
  }

  // It only reads, so it can't put a question behind the count's back.
  claim before web.Client.get_json<PriceList>(_, path) { path == "/prices" }
  claim never uses network except [web.Client.get_json]

  list = @api.get_json<PriceList>("/prices")
  var names = Set<Name>()
  for at, outlet in list.outlets {
    invariant every name: Name {
      list.outlets[..at].count(earlier => earlier.name == name)
        == if names.has(name) { 1 } else { 0 }
    }

    if names.has(outlet.name) { fail error.other("the list has {outlet.name} twice") }
    names.add(outlet.name)
  }

  list.outlets
}
