// The server that quotes prices. Asking it is free, and needs no credential.
import error
import json { Json }
import settings
import web
import ./outlets { Name, Outlet }

pub type Prices { api: web.Client }

pub fn from_env() -> Prices {
  url = settings.url("PRICES_URL") else fail error.other("PRICES_URL isn't set")
  Prices { api: web.Client { site: web.site(url), retry: web.Retry {} } }
}

data PriceList { outlets: List<Outlet> }
PriceList is Json

// Returns every outlet that's for sale. The audience server knows an outlet only by its name, so a
// list that has a name twice is refused.
pub fn Prices.quote(self) -> List<Outlet> {
  list = @api.get_json<PriceList>("/prices")
  var names = Set<Name>()
  for outlet in list.outlets {
    if names.has(outlet.name) { fail error.other("the list has {outlet.name} twice") }
    names.add(outlet.name)
  }

  list.outlets
}
