// Turns the names that the analyst has booked into outlets that a plan can begin with.
import ./outlets { Dollars, Outlet }

pub type Refusal =
  | named_twice(Text)
  | not_for_sale(Text)
  | over_budget(outlet: Outlet, money_left: Dollars)

// This needs no prices, so it can be done before any server is called.
pub fn refuse_repeats(names: [Text]) {
  var seen = Set<Text>()
  for name in names {
    if seen.has(name) { fail Refusal.named_twice(name) }
    seen.add(name)
  }
}

// Returns the outlets with these names, in the same order and at their quoted prices.
pub fn look_up(names: [Text], for_sale: [Outlet], budget: Dollars) -> List<Outlet> {
  if names.is_empty() { return [] }

  by_name = Map.of(for_sale, outlet => (Text(outlet.name), outlet))
  var booked = List<Outlet>()
  for name in names {
    booked.push(by_name.get(name) else fail Refusal.not_for_sale(name))
  }

  // This subtracts, since the prices may be too large to add up.
  var money_left = budget
  for outlet in booked {
    if outlet.price > money_left { fail Refusal.over_budget(outlet, money_left) }
    money_left -= outlet.price
  }

  booked
}
