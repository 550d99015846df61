// Turns the names that the analyst has booked into outlets that a plan can begin with.
import ./outlets { Dollars, Outlet, has_no_name_twice, is_bookable, total_price }

pub type Refusal =
  | named_twice(Text)
  | not_for_sale(Text)
  | over_budget(outlet: Outlet, money_left: Dollars)

// This needs no prices, so it can be done before any server is called.
pub fn refuse_repeats(names: [Text]) {
  claim succeeds == names.all_distinct(name => name)

  var seen = Set<Text>()
  for at, name in names {
    invariant every other: Text { seen.has(other) == names[..at].has(other) }

    if seen.has(name) { fail Refusal.named_twice(name) }
    seen.add(name)
  }
}

pub spec fn is_quote_for(names: [Text], for_sale: [Outlet], outlets: [Outlet]) -> Bool {
  outlets.size == names.size
    and every at, outlet in outlets { for_sale.has(outlet) and outlet.name == names[at] }
}

// Returns the outlets with these names, in the same order and at their quoted prices.
pub fn look_up(names: [Text], for_sale: [Outlet], budget: Dollars) -> List<Outlet> {
  proved require names.all_distinct(name => name) and has_no_name_twice(for_sale)
  claim if succeeds {
    is_quote_for(names, for_sale, result) and is_bookable(result, for_sale, budget)
  }

  // It only refuses a name that isn't for sale, or outlets that cost more than the budget.
  claim every quote: List<Outlet> {
    if is_quote_for(names, for_sale, quote) and total_price(quote) <= budget { succeeds }
  }

  if names.is_empty() { return [] }

  by_name = Map.of(for_sale, outlet => (Text(outlet.name), outlet))
  var booked = List<Outlet>()
  for name in names {
    booked.push(by_name.get(name) else fail Refusal.not_for_sale(name))
  }

  // This subtracts, since the prices may be too large to add up.
  var money_left = budget
  for at, outlet in booked {
    invariant money_left == budget - total_price(booked[..at])

    if outlet.price > money_left { fail Refusal.over_budget(outlet, money_left) }
    money_left -= outlet.price
  }

  booked
}
