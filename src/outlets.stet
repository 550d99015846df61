// The outlets that are for sale, and the rule that says which of two is the better buy.
import json { Json }

pub type Usd = Decimal(2)
pub type Dollars = Usd where it >= 0, "can't be negative"
pub type Name = Text where not it.is_empty(), "can't be empty"

pub data Outlet { name: Name, price: Dollars }
pub Outlet is Json

pub type Gain = Int where it >= 0

// An outlet, and the number of people that it adds to a plan. Only a booked one may add nobody.
pub data Addition { outlet: Outlet, gain: Gain }

pub spec fn price_of(plan: [Addition]) -> Usd { plan.sum(addition => addition.outlet.price) }
pub spec fn gain_sum(plan: [Addition]) -> Int { plan.sum(addition => addition.gain) }

pub spec fn has_no_name_twice(outlets: [Outlet]) -> Bool {
  every name: Name { outlets.count(outlet => outlet.name == name) <= 1 }
}

pub spec fn total_price(outlets: [Outlet]) -> Usd { outlets.sum(outlet => outlet.price) }

// Whether a plan can begin with all of these outlets.
pub spec fn is_bookable(booked: [Outlet], for_sale: [Outlet], budget: Usd) -> Bool {
  has_no_name_twice(booked)
    and total_price(booked) <= budget
    and every outlet in booked { for_sale.has(outlet) }
}

// Whether the plan, as far as it goes, has the booked outlets in their order, and then only outlets
// that add someone.
pub spec fn follows_booking(plan: [Addition], booked: [Outlet]) -> Bool {
  every at, addition in plan {
    if at < booked.size { addition.outlet == booked[at] } else { addition.gain > 0 }
  }
}

pub spec fn times_bought(plan: [Addition], name: Name) -> Int {
  plan.count(addition => addition.outlet.name == name)
}

// Whether `a` adds more people per dollar than `b`, or as many and comes first by name. This
// multiplies across, so that nothing is rounded and a free outlet needs no special case.
pub fn is_better(a: Addition, b: Addition) -> Bool {
  a_worth = i128(a.gain) * b.outlet.price.units
  b_worth = i128(b.gain) * a.outlet.price.units
  a_worth > b_worth or (a_worth == b_worth and a.outlet.name < b.outlet.name)
}
