// What a right plan is, for the claims. It's defined by the people themselves and by every outlet
// that's for sale, and knows nothing of ceilings or of which questions were asked.
import ../outlets { Addition, Name, Outlet, Usd, price_of }

pub data Person { sees: List<Name> }
pub type Population = List<Person>

spec fn sees_any(person: Person, names: [Name]) -> Bool {
  any name in names { person.sees.has(name) }
}

pub spec fn reach_of(people: [Person], names: [Name]) -> Int {
  people.count(person => sees_any(person, names))
}

pub spec fn names_in(plan: [Addition]) -> [Name] { plan.map(addition => addition.outlet.name) }

pub spec fn gain_of(people: [Person], plan: [Addition], outlet: Outlet) -> Int {
  reach_of(people, names_in(plan) + [outlet.name]) - reach_of(people, names_in(plan))
}

// Whether this outlet could follow the plan: it's affordable, and would reach someone new.
pub spec fn is_eligible(people: [Person], budget: Usd, plan: [Addition], outlet: Outlet) -> Bool {
  price_of(plan) + outlet.price <= budget and gain_of(people, plan, outlet) > 0
}

pub spec fn beats(gain: Int, outlet: Outlet, pick: Addition) -> Bool {
  ours = gain * pick.outlet.price.units
  theirs = pick.gain * outlet.price.units
  ours > theirs or (ours == theirs and outlet.name < pick.outlet.name)
}

pub spec fn is_best_next(
  people: [Person],
  for_sale: [Outlet],
  budget: Usd,
  plan: [Addition],
  pick: Addition,
) -> Bool {
  for_sale.has(pick.outlet)
    and is_eligible(people, budget, plan, pick.outlet)
    and pick.gain == gain_of(people, plan, pick.outlet)
    and every other in for_sale {
      if is_eligible(people, budget, plan, other) {
        not beats(gain_of(people, plan, other), other, pick)
      }
    }
}

pub spec fn is_greedy(
  people: [Person],
  for_sale: [Outlet],
  booked: [Outlet],
  budget: Usd,
  plan: [Addition],
) -> Bool {
  every at, pick in plan {
    if at < booked.size {
      pick.outlet == booked[at] and pick.gain == gain_of(people, plan[..at], pick.outlet)
    } else {
      is_best_next(people, for_sale, budget, plan[..at], pick)
    }
  }
}

pub spec fn is_complete(
  people: [Person],
  for_sale: [Outlet],
  budget: Usd,
  plan: [Addition],
) -> Bool {
  every outlet in for_sale { not is_eligible(people, budget, plan, outlet) }
}

// Whether no free outlet would add anyone to the plan.
pub spec fn has_every_free_outlet(people: [Person], for_sale: [Outlet], plan: [Addition]) -> Bool {
  every outlet in for_sale { outlet.price > 0 or gain_of(people, plan, outlet) <= 0 }
}

// The fact that lets an old answer stand in for a new question.
pub proof fn gain_only_shrinks(people: [Person], plan: [Addition], pick: Addition, outlet: Outlet) {
  claim 0 <= gain_of(people, plan + [pick], outlet) <= gain_of(people, plan, outlet) <= people.size
  claim gain_of(people, plan + [pick], pick.outlet) == 0

  // It shrinks by no more than the pick adds, so the reach with the outlet never falls.
  claim gain_of(people, plan, outlet)
    <= gain_of(people, plan, pick.outlet) + gain_of(people, plan + [pick], outlet)

  prove names_in(plan + [pick]) == names_in(plan) + [pick.outlet.name]
}

pub proof fn stays_greedy(
  people: [Person],
  for_sale: [Outlet],
  booked: [Outlet],
  budget: Usd,
  plan: [Addition],
  pick: Addition,
) {
  require is_greedy(people, for_sale, booked, budget, plan)
  require plan.size >= booked.size and is_best_next(people, for_sale, budget, plan, pick)
  claim is_greedy(people, for_sale, booked, budget, plan + [pick])
}
