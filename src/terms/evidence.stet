// What the answers so far have shown, for the claims, whether they were bought or came from the
// file. None of it supposes that they're true, or knows of the planner's queue.
import ../outlets { Addition, Gain, Name, Outlet, Usd, gain_sum, price_of, times_bought }
import ../sources { obtain }
import ./greedy { beats, names_in }

// Whether an answer from this edition showed that the outlet adds `gain` people to the plan.
pub spec fn was_measured(edition: Name?, plan: [Addition], outlet: Outlet, gain: Int) -> Bool {
  any obtain(_, _, _, names) returned got {
    edition == got.answer.edition
      and names == names_in(plan) + [outlet.name]
      and got.answer.people == gain_sum(plan) + gain
  }
}

// Whether each outlet is as it was quoted, and has the gain that was measured on those before it.
pub spec fn has_no_guess(edition: Name?, for_sale: [Outlet], plan: [Addition]) -> Bool {
  every at, pick in plan {
    for_sale.has(pick.outlet) and was_measured(edition, plan[..at], pick.outlet, pick.gain)
  }
}

// The most that an outlet can add is what it added to a shorter plan, or the most that an answer
// can say.
spec fn adds_at_most(edition: Name?, plan: [Addition], outlet: Outlet, most: Int) -> Bool {
  most == Int.max_value()
    or any size in 0..plan.size { was_measured(edition, plan[..size], outlet, most) }
}

// Whether an outlet that has been measured on this plan would beat this one even at its best.
spec fn is_outdone(edition: Name?, for_sale: [Outlet], plan: [Addition], outlet: Outlet) -> Bool {
  any rival in for_sale {
    any gain: Gain {
      gain > 0 and was_measured(edition, plan, rival, gain) and any most: Gain {
        adds_at_most(edition, plan, outlet, most)
          and beats(gain, rival, Addition { outlet, gain: most })
      }
    }
  }
}

// Whether the budget and the answers so far leave it open if this outlet comes after the plan.
pub spec fn is_worth_asking(
  edition: Name?,
  for_sale: [Outlet],
  budget: Usd,
  plan: [Addition],
  outlet: Outlet,
) -> Bool {
  price_of(plan) + outlet.price <= budget
    and times_bought(plan, outlet.name) == 0
    and not adds_at_most(edition, plan, outlet, 0)
    and not is_outdone(edition, for_sale, plan, outlet)
    and every obtain(_, _, _, names) returned _ { names != names_in(plan) + [outlet.name] }
}

pub spec fn has_answer(outlet: Outlet) -> Bool {
  any obtain(_, _, _, names) returned _ { names.last() == outlet.name }
}

// How many of the outlets that could be bought after the plan have no answer yet.
pub spec fn outlets_unanswered(for_sale: [Outlet], budget: Usd, plan: [Addition]) -> Int {
  for_sale.count(outlet => outlet.price <= budget - price_of(plan) and not has_answer(outlet))
}
