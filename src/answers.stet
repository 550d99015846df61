// What the audience server's answers so far have shown, for the claims. None of it supposes that
// they're true, or knows of the planner's queue.
import ./audience { Audience }
import ./greedy { names_in }
import ./outlets { Addition, Name, Outlet, gain_sum }

// Whether an answer from this edition showed that the outlet adds `gain` people to the plan.
pub spec fn was_measured(edition: Name?, plan: [Addition], outlet: Outlet, gain: Int) -> Bool {
  any Audience.ask(_, names) returned answer {
    edition == answer.edition
      and names == names_in(plan) + [outlet.name]
      and answer.people == gain_sum(plan) + gain
  }
}

// Whether each outlet is as it was quoted, and has the gain that was measured on those before it.
pub spec fn has_no_guess(edition: Name?, for_sale: [Outlet], plan: [Addition]) -> Bool {
  every at, pick in plan {
    for_sale.has(pick.outlet) and was_measured(edition, plan[..at], pick.outlet, pick.gain)
  }
}
