// Puts the planner's questions to the audience server, until the plan is complete or can't go on.
import ./audience { Audience, NoAnswer, questions_sent }
import ./outlets { Dollars, Outlet, price_of }
import ./planner { EditionChange, Plan, Planner, Rejection }

pub type Ending = complete | unanswered(NoAnswer) | rejected(Rejection)

// However the run ended, the plan has the outlets that were settled by then.
pub data Outcome { plan: Plan, ending: Ending, restart: EditionChange? = none }

// If the survey's edition changes, this starts again from nothing with the questions that are left.
// It does that only once, so that a server that keeps switching can't use up the allowance.
pub fn build(outlets: [Outlet], budget: Dollars, edit audience: Audience) -> Outcome {
  // The plan never costs more than the budget.
  claim result.plan.cost == price_of(result.plan.additions) and result.plan.cost <= budget

  // Every question that may have been charged for is counted.
  claim audience.spent == old audience.spent + questions_sent()
  claim audience.allowance == old audience.allowance

  first = attempt(outlets, budget, edit audience)
  :rejected(:other_edition(change)) = first.ending else return first

  // Both plans have been paid for, so if neither is complete, keep the one that got further.
  second = attempt(outlets, budget, edit audience)
  keeps_second =
    second.ending is :complete or second.plan.additions.size >= first.plan.additions.size
  Outcome {
    plan: if keeps_second { second.plan } else { first.plan },
    ending: second.ending,
    restart: change,
  }
}

fn attempt(outlets: [Outlet], budget: Dollars, edit audience: Audience) -> Outcome {
  claim result.plan.cost == price_of(result.plan.additions) and result.plan.cost <= budget
  claim audience.spent == old audience.spent + questions_sent()
  claim audience.allowance == old audience.allowance

  var planner = Planner.new(outlets, budget)
  while planner.question() is some(names) {
    invariant audience.spent == old audience.spent + questions_sent()

    answer = audience.ask(names) catch e {
      return Outcome { plan: planner.plan, ending: :unanswered(e) }
    }

    planner.learn(answer) catch e { return Outcome { plan: planner.plan, ending: :rejected(e) } }
  }

  Outcome { plan: planner.plan, ending: :complete }
}
