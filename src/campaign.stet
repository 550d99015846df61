// Puts the planner's questions to the audience server, until the plan is complete or can't go on.
import ./audience { Audience, NoAnswer }
import ./outlets { Dollars, Outlet }
import ./planner { Plan, Planner, Rejection }

pub type Ending = complete | unanswered(NoAnswer) | rejected(Rejection)

// However the run ended, the plan has the outlets that were settled by then.
pub data Outcome { plan: Plan, ending: Ending }

pub fn build(outlets: [Outlet], budget: Dollars, edit audience: Audience) -> Outcome {
  var planner = Planner.new(outlets, budget)
  while planner.question() is some(names) {
    answer = audience.ask(names) catch e {
      return Outcome { plan: planner.plan, ending: :unanswered(e) }
    }

    planner.learn(answer) catch e { return Outcome { plan: planner.plan, ending: :rejected(e) } }
  }

  Outcome { plan: planner.plan, ending: :complete }
}
