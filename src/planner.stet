// Decides which question to ask next, and which outlet to add. It calls no server.
//
// An outlet's gain can only shrink as the plan grows, so its last known gain is a ceiling on its
// gain now. The candidates are ranked by those ceilings, and only the leader is ever asked about.
// Once the leader's ceiling is its gain on the current plan, no other outlet can beat it.
import json { Json }
import ./outlets { Addition, Dollars, Gain, Name, Outlet, is_better, price_of }

pub type People = Int where it >= 0

// How many distinct people a set of outlets reaches, by one edition of the survey.
pub data Answer { edition: Name, people: People }
pub Answer is Json

// The edition is none until there has been an answer.
pub data Plan {
  edition: Name? = none,
  additions: List<Addition> = [],
  cost: Dollars = 0,
  reach: People = 0,
}

// The most that an outlet can add, and how many outlets the plan had when that was measured.
type Candidate { ceiling: Addition, measured_at: Size? }

// `queue` has the outlets that are affordable and may still add someone.
pub type Planner { pub readonly budget: Dollars, pub readonly plan: Plan, queue: Heap<Candidate> }
  claim @plan.cost == price_of(@plan.additions) and @plan.cost <= @budget
  claim every candidate in @queue.items() { candidate.ceiling.outlet.price <= @budget - @plan.cost }

pub data EditionChange { from: Name, to: Name }

// Why an answer can't be used.
pub type Rejection =
  | other_edition(EditionChange)
  | reach_fell(outlet: Name, from: People, to: People)
  | gain_grew(outlet: Name, from: People, to: People)

fn leads(a: Candidate, b: Candidate) -> Bool { is_better(a.ceiling, b.ceiling) }

fn unmeasured(outlet: Outlet) -> Candidate {
  Candidate { ceiling: Addition { outlet, gain: Int.max_value() }, measured_at: none }
}

pub fn Planner.new(outlets: [Outlet], budget: Dollars) -> Planner {
  candidates = outlets.filter(outlet => outlet.price <= budget).map(unmeasured)
  Planner { budget, plan: Plan {}, queue: Heap.of(candidates, leads) }
}

// Returns the outlets whose combined audience is needed next, or none if the plan is complete.
pub fn Planner.question(self) -> List<Name>? {
  leader = try @queue.peek()
  var names = @plan.additions.map(addition => addition.outlet.name)
  names.push(leader.ceiling.outlet.name)
  names
}

// Takes the answer to `question()`, and adds an outlet to the plan if that settles one.
pub fn Planner.learn(edit self, answer: Answer) {
  leader = @queue.peek() else panic("a complete plan has no question to answer")
  outlet = leader.ceiling.outlet
  if @plan.edition is some(edition) and edition != answer.edition {
    fail Rejection.other_edition(EditionChange { from: edition, to: answer.edition })
  }

  gain = answer.people - @plan.reach
  if gain < 0 {
    fail Rejection.reach_fell(outlet.name, @plan.reach, answer.people)
  }

  if gain > leader.ceiling.gain {
    fail Rejection.gain_grew(outlet.name, leader.ceiling.gain, gain)
  }

  @plan.edition = answer.edition
  if gain == 0 {
    @queue.pop(leads)
  } else {
    measured = Candidate { ceiling: Addition { outlet, gain }, measured_at: @plan.additions.size }
    @queue.replace_first(measured, leads)
  }

  @add_leader_if_settled()
}

fn Planner.add_leader_if_settled(edit self) {
  leader = @queue.peek() else return
  if leader.measured_at != @plan.additions.size { return }

  addition = leader.ceiling
  @queue.pop(leads)
  @plan.cost += addition.outlet.price
  @plan.reach += addition.gain
  @plan.additions.push(addition)

  money_left = @budget - @plan.cost
  @queue.retain(candidate => candidate.ceiling.outlet.price <= money_left, leads)
}
