// Decides which question to ask next, and which outlet to add. It calls no server.
//
// The booked outlets come first, and one answer settles each. The others are candidates.
//
// An outlet's gain can only shrink as the plan grows, so its last known gain is a ceiling on its
// gain now. The candidates are ranked by those ceilings, and only the leader is ever asked about.
// Once the leader's ceiling is its gain on the current plan, no other outlet can beat it.
part proofs/planner

import json { Json }
import ./contradictions { Clash, Contradiction }
import ./outlets {
  Addition, Dollars, Name, Outlet, Usd, follows_booking, gain_sum, has_no_name_twice, is_better,
  is_bookable, price_of, times_bought, total_price,
}
import ./terms/greedy { Person, Population, gain_of, names_in, reach_of }

pub type People = Int where it >= 0

// How many distinct people a set of outlets reaches, by one edition of the survey.
pub data Answer { edition: Name, people: People }
pub Answer is Json

// The edition is none until the run has had an answer.
pub data Plan {
  edition: Name? = none,
  additions: List<Addition> = [],
  cost: Dollars = 0,
  reach: People = 0,
}

// The most that an outlet can add, and how many outlets the plan had when that was measured.
// `least_reach` is what the two reached together then, which a longer plan can't lower.
type Candidate { ceiling: Addition, measured_at: Size?, least_reach: People }

// An answer that was used, which showed that `outlet` adds `gain` people to `plan`.
pub data Measurement { plan: List<Addition>, outlet: Outlet, gain: People }

// `queue` has the outlets that are affordable after the booked ones and may still add someone, and
// `unmeasured_count` says how many of those have had no answer, so that they needn't be counted for
// each question.
pub type Planner {
  pub readonly budget: Dollars,
  pub readonly for_sale: ProofOnly<List<Outlet>>,
  pub readonly booked: List<Outlet>,
  pub readonly plan: Plan,
  pub readonly measurements: ProofOnly<List<Measurement>> = proof_only([]),
  queue: Heap<Candidate>,
  unmeasured_count: Size,
}
  claim @plan.cost == price_of(@plan.additions) and @plan.cost <= @budget
  claim every candidate in @queue.items() { candidate.ceiling.outlet.price <= @budget - @plan.cost }
  claim every candidate in @queue.items() { candidate.ceiling.gain > 0 }
  claim has_no_name_twice(@for_sale) and is_bookable(@booked, @for_sale, @budget)
  claim follows_booking(@plan.additions, @booked)
  claim @plan.reach == gain_sum(@plan.additions)
  claim every name: Name {
    times_bought(@plan.additions, name) + times_queued(@queue.items(), name) <= 1
  }
  claim picks_were_measured(@measurements, @for_sale, @plan.additions)
  claim ceilings_were_measured(@measurements, @for_sale, @plan.additions, @queue.items())
  claim every measurement in @measurements {
    @for_sale.has(measurement.outlet)
      and is_remembered(measurement, @plan.additions, @queue.items())
  }
  claim @unmeasured_count == @queue.items().count(candidate => candidate.measured_at is none)
  claim if @plan.additions.size < @booked.size {
    waits_for_booked(@for_sale, @booked, @budget, @queue.items())
      and @plan.cost == total_price(@booked[..@plan.additions.size])
      and every measurement in @measurements {
        measurement.plan.size < @plan.additions.size
          and measurement.outlet == @booked[measurement.plan.size]
      }
  } else {
    unmeasured_are_queued(@measurements, @for_sale, @budget - @plan.cost, @queue.items())
  }

  claim is_heap(@queue.items(), leads)
  claim if @plan.edition is none {
    @plan.reach == 0 and every candidate in @queue.items() {
      candidate.ceiling.gain == Int.max_value() and candidate.least_reach == 0
    }
  }

pub data EditionChange { from: Name, to: Name }

fn leads(a: Candidate, b: Candidate) -> Bool { is_better(a.ceiling, b.ceiling) }

fn unmeasured(outlet: Outlet) -> Candidate {
  Candidate {
    ceiling: Addition { outlet, gain: Int.max_value() },
    measured_at: none,
    least_reach: 0,
  }
}

// With no `edition`, the first answer decides which one the plan is by.
pub fn Planner.new(
  outlets: [Outlet],
  booked: [Outlet],
  budget: Dollars,
  edition: Name? = none,
) -> Planner {
  proved require has_no_name_twice(outlets) and is_bookable(booked, outlets, budget)
  claim result.measurements.is_empty() and not result.has_settled_leader()
  claim result.budget == budget and result.for_sale == outlets and result.plan.edition == edition
  claim result.booked == booked
  claim every people: Population { result.agrees_with(people) }

  booked_names = Set.of(booked.map(outlet => outlet.name))
  money_left = budget - booked.sum(outlet => outlet.price)
  candidates = outlets
    .filter(outlet => outlet.price <= money_left and not booked_names.has(outlet.name))
    .map(unmeasured)
  prove money_left == budget - total_price(booked)
  prove outlets.all_distinct(outlet => outlet.name)
  prove every outlet in outlets { booked_names.has(outlet.name) == booked.has(outlet) }
  prove waits_for_booked(outlets, booked, budget, candidates)
  prove every name: Name { times_queued(candidates, name) <= 1 }
  Planner {
    budget,
    for_sale: proof_only(outlets),
    booked,
    plan: Plan { edition },
    unmeasured_count: candidates.size,
    queue: Heap.of(candidates, leads),
  }
}

fn Planner.is_booking(self) -> Bool { @plan.additions.size < @booked.size }

// Returns the outlet to ask about next, with what's known of it.
fn Planner.next_up(self) -> Candidate? {
  if @is_booking() { return unmeasured(@booked[@plan.additions.size]) }
  @queue.peek()
}

// Returns the outlets whose combined audience is needed next, which are the plan's and then one
// more. Returns none if the plan is complete.
pub fn Planner.question(self) -> List<Name>? {
  claim (result is none) == not @has_question()
  claim if result is some(names) { names == names_in(@plan.additions) + [@leader().name] }

  claim if result is not none { @plan.cost + @leader().price <= @budget }
  claim if result is not none and not @has_settled_leader() { @leader_could_win() }

  leader = try @next_up()
  var names = @plan.additions.map(addition => addition.outlet.name)
  names.push(leader.ceiling.outlet.name)
  names
}

// Returns how many outlets need a first answer before the next one can be settled. A booked or free
// outlet waits for none of them, since it comes first whatever they reach.
pub fn Planner.answers_awaited(self) -> Size {
  claim result
    == if @is_booking() or @queue.size == 0 or @leader().price == 0 {
      0
    } else {
      outlets_unmeasured(@measurements, @for_sale, @budget - @plan.cost)
    }

  claim every people: Population {
    if result > 0 and @agrees_with(people) {
      greedy.has_every_free_outlet(people, @for_sale, @plan.additions)
    }
  }

  if @is_booking() { return 0 }

  proof leads_is_an_order(@queue.items())
  proof unmeasured_counts_agree(@measurements, @for_sale, @budget - @plan.cost, @queue.items())
  leader = @queue.peek() else return 0
  if leader.ceiling.outlet.price == 0 { 0 } else { @unmeasured_count }
}

// Takes the answer to `question()`, and adds an outlet to the plan if that settles one. An answer
// that can't be used changes nothing.
pub fn Planner.learn(edit self, answer: Answer) fails EditionChange | Contradiction {
  proved require not @has_settled_leader()
  claim @budget == old @budget and @for_sale == old @for_sale and @booked == old @booked
  claim if fails { identical(self, old self) }
  claim if succeeds {
    @measurements
      == old @measurements + [
        Measurement {
          plan: old @plan.additions,
          outlet: (old self).leader(),
          gain: answer.people - old @plan.reach,
        },
      ]
  }

  claim if succeeds { not @has_settled_leader() }
  claim if succeeds or old @plan.edition is none { @plan.edition == answer.edition }
  claim (fails EditionChange(_))
    == (old @plan.edition is some(edition) and edition != answer.edition)
  claim if fails EditionChange(change) {
    @plan.edition == change.from and answer.edition == change.to
  }

  claim if fails Contradiction(found) { found.clash is not :differs_from_file(..) }

  // A true answer from the plan's edition is never rejected, and keeps the plan right.
  claim every people: Population {
    if (old self).agrees_with(people) and (old self).is_true_answer(people, answer) {
      @agrees_with(people) and (succeeds or fails EditionChange(_))
    }
  }

  leader = @next_up() else panic("a complete plan has no question to answer")
  if @plan.edition is some(edition) and edition != answer.edition {
    fail EditionChange { from: edition, to: answer.edition }
  }

  if contradiction_in(answer.people, @plan, leader) is some(found) { fail found }

  gain = answer.people - @plan.reach
  @plan.edition = answer.edition
  if @is_booking() {
    @add_booked(gain)
  } else {
    @set_leaders_gain(gain)
    @add_leader_if_settled()
  }
}

// Checks how many people a plan and a candidate are said to reach, by what's known of each.
fn contradiction_in(people: People, plan: Plan, candidate: Candidate) -> Contradiction? {
  gain = people - plan.reach
  if 0 <= gain <= candidate.ceiling.gain and people >= candidate.least_reach { return none }

  outlet = candidate.ceiling.outlet.name
  now = plan.additions.map(addition => addition.outlet.name)
  then = now[..candidate.measured_at else 0]  // The plan that it was last measured on, if it was.
  (clash, questions): (Clash, List<List<Name>>) = if gain < 0 {
    (:reach_fell(plan.reach, people), [now, now + [outlet]])
  } else if people < candidate.least_reach {
    (:reach_with_outlet_fell(candidate.least_reach, people), [then + [outlet], now + [outlet]])
  } else {
    (:gain_grew(candidate.ceiling.gain, gain), [then, then + [outlet], now, now + [outlet]])
  }

  // An empty plan reaches nobody, and that takes no question.
  Contradiction { outlet, clash, questions: questions.filter(names => not names.is_empty()) }
}

fn Plan.add(edit self, take addition: Addition) {
  @cost += addition.outlet.price
  @reach += addition.gain
  @additions.push(addition)
}

fn Planner.add_booked(edit self, gain: People) {
  require @is_booking() and @plan.edition is not none
  claim identical(self, Planner { ..old self, plan: @plan, measurements: @measurements })
  claim @plan.edition == old @plan.edition and not @has_settled_leader()
  claim @measurements
    == old @measurements
      + [Measurement { plan: old @plan.additions, outlet: (old self).leader(), gain }]
  claim every people: Population {
    if (old self).agrees_with(people)
        and gain == gain_of(people, old @plan.additions, (old self).leader()) {
      @agrees_with(people)
    }
  }

  outlet = @booked[@plan.additions.size]
  prove @booked.all_distinct(other => other.name) and @for_sale.all_distinct(other => other.name)
  prove times_bought(@plan.additions, outlet.name) + times_queued(@queue.items(), outlet.name) == 0
  @measurements = proof_only(@measurements + [Measurement { plan: @plan.additions, outlet, gain }])
  @plan.add(Addition { outlet, gain })
}

fn Planner.set_leaders_gain(edit self, gain: People) {
  require not @is_booking() and @queue.size > 0 and @plan.edition is not none
  proved require gain <= @queue.items()[0].ceiling.gain and not @has_settled_leader()
  claim identical(self, Planner {
    ..old self,
    queue: @queue,
    unmeasured_count: @unmeasured_count,
    measurements: @measurements,
  })

  claim @measurements
    == old @measurements
      + [Measurement { plan: @plan.additions, outlet: (old self).leader(), gain }]
  claim every people: Population {
    if (old self).agrees_with(people)
        and gain == gain_of(people, @plan.additions, (old @queue).items()[0].ceiling.outlet) {
      @agrees_with(people)
    }
  }

  spec queued = @queue.items()
  proof leads_is_an_order(queued)
  leader = @queue.pop(leads) else panic("the queue isn't empty")
  spec rest = @queue.items()

  // Only the leader has left the queue, and no other candidate has its name.
  prove every candidate in queued { identical(candidate, leader) or rest.has(candidate) }
  prove times_queued(rest, leader.ceiling.outlet.name) == 0
  prove every candidate in rest {
    queued.has(candidate) and candidate.ceiling.outlet.name != leader.ceiling.outlet.name
  }

  prove every measurement in @measurements { is_remembered(measurement, @plan.additions, rest) }
  @measurements = proof_only(
    @measurements + [Measurement { plan: @plan.additions, outlet: leader.ceiling.outlet, gain }]
  )
  if leader.measured_at is none { @unmeasured_count -= 1 }
  if gain == 0 { return }

  measured = Candidate {
    ceiling: Addition { ..leader.ceiling, gain },
    measured_at: @plan.additions.size,
    least_reach: @plan.reach + gain,
  }

  proof leads_is_an_order(rest + [measured])
  spec pushed = measured
  @queue.push(measured, leads)
  prove every name: Name {
    times_queued(@queue.items(), name) == times_queued(queued, name)
  }

  prove every candidate in rest { @queue.items().has(candidate) }
  prove @queue.items().has(pushed)
}

fn Planner.add_leader_if_settled(edit self) {
  require not @is_booking() and @plan.edition is not none
  claim @booked == old @booked
  claim @budget == old @budget and @for_sale == old @for_sale and @plan.edition == old @plan.edition
  claim @measurements == old @measurements and not @has_settled_leader()
  claim every people: Population {
    if (old self).agrees_with(people) { @agrees_with(people) }
  }

  leader = @queue.peek() else return
  if leader.measured_at != @plan.additions.size { return }

  spec queued = @queue.items()
  spec earlier = @plan.additions
  addition = leader.ceiling
  prove addition == queued[0].ceiling
  @queue.pop(leads)
  @plan.add(addition)
  prove @plan.additions == earlier + [queued[0].ceiling]
  prove @plan.cost == price_of(earlier + [queued[0].ceiling])

  spec rest = @queue.items()
  prove every name: Name {
    times_bought(@plan.additions, name) + times_queued(rest, name) <= 1
  }

  prove @unmeasured_count == rest.count(candidate => candidate.measured_at is none)

  money_left = @budget - @plan.cost
  @queue.retain(candidate => candidate.ceiling.outlet.price <= money_left, leads)
  prove every name: Name {
    times_queued(@queue.items(), name) <= times_queued(rest, name)
  }

  prove @queue.items().count(candidate => candidate.measured_at is none)
    <= rest.count(candidate => candidate.measured_at is none)
  if @unmeasured_count > 0 {
    @unmeasured_count = @queue.unordered().count(candidate => candidate.measured_at is none)
  }

  proof leads_is_an_order(@queue.items())

  prove every candidate in @queue.items() { rest.has(candidate) and queued.has(candidate) }
  prove every candidate in queued { candidate == queued[0] or rest.has(candidate) }
  prove every candidate in queued {
    @queue.items().has(candidate)
      or candidate == queued[0]
      or price_of(earlier + [queued[0].ceiling]) + candidate.ceiling.outlet.price > @budget
  }

  prove not @has_settled_leader()
  prove every people: Population {
    if (old self).agrees_with(people) { @agrees_with(people) }
  } by {
    settled_leader_is_best(people, @for_sale, @budget, earlier, queued)
    ceilings_outlast_a_pick(people, @for_sale, @budget, earlier, queued, @queue.items())
    greedy.stays_greedy(people, @for_sale, @booked, @budget, earlier, queued[0].ceiling)
    prove @plan.reach == reach_of(people, names_in(@plan.additions))
  }
}

// ## Terms for the claims

pub spec fn Planner.has_question(self) -> Bool { @is_booking() or @queue.size > 0 }

// The outlet that the next question is about.
pub spec fn Planner.leader(self) -> Outlet {
  require @has_question()

  if @is_booking() { @booked[@plan.additions.size] } else { @queue.items()[0].ceiling.outlet }
}

pub spec fn Planner.has_settled_leader(self) -> Bool {
  @queue.size > 0 and @queue.items()[0].measured_at == @plan.additions.size
}

// Whether the leader is yet to be measured on this plan, and nothing that has been beats its
// ceiling.
pub spec fn Planner.leader_could_win(self) -> Bool {
  require @has_question()

  ceiling = if @is_booking() { unmeasured(@leader()).ceiling } else { @queue.items()[0].ceiling }
  times_bought(@plan.additions, ceiling.outlet.name) == 0 and every measurement in @measurements {
    is_current = measurement.plan.size == @plan.additions.size
    (if measurement.outlet.name == ceiling.outlet.name {
      not is_current and ceiling.gain <= measurement.gain
    })
      and (if is_current and measurement.gain > 0 {
        not greedy.beats(measurement.gain, measurement.outlet, ceiling)
      })
  }
}

// Whether the queue still reflects this measurement, so that it can't have to be made again.
spec fn is_remembered(measurement: Measurement, plan: [Addition], queue: [Candidate]) -> Bool {
  is_current = measurement.plan.size == plan.size
  plan.starts_with(measurement.plan)
    and (every candidate in queue {
      if candidate.ceiling.outlet.name == measurement.outlet.name {
        candidate.ceiling.gain <= measurement.gain
          and if is_current { candidate.measured_at == plan.size }
      }
    })
    and if is_current and measurement.gain > 0 {
      any candidate in queue {
        candidate.ceiling.outlet == measurement.outlet
          and candidate.ceiling.gain == measurement.gain
      }
    }
}

spec fn times_queued(queue: [Candidate], name: Name) -> Int {
  queue.count(candidate => candidate.ceiling.outlet.name == name)
}

pub spec fn is_measured(measurements: [Measurement], name: Name) -> Bool {
  any measurement in measurements { measurement.outlet.name == name }
}

pub spec fn outlets_unmeasured(measurements: [Measurement], for_sale: [Outlet], money: Usd) -> Int {
  for_sale.count(outlet => outlet.price <= money and not is_measured(measurements, outlet.name))
}

spec fn unmeasured_are_queued(
  measurements: [Measurement],
  for_sale: [Outlet],
  money_left: Usd,
  queue: [Candidate],
) -> Bool {
  (every candidate in queue {
    (candidate.measured_at is not none) == is_measured(measurements, candidate.ceiling.outlet.name)
  })
    and every outlet in for_sale {
      if outlet.price <= money_left and not is_measured(measurements, outlet.name) {
        any candidate in queue { candidate.ceiling.outlet == outlet }
      }
    }
}

// Whether the queue has just the outlets that will fit after the booked ones, all with no answer.
spec fn waits_for_booked(
  for_sale: [Outlet],
  booked: [Outlet],
  budget: Usd,
  queue: [Candidate],
) -> Bool {
  money_left = budget - total_price(booked)
  (every candidate in queue {
    outlet = candidate.ceiling.outlet
    candidate == unmeasured(outlet) and outlet.price <= money_left and not booked.has(outlet)
  })
    and every outlet in for_sale {
      if outlet.price <= money_left and not booked.has(outlet) {
        any candidate in queue { candidate.ceiling.outlet == outlet }
      }
    }
}

spec fn shows(measurements: [Measurement], plan: [Addition], addition: Addition) -> Bool {
  any measurement in measurements {
    measurement.plan == plan
      and measurement.outlet == addition.outlet
      and measurement.gain == addition.gain
  }
}

spec fn picks_were_measured(
  measurements: [Measurement],
  for_sale: [Outlet],
  plan: [Addition],
) -> Bool {
  every at, pick in plan {
    for_sale.has(pick.outlet) and shows(measurements, plan[..at], pick)
  }
}

spec fn ceilings_were_measured(
  measurements: [Measurement],
  for_sale: [Outlet],
  plan: [Addition],
  queue: [Candidate],
) -> Bool {
  every candidate in queue {
    for_sale.has(candidate.ceiling.outlet)
      and if candidate.measured_at is some(size) {
        size < plan.size or (size == plan.size and shows(measurements, plan, candidate.ceiling))
      }
  }
}

// Whether the plan so far is the right one for these people, and the queue is true of them.
pub spec fn Planner.agrees_with(self, people: [Person]) -> Bool {
  @plan.reach == reach_of(people, names_in(@plan.additions))
    and greedy.is_greedy(people, @for_sale, @booked, @budget, @plan.additions)
    and ceilings_hold(people, @for_sale, @plan.additions, @queue.items())
    and (@is_booking()
      or none_is_missing(people, @for_sale, @budget, @plan.additions, @queue.items()))
}

pub spec fn Planner.is_true_answer(self, people: [Person], answer: Answer) -> Bool {
  @has_question()
    and answer.people == reach_of(people, names_in(@plan.additions) + [@leader().name])
}

spec fn ceiling_holds(people: [Person], plan: [Addition], candidate: Candidate) -> Bool {
  gain = gain_of(people, plan, candidate.ceiling.outlet)
  gain <= candidate.ceiling.gain
    and candidate.least_reach <= reach_of(people, names_in(plan)) + gain
    and if candidate.measured_at is some(size) {
      size < plan.size or (size == plan.size and gain == candidate.ceiling.gain)
    }
}

spec fn ceilings_hold(
  people: [Person],
  for_sale: [Outlet],
  plan: [Addition],
  queue: [Candidate],
) -> Bool {
  every candidate in queue {
    for_sale.has(candidate.ceiling.outlet) and ceiling_holds(people, plan, candidate)
  }
}

spec fn none_is_missing(
  people: [Person],
  for_sale: [Outlet],
  budget: Usd,
  plan: [Addition],
  queue: [Candidate],
) -> Bool {
  every outlet in for_sale {
    if greedy.is_eligible(people, budget, plan, outlet) {
      any candidate in queue { candidate.ceiling.outlet == outlet }
    }
  }
}
