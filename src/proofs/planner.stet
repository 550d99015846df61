// The lemmas behind the planner's claims.
part of planner

proof fn leads_is_an_order(queue: [Candidate]) {
  require every candidate in queue { candidate.ceiling.gain > 0 }
  claim is_strict_weak_order(queue, leads)
}

proof fn settled_leader_is_best(
  people: [Person],
  for_sale: [Outlet],
  budget: Usd,
  plan: [Addition],
  queue: [Candidate],
) {
  require queue.size > 0 and is_heap(queue, leads) and queue[0].measured_at == plan.size
  require every candidate in queue { candidate.ceiling.gain > 0 }
  require price_of(plan) + queue[0].ceiling.outlet.price <= budget
  require ceilings_hold(people, for_sale, plan, queue)
    and none_is_missing(people, for_sale, budget, plan, queue)
  claim greedy.is_best_next(people, for_sale, budget, plan, queue[0].ceiling)

  leads_is_an_order(queue)
}

proof fn ceilings_outlast_a_pick(
  people: [Person],
  for_sale: [Outlet],
  budget: Usd,
  plan: [Addition],
  queue: [Candidate],
  kept: [Candidate],
) {
  require queue.size > 0
  require ceilings_hold(people, for_sale, plan, queue)
    and none_is_missing(people, for_sale, budget, plan, queue)
  require every candidate in kept { queue.has(candidate) }
  require every candidate in queue {
    kept.has(candidate)
      or candidate == queue[0]
      or price_of(plan + [queue[0].ceiling]) + candidate.ceiling.outlet.price > budget
  }

  claim ceilings_hold(people, for_sale, plan + [queue[0].ceiling], kept)
  claim none_is_missing(people, for_sale, budget, plan + [queue[0].ceiling], kept)

  pick = queue[0].ceiling
  prove every outlet in for_sale {
    gain_of(people, plan + [pick], outlet) <= gain_of(people, plan, outlet)
      and reach_of(people, names_in(plan)) + gain_of(people, plan, outlet)
        <= reach_of(people, names_in(plan + [pick])) + gain_of(people, plan + [pick], outlet)
  } by {
    greedy.gain_only_shrinks(people, plan, pick, outlet)
  }
}

proof fn unmeasured_counts_agree(
  measurements: [Measurement],
  for_sale: [Outlet],
  money_left: Usd,
  queue: [Candidate],
) {
  require has_no_name_twice(for_sale) and every name: Name { times_queued(queue, name) <= 1 }
  require unmeasured_are_queued(measurements, for_sale, money_left, queue)
  require every candidate in queue {
    for_sale.has(candidate.ceiling.outlet) and candidate.ceiling.outlet.price <= money_left
  }

  claim queue.count(candidate => candidate.measured_at is none)
    == outlets_unmeasured(measurements, for_sale, money_left)

  waiting = queue.filter(candidate => candidate.measured_at is none)
  wanted = for_sale.filter(
    outlet => outlet.price <= money_left and not is_measured(measurements, outlet.name)
  )
  prove queue.all_distinct(candidate => candidate.ceiling.outlet.name)
  prove for_sale.all_distinct(outlet => outlet.name)
  pigeonhole(waiting, candidate => candidate.ceiling.outlet.name, wanted.map(outlet => outlet.name))
  pigeonhole(wanted, outlet => outlet.name, waiting.map(candidate => candidate.ceiling.outlet.name))
}
