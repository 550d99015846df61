// What `attempt` keeps true from one question to the next, and passes on to `build`.
part of campaign

// The edition that the file may answer in after the answers so far, if this was known before them.
spec fn trusted_since(start: Trust) -> Name? {
  if editions_seen().size == 0 {
    start.edition
  } else {
    agreed_edition(start.latest, editions_seen())
  }
}

// Whether every answer is from the plan's edition, which is `given` if that isn't none.
spec fn keeps_to_one_edition(plan: Plan, given: Name?) -> Bool {
  all_from(plan.edition, editions_seen())
    and (plan.edition == given or (given is none and editions_seen().size > 0))
}

spec fn has_kept_up(trust: Trust, start: Trust, plan: Plan) -> Bool {
  trust.edition == trusted_since(start) and trust.latest == (plan.edition else start.latest)
}

// Whether it ended at the first answer that's from another edition than the plan's, if there was
// one.
spec fn ends_at_any_change(outcome: Outcome, given: Name?, trust: Trust) -> Bool {
  edition = outcome.plan.edition
  match outcome.ending {
    :complete | :too_few_questions(..) => all_from(edition, editions_seen())
    :unanswered(..) => all_but_last_from(edition, none, editions_seen())
    :other_edition(change) => all_but_last_from(change.from, change.to, editions_seen())
      and edition == change.from
      and change.from != change.to
      and (given is not none or editions_seen().size > 1)
    :contradiction(..) if not is_stopped_by_file(outcome.ending) =>
      all_from(edition, editions_seen())
    :contradiction(..) | :not_kept(_) =>
      trust.latest is not none and all_but_last_from(edition, trust.latest, editions_seen())
  }
}

// Whether the planner has a measurement for each answer, and no others. Then what it can't rule
// out, the answers can't.
spec fn mirrors_answers(planner: Planner) -> Bool {
  (every measurement in planner.measurements {
    was_measured(planner.plan.edition, measurement.plan, measurement.outlet, measurement.gain)
  })
    and every obtain(_, _, _, asked) returned got {
      any measurement in planner.measurements {
        asked == names_in(measurement.plan) + [measurement.outlet.name]
          and got.answer.people == gain_sum(measurement.plan) + measurement.gain
      }
    }
}

spec fn agrees_if_answers_are_true(planner: Planner) -> Bool {
  every people: Population {
    if edition_describes(planner.plan.edition, people) { planner.agrees_with(people) }
  }
}

// ## Steps toward showing that the next question is needed

spec fn measures_only_its_own(planner: Planner, outlets: [Outlet]) -> Bool {
  every measurement in planner.measurements {
    outlets.has(measurement.outlet) and planner.plan.additions.starts_with(measurement.plan)
  }
}

spec fn knows_each_gain(planner: Planner, outlets: [Outlet]) -> Bool {
  so_far = planner.plan.additions
  every size in 0..=so_far.size {
    every outlet in outlets {
      every gain: Int {
        if was_measured(planner.plan.edition, so_far[..size], outlet, gain) {
          any measurement in planner.measurements {
            measurement.plan.size == size
              and measurement.outlet == outlet
              and measurement.gain == gain
          }
        }
      }
    }
  }
}

spec fn knows_who_has_answers(planner: Planner, outlets: [Outlet]) -> Bool {
  every outlet in outlets {
    has_answer(outlet) == is_measured(planner.measurements, outlet.name)
  }
}
