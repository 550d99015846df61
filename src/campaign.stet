// Puts the planner's questions to the audience server, until the plan is complete or can't go on.
import io
import ./answer_file { AnswerFile }
import ./terms/evidence {
  has_answer, has_no_guess, is_worth_asking, outlets_unanswered, was_measured,
}
import ./audience { Audience, Count, NoAnswer, questions_sent }
import ./terms/editions {
  agreed_edition, all_from, changed_twice, editions_seen, all_but_last_from,
}
import ./terms/greedy { Person, Population, is_complete, is_greedy, names_in, reach_of }
import ./contradictions { Clash, Contradiction }
import ./outlets {
  Dollars, Name, Outlet, follows_booking, gain_sum, has_no_name_twice, is_bookable, price_of,
  times_bought,
}
import ./planner { Answer, EditionChange, Plan, Planner, is_measured, outlets_unmeasured }
import ./sources { Obtained, obtain }
import ./trust { Trust }
import ./turns { take_turn }

// `lines_to_check` has the lines of the file that hold the answers that clashed.
pub type Ending =
  | complete
  | too_few_questions(needed: Count, left: Count)
  | unanswered(outlet: Name, NoAnswer)
  | other_edition(EditionChange)
  | contradiction(Contradiction, lines_to_check: List<Int>)
  | not_kept(io.Error)

// However the run ended, the plan has the outlets that were settled by then.
pub data Outcome { plan: Plan, ending: Ending, restart: EditionChange? = none }

// Whether every answer so far from this edition is true of these people. Answers from any other
// edition may say anything.
pub spec fn edition_describes(edition: Name?, people: [Person]) -> Bool {
  every obtain(_, _, _, names) returned got {
    if edition == got.answer.edition { got.answer.people == reach_of(people, names) }
  }
}

spec fn answers_conflict(edition: Name?) -> Bool {
  every people: Population { not edition_describes(edition, people) }
}

// Whether the latest answer really can't be true. Either the file has another count for it, or no
// population would give it and the others from its edition.
spec fn is_real(clash: Clash, file: AnswerFile?) -> Bool {
  last obtain(_, _, _, names) returned got
    and if clash is :differs_from_file(edition, kept, bought) {
      got.answer == Answer { edition, people: bought }
        and file?.kept.count_for(edition, names) == kept
        and kept != bought
    } else {
      answers_conflict(got.answer.edition)
    }
}

spec fn is_stopped_by_file(ending: Ending) -> Bool {
  ending is :contradiction(Contradiction { clash: :differs_from_file(..), .. }, _) | :not_kept(_)
}

// The edition that the file may answer in after the answers so far, if this was known before them.
spec fn trusted_since(start: Trust) -> Name? {
  if editions_seen().size == 0 {
    start.edition
  } else {
    agreed_edition(start.latest, editions_seen())
  }
}

spec fn bought_answers_were_kept() -> Bool {
  after obtain(_, _, _, names) returned got {
    not got.is_bought
      or any AnswerFile.add(_, added, answer) returned _ { added == names and answer == got.answer }
  }
}

// What holds of a plan even if the answers were wrong.
pub spec fn is_sound(plan: Plan, for_sale: [Outlet], booked: [Outlet], budget: Dollars) -> Bool {
  plan.cost == price_of(plan.additions)
    and plan.cost <= budget
    and plan.reach == gain_sum(plan.additions)
    and follows_booking(plan.additions, booked)
    and has_no_guess(plan.edition, for_sale, plan.additions)
    and every name: Name { times_bought(plan.additions, name) <= 1 }
}

// Whether these are the names of a plan so far, and then of an outlet that could still come next.
// That's the next booked outlet, if one is left. Otherwise, unless it's free or there's a file, the
// questions left must also cover every outlet that has no answer yet.
spec fn is_needed(
  names: [Name],
  for_sale: [Outlet],
  booked: [Outlet],
  budget: Dollars,
  questions_left: Int,
  has_file: Bool,
) -> Bool {
  any plan: Plan {
    all_from(plan.edition, editions_seen())
      and is_sound(plan, for_sale, booked, budget)
      and any outlet in for_sale {
        names == names_in(plan.additions) + [outlet.name]
          and is_worth_asking(plan.edition, for_sale, budget, plan.additions, outlet)
          and if plan.additions.size < booked.size {
            outlet == booked[plan.additions.size]
          } else {
            outlet.price == 0
              or has_file
              or outlets_unanswered(for_sale, budget, plan.additions) <= questions_left
          }
      }
  }
}

pub spec fn Outcome.is_right_for(
  self,
  people: [Person],
  for_sale: [Outlet],
  booked: [Outlet],
  budget: Dollars,
) -> Bool {
  is_greedy(people, for_sale, booked, budget, @plan.additions)
    and @plan.reach == reach_of(people, names_in(@plan.additions))
    and if @ending is :complete { is_complete(people, for_sale, budget, @plan.additions) }
}

// If the survey's edition changes, this starts again from nothing with the questions that are left.
// It does that only once, so that a server that keeps switching can't use up the allowance.
pub fn build(
  outlets: [Outlet],
  booked: [Outlet],
  budget: Dollars,
  edit audience: Audience,
  edit file: AnswerFile?,
) -> Outcome {
  proved require has_no_name_twice(outlets) and is_bookable(booked, outlets, budget)

  // The plan fits the budget at the quoted prices, has no outlet twice, and has no number that
  // didn't come from its own edition's answers.
  claim is_sound(result.plan, outlets, booked, budget)

  // No booked outlet is left out of a complete plan, or for having too few questions.
  claim if result.ending is :complete | :too_few_questions(..) {
    result.plan.additions.size >= booked.size
  }

  // Every question that may have been charged for is counted.
  claim audience.spent == old audience.spent + questions_sent()
  claim audience.allowance == old audience.allowance

  // The plan is the one that asking about every outlet would give, by its own edition alone.
  claim every people: Population {
    if edition_describes(result.plan.edition, people) {
      result.is_right_for(people, outlets, booked, budget)
    }
  }

  // No answer is called a contradiction unless it is one.
  claim if result.ending is :contradiction(found, _) { is_real(found.clash, file) }

  // No question is wasted, as `attempt` claims. Only a new edition makes it start afresh.
  claim never uses Audience.ask except [obtain]
  claim never uses obtain except [attempt]
  claim before attempt(for_sale, start, limit, _, _, _, _) {
    for_sale == outlets and start == booked and limit == budget
  }

  claim attempt.calls.size == if result.restart is none { 1 } else { 2 }

  // It ends as its last attempt did. If that's early, it keeps the most outlets that it can.
  claim last attempt returned latest and result.ending == latest.ending
  claim result.ending is :complete or every attempt(_, _, _, _, _, _, _) returned tried {
    tried.plan.additions.size <= result.plan.additions.size
  }

  // It never says that the questions ran out while there's one left.
  claim if result.ending is :unanswered(_, :allowance_spent) {
    audience.spent == audience.allowance
  }

  // It may say that too few are left, with their true number. `attempt` says what `needed` is.
  claim if result.ending is :too_few_questions(needed, left) {
    left == audience.allowance - audience.spent and left < needed and old file is none
  }

  // A second change of edition stops the run at once, and a first one doesn't. But the file can
  // stop it at any answer, and that's then the reason.
  claim before obtain(_, _, _, _) { not changed_twice(editions_seen()) }
  claim is_stopped_by_file(result.ending)
    or (result.ending is :other_edition(_)) == changed_twice(editions_seen())

  // A restart is reported if the answers came from more than one edition, and only then. There's
  // none if the file stops the run at the answer that revealed the new edition.
  claim match result.restart {
    none => every at, seen in editions_seen() {
      seen is none
        or seen == result.plan.edition
        or (is_stopped_by_file(result.ending) and at == editions_seen().size - 1)
    }
    some(change) => editions_seen().has(change.from)
      and editions_seen().has(change.to)
      and change.from != change.to
  }

  claim if result.restart is some(change) and result.ending is :complete {
    result.plan.edition == change.to
  }

  // A write that fails is the reason that the run ends with.
  claim (result.ending is :not_kept(_)) == (AnswerFile.add failed _)

  // If any question may be bought, the file is searched just when the last two answers agree on
  // their edition, and for an answer from that one. The file's last answer comes before the run's
  // first. `obtain` only buys an answer that isn't found.
  claim before obtain(_, searched, known, _) {
    last_in_file = (old file)?.kept.last_edition
    (searched is none) == (old file is none)
      and known
        == if old audience.allowance == 0 {
          last_in_file
        } else {
          agreed_edition(last_in_file, editions_seen())
        }
  }

  // Each bought answer is in the file before anything more is asked, and when the run ends, unless
  // it was a contradiction or couldn't be written.
  claim before obtain(_, _, _, _) { old file is none or bought_answers_were_kept() }
  claim old file is none
    or result.ending is :contradiction(..) | :not_kept(_)
    or bought_answers_were_kept()

  var trust = Trust(file?.kept.last_edition, audience.allowance)
  first = attempt(outlets, booked, budget, copy trust.edition, edit trust, edit audience, edit file)
  :other_edition(change) = first.ending else return first

  // This is held to the new edition from its first answer, or a change there would go unseen.
  second = attempt(outlets, booked, budget, change.to, edit trust, edit audience, edit file)

  // Both plans have been paid for, so if neither is complete, keep the one that got further.
  keeps_second =
    second.ending is :complete or second.plan.additions.size >= first.plan.additions.size
  Outcome {
    plan: if keeps_second { second.plan } else { first.plan },
    ending: second.ending,
    restart: change,
  }
}

fn attempt(
  outlets: [Outlet],
  booked: [Outlet],
  budget: Dollars,
  edition: Name?,
  edit trust: Trust,
  edit audience: Audience,
  edit file: AnswerFile?,
) -> Outcome {
  proved require has_no_name_twice(outlets) and is_bookable(booked, outlets, budget)
  proved require (edition is none or edition == trust.latest)
    and (trust.edition is none or trust.edition == edition)
  claim is_sound(result.plan, outlets, booked, budget)
  claim if result.ending is :complete | :too_few_questions(..) {
    result.plan.additions.size >= booked.size
  }

  claim audience.spent == old audience.spent + questions_sent()
  claim audience.allowance == old audience.allowance
  claim every people: Population {
    if edition_describes(result.plan.edition, people) {
      result.is_right_for(people, outlets, booked, budget)
    }
  }

  claim if result.ending is :contradiction(found, _) { is_real(found.clash, file) }

  // Nothing is asked about an outlet that the budget or this attempt's answers have ruled out, or
  // with too few questions left to settle one.
  claim before obtain(meter, _, _, names) {
    is_needed(names, outlets, booked, budget, meter.allowance - meter.spent, old file is not none)
  }

  // It only stops early at a question that was needed, and has every outlet that was settled by
  // then.
  claim match result.ending {
    :complete => obtain never failed
    :too_few_questions(..) => obtain never failed
      and every obtain(_, _, _, names) returned _ { names.size - 1 <= result.plan.additions.size }
    :unanswered(outlet, reason) => any obtain(_, _, _, names) failed failure {
      names == names_in(result.plan.additions) + [outlet] and failure == reason
    }
    :not_kept(_) => obtain never failed
      and every obtain(_, _, _, names) returned _ { names.size - 1 <= result.plan.additions.size }
    :other_edition(_) | :contradiction(..) => last obtain(_, _, _, names) returned _
      and names.size > 0
      and names[..names.size - 1] == names_in(result.plan.additions)
  }

  claim if result.ending is :unanswered(_, :allowance_spent) {
    audience.spent == audience.allowance
  }

  // It only has too few questions if more outlets lack an answer than there are questions left, and
  // every free outlet has been dealt with.
  claim if result.ending is :too_few_questions(needed, left) {
    left == audience.allowance - audience.spent
      and left < needed
      and old file is none
      and needed == outlets_unanswered(outlets, budget, result.plan.additions)
      and every people: Population {
        if edition_describes(result.plan.edition, people) {
          greedy.has_every_free_outlet(people, outlets, result.plan.additions)
        }
      }
  }

  // It ends at the first answer that's from another edition than the plan's.
  claim result.restart is none and (edition is none or result.plan.edition == edition)
  claim before obtain(_, _, _, _) {
    all_from(edition else editions_seen().first() else none, editions_seen())
  }

  claim match result.ending {
    :complete | :too_few_questions(..) => all_from(result.plan.edition, editions_seen())
    :unanswered(..) => all_but_last_from(result.plan.edition, none, editions_seen())
    :other_edition(change) => all_but_last_from(change.from, change.to, editions_seen())
      and result.plan.edition == change.from
      and change.from != change.to
      and (edition is not none or editions_seen().size > 1)
    :contradiction(..) if not is_stopped_by_file(result.ending) =>
      all_from(result.plan.edition, editions_seen())
    :contradiction(..) | :not_kept(_) => trust.latest is not none
      and all_but_last_from(result.plan.edition, trust.latest, editions_seen())
  }

  // Only a bought answer can be from another edition, and the file isn't trusted after one.
  claim if result.ending is :other_edition(change) {
    audience.allowance > 0
      and last obtain returned got
      and got.answer.edition == change.to
      and trust.edition is none
      and trust.latest == change.to
  }

  // It uses the file as `build` claims.
  claim (file is none) == (old file is none)
  claim (result.ending is :not_kept(_)) == (AnswerFile.add failed _)

  claim before obtain(_, searched, known, _) {
    (searched is none) == (old file is none)
      and known == trusted_since(old trust)
      and (old audience.allowance > 0 or known == old trust.edition)
  }

  claim before obtain(_, _, _, _) { old file is none or bought_answers_were_kept() }
  claim old file is none
    or result.ending is :contradiction(..) | :not_kept(_)
    or bought_answers_were_kept()

  var planner = Planner.new(outlets, booked, budget, edition)
  while planner.question() is some(names) {
    invariant audience.spent == old audience.spent + questions_sent()
    invariant (file is none) == (old file is none)
    invariant old file is none or bought_answers_were_kept()

    invariant all_from(planner.plan.edition, editions_seen())
    invariant planner.plan.edition == edition or (edition is none and editions_seen().size > 0)
    invariant editions_seen().size > 0 or planner.plan.edition == edition
    invariant trust.edition == trusted_since(old trust)
    invariant trust.latest
      == if editions_seen().size > 0 { planner.plan.edition } else { old trust.latest }
    invariant audience.allowance > 0
      or trust.edition == old trust.edition and planner.plan.edition == edition

    invariant every measurement in planner.measurements {
      was_measured(planner.plan.edition, measurement.plan, measurement.outlet, measurement.gain)
    }

    invariant not planner.has_settled_leader()

    // The planner has a measurement for each answer, so what it can't rule out, the answers can't.
    invariant every obtain(_, _, _, asked) returned got {
      any measurement in planner.measurements {
        asked == names_in(measurement.plan) + [measurement.outlet.name]
          and got.answer.people == gain_sum(measurement.plan) + measurement.gain
      }
    }

    invariant every people: Population {
      if edition_describes(planner.plan.edition, people) { planner.agrees_with(people) }
    }

    spec so_far = planner.plan.additions
    prove outlets.all_distinct(outlet => outlet.name)
    prove every measurement in planner.measurements {
      outlets.has(measurement.outlet) and so_far.starts_with(measurement.plan)
    }

    prove every size in 0..=so_far.size {
      every outlet in outlets {
        every gain: Int {
          if was_measured(planner.plan.edition, so_far[..size], outlet, gain) {
            any measurement in planner.measurements {
              measurement.plan.size == size
                and measurement.outlet == outlet
                and measurement.gain == gain
            }
          }
        }
      }
    }

    prove is_sound(planner.plan, outlets, booked, budget)
    prove is_worth_asking(
      planner.plan.edition,
      outlets,
      budget,
      planner.plan.additions,
      planner.leader(),
    )

    prove every outlet in outlets {
      has_answer(outlet) == is_measured(planner.measurements, outlet.name)
    }

    prove outlets_unanswered(outlets, budget, so_far)
      == outlets_unmeasured(planner.measurements, outlets, budget - planner.plan.cost)

    if take_turn(names, edit planner, edit trust, edit audience, edit file) is some(outcome) {
      return outcome
    }
  }

  Outcome { plan: planner.plan, ending: :complete }
}
