// Puts the planner's questions to the audience server, until the plan is complete or can't go on.
part proofs/campaign

import io
import ./answer_file { AnswerFile }
import ./audience { Audience, Count, NoAnswer, questions_sent }
import ./contradictions { Contradiction }
import ./outlets { Dollars, Name, Outlet, gain_sum, has_no_name_twice, is_bookable }
import ./planner { EditionChange, Plan, Planner, is_measured, outlets_unmeasured }
import ./sources { obtain }
import ./terms/editions {
  agreed_edition, all_but_last_from, all_from, changed_twice, editions_seen,
}
import ./terms/evidence { has_answer, is_worth_asking, outlets_unanswered, was_measured }
import ./terms/greedy { Population, names_in }
import ./terms/outcomes {
  blames_allowance_rightly, blames_answers_rightly, bought_answers_were_kept, counts_needs_rightly,
  edition_describes, has_right_picks, is_needed, is_sound, is_stopped_by_file,
  keeps_what_was_settled, lacks_no_booking, loses_no_answer,
}
import ./trust { Trust }
import ./turns { take_turn }

// `lines_to_check` has the lines of the file that hold the answers that clashed.
pub type Ending =
  | complete
  | too_few_questions(needed: Count, left: Count)
  | unanswered(outlet: Name, NoAnswer)
  | other_edition(EditionChange)
  | contradiction(Contradiction, lines_to_check: List<Int>)
  | not_kept(io.Error)

// However the run ended, the plan has the outlets that were settled by then.
pub data Outcome { plan: Plan, ending: Ending, restart: EditionChange? = none }

// If the survey's edition changes, this starts again from nothing with the questions that are left.
// It does that only once, so that a server that keeps switching can't use up the allowance.
pub fn build(
  outlets: [Outlet],
  booked: [Outlet],
  budget: Dollars,
  edit audience: Audience,
  edit file: AnswerFile?,
) -> Outcome {
  proved require has_no_name_twice(outlets) and is_bookable(booked, outlets, budget)

  // The plan fits the budget at the quoted prices, has no outlet twice, and has no number that
  // didn't come from its own edition's answers. If those are true, each pick is the best.
  claim is_sound(result.plan, outlets, booked, budget) and lacks_no_booking(result, booked)
  claim has_right_picks(result, outlets, booked, budget)

  // Every question that may have been charged for is counted.
  claim audience.spent == old audience.spent + questions_sent()
  claim audience.allowance == old audience.allowance

  // The reason that it gives for stopping is true.
  claim blames_allowance_rightly(result.ending, audience, old file is not none)
  claim blames_answers_rightly(result.ending, file)

  // No question is wasted, as `attempt` claims. Only a new edition makes it start afresh.
  claim never uses Audience.ask except [obtain]
  claim never uses obtain except [attempt]
  claim before attempt(for_sale, start, limit, _, _, _, _) {
    for_sale == outlets and start == booked and limit == budget
  }

  claim attempt.calls.size == if result.restart is none { 1 } else { 2 }

  // It ends as its last attempt did. If that's early, it keeps the most outlets that it can.
  claim last attempt returned latest and result.ending == latest.ending
  claim result.ending is :complete or every attempt(_, _, _, _, _, _, _) returned tried {
    tried.plan.additions.size <= result.plan.additions.size
  }

  // A second change of edition stops the run at once, and a first one doesn't. But the file can
  // stop it at any answer, and that's then the reason.
  claim before obtain(_, _, _, _) { not changed_twice(editions_seen()) }
  claim is_stopped_by_file(result.ending)
    or (result.ending is :other_edition(_)) == changed_twice(editions_seen())

  // A restart is reported if the answers came from more than one edition, and only then. There's
  // none if the file stops the run at the answer that revealed the new edition.
  claim match result.restart {
    none => every at, seen in editions_seen() {
      seen is none
        or seen == result.plan.edition
        or (is_stopped_by_file(result.ending) and at == editions_seen().size - 1)
    }
    some(change) => editions_seen().has(change.from)
      and editions_seen().has(change.to)
      and change.from != change.to
  }

  claim if result.restart is some(change) and result.ending is :complete {
    result.plan.edition == change.to
  }

  // If any question may be bought, the file is searched just when the last two answers agree on
  // their edition, and for an answer from that one. The file's last answer comes before the run's
  // first. `obtain` only buys an answer that isn't found.
  claim before obtain(_, searched, known, _) {
    last_in_file = (old file)?.kept.last_edition
    (searched is none) == (old file is none)
      and known
        == if old audience.allowance == 0 {
          last_in_file
        } else {
          agreed_edition(last_in_file, editions_seen())
        }
  }

  // Each bought answer is in the file before anything more is asked, and when the run ends, unless
  // it was a contradiction or couldn't be written.
  claim before obtain(_, _, _, _) { old file is none or bought_answers_were_kept() }
  claim loses_no_answer(result.ending, old file is not none)

  var trust = Trust(file?.kept.last_edition, audience.allowance)
  first = attempt(outlets, booked, budget, copy trust.edition, edit trust, edit audience, edit file)
  :other_edition(change) = first.ending else return first

  // This is held to the new edition from its first answer, or a change there would go unseen.
  second = attempt(outlets, booked, budget, change.to, edit trust, edit audience, edit file)

  // Both plans have been paid for, so if neither is complete, keep the one that got further.
  keeps_second =
    second.ending is :complete or second.plan.additions.size >= first.plan.additions.size
  Outcome {
    plan: if keeps_second { second.plan } else { first.plan },
    ending: second.ending,
    restart: change,
  }
}

// Plans from nothing in one edition. If `edition` is none, the first answer decides which.
fn attempt(
  outlets: [Outlet],
  booked: [Outlet],
  budget: Dollars,
  edition: Name?,
  edit trust: Trust,
  edit audience: Audience,
  edit file: AnswerFile?,
) -> Outcome {
  spec has_file = old file is not none
  proved require has_no_name_twice(outlets) and is_bookable(booked, outlets, budget)
  proved require edition is none or edition == trust.latest
  proved require trust.edition is none or trust.edition == edition

  // These are as for `build`.
  claim is_sound(result.plan, outlets, booked, budget) and lacks_no_booking(result, booked)
  claim has_right_picks(result, outlets, booked, budget)
  claim audience.spent == old audience.spent + questions_sent()
  claim audience.allowance == old audience.allowance and (file is not none) == has_file
  claim blames_allowance_rightly(result.ending, audience, has_file)
  claim blames_answers_rightly(result.ending, file)
  claim before obtain(_, _, _, _) { not has_file or bought_answers_were_kept() }
  claim loses_no_answer(result.ending, has_file)

  // Nothing is asked about an outlet that the budget or this attempt's answers have ruled out, or
  // with too few questions left to settle one. An early stop keeps what was settled.
  claim before obtain(meter, _, _, names) {
    is_needed(names, outlets, booked, budget, meter.allowance - meter.spent, has_file)
  }

  claim keeps_what_was_settled(result)
  claim counts_needs_rightly(result, outlets, budget)

  // It ends at the first answer that's from another edition than the plan's. Only a bought one can
  // be, and the file isn't trusted after it.
  claim result.restart is none and (edition is none or result.plan.edition == edition)
  claim before obtain(_, _, _, _) {
    all_from(edition else editions_seen().first() else none, editions_seen())
  }

  claim ends_at_any_change(result, edition, trust)
  claim if result.ending is :other_edition(change) {
    audience.allowance > 0 and trust.edition is none and trust.latest == change.to
  }

  claim before obtain(_, searched, known, _) {
    (searched is not none) == has_file
      and known == trusted_since(old trust)
      and (old audience.allowance > 0 or known == old trust.edition)
  }

  var planner = Planner.new(outlets, booked, budget, edition)
  while planner.question() is some(names) {
    invariant audience.spent == old audience.spent + questions_sent()
    invariant (file is not none) == has_file and (not has_file or bought_answers_were_kept())
    invariant keeps_to_one_edition(planner.plan, edition)
    invariant has_kept_up(trust, old trust, planner.plan)
    invariant audience.allowance > 0 or (trust == old trust and planner.plan.edition == edition)
    invariant mirrors_answers(planner) and not planner.has_settled_leader()
    invariant agrees_if_answers_are_true(planner)

    spec plan = planner.plan
    prove outlets.all_distinct(outlet => outlet.name)
    prove measures_only_its_own(planner, outlets)
    prove knows_each_gain(planner, outlets)
    prove is_sound(plan, outlets, booked, budget)
    prove is_worth_asking(plan.edition, outlets, budget, plan.additions, planner.leader())
    prove knows_who_has_answers(planner, outlets)
    prove outlets_unanswered(outlets, budget, plan.additions)
      == outlets_unmeasured(planner.measurements, outlets, budget - plan.cost)

    outcome = take_turn(names, edit planner, edit trust, edit audience, edit file) else continue
    return outcome
  }

  Outcome { plan: planner.plan, ending: :complete }
}
