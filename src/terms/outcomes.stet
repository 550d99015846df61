// What a right outcome is, for the claims, by the answers that were obtained on the way to it.
import ../answer_file { AnswerFile }
import ../audience { Audience }
import ../campaign { Ending, Outcome }
import ../contradictions { Contradiction }
import ../outlets { Dollars, Name, Outlet, follows_booking, gain_sum, price_of, times_bought }
import ../planner { Answer, Plan }
import ../sources { obtain }
import ./editions { all_from, editions_seen }
import ./evidence { has_no_guess, is_worth_asking, outlets_unanswered }
import ./greedy {
  Person, Population, has_every_free_outlet, is_complete, is_greedy, names_in, reach_of,
}

// ## The plan

// What holds of a plan even if the answers were wrong.
pub spec fn is_sound(plan: Plan, for_sale: [Outlet], booked: [Outlet], budget: Dollars) -> Bool {
  plan.cost == price_of(plan.additions)
    and plan.cost <= budget
    and plan.reach == gain_sum(plan.additions)
    and follows_booking(plan.additions, booked)
    and has_no_guess(plan.edition, for_sale, plan.additions)
    and every name: Name { times_bought(plan.additions, name) <= 1 }
}

// Whether no booked outlet is left out of a complete plan, or for having too few questions.
pub spec fn lacks_no_booking(outcome: Outcome, booked: [Outlet]) -> Bool {
  if outcome.ending is :complete | :too_few_questions(..) {
    outcome.plan.additions.size >= booked.size
  }
}

// Whether every answer so far from this edition is true of these people. Answers from any other
// edition may say anything.
pub spec fn edition_describes(edition: Name?, people: [Person]) -> Bool {
  every obtain(_, _, _, names) returned got {
    if edition == got.answer.edition { got.answer.people == reach_of(people, names) }
  }
}

// Whether it's the plan that asking about every outlet would give, if its edition's answers are
// true.
pub spec fn has_right_picks(
  outcome: Outcome,
  for_sale: [Outlet],
  booked: [Outlet],
  budget: Dollars,
) -> Bool {
  every people: Population {
    if edition_describes(outcome.plan.edition, people) {
      is_greedy(people, for_sale, booked, budget, outcome.plan.additions)
        and outcome.plan.reach == reach_of(people, names_in(outcome.plan.additions))
        and if outcome.ending is :complete {
          is_complete(people, for_sale, budget, outcome.plan.additions)
        }
    }
  }
}

// ## The questions

// Whether these are the names of a plan so far, and then of an outlet that could still come next.
// That's the next booked outlet, if one is left. Otherwise, unless it's free or there's a file, the
// questions left must also cover every outlet that has no answer yet.
pub spec fn is_needed(
  names: [Name],
  for_sale: [Outlet],
  booked: [Outlet],
  budget: Dollars,
  questions_left: Int,
  has_file: Bool,
) -> Bool {
  any plan: Plan {
    all_from(plan.edition, editions_seen())
      and is_sound(plan, for_sale, booked, budget)
      and any outlet in for_sale {
        names == names_in(plan.additions) + [outlet.name]
          and is_worth_asking(plan.edition, for_sale, budget, plan.additions, outlet)
          and if plan.additions.size < booked.size {
            outlet == booked[plan.additions.size]
          } else {
            outlet.price == 0
              or has_file
              or outlets_unanswered(for_sale, budget, plan.additions) <= questions_left
          }
      }
  }
}

// Whether an early stop came at a question that was needed, and the plan has every outlet that was
// settled by then.
pub spec fn keeps_what_was_settled(outcome: Outcome) -> Bool {
  picks = outcome.plan.additions
  match outcome.ending {
    :complete => obtain never failed
    :too_few_questions(..) | :not_kept(_) => obtain never failed
      and every obtain(_, _, _, names) returned _ { names.size - 1 <= picks.size }
    :unanswered(outlet, reason) => any obtain(_, _, _, names) failed failure {
      names == names_in(picks) + [outlet] and failure == reason
    }
    :other_edition(_) | :contradiction(..) => last obtain(_, _, _, names) returned _
      and names.size > 0
      and names[..names.size - 1] == names_in(picks)
  }
}

// Whether the questions are only said to have run out if none is left, and to be too few if there's
// no file, with the true number that are left.
pub spec fn blames_allowance_rightly(ending: Ending, audience: Audience, has_file: Bool) -> Bool {
  (if ending is :unanswered(_, :allowance_spent) { audience.spent == audience.allowance })
    and if ending is :too_few_questions(needed, left) {
      left == audience.allowance - audience.spent and left < needed and not has_file
    }
}

// Whether too few questions are only blamed with the true number of outlets that lack an answer,
// and once every free outlet has been dealt with.
pub spec fn counts_needs_rightly(outcome: Outcome, for_sale: [Outlet], budget: Dollars) -> Bool {
  if outcome.ending is :too_few_questions(needed, _) {
    needed == outlets_unanswered(for_sale, budget, outcome.plan.additions)
      and every people: Population {
        if edition_describes(outcome.plan.edition, people) {
          has_every_free_outlet(people, for_sale, outcome.plan.additions)
        }
      }
  }
}

// ## Contradictions and the file

// Whether a contradiction is only reported if the latest answer can't be true. Either the file has
// another count for it, or no population would give it and the others from its edition.
pub spec fn blames_answers_rightly(ending: Ending, file: AnswerFile?) -> Bool {
  if ending is :contradiction(found, _) {
    last obtain(_, _, _, names) returned got
      and if found.clash is :differs_from_file(edition, kept, bought) {
        got.answer == Answer { edition, people: bought }
          and file?.kept.count_for(edition, names) == kept
          and kept != bought
      } else {
        every people: Population { not edition_describes(got.answer.edition, people) }
      }
  }
}

pub spec fn is_stopped_by_file(ending: Ending) -> Bool {
  ending is :contradiction(Contradiction { clash: :differs_from_file(..), .. }, _) | :not_kept(_)
}

pub spec fn bought_answers_were_kept() -> Bool {
  after obtain(_, _, _, names) returned got {
    not got.is_bought
      or any AnswerFile.add(_, added, answer) returned _ { added == names and answer == got.answer }
  }
}

// Whether a write that failed is the reason for the ending, and otherwise any file has each bought
// answer, unless there was a contradiction.
pub spec fn loses_no_answer(ending: Ending, has_file: Bool) -> Bool {
  (ending is :not_kept(_)) == (AnswerFile.add failed _)
    and (not has_file or ending is :contradiction(..) | :not_kept(_) or bought_answers_were_kept())
}
