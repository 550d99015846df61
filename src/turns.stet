// What's done for one of the planner's questions: its answer is obtained, checked, used and kept.
//
// The claims on this code are `campaign.attempt`'s. Functions are marked inline for the sake of
// that proof, which otherwise takes too long.
import ./answer_file { AnswerFile }
import ./audience { Audience }
import ./campaign { Ending, Outcome }
import ./contradictions { Contradiction }
import ./outlets { Name }
import ./planner { Answer, EditionChange, Plan, Planner }
import ./sources { Obtained, obtain }
import ./trust { Trust }

// `names` is the planner's question. Returns none if it can go on to its next.
pub inline fn take_turn(
  names: [Name],
  edit planner: Planner,
  edit trust: Trust,
  edit audience: Audience,
  edit file: AnswerFile?,
) -> Outcome? {
  if shortfall(planner, audience, file) is some(ending) {
    return Outcome { plan: planner.plan, ending }
  }

  got = obtain(edit audience, edit file, trust.edition, names) catch e {
    return Outcome { plan: planner.plan, ending: :unanswered(names[names.size - 1], e) }
  }

  trust.note_answer_from(got.answer.edition)
  change = use_answer(names, got.answer, edit planner, file) catch e {
    return contradicted(planner.plan, e, got.answer.edition, file)
  }

  // A bought answer is only kept once it's known not to be a contradiction.
  if got.is_bought and edit file is some(open_file) {
    open_file.add(names, got.answer) catch e {
      return Outcome { plan: planner.plan, ending: :not_kept(e) }
    }
  }

  Outcome { plan: planner.plan, ending: :other_edition(try change) }
}

// With a file, no question is hopeless, since the next run can go on from its answer.
fn shortfall(planner: Planner, audience: Audience, file: AnswerFile?) -> Ending? {
  (needed, left) = (planner.answers_awaited(), audience.allowance - audience.spent)
  if file is none and left < needed { :too_few_questions(needed, left) } else { none }
}

// Returns the change of edition, if the answer shows one. The planner then makes no use of it.
inline fn use_answer(
  names: [Name],
  answer: Answer,
  edit planner: Planner,
  file: AnswerFile?,
) -> EditionChange? fails Contradiction {
  if file is some(open_file) { open_file.compare(names, answer) }
  planner.learn(answer) catch EditionChange(change) { return change }
  none
}

fn contradicted(
  plan: Plan,
  take found: Contradiction,
  edition: Name,
  file: AnswerFile?,
) -> Outcome {
  lines_to_check = file?.kept.lines_answering(edition, found.questions) else []

  // A run's first answer may differ from the file before the plan has an edition. The report still
  // names the one that the server gave.
  Outcome {
    plan: Plan { ..plan, edition: plan.edition else edition },
    ending: :contradiction(found, lines_to_check),
  }
}
