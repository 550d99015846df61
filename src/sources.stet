// Where each answer comes from: the file if it has it, and otherwise the audience server.
import ./answer_file { AnswerFile }
import ./audience { Audience, NoAnswer, questions_sent }
import ./outlets { Name }
import ./planner { Answer }

pub data Obtained { answer: Answer, is_bought: Bool }

// `edition` is the one that the file may answer in. With none, the answer is bought.
pub fn obtain(
  edit audience: Audience,
  edit file: AnswerFile?,
  edition: Name?,
  names: [Name],
) -> Obtained {
  spec kept = if edition is some(known) { (old file)?.kept.count_for(known, names) } else { none }

  // An answer that the file has is used, even with no question left, and is never paid for.
  claim if kept is some(people) {
    succeeds
      and not result.is_bought
      and edition == result.answer.edition
      and result.answer.people == people
  }

  claim before Audience.ask(_, asked) {
    kept is none and asked == names and Audience.ask never called
  }

  // Any other is the server's, and so is any failure.
  claim if kept is none and succeeds { result.is_bought and Audience.ask returned result.answer }
  claim if fails NoAnswer(reason) { Audience.ask failed reason }
  claim if fails NoAnswer(:allowance_spent) { audience.spent == audience.allowance }
  claim if succeeds and result.is_bought { audience.allowance > 0 }

  claim audience.spent == old audience.spent + questions_sent()
  claim audience.allowance == old audience.allowance
  claim identical(file?.kept, (old file)?.kept)

  if edition is some(known) and edit file is some(open_file) {
    if open_file.recall(known, names) is some(answer) {
      return Obtained { answer, is_bought: false }
    }
  }

  Obtained { answer: audience.ask(names), is_bought: true }
}
