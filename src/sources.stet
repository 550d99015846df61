// Where each answer comes from: the file if it has it, and otherwise the audience server.
import ./answer_file { AnswerFile }
import ./audience { Audience }
import ./outlets { Name }
import ./planner { Answer }

pub data Obtained { answer: Answer, is_bought: Bool }

// Only the server knows today's edition, so the file isn't used until the plan has one.
pub fn obtain(
  edit audience: Audience,
  edit file: AnswerFile?,
  edition: Name?,
  names: [Name],
) -> Obtained {
  if edition is some(known) and edit file is some(open_file) {
    if open_file.recall(known, names) is some(answer) {
      return Obtained { answer, is_bought: false }
    }
  }

  Obtained { answer: audience.ask(names), is_bought: true }
}
