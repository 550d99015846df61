// Decides which edition the file of answers may answer in. Any one answer may be a stray, so that
// takes two in a row from the same edition. The file's last answer comes before the run's first.
import ./audience { Count }
import ./outlets { Name }

// `edition` is none while every answer has to be bought. `latest` is that of the latest answer.
pub type Trust { pub readonly edition: Name?, pub readonly latest: Name? }
  claim @edition is none or @edition == @latest

// With no question to learn today's edition by, the file's last is the best that's known.
pub fn Trust.new(take last_in_file: Name?, allowance: Count) -> Trust {
  Trust { edition: if allowance == 0 { last_in_file } else { none }, latest: last_in_file }
}

pub fn Trust.note_answer_from(edit self, edition: Name) {
  claim @latest == edition and (@edition is not none) == (old @latest == edition)

  @edition = if @latest == edition { edition } else { none }
  @latest = edition
}
