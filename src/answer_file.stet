// The file that keeps bought answers from one run to the next.
import io
import ./contradictions { Contradiction }
import ./kept_answers { Flaw, KeptAnswers }
import ./outlets { Name }
import ./planner { Answer }

// `log` holds the file's lock, which the system lets go of however the run ends. `recalled`
// counts the questions that the file has answered in this run.
pub type AnswerFile {
  log: io.Appender,
  lacks_line_break: Bool,
  pub readonly kept: KeptAnswers,
  pub readonly recalled: Size = 0,
}

// Creates the file if it's missing. One that's there is only changed once every line has been read,
// and then just to drop a last line that was cut short.
pub fn open(path: Path) -> AnswerFile fails io.Error | Flaw {
  var log = io.open_appender(path, wait: 0s)
  contents = log.file.read_all()
  (kept, size) = kept_answers.parse(contents)
  if size < contents.size {
    log.cut_to(size)
    log.sync()  // Or a power cut could mix the old end with the next line.
  }

  AnswerFile { log, lacks_line_break: size > 0 and contents[size - 1] != '\n', kept }
}

pub fn AnswerFile.recall(edit self, edition: Name, outlets: [Name]) -> Answer? {
  people = try @kept.count_for(edition, outlets)
  @recalled += 1
  Answer { edition, people }
}

// Fails if the file has another count for the same edition and outlets.
pub fn AnswerFile.compare(self, outlets: [Name], answer: Answer) fails Contradiction {
  kept = @kept.count_for(answer.edition, outlets) else return
  if kept == answer.people { return }
  fail Contradiction {
    outlet: outlets[outlets.size - 1],
    clash: :differs_from_file(answer.edition, kept, answer.people),
    questions: [outlets],
  }
}

// The answer has been paid for, so it's written even after Ctrl-C.
pub fn AnswerFile.add(edit self, outlets: [Name], answer: Answer) {
  // Two counts for the same edition and outlets would make the next run refuse the file.
  proved require (@kept.count_for(answer.edition, outlets) else answer.people) == answer.people
  claim every key, count in (old self).kept.counts { @kept.counts.get(key)?.people == count.people }

  // It only succeeds once the answer's line is on the disk, and then this run can use it too.
  claim before io.Appender.add(_, data) {
    last kept_answers.line_for(outlets, answer) returned line and data.ends_with(line)
  }

  claim before io.Appender.sync(_) { io.Appender.add returned _ }
  claim if succeeds {
    io.Appender.sync returned _ and @kept.count_for(answer.edition, outlets) == answer.people
  }

  line_break = if @lacks_line_break { "\n" } else { "" }
  as_cleanup(() => {
    @log.add(concat([line_break, kept_answers.line_for(outlets, answer)]))
    @log.sync()
  })

  @lacks_line_break = false
  @kept.add(outlets, answer)
}
