// The answers that a file keeps, and the lines that they're written as. It touches no file.
import json { Json }
import ./outlets { Name }
import ./planner { Answer, People }

data Line { edition: Name, outlets: List<Name>, people: People }
Line is Json { is_saved = true }

pub type Key { edition: Name, outlets: List<Name> }

// The outlets are sorted, since their order makes no difference to an answer.
fn Key.new(take edition: Name, outlets: [Name]) -> Key {
  Key { edition, outlets: outlets.sorted() }
}

// A count, and each line of the file that has it.
pub data KeptCount { people: People, line_numbers: List<Int> = [] }

pub type KeptAnswers {
  pub readonly counts: Map<Key, KeptCount> = Map(),
  pub readonly last_edition: Name? = none,
  line_count: Int = 0,
}

pub type Flaw =
  | not_an_answer(line_number: Int)
  | two_counts(line_number: Int, earlier: People, later: People)

pub fn line_for(outlets: [Name], answer: Answer) -> Text {
  json.encode(Line { edition: answer.edition, outlets, people: answer.people }) + "\n"
}

// Returns the answers in a file, and the size that it has without a last line that was cut short.
pub fn parse(contents: [u8]) -> (KeptAnswers, Size) {
  written = contents[..size_before_hole(contents)]
  last_line_at = (written.find_last('\n') else -1) + 1
  size = if is_cut_short(written[last_line_at..]) { last_line_at } else { written.size }

  var kept = KeptAnswers {}, line_number = 0
  for text in contents[..size].split('\n') {
    line_number += 1
    if text.trim().is_empty() { continue }

    (key, people) = parse_line(text) else fail Flaw.not_an_answer(line_number)
    first_count = kept.record(key, people, line_number)
    if first_count != people { fail Flaw.two_counts(line_number, first_count, people) }
  }

  // What follows the last line break is only a line if it isn't empty.
  kept.line_count = if size == last_line_at { line_number - 1 } else { line_number }
  (kept, size)
}

const sector_size = 512

// A power cut may leave zeros in the line that was being written, up to the end of the file or of a
// sector. That line was cut short where they begin.
fn size_before_hole(contents: [u8]) -> Size {
  start = contents.find(0) else return contents.size
  rest = contents[start..]
  end = start + (rest.find_where(byte => byte != 0) else rest.size)
  is_in_last_line = not rest[..rest.size - 1].has('\n')
  if is_in_last_line and (end == contents.size or end % sector_size == 0) {
    start
  } else {
    contents.size
  }
}

fn parse_line(text: [u8]) -> (Key, People)? {
  Line { edition, outlets, people } = try decode(text)
  key = Key(edition, outlets)
  names = key.outlets
  if names.is_empty() or any at in 1..names.size { names[at - 1] == names[at] } { return none }
  (key, people)
}

fn decode(text: [u8]) -> Line? {
  json.decode_strict<Line>(text) catch _ { none }
}

// Wherever a line breaks off, even inside an escape, the rest of this one can finish it.
const sample_line = `{"edition":"\u0061","outlets":["\u0061"],"people":0}`

// Whether this is just the beginning of an answer. Anything else may be someone's own notes, which
// mustn't be cut off.
fn is_cut_short(text: [u8]) -> Bool {
  // A character that was cut in two isn't UTF-8, so a whole one stands in for it. That one mustn't
  // be ASCII either, so that it only fits where the real one would, which is inside a string.
  whole_chars = text.trim_partial_char()
  beginning = concat([whole_chars, if whole_chars.size < text.size { "é" } else { "" }])
  any at in 1..sample_line.size { decode(concat([beginning, sample_line[at..]])) is not none }
}

// Returns how many people these outlets reach, if that's been kept for this edition.
pub fn KeptAnswers.count_for(self, edition: Name, outlets: [Name]) -> People? {
  @counts.get(Key(edition, outlets))?.people
}

// Returns, in rising order, every line that answers one of these questions in this edition.
pub fn KeptAnswers.lines_answering(self, edition: Name, questions: [List<Name>]) -> List<Int> {
  var numbers = List<Int>()
  for outlets in questions {
    count = @counts.get(Key(edition, outlets)) else continue
    numbers.extend(count.line_numbers)
  }

  numbers.sorted()
}

pub proof fn order_is_ignored(kept: KeptAnswers, edition: Name, a: List<Name>, b: List<Name>) {
  require is_permutation(a, b)
  claim kept.count_for(edition, a) == kept.count_for(edition, b)
}

pub fn KeptAnswers.add(edit self, outlets: [Name], answer: Answer) {
  @line_count += 1
  _ = @record(Key(answer.edition, outlets), answer.people, @line_count)
}

// Notes that a line has this answer. Returns the count that's kept, which is that of the first line
// with the same key.
fn KeptAnswers.record(edit self, take key: Key, people: People, line_number: Int) -> People {
  @last_edition = key.edition
  edit count = @counts.get_or_insert(key, KeptCount { people })
  count.line_numbers.push(line_number)
  count.people
}
