const pair = `{"edition":"2026-fall","outlets":["Daily","Garden"],"people":1300}`

test "an answer is written as one line, in the order asked" {
  expect line_for(["Daily", "Garden"], Answer { edition: "2026-fall", people: 1300 }) == "{pair}\n"
  expect line_for(["b", "a"], Answer { edition: "x\n", people: 0 })
    == `{"edition":"x\n","outlets":["b","a"],"people":0}` + "\n"
}

test "an answer is found by its edition and exactly its outlets, in any order" {
  (kept, _) = parse("{pair}\n")
  expect kept.count_for("2026-fall", ["Garden", "Daily"]) == 1300
  expect kept.count_for("2027-spring", ["Daily", "Garden"]) is none
  expect kept.count_for("2026-fall", ["Daily"]) is none
  expect kept.count_for("2026-fall", ["Daily", "Garden", "Motor"]) is none
}

test "blank lines, spaces and repeats do no harm, and the last answer gives the last edition" {
  spaced = ` { "people": 7, "outlets": [ "Daily" ], "edition": "2027-spring" }`
  contents = "\n{pair}\r\n \t\r\n{spaced}\n{pair}{each("", "\n", "\n\n ")}"
  (kept, size) = parse(contents)
  expect size == contents.size and kept.counts.size == 2 and kept.last_edition == "2026-fall"
  expect kept.count_for("2027-spring", ["Daily"]) == 7
}

test "a line that isn't an answer is refused by its number, with or without a line break" {
  line: Str = each(
    "call Daily about rates",
    "\{ call Daily",
    "[]",
    `{"note":"call Daily`,
    `{"edition":2026`,
    `{"edition":"a"}`,
    `{"edition":"","outlets":["a"],"people":1}`,
    `{"edition":"a","outlets":[],"people":1}`,
    `{"edition":"a","outlets":[""],"people":1}`,
    `{"edition":"a","outlets":["a","b","a"],"people":1}`,
    `{"edition":"a","outlets":["a"],"people":-1`,
    `{"edition":"a","outlets":["a"],"people":1.5}`,
    `{"edition":"a","outlets":["a"],"people":"1"}`,
    `{"edition":"a","outlets":["a"],"people":1,"people":2}`,
    `{"edition":"a","outlets":["a"],"people":1,"note":""}`,
    `{"edition":"a","outlets":["a"],"people":1}{"edi`,
  )
  expect parse("{pair}\n\n{line}{each("", "\n")}") fails :not_an_answer(3)
}

test "only the last line may be cut short, and only before its line break" {
  expect parse("{pair[..30]}\n{each("", pair)}") fails :not_an_answer(1)
}

test "two counts for the same outlets are refused at the later line" {
  other = `{"edition":"2026-fall","outlets":["Garden","Daily"],"people":1299}`
  expect parse("{pair}\n{pair}\n{other}{each("", "\n")}") fails :two_counts(3, 1300, 1299)
}

test "a last line that a power cut has left zeros in is dropped" {
  lines = "{pair}\n".repeat(8)
  last_at = lines.size - pair.size - 1
  (start, end) = each((last_at, lines.size), (last_at, 512), (512, lines.size))
  torn = concat([lines[..start], List.filled(end - start, u8(0)), lines[end..]])
  expect parse(torn).1 == last_at
}

test "other zeros are no answer" {
  expect parse("\u{0}\u{1}") fails :not_an_answer(1)
  expect parse("notes\u{0}") fails :not_an_answer(1)
  expect parse("{pair}\n\u{0}\n") fails :not_an_answer(2)
  expect parse("{"\u{0}".repeat(512)}\n{pair}\n") fails :not_an_answer(1)
}

fn expect_any_cut_to_read(outlets: [Name], answer: Answer) {
  line = line_for(outlets, answer)
  for cut in 0..=line.size {
    (kept, size) = parse(concat(["\n", line.bytes[..cut]]))
    is_whole = cut >= line.size - 1
    expect size == if is_whole { 1 + cut } else { 1 }
    expect kept.last_edition == if is_whole { answer.edition } else { none }
    expect kept.count_for(answer.edition, outlets) == if is_whole { answer.people } else { none }
  }
}

test "a line that's cut inside a character or an escape is dropped" {
  name: Name = "é€😀\u{d7ff}\u{10ffff}\"\\\n\u{0}\u{1f}\u{7f}\u{2028}\u{feff}"
  expect_any_cut_to_read(["a", "aa", name], Answer { edition: name, people: Int.max_value() })
}

type ShortName = Text where 1 <= it.size <= 12

test "any line reads back if it's whole, and is dropped if it isn't" (
  edition: ShortName,
  name: ShortName,
  people: People,
) {
  expect_any_cut_to_read([name, "{name}s"], Answer { edition, people })
}
