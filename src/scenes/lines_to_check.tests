// The lines of the file that a contradiction names.
import json { Json }
import server/scenarios { CommandResult, Peers, read_file, run_command, write_file }
import ../markets { Budget, Choices, newsstand, title }
import ../models/clashes { clashing }
import ../rig/inputs { Sketches, first_answers, full_file, options_for, usual }
import ../rig/reports {
  expect_plan_printed, expect_reason_printed, lines_to_check, names_picked, sample_report,
}
import ../rig/servers { Servers, with_servers }

with scenarios
with Peers = Servers()

fn remove_lines(numbers: [Int]) {
  var rest = ""
  for at, line in read_file("kept")?.lines() else panic("there's a file") {
    if not numbers.has(at + 1) { rest.add("{line}\n") }
  }

  write_file("kept", rest)
}

data KeptLine is Json { edition: Text, outlets: List<Text>, people: Int }

// A line that's in the file before the run. `question` chooses one of the run's own.
type LineKind = answer | reordered | other_edition | blank
data LineSketch { kind: LineKind, question: u8 }
type LineSketches = List<LineSketch> where it.size <= 8

// Has the server give one wrong count, which the file may have too. If that's a contradiction, it
// expects just the right lines to be named, and the right plan once they're out.
fn expect_clash_named(
  budget_cents: Int,
  booked: [Text],
  wrong: (Int, Int),
  sketches: [LineSketch],
  file_end: Str,
) {
  options = "{options_for(booked, budget_cents)} --questions 99"
  Peers.forget_questions()
  Peers.answer_wrongly(wrong.0, wrong.1)
  without_file = run_command(options)
  Peers.answer_rightly()
  if without_file.exit_code == 0 { return }

  questions = Peers.questions
  wrong_outlets = questions[wrong.0 - 1]
  lines = sketches.map(sketch => {
    outlets = questions[Int(sketch.question) % questions.size]
    people = if outlets == wrong_outlets {
      wrong.1
    } else {
      markets.people_reached(Peers.market, outlets)
    }

    match sketch.kind {
      :answer => json.encode(KeptLine { edition: "2026-fall", outlets, people })
      :reordered =>
        json.encode(KeptLine { edition: "2026-fall", outlets: outlets.reversed(), people })
      :other_edition => json.encode(KeptLine { edition: "2027-spring", outlets, people })
      :blank => " "
    }
  })

  write_file("kept", lines.join("\n") + file_end)
  Peers.miscount(wrong_outlets, wrong.1)
  run = run_command("--answers kept {options}")
  Peers.answer_rightly()

  contents = read_file("kept") else panic("there's a file")
  expect contents.starts_with(lines.join("\n"))
  clash = clashing(without_file.stderr, questions).map(names => Set.of(names))
  var numbers = List<Int>()
  for at, text in contents.lines() {
    line = json.try_decode<KeptLine>(text) else continue
    if line.edition == "2026-fall" and clash.has(Set.of(line.outlets)) { numbers.push(at + 1) }
  }

  expect run.exit_code == 3
  expect run.stderr
    == without_file.stderr.trim() + lines_to_check(numbers.map(n => "{n}").join(", "))
  expect_reason_printed(run)

  remove_lines(numbers)
  mended = run_command("--answers kept {options}")
  expect mended.exit_code == 0
  expect_plan_printed(mended, Peers.market, budget_cents, booked)
}

test "a wrong line stops each run, which names it, until it's taken out" {
  Peers.answer_wrongly(2, 250)
  with_servers(() => {
    for (from_file, spent) in [(0, 7), (5, 2)] {
      run = run_command(usual)
      expect run.exit_code == 3 and names_picked(run) == "Daily"
      expect run.stdout.contains("from the file: {from_file}\nQuestions spent: {spent} of 20\n")
      expect run.stdout.ends_with(
        "the gain of Garden grew from 250 to 300 (lines to check in the file of answers: 2, 3)\n"
      )
      expect_reason_printed(run)
    }

    remove_lines([2, 3])
    expect run_command(usual) == CommandResult { stdout: sample_report(3, 6) }
  })
}

test "every line that repeats a clashing answer is named" {
  Peers.answer_wrongly(11, 21)
  with_servers(() => {
    for _ in 0..2 { expect run_command(usual).exit_code == 0 }

    run = run_command(usual)
    expect run.exit_code == 3 and run.stdout.starts_with("Plan: INCOMPLETE, 0 outlets\n")
    expect run.stdout.contains("Questions spent: 1 of 20\n")
    expect run.stdout.ends_with("is 21, but the file of answers has 20" + lines_to_check("1, 10"))
    expect read_file("kept") == full_file + first_answers(1)
  })
}

test "whichever answer is wrong, the lines that clash are named, and no others" (
  sketches: Sketches,
  budget: Budget,
  choices: Choices,
  lines: LineSketches,
) {
  set_time_limit(120s)
  Peers.sell(markets.market_of(sketches))
  booked = markets.booking_of(Peers.market, each([], choices), budget)
  with_servers(() => {
    for question in 1..=8 {
      for people in [0, 9] {
        expect_clash_named(budget, booked, (question, people), lines, "\n")
      }
    }
  })
}

test "each kind of contradiction names its lines, however the file ends" {
  // Blog is picked first, so a larger outlet's reach can fall as the plan grows.
  Peers.sell(newsstand() + [title("Blog", 1, 1, 100)])
  lines = LineKind.all.map(kind => LineSketch { kind, question: 1 })
  (kept, file_end): (Int, Str) = each((0, ""), (2, ""), (4, ""), (4, "\r\n\n"), (3, "\n\{\"edi"))
  with_servers(() => {
    for question in 1..=14 {
      for people in [0, 250, 1500, 9000] {
        expect_clash_named(351_00, [], (question, people), lines[..kept], file_end)
      }
    }
  })
}

test "after a restart, the lines are the new edition's, even if the old plan is printed" {
  Peers.move_to_2027_after(7)
  Peers.answer_wrongly(14, 1)
  with_servers(() => {
    run = run_command(usual)
    expect run.stdout.contains("Survey edition: 2026-fall\nStarted again")
    expect run.stdout.ends_with("cut the reach from 1000 to 1" + lines_to_check("11"))
  })
}
