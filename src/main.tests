// These tests run the real main against fakes of the two servers, on a simulated network and clock.
import json { Json }
import tasks
import server/scenarios {
  CommandResult, Peers, main_host, read_file, run_command, set_disk_fault, set_peer, start_command,
  wait, write_file,
}
import ./markets { Budget, Choices, Sketch, Title, newsstand, title }
import ./models/clashes { clashing }
import ./models/reruns { Bought, forecast }
import ./models/stops { expected_stop }
import ./rig/inputs {
  Allowance, ChangeAfter, Sketches, first_answers, full_file, options_for, usual,
}
import ./rig/reports {
  edition_shown, expect_plan_printed, expect_reason_printed, expect_rules_kept, lines_to_check,
  names_picked, picks_in, ran_out, sample_report,
}
import ./rig/servers { Edition, Servers, with_servers }

with scenarios
with Peers = Servers()

// ## Plans

test "it prints the plan, each gain and the questions spent" {
  with_servers(() => {
    stdout = """
      #  Outlet     Price  New people  Per dollar  Total reach
      1  Daily    $100.00       1,000       10.00        1,000
      2  Garden    $50.00         300        6.00        1,300
      3  Motor    $100.00         300        3.00        1,600
      4  Evening  $100.00          50        0.50        1,650

      Plan: complete, 4 outlets
      Reach: 1,650 people
      Cost: $350.00 of $375.50
      Survey edition: 2026-fall
      Questions spent: 9 of 9

      """
    expect run_command("--budget 375.50 --questions 9") == CommandResult { stdout }
    expect Peers.charged == 9
  })
}

test "when the questions run out, it prints what was settled and doesn't guess the rest" {
  with_servers(() => {
    stdout = """
      #  Outlet    Price  New people  Per dollar  Total reach
      1  Daily   $100.00       1,000       10.00        1,000

      Plan: INCOMPLETE, 1 outlet
      Reach: 1,000 people
      Cost: $100.00 of $1,000.00
      Survey edition: 2026-fall
      Questions spent: 6 of 6
      Stopped: {ran_out}

      """
    stderr = "who-else: {ran_out}\n"
    expect run_command("--budget 1000 --questions 6")
      == CommandResult { exit_code: 1, stdout, stderr }
    expect Peers.charged == 6
  })
}

test "a budget that buys nothing costs no questions" {
  with_servers(() => {
    stdout =
      "Plan: complete, 0 outlets\nReach: 0 people\nCost: $0.00 of $39.99\nQuestions spent: 0 of 5\n"
    expect run_command("--budget 39.99 --questions 5") == CommandResult { stdout }
    expect Peers.charged == 0
  })
}

test "a free outlet fits any budget, and its name can't add a line to the report" {
  Peers.sell([title("a\nb", 0, 1, 5)])
  with_servers(() => {
    expect run_command("--budget 0 --questions 1").stdout.lines()[1].words().list()
      == ["1", "a\u{fffd}b", "$0.00", "5", "free", "5"]
  })
}

test "a rate below 0.1 has two significant digits" {
  Peers.sell([
    title("Weekly", 1000, 1, 100),
    title("Monthly", 1000, 101, 186),
    title("Journal", 5000, 201, 220),
    title("Gazette", 30_000, 301, 301),
  ])
  with_servers(() => {
    run = run_command("--budget 40000 --questions 50")
    expect run.exit_code == 0 and run.stdout.contains("Plan: complete, 4 outlets\n")
    expect run.stdout.lines()[1..5].map(row => Text(row.words().list()[4]))
      == ["0.10", "0.086", "0.0040", "0.000033"]
  })
}

type Scale = Int where 1 <= it <= 99_999_999

test "on any market, each printed number is right" (
  sketches: List<Sketch>,
  budget: Budget,
  allowance: Allowance,
  price_scale: Scale,
  household: Scale,
  choices: Choices,
) {
  // Scaling keeps the ties and the exact fits, and brings in dollars, cents and commas.
  var market = markets.market_of(sketches)
  for edit title in market { title.cents *= price_scale }
  budget_cents = budget * price_scale
  booked = markets.booking_of(market, each([], choices), budget_cents)
  options = "{options_for(booked, budget_cents)} --questions"
  Peers.sell(market)
  Peers.count_each_reader_as(household)

  with_servers(() => {
    ample = run_command("{options} 1000000")
    needed = Peers.charged
    expect ample.exit_code == 0
    expect ample.stdout.ends_with("Questions spent: {needed.with_commas()} of 1,000,000\n")
    expect_plan_printed(ample, market, budget_cents, booked)

    (due, _) = expected_stop(market, booked, budget_cents, Peers.questions, 0, allowance)
    limited = run_command("{options} {allowance}")
    spent = Peers.charged - needed
    expect spent == due
    expect limited.exit_code == if allowance < needed { 1 } else { 0 }
    expect limited.stdout.cut_text("Stopped: ").0
      .ends_with("Questions spent: {spent} of {allowance}\n")
    expect_plan_printed(limited, market, budget_cents, booked)
  })
}

// ## The file of answers

fn in_new_edition(answers: Str) -> Text { answers.replace("2026-fall", "2027-spring") }

test "each answer is added to a new file, and the next run only buys its first question" {
  with_servers(() => {
    expect run_command(usual) == CommandResult { stdout: sample_report(0, 9) }
    expect read_file("kept") == full_file

    Peers.forget_questions()
    expect run_command(usual) == CommandResult { stdout: sample_report(8, 1) }
    expect Peers.questions == [["Puzzle"]] and read_file("kept") == full_file + first_answers(1)
  })
}

test "with a file, runs that have too few questions go on from each other" {
  command = "--answers kept --budget 350 --questions 4"
  with_servers(() => {
    for (picks, from_file) in [("", 0), ("Daily Garden", 3)] {
      run = run_command(command)
      expect run.exit_code == 1 and names_picked(run) == picks
      expect run.stdout.ends_with(
        "Answers from the file: {from_file}\nQuestions spent: 4 of 4\nStopped: {ran_out}\n"
      )
    }

    expect run_command(command)
      == CommandResult { stdout: sample_report(6, 3).replace("3 of 20", "3 of 4") }
  })
}

test "the file is used even with no question left" {
  with_servers(() => {
    write_file("kept", full_file)
    expect run_command("--answers kept --budget 350 --questions 1")
      == CommandResult { stdout: sample_report(8, 1).replace("1 of 20", "1 of 1") }
  })
}

test "with no questions, the file alone gives as much of the plan as it can" {
  with_servers(() => {
    write_file("kept", full_file)
    run = run_command("--answers kept --budget 300 --questions 0")
    expect run.exit_code == 1 and names_picked(run) == "Daily Garden Motor"

    ending = """
      Plan: INCOMPLETE, 3 outlets
      Reach: 1,600 people
      Cost: $250.00 of $300.00
      Survey edition: 2026-fall (not checked with the server)
      Answers from the file: 8
      Questions spent: 0 of 0
      Stopped: {ran_out}

      """
    expect run.stdout.ends_with(ending)
    expect Peers.charged == 0 and read_file("kept") == full_file
  })
}

test "with no questions, the edition is that of the file's last whole answer" {
  newer = in_new_edition(first_answers(1))
  (last_line, edition, from_file): (Text, Text, Int) = each(
    (newer, "2027-spring", 1),
    (newer.trim(), "2027-spring", 1),
    (newer[..40], "2026-fall", 9),
    (newer + first_answers(1), "2026-fall", 9),
  )
  with_servers(() => {
    write_file("kept", full_file + last_line)
    run = run_command("--answers kept --budget 350 --questions 0")
    expect run.exit_code == if from_file == 9 { 0 } else { 1 }
    expect run.stdout.contains(
      "edition: {edition} (not checked with the server)\nAnswers from the file: {from_file}\n"
    )
  })
}

test "with no questions and no answers, there's no edition" {
  with_servers(() => {
    run = run_command("--answers kept --budget 350 --questions 0")
    expect run.exit_code == 1
      and read_file("kept") == ""
      and run.stdout.ends_with(
        "of $350.00\nAnswers from the file: 0\nQuestions spent: 0 of 0\nStopped: {ran_out}\n"
      )
  })
}

test "another budget only buys the answers that differ" {
  with_servers(() => {
    write_file("kept", full_file)
    run = run_command("--answers kept --budget 300 --questions 20")
    expect run.exit_code == 0
    expect picks_in(run.stdout)
      == [("Daily", 1000), ("Garden", 300), ("Motor", 300), ("Puzzle", 10)]
    expect run.stdout.ends_with("Answers from the file: 7\nQuestions spent: 2 of 20\n")
  })
}

test "after a change of price, the answers serve in another order" {
  with_servers(() => {
    Peers.sell(newsstand().map(title => {
      if title.name == "Garden" { Title { ..title, cents: 25_00 } } else { title }
    }))

    write_file("kept", full_file)
    run = run_command("--answers kept --budget 325 --questions 20")
    expect run.exit_code == 0 and names_picked(run) == "Garden Daily Motor Evening"
    expect run.stdout.ends_with("Answers from the file: 7\nQuestions spent: 2 of 20\n")
    expect Peers.questions == [["Garden"], ["Garden", "Daily", "Evening"]]
  })
}

test "once an outlet has left the price list, the answers without it still serve" {
  with_servers(() => {
    Peers.sell(newsstand().filter(title => title.name != "Daily"))
    write_file("kept", full_file)
    run = run_command(usual)
    expect run.exit_code == 0
    expect picks_in(run.stdout) == [("Evening", 950), ("Garden", 300), ("Motor", 300)]
    expect run.stdout.contains("Plan: complete") and run.stdout.contains("Cost: $250.00 of ")
    expect run.stdout.ends_with("Answers from the file: 3\nQuestions spent: 4 of 20\n")
    expect read_file("kept")?.lines().size == 13
  })
}

test "a first question whose reply is lost is bought again before the file is used" {
  Peers.reply_with(1, 0, "")  // This closes the connection with no reply.
  with_servers(() => {
    write_file("kept", full_file)
    run = run_command("--answers kept --budget 350 --questions 2")
    spent = "2 of 2 (1 got no answer, but may have been charged for)"
    expect run.exit_code == 0 and run.stdout == sample_report(8, 2).replace("2 of 20", spent)
    expect Peers.questions == [["Puzzle"], ["Puzzle"]]
    expect read_file("kept") == full_file + first_answers(1)
  })
}

test "a file from an older edition answers nothing, and is no restart" {
  Peers.move_to_2027_after(0)
  with_servers(() => {
    write_file("kept", full_file)
    expect run_command(usual) == CommandResult { stdout: sample_report(0, 9, "2027-spring") }
    expect read_file("kept") == full_file + in_new_edition(full_file)
  })
}

test "the answer that reveals a new edition serves when the plan is started again" {
  Peers.move_to_2027_after(6)
  with_servers(() => {
    restart = "Started again: the edition changed from 2026-fall to 2027-spring"
    expect run_command(usual)
      == CommandResult { stdout: sample_report(1, 15, "2027-spring\n{restart}") }
  })
}

test "an answer from the file is checked for contradictions, once the run comes to it" {
  contents = full_file.replace("1300", "1900")
  with_servers(() => {
    write_file("kept", contents)
    expect run_command("--answers kept --budget 100 --questions 20").exit_code == 0

    run = run_command(usual)
    expect run.exit_code == 3 and names_picked(run) == "Daily"
    expect run.stdout.contains("Answers from the file: 6\nQuestions spent: 1 of 20\n")
    expect run.stderr.ends_with(
      "don't rely on this plan: the gain of Garden grew from 300 to 900" + lines_to_check("2, 3, 7")
    )
    expect read_file("kept") == contents + first_answers(1) + first_answers(1)
  })
}

test "a run keeps others out of its file until it's killed, and the next one goes on" {
  Peers.hold_back(6)
  with_servers(() => {
    first = start_command(usual)
    wait(2s)
    stderr = "who-else: can't use the file of answers, so nothing was asked: "
      + "kept: another run is using it\n"
    expect run_command(usual) == CommandResult { exit_code: 2, stderr } and Peers.charged == 6

    first.signal(:kill)
    expect first.wait_for_exit(1s) == 137 and read_file("kept") == first_answers(5)

    write_file("kept", first_answers(5) + `{"edition":"2026-fall","outl`)
    expect run_command(usual) == CommandResult { stdout: sample_report(4, 5) }
    expect read_file("kept")
      == first_answers(5) + first_answers(1) + full_file.trim_prefix(first_answers(5))
  })
}

test "a file that can't be used is named, and left as it was" {
  other_count = `{"edition":"2026-fall","outlets":["Garden","Daily"],"people":1299}`
  two_counts =
    "line 10 has 1299 people, but an earlier one has 1300 for the same edition and outlets"
  (contents, flaw): (Text, Text) = each(
    ("call Daily about rates", "line 1 isn't an answer"),
    ("{full_file}{other_count}\n", two_counts),
    ("{full_file}{other_count}\n\{\"edi", two_counts),
  )
  with_servers(() => {
    write_file("kept", contents)
    stderr = "who-else: can't use the file of answers, so nothing was asked: kept: {flaw}\n"
    expect run_command(usual) == CommandResult { exit_code: 2, stderr }
    expect Peers.charged == 0 and read_file("kept") == contents
  })
}

test "a file that can't be created or written is refused before anything is asked" {
  path: Str = each("nowhere/kept", "folder", "denied")
  with_servers(() => {
    write_file("folder/kept", "")
    write_file("denied", full_file)
    main_host().edit_disk(disk => disk.denied = ["denied"])
    run = run_command("--answers {path} --budget 350 --questions {each(20, 0)}")
    expect run.exit_code == 2 and run.stdout.is_empty() and run.stderr.contains(path)
    expect Peers.charged == 0 and read_file("nowhere/kept") is none
  })
}

test "a last line with no line break is finished if it's whole, and dropped if it isn't" {
  (cut, lines_kept) = each((1, 9), (2, 8))
  with_servers(() => {
    write_file("kept", full_file[..full_file.size - cut])
    Peers.move_to_2027_after(0)
    expect run_command(usual).exit_code == 0
    expect read_file("kept") == first_answers(lines_kept) + in_new_edition(full_file)
  })
}

test "an answer that disagrees with the file is a contradiction" {
  Peers.answer_wrongly(1, 21)
  with_servers(() => {
    write_file("kept", full_file)
    run = run_command(usual)
    expect run.exit_code == 3 and run.stdout.starts_with("Plan: INCOMPLETE, 0 outlets\n")
    expect run.stdout.ends_with(
      "Survey edition: 2026-fall\nAnswers from the file: 0\nQuestions spent: 1 of 20\n"
        + "Stopped: the audience server's answers can't all be true, so don't rely on this plan: "
        + "the reach with Puzzle in 2026-fall is 21, but the file of answers has 20"
        + lines_to_check("1")
    )
    expect read_file("kept") == full_file
  })
}

test "if the answer that reveals a new edition disagrees with the file, there's no restart" {
  Peers.move_to_2027_after(6)
  Peers.answer_wrongly(7, 1301)
  with_servers(() => {
    write_file("kept", in_new_edition(full_file))
    run = run_command(usual)
    expect run.exit_code == 3 and picks_in(run.stdout) == [("Daily", 1000)] and Peers.charged == 7
    expect run.stdout.contains("edition: 2026-fall\n") and not run.stdout.contains("Started again")
    expect run.stderr.ends_with(
      "in 2027-spring is 1301, but the file of answers has 1300" + lines_to_check("7")
    )
    expect read_file("kept") == in_new_edition(full_file) + first_answers(6)
  })
}

test "an answer that contradicts the run's earlier ones isn't kept" {
  Peers.answer_wrongly(6, 900)
  with_servers(() => {
    expect run_command(usual).exit_code == 3 and read_file("kept") == first_answers(5)
  })
}

test "answers that show a change of edition are kept, under the server's own names" {
  editions: List<Edition> = [:fall_2026, :spring_2027, :fall_2027]
  Peers.change_readers_in_2027()
  Peers.answer_from(editions)
  Peers.end_edition_names_with(" placeholder-token")
  with_servers(() => {
    run = run_command(usual)
    expect run.exit_code == 3 and run.stderr.contains("second change")
    expect_reason_printed(run)
    expect read_file("kept")?.lines().map(line => Text(line.cut(',').0))
      == editions.map(edition => "\{\"edition\":\"{edition.label} placeholder-token\"")
  })
}

test "when an answer can't be written, nothing more is asked, and no outlet is lost" {
  (written, picks) = each((0, 0), (4, 1), (8, 4))
  with_servers(() => {
    Peers.hold_back(written + 1)
    process = start_command(usual)
    wait(2s)
    set_disk_fault(each(:full, :error))
    expect process.wait_for_exit(1m) == 3 and Peers.charged == written + 1

    run = CommandResult { stdout: process.stdout(), stderr: process.stderr() }
    expect picks_in(run.stdout).size == picks and run.stdout.contains("Plan: INCOMPLETE")
    expect run.stderr.starts_with("who-else: can't write to the file of answers: kept: ")
    expect_reason_printed(run)
    expect read_file("kept") == first_answers(written)
  })
}

// The server starts the run in one of two editions, and changes to the other after some answers.
data Rerun {
  budget: Budget,
  allowance: Allowance,
  starts_in_2027: Bool,
  change_after: ChangeAfter,
  choices: Choices,
}

type Reruns = List<Rerun> where it.size <= 4

test "over any runs, no more is bought than has to be, and each plan is as it is with no file" (
  sketches: Sketches,
  reruns: Reruns,
) {
  Peers.sell(markets.market_of(sketches))
  Peers.survey(:spring_2027, markets.with_other_readers(Peers.market))
  both = [Edition.fall_2026, :spring_2027]
  may_book = each(false, true)

  with_servers(() => {
    var file = List<Bought>()
    for rerun in reruns {
      booked = if may_book {
        markets.booking_of(Peers.market, rerun.choices, rerun.budget)
      } else {
        []
      }

      options = "{options_for(booked, rerun.budget)} --questions"
      due = Map.of(both, edition => {
        Peers.answer_from([edition])
        Peers.forget_questions()
        expect run_command("{options} 1000").exit_code == 0
        (edition, Peers.questions)
      })

      first = if rerun.starts_in_2027 { 1 } else { 0 }
      editions = List.filled(rerun.change_after, both[first]) + [both[1 - first]]
      expected = forecast(file, due, editions, rerun.allowance)
      Peers.answer_from(editions)
      Peers.forget_questions()
      run = run_command("--answers kept {options} {rerun.allowance}")

      expect Peers.questions == expected.bought.map(answer => answer.names)
      expect run.exit_code == if expected.is_complete { 0 } else { 1 }
      expect run.stdout.contains(
        "Answers from the file: {expected.from_file}\nQuestions spent: {expected.bought.size} of "
      )

      shown = edition_shown(run) else :fall_2026
      if expected.is_complete { expect shown == (expected.edition else :fall_2026) }
      expect_plan_printed(run, Peers.market_in(shown), rerun.budget, booked)

      file += expected.bought
      expect read_file("kept")
        == file
          .map(answer => {
            people = markets.people_reached(Peers.market_in(answer.edition), answer.names)
            line = json.object().put("edition", answer.edition.label).put("outlets", answer.names)
            line.put("people", people).finish() + "\n"
          })
          .join("")
    }
  })
}

test "however a run is stopped, the file works, and lacks at most the answer under way" {
  with_servers(() => {
    _ = simulate(() => run_command(usual))
    wait(1m)  // A question may still be on its way.

    // A whole last line is used even with no line break, and a power cut may leave zeros in it.
    contents = (read_file("kept") else "").cut('\u{0}').0
    kept = contents.count("}")
    expect full_file.starts_with(contents) and kept >= Set.of(Peers.questions).size - 1

    from_file = max(kept - 1, 0)
    expect run_command(usual) == CommandResult { stdout: sample_report(from_file, 9 - from_file) }
  })
}

test "a power cut that leaves zeros for an answer loses just that one" {
  with_servers(() => {
    _ = simulate(
      replay: "crash(Disk.sync_yielding, 3), torn_power_loss(crash, 1)",
      () => run_command(usual),
    )
    expect read_file("kept") == first_answers(1) + "\u{0}".repeat(58)
    expect run_command(usual) == CommandResult { stdout: sample_report(0, 9) }
    expect read_file("kept") == first_answers(1) + full_file
  })
}

test "runs that start together never buy the same answer, apart from their first" {
  with_servers(() => {
    runs = simulate(only: [], () => tasks.map_index(3, _ => run_command(usual)))
    finished = runs.count(run => run.exit_code == 0)
    refused = runs.count(run => run.exit_code == 2 and run.stderr.contains("another run"))
    expect finished >= 1 and finished + refused == 3 and Peers.charged == 8 + finished
    expect read_file("kept") == full_file + first_answers(1).repeat(finished - 1)
  })
}

// ## Stray answers and the file

// The file has one run in 2026-spring, and the server has since moved to 2026-fall, in which
// Motor has new readers.
fn with_spring_file(scene: fn()) {
  Peers.survey(:fall_2026, newsstand().map(usual_title => {
    if usual_title.name == "Motor" { title("Motor", 100, 5001, 9001) } else { usual_title }
  }))

  Peers.answer_from([:spring_2026])
  with_servers(() => {
    expect run_command(usual).exit_code == 0
    Peers.answer_from([:fall_2026])
    Peers.forget_questions()
    scene()
  })
}

test "a stray answer stops the run, even if the file has its edition's whole plan" {
  with_spring_file(() => {
    Peers.answer_from([:fall_2026, :fall_2026, :fall_2026, :spring_2026, :fall_2026])
    run = run_command(usual)
    expect run.exit_code == 3 and run.stdout.starts_with("Plan: INCOMPLETE, 0 outlets\n")
    expect run.stdout.ends_with(
      "Started again: the edition changed from 2026-fall to 2026-spring\n"
        + "Answers from the file: 0\nQuestions spent: 5 of 20\n"
        + "Stopped: the edition changed from 2026-spring to 2026-fall, "
        + "which is its second change in this run\n"
    )
    expect Peers.questions == [["Puzzle"], ["Garden"], ["Daily"], ["Evening"], ["Puzzle"]]
    expect read_file("kept")?.lines().size == 14
  })
}

test "with no question left to confirm an edition, the questions have run out" {
  with_spring_file(() => {
    Peers.answer_from([:fall_2026, :fall_2026, :fall_2026, :spring_2026, :fall_2026])
    run = run_command("--answers kept --budget 350 --questions 4")
    expect run.exit_code == 1 and run.stdout.starts_with("Plan: INCOMPLETE, 0 outlets\n")
    expect run.stdout.ends_with(
      "Answers from the file: 0\nQuestions spent: 4 of 4\nStopped: {ran_out}\n"
    )
  })
}

test "a stray first answer costs two more questions, and the plan is still today's" {
  (first, restart, questions): (Edition, Str, List<List<Text>>) = each(
    (:fall_2026, "", [["Puzzle"]]),
    (
      :spring_2026,
      "Started again: the edition changed from 2026-spring to 2026-fall\n",
      [["Puzzle"], ["Garden"], ["Puzzle"]],
    ),
  )
  with_spring_file(() => {
    expect run_command(usual).exit_code == 0 and read_file("kept")?.lines().size == 18

    Peers.answer_from([first, :fall_2026])
    Peers.forget_questions()
    run = run_command(usual)
    expect run.exit_code == 0 and names_picked(run) == "Motor Daily Garden Evening"
    expect run.stdout.ends_with(
      "Reach: 5,351 people\nCost: $350.00 of $350.00\nSurvey edition: 2026-fall\n{restart}"
        + "Answers from the file: 8\nQuestions spent: {questions.size} of 20\n"
    )
    expect Peers.questions == questions
  })
}

// The editions of the runs that filled the file. Each is the stray answer's, today's or a third.
type EarlierEdition = Edition where it is not :fall_2027
type EarlierRuns = List<EarlierEdition> where 1 <= it.size <= 3

test "wherever one stray answer comes, a complete plan is today's" (
  sketches: Sketches,
  budget: Budget,
  earlier_runs: EarlierRuns,
  choices: Choices,
) {
  Peers.sell(markets.market_of(sketches))
  Peers.survey(:fall_2026, markets.with_other_readers(Peers.market))
  booked = markets.booking_of(Peers.market, each([], choices), budget)
  command = "--answers kept {options_for(booked, budget)} --questions 99"

  with_servers(() => {
    for edition in earlier_runs {
      Peers.answer_from([edition])
      expect run_command(command).exit_code == 0
    }

    contents = read_file("kept") else panic("a run creates its file")
    for stray_at in 0..4 {
      write_file("kept", contents)
      Peers.answer_from(List.filled(stray_at, Edition.fall_2026) + [:spring_2026, :fall_2026])
      Peers.forget_questions()
      run = run_command(command)
      if run.exit_code != 0 {
        expect 0 < stray_at and run.exit_code == 3 and run.stderr.contains("second change")
        continue
      }

      // Nothing shows that a first answer is stray if it's from the file's last edition, or if the
      // plan needs no other.
      passes_for_today = stray_at == 0
        and Peers.charged == 1
        and (earlier_runs.last() == :spring_2026 or run.stdout.contains("from the file: 0\n"))
      expect run.stdout.contains("Survey edition: 2026-spring") == passes_for_today
      market = Peers.market_in(if passes_for_today { :spring_2026 } else { :fall_2026 })
      expect_plan_printed(run, market, budget, booked)
    }
  })
}

// ## Lines to check

fn remove_lines(numbers: [Int]) {
  var rest = ""
  for at, line in read_file("kept")?.lines() else panic("there's a file") {
    if not numbers.has(at + 1) { rest.add("{line}\n") }
  }

  write_file("kept", rest)
}

test "a wrong line stops each run, which names it, until it's taken out" {
  Peers.answer_wrongly(2, 250)
  with_servers(() => {
    for (from_file, spent) in [(0, 7), (5, 2)] {
      run = run_command(usual)
      expect run.exit_code == 3 and names_picked(run) == "Daily"
      expect run.stdout.contains("from the file: {from_file}\nQuestions spent: {spent} of 20\n")
      expect run.stdout.ends_with(
        "the gain of Garden grew from 250 to 300 (lines to check in the file of answers: 2, 3)\n"
      )
      expect_reason_printed(run)
    }

    remove_lines([2, 3])
    expect run_command(usual) == CommandResult { stdout: sample_report(3, 6) }
  })
}

test "every line that repeats a clashing answer is named" {
  Peers.answer_wrongly(11, 21)
  with_servers(() => {
    for _ in 0..2 { expect run_command(usual).exit_code == 0 }

    run = run_command(usual)
    expect run.exit_code == 3 and run.stdout.starts_with("Plan: INCOMPLETE, 0 outlets\n")
    expect run.stdout.contains("Questions spent: 1 of 20\n")
    expect run.stdout.ends_with("is 21, but the file of answers has 20" + lines_to_check("1, 10"))
    expect read_file("kept") == full_file + first_answers(1)
  })
}

data KeptLine is Json { edition: Text, outlets: List<Text>, people: Int }

// A line that's in the file before the run. `question` chooses one of the run's own.
type LineKind = answer | reordered | other_edition | blank
data LineSketch { kind: LineKind, question: u8 }
type LineSketches = List<LineSketch> where it.size <= 8

// Has the server give one wrong count, which the file may have too. If that's a contradiction, it
// expects just the right lines to be named, and the right plan once they're out.
fn expect_clash_named(
  budget_cents: Int,
  booked: [Text],
  wrong: (Int, Int),
  sketches: [LineSketch],
  file_end: Str,
) {
  options = "{options_for(booked, budget_cents)} --questions 99"
  Peers.forget_questions()
  Peers.answer_wrongly(wrong.0, wrong.1)
  without_file = run_command(options)
  Peers.answer_rightly()
  if without_file.exit_code == 0 { return }

  questions = Peers.questions
  wrong_outlets = questions[wrong.0 - 1]
  lines = sketches.map(sketch => {
    outlets = questions[Int(sketch.question) % questions.size]
    people = if outlets == wrong_outlets {
      wrong.1
    } else {
      markets.people_reached(Peers.market, outlets)
    }

    match sketch.kind {
      :answer => json.encode(KeptLine { edition: "2026-fall", outlets, people })
      :reordered =>
        json.encode(KeptLine { edition: "2026-fall", outlets: outlets.reversed(), people })
      :other_edition => json.encode(KeptLine { edition: "2027-spring", outlets, people })
      :blank => " "
    }
  })

  write_file("kept", lines.join("\n") + file_end)
  Peers.miscount(wrong_outlets, wrong.1)
  run = run_command("--answers kept {options}")
  Peers.answer_rightly()

  contents = read_file("kept") else panic("there's a file")
  expect contents.starts_with(lines.join("\n"))
  clash = clashing(without_file.stderr, questions).map(names => Set.of(names))
  var numbers = List<Int>()
  for at, text in contents.lines() {
    line = json.try_decode<KeptLine>(text) else continue
    if line.edition == "2026-fall" and clash.has(Set.of(line.outlets)) { numbers.push(at + 1) }
  }

  expect run.exit_code == 3
  expect run.stderr
    == without_file.stderr.trim() + lines_to_check(numbers.map(n => "{n}").join(", "))
  expect_reason_printed(run)

  remove_lines(numbers)
  mended = run_command("--answers kept {options}")
  expect mended.exit_code == 0
  expect_plan_printed(mended, Peers.market, budget_cents, booked)
}

test "whichever answer is wrong, the lines that clash are named, and no others" (
  sketches: Sketches,
  budget: Budget,
  choices: Choices,
  lines: LineSketches,
) {
  set_time_limit(120s)
  Peers.sell(markets.market_of(sketches))
  booked = markets.booking_of(Peers.market, each([], choices), budget)
  with_servers(() => {
    for question in 1..=8 {
      for people in [0, 9] {
        expect_clash_named(budget, booked, (question, people), lines, "\n")
      }
    }
  })
}

test "each kind of contradiction names its lines, however the file ends" {
  // Blog is picked first, so a larger outlet's reach can fall as the plan grows.
  Peers.sell(newsstand() + [title("Blog", 1, 1, 100)])
  lines = LineKind.all.map(kind => LineSketch { kind, question: 1 })
  (kept, file_end): (Int, Str) = each((0, ""), (2, ""), (4, ""), (4, "\r\n\n"), (3, "\n\{\"edi"))
  with_servers(() => {
    for question in 1..=14 {
      for people in [0, 250, 1500, 9000] {
        expect_clash_named(351_00, [], (question, people), lines[..kept], file_end)
      }
    }
  })
}

test "after a restart, the lines are the new edition's, even if the old plan is printed" {
  Peers.move_to_2027_after(7)
  Peers.answer_wrongly(14, 1)
  with_servers(() => {
    run = run_command(usual)
    expect run.stdout.contains("Survey edition: 2026-fall\nStarted again")
    expect run.stdout.ends_with("cut the reach from 1000 to 1" + lines_to_check("11"))
  })
}

// ## Booked outlets

test "the plan begins with a booked outlet, and the rest are picked by what they add to it" {
  with_servers(() => {
    stdout = """
      #  Outlet     Price  New people  Per dollar  Total reach
      1  Evening  $100.00         950        9.50          950
      2  Garden    $50.00         300        6.00        1,250
      3  Motor    $100.00         300        3.00        1,550
      4  Daily    $100.00         100        1.00        1,650

      Plan: complete, 4 outlets
      Booked: 1
      Reach: 1,650 people
      Cost: $350.00 of $350.00
      Survey edition: 2026-fall
      Questions spent: 7 of 20

      """
    expect run_command("--budget 350 --questions 20 --booked Evening") == CommandResult { stdout }
    expect Peers.questions[0] == ["Evening"] and Peers.questions.all(names => names.has("Evening"))
  })
}

test "booked outlets keep their order, and needn't be good buys" {
  with_servers(() => {
    run = run_command("--budget 250 --questions 20 --booked Motor --booked Puzzle")
    expect run.exit_code == 0
    expect picks_in(run.stdout) == [("Motor", 400), ("Puzzle", 20), ("Daily", 990)]
    expect run.stdout.contains(
      "Plan: complete, 3 outlets\nBooked: 2\nReach: 1,410 people\nCost: $240.00 of $250.00\n"
    )
    expect run.stdout.ends_with("Questions spent: 5 of 20\n")
  })
}

test "a booked outlet that adds nobody still has its row" {
  (price, rate, cost) = each((30, "0.00", 180), (0, "free", 150))
  Peers.sell(newsstand() + [title("Insert", price, 1, 200)])
  with_servers(() => {
    run = run_command("--budget {cost + 20} --questions 20 --booked Daily --booked Insert")
    expect run.exit_code == 0
    expect picks_in(run.stdout) == [("Daily", 1000), ("Insert", 0), ("Garden", 300)]
    expect run.stdout.lines()[2].words().list()
      == ["2", "Insert", "${price}.00", "0", rate, "1,000"]
    expect run.stdout.contains(
      "Plan: complete, 3 outlets\nBooked: 2\nReach: 1,300 people\nCost: ${cost}.00 of "
    )
    expect run.stdout.ends_with("Questions spent: 4 of 20\n")
  })
}

test "a booked outlet comes ahead of a free one" {
  Peers.sell(newsstand() + [title("Flyer", 0, 5001, 5010)])
  with_servers(() => {
    run = run_command("--budget 160 --questions 20 --booked Motor")
    expect run.exit_code == 0
    expect picks_in(run.stdout) == [("Motor", 400), ("Flyer", 10), ("Garden", 200)]
    expect run.stdout.contains("Plan: complete, 3 outlets\nBooked: 1\n")
    expect run.stdout.ends_with("Questions spent: 4 of 20\n")
  })
}

test "too few questions only stop a run after its booked outlets" {
  with_servers(() => {
    run = run_command("--budget 350 --questions 3 --booked Evening")
    expect run.exit_code == 1 and picks_in(run.stdout) == [("Evening", 950)]
    expect run.stdout.contains("Plan: INCOMPLETE, 1 outlet\nBooked: 1\n")
    expect run.stdout.ends_with(
      "Questions spent: 1 of 3\n"
        + "Stopped: too few questions to settle the next outlet (needed: at least 4, left: 2)\n"
    )
  })
}

test "if the questions run out among the booked outlets, only those with a row are counted" {
  (allowance, picks, cost) = each((1, "Motor", 100), (0, "", 0))
  with_servers(() => {
    run = run_command("--budget 350 --questions {allowance} --booked Motor --booked Puzzle")
    expect run.exit_code == 1 and names_picked(run) == picks
    expect run.stdout.contains(
      "Plan: INCOMPLETE, {allowance.with_noun("outlet", "outlets")}\nBooked: {allowance}\n"
    )
    expect run.stdout.contains("Cost: ${cost}.00 of $350.00\n")
    expect run.stdout.ends_with("spent: {allowance} of {allowance}\nStopped: {ran_out}\n")
  })
}

test "the file keeps and answers the questions about booked outlets" {
  with_servers(() => {
    expect run_command(usual).exit_code == 0

    Peers.forget_questions()
    stdout = sample_report(3, 3).replace("Reach: ", "Booked: 2\nReach: ")
    expect run_command("{usual} --booked Daily --booked Garden") == CommandResult { stdout }
    expect Peers.questions
      == [["Daily"], ["Daily", "Garden", "Puzzle"], ["Daily", "Garden", "Evening"]]
    expect read_file("kept")?.lines()[9] == full_file.lines()[2]
  })
}

test "with no questions, the file answers for booked outlets in another order" {
  with_servers(() => {
    write_file("kept", full_file)
    run = run_command("--answers kept --budget 150 --questions 0 --booked Garden --booked Daily")
    expect run.exit_code == 0 and picks_in(run.stdout) == [("Garden", 300), ("Daily", 1000)]
    expect run.stdout.contains("Plan: complete, 2 outlets\nBooked: 2\n")
    expect run.stdout.ends_with(
      "Survey edition: 2026-fall (not checked with the server)\n"
        + "Answers from the file: 2\nQuestions spent: 0 of 0\n"
    )
    expect Peers.charged == 0 and read_file("kept") == full_file
  })
}

test "whenever the edition changes, the booked outlets are measured again" {
  change_after = each(1..=5)
  Peers.change_readers_in_2027()
  Peers.move_to_2027_after(change_after)
  with_servers(() => {
    run = run_command("--budget 350 --questions 50 --booked Puzzle --booked Daily")
    expect run.exit_code == 0 and run.stdout.contains("Survey edition: 2027-spring\nStarted again")
    expect Peers.questions[change_after + 1..].starts_with([["Puzzle"], ["Puzzle", "Daily"]])
    expect_rules_kept(run, 50, ["Puzzle", "Daily"])
  })
}

test "a booked outlet that cuts the reach is a contradiction, and has no row" {
  Peers.answer_wrongly(2, 399)
  with_servers(() => {
    run = run_command("{usual} --booked Motor --booked Puzzle")
    expect run.exit_code == 3 and names_picked(run) == "Motor" and Peers.charged == 2
    expect run.stdout.contains("Booked: 1\n") and read_file("kept")?.lines().size == 1
    expect run.stdout.ends_with(
      "this plan: adding Puzzle cut the reach from 400 to 399" + lines_to_check("1")
    )
  })
}

test "whatever fails, the plan begins with the booked outlets, and no pick is wrong" {
  Peers.change_readers_in_2027()
  Peers.move_to_2027_after(each(1, 99))
  with_servers(() => {
    run = simulate(() => run_command("--budget 350 --questions 9 --booked Puzzle --booked Daily"))
    expect_rules_kept(run, 9, ["Puzzle", "Daily"])
  })
}

fn refusal(reason: Str) -> CommandResult {
  stderr = "who-else: can't begin with the booked outlets, so nothing was asked: {reason}\n"
  CommandResult { exit_code: 2, stderr }
}

test "a name that isn't on the price list, or is given twice, is refused" {
  (options, reason): (Str, Str) = each(
    ("--booked daily", `"daily" isn't on the price list`),
    ("--booked Dai", `"Dai" isn't on the price list`),
    ("--booked=", `"" isn't on the price list`),
    ("--booked Motor --booked Motor", `"Motor" is given twice`),
    ("--booked Motor --booked Daily --booked Motor", `"Motor" is given twice`),
  )
  with_servers(() => {
    expect run_command("--budget {each(350, 0)} --questions 20 {options}") == refusal(reason)
    expect Peers.charged == 0
  })
}

test "a name that's given twice is refused even if there are no prices" {
  with_servers(() => {
    set_peer("prices", :down, optional: true)
    expect run_command("{usual} --booked Motor --booked Motor") == refusal(`"Motor" is given twice`)
    expect read_file("kept") is none
  })
}

test "the booked outlets may take the whole budget, but not a cent more" {
  options = "--questions 20 --booked Motor --booked Garden"
  with_servers(() => {
    expect run_command("--budget 149.99 {options}")
      == refusal(`"Garden" costs $50.00, and only $49.99 of the budget is left for it`)
    expect run_command("--budget 149.99 {options} --booked daily")
      == refusal(`"daily" isn't on the price list`)
    expect Peers.charged == 0

    run = run_command("--budget 150 {options}")
    expect run.exit_code == 0 and names_picked(run) == "Motor Garden" and Peers.charged == 2
  })
}

test "booked prices that are too large to add up are over any budget" {
  Peers.sell(newsstand().map(title => Title { ..title, cents: Int.max_value() }))
  with_servers(() => {
    run = run_command("--budget 92233720368547758.07 --questions 20 --booked Motor --booked Daily")
    expect run == refusal(
      `"Daily" costs $92,233,720,368,547,758.07, and only $0.00 of the budget is left for it`
    )
  })
}
