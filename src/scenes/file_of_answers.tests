// Runs that keep their answers in a file, and use those that it has.
import json
import tasks
import server/scenarios {
  CommandResult, Peers, main_host, read_file, run_command, set_disk_fault, start_command, wait,
  write_file,
}
import ../markets { Budget, Choices, Title, newsstand }
import ../models/reruns { Bought, forecast }
import ../rig/inputs {
  Allowance, ChangeAfter, Sketches, first_answers, full_file, options_for, usual,
}
import ../rig/reports {
  edition_shown, expect_plan_printed, expect_reason_printed, lines_to_check, names_picked, picks_in,
  ran_out, sample_report,
}
import ../rig/servers { Edition, Servers, with_servers }

with scenarios
with Peers = Servers()

fn in_new_edition(answers: Str) -> Text { answers.replace("2026-fall", "2027-spring") }

// The server starts the run in one of two editions, and changes to the other after some answers.
data Rerun {
  budget: Budget,
  allowance: Allowance,
  starts_in_2027: Bool,
  change_after: ChangeAfter,
  choices: Choices,
}

type Reruns = List<Rerun> where it.size <= 4

test "each answer is added to a new file, and the next run only buys its first question" {
  with_servers(() => {
    expect run_command(usual) == CommandResult { stdout: sample_report(0, 9) }
    expect read_file("kept") == full_file

    Peers.forget_questions()
    expect run_command(usual) == CommandResult { stdout: sample_report(8, 1) }
    expect Peers.questions == [["Puzzle"]] and read_file("kept") == full_file + first_answers(1)
  })
}

test "with a file, runs that have too few questions go on from each other" {
  command = "--answers kept --budget 350 --questions 4"
  with_servers(() => {
    for (picks, from_file) in [("", 0), ("Daily Garden", 3)] {
      run = run_command(command)
      expect run.exit_code == 1 and names_picked(run) == picks
      expect run.stdout.ends_with(
        "Answers from the file: {from_file}\nQuestions spent: 4 of 4\nStopped: {ran_out}\n"
      )
    }

    expect run_command(command)
      == CommandResult { stdout: sample_report(6, 3).replace("3 of 20", "3 of 4") }
  })
}

test "the file is used even with no question left" {
  with_servers(() => {
    write_file("kept", full_file)
    expect run_command("--answers kept --budget 350 --questions 1")
      == CommandResult { stdout: sample_report(8, 1).replace("1 of 20", "1 of 1") }
  })
}

test "with no questions, the file alone gives as much of the plan as it can" {
  with_servers(() => {
    write_file("kept", full_file)
    run = run_command("--answers kept --budget 300 --questions 0")
    expect run.exit_code == 1 and names_picked(run) == "Daily Garden Motor"

    ending = """
      Plan: INCOMPLETE, 3 outlets
      Reach: 1,600 people
      Cost: $250.00 of $300.00
      Survey edition: 2026-fall (not checked with the server)
      Answers from the file: 8
      Questions spent: 0 of 0
      Stopped: {ran_out}

      """
    expect run.stdout.ends_with(ending)
    expect Peers.charged == 0 and read_file("kept") == full_file
  })
}

test "with no questions, the edition is that of the file's last whole answer" {
  newer = in_new_edition(first_answers(1))
  (last_line, edition, from_file): (Text, Text, Int) = each(
    (newer, "2027-spring", 1),
    (newer.trim(), "2027-spring", 1),
    (newer[..40], "2026-fall", 9),
    (newer + first_answers(1), "2026-fall", 9),
  )
  with_servers(() => {
    write_file("kept", full_file + last_line)
    run = run_command("--answers kept --budget 350 --questions 0")
    expect run.exit_code == if from_file == 9 { 0 } else { 1 }
    expect run.stdout.contains(
      "edition: {edition} (not checked with the server)\nAnswers from the file: {from_file}\n"
    )
  })
}

test "with no questions and no answers, there's no edition" {
  with_servers(() => {
    run = run_command("--answers kept --budget 350 --questions 0")
    expect run.exit_code == 1
      and read_file("kept") == ""
      and run.stdout.ends_with(
        "of $350.00\nAnswers from the file: 0\nQuestions spent: 0 of 0\nStopped: {ran_out}\n"
      )
  })
}

test "another budget only buys the answers that differ" {
  with_servers(() => {
    write_file("kept", full_file)
    run = run_command("--answers kept --budget 300 --questions 20")
    expect run.exit_code == 0
    expect picks_in(run.stdout)
      == [("Daily", 1000), ("Garden", 300), ("Motor", 300), ("Puzzle", 10)]
    expect run.stdout.ends_with("Answers from the file: 7\nQuestions spent: 2 of 20\n")
  })
}

test "after a change of price, the answers serve in another order" {
  with_servers(() => {
    Peers.sell(newsstand().map(title => {
      if title.name == "Garden" { Title { ..title, cents: 25_00 } } else { title }
    }))

    write_file("kept", full_file)
    run = run_command("--answers kept --budget 325 --questions 20")
    expect run.exit_code == 0 and names_picked(run) == "Garden Daily Motor Evening"
    expect run.stdout.ends_with("Answers from the file: 7\nQuestions spent: 2 of 20\n")
    expect Peers.questions == [["Garden"], ["Garden", "Daily", "Evening"]]
  })
}

test "once an outlet has left the price list, the answers without it still serve" {
  with_servers(() => {
    Peers.sell(newsstand().filter(title => title.name != "Daily"))
    write_file("kept", full_file)
    run = run_command(usual)
    expect run.exit_code == 0
    expect picks_in(run.stdout) == [("Evening", 950), ("Garden", 300), ("Motor", 300)]
    expect run.stdout.contains("Plan: complete") and run.stdout.contains("Cost: $250.00 of ")
    expect run.stdout.ends_with("Answers from the file: 3\nQuestions spent: 4 of 20\n")
    expect read_file("kept")?.lines().size == 13
  })
}

test "a first question whose reply is lost is bought again before the file is used" {
  Peers.reply_with(1, 0, "")  // This closes the connection with no reply.
  with_servers(() => {
    write_file("kept", full_file)
    run = run_command("--answers kept --budget 350 --questions 2")
    spent = "2 of 2 (1 got no answer, but may have been charged for)"
    expect run.exit_code == 0 and run.stdout == sample_report(8, 2).replace("2 of 20", spent)
    expect Peers.questions == [["Puzzle"], ["Puzzle"]]
    expect read_file("kept") == full_file + first_answers(1)
  })
}

test "a file from an older edition answers nothing, and is no restart" {
  Peers.move_to_2027_after(0)
  with_servers(() => {
    write_file("kept", full_file)
    expect run_command(usual) == CommandResult { stdout: sample_report(0, 9, "2027-spring") }
    expect read_file("kept") == full_file + in_new_edition(full_file)
  })
}

test "the answer that reveals a new edition serves when the plan is started again" {
  Peers.move_to_2027_after(6)
  with_servers(() => {
    restart = "Started again: the edition changed from 2026-fall to 2027-spring"
    expect run_command(usual)
      == CommandResult { stdout: sample_report(1, 15, "2027-spring\n{restart}") }
  })
}

test "an answer from the file is checked for contradictions, once the run comes to it" {
  contents = full_file.replace("1300", "1900")
  with_servers(() => {
    write_file("kept", contents)
    expect run_command("--answers kept --budget 100 --questions 20").exit_code == 0

    run = run_command(usual)
    expect run.exit_code == 3 and names_picked(run) == "Daily"
    expect run.stdout.contains("Answers from the file: 6\nQuestions spent: 1 of 20\n")
    expect run.stderr.ends_with(
      "don't rely on this plan: the gain of Garden grew from 300 to 900" + lines_to_check("2, 3, 7")
    )
    expect read_file("kept") == contents + first_answers(1) + first_answers(1)
  })
}

test "a run keeps others out of its file until it's killed, and the next one goes on" {
  Peers.hold_back(6)
  with_servers(() => {
    first = start_command(usual)
    wait(2s)
    stderr = "who-else: can't use the file of answers, so nothing was asked: "
      + "kept: another run is using it\n"
    expect run_command(usual) == CommandResult { exit_code: 2, stderr } and Peers.charged == 6

    first.signal(:kill)
    expect first.wait_for_exit(1s) == 137 and read_file("kept") == first_answers(5)

    write_file("kept", first_answers(5) + `{"edition":"2026-fall","outl`)
    expect run_command(usual) == CommandResult { stdout: sample_report(4, 5) }
    expect read_file("kept")
      == first_answers(5) + first_answers(1) + full_file.trim_prefix(first_answers(5))
  })
}

test "a file that can't be used is named, and left as it was" {
  other_count = `{"edition":"2026-fall","outlets":["Garden","Daily"],"people":1299}`
  two_counts =
    "line 10 has 1299 people, but an earlier one has 1300 for the same edition and outlets"
  (contents, flaw): (Text, Text) = each(
    ("call Daily about rates", "line 1 isn't an answer"),
    ("{full_file}{other_count}\n", two_counts),
    ("{full_file}{other_count}\n\{\"edi", two_counts),
  )
  with_servers(() => {
    write_file("kept", contents)
    stderr = "who-else: can't use the file of answers, so nothing was asked: kept: {flaw}\n"
    expect run_command(usual) == CommandResult { exit_code: 2, stderr }
    expect Peers.charged == 0 and read_file("kept") == contents
  })
}

test "a file that can't be created or written is refused before anything is asked" {
  path: Str = each("nowhere/kept", "folder", "denied")
  with_servers(() => {
    write_file("folder/kept", "")
    write_file("denied", full_file)
    main_host().edit_disk(disk => disk.denied = ["denied"])
    run = run_command("--answers {path} --budget 350 --questions {each(20, 0)}")
    expect run.exit_code == 2 and run.stdout.is_empty() and run.stderr.contains(path)
    expect Peers.charged == 0 and read_file("nowhere/kept") is none
  })
}

test "a last line with no line break is finished if it's whole, and dropped if it isn't" {
  (cut, lines_kept) = each((1, 9), (2, 8))
  with_servers(() => {
    write_file("kept", full_file[..full_file.size - cut])
    Peers.move_to_2027_after(0)
    expect run_command(usual).exit_code == 0
    expect read_file("kept") == first_answers(lines_kept) + in_new_edition(full_file)
  })
}

test "an answer that disagrees with the file is a contradiction" {
  Peers.answer_wrongly(1, 21)
  with_servers(() => {
    write_file("kept", full_file)
    run = run_command(usual)
    expect run.exit_code == 3 and run.stdout.starts_with("Plan: INCOMPLETE, 0 outlets\n")
    expect run.stdout.ends_with(
      "Survey edition: 2026-fall\nAnswers from the file: 0\nQuestions spent: 1 of 20\n"
        + "Stopped: the audience server's answers can't all be true, so don't rely on this plan: "
        + "the reach with Puzzle in 2026-fall is 21, but the file of answers has 20"
        + lines_to_check("1")
    )
    expect read_file("kept") == full_file
  })
}

test "if the answer that reveals a new edition disagrees with the file, there's no restart" {
  Peers.move_to_2027_after(6)
  Peers.answer_wrongly(7, 1301)
  with_servers(() => {
    write_file("kept", in_new_edition(full_file))
    run = run_command(usual)
    expect run.exit_code == 3 and picks_in(run.stdout) == [("Daily", 1000)] and Peers.charged == 7
    expect run.stdout.contains("edition: 2026-fall\n") and not run.stdout.contains("Started again")
    expect run.stderr.ends_with(
      "in 2027-spring is 1301, but the file of answers has 1300" + lines_to_check("7")
    )
    expect read_file("kept") == in_new_edition(full_file) + first_answers(6)
  })
}

test "an answer that contradicts the run's earlier ones isn't kept" {
  Peers.answer_wrongly(6, 900)
  with_servers(() => {
    expect run_command(usual).exit_code == 3 and read_file("kept") == first_answers(5)
  })
}

test "answers that show a change of edition are kept, under the server's own names" {
  editions: List<Edition> = [:fall_2026, :spring_2027, :fall_2027]
  Peers.change_readers_in_2027()
  Peers.answer_from(editions)
  Peers.end_edition_names_with(" placeholder-token")
  with_servers(() => {
    run = run_command(usual)
    expect run.exit_code == 3 and run.stderr.contains("second change")
    expect_reason_printed(run)
    expect read_file("kept")?.lines().map(line => Text(line.cut(',').0))
      == editions.map(edition => "\{\"edition\":\"{edition.label} placeholder-token\"")
  })
}

test "when an answer can't be written, nothing more is asked, and no outlet is lost" {
  (written, picks) = each((0, 0), (4, 1), (8, 4))
  with_servers(() => {
    Peers.hold_back(written + 1)
    process = start_command(usual)
    wait(2s)
    set_disk_fault(each(:full, :error))
    expect process.wait_for_exit(1m) == 3 and Peers.charged == written + 1

    run = CommandResult { stdout: process.stdout(), stderr: process.stderr() }
    expect picks_in(run.stdout).size == picks and run.stdout.contains("Plan: INCOMPLETE")
    expect run.stderr.starts_with("who-else: can't write to the file of answers: kept: ")
    expect_reason_printed(run)
    expect read_file("kept") == first_answers(written)
  })
}

test "over any runs, no more is bought than has to be, and each plan is as it is with no file" (
  sketches: Sketches,
  reruns: Reruns,
) {
  Peers.sell(markets.market_of(sketches))
  Peers.survey(:spring_2027, markets.with_other_readers(Peers.market))
  both = [Edition.fall_2026, :spring_2027]
  may_book = each(false, true)

  with_servers(() => {
    var file = List<Bought>()
    for rerun in reruns {
      booked = if may_book {
        markets.booking_of(Peers.market, rerun.choices, rerun.budget)
      } else {
        []
      }

      options = "{options_for(booked, rerun.budget)} --questions"
      due = Map.of(both, edition => {
        Peers.answer_from([edition])
        Peers.forget_questions()
        expect run_command("{options} 1000").exit_code == 0
        (edition, Peers.questions)
      })

      first = if rerun.starts_in_2027 { 1 } else { 0 }
      editions = List.filled(rerun.change_after, both[first]) + [both[1 - first]]
      expected = forecast(file, due, editions, rerun.allowance)
      Peers.answer_from(editions)
      Peers.forget_questions()
      run = run_command("--answers kept {options} {rerun.allowance}")

      expect Peers.questions == expected.bought.map(answer => answer.names)
      expect run.exit_code == if expected.is_complete { 0 } else { 1 }
      expect run.stdout.contains(
        "Answers from the file: {expected.from_file}\nQuestions spent: {expected.bought.size} of "
      )

      shown = edition_shown(run) else :fall_2026
      if expected.is_complete { expect shown == (expected.edition else :fall_2026) }
      expect_plan_printed(run, Peers.market_in(shown), rerun.budget, booked)

      file += expected.bought
      expect read_file("kept")
        == file
          .map(answer => {
            people = markets.people_reached(Peers.market_in(answer.edition), answer.names)
            line = json.object().put("edition", answer.edition.label).put("outlets", answer.names)
            line.put("people", people).finish() + "\n"
          })
          .join("")
    }
  })
}

test "however a run is stopped, the file works, and lacks at most the answer under way" {
  with_servers(() => {
    _ = simulate(() => run_command(usual))
    wait(1m)  // A question may still be on its way.

    // A whole last line is used even with no line break, and a power cut may leave zeros in it.
    contents = (read_file("kept") else "").cut('\u{0}').0
    kept = contents.count("}")
    expect full_file.starts_with(contents) and kept >= Set.of(Peers.questions).size - 1

    from_file = max(kept - 1, 0)
    expect run_command(usual) == CommandResult { stdout: sample_report(from_file, 9 - from_file) }
  })
}

test "a power cut that leaves zeros for an answer loses just that one" {
  with_servers(() => {
    _ = simulate(
      replay: "crash(Disk.sync_yielding, 3), torn_power_loss(crash, 1)",
      () => run_command(usual),
    )
    expect read_file("kept") == first_answers(1) + "\u{0}".repeat(58)
    expect run_command(usual) == CommandResult { stdout: sample_report(0, 9) }
    expect read_file("kept") == first_answers(1) + full_file
  })
}

test "runs that start together never buy the same answer, apart from their first" {
  with_servers(() => {
    runs = simulate(only: [], () => tasks.map_index(3, _ => run_command(usual)))
    finished = runs.count(run => run.exit_code == 0)
    refused = runs.count(run => run.exit_code == 2 and run.stderr.contains("another run"))
    expect finished >= 1 and finished + refused == 3 and Peers.charged == 8 + finished
    expect read_file("kept") == full_file + first_answers(1).repeat(finished - 1)
  })
}
