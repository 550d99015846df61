// Runs with a file, in which one answer comes from an old edition.
import server/scenarios { Peers, read_file, run_command, write_file }
import ../markets { Budget, Choices, newsstand, title }
import ../rig/inputs { Sketches, options_for, usual }
import ../rig/reports { expect_plan_printed, names_picked, ran_out }
import ../rig/servers { Edition, Servers, with_servers }

with scenarios
with Peers = Servers()

// The file has one run in 2026-spring, and the server has since moved to 2026-fall, in which
// Motor has new readers.
fn with_spring_file(scene: fn()) {
  Peers.survey(:fall_2026, newsstand().map(usual_title => {
    if usual_title.name == "Motor" { title("Motor", 100, 5001, 9001) } else { usual_title }
  }))

  Peers.answer_from([:spring_2026])
  with_servers(() => {
    expect run_command(usual).exit_code == 0
    Peers.answer_from([:fall_2026])
    Peers.forget_questions()
    scene()
  })
}

// The editions of the runs that filled the file. Each is the stray answer's, today's or a third.
type EarlierEdition = Edition where it is not :fall_2027
type EarlierRuns = List<EarlierEdition> where 1 <= it.size <= 3

test "a stray answer stops the run, even if the file has its edition's whole plan" {
  with_spring_file(() => {
    Peers.answer_from([:fall_2026, :fall_2026, :fall_2026, :spring_2026, :fall_2026])
    run = run_command(usual)
    expect run.exit_code == 3 and run.stdout.starts_with("Plan: INCOMPLETE, 0 outlets\n")
    expect run.stdout.ends_with(
      "Started again: the edition changed from 2026-fall to 2026-spring\n"
        + "Answers from the file: 0\nQuestions spent: 5 of 20\n"
        + "Stopped: the edition changed from 2026-spring to 2026-fall, "
        + "which is its second change in this run\n"
    )
    expect Peers.questions == [["Puzzle"], ["Garden"], ["Daily"], ["Evening"], ["Puzzle"]]
    expect read_file("kept")?.lines().size == 14
  })
}

test "with no question left to confirm an edition, the questions have run out" {
  with_spring_file(() => {
    Peers.answer_from([:fall_2026, :fall_2026, :fall_2026, :spring_2026, :fall_2026])
    run = run_command("--answers kept --budget 350 --questions 4")
    expect run.exit_code == 1 and run.stdout.starts_with("Plan: INCOMPLETE, 0 outlets\n")
    expect run.stdout.ends_with(
      "Answers from the file: 0\nQuestions spent: 4 of 4\nStopped: {ran_out}\n"
    )
  })
}

test "a stray first answer costs two more questions, and the plan is still today's" {
  (first, restart, questions): (Edition, Str, List<List<Text>>) = each(
    (:fall_2026, "", [["Puzzle"]]),
    (
      :spring_2026,
      "Started again: the edition changed from 2026-spring to 2026-fall\n",
      [["Puzzle"], ["Garden"], ["Puzzle"]],
    ),
  )
  with_spring_file(() => {
    expect run_command(usual).exit_code == 0 and read_file("kept")?.lines().size == 18

    Peers.answer_from([first, :fall_2026])
    Peers.forget_questions()
    run = run_command(usual)
    expect run.exit_code == 0 and names_picked(run) == "Motor Daily Garden Evening"
    expect run.stdout.ends_with(
      "Reach: 5,351 people\nCost: $350.00 of $350.00\nSurvey edition: 2026-fall\n{restart}"
        + "Answers from the file: 8\nQuestions spent: {questions.size} of 20\n"
    )
    expect Peers.questions == questions
  })
}

test "wherever one stray answer comes, a complete plan is today's" (
  sketches: Sketches,
  budget: Budget,
  earlier_runs: EarlierRuns,
  choices: Choices,
) {
  Peers.sell(markets.market_of(sketches))
  Peers.survey(:fall_2026, markets.with_other_readers(Peers.market))
  booked = markets.booking_of(Peers.market, each([], choices), budget)
  command = "--answers kept {options_for(booked, budget)} --questions 99"

  with_servers(() => {
    for edition in earlier_runs {
      Peers.answer_from([edition])
      expect run_command(command).exit_code == 0
    }

    contents = read_file("kept") else panic("a run creates its file")
    for stray_at in 0..4 {
      write_file("kept", contents)
      Peers.answer_from(List.filled(stray_at, Edition.fall_2026) + [:spring_2026, :fall_2026])
      Peers.forget_questions()
      run = run_command(command)
      if run.exit_code != 0 {
        expect 0 < stray_at and run.exit_code == 3 and run.stderr.contains("second change")
        continue
      }

      // Nothing shows that a first answer is stray if it's from the file's last edition, or if the
      // plan needs no other.
      passes_for_today = stray_at == 0
        and Peers.charged == 1
        and (earlier_runs.last() == :spring_2026 or run.stdout.contains("from the file: 0\n"))
      expect run.stdout.contains("Survey edition: 2026-spring") == passes_for_today
      market = Peers.market_in(if passes_for_today { :spring_2026 } else { :fall_2026 })
      expect_plan_printed(run, market, budget, booked)
    }
  })
}
