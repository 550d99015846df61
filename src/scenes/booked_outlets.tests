// Runs that begin with booked outlets, and bookings that are refused.
import server/scenarios { CommandResult, Peers, read_file, run_command, set_peer, write_file }
import ../markets { Title, newsstand, title }
import ../rig/inputs { full_file, usual }
import ../rig/reports {
  expect_rules_kept, lines_to_check, names_picked, picks_in, ran_out, sample_report,
}
import ../rig/servers { Servers, with_servers }

with scenarios
with Peers = Servers()

fn refusal(reason: Str) -> CommandResult {
  stderr = "who-else: can't begin with the booked outlets, so nothing was asked: {reason}\n"
  CommandResult { exit_code: 2, stderr }
}

test "the plan begins with a booked outlet, and the rest are picked by what they add to it" {
  with_servers(() => {
    stdout = """
      #  Outlet     Price  New people  Per dollar  Total reach
      1  Evening  $100.00         950        9.50          950
      2  Garden    $50.00         300        6.00        1,250
      3  Motor    $100.00         300        3.00        1,550
      4  Daily    $100.00         100        1.00        1,650

      Plan: complete, 4 outlets
      Booked: 1
      Reach: 1,650 people
      Cost: $350.00 of $350.00
      Survey edition: 2026-fall
      Questions spent: 7 of 20

      """
    expect run_command("--budget 350 --questions 20 --booked Evening") == CommandResult { stdout }
    expect Peers.questions[0] == ["Evening"] and Peers.questions.all(names => names.has("Evening"))
  })
}

test "booked outlets keep their order, and needn't be good buys" {
  with_servers(() => {
    run = run_command("--budget 250 --questions 20 --booked Motor --booked Puzzle")
    expect run.exit_code == 0
    expect picks_in(run.stdout) == [("Motor", 400), ("Puzzle", 20), ("Daily", 990)]
    expect run.stdout.contains(
      "Plan: complete, 3 outlets\nBooked: 2\nReach: 1,410 people\nCost: $240.00 of $250.00\n"
    )
    expect run.stdout.ends_with("Questions spent: 5 of 20\n")
  })
}

test "a booked outlet that adds nobody still has its row" {
  (price, rate, cost) = each((30, "0.00", 180), (0, "free", 150))
  Peers.sell(newsstand() + [title("Insert", price, 1, 200)])
  with_servers(() => {
    run = run_command("--budget {cost + 20} --questions 20 --booked Daily --booked Insert")
    expect run.exit_code == 0
    expect picks_in(run.stdout) == [("Daily", 1000), ("Insert", 0), ("Garden", 300)]
    expect run.stdout.lines()[2].words().list()
      == ["2", "Insert", "${price}.00", "0", rate, "1,000"]
    expect run.stdout.contains(
      "Plan: complete, 3 outlets\nBooked: 2\nReach: 1,300 people\nCost: ${cost}.00 of "
    )
    expect run.stdout.ends_with("Questions spent: 4 of 20\n")
  })
}

test "a booked outlet comes ahead of a free one" {
  Peers.sell(newsstand() + [title("Flyer", 0, 5001, 5010)])
  with_servers(() => {
    run = run_command("--budget 160 --questions 20 --booked Motor")
    expect run.exit_code == 0
    expect picks_in(run.stdout) == [("Motor", 400), ("Flyer", 10), ("Garden", 200)]
    expect run.stdout.contains("Plan: complete, 3 outlets\nBooked: 1\n")
    expect run.stdout.ends_with("Questions spent: 4 of 20\n")
  })
}

test "too few questions only stop a run after its booked outlets" {
  with_servers(() => {
    run = run_command("--budget 350 --questions 3 --booked Evening")
    expect run.exit_code == 1 and picks_in(run.stdout) == [("Evening", 950)]
    expect run.stdout.contains("Plan: INCOMPLETE, 1 outlet\nBooked: 1\n")
    expect run.stdout.ends_with(
      "Questions spent: 1 of 3\n"
        + "Stopped: too few questions to settle the next outlet (needed: at least 4, left: 2)\n"
    )
  })
}

test "if the questions run out among the booked outlets, only those with a row are counted" {
  (allowance, picks, cost) = each((1, "Motor", 100), (0, "", 0))
  with_servers(() => {
    run = run_command("--budget 350 --questions {allowance} --booked Motor --booked Puzzle")
    expect run.exit_code == 1 and names_picked(run) == picks
    expect run.stdout.contains(
      "Plan: INCOMPLETE, {allowance.with_noun("outlet", "outlets")}\nBooked: {allowance}\n"
    )
    expect run.stdout.contains("Cost: ${cost}.00 of $350.00\n")
    expect run.stdout.ends_with("spent: {allowance} of {allowance}\nStopped: {ran_out}\n")
  })
}

test "the file keeps and answers the questions about booked outlets" {
  with_servers(() => {
    expect run_command(usual).exit_code == 0

    Peers.forget_questions()
    stdout = sample_report(3, 3).replace("Reach: ", "Booked: 2\nReach: ")
    expect run_command("{usual} --booked Daily --booked Garden") == CommandResult { stdout }
    expect Peers.questions
      == [["Daily"], ["Daily", "Garden", "Puzzle"], ["Daily", "Garden", "Evening"]]
    expect read_file("kept")?.lines()[9] == full_file.lines()[2]
  })
}

test "with no questions, the file answers for booked outlets in another order" {
  with_servers(() => {
    write_file("kept", full_file)
    run = run_command("--answers kept --budget 150 --questions 0 --booked Garden --booked Daily")
    expect run.exit_code == 0 and picks_in(run.stdout) == [("Garden", 300), ("Daily", 1000)]
    expect run.stdout.contains("Plan: complete, 2 outlets\nBooked: 2\n")
    expect run.stdout.ends_with(
      "Survey edition: 2026-fall (not checked with the server)\n"
        + "Answers from the file: 2\nQuestions spent: 0 of 0\n"
    )
    expect Peers.charged == 0 and read_file("kept") == full_file
  })
}

test "whenever the edition changes, the booked outlets are measured again" {
  change_after = each(1..=5)
  Peers.change_readers_in_2027()
  Peers.move_to_2027_after(change_after)
  with_servers(() => {
    run = run_command("--budget 350 --questions 50 --booked Puzzle --booked Daily")
    expect run.exit_code == 0 and run.stdout.contains("Survey edition: 2027-spring\nStarted again")
    expect Peers.questions[change_after + 1..].starts_with([["Puzzle"], ["Puzzle", "Daily"]])
    expect_rules_kept(run, 50, ["Puzzle", "Daily"])
  })
}

test "a booked outlet that cuts the reach is a contradiction, and has no row" {
  Peers.answer_wrongly(2, 399)
  with_servers(() => {
    run = run_command("{usual} --booked Motor --booked Puzzle")
    expect run.exit_code == 3 and names_picked(run) == "Motor" and Peers.charged == 2
    expect run.stdout.contains("Booked: 1\n") and read_file("kept")?.lines().size == 1
    expect run.stdout.ends_with(
      "this plan: adding Puzzle cut the reach from 400 to 399" + lines_to_check("1")
    )
  })
}

test "whatever fails, the plan begins with the booked outlets, and no pick is wrong" {
  Peers.change_readers_in_2027()
  Peers.move_to_2027_after(each(1, 99))
  with_servers(() => {
    run = simulate(() => run_command("--budget 350 --questions 9 --booked Puzzle --booked Daily"))
    expect_rules_kept(run, 9, ["Puzzle", "Daily"])
  })
}

test "a name that isn't on the price list, or is given twice, is refused" {
  (options, reason): (Str, Str) = each(
    ("--booked daily", `"daily" isn't on the price list`),
    ("--booked Dai", `"Dai" isn't on the price list`),
    ("--booked=", `"" isn't on the price list`),
    ("--booked Motor --booked Motor", `"Motor" is given twice`),
    ("--booked Motor --booked Daily --booked Motor", `"Motor" is given twice`),
  )
  with_servers(() => {
    expect run_command("--budget {each(350, 0)} --questions 20 {options}") == refusal(reason)
    expect Peers.charged == 0
  })
}

test "a name that's given twice is refused even if there are no prices" {
  with_servers(() => {
    set_peer("prices", :down, optional: true)
    expect run_command("{usual} --booked Motor --booked Motor") == refusal(`"Motor" is given twice`)
    expect read_file("kept") is none
  })
}

test "the booked outlets may take the whole budget, but not a cent more" {
  options = "--questions 20 --booked Motor --booked Garden"
  with_servers(() => {
    expect run_command("--budget 149.99 {options}")
      == refusal(`"Garden" costs $50.00, and only $49.99 of the budget is left for it`)
    expect run_command("--budget 149.99 {options} --booked daily")
      == refusal(`"daily" isn't on the price list`)
    expect Peers.charged == 0

    run = run_command("--budget 150 {options}")
    expect run.exit_code == 0 and names_picked(run) == "Motor Garden" and Peers.charged == 2
  })
}

test "booked prices that are too large to add up are over any budget" {
  Peers.sell(newsstand().map(title => Title { ..title, cents: Int.max_value() }))
  with_servers(() => {
    run = run_command("--budget 92233720368547758.07 --questions 20 --booked Motor --booked Daily")
    expect run == refusal(
      `"Daily" costs $92,233,720,368,547,758.07, and only $0.00 of the budget is left for it`
    )
  })
}
