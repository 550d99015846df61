// Runs that stop because too few questions are left to settle an outlet.
import server/scenarios { CommandResult, Peers, run_command }
import ../markets { Budget, Choices, newsstand, title }
import ../models/stops { expected_stop }
import ../rig/inputs { ChangeAfter, Sketches, options_for }
import ../rig/reports { expect_reason_printed, picks_in, ran_out }
import ../rig/servers { Servers, with_servers }

with scenarios
with Peers = Servers()

test "nothing is asked if the allowance can't settle the first outlet" {
  allowance = each(4, 0)
  with_servers(() => {
    run = run_command("--budget 350 --questions {allowance}")
    expect Peers.charged == 0

    reason = "too few questions to settle the next outlet (needed: at least 5, left: {allowance})"
    stdout = """
      Plan: INCOMPLETE, 0 outlets
      Reach: 0 people
      Cost: $0.00 of $350.00
      Questions spent: 0 of {allowance}
      Stopped: {reason}

      """
    expect run == CommandResult { exit_code: 1, stdout, stderr: "who-else: {reason}\n" }
  })
}

test "one question for each outlet settles the first" {
  with_servers(() => {
    run = run_command("--budget 350 --questions 5")
    expect run.exit_code == 1 and picks_in(run.stdout) == [("Daily", 1000)]
    expect run.stdout.contains("Questions spent: 5 of 5\n")
    expect run.stderr == "who-else: {ran_out}\n"
    expect_reason_printed(run)
  })
}

test "an outlet that's too dear needs no question" {
  with_servers(() => {
    run = run_command("--budget 60 --questions 2")
    expect run.exit_code == 0 and picks_in(run.stdout) == [("Garden", 300)]
    expect run.stdout.contains("Plan: complete") and run.stdout.ends_with("spent: 2 of 2\n")
  })
}

test "a free outlet is still asked about, since one question can settle it" {
  Peers.sell(newsstand() + [title("Flyer", 0, 5001, 5010)])
  with_servers(() => {
    run = run_command("--budget 350 --questions 5")
    expect run.exit_code == 1 and picks_in(run.stdout) == [("Flyer", 10)]
    expect run.stdout.contains("Questions spent: 1 of 5\n")
    expect run.stderr.ends_with("(needed: at least 5, left: 4)\n")
    expect_reason_printed(run)
  })
}

test "a new edition isn't asked about if the questions left can't settle an outlet" {
  Peers.change_readers_in_2027()
  Peers.move_to_2027_after(6)
  with_servers(() => {
    run = run_command("--budget 350 --questions 11")
    expect run.exit_code == 1 and picks_in(run.stdout) == [("Daily", 1000)]
    expect run.stdout.contains("Survey edition: 2026-fall\nStarted again")
    expect run.stdout.contains("Questions spent: 7 of 11\n")
    expect run.stderr.ends_with("(needed: at least 5, left: 4)\n")
    expect_reason_printed(run)
  })
}

test "at every allowance, no hopeless question is paid for and no outlet is lost" (
  sketches: Sketches,
  budget: Budget,
  change_after: ChangeAfter,
  choices: Choices,
) {
  market = markets.market_of(sketches)
  booked = markets.booking_of(market, each([], choices), budget)
  restart_at = if change_after == 0 { 0 } else { change_after + 1 }
  Peers.sell(market)
  Peers.move_to_2027_after(change_after)

  with_servers(() => {
    options = "{options_for(booked, budget)} --questions"
    whole_plan = picks_in(run_command("{options} 1000").stdout)
    questions = Peers.questions

    // Each question names the outlets that the answers before it have settled.
    settled = questions.map(names => names.size - 1) + [whole_plan.size]
    for allowance in 0..=questions.size {
      Peers.forget_questions()
      run = run_command("{options} {allowance}")
      (spent, reason) = expected_stop(market, booked, budget, questions, restart_at, allowance)
      expect Peers.questions == questions[..spent]
      expect run.exit_code == if reason is none { 0 } else { 1 }
      expect run.stderr == if reason is some(words) { "who-else: {words}\n" } else { "" }
      expect_reason_printed(run)

      picks = picks_in(run.stdout)
      expect whole_plan.starts_with(picks) and settled[..allowance + 1].max() == picks.size
    }
  })
}
