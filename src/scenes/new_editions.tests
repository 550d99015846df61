// Runs in which the survey's edition changes.
import server/scenarios { CommandResult, Peers, run_command }
import ../markets { newsstand }
import ../rig/reports { expect_plan_printed, expect_rules_kept, picks_in }
import ../rig/servers { Edition, Servers, later_newsstand, with_servers }

with scenarios
with Peers = Servers()

test "whenever the edition changes, the plan comes from the new one alone" {
  Peers.change_readers_in_2027()
  Peers.move_to_2027_after(each(1..9))
  with_servers(() => {
    run = run_command("--budget 350 --questions 50")
    expect run.exit_code == 0
    expect picks_in(run.stdout) == markets.plan_by_asking_everything(later_newsstand(), 350_00)
    expect run.stdout.ends_with(
      "Survey edition: 2027-spring\n"
        + "Started again: the edition changed from 2026-fall to 2027-spring\n"
        + "Questions spent: {Peers.charged} of 50\n"
    )
  })
}

test "if the new edition's plan can't be finished, the one that got further is printed" {
  (allowance, edition, picks) = each(
    (8, "2026-fall", "Daily Garden"),
    (13, "2026-fall", "Daily Garden"),
    (15, "2027-spring", "Evening Motor"),
  )
  Peers.change_readers_in_2027()
  Peers.move_to_2027_after(7)
  with_servers(() => {
    run = run_command("--budget 350 --questions {allowance}")
    expect run.exit_code == 1 and Peers.charged == allowance
    expect picks_in(run.stdout).map(pick => pick.0).join(" ") == picks
    expect run.stdout.contains("Survey edition: {edition}\nStarted again")
  })
}

test "a server that keeps switching editions doesn't use up the allowance" {
  Peers.change_readers_in_2027()
  both = [Edition.fall_2026, :spring_2027]
  Peers.answer_from(List.filled_by(1000, at => both[at % 2]))
  with_servers(() => {
    run = run_command("--budget 350 --questions 1000")
    expect run.exit_code == 3 and run.stderr.contains("second change") and Peers.charged == 3
  })
}

test "one stray answer from another edition is two changes" {
  Peers.change_readers_in_2027()
  Peers.answer_from([:fall_2026, :fall_2026, :fall_2026, :spring_2027, :fall_2026])
  with_servers(() => {
    reason = "the edition changed from 2027-spring to 2026-fall, "
      + "which is its second change in this run"
    stdout = """
      Plan: INCOMPLETE, 0 outlets
      Reach: 0 people
      Cost: $0.00 of $350.00
      Survey edition: 2027-spring
      Started again: the edition changed from 2026-fall to 2027-spring
      Questions spent: 5 of 50
      Stopped: {reason}

      """
    stderr = "who-else: {reason}\n"
    expect run_command("--budget 350 --questions 50")
      == CommandResult { exit_code: 3, stdout, stderr }
  })
}

test "whenever a second change comes, its answer is the last that's paid for" {
  (first_count, second_count) = (each(1, 5, 8), each(1, 2, 6, 9))
  third = each(Edition.fall_2026, Edition.fall_2027)
  Peers.change_readers_in_2027()
  Peers.answer_from(
    List.filled(first_count, Edition.fall_2026)
      + List.filled(second_count, Edition.spring_2027)
      + [third]
  )
  with_servers(() => {
    run = run_command("--budget 350 --questions 50")
    expect run.exit_code == 3 and Peers.charged == first_count + second_count + 1
    expect run.stderr.contains("from 2027-spring to {third.label}, which is its second change")
    expect_rules_kept(run, 50)
  })
}

test "a second try may be the one that reveals a new edition" {
  Peers.reply_with(7, 503, "")
  Peers.move_to_2027_after(7)
  with_servers(() => {
    run = run_command("--budget 350 --questions 20")
    expect run.exit_code == 0
    expect_plan_printed(run, newsstand(), 350_00)
    expect run.stdout.ends_with(
      "Survey edition: 2027-spring\n"
        + "Started again: the edition changed from 2026-fall to 2027-spring\n"
        + "Questions spent: 17 of 20 (1 got no answer, but may have been charged for)\n"
    )
  })
}

test "a new edition is named even if no question is left for it" {
  Peers.change_readers_in_2027()
  Peers.move_to_2027_after(1)
  with_servers(() => {
    run = run_command("--budget 60 --questions 2")
    expect run.exit_code == 1 and run.stdout.contains("Survey edition: 2027-spring\nStarted again")
  })
}
