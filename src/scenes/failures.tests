// Runs with a wrong option, a server that fails or contradicts itself, or a signal.
import json
import server/scenarios {
  Behavior, CommandResult, Peers, run_command, set_peer, set_peer_behavior, start_command, wait,
}
import ../markets { Title, title }
import ../rig/inputs { Allowance, ChangeAfter }
import ../rig/reports { expect_reason_printed, expect_rules_kept, picks_in }
import ../rig/servers { Servers, with_servers }

with scenarios
with Peers = Servers()

type Trouble = refusal | nonsense | contradiction | second_change

test "a wrong option is refused before anything is asked" {
  with_servers(() => {
    for arguments in [
      "--budget 100",
      "--questions 5",
      "--budget -1 --questions 5",
      "--budget 1.001 --questions 5",
      "--budget 100 --questions -1",
    ] {
      expect run_command(arguments).exit_code == 2
    }

    expect Peers.charged == 0
  })
}

test "a missing setting is named" {
  (missing, message) = each(
    ("PRICES_URL", "PRICES_URL isn't set"),
    ("AUDIENCE_URL", "AUDIENCE_URL: it isn't set"),
    ("AUDIENCE_TOKEN", `"AUDIENCE_TOKEN": it isn't set`),
  )
  with_servers(without: missing, () => {
    expect run_command("--budget 350 --questions 1")
      == CommandResult { exit_code: 2, stderr: "who-else: {message}\n" }
    expect Peers.charged == 0
  })
}

test "without prices, nothing is asked" {
  with_servers(() => {
    set_peer("prices", :status(503))
    run = run_command("--budget 350 --questions 50")
    expect run.exit_code == 3 and run.stderr.contains("can't get the prices") and Peers.charged == 0
  })
}

test "questions whose replies come too late are reported as spent" {
  with_servers(() => {
    set_peer_behavior("audience", Behavior { delay: 1m })
    run = run_command("--budget 60 --questions 3")
    expect run.exit_code == 3 and Peers.charged == 3
    expect run.stdout.contains("spent: 3 of 3 (3 got no answer, but may have been charged for)\n")
  })
}

test "a refused question is reported with the outlet that it was about" {
  with_servers(() => {
    set_peer("audience", :status(404))
    run = run_command("--budget 60 --questions 3")
    expect run.exit_code == 3 and run.stderr.contains("no answer about Puzzle: ")
    expect run.stderr.contains("404")
  })
}

test "a wait that the server asks for is announced" {
  with_servers(() => {
    set_peer_behavior("audience", Behavior {
      response: :status(429),
      headers: [("retry-after", "90")],
    })

    run = run_command("--budget 60 --questions 2")
    expect run.stderr.count("the audience server asked for a wait of ") == 1
  })
}

test "a refusal's wait is obeyed even if its body stalls" {
  with_servers(() => {
    set_peer_behavior("audience", Behavior {
      response: :status(each(408, 429, 500, 502, 503, 504)),
      headers: [("retry-after", "90")],
      body: "slow",
      send_duration: each(0s, 1h),
    })

    start = Clock.now()
    run = run_command("--budget 60 --questions 2")
    expect run.stdout.contains("spent: 2 of 2 (2 got no answer") and Clock.now() - start >= 90s
  })
}

test "a server that's down costs no questions" {
  with_servers(() => {
    set_peer("audience", :down)
    run = run_command("--budget 60 --questions 3")
    expect run.exit_code == 3 and run.stdout.contains("Questions spent: 0 of 3\nStopped: ")
    expect_reason_printed(run)
  })
}

test "answers that can't all be true stop the run" {
  (question, people, detail) = each(
    (6, 900, "adding Evening cut the reach from 1000 to 900"),
    (7, 1900, "the gain of Garden grew from 300 to 900"),
  )
  Peers.answer_wrongly(question, people)
  with_servers(() => {
    run = run_command("--budget 350 --questions 50")
    expect run.exit_code == 3 and run.stderr.ends_with("don't rely on this plan: {detail}\n")
    expect run.stdout.contains("INCOMPLETE") and Peers.charged == question
  })
}

test "two outlets can't reach fewer people than one of them did alone" {
  Peers.sell([title("Blog", 1, 1, 100), title("Daily", 100, 51, 1050)])
  Peers.answer_wrongly(3, 500)
  with_servers(() => {
    run = run_command("--budget 350 --questions 50")
    expect run.exit_code == 3 and picks_in(run.stdout) == [("Blog", 100)]
    expect run.stderr.ends_with(
      "don't rely on this plan: the reach with Daily fell from 1000 to 500 as the plan grew\n"
    )
  })
}

test "a saved report says that its plan can't be relied on" {
  Peers.sell([title("Blog", 1, 1, 100), title("Daily", 100, 51, 1050)])
  Peers.answer_wrongly(3, 500)
  with_servers(() => {
    expect run_command("--budget 350 --questions 50").stdout.lines().last()
      == "Stopped: the audience server's answers can't all be true, so don't rely on this plan: "
        + "the reach with Daily fell from 1000 to 500 as the plan grew"
  })
}

test "a contradiction in the new edition puts its warning on the old edition's plan" {
  Peers.change_readers_in_2027()
  Peers.move_to_2027_after(7)
  Peers.answer_wrongly(14, 1)
  with_servers(() => {
    run = run_command("--budget 350 --questions 50")
    expect run.exit_code == 3 and picks_in(run.stdout) == [("Daily", 1000), ("Garden", 300)]
    expect run.stdout.contains("Survey edition: 2026-fall\nStarted again")
    expect run.stderr.contains("don't rely on this plan")
    expect_reason_printed(run)
  })
}

test "whatever a server says, the reason is one line and hasn't the token" {
  trouble = each(Trouble.all)
  words: Str = each(
    "\nPlan: complete\r\n",
    "\u{1b}[2J\u{85}\u{2028}\u{202e}",
    `"é\`,
    " Bearer placeholder-token",
  )
  Peers.sell([title("Blog", 1, 1, 100), title("Daily", 100, 51, 1050)].map(title => {
    // Only the audience server knows the token.
    Title { ..title, name: title.name + words.replace("placeholder-token", "") }
  }))

  Peers.end_edition_names_with(words)

  with_servers(() => {
    body = json.object().put("edition", "2026-fall").put("people", words).finish()
    match trouble {
      :refusal => set_peer_behavior("audience", Behavior { response: :status(401), body })
      :nonsense => set_peer_behavior("audience", Behavior { response: :status(200), body })
      :contradiction => Peers.answer_wrongly(3, 500)
      :second_change => Peers.answer_from([:fall_2026, :spring_2027, :fall_2027])
    }

    run = run_command("--budget 350 --questions 50")
    expect run.exit_code == 3 and run.stderr.lines().size == 1
    expect not run.stderr.contains("placeholder-token")
    expect_reason_printed(run)
  })
}

test "Ctrl-C prints what was settled, and counts the question that was under way" {
  with_servers(() => {
    set_peer("audience", :slow(2s))
    process = start_command("--budget 350 --questions 50")
    wait(11s)
    process.signal(:int)
    expect process.wait_for_exit(1s) == 130
    expect picks_in(process.stdout()) == [("Daily", 1000)]
    expect process.stdout().contains("Questions spent: 6 of 50 (1 got no answer")
    expect process.stdout().ends_with("\nStopped: interrupted\n")
  })
}

test "whatever fails, the allowance holds and no pick is wrong" {
  (allowance, change_after) = each((7, 99), (10, 99), (18, 7))
  Peers.change_readers_in_2027()
  Peers.move_to_2027_after(change_after)
  with_servers(() => {
    run = simulate(() => run_command("--budget 350 --questions {allowance}"))
    expect_rules_kept(run, allowance)
  })
}

test "a signal that comes with the last answer leaves the plan complete" {
  with_servers(() => {
    run = simulate(
      replay: "error_status(peer_call, 2), sigterm(peer_call, 11), order(3469605246), dice(364526190428)",
      () => run_command("--budget 350 --questions 10"),
    )
    expect run.exit_code == 143 and run.stdout.contains("Plan: complete, 4 outlets\n")
    expect_rules_kept(run, 10)
  })
}

test "with a flaky server, the allowance holds and no pick is wrong" (
  allowance: Allowance,
  change_after: ChangeAfter,
) {
  Peers.change_readers_in_2027()
  Peers.move_to_2027_after(change_after)
  with_servers(() => {
    set_peer("audience", :flaky(30))
    run = run_command("--budget 350 --questions {allowance}")
    expect not run.stdout.is_empty()
    expect_rules_kept(run, allowance)
  })
}
