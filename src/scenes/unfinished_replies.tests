// Replies that have a status of success, but are pending, partial or an error.
import json
import server/scenarios {
  Behavior, CommandResult, Peers, read_file, run_command, set_peer_behavior, write_file,
}
import ../markets { newsstand }
import ../rig/inputs { first_answers, full_file, usual }
import ../rig/reports { names_picked, sample_report }
import ../rig/servers { Servers, with_servers }

with scenarios
with Peers = Servers()

test "a reply that's pending, partial or an error stops the run, and stays out of the file" {
  pending = `{"edition": "2026-fall", "people": 0, "status": "pending"}`
  (status, body, reason): (Int, Text, Text) = each(
    (202, pending, "the reply's status was 202, so it isn't finished"),
    (206, pending, "the reply's status was 206, so it isn't finished"),
    (
      200,
      `{"edition": "2026-fall", "people": 0, "error": "try later"}`,
      "the reply reported an error",
    ),
    (200, `{"error": "placeholder-token has expired"}`, "the reply reported an error"),
  )
  Peers.reply_with(3, status, body)
  with_servers(() => {
    run = run_command(usual)
    expect run.exit_code == 3 and run.stdout.starts_with("Plan: INCOMPLETE, 0 outlets\n")
    expect run.stdout.ends_with(
      "Questions spent: 3 of 20 (1 got no answer, but may have been charged for)\n"
        + "Stopped: the audience server gave no answer about Daily: {reason}\n"
    )
    expect read_file("kept") == first_answers(2)
    expect run_command(usual) == CommandResult { stdout: sample_report(1, 8) }
  })
}

test "a pending reply to a second try stops the run, even if it has the true count" {
  Peers.reply_with(7, 429, "")
  Peers.reply_with(8, 202, `{"edition": "2026-fall", "people": 1300}`)
  with_servers(() => {
    run = run_command("--budget 350 --questions 20")
    expect run.exit_code == 3 and names_picked(run) == "Daily"
    expect run.stdout.contains("Plan: INCOMPLETE")
    expect run.stdout.ends_with(
      "Questions spent: 8 of 20 (2 got no answer, but may have been charged for)\n"
        + "Stopped: the audience server gave no answer about Garden: "
        + "the reply's status was 202, so it isn't finished\n"
    )
  })
}

test "with a partial price list, nothing is asked, and the file is left as it was" {
  with_servers(() => {
    body = json.object().put("outlets", markets.outlets_of(newsstand())).finish()
    set_peer_behavior("prices", Behavior { response: :status(206), body })
    write_file("kept", full_file)
    stderr = "who-else: can't get the prices, so nothing was asked: "
      + "the reply's status was 206, so it isn't finished\n"
    expect run_command(usual) == CommandResult { exit_code: 3, stderr }
    expect Peers.charged == 0 and read_file("kept") == full_file
  })
}

test "a 201 with a null error is an answer" {
  for at, line in full_file.lines() {
    Peers.reply_with(at + 1, 201, line.replace("}", `,"error":null}`))
  }

  with_servers(() => {
    expect run_command(usual) == CommandResult { stdout: sample_report(0, 9) }
  })
}
