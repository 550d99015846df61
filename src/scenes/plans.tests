// The plan, and each number that's printed with it.
import server/scenarios { CommandResult, Peers, run_command }
import ../markets { Budget, Choices, Sketch, title }
import ../models/stops { expected_stop }
import ../rig/inputs { Allowance, options_for }
import ../rig/reports { expect_plan_printed, ran_out }
import ../rig/servers { Servers, with_servers }

with scenarios
with Peers = Servers()

type Scale = Int where 1 <= it <= 99_999_999

test "it prints the plan, each gain and the questions spent" {
  with_servers(() => {
    stdout = """
      #  Outlet     Price  New people  Per dollar  Total reach
      1  Daily    $100.00       1,000       10.00        1,000
      2  Garden    $50.00         300        6.00        1,300
      3  Motor    $100.00         300        3.00        1,600
      4  Evening  $100.00          50        0.50        1,650

      Plan: complete, 4 outlets
      Reach: 1,650 people
      Cost: $350.00 of $375.50
      Survey edition: 2026-fall
      Questions spent: 9 of 9

      """
    expect run_command("--budget 375.50 --questions 9") == CommandResult { stdout }
    expect Peers.charged == 9
  })
}

test "when the questions run out, it prints what was settled and doesn't guess the rest" {
  with_servers(() => {
    stdout = """
      #  Outlet    Price  New people  Per dollar  Total reach
      1  Daily   $100.00       1,000       10.00        1,000

      Plan: INCOMPLETE, 1 outlet
      Reach: 1,000 people
      Cost: $100.00 of $1,000.00
      Survey edition: 2026-fall
      Questions spent: 6 of 6
      Stopped: {ran_out}

      """
    stderr = "who-else: {ran_out}\n"
    expect run_command("--budget 1000 --questions 6")
      == CommandResult { exit_code: 1, stdout, stderr }
    expect Peers.charged == 6
  })
}

test "a budget that buys nothing costs no questions" {
  with_servers(() => {
    stdout =
      "Plan: complete, 0 outlets\nReach: 0 people\nCost: $0.00 of $39.99\nQuestions spent: 0 of 5\n"
    expect run_command("--budget 39.99 --questions 5") == CommandResult { stdout }
    expect Peers.charged == 0
  })
}

test "a free outlet fits any budget, and its name can't add a line to the report" {
  Peers.sell([title("a\nb", 0, 1, 5)])
  with_servers(() => {
    expect run_command("--budget 0 --questions 1").stdout.lines()[1].words().list()
      == ["1", "a\u{fffd}b", "$0.00", "5", "free", "5"]
  })
}

test "a rate below 0.1 has two significant digits" {
  Peers.sell([
    title("Weekly", 1000, 1, 100),
    title("Monthly", 1000, 101, 186),
    title("Journal", 5000, 201, 220),
    title("Gazette", 30_000, 301, 301),
  ])
  with_servers(() => {
    run = run_command("--budget 40000 --questions 50")
    expect run.exit_code == 0 and run.stdout.contains("Plan: complete, 4 outlets\n")
    expect run.stdout.lines()[1..5].map(row => Text(row.words().list()[4]))
      == ["0.10", "0.086", "0.0040", "0.000033"]
  })
}

test "on any market, each printed number is right" (
  sketches: List<Sketch>,
  budget: Budget,
  allowance: Allowance,
  price_scale: Scale,
  household: Scale,
  choices: Choices,
) {
  // Scaling keeps the ties and the exact fits, and brings in dollars, cents and commas.
  var market = markets.market_of(sketches)
  for edit title in market { title.cents *= price_scale }
  budget_cents = budget * price_scale
  booked = markets.booking_of(market, each([], choices), budget_cents)
  options = "{options_for(booked, budget_cents)} --questions"
  Peers.sell(market)
  Peers.count_each_reader_as(household)

  with_servers(() => {
    ample = run_command("{options} 1000000")
    needed = Peers.charged
    expect ample.exit_code == 0
    expect ample.stdout.ends_with("Questions spent: {needed.with_commas()} of 1,000,000\n")
    expect_plan_printed(ample, market, budget_cents, booked)

    (due, _) = expected_stop(market, booked, budget_cents, Peers.questions, 0, allowance)
    limited = run_command("{options} {allowance}")
    spent = Peers.charged - needed
    expect spent == due
    expect limited.exit_code == if allowance < needed { 1 } else { 0 }
    expect limited.stdout.cut_text("Stopped: ").0
      .ends_with("Questions spent: {spent} of {allowance}\n")
    expect_plan_printed(limited, market, budget_cents, booked)
  })
}
