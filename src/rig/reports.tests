// Reads a run's report, and checks it by what the fake servers know.
import server/scenarios { CommandResult, Peers, wait }
import ../markets { Title }
import ../rates { is_rate }
import ./servers { Edition, Servers }

with Peers = Servers()

pub const ran_out = "the questions ran out before the next outlet was settled"

pub fn lines_to_check(numbers: Str) -> Text {
  " (lines to check in the file of answers: {numbers})\n"
}

// The report of the sample market's plan, from a run with the `usual` options.
pub fn sample_report(from_file: Int, spent: Int, edition: Str = "2026-fall") -> Text {
  """
    #  Outlet     Price  New people  Per dollar  Total reach
    1  Daily    $100.00       1,000       10.00        1,000
    2  Garden    $50.00         300        6.00        1,300
    3  Motor    $100.00         300        3.00        1,600
    4  Evening  $100.00          50        0.50        1,650

    Plan: complete, 4 outlets
    Reach: 1,650 people
    Cost: $350.00 of $350.00
    Survey edition: {edition}
    Answers from the file: {from_file}
    Questions spent: {spent} of 20

    """
}

// Returns the name and gain in each row of a report's table.
pub fn picks_in(report: Str) -> List<(Text, Int)> {
  report.lines().filter_map(line => {
    [_, name, price, gain, _, _] = line.words().list() else return none
    if not price.starts_with("$") { return none }
    (Text(name), try gain.replace(",", "").to_int())
  })
}

pub fn names_picked(run: CommandResult) -> Text {
  picks_in(run.stdout).map(pick => pick.0).join(" ")
}

pub fn edition_shown(run: CommandResult) -> Edition? {
  Edition.all.first_where(edition => run.stdout.contains("Survey edition: {edition.label}"))
}

fn money(cents: Int) -> Text { "${(cents / 100).with_commas()}.{(cents % 100).zero_pad(2)}" }

// An incomplete report ends with the reason that's on standard error, and a complete one has none.
pub fn expect_reason_printed(run: CommandResult) {
  lines = run.stdout.lines()
  stopped = lines.filter(line => line.starts_with("Stopped:"))
  if lines.any(line => line.starts_with("Plan: complete")) {
    expect stopped.is_empty()
    return
  }

  complaints = run.stderr.lines().filter_map(line => line.strip_prefix("who-else: "))
  reason = complaints.last() else panic("an early stop is explained")
  expect stopped.size == 1 and run.stdout.ends_with("\nStopped: {reason}\n")
  expect not reason.char_list().any(char => char.is_unsafe_to_print())
  expect not run.stdout.contains("placeholder-token")
}

// Checks each number in the table and in the totals, by what the fake servers know.
pub fn expect_plan_printed(
  run: CommandResult,
  market: [Title],
  budget_cents: Int,
  booked: [Text] = [],
) {
  expect_reason_printed(run)

  whole_plan = markets.plan_by_asking_everything(market, budget_cents, booked)
  size = picks_in(run.stdout).size
  expect size <= whole_plan.size
  if run.exit_code == 0 { expect size == whole_plan.size }

  lines = run.stdout.lines()
  var names = List<Text>(), cost = 0, reach = 0
  for at, (name, readers) in whole_plan[..size] {
    cents = market.first_where(title => title.name == name)?.cents else panic("it's for sale")
    gain = readers * Peers.household
    names.push(name)
    cost += cents
    reach = markets.people_reached(market, names) * Peers.household

    row = lines[at + 1].words().list()
    expect row == ["{at + 1}", name, money(cents), gain.with_commas(), row[4], reach.with_commas()]
    expect is_rate(row[4], gain, cents)
  }

  // A SIGTERM that comes with the last answer sets the exit code, but leaves the plan complete.
  is_complete = run.exit_code == 0 or (run.exit_code == 143 and size == whole_plan.size)
  status = if is_complete { "complete" } else { "INCOMPLETE" }
  totals_at = if size == 0 { 0 } else { size + 2 }
  var totals: List<Text> = [
    "Plan: {status}, {size} {if size == 1 { "outlet" } else { "outlets" }}",
    "Reach: {reach.with_commas()} {if reach == 1 { "person" } else { "people" }}",
    "Cost: {money(cost)} of {money(budget_cents)}",
  ]
  if not booked.is_empty() {
    totals.insert(1, "Booked: {names.count(name => booked.has(name))}")
  }

  expect lines[totals_at..].starts_with(totals)
}

// Checks the allowance and the plan of a run whose budget is $350, whatever failed in it.
pub fn expect_rules_kept(run: CommandResult, allowance: Int, booked: [Text] = []) {
  wait(1m)  // A question may still be on its way.
  expect Peers.charged <= allowance
  if run.stdout.is_empty() { return }

  spent = run.stdout.cut_text("Questions spent: ").1?.words().first()?.to_int()
  expect spent is some(reported) and Peers.charged <= reported <= allowance

  expect_plan_printed(run, Peers.market_in(edition_shown(run) else :fall_2026), 350_00, booked)
}
