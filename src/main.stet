// who-else --budget DOLLARS --questions N
//
// PRICES_URL and AUDIENCE_URL say where the two servers are, and AUDIENCE_TOKEN is the account that
// the questions are charged to.
import cli
import io
import sockets
import system
import web
import ./audience
import ./campaign
import ./outlets
import ./prices
import ./report

// Builds an advertising plan, adding outlets by new people per dollar. Set PRICES_URL, AUDIENCE_URL
// and AUDIENCE_TOKEN first.
data Options {
  budget: outlets.Dollars,    // the most that the plan may cost
  questions: audience.Count,  // the most questions to put to the audience server
}

Options is cli.Cli { budget as "--budget DOLLARS", questions as "--questions N" }

table Exit         | code: u8 {
  complete         | 0
  out_of_questions | 1
  bad_setting      | 2
  stopped          | 3
  output_lost      | 4
}

table exit_after(ending: campaign.Ending) -> Exit {
  :complete                        => :complete
  :unanswered(_, :allowance_spent) => :out_of_questions
  else                             => :stopped
}

fn complain(exit: Exit, message: Str) -> u8 {
  io.report(exit.code, "who-else: {system.unquoted_line(message)}")
}

fn run(options: Options) -> u8 {
  // The allowance is never exceeded, and there's no other way to put a question.
  claim audience.questions_sent() <= options.questions
  claim never uses network except [prices.Prices.quote, web.Client.send]

  price_server = prices.from_env() catch e { return complain(:bad_setting, "{e}") }
  var meter = audience.from_env(options.questions) catch e { return complain(:bad_setting, "{e}") }
  for_sale = price_server.quote() catch e {
    return complain(:stopped, "can't get the prices, so nothing was asked: {e.operator_message()}")
  }

  outcome = campaign.build(for_sale, options.budget, edit meter)
  as_cleanup(() => io.write_stdout(report.text(outcome, options.budget, meter))) catch e {
    return complain(:output_lost, "can't print the plan (questions spent: {meter.spent}): {e}")
  }

  problem = report.problem(outcome.ending) else return Exit.complete.code
  complain(exit_after(outcome.ending), problem)
}

fn main() -> u8 {
  options = cli.read<Options>("who-else") catch e { return cli.report(e) }

  // The answers so far have been paid for, so Ctrl-C still prints what they settled.
  (exit_code, received) = sockets.until_signal([:int, :term, :hup], 5s, () => run(options))
  if received is some(signal) { Signals.exit_with_signal(signal) }
  exit_code
}
