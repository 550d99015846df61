// who-else --budget DOLLARS --questions N [--answers FILE] [--booked NAME]...
//
// PRICES_URL and AUDIENCE_URL say where the two servers are, and AUDIENCE_TOKEN is the account that
// the questions are charged to.
import cli
import io
import sockets
import system
import web
import ./answer_file { AnswerFile }
import ./audience
import ./booking
import ./campaign
import ./kept_answers
import ./outlets
import ./prices
import ./report
import ./terms/outcomes { has_right_picks, is_sound }

// Builds an advertising plan, adding outlets by new people per dollar. Set PRICES_URL, AUDIENCE_URL
// and AUDIENCE_TOKEN first.
data Options {
  budget: outlets.Dollars,    // the most that the plan may cost
  questions: audience.Count,  // the most questions to put to the audience server
  answers: cli.File?,         // keep the answers in this file, and use those that it has
  booked: List<Text>,         // begin the plan with this outlet
}

Options is cli.Cli {
  budget as "--budget DOLLARS",
  questions as "--questions N",
  answers as "--answers FILE",
  booked as "--booked NAME"
}

table Exit         | code: u8 {
  complete         | 0
  out_of_questions | 1
  bad_setting      | 2
  stopped          | 3
  output_lost      | 4
}

table exit_after(ending: campaign.Ending) -> Exit {
  :complete                        => :complete
  :too_few_questions(_, _)         => :out_of_questions
  :unanswered(_, :allowance_spent) => :out_of_questions
  else                             => :stopped
}

fn complain(exit: Exit, message: Str) -> u8 {
  io.report(exit.code, "who-else: {system.unquoted_line(message)}")
}

fn run(options: Options) -> u8 {
  // The allowance is never exceeded, and there's no other way to put a question. `Call.next` and
  // `Http.close` only take in and end the reply to one that was sent.
  claim audience.questions_sent() <= options.questions
  claim never uses network except [
    prices.Prices.quote,
    web.Client.open,
    web.Call.next,
    web.Http.close,
  ]
  claim never uses web.Client.open except [audience.Audience.ask]
  claim never uses web.Client.send except [audience.Audience.ask]
  claim never uses audience.Audience.ask except [campaign.build]

  // There's one plan, which is built for this booking, budget and allowance from the prices that
  // were quoted.
  claim prices.Prices.quote.calls.size <= 1 and campaign.build.calls.size <= 1
  claim before campaign.build(for_sale, start, budget, meter, file) {
    prices.Prices.quote returned for_sale
      and booking.is_quote_for(options.booked, for_sale, start)
      and outlets.is_bookable(start, for_sale, options.budget)
      and budget == options.budget
      and meter.allowance == options.questions
      and meter.spent == 0
      and (file is none) == (options.answers is none)
  }

  // The report is of that plan, and of the questions that were really sent.
  claim before report.text(outcome, booked_count, budget, meter, _) {
    campaign.build returned outcome
      and booked_count == options.booked.size
      and budget == options.budget
      and meter.allowance == options.questions
      and meter.spent == audience.questions_sent()
      and any prices.Prices.quote(_) returned for_sale {
        any booking.look_up(_, _, _) returned start {
          booking.is_quote_for(options.booked, for_sale, start)
            and is_sound(outcome.plan, for_sale, start, options.budget)
            and has_right_picks(outcome, for_sale, start, options.budget)
        }
      }
  }

  // A complete plan begins with every outlet that was named, in that order.
  claim before report.text(outcome, _, _, _, _) {
    if outcome.ending is :complete {
      every at, name in options.booked { outcome.plan.additions.get(at)?.outlet.name == name }
    }
  }

  // Once there are prices, the report is printed however the run ends, and nothing else is. The one
  // exception is a booking that isn't for sale, or not within the budget.
  claim after prices.Prices.quote(_) returned for_sale {
    io.write_stdout called or every quote: List<outlets.Outlet> {
      if booking.is_quote_for(options.booked, for_sale, quote) {
        outlets.total_price(quote) > options.budget
      }
    }
  }

  claim before io.write_stdout(output) { last report.text returned text and output == text.bytes }
  claim never uses Stdout except [io.write_stdout]

  // It exits with 0 just when a complete plan was printed.
  claim (result == 0)
    == (io.write_stdout returned _
      and any campaign.build(_, _, _, _, _) returned outcome { outcome.ending is :complete })

  booking.refuse_repeats(options.booked) catch e {
    return complain(:bad_setting, report.booking_refusal(e))
  }

  price_server = prices.from_env() catch e { return complain(:bad_setting, "{e}") }
  var meter = audience.from_env(options.questions) catch e { return complain(:bad_setting, "{e}") }
  var file: AnswerFile? = none
  if options.answers is some(name) {
    file = answer_file.open(name.path()) catch e {
      reason = match e {
        io.Error(failure) => report.open_failure(failure)
        kept_answers.Flaw(flaw) => report.file_flaw(name.text(), flaw)
      }

      return complain(:bad_setting, "can't use the file of answers, so nothing was asked: {reason}")
    }
  }

  for_sale = price_server.quote() catch e {
    return complain(:stopped, "can't get the prices, so nothing was asked: {e.operator_message()}")
  }

  booked = booking.look_up(options.booked, for_sale, options.budget) catch e {
    return complain(:bad_setting, report.booking_refusal(e))
  }

  outcome = campaign.build(for_sale, booked, options.budget, edit meter, edit file)
  as_cleanup(() => {
    io.write_stdout(report.text(outcome, booked.size, options.budget, meter, file))
  }) catch e {
    return complain(:output_lost, "can't print the plan (questions spent: {meter.spent}): {e}")
  }

  problem = report.problem(outcome, meter) else return Exit.complete.code
  complain(exit_after(outcome.ending), problem)
}

fn main() -> u8 {
  // There's one run, with the options that were given.
  claim before run(options) { cli.read<Options> returned options and not run called }
  claim every run(_) returned exit_code { result == exit_code }
  claim never uses network except [run]

  options = cli.read<Options>("who-else") catch e { return cli.report(e) }

  // The answers so far have been paid for, so Ctrl-C still prints what they settled.
  (exit_code, received) = sockets.until_signal([:int, :term, :hup], 5s, () => run(options))
  if received is some(signal) { Signals.exit_with_signal(signal) }
  exit_code
}
