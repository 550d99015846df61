// The words and the table that the analyst reads.
import io
import printf
import system
import unicode
import ./answer_file { AnswerFile }
import ./audience { Audience }
import ./booking { Refusal }
import ./campaign { Outcome }
import ./contradictions { Contradiction }
import ./kept_answers { Flaw }
import ./outlets { Addition, Dollars, Usd }
import ./planner { EditionChange }

pub fn text(
  outcome: Outcome,
  booked_count: Size,
  budget: Dollars,
  audience: Audience,
  file: AnswerFile?,
) -> Text {
  plan = outcome.plan
  var report = ""
  if not plan.additions.is_empty() { report.add("{additions_table(plan.additions)}\n") }

  status = if outcome.ending is :complete { "complete" } else { "INCOMPLETE" }
  report.add("Plan: {status}, {plan.additions.size.with_noun("outlet", "outlets")}\n")
  if booked_count > 0 {
    // The booked outlets come first, but a run may stop before it has them all.
    report.add("Booked: {min(booked_count, plan.additions.size).with_commas()}\n")
  }

  report.add("Reach: {plan.reach.with_noun("person", "people")}\n")
  report.add("Cost: {dollars(plan.cost)} of {dollars(budget)}\n")
  if plan.edition is some(edition) {
    caveat = if audience.allowance == 0 { " (not checked with the server)" } else { "" }
    report.add("Survey edition: {edition_name(edition, audience)}{caveat}\n")
  }

  if outcome.restart is some(change) {
    report.add("Started again: {edition_change(change, audience)}\n")
  }

  if file?.recalled is some(count) { report.add("Answers from the file: {count.with_commas()}\n") }
  report.add("Questions spent: {questions_spent(audience)}\n")
  if problem(outcome, audience) is some(reason) {
    // It's escaped as it is on standard error, so that the two are the same single line.
    report.add("Stopped: {system.unquoted_line(reason)}\n")
  }

  report
}

fn additions_table(additions: [Addition]) -> Text {
  var rows: List<List<Text>> = [["#", "Outlet", "Price", "New people", "Per dollar", "Total reach"]]
  var reach = 0
  for at, addition in additions {
    reach += addition.gain
    rows.push([
      "{at + 1}",
      addition.outlet.name,
      dollars(addition.outlet.price),
      addition.gain.with_commas(),
      people_per_dollar(addition),
      reach.with_commas(),
    ])
  }

  unicode.format_table(rows, [:right, :left, :right, :right, :right, :right])
}

// An edition's name is the only text of the audience server's that's ever shown.
fn edition_name(name: Str, audience: Audience) -> Text {
  printf.replace_control_chars(audience.hide_token(name))
}

fn edition_change(change: EditionChange, audience: Audience) -> Text {
  (from, to) = (edition_name(change.from, audience), edition_name(change.to, audience))
  "the edition changed from {from} to {to}"
}

fn dollars(amount: Usd) -> Text { "${amount.text().with_commas()}" }

fn people_per_dollar(addition: Addition) -> Text {
  price = addition.outlet.price
  if price == 0 { return "free" }
  if 0 < i128(addition.gain) * 1000 < price.units { return rate_below_a_tenth(addition) }
  (F64(addition.gain) / F64(price)).to_fixed(2).with_commas()
}

// Shows two significant digits. It works in whole numbers, so that a half always rounds up.
fn rate_below_a_tenth(addition: Addition) -> Text {
  cents = i128(addition.outlet.price.units)

  // `scaled / cents` is the rate in units of its last place, which has two digits from 9.95 on.
  var places = 0, scaled = i128(addition.gain) * 100
  while scaled * 100 < cents * 995 {
    places += 1
    scaled *= 10
  }

  digits = scaled.div_round(cents, :half_up) else panic("a free outlet has no rate")
  "0.{Int(digits).zero_pad(places)}"
}

fn questions_spent(audience: Audience) -> Text {
  count = "{audience.spent.with_commas()} of {audience.allowance.with_commas()}"
  unanswered = audience.spent - audience.answered
  if unanswered == 0 { return count }
  "{count} ({unanswered.with_commas()} got no answer, but may have been charged for)"
}

// Says why the plan is incomplete, or returns none if it isn't.
pub fn problem(outcome: Outcome, audience: Audience) -> Text? {
  match outcome.ending {
    :complete => none
    :too_few_questions(needed, left) => "too few questions to settle the next outlet "
      + "(needed: at least {needed.with_commas()}, left: {left.with_commas()})"
    :unanswered(_, :allowance_spent) => "the questions ran out before the next outlet was settled"
    :unanswered(_, :interrupted) => "interrupted"
    :unanswered(outlet, :server_failed(reason)) =>
      "the audience server gave no answer about {outlet}: {reason}"
    :other_edition(change) =>
      "{edition_change(change, audience)}, which is its second change in this run"
    :contradiction(found, lines_to_check) => contradiction(found, lines_to_check, audience)
    :not_kept(failure) => "can't write to the file of answers: {failure.unquoted()}"
  }
}

fn contradiction(found: Contradiction, lines_to_check: [Int], audience: Audience) -> Text {
  outlet = found.outlet
  detail = match found.clash {
    :reach_fell(from, to) => "adding {outlet} cut the reach from {from} to {to}"
    :reach_with_outlet_fell(from, to) =>
      "the reach with {outlet} fell from {from} to {to} as the plan grew"
    :gain_grew(from, to) => "the gain of {outlet} grew from {from} to {to}"
    :differs_from_file(edition, kept, bought) =>
      "the reach with {outlet} in {edition_name(edition, audience)} is {bought}, "
        + "but the file of answers has {kept}"
  }

  reason = "the audience server's answers can't all be true, so don't rely on this plan: {detail}"
  if lines_to_check.is_empty() { return reason }

  numbers = lines_to_check.map(number => "{number}").join(", ")
  "{reason} (lines to check in the file of answers: {numbers})"
}

pub fn booking_refusal(refusal: Refusal) -> Text {
  reason = match refusal {
    :named_twice(name) => "\"{name}\" is given twice"
    :not_for_sale(name) => "\"{name}\" isn't on the price list"
    :over_budget(outlet, money_left) => "\"{outlet.name}\" costs {dollars(outlet.price)}, "
      + "and only {dollars(money_left)} of the budget is left for it"
  }

  "can't begin with the booked outlets, so nothing was asked: {reason}"
}

pub fn open_failure(failure: io.Error) -> Text {
  if failure.reason is :busy { return "{failure.path}: another run is using it" }
  failure.unquoted()
}

// No part of the line is shown, since its edition's name may have the token.
pub fn file_flaw(path: Str, flaw: Flaw) -> Text {
  match flaw {
    :not_an_answer(line_number) => "{path}: line {line_number} isn't an answer"
    :two_counts(line_number, earlier, later) =>
      "{path}: line {line_number} has {later} people, but an earlier one has {earlier} "
        + "for the same edition and outlets"
  }
}
