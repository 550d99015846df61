// The options and files that several scenes give a run.
import ../markets { Sketch }

pub type Allowance = Int where 0 <= it <= 30

// How many questions come before the edition changes.
pub type ChangeAfter = Int where 0 <= it <= 12

pub type Sketches = List<Sketch> where it.size <= 6

pub fn options_for(booked: [Text], budget_cents: Int) -> Text {
  booking = booked.map(name => "--booked {name} ").join("")
  "{booking}--budget {budget_cents / 100}.{(budget_cents % 100).zero_pad(2)}"
}

pub const usual = "--answers kept --budget 350 --questions 20"

// The answers that the sample market's plan takes.
pub const full_file = `{"edition":"2026-fall","outlets":["Puzzle"],"people":20}`
  + "\n"
  + `{"edition":"2026-fall","outlets":["Garden"],"people":300}`
  + "\n"
  + `{"edition":"2026-fall","outlets":["Daily"],"people":1000}`
  + "\n"
  + `{"edition":"2026-fall","outlets":["Evening"],"people":950}`
  + "\n"
  + `{"edition":"2026-fall","outlets":["Motor"],"people":400}`
  + "\n"
  + `{"edition":"2026-fall","outlets":["Daily","Evening"],"people":1050}`
  + "\n"
  + `{"edition":"2026-fall","outlets":["Daily","Garden"],"people":1300}`
  + "\n"
  + `{"edition":"2026-fall","outlets":["Daily","Garden","Motor"],"people":1600}`
  + "\n"
  + `{"edition":"2026-fall","outlets":["Daily","Garden","Motor","Evening"],"people":1650}`
  + "\n"

pub fn first_answers(count: Int) -> Text {
  full_file.lines()[..count].map(line => "{line}\n").join("")
}
