import random
import ./markets { Budget, Choices, Sketch, Title, newsstand, title }
import ./outlets { Usd }

data Session { plan: Plan, questions: List<Text> }

fn planner_for(market: [Title], budget: Dollars, booked: [Text] = []) -> Planner {
  booked_outlets = markets.outlets_of(markets.titles_named(market, booked))
  Planner.new(markets.outlets_of(market), booked_outlets, budget)
}

fn plan_for(market: [Title], budget: Dollars, booked: [Text] = []) -> Session {
  var planner = planner_for(market, budget, booked), questions = List<Text>()
  while planner.question() is some(names) {
    questions.push(names.join("+"))
    planner.learn(Answer { edition: "spring", people: markets.people_reached(market, names) })
  }

  Session { plan: planner.plan, questions }
}

fn Session.picks(self) -> List<(Text, Int)> {
  @plan.additions.map(addition => (Text(addition.outlet.name), Int(addition.gain)))
}

test "the picks are those of asking about everything" (
  sketches: List<Sketch>,
  cents: Budget,
  choices: Choices,
) {
  market = markets.market_of(sketches)
  booked = markets.booking_of(market, each([], choices), cents)
  session = plan_for(market, Usd.units(cents), booked)
  expect session.picks() == markets.plan_by_asking_everything(market, cents, booked)
  expect session.plan.cost.units <= cents
  expect session.plan.reach == markets.people_reached(market, session.picks().map(pick => pick.0))
  expect Set.of(session.questions).size == session.questions.size
}

// Returns the market in which `name` does as well as the questions so far allow. Whoever it added
// when it was last asked about sees nothing else, and if it never was, it has a great many readers.
fn best_case_for(name: Str, market: [Title], asked: [List<Text>]) -> List<Title> {
  latest = asked.last_where(names => names.last() == name)
  market.map(title => {
    if title.name != name { return title }
    names = latest else return Title { ..title, readers: List.filled_by(100, i => 1000 + i) }
    planned = market.filter(other => other.name != name and names.has(other.name))
    readers = title.readers.map(reader => {
      if planned.any(other => other.readers.has(reader)) { reader } else { 1000 + reader }
    })

    Title { ..title, readers }
  })
}

// Expects that no question was wasted. For each one, there's a market that would have given the
// same answers so far, and whose plan goes on with the outlet that's asked about.
fn expect_each_could_be_next(market: [Title], cents: Int, booked: [Text] = []) {
  session = plan_for(market, Usd.units(cents), booked)
  asked = session.questions.map(names => names.split('+').map(Text))
  for at, question in asked {
    rival_market = best_case_for(question[question.size - 1], market, asked[..at])
    for names in asked[..at] {
      expect markets.people_reached(rival_market, names) == markets.people_reached(market, names)
    }

    picks = markets.plan_by_asking_everything(rival_market, cents, booked).map(pick => pick.0)
    expect picks.first_items(question.size) == question
  }
}

type Sketches = List<Sketch> where it.size <= 10

test "each question is about an outlet that could still be next" (
  sketches: Sketches,
  cents: Budget,
  choices: Choices,
) {
  market = markets.market_of(sketches)
  expect_each_could_be_next(market, cents, markets.booking_of(market, each([], choices), cents))
}

test "in a crowded market, at every budget, each question is about an outlet that could be next" {
  var rng = random.new(each(1..=5))
  sketches = List.filled_by(12, _ => Sketch {
    letter: u8(rng.below(26)),
    cents: 1 + rng.below(4),
    reader_bits: u8(rng.below(256) & rng.below(256)),
  })

  for cents in 0..=16 {
    expect_each_could_be_next(markets.market_of(sketches), cents)
  }
}

test "an outlet that can't be next isn't asked about" {
  session = plan_for(newsstand(), 350)
  expect session.picks() == [("Daily", 1000), ("Garden", 300), ("Motor", 300), ("Evening", 50)]
  expect session.questions == [
    "Puzzle", "Garden", "Daily", "Evening", "Motor", "Daily+Evening", "Daily+Garden",
    "Daily+Garden+Motor", "Daily+Garden+Motor+Evening",
  ]
}

test "an old ceiling that ties is asked about only if its name would win" {
  // After "top", "m" falls to 10 people, which is also the ceiling of "a" and "z".
  market = [
    title("top", 1, 1, 100),
    title("m", 1, 91, 110),
    title("a", 1, 201, 210),
    title("z", 1, 301, 310),
  ]
  session = plan_for(market, 2)
  expect session.picks() == [("top", 100), ("a", 10)]
  expect session.questions[4..] == ["top+m", "top+a"]
}

test "an outlet that's too dear, or has added nobody, isn't asked about" {
  market = [
    title("a", 1, 1, 30),
    title("b", 1, 1, 20),
    title("c", 1, 41, 50),
    title("d", 6, 1, 999),
  ]
  expect plan_for(market, 5).questions == ["a", "b", "c", "a+b", "a+c"]
  expect plan_for(market, 0.99).questions.is_empty()
}

test "an outlet that a pick puts out of reach is no longer awaited" {
  // The largest answer that there is settles "a" before the others have been asked about.
  market = [title("a", 1, 1, 1), title("b", 2, 1, 1), title("c", 3, 1, 1)]
  var planner = planner_for(market, 3)
  expect planner.answers_awaited() == 3

  planner.learn(Answer { edition: "spring", people: Int.max_value() })
  expect planner.plan.additions.size == 1 and planner.answers_awaited() == 1
}

test "booked outlets are asked about first, and then only those that fit after them" {
  session = plan_for(newsstand(), 250, ["Evening", "Daily"])
  expect session.picks() == [("Evening", 950), ("Daily", 100), ("Garden", 300)]
  expect session.questions
    == ["Evening", "Evening+Daily", "Evening+Daily+Puzzle", "Evening+Daily+Garden"]
}

test "a booked outlet waits for no other answer, even if it adds nobody" {
  var planner = planner_for(newsstand(), 350, ["Motor", "Puzzle"])
  for _ in 0..2 {
    expect planner.answers_awaited() == 0
    planner.learn(Answer { edition: "spring", people: 0 })
  }

  expect planner.plan.cost == 140 and planner.answers_awaited() == 3
}

test "an answer that can't be used changes nothing" {
  var planner = planner_for([title("a", 1, 1, 1), title("b", 1, 1, 1)], 2)
  planner.learn(Answer { edition: "spring", people: 100 })
  planner.learn(Answer { edition: "spring", people: 40 })
  plan = planner.plan

  expect planner.learn(Answer { edition: "fall", people: 120 }) fails EditionChange {
    from: "spring",
    to: "fall",
  }

  expect planner.learn(Answer { edition: "spring", people: 99 }) fails Contradiction {
    outlet: "b",
    clash: :reach_fell(100, 99),
    ..,
  }

  expect planner.learn(Answer { edition: "spring", people: 141 }) fails Contradiction {
    outlet: "b",
    clash: :gain_grew(40, 41),
    ..,
  }

  expect planner.plan == plan

  planner.learn(Answer { edition: "spring", people: 140 })
  expect planner.plan.reach == 140 and planner.question() is none
}

// ## Answers that can't all be true

// That a set of outlets, with one bit for each, reaches this many people.
data Headcount { outlets: u8, people: Int }

// Whether some population gives all of these counts. A kind of person is the set of outlets that
// they see, and this tries every number of each kind from `kind` down.
fn could_be_true(counts: [Headcount], kind: u8) -> Bool {
  if counts.any(count => count.people < 0) { return false }
  if kind == 0 { return counts.all(count => count.people == 0) }

  without_one = counts.map(count => {
    if (count.outlets & kind) == 0 {
      count
    } else {
      Headcount { ..count, people: count.people - 1 }
    }
  })

  could_be_true(counts, kind - 1) or (without_one != counts and could_be_true(without_one, kind))
}

// Gives the next question every answer up to `most`, and goes on from each one that's taken.
// There are four outlets at most, and each is named for the position of its bit.
fn expect_only_the_impossible_refused(planner: Planner, earlier: [Headcount], most: Int) {
  names = planner.question() else return
  asked = u8(names.sum(name => 1 << (name.to_int() else panic("a name is a number"))))
  for people in 0..=most {
    counts = earlier + [Headcount { outlets: asked, people }]
    var next = copy planner, is_taken = true
    next.learn(Answer { edition: "spring", people }) catch _ { is_taken = false }

    expect is_taken == could_be_true(counts, 0b1111)
    if is_taken { expect_only_the_impossible_refused(next, counts, most) }
  }
}

test "an answer is refused just when no population could give it and those before it" {
  // Uneven prices put small outlets first, and let one be passed over between its questions.
  prices: List<Int> = each([1, 1, 1], [1, 3, 9], [0, 0, 0], [1, 2, 4, 8])
  market = List.filled_by(prices.size, at => Outlet { name: "{at}", price: Usd.units(prices[at]) })
  booked = market.reversed().first_items(each(0..=2))
  expect_only_the_impossible_refused(Planner.new(market, booked, 1), [], most: 4)
}
