import ./markets { Budget, Sketch, Title, newsstand, title }
import ./outlets { Usd }

data Session { plan: Plan, questions: List<Text> }

fn plan_for(market: [Title], budget: Dollars) -> Session {
  var planner = Planner.new(markets.outlets_of(market), budget), questions = List<Text>()
  while planner.question() is some(names) {
    questions.push(names.join("+"))
    planner.learn(Answer { edition: "spring", people: markets.people_reached(market, names) })
  }

  Session { plan: planner.plan, questions }
}

fn Session.picks(self) -> List<(Text, Int)> {
  @plan.additions.map(addition => (Text(addition.outlet.name), Int(addition.gain)))
}

test "the picks are those of asking about everything" (sketches: List<Sketch>, cents: Budget) {
  market = markets.market_of(sketches)
  session = plan_for(market, Usd.units(cents))
  expect session.picks() == markets.plan_by_asking_everything(market, cents)
  expect session.plan.cost.units <= cents
  expect session.plan.reach == markets.people_reached(market, session.picks().map(pick => pick.0))
  expect Set.of(session.questions).size == session.questions.size
}

test "an outlet that can't be next isn't asked about" {
  session = plan_for(newsstand(), 350)
  expect session.picks() == [("Daily", 1000), ("Garden", 300), ("Motor", 300), ("Evening", 50)]
  expect session.questions == [
    "Puzzle", "Garden", "Daily", "Evening", "Motor", "Daily+Evening", "Daily+Garden",
    "Daily+Garden+Motor", "Daily+Garden+Motor+Evening",
  ]
}

test "an old ceiling that ties is asked about only if its name would win" {
  // After "top", "m" falls to 10 people, which is also the ceiling of "a" and "z".
  market = [
    title("top", 1, 1, 100),
    title("m", 1, 91, 110),
    title("a", 1, 201, 210),
    title("z", 1, 301, 310),
  ]
  session = plan_for(market, 2)
  expect session.picks() == [("top", 100), ("a", 10)]
  expect session.questions[4..] == ["top+m", "top+a"]
}

test "an outlet that's too dear, or has added nobody, isn't asked about" {
  market = [
    title("a", 1, 1, 30),
    title("b", 1, 1, 20),
    title("c", 1, 41, 50),
    title("d", 6, 1, 999),
  ]
  expect plan_for(market, 5).questions == ["a", "b", "c", "a+b", "a+c"]
  expect plan_for(market, 0.99).questions.is_empty()
}

test "an answer that can't be used changes nothing" {
  var planner = Planner.new(markets.outlets_of([title("a", 1, 1, 1), title("b", 1, 1, 1)]), 2)
  planner.learn(Answer { edition: "spring", people: 100 })
  planner.learn(Answer { edition: "spring", people: 40 })
  plan = planner.plan

  expect planner.learn(Answer { edition: "fall", people: 120 }) fails :other_edition(EditionChange {
    from: "spring",
    to: "fall",
  })

  expect planner.learn(Answer { edition: "spring", people: 99 }) fails :reach_fell("b", 100, 99)
  expect planner.learn(Answer { edition: "spring", people: 141 }) fails :gain_grew("b", 40, 41)
  expect planner.plan == plan

  planner.learn(Answer { edition: "spring", people: 140 })
  expect planner.plan.reach == 140 and planner.question() is none
}
