// Made-up markets for tests, and a slow way to plan for one that's written from the owner's words.
import ./outlets { Outlet, Usd }

// An outlet, its price, and an id for each person who sees it.
pub data Title { name: Text, cents: Int, readers: List<Int> }

pub fn title(name: Str, dollars: Int, first_reader: Int, last_reader: Int) -> Title {
  readers = List.filled_by(last_reader - first_reader + 1, i => first_reader + i)
  Title { name, cents: dollars * 100, readers }
}

// Asking about every outlet each time would take 5 + 4 + 3 + 2 questions.
pub fn newsstand() -> List<Title> {
  [
    title("Daily", 100, 1, 1000),
    title("Evening", 100, 101, 1050),
    title("Garden", 50, 2001, 2300),
    title("Motor", 100, 2201, 2600),
    title("Puzzle", 40, 991, 1010),
  ]
}

// These ranges are small, so that ties, overlaps, free outlets and exact fits are common.
pub type Cents = Int where 0 <= it <= 4
pub type Budget = Int where 0 <= it <= 16
pub type Choices = List<u8> where it.size <= 3
pub data Sketch { letter: u8, cents: Cents, reader_bits: u8 }

pub fn market_of(sketches: [Sketch]) -> List<Title> {
  var market = List<Title>()
  for at, sketch in sketches {
    readers = List.filled_by(8, i => i).filter(i => ((sketch.reader_bits >> i) & 1) == 1)
    name = "{Char('a' + sketch.letter % 26)}{at}"
    market.push(Title { name, cents: sketch.cents, readers })
  }

  market
}

// The same outlets at the same prices, as another edition of the survey might find them.
pub fn with_other_readers(market: [Title]) -> List<Title> {
  market.map(title => Title { ..title, readers: title.readers.map(reader => reader * 3 % 7) })
}

pub fn outlets_of(market: [Title]) -> List<Outlet> {
  market.map(title => Outlet { name: title.name, price: Usd.units(title.cents) })
}

pub fn titles_named(market: [Title], names: [Text]) -> List<Title> {
  names.map(name => market.first_where(title => title.name == name) else panic("it's for sale"))
}

// Books the outlet that each choice lands on, unless it's booked already or wouldn't fit.
pub fn booking_of(market: [Title], choices: [u8], budget_cents: Int) -> List<Text> {
  var names = List<Text>(), cents_left = budget_cents
  if market.is_empty() { return names }
  for choice in choices {
    title = market[Int(choice) % market.size]
    if names.has(title.name) or title.cents > cents_left { continue }
    names.push(title.name)
    cents_left -= title.cents
  }

  names
}

pub fn people_reached(market: [Title], names: [Text]) -> Int {
  var people = Set<Int>()
  for title in market {
    if names.has(title.name) { people.extend(title.readers) }
  }

  people.size
}

// Begins with the booked outlets, and then measures every affordable outlet before each pick.
// Returns the name and gain of each outlet in the plan.
pub fn plan_by_asking_everything(
  market: [Title],
  budget_cents: Int,
  booked: [Text] = [],
) -> List<(Text, Int)> {
  var picks = List<(Text, Int)>(), cents_left = budget_cents
  for at, title in titles_named(market, booked) {
    gain = people_reached(market, booked[..at + 1]) - people_reached(market, booked[..at])
    picks.push((title.name, gain))
    cents_left -= title.cents
  }

  loop {
    names = picks.map(pick => pick.0)
    var best: (Title, Int)? = none, best_rate = 0.0
    for title in market.sorted_by(title => title.name) {
      gain = people_reached(market, names + [title.name]) - people_reached(market, names)
      if title.cents > cents_left or gain == 0 { continue }
      rate = F64(gain) / F64(title.cents)
      if rate > best_rate {
        best = (title, gain)
        best_rate = rate
      }
    }

    (title, gain) = best else return picks
    picks.push((title.name, gain))
    cents_left -= title.cents
  }
}
