// Fakes of the two servers, on a simulated network and clock.
import json { Json }
import server/scenarios { FakeResponse, PeerRequest, Peers, peer_address }
import ../main
import ../markets { Title, newsstand, title }

pub table Edition | label: Str {
  spring_2026     | "2026-spring"
  fall_2026       | "2026-fall"
  spring_2027     | "2027-spring"
  fall_2027       | "2027-fall"
}

// Unless a test says otherwise, they're README.md's sample market, in 2026-fall.
pub shared type Servers {
  pub readonly market: List<Title> = newsstand(),
  other_markets: Map<Edition, List<Title>> = Map(),  // for editions whose readers differ
  editions: List<Edition> = [:fall_2026],  // for each question in turn, and the last for the rest
  wrong_answers: Map<Int, Int> = Map(),  // by the question's number
  wrong_counts: Map<List<Text>, Int> = Map(),  // by the outlets that are asked about
  replies: Map<Int, FakeResponse> = Map(),  // sent in place of answers, by the question's number
  edition_suffix: Text = "",  // added to each edition's name
  held_back: Int = 0,  // the question whose answer takes 5 s
  pub readonly household: Int = 1,  // how many people each reader stands for
  pub readonly charged: Int = 0,
  pub readonly questions: List<List<Text>> = [],
}

// The sample market's outlets, with readers that give another plan.
pub fn later_newsstand() -> List<Title> {
  [
    title("Daily", 100, 1, 700),
    title("Evening", 100, 1, 900),
    title("Garden", 50, 2001, 2100),
    title("Motor", 100, 2201, 2700),
    title("Puzzle", 40, 891, 910),
  ]
}

data Asked is Json { outlets: List<Text> }

pub Servers is Peers {
  fn respond(edit self, request: PeerRequest) -> FakeResponse {
    if request.peer == "prices" {
      expect request.route == ["GET", "prices"] and request.header("authorization") is none
      return FakeResponse { body: "\{\"outlets\":{json.encode(markets.outlets_of(@market))}}" }
    }

    expect request.route == ["POST", "reach"]
    expect request.header("authorization") == "Bearer placeholder-token"
    asked = json.try_decode<Asked>(request.body) else panic("a question is JSON")
    edition = @editions[min(@charged, @editions.size - 1)]
    @charged += 1
    @questions.push(asked.outlets)
    if @replies.get(@charged) is some(reply) { return reply }

    readers = markets.people_reached(@market_in(edition), asked.outlets)
    people =
      @wrong_answers.get(@charged) else @wrong_counts.get(asked.outlets) else (readers * @household)
    name = "{edition.label}{@edition_suffix}"
    FakeResponse {
      body: json.object().put("edition", name).put("people", people).finish(),
      delay_ms: if @charged == @held_back { 5000 } else { 0 },
    }
  }
}

pub fn Servers.new() -> Servers { Servers {} }

pub fn Servers.market_in(self, edition: Edition) -> List<Title> {
  @other_markets.get(edition) else @market
}

pub fn Servers.sell(edit self, take market: List<Title>) { @market = market }

pub fn Servers.survey(edit self, edition: Edition, take market: List<Title>) {
  @other_markets[edition] = market
}

pub fn Servers.forget_questions(edit self) {
  @charged = 0
  @questions.clear()
}

pub fn Servers.count_each_reader_as(edit self, people: Int) { @household = people }

pub fn Servers.answer_from(edit self, take editions: List<Edition>) { @editions = editions }

pub fn Servers.move_to_2027_after(edit self, questions: Int) {
  @editions = List.filled(questions, Edition.fall_2026) + [:spring_2027]
}

// Both editions of 2027 then have other counts, so that a plan shows which year it's from.
pub fn Servers.change_readers_in_2027(edit self) {
  for edition in [Edition.spring_2027, :fall_2027] { @survey(edition, later_newsstand()) }
}

pub fn Servers.end_edition_names_with(edit self, take suffix: Text) { @edition_suffix = suffix }

pub fn Servers.hold_back(edit self, question: Int) { @held_back = question }

pub fn Servers.answer_wrongly(edit self, question: Int, people: Int) {
  @wrong_answers[question] = people
}

pub fn Servers.miscount(edit self, take outlets: List<Text>, people: Int) {
  @wrong_counts[outlets] = people
}

pub fn Servers.answer_rightly(edit self) {
  @wrong_answers.clear()
  @wrong_counts.clear()
}

pub fn Servers.reply_with(edit self, question: Int, status: Int, take body: Text) {
  @replies[question] = FakeResponse { status, body }
}

// Runs a scene in which `run_command` starts the real main, with every setting but `without`.
pub fn with_servers(without: Str = "", scene: fn()) {
  variables: [Str] = [
    "PRICES_URL={peer_address("prices")}",
    "AUDIENCE_URL={peer_address("audience")}",
    "AUDIENCE_TOKEN=placeholder-token",
  ]
  settings = variables.filter(variable => variable.cut('=').0 != without)
  scenarios.run(main.main, autostart: false, settings: settings, scene)
}
