// A plain model of the server. It's written from SPEC.md, README.md and NOTES.md, and calls none of
// the server's code. model_driver.tests acts on both, model_comparison.tests compares them, and
// model_scenes.tests has the tests.
import json

// The relays are first entered in this order, in event 1 and heat 1. Their ids, their meets and
// their lanes are all different from their places in the export, so that a mix-up shows.
pub table Team | meet: Int | lane: Int | legs: Int {
  otters       | 1         | 5         | 4
  eels         | 2         | 5         | 2
  rays         | 1         | 3         | 3
}

pub fn tolerance_of(meet: Int) -> Int {
  if meet == 1 { 3 } else { 1 }
}

pub type Person = jo | ray | hana
pub type Finding = legal | early

pub data Sent is json.Json { touch: Int?, departure: Int?, pad_failed: Bool = false }

// Which of its times an official repeats, who finds out later that the pad failed.
pub type Kept = both | touch | departure | neither

pub fn Sent.as_failed(self, kept: Kept) -> Sent {
  Sent {
    touch: if kept is :both | :touch { @touch } else { none },
    departure: if kept is :both | :departure { @departure } else { none },
    pad_failed: true,
  }
}

// The times are few, so that ties are common.
pub table Ending | time: Int? {
  fast           | 10290
  slow           | 10320
  scratched      | none
  did_not_finish | none
}

pub data ModelDoubt { by: Person, reason: Text }
pub data ModelReview { verdict: Text, referee: Text, reason: Text }

pub data ModelExchange {
  id: Int,
  team: Team,
  number: Int,
  readings: Sent,
  recorded_by: Person,
  doubt: ModelDoubt? = none,
  pad_reported_by: Person? = none,
  has_open_pad_report: Bool = false,  // It came after a doubt or a review, and none has followed.
  reviews: List<ModelReview> = [],
}

pub fn ModelExchange.ruling(self) -> Text {
  if @readings.pad_failed { return "referred" }
  margin = (@readings.touch else return "referred") - (@readings.departure else return "referred")
  if margin > tolerance_of(@team.meet) { "early" } else { "legal" }
}

pub fn ModelExchange.standing(self) -> Text {
  if @has_open_pad_report { return "waiting" }
  if @reviews.last() is some(review) { return review.verdict }
  if @doubt is not none or @ruling() == "referred" { "waiting" } else { @ruling() }
}

pub fn ModelExchange.has_open_doubt(self) -> Bool { @doubt is not none and @reviews.is_empty() }

pub fn ModelExchange.add_review(edit self, finding: Finding, by: Person, reason: Str) {
  @reviews.push(ModelReview { verdict: finding.name, referee: by.name, reason })
  @has_open_pad_report = false
}

pub fn ModelExchange.add_pad_report(edit self, by: Person) {
  @pad_reported_by = by
  if @doubt is none and @reviews.is_empty() {
    @doubt = ModelDoubt { by, reason: "The pad was reported failed." }
  } else {
    @has_open_pad_report = true
  }
}

pub fn ModelExchange.needs_decision(self) -> Bool {
  @standing() == "waiting" or (@ruling() == "early" and @reviews.is_empty())
}

pub data ModelEntry { event: Int, heat: Int, lane: Int, name: Text, legs: Int }

pub fn ModelEntry.spot(self) -> (Int, Int, Int) { (@event, @heat, @lane) }

// A card shows all of an entry but its legs.
pub fn ModelEntry.shown(self) -> (Int, Int, Int, Text) { (@event, @heat, @lane, @name) }

// `id` is the one that the server gave it. `endings` has its first finish, and then each
// correction.
pub data ModelRelay { id: Int, team: Team, entry: ModelEntry, endings: List<Ending> = [] }

pub data ModelEvent { meet: Int, number: Int }

pub fn ModelRelay.event(self) -> ModelEvent {
  ModelEvent { meet: @team.meet, number: @entry.event }
}

// The exchanges are in the order in which they were recorded.
pub data Model {
  relays: Map<Team, ModelRelay> = Map(),
  exchanges: List<ModelExchange> = [],
  final_events: Set<ModelEvent> = Set(),
}

pub fn Model.relay(self, team: Team) -> ModelRelay { @relays.get(team) else panic("it's entered") }

// In the order of the program.
pub fn Model.relays_of(self, meet: Int) -> List<ModelRelay> {
  @relays.values().filter(relay => relay.team.meet == meet).sorted_by(relay => relay.entry.spot())
}

pub fn Model.relays_in(self, event: ModelEvent) -> List<ModelRelay> {
  @relays_of(event.meet).filter(relay => relay.event() == event)
}

pub fn Model.is_final(self, team: Team) -> Bool { @final_events.has(@relay(team).event()) }

// The numbers of the relay's exchanges that have that standing, in order.
fn Model.numbers_with(self, relay: ModelRelay, standing: Str) -> List<Int> {
  own = @exchanges.filter(exchange => exchange.team == relay.team)
  own.filter(exchange => exchange.standing() == standing).map(exchange => exchange.number).sorted()
}

fn Model.early_exchanges(self, relay: ModelRelay) -> Text {
  @numbers_with(relay, "early").map(number => "{number}").join(" ")
}

fn Model.has_all_legal(self, relay: ModelRelay) -> Bool {
  @numbers_with(relay, "legal").size == relay.entry.legs - 1
}

pub fn Model.event_result(self, relay: ModelRelay) -> Text {
  if not @numbers_with(relay, "early").is_empty() { return "disqualified" }
  if not @numbers_with(relay, "waiting").is_empty() { return "pending" }
  ending = relay.endings.last() else return "pending"
  if ending.time is none { return ending.name }
  if @has_all_legal(relay) { "legal" } else { "pending" }
}

pub fn Model.meet_row(self, relay: ModelRelay) -> Text {
  (early, in_event) = (@early_exchanges(relay), @event_result(relay))
  outcome = if in_event is "scratched" | "did_not_finish" {
    in_event
  } else if not early.is_empty() {
    "disqualified"
  } else if @has_all_legal(relay) {
    "legal"
  } else {
    "pending"
  }

  entry = relay.entry
  "{entry.event},{entry.heat},{entry.lane},{entry.name},{outcome},{early}"
}

fn Model.has_pending(self, event: ModelEvent) -> Bool {
  @relays_in(event).any(relay => @event_result(relay) == "pending")
}

pub fn Model.undecided_in(self, event: ModelEvent) -> List<ModelExchange> {
  @exchanges.filter(
    exchange => @relay(exchange.team).event() == event and exchange.needs_decision()
  )
}

pub fn Model.can_be_final(self, event: ModelEvent) -> Bool {
  not @has_pending(event) and @undecided_in(event).is_empty()
}

pub fn Model.event_rows(self, event: ModelEvent) -> List<Text> {
  status = if @final_events.has(event) { "final" } else { "provisional" }
  var legal = List<(Int, Text)>(), rest = List<Text>()
  for relay in @relays_in(event) {
    (outcome, early, entry) = (@event_result(relay), @early_exchanges(relay), relay.entry)
    who = "{entry.heat},{entry.lane},{entry.name}"
    if outcome == "legal" {
      legal.push((relay.endings.last()?.time else panic("it's legal"), who))
    } else {
      rest.push(",{who},,{outcome},{early},{status}")
    }
  }

  first = legal.sorted_by(pair => pair.0).map(((time, who)) => {
    faster = legal.count(other => other.0 < time)
    place = if @has_pending(event) { "" } else { "{faster + 1}" }
    "{place},{who},{time},legal,,{status}"
  })

  first + rest
}
