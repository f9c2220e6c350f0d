// Compares the server with a plain model after each action. The model is written from SPEC.md and
// NOTES.md, and calls none of the server's code. The report, the exports, the waiting list and an
// event's page each have a statement of their own, and this is what keeps them in step.
import json
import keys { FakeKeys }
import server/scenarios { Reply, TestClient }
import ./scenes {
  Pool, is_conflict, is_conflict_saying, try_correct_entry, try_correct_finish, try_doubt,
  try_final, try_form_at, try_reopen, try_review, with_pool,
}

with scenarios, Keys, KeyChecks = FakeKeys.with_keys([("DATABASE_URL", "".bytes)])

// ## The model

// The relays are first entered in this order, in event 1 and heat 1. Their ids, their meets and
// their lanes are all different from their places in the export, so that a mix-up shows.
table Team | meet: Int | lane: Int | legs: Int {
  otters   | 1         | 5         | 4
  eels     | 2         | 5         | 2
  rays     | 1         | 3         | 3
}

fn tolerance_of(meet: Int) -> Int {
  if meet == 1 { 3 } else { 1 }
}

type Person = jo | ray | hana
type Finding = legal | early

data Sent is json.Json { touch: Int?, departure: Int?, pad_failed: Bool = false }

// Which of its times an official repeats, who finds out later that the pad failed.
type Kept = both | touch | departure | neither

fn Sent.as_failed(self, kept: Kept) -> Sent {
  Sent {
    touch: if kept is :both | :touch { @touch } else { none },
    departure: if kept is :both | :departure { @departure } else { none },
    pad_failed: true,
  }
}

// The times are few, so that ties are common.
table Ending     | time: Int? {
  fast           | 10290
  slow           | 10320
  scratched      | none
  did_not_finish | none
}

data ModelDoubt { by: Person, reason: Text }
data ModelReview { verdict: Text, referee: Text, reason: Text }

data ModelExchange {
  id: Int,
  team: Team,
  number: Int,
  readings: Sent,
  recorded_by: Person,
  doubt: ModelDoubt? = none,
  pad_reported_by: Person? = none,
  has_open_pad_report: Bool = false,  // It came after a doubt or a review, and none has followed.
  reviews: List<ModelReview> = [],
}

fn ModelExchange.ruling(self) -> Text {
  if @readings.pad_failed { return "referred" }
  margin = (@readings.touch else return "referred") - (@readings.departure else return "referred")
  if margin > tolerance_of(@team.meet) { "early" } else { "legal" }
}

fn ModelExchange.standing(self) -> Text {
  if @has_open_pad_report { return "waiting" }
  if @reviews.last() is some(review) { return review.verdict }
  if @doubt is not none or @ruling() == "referred" { "waiting" } else { @ruling() }
}

fn ModelExchange.has_open_doubt(self) -> Bool { @doubt is not none and @reviews.is_empty() }

fn ModelExchange.add_review(edit self, finding: Finding, by: Person, reason: Str) {
  @reviews.push(ModelReview { verdict: finding.name, referee: by.name, reason })
  @has_open_pad_report = false
}

fn ModelExchange.add_pad_report(edit self, by: Person) {
  @pad_reported_by = by
  if @doubt is none and @reviews.is_empty() {
    @doubt = ModelDoubt { by, reason: "The pad was reported failed." }
  } else {
    @has_open_pad_report = true
  }
}

fn ModelExchange.needs_decision(self) -> Bool {
  @standing() == "waiting" or (@ruling() == "early" and @reviews.is_empty())
}

data ModelEntry { event: Int, heat: Int, lane: Int, name: Text, legs: Int }

fn ModelEntry.spot(self) -> (Int, Int, Int) { (@event, @heat, @lane) }

// A card shows all of an entry but its legs.
fn ModelEntry.shown(self) -> (Int, Int, Int, Text) { (@event, @heat, @lane, @name) }

// `id` is the one that the server gave it. `endings` has its first finish, and then each
// correction.
data ModelRelay { id: Int, team: Team, entry: ModelEntry, endings: List<Ending> = [] }

data ModelEvent { meet: Int, number: Int }

fn ModelRelay.event(self) -> ModelEvent { ModelEvent { meet: @team.meet, number: @entry.event } }

// The exchanges are in the order in which they were recorded.
data Model {
  relays: Map<Team, ModelRelay> = Map(),
  exchanges: List<ModelExchange> = [],
  final_events: Set<ModelEvent> = Set(),
}

fn Model.relay(self, team: Team) -> ModelRelay { @relays.get(team) else panic("it's entered") }

// In the order of the program.
fn Model.relays_of(self, meet: Int) -> List<ModelRelay> {
  @relays.values().filter(relay => relay.team.meet == meet).sorted_by(relay => relay.entry.spot())
}

fn Model.relays_in(self, event: ModelEvent) -> List<ModelRelay> {
  @relays_of(event.meet).filter(relay => relay.event() == event)
}

fn Model.is_final(self, team: Team) -> Bool { @final_events.has(@relay(team).event()) }

// The numbers of the relay's exchanges that have that standing, in order.
fn Model.numbers_with(self, relay: ModelRelay, standing: Str) -> List<Int> {
  own = @exchanges.filter(exchange => exchange.team == relay.team)
  own.filter(exchange => exchange.standing() == standing).map(exchange => exchange.number).sorted()
}

fn Model.early_exchanges(self, relay: ModelRelay) -> Text {
  @numbers_with(relay, "early").map(number => "{number}").join(" ")
}

fn Model.has_all_legal(self, relay: ModelRelay) -> Bool {
  @numbers_with(relay, "legal").size == relay.entry.legs - 1
}

fn Model.event_result(self, relay: ModelRelay) -> Text {
  if not @numbers_with(relay, "early").is_empty() { return "disqualified" }
  if not @numbers_with(relay, "waiting").is_empty() { return "pending" }
  ending = relay.endings.last() else return "pending"
  if ending.time is none { return ending.name }
  if @has_all_legal(relay) { "legal" } else { "pending" }
}

fn Model.meet_row(self, relay: ModelRelay) -> Text {
  (early, in_event) = (@early_exchanges(relay), @event_result(relay))
  outcome = if in_event is "scratched" | "did_not_finish" {
    in_event
  } else if not early.is_empty() {
    "disqualified"
  } else if @has_all_legal(relay) {
    "legal"
  } else {
    "pending"
  }

  entry = relay.entry
  "{entry.event},{entry.heat},{entry.lane},{entry.name},{outcome},{early}"
}

fn Model.has_pending(self, event: ModelEvent) -> Bool {
  @relays_in(event).any(relay => @event_result(relay) == "pending")
}

fn Model.undecided_in(self, event: ModelEvent) -> List<ModelExchange> {
  @exchanges.filter(
    exchange => @relay(exchange.team).event() == event and exchange.needs_decision()
  )
}

fn Model.can_be_final(self, event: ModelEvent) -> Bool {
  not @has_pending(event) and @undecided_in(event).is_empty()
}

fn Model.event_rows(self, event: ModelEvent) -> List<Text> {
  status = if @final_events.has(event) { "final" } else { "provisional" }
  var legal = List<(Int, Text)>(), rest = List<Text>()
  for relay in @relays_in(event) {
    (outcome, early, entry) = (@event_result(relay), @early_exchanges(relay), relay.entry)
    who = "{entry.heat},{entry.lane},{entry.name}"
    if outcome == "legal" {
      legal.push((relay.endings.last()?.time else panic("it's legal"), who))
    } else {
      rest.push(",{who},,{outcome},{early},{status}")
    }
  }

  first = legal.sorted_by(pair => pair.0).map(((time, who)) => {
    faster = legal.count(other => other.0 < time)
    place = if @has_pending(event) { "" } else { "{faster + 1}" }
    "{place},{who},{time},legal,,{status}"
  })

  first + rest
}

// ## Acting on both

type Number = Int where 1 <= it <= 3
type Margin = Int where -1 <= it <= 6

type Times =
  | left_early_by(Margin)
  | failed_pad(Margin)
  | no_touch
  | no_departure
  | exactly(u8?, u8?, Bool)

fn Times.sent(self) -> Sent {
  match self {
    :left_early_by(margin) => Sent { touch: 2500, departure: 2500 - margin }
    :failed_pad(margin) => Sent { touch: 2500, departure: 2500 - margin, pad_failed: true }
    :no_touch => Sent { touch: none, departure: 2400 }
    :no_departure => Sent { touch: 2500, departure: none }
    :exactly(touch, departure, pad_failed) => Sent {
      touch: touch.map(time => Int(time)),
      departure: departure.map(time => Int(time)),
      pad_failed,
    }
  }
}

// The events, heats and lanes are few, so that relays often want the same one.
type OneOrTwo = Int where 1 <= it <= 2
type Lane = Int where 3 <= it <= 5
type Legs = Int where 2 <= it <= 4

data Fields {
  event: OneOrTwo? = none,
  heat: OneOrTwo? = none,
  lane: Lane? = none,
  is_in_capitals: Bool? = none,
  legs: Legs? = none,
}

// To `make_final` or `reopen`, a team stands for the event that it's now in.
type RelayAction =
  | finish(Team, Ending)
  | correct_finish(Team, Ending)
  | correct_entry(Team, Fields)
  | make_final(Team)
  | reopen(Team)

data Seen { doubt: Bool = false, pad_report: Bool = false }
type Page = of_referees | of_event

// A u8 is the recorded exchange at that position, counting around. A `review` says that any doubt
// or pad report was seen, and an `unaware_review` may not. To `decide` is to send the exchange's
// form from the page on which the referee last had a `look` at it.
type Action =
  | record(Team, Number, Times, Person)
  | report_pad(u8, Kept, Person)
  | doubt(u8, Person)
  | review(u8, Finding, Person)
  | stale_review(u8, Finding)
  | unaware_review(u8, Finding, Seen)
  | look(u8, Page)
  | decide(u8, Finding)
  | on_relay(RelayAction)

// A page that the referee has left open, with what one of its cards showed. `event` is none for the
// referees' page.
data OpenPage {
  html: Text,
  action: Text,
  event: ModelEvent?,
  entry: ModelEntry,
  reviews: Int,
  seen: Seen,
}

// The open pages are keyed by the id of the exchange that the referee was looking at.
type Driver { pool: Pool, model: Model, open_pages: Map<Int, OpenPage> = Map() }

// Adds a second meet beside the pool's, and enters each team.
fn Driver.new(pool: Pool) -> Driver {
  expect pool.meet == 1 and pool.at_new_meet(tolerance_of(2)).meet == 2
  var model = Model {}
  for team in Team.all {
    entry = ModelEntry { event: 1, heat: 1, lane: team.lane, name: team.name, legs: team.legs }
    at_meet = Pool { ..pool, meet: team.meet }
    id = at_meet.enter(entry.event, entry.heat, entry.lane, entry.name, entry.legs)
    model.relays[team] = ModelRelay { id, team, entry }
  }

  Driver { pool, model }
}

fn Driver.act(edit self, action: Action) {
  count = @model.exchanges.size
  if count == 0 and action is not (:record(_, _, _, _) | :on_relay(_)) { return }
  match action {
    :record(team, number, times, by) => @record(team, number, times.sent(), by)
    :report_pad(at, kept, by) => @report_pad(at % count, kept, by)
    :doubt(at, by) => @doubt(at % count, by)
    :review(at, finding, by) => @review(at % count, finding, by)
    :stale_review(at, finding) => @stale_review(at % count, finding)
    :unaware_review(at, finding, seen) => @unaware_review(at % count, finding, seen)
    :look(at, page) => @look(at % count, page)
    :decide(at, finding) => @decide(at % count, finding)
    :on_relay(:finish(team, ending)) => @finish(team, ending)
    :on_relay(:correct_finish(team, ending)) => @correct_finish(team, ending)
    :on_relay(:correct_entry(team, fields)) => @correct_entry(team, fields)
    :on_relay(:make_final(team)) => @make_final(team)
    :on_relay(:reopen(team)) => @reopen(team)
  }
}

fn Driver.tablet_of(self, person: Person) -> TestClient {
  match person {
    :jo => @pool.judge
    :ray => @pool.referee
    :hana => @pool.head
  }
}

// Whether the team's event is final, in which case that has to be the reply.
fn Driver.is_refused_as_final(self, reply: Reply, team: Team) -> Bool {
  if @model.is_final(team) { expect is_conflict_saying(reply, "that event is final") }
  @model.is_final(team)
}

// ## Exchanges

fn Sent.body(self) -> Text {
  var body = json.object()
  if @touch is some(touch) { body = body.put("touch", touch) }
  if @departure is some(departure) { body = body.put("departure", departure) }
  if @pad_failed { body = body.put("pad_failed", true) }
  body.finish()
}

fn Driver.send_readings(self, team: Team, number: Int, sent: Sent, by: Person) -> Reply {
  @tablet_of(by).put("/relays/{@model.relay(team).id}/exchanges/{number}", sent.body())
}

fn Driver.record(edit self, team: Team, number: Int, readings: Sent, by: Person) {
  earlier = @model.exchanges.find_where(other => other.team == team and other.number == number)
  if earlier is some(at) { return @record_again(at, readings, by) }

  reply = @send_readings(team, number, readings, by)
  if number >= @model.relay(team).entry.legs {
    expect reply.status() == 404
  } else if not @is_refused_as_final(reply, team) {
    expect reply.status() == 200
    id = reply.int_at("id")
    @model.exchanges.push(ModelExchange { id, team, number, readings, recorded_by: by })
  }
}

fn Driver.report_pad(edit self, at: Int, kept: Kept, by: Person) {
  @record_again(at, @model.exchanges[at].readings.as_failed(kept), by)
}

fn Driver.record_again(edit self, at: Int, sent: Sent, by: Person) {
  exchange = @model.exchanges[at]
  reply = @send_readings(exchange.team, exchange.number, sent, by)
  first = exchange.readings
  is_report = not first.pad_failed and Kept.all.any(kept => first.as_failed(kept) == sent)
  if sent == first {
    expect reply.status() == 200
  } else if is_report and exchange.pad_reported_by is not none {
    expect reply.status() == 202
  } else if @model.is_final(exchange.team) {
    expect is_conflict(reply, "event_final")
  } else if not is_report {
    expect is_conflict(reply, "already_recorded")
  } else {
    expect reply.status() == 202
    @model.exchanges[at].add_pad_report(by)
  }

  if reply.status() != 409 {
    expect reply.body == @pool.judge.get("/exchanges/{exchange.id}").body
  }
}

fn Driver.doubt(edit self, at: Int, by: Person) {
  exchange = @model.exchanges[at]
  is_open = exchange.doubt is none and exchange.reviews.is_empty()
  reply = try_doubt(@tablet_of(by), exchange.id, "Splash")
  if @is_refused_as_final(reply, exchange.team) { return }
  expect reply.status() == if is_open { 200 } else { 409 }
  if is_open {
    @model.exchanges[at].doubt = ModelDoubt { by, reason: "Splash" }
  }
}

fn Driver.review(edit self, at: Int, finding: Finding, by: Person) {
  exchange = @model.exchanges[at]
  seen = exchange.reviews.size
  reason = "Look {seen + 1} at {exchange.id}"
  reply = try_review(@tablet_of(by), exchange.id, finding.name, reason, seen, true, true)
  if by == :jo {
    expect reply.status() == 403
  } else if not @is_refused_as_final(reply, exchange.team) {
    expect reply.status() == 201
    @model.exchanges[at].add_review(finding, by, reason)
  }
}

fn Driver.stale_review(self, at: Int, finding: Finding) {
  exchange = @model.exchanges[at]
  wrong = if exchange.reviews.is_empty() { 1 } else { exchange.reviews.size - 1 }
  reply = try_review(@pool.referee, exchange.id, finding.name, reviews_seen: wrong)
  if @is_refused_as_final(reply, exchange.team) { return }
  expect is_conflict(reply, "already_reviewed")
}

fn Driver.unaware_review(edit self, at: Int, finding: Finding, seen: Seen) {
  exchange = @model.exchanges[at]
  (id, reviews) = (exchange.id, exchange.reviews.size)
  reply = try_review(@pool.head, id, finding.name, "Unaware", reviews, seen.doubt, seen.pad_report)
  if @is_refused_as_final(reply, exchange.team) { return }
  if exchange.has_open_doubt() and not seen.doubt {
    expect is_conflict(reply, "doubt_not_seen")
  } else if exchange.has_open_pad_report and not seen.pad_report {
    expect is_conflict(reply, "pad_report_not_seen")
  } else {
    expect reply.status() == 201
    @model.exchanges[at].add_review(finding, :hana, "Unaware")
  }
}

// ## Cards

fn Driver.look(edit self, at: Int, page: Page) {
  exchange = @model.exchanges[at]
  relay = @model.relay(exchange.team)
  event = relay.event()
  (path, has_card): (Text, Bool) = match page {
    :of_referees => ("/review", exchange.standing() == "waiting")
    :of_event => ("/review/meets/{event.meet}/events/{event.number}", exchange.needs_decision())
  }

  if not has_card { return }
  @open_pages[exchange.id] = OpenPage {
    html: @pool.referee.get(path).body,
    action: "{path}/exchanges/{exchange.id}",
    event: if page == :of_event { event } else { none },
    entry: relay.entry,
    reviews: exchange.reviews.size,
    seen: Seen {
      doubt: exchange.doubt is not none,
      pad_report: exchange.pad_reported_by is not none,
    },
  }
}

fn Driver.decide(edit self, at: Int, finding: Finding) {
  exchange = @model.exchanges[at]
  relay = @model.relay(exchange.team)
  page = @open_pages.get(exchange.id) else return
  reply = try_form_at(@pool.referee, page.html, page.action, finding.name)
  if page.event is some(event) and event != relay.event() {
    expect reply.status() == 404
    return
  }

  if @is_refused_as_final(reply, exchange.team) { return }
  if exchange.reviews.size != page.reviews {
    expect is_conflict_saying(reply, "has been reviewed since")
  } else if exchange.has_open_doubt() and not page.seen.doubt {
    expect is_conflict_saying(reply, "a doubt has come in since")
  } else if relay.entry.shown() != page.entry.shown() {
    expect is_conflict_saying(reply, "entry has changed")
  } else if exchange.has_open_pad_report and not page.seen.pad_report {
    expect is_conflict_saying(reply, "pad has been reported failed since")
  } else {
    expect reply.status() == 303
    @model.exchanges[at].add_review(finding, :ray, "Seen on video")
  }
}

// ## Finishes, entries and events

fn Ending.body(self) -> Text {
  if @time is some(time) { return scenes.timed(time) }
  json.object().put("no_time", @name).finish()
}

fn Driver.finish(edit self, team: Team, ending: Ending) {
  relay = @model.relay(team)
  reply = @pool.finish(relay.id, ending.body())
  if relay.endings.first() == some(ending) {
    expect reply.status() == 200
  } else if @model.is_final(team) {
    expect is_conflict(reply, "event_final")
  } else if not relay.endings.is_empty() {
    expect is_conflict(reply, "already_recorded")
  } else {
    expect reply.status() == 200
    @model.relays[team] = ModelRelay { ..relay, endings: [ending] }
  }
}

fn Driver.correct_finish(edit self, team: Team, ending: Ending) {
  relay = @model.relay(team)
  seen = max(relay.endings.size - 1, 0)
  reply = try_correct_finish(@pool.referee, relay.id, ending.body(), corrections_seen: seen)
  if relay.endings.is_empty() {
    expect reply.status() == 404
  } else if not @is_refused_as_final(reply, team) {
    expect reply.status() == 201 and reply.json_at("current") == ending.body()
    @model.relays[team] = ModelRelay { ..relay, endings: relay.endings + [ending] }
  }
}

fn Fields.applied_to(self, relay: ModelRelay) -> ModelEntry {
  (entry, name) = (relay.entry, relay.team.name)
  ModelEntry {
    event: @event else entry.event,
    heat: @heat else entry.heat,
    lane: @lane else entry.lane,
    name: match @is_in_capitals {
      none => entry.name
      some(true) => name.upper_ascii()
      some(false) => name
    },
    legs: @legs else entry.legs,
  }
}

// Just the fields that are given, with the values that they have in the corrected entry.
fn Fields.body(self, corrected: ModelEntry) -> Text {
  var body = json.object()
  if @event is not none { body = body.put("event", corrected.event) }
  if @heat is not none { body = body.put("heat", corrected.heat) }
  if @lane is not none { body = body.put("lane", corrected.lane) }
  if @is_in_capitals is not none { body = body.put("team", corrected.name) }
  if @legs is not none { body = body.put("legs", corrected.legs) }
  body.finish()
}

fn Driver.correct_entry(edit self, team: Team, fields: Fields) {
  relay = @model.relay(team)
  entry = fields.applied_to(relay)
  var after = @model
  after.relays[team] = ModelRelay { ..relay, entry }

  others = @model.relays_of(team.meet).filter(other => other.team != team)
  reply = try_correct_entry(@pool.referee, relay.id, fields.body(entry))
  if fields == Fields {} {
    expect reply.status() == 400
  } else if entry != relay.entry and (@model.is_final(team) or after.is_final(team)) {
    expect is_conflict(reply, "event_final")
  } else if others.any(other => other.entry.spot() == entry.spot()) {
    expect is_conflict(reply, "lane_taken")
  } else if @model.exchanges.any(other => other.team == team and other.number >= entry.legs) {
    expect is_conflict(reply, "exchange_recorded")
  } else {
    listed = after.relays_of(team.meet)
    at = listed.find_where(other => other.team == team) else panic("it's in its own meet")
    expect reply.status() == 200 and reply.int_at("id") == relay.id
    expect reply.int_at("legs") == entry.legs
    expect reply.body == @pool.judge.get("/meets/{team.meet}/relays").json_at("items.{at}")
    @model = after
  }
}

fn Driver.make_final(edit self, team: Team) {
  event = @model.relay(team).event()
  reply = try_final(@pool.referee, event.meet, event.number)
  if @model.can_be_final(event) {
    expect reply.status() == 200
    @model.final_events.add(event)
  } else {
    expect is_conflict(reply, "not_settled")
  }
}

fn Driver.reopen(edit self, team: Team) {
  event = @model.relay(team).event()
  reply = try_reopen(@pool.head, event.meet, event.number)
  if @model.is_final(team) {
    expect reply.status() == 200
    @model.final_events.retain(other => other != event)
  } else {
    expect is_conflict(reply, "not_final")
  }
}

// ## Comparing them

fn compare(pool: Pool, model: Model) {
  for exchange in model.exchanges { compare_exchange(pool, exchange) }
  compare_waiting(pool, model)
  for meet in [1, 2] { compare_results(Pool { ..pool, meet }, model) }
}

fn compare_exchange(pool: Pool, exchange: ModelExchange) {
  history = pool.judge.get("/exchanges/{exchange.id}")
  expect history.text_at("ruling") == exchange.ruling()
  expect history.text_at("standing") == exchange.standing()
  expect history.text_at("recorded_by") == exchange.recorded_by.name
  expect json.decode<Sent>(history.json_at("readings")) == exchange.readings
  expect history.contains("doubted_by") == (exchange.doubt is not none)
  if exchange.doubt is some(doubt) {
    expect history.text_at("doubted_by") == doubt.by.name
      and history.text_at("doubt") == doubt.reason
  }

  expect history.contains("pad_reported_by") == (exchange.pad_reported_by is not none)
  if exchange.pad_reported_by is some(by) { expect history.text_at("pad_reported_by") == by.name }

  reviews = List.filled_by(history.int_at("reviews.size"), i => ModelReview {
    verdict: history.text_at("reviews.{i}.verdict"),
    referee: history.text_at("reviews.{i}.referee"),
    reason: history.text_at("reviews.{i}.reason"),
  })

  expect reviews == exchange.reviews
}

// The page has a card for it, which shows any pad report and each of its reviews.
fn compare_card(page: Str, exchange: ModelExchange) {
  cards = page.split_text("<article>").filter(card => card.contains("/exchanges/{exchange.id}\""))
  expect cards.size == 1
  card = cards[0]
  expect card.contains("Pad reported failed") == (exchange.pad_reported_by is not none)
  if exchange.pad_reported_by is some(by) {
    expect card.contains("Pad reported failed by {by.name}")
  }

  expect card.count("<p>Found ") == exchange.reviews.size
  for review in exchange.reviews {
    expect card.contains("Found {review.verdict} by {review.referee}: <q>{review.reason}</q>")
  }
}

fn compare_waiting(pool: Pool, model: Model) {
  waiting = model.exchanges.filter(exchange => exchange.standing() == "waiting")
  (listed, shown) = (pool.referee.get("/waiting"), pool.referee.get("/review").body)
  expect listed.int_at("items.size") == waiting.size and shown.count("<article>") == waiting.size
  for i, exchange in waiting {
    expect listed.int_at("items.{i}.exchange.id") == exchange.id
    expect model.relay(exchange.team).entry.shown()
      == (
        listed.int_at("items.{i}.event"),
        listed.int_at("items.{i}.heat"),
        listed.int_at("items.{i}.lane"),
        listed.text_at("items.{i}.team"),
      )

    expect listed.int_at("items.{i}.tolerance") == tolerance_of(exchange.team.meet)
    expect shown.contains("/review/exchanges/{exchange.id}\"")
    compare_card(shown, exchange)
  }
}

// Compares those of the pool's own meet.
fn compare_results(pool: Pool, model: Model) {
  expect pool.meet_rows() == model.relays_of(pool.meet).map(relay => model.meet_row(relay))
  for number in [1, 2] {
    event = ModelEvent { meet: pool.meet, number }
    if model.relays_in(event).is_empty() {
      expect pool.referee.get("/meets/{pool.meet}/events/{number}/results.csv").status() == 404
    } else {
      expect pool.event_rows(number) == model.event_rows(event)
      compare_event_page(pool, model, event)
    }
  }
}

fn compare_event_page(pool: Pool, model: Model, event: ModelEvent) {
  shown = pool.referee.get("/review/meets/{event.meet}/events/{event.number}").body
  undecided = model.undecided_in(event)
  expect shown.count("<article>") == undecided.size
  for exchange in undecided { compare_card(shown, exchange) }
  expect shown.contains("/final\"")
    == (model.can_be_final(event) and not model.final_events.has(event))
  for relay in model.relays_in(event) {
    is_holding_up = model.event_result(relay) == "pending"
      or undecided.any(exchange => exchange.team == relay.team)
    expect shown.contains("<li>{relay.entry.name} ") == is_holding_up
  }
}

// The comparing begins after those in `start`.
fn play(actions: [Action], start: [Action] = []) {
  with_pool(pool => {
    var driver = Driver(pool)
    for action in start { driver.act(action) }
    for action in actions {
      driver.act(action)
      compare(pool, driver.model)
    }
  })
}

type Actions = List<Action> where it.size <= 30

test "the exchanges, the waiting list and the results agree with a plain model" (actions: Actions) {
  set_time_limit(5m)
  play(actions)
}

// Generated actions seldom reach a final event, so these begin with two. Otters are legal, Rays are
// disqualified with an exchange unrecorded, and Eels were cleared after a late pad report.
test "they agree on what follows final results" (actions: Actions) {
  set_time_limit(5m)
  var start: List<Action> = [:record(:rays, 1, :left_early_by(4), :jo), :review(0, :early, :ray)]
  start.extend([:record(:eels, 1, :left_early_by(0), :jo), :report_pad(1, :both, :jo)])
  start.push(:review(1, :legal, :ray))
  for number in 1..=3 { start.push(:record(:otters, number, :left_early_by(0), :jo)) }
  for team in [Team.otters, Team.eels] {
    start.extend([:on_relay(:finish(team, :slow)), :on_relay(:make_final(team))])
  }

  play(actions, start)
}

// Generated actions seldom settle a whole relay, so here the others are legal, and one decides it.
test "they agree through each history of the exchange that decides a relay" {
  times = each(Times.left_early_by(3), Times.left_early_by(4), Times.failed_pad(6))
  (first, second) = each((Finding.legal, Finding.early), (Finding.early, Finding.legal))
  var actions: List<Action> = [
    :record(:otters, 3, :left_early_by(0), :jo),
    :record(:eels, 1, :left_early_by(3), :ray),
    :record(:otters, 1, :left_early_by(3), :jo),
    :record(:otters, 2, times, :jo),
  ]
  if each(false, true) { actions.push(:doubt(3, :jo)) }
  play(
    actions + [
      :review(3, first, :ray),
      :review(3, second, :hana),
      :doubt(3, :jo),
      :review(0, :early, :ray),
      :review(3, second, :ray),
    ]
  )
}

// Another exchange on the page has a doubt all along, and seeing that one doesn't count.
test "they agree wherever a report comes between a referee's looks and decisions" {
  times = each(Times.no_touch, Times.left_early_by(4))
  decision: Action = each(:decide(1, :legal), :unaware_review(1, :legal, Seen {}))
  looking: Action = :look(1, :of_referees)
  var steps: List<Action> = [looking, decision, :stale_review(1, :early), looking, decision]
  report: Action = each(:doubt(1, :jo), :report_pad(1, :both, :jo), :report_pad(1, :departure, :jo))
  steps.insert(each(0..=steps.size), report)
  steps.push(:report_pad(1, :departure, :hana))
  play([:record(:rays, 1, :no_touch, :jo), :doubt(0, :jo), :record(:eels, 1, times, :jo)] + steps)
}

test "they agree wherever a pad report comes among an exchange's doubt and reviews" {
  set_time_limit(5m)
  looking: Action = :look(0, each(Page.all))
  var steps: List<Action> = [
    looking,
    :doubt(0, :jo),
    :decide(0, :legal),
    looking,
    :unaware_review(0, :early, Seen { pad_report: true }),
    :unaware_review(0, :early, Seen { doubt: true }),
    :decide(0, :legal),
    :unaware_review(0, :legal, Seen {}),
  ]
  steps.insert(each(0..=steps.size), :report_pad(0, :neither, :jo))
  steps.extend([:on_relay(:make_final(:eels)), looking, :decide(0, :early)])
  steps.extend([:report_pad(0, :touch, :hana), :on_relay(:make_final(:eels))])
  play(steps, [:record(:eels, 1, :left_early_by(4), :jo), :on_relay(:finish(:eels, :slow))])
}

test "they agree on each kind of readings that's sent after each other kind" {
  times: List<u8?> = [none, 0, 4]
  first = Times.exactly(each(times), each(times), each(false, true))
  var actions: List<Action> = [:record(:eels, 1, first, :jo)]
  for pad_failed in [false, true] {
    for touch in times {
      for departure in times {
        actions.push(:record(:eels, 1, :exactly(touch, departure, pad_failed), :ray))
      }
    }
  }

  play(actions)
}

test "they agree on a relay's result and place through each of its finishes" {
  times = each(Times.left_early_by(3), Times.left_early_by(4), Times.no_touch)
  var start: List<Action> = [:record(:rays, 1, times, :jo), :on_relay(:finish(:otters, :slow))]
  for number in 1..=3 { start.push(:record(:otters, number, :left_early_by(0), :jo)) }
  if each(false, true) { start.push(:record(:rays, 2, :left_early_by(0), :jo)) }
  if each(false, true) { start.push(:review(0, :legal, :ray)) }

  var actions = List<Action>()
  for ending in Ending.all {
    change: RelayAction = if actions.is_empty() {
      :finish(:rays, ending)
    } else {
      :correct_finish(:rays, ending)
    }

    actions.extend([:on_relay(change), :on_relay(:make_final(:rays)), :on_relay(:reopen(:rays))])
  }

  play(actions, start)
}

// Otters and Rays are tied, in events of their own, and either event may be final.
test "they agree on each kind of correction to an entry" {
  set_time_limit(5m)
  var start: List<Action> = [:on_relay(:correct_entry(:rays, Fields { event: 2 }))]
  for team in [Team.otters, Team.rays] {
    for number in 1..team.legs { start.push(:record(team, number, :left_early_by(0), :jo)) }
    start.push(:on_relay(:finish(team, :slow)))
    if each(false, true) { start.push(:on_relay(:make_final(team))) }
  }

  corrections: List<Fields> = [
    Fields {},
    Fields { event: 2, heat: 1, lane: 3, is_in_capitals: false },
    Fields { event: 1, lane: 5 },
    Fields { is_in_capitals: true },
    Fields { event: 1 },
    Fields { legs: 2, lane: 5 },
    Fields { legs: 2 },
    Fields { heat: 2 },
    Fields { lane: 5 },
    Fields { heat: 1 },
    Fields { event: 2, heat: 1 },
  ]
  play(corrections.map(fields => Action.on_relay(:correct_entry(:rays, fields))), start)
}

// Some corrections leave the entry as it was, and after some, another refusal comes first.
test "they agree on a decision from a card whose entry may have been corrected" {
  set_time_limit(5m)
  looking: Action = :look(0, each(Page.all))
  (first, others): (Fields, List<Action>) = each(
    (Fields { event: 2 }, []),
    (Fields { heat: 2 }, []),
    (Fields { lane: 4 }, []),
    (Fields { is_in_capitals: true }, []),
    (Fields { event: 1, heat: 1, lane: 3, is_in_capitals: false, legs: 2 }, []),
    (Fields { lane: 4 }, [:on_relay(:correct_entry(:rays, Fields { lane: 3 }))]),
    (Fields { lane: 4 }, [:doubt(0, :jo)]),
    (Fields { lane: 4 }, [:review(0, :early, :hana)]),
    (Fields { lane: 4 }, [:review(0, :early, :hana), :on_relay(:make_final(:rays))]),
  )

  var start: List<Action> = [:record(:rays, 1, :no_touch, :jo), looking]
  start.extend([:on_relay(:finish(:otters, :scratched)), :on_relay(:correct_entry(:rays, first))])
  play([:decide(0, :early), looking, :decide(0, :legal)], start + others)
}

test "they agree on each number of legs, whichever exchange is recorded" {
  set_time_limit(5m)
  recorded: Number = each(1..=3)
  var actions = List<Action>()
  for legs in [each(2, 3), 4, 2] {
    actions.push(:on_relay(:correct_entry(:otters, Fields { legs })))
    actions.push(:record(:otters, Number(legs - 1), :left_early_by(0), :jo))
  }

  start: List<Action> = [
    :record(:otters, recorded, :left_early_by(0), :jo),
    :on_relay(:finish(:otters, :slow)),
  ]
  play(actions, start)
}
