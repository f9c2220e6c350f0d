// Compares the server with a plain model after each action. The model is written from SPEC.md and
// NOTES.md, and calls none of the server's code. The report, the exports, the waiting list and an
// event's page each have a statement of their own, and this is what keeps them in step.
import json
import keys { FakeKeys }
import server/scenarios { Reply, TestClient }
import ./scenes {
  Pool, is_conflict, is_conflict_saying, open_meet, try_correct_entry, try_correct_finish,
  try_doubt, try_final, try_form_at, try_reopen, try_review, with_pool,
}

with scenarios, Keys, KeyChecks = FakeKeys.with_keys([("DATABASE_URL", "".bytes)])

// ## The model

// The relays are entered in this order, in event 1 and heat 1. Their ids, their meets and their
// lanes are all different from their places in the export, so that a mix-up shows.
table Team | meet: Int | lane: Int | legs: Int {
  otters   | 1         | 5         | 4
  eels     | 2         | 5         | 2
  rays     | 1         | 3         | 3
}

fn tolerance_of(meet: Int) -> Int {
  if meet == 1 { 3 } else { 1 }
}

type Person = jo | ray | hana
type Finding = legal | early
type Number = Int where 1 <= it <= 3
type Margin = Int where -1 <= it <= 6

type Times =
  | left_early_by(Margin)
  | failed_pad(Margin)
  | no_touch
  | no_departure
  | exactly(u8?, u8?, Bool)

data Sent is json.Json { touch: Int?, departure: Int?, pad_failed: Bool = false }

fn Times.sent(self) -> Sent {
  match self {
    :left_early_by(margin) => Sent { touch: 2500, departure: 2500 - margin }
    :failed_pad(margin) => Sent { touch: 2500, departure: 2500 - margin, pad_failed: true }
    :no_touch => Sent { touch: none, departure: 2400 }
    :no_departure => Sent { touch: 2500, departure: none }
    :exactly(touch, departure, pad_failed) => Sent {
      touch: touch.map(time => Int(time)),
      departure: departure.map(time => Int(time)),
      pad_failed,
    }
  }
}

// Which of its times an official repeats, who finds out later that the pad failed.
type Kept = both | touch | departure | neither

fn Sent.as_failed(self, kept: Kept) -> Sent {
  Sent {
    touch: if kept is :both | :touch { @touch } else { none },
    departure: if kept is :both | :departure { @departure } else { none },
    pad_failed: true,
  }
}

const pad_reason: Str = "The pad was reported failed."

// The times are few, so that ties are common.
table Ending     | time: Int? {
  fast           | 10290
  slow           | 10320
  scratched      | none
  did_not_finish | none
}

fn Ending.body(self) -> Text {
  if @time is some(time) { return scenes.timed(time) }
  json.object().put("no_time", @name).finish()
}

// The events, heats and lanes are few, so that relays often want the same one.
type OneOrTwo = Int where 1 <= it <= 2
type Lane = Int where 3 <= it <= 5
type Legs = Int where 2 <= it <= 4

data Fields {
  event: OneOrTwo? = none,
  heat: OneOrTwo? = none,
  lane: Lane? = none,
  is_in_capitals: Bool? = none,
  legs: Legs? = none,
}

// To `make_final` or `reopen`, a team stands for the event that it's now in.
type EventAction =
  | finish(Team, Ending)
  | correct(Team, Ending)
  | correct_entry(Team, Fields)
  | make_final(Team)
  | reopen(Team)

data Seen { doubt: Bool = false, pad_report: Bool = false }
type Page = of_referees | of_event

// A u8 is the recorded exchange at that position, counting around. A `review` says that any doubt
// or pad report was seen, and an `unaware_review` may not. To `decide` is to send the exchange's
// form from the page on which the referee last had a `look` at it.
type Action =
  | record(Team, Number, Times, Person)
  | report_pad(u8, Kept, Person)
  | doubt(u8, Person)
  | review(u8, Finding, Person)
  | stale_review(u8, Finding)
  | unaware_review(u8, Finding, Seen)
  | look(u8, Page)
  | decide(u8, Finding)
  | on_event(EventAction)

data ModelDoubt { by: Person, reason: Text }
data ModelReview { verdict: Text, referee: Text, reason: Text }

// `event` is none for the referees' page.
data OpenPage {
  html: Text,
  action: Text,
  event: ModelEvent?,
  entry: ModelEntry,
  reviews: Int,
  seen: Seen,
}

data ModelExchange {
  id: Int,
  team: Team,
  number: Int,
  readings: Sent,
  recorded_by: Person,
  doubt: ModelDoubt? = none,
  pad_reported_by: Person? = none,
  has_open_pad_report: Bool = false,  // It came after a doubt or a review, and none has followed.
  reviews: List<ModelReview> = [],
  open_page: OpenPage? = none,
}

fn ModelExchange.ruling(self) -> Text {
  if @readings.pad_failed { return "referred" }
  margin = (@readings.touch else return "referred") - (@readings.departure else return "referred")
  if margin > tolerance_of(@team.meet) { "early" } else { "legal" }
}

fn ModelExchange.standing(self) -> Text {
  if @has_open_pad_report { return "waiting" }
  if @reviews.last() is some(review) { return review.verdict }
  if @doubt is not none or @ruling() == "referred" { "waiting" } else { @ruling() }
}

fn ModelExchange.has_open_doubt(self) -> Bool { @doubt is not none and @reviews.is_empty() }

fn ModelExchange.add_review(edit self, finding: Finding, by: Person, reason: Str) {
  @reviews.push(ModelReview { verdict: finding.name, referee: by.name, reason })
  @has_open_pad_report = false
}

fn ModelExchange.needs_decision(self) -> Bool {
  @standing() == "waiting" or (@ruling() == "early" and @reviews.is_empty())
}

data ModelEvent { meet: Int, number: Int }
data ModelEntry { event: Int, heat: Int, lane: Int, name: Text }

// Each team's first finish and its corrections, the entries and legs that were corrected, and the
// events that are final.
data ModelEvents {
  endings: Map<Team, List<Ending>> = Map(),
  entries: Map<Team, ModelEntry> = Map(),
  corrected_legs: Map<Team, Int> = Map(),
  finals: Set<ModelEvent> = Set(),
}

fn ModelEvents.entry(self, team: Team) -> ModelEntry {
  @entries.get(team) else ModelEntry { event: 1, heat: 1, lane: team.lane, name: team.name }
}

fn ModelEvents.legs(self, team: Team) -> Int { @corrected_legs.get(team) else team.legs }

fn ModelEvents.spot(self, team: Team) -> (Int, Int, Int) {
  entry = @entry(team)
  (entry.event, entry.heat, entry.lane)
}

fn ModelEvents.event_of(self, team: Team) -> ModelEvent {
  ModelEvent { meet: team.meet, number: @entry(team).event }
}

fn ModelEvents.teams_of(self, meet: Int) -> List<Team> {
  Team.all.filter(team => team.meet == meet).sorted_by(team => @spot(team))
}

fn ModelEvents.teams_in(self, event: ModelEvent) -> List<Team> {
  @teams_of(event.meet).filter(team => @event_of(team) == event)
}

fn ModelEvents.is_final(self, team: Team) -> Bool { @finals.has(@event_of(team)) }

fn ModelEvents.ending(self, team: Team) -> Ending? { (try @endings.get(team)).last() }

fn count_standing(model: [ModelExchange], team: Team, standing: Str) -> Int {
  model.count(exchange => exchange.team == team and exchange.standing() == standing)
}

fn early_exchanges(model: [ModelExchange], team: Team) -> Text {
  early = model.filter(exchange => exchange.team == team and exchange.standing() == "early")
  early.map(exchange => exchange.number).sorted().map(number => "{number}").join(" ")
}

fn event_result(model: [ModelExchange], events: ModelEvents, team: Team) -> Text {
  if count_standing(model, team, "early") > 0 { return "disqualified" }
  if count_standing(model, team, "waiting") > 0 { return "pending" }
  ending = events.ending(team) else return "pending"
  if ending.time is none { return ending.name }
  if count_standing(model, team, "legal") == events.legs(team) - 1 { "legal" } else { "pending" }
}

fn result_line(model: [ModelExchange], events: ModelEvents, team: Team) -> Text {
  early = early_exchanges(model, team)
  in_event = event_result(model, events, team)
  outcome = if in_event is "scratched" | "did_not_finish" {
    in_event
  } else if not early.is_empty() {
    "disqualified"
  } else if count_standing(model, team, "legal") == events.legs(team) - 1 {
    "legal"
  } else {
    "pending"
  }

  entry = events.entry(team)
  "{entry.event},{entry.heat},{entry.lane},{entry.name},{outcome},{early}"
}

fn has_pending(model: [ModelExchange], events: ModelEvents, event: ModelEvent) -> Bool {
  events.teams_in(event).any(team => event_result(model, events, team) == "pending")
}

fn can_be_final(model: [ModelExchange], events: ModelEvents, event: ModelEvent) -> Bool {
  not has_pending(model, events, event)
    and not model.any(
      exchange => events.event_of(exchange.team) == event and exchange.needs_decision()
    )
}

fn event_lines(model: [ModelExchange], events: ModelEvents, event: ModelEvent) -> List<Text> {
  status = if events.finals.has(event) { "final" } else { "provisional" }
  var legal = List<(Int, Text)>(), rest = List<Text>()
  for team in events.teams_in(event) {
    (outcome, early) = (event_result(model, events, team), early_exchanges(model, team))
    entry = events.entry(team)
    who = "{entry.heat},{entry.lane},{entry.name}"
    if outcome == "legal" {
      legal.push((events.ending(team)?.time else panic("it's legal"), who))
    } else {
      rest.push(",{who},,{outcome},{early},{status}")
    }
  }

  first = legal.sorted_by(pair => pair.0).map(((time, who)) => {
    faster = legal.count(other => other.0 < time)
    place = if has_pending(model, events, event) { "" } else { "{faster + 1}" }
    "{place},{who},{time},legal,,{status}"
  })

  first + rest
}

// ## Acting on both

fn tablet_of(pool: Pool, person: Person) -> TestClient {
  match person {
    :jo => pool.judge
    :ray => pool.referee
    :hana => pool.head
  }
}

fn Sent.body(self) -> Text {
  var body = json.object()
  if @touch is some(touch) { body = body.put("touch", touch) }
  if @departure is some(departure) { body = body.put("departure", departure) }
  if @pad_failed { body = body.put("pad_failed", true) }
  body.finish()
}

// Whether the team's event is final, in which case that has to be the reply.
fn is_refused_as_final(reply: Reply, events: ModelEvents, team: Team) -> Bool {
  if events.is_final(team) { expect is_conflict_saying(reply, "that event is final") }

  events.is_final(team)
}

fn record_again(
  pool: Pool,
  events: ModelEvents,
  edit exchange: ModelExchange,
  sent: Sent,
  by: Person,
) {
  path = "/relays/{Int(exchange.team) + 1}/exchanges/{exchange.number}"
  reply = tablet_of(pool, by).put(path, sent.body())
  first = exchange.readings
  is_report = not first.pad_failed and Kept.all.any(kept => first.as_failed(kept) == sent)
  if sent == first {
    expect reply.status() == 200
  } else if is_report and exchange.pad_reported_by is not none {
    expect reply.status() == 202
  } else if events.is_final(exchange.team) {
    expect is_conflict(reply, "event_final")
  } else if not is_report {
    expect is_conflict(reply, "already_recorded")
  } else {
    expect reply.status() == 202
    exchange.pad_reported_by = by
    if exchange.doubt is none and exchange.reviews.is_empty() {
      exchange.doubt = ModelDoubt { by, reason: pad_reason }
    } else {
      exchange.has_open_pad_report = true
    }
  }

  if reply.status() != 409 {
    expect reply.body == pool.judge.get("/exchanges/{exchange.id}").body
  }
}

fn correct_entry(
  pool: Pool,
  model: [ModelExchange],
  edit events: ModelEvents,
  team: Team,
  fields: Fields,
) {
  var body = json.object(), entry = events.entry(team)
  if fields.event is some(event) {
    body = body.put("event", event)
    entry.event = event
  }

  if fields.heat is some(heat) {
    body = body.put("heat", heat)
    entry.heat = heat
  }

  if fields.lane is some(lane) {
    body = body.put("lane", lane)
    entry.lane = lane
  }

  if fields.is_in_capitals is some(is_in_capitals) {
    entry.name = if is_in_capitals { team.name.upper_ascii() } else { "{team.name}" }
    body = body.put("team", entry.name)
  }

  var after = events
  after.entries[team] = entry
  if fields.legs is some(legs) {
    body = body.put("legs", legs)
    after.corrected_legs[team] = legs
  }

  is_changed = entry != events.entry(team) or after.legs(team) != events.legs(team)
  others = events.teams_of(team.meet).filter(other => other != team)
  reply = try_correct_entry(pool.referee, Int(team) + 1, body.finish())
  if fields == Fields {} {
    expect reply.status() == 400
  } else if is_changed and (events.is_final(team) or after.is_final(team)) {
    expect is_conflict(reply, "event_final")
  } else if others.any(other => events.spot(other) == after.spot(team)) {
    expect is_conflict(reply, "lane_taken")
  } else if model.any(exchange => exchange.team == team and exchange.number >= after.legs(team)) {
    expect is_conflict(reply, "exchange_recorded")
  } else {
    at = after.teams_of(team.meet).find(team) else panic("it's in its own meet")
    expect reply.status() == 200 and reply.int_at("id") == Int(team) + 1
    expect reply.int_at("legs") == after.legs(team)
    expect reply.body == pool.judge.get("/meets/{team.meet}/relays").json_at("items.{at}")
    events = after
  }
}

fn act_on_event(pool: Pool, model: [ModelExchange], edit events: ModelEvents, action: EventAction) {
  match action {
    :finish(team, ending) => {
      reply = pool.finish(Int(team) + 1, ending.body())
      first = events.endings.get(team)?.first()
      if first == some(ending) {
        expect reply.status() == 200
      } else if events.is_final(team) {
        expect is_conflict(reply, "event_final")
      } else if first is not none {
        expect is_conflict(reply, "already_recorded")
      } else {
        expect reply.status() == 200
        events.endings[team] = [ending]
      }
    }
    :correct(team, ending) => {
      seen = (events.endings.get(team)?.size else 1) - 1
      reply = try_correct_finish(pool.referee, Int(team) + 1, ending.body(), corrections_seen: seen)
      if not events.endings.has(team) {
        expect reply.status() == 404
      } else if not is_refused_as_final(reply, events, team) {
        expect reply.status() == 201 and reply.json_at("current") == ending.body()
        events.endings.get_or_insert(team, []).push(ending)
      }
    }
    :correct_entry(team, fields) => correct_entry(pool, model, edit events, team, fields)
    :make_final(team) => {
      event = events.event_of(team)
      reply = try_final(pool.referee, event.meet, event.number)
      if can_be_final(model, events, event) {
        expect reply.status() == 200
        events.finals.add(event)
      } else {
        expect is_conflict(reply, "not_settled")
      }
    }
    :reopen(team) => {
      event = events.event_of(team)
      reply = try_reopen(pool.head, event.meet, event.number)
      expect if events.is_final(team) {
        reply.status() == 200
      } else {
        is_conflict(reply, "not_final")
      }

      events.finals.retain(other => other != event)
    }
  }
}

fn act(pool: Pool, edit model: List<ModelExchange>, edit events: ModelEvents, action: Action) {
  if model.is_empty() and action is not (:record(_, _, _, _) | :on_event(_)) { return }
  match action {
    :on_event(event_action) => act_on_event(pool, model, edit events, event_action)
    :record(team, number, times, by) => {
      readings = times.sent()
      if model.find_where(old_one => old_one.team == team and old_one.number == number)
          is some(at) {
        return record_again(pool, events, edit model[at], readings, by)
      }

      reply = tablet_of(pool, by).put("/relays/{Int(team) + 1}/exchanges/{number}", readings.body())
      if number < events.legs(team) and is_refused_as_final(reply, events, team) { return }
      expect reply.status() == if number < events.legs(team) { 200 } else { 404 }
      if number < events.legs(team) {
        model.push(ModelExchange {
          id: reply.int_at("id"),
          team,
          number,
          readings,
          recorded_by: by,
        })
      }
    }
    :report_pad(at, kept, by) => {
      edit exchange = model[at % model.size]
      sent = exchange.readings.as_failed(kept)
      record_again(pool, events, edit exchange, sent, by)
    }
    :doubt(at, by) => {
      edit exchange = model[at % model.size]
      is_open = exchange.doubt is none and exchange.reviews.is_empty()
      reply = try_doubt(tablet_of(pool, by), exchange.id, "Splash")
      if is_refused_as_final(reply, events, exchange.team) { return }
      expect reply.status() == if is_open { 200 } else { 409 }
      if is_open { exchange.doubt = ModelDoubt { by, reason: "Splash" } }
    }
    :review(at, finding, by) => {
      edit exchange = model[at % model.size]
      seen = exchange.reviews.size
      reason = "Look {seen + 1} at {exchange.id}"
      reply = try_review(tablet_of(pool, by), exchange.id, finding.name, reason, seen, true, true)
      if by != :jo and is_refused_as_final(reply, events, exchange.team) { return }
      expect reply.status() == if by == :jo { 403 } else { 201 }
      if by != :jo { exchange.add_review(finding, by, reason) }
    }
    :stale_review(at, finding) => {
      exchange = model[at % model.size]
      wrong = if exchange.reviews.is_empty() { 1 } else { exchange.reviews.size - 1 }
      reply = try_review(pool.referee, exchange.id, finding.name, reviews_seen: wrong)
      if is_refused_as_final(reply, events, exchange.team) { return }
      expect is_conflict(reply, "already_reviewed")
    }
    :unaware_review(at, finding, seen) => {
      edit exchange = model[at % model.size]
      (id, reviews) = (exchange.id, exchange.reviews.size)
      reply =
        try_review(pool.head, id, finding.name, "Unaware", reviews, seen.doubt, seen.pad_report)
      if is_refused_as_final(reply, events, exchange.team) { return }
      if exchange.has_open_doubt() and not seen.doubt {
        expect is_conflict(reply, "doubt_not_seen")
      } else if exchange.has_open_pad_report and not seen.pad_report {
        expect is_conflict(reply, "pad_report_not_seen")
      } else {
        expect reply.status() == 201
        exchange.add_review(finding, :hana, "Unaware")
      }
    }
    :look(at, page) => look(pool, events, edit model[at % model.size], page)
    :decide(at, finding) => decide(pool, events, edit model[at % model.size], finding)
  }
}

fn look(pool: Pool, events: ModelEvents, edit exchange: ModelExchange, page: Page) {
  event = events.event_of(exchange.team)
  (path, has_card): (Text, Bool) = match page {
    :of_referees => ("/review", exchange.standing() == "waiting")
    :of_event => ("/review/meets/{event.meet}/events/{event.number}", exchange.needs_decision())
  }

  if not has_card { return }
  exchange.open_page = OpenPage {
    html: pool.referee.get(path).body,
    action: "{path}/exchanges/{exchange.id}",
    event: if page == :of_event { event } else { none },
    entry: events.entry(exchange.team),
    reviews: exchange.reviews.size,
    seen: Seen {
      doubt: exchange.doubt is not none,
      pad_report: exchange.pad_reported_by is not none,
    },
  }
}

fn decide(pool: Pool, events: ModelEvents, edit exchange: ModelExchange, finding: Finding) {
  page = exchange.open_page else return
  reply = try_form_at(pool.referee, page.html, page.action, finding.name)
  if page.event is some(event) and event != events.event_of(exchange.team) {
    expect reply.status() == 404
    return
  }

  if is_refused_as_final(reply, events, exchange.team) { return }
  refusal: Str? = if exchange.reviews.size != page.reviews {
    "has been reviewed since"
  } else if exchange.has_open_doubt() and not page.seen.doubt {
    "a doubt has come in since"
  } else if events.entry(exchange.team) != page.entry {
    "entry has changed"
  } else if exchange.has_open_pad_report and not page.seen.pad_report {
    "pad has been reported failed since"
  } else {
    none
  }

  if refusal is some(words) {
    expect is_conflict_saying(reply, words)
  } else {
    expect reply.status() == 303
    exchange.add_review(finding, :ray, "Seen on video")
  }
}

// ## Comparing them

fn compare_report(pool: Pool, exchange: ModelExchange) {
  report = pool.judge.get("/exchanges/{exchange.id}")
  expect report.text_at("ruling") == exchange.ruling()
  expect report.text_at("standing") == exchange.standing()
  expect report.text_at("recorded_by") == exchange.recorded_by.name
  expect json.decode<Sent>(report.json_at("readings")) == exchange.readings
  expect report.contains("doubted_by") == (exchange.doubt is not none)
  if exchange.doubt is some(doubt) {
    expect report.text_at("doubted_by") == doubt.by.name and report.text_at("doubt") == doubt.reason
  }

  expect report.contains("pad_reported_by") == (exchange.pad_reported_by is not none)
  if exchange.pad_reported_by is some(by) { expect report.text_at("pad_reported_by") == by.name }

  reviews = List.filled_by(report.int_at("reviews.size"), i => ModelReview {
    verdict: report.text_at("reviews.{i}.verdict"),
    referee: report.text_at("reviews.{i}.referee"),
    reason: report.text_at("reviews.{i}.reason"),
  })

  expect reviews == exchange.reviews
}

// The page has a card for it, which shows any pad report and each of its reviews.
fn compare_card(page: Str, exchange: ModelExchange) {
  cards = page.split_text("<article>").filter(card => card.contains("/exchanges/{exchange.id}\""))
  expect cards.size == 1
  card = cards[0]
  expect card.contains("Pad reported failed") == (exchange.pad_reported_by is not none)
  if exchange.pad_reported_by is some(by) {
    expect card.contains("Pad reported failed by {by.name}")
  }

  expect card.count("<p>Found ") == exchange.reviews.size
  for review in exchange.reviews {
    expect card.contains("Found {review.verdict} by {review.referee}: <q>{review.reason}</q>")
  }
}

fn compare_waiting(pool: Pool, events: ModelEvents, waiting: [ModelExchange]) {
  (listed, shown) = (pool.referee.get("/waiting"), pool.referee.get("/review").body)
  expect listed.int_at("items.size") == waiting.size and shown.count("<article>") == waiting.size
  for i, exchange in waiting {
    expect listed.int_at("items.{i}.exchange.id") == exchange.id
    expect events.entry(exchange.team) == ModelEntry {
      event: listed.int_at("items.{i}.event"),
      heat: listed.int_at("items.{i}.heat"),
      lane: listed.int_at("items.{i}.lane"),
      name: listed.text_at("items.{i}.team"),
    }

    expect listed.int_at("items.{i}.tolerance") == tolerance_of(exchange.team.meet)
    expect shown.contains("/review/exchanges/{exchange.id}\"")
    compare_card(shown, exchange)
  }
}

fn compare_results(pool: Pool, model: [ModelExchange], events: ModelEvents, meet: Int) {
  expect Pool { ..pool, meet }.meet_rows()
    == events.teams_of(meet).map(team => result_line(model, events, team))
  for number in [1, 2] {
    event = ModelEvent { meet, number }
    if events.teams_in(event).is_empty() {
      expect pool.referee.get("/meets/{meet}/events/{number}/results.csv").status() == 404
    } else {
      expect Pool { ..pool, meet }.event_rows(number) == event_lines(model, events, event)
      compare_event_page(pool, model, events, event)
    }
  }
}

fn compare_event_page(pool: Pool, model: [ModelExchange], events: ModelEvents, event: ModelEvent) {
  shown = pool.referee.get("/review/meets/{event.meet}/events/{event.number}").body
  teams = events.teams_in(event)
  undecided = model.filter(exchange => teams.has(exchange.team) and exchange.needs_decision())
  expect shown.count("<article>") == undecided.size
  for exchange in undecided { compare_card(shown, exchange) }
  expect shown.contains("/final\"")
    == (can_be_final(model, events, event) and not events.finals.has(event))
  for team in teams {
    is_holding_up = event_result(model, events, team) == "pending"
      or undecided.any(exchange => exchange.team == team)
    expect shown.contains("<li>{events.entry(team).name} ") == is_holding_up
  }
}

// The comparing begins after those in `start`.
fn play(actions: [Action], start: [Action] = []) {
  with_pool(pool => {
    expect pool.meet == 1 and open_meet(pool.head, tolerance_of(2)) == 2
    for team in Team.all {
      _ = Pool { ..pool, meet: team.meet }.enter(1, 1, team.lane, team.name, team.legs)
    }

    var model = List<ModelExchange>(), events = ModelEvents {}
    for action in start { act(pool, edit model, edit events, action) }
    for action in actions {
      act(pool, edit model, edit events, action)
      for exchange in model { compare_report(pool, exchange) }
      compare_waiting(pool, events, model.filter(exchange => exchange.standing() == "waiting"))
      for meet in [1, 2] { compare_results(pool, model, events, meet) }
    }
  })
}

type Actions = List<Action> where it.size <= 30

test "the reports, the waiting list and the results agree with a plain model" (actions: Actions) {
  set_time_limit(5m)
  play(actions)
}

// Generated actions seldom reach a final event, so these begin with two. Otters are legal, Rays are
// disqualified with an exchange unrecorded, and Eels were cleared after a late pad report.
test "they agree on what follows final results" (actions: Actions) {
  set_time_limit(5m)
  var start: List<Action> = [:record(:rays, 1, :left_early_by(4), :jo), :review(0, :early, :ray)]
  start.extend([:record(:eels, 1, :left_early_by(0), :jo), :report_pad(1, :both, :jo)])
  start.push(:review(1, :legal, :ray))
  for number in 1..=3 { start.push(:record(:otters, number, :left_early_by(0), :jo)) }
  for team in [Team.otters, Team.eels] {
    start.extend([:on_event(:finish(team, :slow)), :on_event(:make_final(team))])
  }

  play(actions, start)
}

// Generated actions seldom settle a whole relay, so here the others are legal, and one decides it.
test "they agree through each history of the exchange that decides a relay" {
  times = each(Times.left_early_by(3), Times.left_early_by(4), Times.failed_pad(6))
  (first, second) = each((Finding.legal, Finding.early), (Finding.early, Finding.legal))
  var actions: List<Action> = [
    :record(:otters, 3, :left_early_by(0), :jo),
    :record(:eels, 1, :left_early_by(3), :ray),
    :record(:otters, 1, :left_early_by(3), :jo),
    :record(:otters, 2, times, :jo),
  ]
  if each(false, true) { actions.push(:doubt(3, :jo)) }
  play(
    actions + [
      :review(3, first, :ray),
      :review(3, second, :hana),
      :doubt(3, :jo),
      :review(0, :early, :ray),
      :review(3, second, :ray),
    ]
  )
}

// Another exchange on the page has a doubt all along, and seeing that one doesn't count.
test "they agree wherever a report comes between a referee's looks and decisions" {
  times = each(Times.no_touch, Times.left_early_by(4))
  decision: Action = each(:decide(1, :legal), :unaware_review(1, :legal, Seen {}))
  looking: Action = :look(1, :of_referees)
  var steps: List<Action> = [looking, decision, :stale_review(1, :early), looking, decision]
  report: Action = each(:doubt(1, :jo), :report_pad(1, :both, :jo), :report_pad(1, :departure, :jo))
  steps.insert(each(0..=steps.size), report)
  steps.push(:report_pad(1, :departure, :hana))
  play([:record(:rays, 1, :no_touch, :jo), :doubt(0, :jo), :record(:eels, 1, times, :jo)] + steps)
}

test "they agree wherever a pad report comes among an exchange's doubt and reviews" {
  set_time_limit(5m)
  looking: Action = :look(0, each(Page.all))
  var steps: List<Action> = [
    looking,
    :doubt(0, :jo),
    :decide(0, :legal),
    looking,
    :unaware_review(0, :early, Seen { pad_report: true }),
    :unaware_review(0, :early, Seen { doubt: true }),
    :decide(0, :legal),
    :unaware_review(0, :legal, Seen {}),
  ]
  steps.insert(each(0..=steps.size), :report_pad(0, :neither, :jo))
  steps.extend([:on_event(:make_final(:eels)), looking, :decide(0, :early)])
  steps.extend([:report_pad(0, :touch, :hana), :on_event(:make_final(:eels))])
  play(steps, [:record(:eels, 1, :left_early_by(4), :jo), :on_event(:finish(:eels, :slow))])
}

test "they agree on each kind of readings that's sent after each other kind" {
  times: List<u8?> = [none, 0, 4]
  first = Times.exactly(each(times), each(times), each(false, true))
  var actions: List<Action> = [:record(:eels, 1, first, :jo)]
  for pad_failed in [false, true] {
    for touch in times {
      for departure in times {
        actions.push(:record(:eels, 1, :exactly(touch, departure, pad_failed), :ray))
      }
    }
  }

  play(actions)
}

test "they agree on a relay's result and place through each of its finishes" {
  times = each(Times.left_early_by(3), Times.left_early_by(4), Times.no_touch)
  var start: List<Action> = [:record(:rays, 1, times, :jo), :on_event(:finish(:otters, :slow))]
  for number in 1..=3 { start.push(:record(:otters, number, :left_early_by(0), :jo)) }
  if each(false, true) { start.push(:record(:rays, 2, :left_early_by(0), :jo)) }
  if each(false, true) { start.push(:review(0, :legal, :ray)) }

  var actions = List<Action>()
  for ending in Ending.all {
    change: EventAction = if actions.is_empty() {
      :finish(:rays, ending)
    } else {
      :correct(:rays, ending)
    }

    actions.extend([:on_event(change), :on_event(:make_final(:rays)), :on_event(:reopen(:rays))])
  }

  play(actions, start)
}

// Otters and Rays are tied, in events of their own, and either event may be final.
test "they agree on each kind of correction to an entry" {
  set_time_limit(5m)
  var start: List<Action> = [:on_event(:correct_entry(:rays, Fields { event: 2 }))]
  for team in [Team.otters, Team.rays] {
    for number in 1..team.legs { start.push(:record(team, number, :left_early_by(0), :jo)) }
    start.push(:on_event(:finish(team, :slow)))
    if each(false, true) { start.push(:on_event(:make_final(team))) }
  }

  corrections: List<Fields> = [
    Fields {},
    Fields { event: 2, heat: 1, lane: 3, is_in_capitals: false },
    Fields { event: 1, lane: 5 },
    Fields { is_in_capitals: true },
    Fields { event: 1 },
    Fields { legs: 2, lane: 5 },
    Fields { legs: 2 },
    Fields { heat: 2 },
    Fields { lane: 5 },
    Fields { heat: 1 },
    Fields { event: 2, heat: 1 },
  ]
  play(corrections.map(fields => Action.on_event(:correct_entry(:rays, fields))), start)
}

// Some corrections leave the entry as it was, and after some, another refusal comes first.
test "they agree on a decision from a card whose entry may have been corrected" {
  set_time_limit(5m)
  looking: Action = :look(0, each(Page.all))
  (first, others): (Fields, List<Action>) = each(
    (Fields { event: 2 }, []),
    (Fields { heat: 2 }, []),
    (Fields { lane: 4 }, []),
    (Fields { is_in_capitals: true }, []),
    (Fields { event: 1, heat: 1, lane: 3, is_in_capitals: false, legs: 2 }, []),
    (Fields { lane: 4 }, [:on_event(:correct_entry(:rays, Fields { lane: 3 }))]),
    (Fields { lane: 4 }, [:doubt(0, :jo)]),
    (Fields { lane: 4 }, [:review(0, :early, :hana)]),
    (Fields { lane: 4 }, [:review(0, :early, :hana), :on_event(:make_final(:rays))]),
  )

  var start: List<Action> = [:record(:rays, 1, :no_touch, :jo), looking]
  start.extend([:on_event(:finish(:otters, :scratched)), :on_event(:correct_entry(:rays, first))])
  play([:decide(0, :early), looking, :decide(0, :legal)], start + others)
}

test "they agree on each number of legs, whichever exchange is recorded" {
  set_time_limit(5m)
  recorded: Number = each(1..=3)
  var actions = List<Action>()
  for legs in [each(2, 3), 4, 2] {
    actions.push(:on_event(:correct_entry(:otters, Fields { legs })))
    actions.push(:record(:otters, Number(legs - 1), :left_early_by(0), :jo))
  }

  start: List<Action> = [
    :record(:otters, recorded, :left_early_by(0), :jo),
    :on_event(:finish(:otters, :slow)),
  ]
  play(actions, start)
}
