// Does each action to the server and to the model, and expects the reply that the model calls for.
import json
import server/scenarios { Reply, TestClient }
import ./model {
  Ending, Finding, Kept, Model, ModelDoubt, ModelEntry, ModelEvent, ModelExchange, ModelRelay,
  Person, Sent, Team, tolerance_of,
}
import ./scenes {
  Pool, is_conflict, is_conflict_saying, try_correct_entry, try_correct_finish, try_doubt,
  try_final, try_form_at, try_reopen, try_review,
}

pub type Number = Int where 1 <= it <= 3
pub type Margin = Int where -1 <= it <= 6

pub type Times =
  | left_early_by(Margin)
  | failed_pad(Margin)
  | no_touch
  | no_departure
  | exactly(u8?, u8?, Bool)

fn Times.sent(self) -> Sent {
  match self {
    :left_early_by(margin) => Sent { touch: 2500, departure: 2500 - margin }
    :failed_pad(margin) => Sent { touch: 2500, departure: 2500 - margin, pad_failed: true }
    :no_touch => Sent { touch: none, departure: 2400 }
    :no_departure => Sent { touch: 2500, departure: none }
    :exactly(touch, departure, pad_failed) => Sent {
      touch: touch.map(time => Int(time)),
      departure: departure.map(time => Int(time)),
      pad_failed,
    }
  }
}

// The events, heats and lanes are few, so that relays often want the same one.
pub type OneOrTwo = Int where 1 <= it <= 2
pub type Lane = Int where 3 <= it <= 5
pub type Legs = Int where 2 <= it <= 4

pub data Fields {
  event: OneOrTwo? = none,
  heat: OneOrTwo? = none,
  lane: Lane? = none,
  is_in_capitals: Bool? = none,
  legs: Legs? = none,
}

// To `make_final` or `reopen`, a team stands for the event that it's now in.
pub type RelayAction =
  | finish(Team, Ending)
  | correct_finish(Team, Ending)
  | correct_entry(Team, Fields)
  | make_final(Team)
  | reopen(Team)

pub data Seen { doubt: Bool = false, pad_report: Bool = false }
pub type Page = of_referees | of_event

// A u8 is the recorded exchange at that position, counting around. A `review` says that any doubt
// or pad report was seen, and an `unaware_review` may not. To `decide` is to send the exchange's
// form from the page on which the referee last had a `look` at it.
pub type Action =
  | record(Team, Number, Times, Person)
  | report_pad(u8, Kept, Person)
  | doubt(u8, Person)
  | review(u8, Finding, Person)
  | stale_review(u8, Finding)
  | unaware_review(u8, Finding, Seen)
  | look(u8, Page)
  | decide(u8, Finding)
  | on_relay(RelayAction)

// A page that the referee has left open, with what one of its cards showed. `event` is none for the
// referees' page.
data OpenPage {
  html: Text,
  action: Text,
  event: ModelEvent?,
  entry: ModelEntry,
  reviews: Int,
  seen: Seen,
}

// The open pages are keyed by the id of the exchange that the referee was looking at.
pub type Driver { pool: Pool, pub readonly model: Model, open_pages: Map<Int, OpenPage> = Map() }

// Adds a second meet beside the pool's, and enters each team.
pub fn Driver.new(pool: Pool) -> Driver {
  expect pool.meet == 1 and pool.at_new_meet(tolerance_of(2)).meet == 2
  var model = Model {}
  for team in Team.all {
    entry = ModelEntry { event: 1, heat: 1, lane: team.lane, name: team.name, legs: team.legs }
    at_meet = Pool { ..pool, meet: team.meet }
    id = at_meet.enter(entry.event, entry.heat, entry.lane, entry.name, entry.legs)
    model.relays[team] = ModelRelay { id, team, entry }
  }

  Driver { pool, model }
}

pub fn Driver.act(edit self, action: Action) {
  count = @model.exchanges.size
  if count == 0 and action is not (:record(_, _, _, _) | :on_relay(_)) { return }
  match action {
    :record(team, number, times, by) => @record(team, number, times.sent(), by)
    :report_pad(at, kept, by) => @report_pad(at % count, kept, by)
    :doubt(at, by) => @doubt(at % count, by)
    :review(at, finding, by) => @review(at % count, finding, by)
    :stale_review(at, finding) => @stale_review(at % count, finding)
    :unaware_review(at, finding, seen) => @unaware_review(at % count, finding, seen)
    :look(at, page) => @look(at % count, page)
    :decide(at, finding) => @decide(at % count, finding)
    :on_relay(:finish(team, ending)) => @finish(team, ending)
    :on_relay(:correct_finish(team, ending)) => @correct_finish(team, ending)
    :on_relay(:correct_entry(team, fields)) => @correct_entry(team, fields)
    :on_relay(:make_final(team)) => @make_final(team)
    :on_relay(:reopen(team)) => @reopen(team)
  }
}

fn Driver.tablet_of(self, person: Person) -> TestClient {
  match person {
    :jo => @pool.judge
    :ray => @pool.referee
    :hana => @pool.head
  }
}

// Whether the team's event is final, in which case that has to be the reply.
fn Driver.is_refused_as_final(self, reply: Reply, team: Team) -> Bool {
  if @model.is_final(team) { expect is_conflict_saying(reply, "that event is final") }
  @model.is_final(team)
}

// ## Exchanges

fn body_of_readings(sent: Sent) -> Text {
  var body = json.object()
  if sent.touch is some(touch) { body = body.put("touch", touch) }
  if sent.departure is some(departure) { body = body.put("departure", departure) }
  if sent.pad_failed { body = body.put("pad_failed", true) }
  body.finish()
}

fn Driver.send_readings(self, team: Team, number: Int, sent: Sent, by: Person) -> Reply {
  @tablet_of(by).put("/relays/{@model.relay(team).id}/exchanges/{number}", body_of_readings(sent))
}

fn Driver.record(edit self, team: Team, number: Int, readings: Sent, by: Person) {
  earlier = @model.exchanges.find_where(other => other.team == team and other.number == number)
  if earlier is some(at) { return @record_again(at, readings, by) }

  reply = @send_readings(team, number, readings, by)
  if number >= @model.relay(team).entry.legs {
    expect reply.status() == 404
  } else if not @is_refused_as_final(reply, team) {
    expect reply.status() == 200
    id = reply.int_at("id")
    @model.exchanges.push(ModelExchange { id, team, number, readings, recorded_by: by })
  }
}

fn Driver.report_pad(edit self, at: Int, kept: Kept, by: Person) {
  @record_again(at, @model.exchanges[at].readings.as_failed(kept), by)
}

fn Driver.record_again(edit self, at: Int, sent: Sent, by: Person) {
  exchange = @model.exchanges[at]
  reply = @send_readings(exchange.team, exchange.number, sent, by)
  first = exchange.readings
  is_report = not first.pad_failed and Kept.all.any(kept => first.as_failed(kept) == sent)
  if sent == first {
    expect reply.status() == 200
  } else if is_report and exchange.pad_reported_by is not none {
    expect reply.status() == 202
  } else if @model.is_final(exchange.team) {
    expect is_conflict(reply, "event_final")
  } else if not is_report {
    expect is_conflict(reply, "already_recorded")
  } else {
    expect reply.status() == 202
    @model.exchanges[at].add_pad_report(by)
  }

  if reply.status() != 409 {
    expect reply.body == @pool.judge.get("/exchanges/{exchange.id}").body
  }
}

fn Driver.doubt(edit self, at: Int, by: Person) {
  exchange = @model.exchanges[at]
  is_open = exchange.doubt is none and exchange.reviews.is_empty()
  reply = try_doubt(@tablet_of(by), exchange.id, "Splash")
  if @is_refused_as_final(reply, exchange.team) { return }
  expect reply.status() == if is_open { 200 } else { 409 }
  if is_open {
    @model.exchanges[at].doubt = ModelDoubt { by, reason: "Splash" }
  }
}

fn Driver.review(edit self, at: Int, finding: Finding, by: Person) {
  exchange = @model.exchanges[at]
  seen = exchange.reviews.size
  reason = "Look {seen + 1} at {exchange.id}"
  reply = try_review(@tablet_of(by), exchange.id, finding.name, reason, seen, true, true)
  if by == :jo {
    expect reply.status() == 403
  } else if not @is_refused_as_final(reply, exchange.team) {
    expect reply.status() == 201
    @model.exchanges[at].add_review(finding, by, reason)
  }
}

fn Driver.stale_review(self, at: Int, finding: Finding) {
  exchange = @model.exchanges[at]
  wrong = if exchange.reviews.is_empty() { 1 } else { exchange.reviews.size - 1 }
  reply = try_review(@pool.referee, exchange.id, finding.name, reviews_seen: wrong)
  if @is_refused_as_final(reply, exchange.team) { return }
  expect is_conflict(reply, "already_reviewed")
}

fn Driver.unaware_review(edit self, at: Int, finding: Finding, seen: Seen) {
  exchange = @model.exchanges[at]
  (id, reviews) = (exchange.id, exchange.reviews.size)
  reply = try_review(@pool.head, id, finding.name, "Unaware", reviews, seen.doubt, seen.pad_report)
  if @is_refused_as_final(reply, exchange.team) { return }
  if exchange.has_open_doubt() and not seen.doubt {
    expect is_conflict(reply, "doubt_not_seen")
  } else if exchange.has_open_pad_report and not seen.pad_report {
    expect is_conflict(reply, "pad_report_not_seen")
  } else {
    expect reply.status() == 201
    @model.exchanges[at].add_review(finding, :hana, "Unaware")
  }
}

// ## Cards

fn Driver.look(edit self, at: Int, page: Page) {
  exchange = @model.exchanges[at]
  relay = @model.relay(exchange.team)
  event = relay.event()
  (path, has_card): (Text, Bool) = match page {
    :of_referees => ("/review", exchange.standing() == "waiting")
    :of_event => ("/review/meets/{event.meet}/events/{event.number}", exchange.needs_decision())
  }

  if not has_card { return }
  @open_pages[exchange.id] = OpenPage {
    html: @pool.referee.get(path).body,
    action: "{path}/exchanges/{exchange.id}",
    event: if page == :of_event { event } else { none },
    entry: relay.entry,
    reviews: exchange.reviews.size,
    seen: Seen {
      doubt: exchange.doubt is not none,
      pad_report: exchange.pad_reported_by is not none,
    },
  }
}

fn Driver.decide(edit self, at: Int, finding: Finding) {
  exchange = @model.exchanges[at]
  relay = @model.relay(exchange.team)
  page = @open_pages.get(exchange.id) else return
  reply = try_form_at(@pool.referee, page.html, page.action, finding.name)
  if page.event is some(event) and event != relay.event() {
    expect reply.status() == 404
    return
  }

  if @is_refused_as_final(reply, exchange.team) { return }
  if exchange.reviews.size != page.reviews {
    expect is_conflict_saying(reply, "has been reviewed since")
  } else if exchange.has_open_doubt() and not page.seen.doubt {
    expect is_conflict_saying(reply, "a doubt has come in since")
  } else if relay.entry.shown() != page.entry.shown() {
    expect is_conflict_saying(reply, "entry has changed")
  } else if exchange.has_open_pad_report and not page.seen.pad_report {
    expect is_conflict_saying(reply, "pad has been reported failed since")
  } else {
    expect reply.status() == 303
    @model.exchanges[at].add_review(finding, :ray, "Seen on video")
  }
}

// ## Finishes, entries and events

fn body_of_finish(ending: Ending) -> Text {
  if ending.time is some(time) { return scenes.timed(time) }
  json.object().put("no_time", ending.name).finish()
}

fn Driver.finish(edit self, team: Team, ending: Ending) {
  relay = @model.relay(team)
  reply = @pool.finish(relay.id, body_of_finish(ending))
  if relay.endings.first() == some(ending) {
    expect reply.status() == 200
  } else if @model.is_final(team) {
    expect is_conflict(reply, "event_final")
  } else if not relay.endings.is_empty() {
    expect is_conflict(reply, "already_recorded")
  } else {
    expect reply.status() == 200
    @model.relays[team] = ModelRelay { ..relay, endings: [ending] }
  }
}

fn Driver.correct_finish(edit self, team: Team, ending: Ending) {
  relay = @model.relay(team)
  seen = max(relay.endings.size - 1, 0)
  reply =
    try_correct_finish(@pool.referee, relay.id, body_of_finish(ending), corrections_seen: seen)
  if relay.endings.is_empty() {
    expect reply.status() == 404
  } else if not @is_refused_as_final(reply, team) {
    expect reply.status() == 201 and reply.json_at("current") == body_of_finish(ending)
    @model.relays[team] = ModelRelay { ..relay, endings: relay.endings + [ending] }
  }
}

fn Fields.applied_to(self, relay: ModelRelay) -> ModelEntry {
  (entry, name) = (relay.entry, relay.team.name)
  ModelEntry {
    event: @event else entry.event,
    heat: @heat else entry.heat,
    lane: @lane else entry.lane,
    name: match @is_in_capitals {
      none => entry.name
      some(true) => name.upper_ascii()
      some(false) => name
    },
    legs: @legs else entry.legs,
  }
}

// Just the fields that are given, with the values that they have in the corrected entry.
fn Fields.body(self, corrected: ModelEntry) -> Text {
  var body = json.object()
  if @event is not none { body = body.put("event", corrected.event) }
  if @heat is not none { body = body.put("heat", corrected.heat) }
  if @lane is not none { body = body.put("lane", corrected.lane) }
  if @is_in_capitals is not none { body = body.put("team", corrected.name) }
  if @legs is not none { body = body.put("legs", corrected.legs) }
  body.finish()
}

fn Driver.correct_entry(edit self, team: Team, fields: Fields) {
  relay = @model.relay(team)
  entry = fields.applied_to(relay)
  var after = @model
  after.relays[team] = ModelRelay { ..relay, entry }

  others = @model.relays_of(team.meet).filter(other => other.team != team)
  reply = try_correct_entry(@pool.referee, relay.id, fields.body(entry))
  if fields == Fields {} {
    expect reply.status() == 400
  } else if entry != relay.entry and (@model.is_final(team) or after.is_final(team)) {
    expect is_conflict(reply, "event_final")
  } else if others.any(other => other.entry.spot() == entry.spot()) {
    expect is_conflict(reply, "lane_taken")
  } else if @model.exchanges.any(other => other.team == team and other.number >= entry.legs) {
    expect is_conflict(reply, "exchange_recorded")
  } else {
    listed = after.relays_of(team.meet)
    at = listed.find_where(other => other.team == team) else panic("it's in its own meet")
    expect reply.status() == 200 and reply.int_at("id") == relay.id
    expect reply.int_at("legs") == entry.legs
    expect reply.body == @pool.judge.get("/meets/{team.meet}/relays").json_at("items.{at}")
    @model = after
  }
}

fn Driver.make_final(edit self, team: Team) {
  event = @model.relay(team).event()
  reply = try_final(@pool.referee, event.meet, event.number)
  if @model.can_be_final(event) {
    expect reply.status() == 200
    @model.final_events.add(event)
  } else {
    expect is_conflict(reply, "not_settled")
  }
}

fn Driver.reopen(edit self, team: Team) {
  event = @model.relay(team).event()
  reply = try_reopen(@pool.head, event.meet, event.number)
  if @model.is_final(team) {
    expect reply.status() == 200
    @model.final_events.retain(other => other != event)
  } else {
    expect is_conflict(reply, "not_final")
  }
}
